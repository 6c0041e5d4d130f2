// Plays generated days on the ward against the real server, and compares it after each step with a
// plain model that's written from the brief. The model shares no code with the app.
import server/scenarios { TestClient }
import ../share/units { Unit }
import ./main { play }
import ./people { invited }
import ./ship { Ship }

with scenarios

type Volunteer = ann | bo | cy
type Few = Int where 1 <= it <= 12
type Place = Int where 0 <= it <= 3  // counted back from the newest order

type Move =
  | order(Volunteer, Few, Bool)
  | change(Volunteer, Place, Few, Bool)
  | confirm(Volunteer, Place)
  | cancel(Volunteer, Place)
  | fill(Place)

data Slip {
  id: Text,
  pieces: Int,
  authors: List<Volunteer>,
  looked_odd: Bool,
  is_confirmed: Bool = false,
  closed_as: Text = "",
}

data Ward { slips: List<Slip> = [], filled: List<Int> }

fn Ward.looks_odd(self, pieces: Int) -> Bool {
  @filled.size >= 5 and pieces > 4 * @filled[@filled.size - 5..].sorted()[2]
}

fn Ward.stage(self, slip: Slip) -> Text {
  if slip.closed_as != "" { return slip.closed_as }
  is_held = (slip.looked_odd or @looks_odd(slip.pieces)) and not slip.is_confirmed
  if is_held { "held" } else { "ready" }
}

fn amount(count: Few, is_boxes: Bool) -> (Unit, Int) {
  if is_boxes { (:box, count * 100) } else { (:piece, count) }
}

// Makes the move on both sides, and expects the server to accept it just when the model does.
fn Ward.play(edit self, ship: Ship, crew: [TestClient], move: Move) {
  if move is :order(who, count, is_boxes) {
    (unit, pieces) = amount(count, is_boxes)
    id = ship.order(crew[Int(who)], count, unit)
    return @slips.push(Slip { id, pieces, authors: [who], looked_odd: @looks_odd(pieces) })
  }

  back = match move {
    :change(_, place, _, _) | :confirm(_, place) | :cancel(_, place) | :fill(place) => place
    :order(_, _, _) => return
  }

  at = @slips.size - 1 - back % @slips.size
  var slip = copy @slips[at]
  stage = @stage(slip)
  match move {
    :change(who, _, count, is_boxes) => {
      (unit, pieces) = amount(count, is_boxes)
      is_refused = crew[Int(who)].send(ship.changing(slip.id, count, unit)) fails _
      expect is_refused == (slip.closed_as != "" or pieces == slip.pieces)
      if is_refused { return }
      slip = Slip {
        id: slip.id,
        pieces,
        authors: [slip.authors[0], who],
        looked_odd: @looks_odd(pieces),
      }
    }
    :confirm(who, _) => {
      is_refused = crew[Int(who)].send(ship.confirming(slip.id)) fails _
      expect is_refused == (stage != "held" or slip.authors.has(who))
      if not is_refused { slip.is_confirmed = true }
    }
    :cancel(who, _) => {
      is_refused = crew[Int(who)].send(ship.canceling(slip.id)) fails _
      expect is_refused == (slip.closed_as != "")
      if not is_refused { slip.closed_as = "canceled" }
    }
    :fill(_) if stage == "ready" => {
      ship.sam.send(ship.filling(slip.id))
      slip.closed_as = "filled"
      @filled.push(slip.pieces)
    }
    else => {}
  }

  @slips[at] = slip
}

test "the server agrees with a plain model of a ward" (moves: List<Move>) {
  set_time_limit(5m)
  play(() => {
    ship = Ship()
    crew = [copy ship.ann, copy ship.bo, invited("Cy", :crew, ship.ward).0]

    // The ward starts one fill short of five, with one small order and one large one waiting.
    var ward = Ward { filled: [1, 2, 90, 3] }
    ship.fill_pieces(ship.ann, ward.filled)
    opening: List<Move> = [:order(:ann, 3, true), :order(:bo, 2, false)]
    for move in opening + moves[..min(moves.size, 30)] {
      ward.play(ship, crew, move)
      for slip in ward.slips { expect ship.card(slip.id).stage.name == ward.stage(slip) }
    }

    stock = ship.stock()
    expect stock.cartons * 1_000 + stock.boxes * 100 + stock.pieces == 50_000 - ward.filled.sum()
  })
}
