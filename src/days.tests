// Plays days on a ship against both the real server and model.tests. After each move, the answer
// and all that anyone is shown have to agree.
import calls { CallError, Edit, Seen }
import server/scenarios { TestClient, kill, start }
import ../share/picking { Pick }
import ../share/units { Packing, Packs, Quantity, Unit }
import ./board
import ./departments
import ./filling
import ./main { play }
import ./model {
  Amount, Answer, Back, Few, Goods, Item, Model, Move, Pack, Person, Reason, Shelf, Trolley,
}
import ./order { Step }
import ./ordering
import ./orders { Terms }
import ./people { invited }
import ./pick_list { Plan, Turn }
import ./ship { Ship }
import ./starting_amounts { Outlook, Target }
import ./stock
import ./supplies { Details }
import ./trolley

with scenarios

// The lists go in the order of the model's Person, Item and slips.
type Day {
  ship: Ship,
  clients: List<TestClient>,
  user_ids: List<Text>,
  supply_ids: List<Text>,
  order_ids: List<Text> = [],
  model: Model,
}

// The ward is one fill of gloves short of five, with a large order and a small one waiting. The lab
// has had five fills of gauze, which comes in small packs and is running low.
fn Day.new() -> Day {
  ship = Ship()
  clients = [
    copy ship.ann,
    copy ship.bo,
    invited("Cy", :crew, ship.ward).0,
    copy ship.lee,
    copy ship.sam,
  ]
  everyone = ship.sam.send(Server.people.list())
  user_ids = Person.all.flat_map(
    who => everyone.filter(it => it.name.lower_ascii() == who.name).map(it => copy it.id)
  )
  gauze = ship.sam.send(Server.supplies.add(Details {
    name: "Gauze",
    pieces_per_box: 4,
    boxes_per_carton: 3,
  }))

  model = Model {
    postings: Map.of(Person.all, who => (who, first_posting(who))),
    shelves: [
      Shelf { per_box: 100, per_carton: 10, goods: Goods { cartons: 50 } },
      Shelf { per_box: 4, per_carton: 3, goods: Goods {} },
    ],
  }

  var day = Day { supply_ids: [copy ship.gloves, gauze], ship, clients, user_ids, model }
  day.expect_ok([:deliver(:gauze, 4, :carton)])
  for count in [1, 2, 12, 3] {
    day.expect_ok([:order(:ann, :gloves, count, :piece), :fill(:sam, 0)])
  }

  for count in [2, 9, 1, 3, 2] {
    day.expect_ok([:order(:lee, :gauze, count, :piece), :fill(:sam, 0)])
  }

  day.expect_ok([:order(:ann, :gloves, 3, :box), :order(:bo, :gloves, 2, :piece)])
  day
}

table first_posting(who: Person) -> model.Place? {
  :sam => none
  :lee => :lab
  else => :ward
}

fn Day.expect_ok(edit self, moves: [Move]) {
  for move in moves { expect @answer(move) is :ok }
}

// Makes the move on both sides. A broken rule or a panic is neither side's answer, so it can't pass
// for a refusal.
fn Day.answer(edit self, move: Move) -> Answer {
  answered = @send(move) catch refusal { refusal.kind.name }
  expected = @model.play(move)
  expect answered == expected.name
  expected
}

fn Day.play(edit self, move: Move) -> Answer {
  answer = @answer(move)
  @compare_orders()
  @compare_store()
  @compare_boards()
  answer
}

// ## The calls, which are made from what the model knows

fn quantity_of(count: Few, pack: Pack) -> Quantity {
  Quantity { count, unit: Unit.from_name(pack.name) else panic("they have the same names") }
}

fn packs_of(goods: Goods) -> Packs {
  Packs { cartons: goods.cartons, boxes: goods.boxes, pieces: goods.pieces }
}

fn packing_of(shelf: Shelf) -> Packing {
  Packing { pieces_per_box: shelf.per_box, boxes_per_carton: shelf.per_carton }
}

fn pick_of(trolley: Trolley) -> Pick {
  expect trolley.cartons_opened <= 1 and trolley.boxes_opened <= 1
  Pick {
    packs: packs_of(trolley.goods),
    opens_carton: trolley.cartons_opened == 1,
    opens_box: trolley.boxes_opened == 1,
  }
}

fn plan_of(trolley: Trolley) -> Plan {
  pick = if trolley.goods == Goods {} { none } else { some(pick_of(trolley)) }
  Plan { pick, missing: trolley.missing }
}

fn Day.terms(self, back: Back) -> Terms {
  slip = @model.slips[@model.index(back)]
  Terms { id: @order_ids[@model.index(back)], quantity: quantity_of(slip.count, slip.pack) }
}

fn Day.department_id(self, place: model.Place?) -> Text? {
  place.map(it => if it is :ward { copy @ship.ward } else { copy @ship.lab })
}

// Found by making the change on a copy of the model.
fn Day.outlook(self, item: Item, place: model.Place?, amount: Amount?) -> Outlook {
  var after = copy @model
  _ = after.play(:start_at(:sam, item, place, amount))
  stages = @model.slips.map(slip => "{@model.stage(slip)} to {after.stage(slip)}")
  Outlook {
    was: @model.guesses.get((item, place))?.pieces,
    pieces: after.guesses.get((item, place))?.pieces,
    holds: stages.count(it => it == "ready to held"),
    releases: stages.count(it => it == "held to ready"),
  }
}

// What the question of "Mark all filled" should say of each order, found in the same way.
fn Day.turns(self, place: model.Place) -> List<(Text, Turn)> {
  var after = copy @model
  after.fill_all(place).map(
    ((at, fate)) => (
      copy @order_ids[at],
      match fate {
        :sent(fetched) => Turn.fill(pick_of(fetched))
        :short(fetched) => :short(plan_of(fetched))
        :kept_back => :behind_short
        :held => :held
      },
    )
  )
}

fn Day.send(edit self, move: Move) -> Str fails CallError {
  sam = @ship.sam
  match move {
    :order(who, item, count, pack) => {
      seen = Seen.of(packing_of(@model.shelves[Int(item)]))
      placing = Server.ordering.place(@supply_ids[Int(item)], seen, quantity_of(count, pack), "")
      @order_ids.push(@clients[Int(who)].send(placing))
    }
    :change(who, back, count, pack) => {
      edited = Edit.of(@terms(back).quantity, quantity_of(count, pack))
      _ = @clients[Int(who)].send(Server.ordering.change(@terms(back).id, edited, ""))
    }
    :confirm(who, back) => @clients[Int(who)].send(Server.ordering.confirm(Seen.of(@terms(back))))
    :cancel(who, back) => @clients[Int(who)].send(Server.ordering.cancel(Seen.of(@terms(back))))
    :fill(who, back) => {
      pick = pick_of(@model.trolley_for(@model.slips[@model.index(back)]))
      @clients[Int(who)].send(Server.filling.fill(Seen.of(@terms(back)), Seen.of(pick)))
    }
    :fill_all(who, place) => {
      department_id = @department_id(place) else panic("it's a place")
      lines = @clients[Int(who)].send(Server.trolley.of_department(department_id))
      expect lines.map(line => (copy line.card.terms.id, line.turn)) == @turns(place)
      for line in lines {
        :fill(pick) = line.turn else continue
        @clients[Int(who)].send(Server.filling.fill(Seen.of(line.card.terms), Seen.of(pick)))
      }
    }
    :turn_down(who, back) => {
      @clients[Int(who)].send(Server.filling.turn_down(Seen.of(@terms(back)), "Not today"))
    }
    :post(who, place) =>
      sam.send(Server.departments.post(@user_ids[Int(who)], @department_id(place)))
    :deliver(item, count, pack) => {
      Packs { cartons, boxes, pieces } = packs_of(Goods {}.adding(count, pack))
      sam.send(Server.stock.receive(@supply_ids[Int(item)], cartons, boxes, pieces))
    }
    :recount(item, count, pack) => {
      counted =
        Edit.of(packs_of(@model.shelves[Int(item)].goods), packs_of(Goods {}.adding(count, pack)))
      _ = sam.send(Server.stock.recount(@supply_ids[Int(item)], counted))
    }
    :resize(item, reason, pieces_per_box, boxes_per_carton) => {
      id = @supply_ids[Int(item)]
      details = sam.send(Server.supplies.one(id)).details
      resized = Edit.of(details, Details { ..details, pieces_per_box, boxes_per_carton })
      seen = Seen.of(packs_of(@model.shelves[Int(item)].goods))
      _ = sam.send(match reason {
        none => Server.supplies.update(id, resized)
        some(:listed_wrong) => Server.supplies.resize(id, seen, resized, :listed_wrong)
        some(:new_packs) => Server.supplies.resize(id, seen, resized, :new_packs)
      })
    }
    :set_retired(item, is_retired) =>
      sam.send(Server.supplies.set_retired(@supply_ids[Int(item)], is_retired))
    :start_at(who, item, place, amount) => {
      target = Target { supply_id: @supply_ids[Int(item)], department_id: @department_id(place) }
      quantity = amount.map(it => quantity_of(it.count, it.pack))
      outlook = @outlook(item, place, amount)
      expect sam.send(Server.starting_amounts.outlook(target, quantity)) == outlook
      @clients[Int(who)].send(match quantity {
        some(it) => Server.starting_amounts.set(target, Seen.of(outlook), it)
        none => Server.starting_amounts.clear(target, Seen.of(outlook))
      })
    }
    :restart => {
      kill()
      start([])
    }
  }

  "ok"
}

// ## What's shown

table verb(step: Step) -> Str {
  :placed(_)   => "placed"
  :changed(_)  => "changed"
  :confirmed   => "confirmed"
  :filled(_)   => "filled"
  :canceled    => "canceled"
  :turned_down => "turned_down"
}

fn Day.compare_orders(self) {
  for at, slip in @model.slips {
    card = @ship.card(@order_ids[at])
    expect (card.stage.name, card.pieces, card.missing)
      == (@model.stage(slip)[..], slip.pieces, slip.missing)
    expect (card.department.lower_ascii(), card.supply.lower_ascii())
      == (slip.place.name, slip.item.name)
    expect (card.confirmed_by else "").lower_ascii() == (slip.confirmer?.name else "")
    expect card.trail.map(entry => "{entry.name.lower_ascii()} {verb(entry.step)}") == slip.trail
    expect card.basis.recent.fills.map(fill => Int(fill.pieces))
      == @model.last_five(slip.place, slip.item)
    expect card.basis.limit() == @model.limit(slip.place, slip.item)
  }
}

// The ids of the orders at that stage, in one place or else in all, oldest first.
fn Day.ids_at(self, stage: Str, place: model.Place? = none) -> List<Text> {
  var ids = List<Text>()
  for at, slip in @model.slips {
    if @model.stage(slip) == stage and (place is none or place == slip.place) {
      ids.push(@order_ids[at])
    }
  }

  ids
}

fn Day.compare_store(self) {
  for item, shelf in @model.shelves {
    listing = @ship.sam.send(Server.supplies.one(@supply_ids[item])).listing
    expect (listing.stock, listing.packing) == (packs_of(shelf.goods), packing_of(shelf))
  }

  list = @ship.sam.send(Server.pick_list.current())
  expect list.held.map(card => copy card.terms.id).sorted() == @ids_at("held").sorted()
  expect list.ready.map(line => copy line.card.terms.id).sorted() == @ids_at("ready").sorted()
  for line in list.ready {
    at = @order_ids.find(line.card.terms.id) else panic("it's listed above")
    expect line.plan == plan_of(@model.trolley_for(@model.slips[at]))
  }
}

fn Day.compare_boards(self) {
  for who in Person.all {
    mine = @clients[Int(who)].send(Server.board.mine())
    place = @model.place_of(who) else {
      expect mine.held.size + mine.ready.size + mine.closed.size == 0
      continue
    }

    expect mine.held.map(card => copy card.terms.id) == @ids_at("held", place)
    expect mine.ready.map(card => copy card.terms.id) == @ids_at("ready", place)
    expect mine.closed.all(card => card.department.lower_ascii() == place.name)
  }
}

// ## The days

test "the server agrees with the model on any day" (moves: List<Move>) {
  set_time_limit(5m)
  play(() => {
    var day = Day()
    for move in moves[..min(moves.size, 30)] { _ = day.play(move) }
  })
}

// Most moves above are refused, or don't touch an order. These keep to one ward's gloves, so that
// holds, edits and confirmations pile up while the median moves.
type Volunteer = ann | bo | cy

type WardMove =
  | order(Volunteer, Few, Pack)
  | change(Volunteer, Back, Few, Pack)
  | confirm(Volunteer, Back)
  | cancel(Volunteer, Back)
  | fill(Back)

test "the server agrees with the model on a busy ward" (moves: List<WardMove>) {
  set_time_limit(5m)
  play(() => {
    var day = Day()
    for move in moves[..min(moves.size, 30)] {
      _ = day.play(match move {
        :order(who, count, pack) => :order(Person.all[Int(who)], :gloves, count, pack)
        :change(who, back, count, pack) => :change(Person.all[Int(who)], back, count, pack)
        :confirm(who, back) => :confirm(Person.all[Int(who)], back)
        :cancel(who, back) => :cancel(Person.all[Int(who)], back)
        :fill(back) => :fill(:sam, back)
      })
    }
  })
}

// An open order blocks most changes of size above. Here each order of gauze is closed at once, and
// there are so few sizes that the box often stays the same, or goes back to what it was.
type Small = Int where 3 <= it <= 5

type GauzeMove = use_some(model.Place, Few, Pack) | resize(Reason, Small, Small) | restart

test "the server agrees with the model while pack sizes keep changing" (moves: List<GauzeMove>) {
  set_time_limit(5m)
  play(() => {
    var day = Day()
    day.expect_ok([:deliver(:gauze, 2, :carton), :deliver(:gauze, 2, :box)])
    for move in moves[..min(moves.size, 15)] {
      match move {
        :use_some(place, count, pack) => {
          who: Person = if place is :ward { :ann } else { :lee }
          day.expect_ok([:deliver(:gauze, count, pack), :order(who, :gauze, count, pack)])
          if day.play(:fill(:sam, 0)) is not :ok { day.expect_ok([:cancel(who, 0)]) }
        }
        :resize(reason, per_box, per_carton) =>
          _ = day.play(:resize(:gauze, reason, per_box, per_carton))
        :restart => _ = day.play(:restart)
      }
    }
  })
}

// The ward has had no gauze, and the lab has had no gloves, so here starting amounts decide most
// holds. Open orders are turned down before each change of size, which they would block.
type EarlyMove =
  | start_at(Item, model.Place?, Amount?)
  | order(model.Place, Few, Pack)
  | change(Back, Few, Pack)
  | confirm(Back)
  | fill(Back)
  | close_and_resize(Reason, Small, Small)
  | restart

test "the server agrees with the model while fills replace starting amounts" (
  moves: List<EarlyMove>,
) {
  set_time_limit(5m)
  play(() => {
    var day = Day()
    day.expect_ok([:deliver(:gauze, 12, :carton), :order(:ann, :gauze, 5, :box)])
    day.expect_ok([:start_at(:sam, :gauze, none, Amount { count: 1, pack: :box })])
    for move in moves[..min(moves.size, 20)] {
      _ = day.play(match move {
        :start_at(item, place, amount) => :start_at(:sam, item, place, amount)
        :order(:ward, count, pack) => :order(:ann, :gauze, count, pack)
        :order(:lab, count, pack) => :order(:lee, :gloves, count, pack)
        :change(back, count, pack) => :change(:ann, back, count, pack)
        :confirm(back) => :confirm(:bo, back)
        :fill(back) => :fill(:sam, back)
        :close_and_resize(reason, per_box, per_carton) => {
          day.turn_down_all(:gauze)
          :resize(:gauze, reason, per_box, per_carton)
        }
        :restart => :restart
      })
    }
  })
}

fn Day.turn_down_all(edit self, item: Item) {
  for at in 0..@model.slips.size {
    slip = copy @model.slips[at]
    if slip.item != item or slip.closed_as != "" { continue }
    terms = Terms { id: @order_ids[at], quantity: quantity_of(slip.count, slip.pack) }
    @ship.sam.send(Server.filling.turn_down(Seen.of(terms), "New sizes"))
    expect @model.act(:sam, at, :turn_down(:sam, 0)) is :ok
  }
}

// Here lines pile up in both departments, for scarce stock and near the limit, before each trolley.
data Wish { place: model.Place, item: Item, count: Few, pack: Pack }

test "the server agrees with the model on whole trolleys" (
  wishes: List<Wish>,
  gloves: Amount,
  starting: Amount?,
  first: model.Place,
) {
  set_time_limit(5m)
  play(() => {
    var day = Day()
    day.expect_ok([
      :recount(:gloves, gloves.count, gloves.pack),
      :start_at(:sam, :gauze, none, starting),
    ])
    for wish in wishes[..min(wishes.size, 20)] {
      who: Person = if wish.place is :ward { :ann } else { :lee }
      day.expect_ok([:order(who, wish.item, wish.count, wish.pack)])
    }

    for place in [first, :ward, :lab] { expect day.play(:fill_all(:sam, place)) is :ok }
  })
}

// Generated days may miss any of these, and the answers are worked out by hand.
test "the server agrees with the model on a day of holds, moves and shortages" {
  script: List<(Move, Answer)> = [
    (:order(:lee, :gauze, 3, :carton), :ok),  // 36 pieces, where the lab's median is 2
    (:fill(:sam, 0), :forbidden),
    (:confirm(:lee, 0), :forbidden),
    (:confirm(:cy, 0), :not_found),
    (:post(:cy, :lab), :ok),
    (:confirm(:cy, 0), :ok),
    (:change(:cy, 0, 9, :box), :ok),
    (:fill(:sam, 0), :forbidden),
    (:confirm(:cy, 0), :forbidden),
    (:post(:sam, :lab), :ok),
    (:confirm(:sam, 0), :ok),
    (:post(:sam, none), :ok),
    (:post(:lee, none), :ok),
    (:cancel(:lee, 0), :forbidden),
    (:order(:lee, :gauze, 1, :piece), :forbidden),
    (:resize(:gauze, :listed_wrong, 5, 3), :invalid),
    (:restart, :ok),
    (:fill(:cy, 0), :forbidden),
    (:fill(:sam, 0), :ok),  // It's 5 short, and empties the shelf.
    (:resize(:gauze, :listed_wrong, 5, 3), :ok),
    (:order(:bo, :gauze, 2, :carton), :ok),  // The ward has no history of gauze.
    (:fill(:sam, 0), :invalid),
    (:set_retired(:gauze, true), :ok),
    (:order(:bo, :gauze, 1, :box), :invalid),
    (:recount(:gauze, 12, :piece), :ok),
    (:deliver(:gauze, 1, :carton), :ok),
    (:change(:ann, 0, 1, :box), :ok),
    (:fill(:sam, 0), :ok),  // It opens the carton, though 12 pieces are loose.
    (:fill(:sam, 2), :ok),  // The ward's fifth fill of gloves puts its 3 boxes on hold.
    (:fill(:sam, 3), :forbidden),
    (:turn_down(:bo, 3), :forbidden),
    (:turn_down(:sam, 3), :ok),
    (:confirm(:bo, 3), :forbidden),
  ]

  play(() => {
    var day = Day()
    for (move, answer) in script { expect day.play(move) == answer }
    expect day.model.slips.map(slip => slip.missing).sum() == 5
    expect day.model.shelves[1].goods == Goods { boxes: 2, pieces: 12 }
  })
}
