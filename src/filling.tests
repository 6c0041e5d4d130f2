import server/scenarios
import ./main { play }
import ./ship { Ship, sizes }

with scenarios

test "an order over four times the median of five is held, and can't be filled" {
  play(() => {
    ship = Ship()
    ship.fill_pieces(ship.ann, [30, 900, 5, 10])
    expect ship.card(ship.order(ship.ann, 10, :carton)).stage is :ready
    ship.fill_pieces(ship.bo, [25])
    expect ship.card(ship.order(ship.ann, 1, :box)).stage is :ready
    held = ship.order(ship.ann, 101, :piece)
    expect ship.card(held).stage is :held
    pick = Pick { packs: Packs { boxes: 1, pieces: 1 }, opens_carton: false, opens_box: false }
    expect ship.sam.send(Server.filling.fill(Seen.of(ship.card(held).terms), Seen.of(pick))) fails e
      and e.message.contains("is held")
  })
}

test "only a department's own filled orders of that supply count" {
  play(() => {
    ship = Ship()
    gauze = ship.add_supply("Gauze")
    ship.fill_pieces(ship.ann, [10, 10, 10, 10])
    _ = ship.order(ship.ann, 10, :piece)
    refused = ship.card(ship.order(ship.ann, 10, :piece))
    ship.sam.send(Server.filling.turn_down(Seen.of(refused.terms), "Ordered twice"))
    ship.fill_pieces(ship.lee, [10])
    expect ship.card(ship.order(ship.ann, 1, :box)).stage is :ready

    ship.fill_pieces(ship.ann, [10])
    expect ship.card(ship.order(ship.ann, 1, :box)).stage is :held
    expect ship.card(ship.order(ship.ann, 1, :box, gauze)).stage is :ready
    expect ship.card(ship.order(ship.lee, 1, :box)).stage is :ready
  })
}

test "later fills can put a waiting order on hold, but don't release one" {
  play(() => {
    ship = Ship()
    early = ship.order(ship.ann, 1, :box)
    ship.fill_pieces(ship.ann, [20, 20, 20, 20, 20])
    expect ship.card(early).stage is :held

    late = ship.order(ship.ann, 1, :box)
    ship.fill_pieces(ship.ann, [80, 80, 80])
    expect ship.card(late).stage is :held
  })
}

test "a fill takes its packs off the shelf, once" {
  play(() => {
    ship = Ship()
    filling = ship.filling(ship.order(ship.ann, 1_230, :piece))
    expect ship.ann.send(filling) fails e and e.message == "Only the storekeeper can do that."
    ship.sam.send(filling)
    expect ship.sam.send(filling) fails e and e.message == "That order has already been filled."
    expect ship.stock() == Packs { cartons: 48, boxes: 7, pieces: 70 }
  })
}

test "an order is sent short only if the storekeeper saw that, and counts as what was ordered" {
  play(() => {
    ship = Ship()
    (wards, labs) = (ship.order(ship.ann, 30, :carton), ship.order(ship.lee, 30, :carton))
    stale = ship.filling(wards)
    ship.sam.send(ship.filling(labs))
    expect ship.sam.send(stale) fails e and e.message.contains("stock has just changed")
    ship.sam.send(ship.filling(wards))
    expect ship.stock() == Packs {}
    expect ship.card(wards).basis.usual() == 30_000

    nothing = Seen.of(Pick { packs: Packs {}, opens_carton: false, opens_box: false })
    terms = ship.card(ship.order(ship.ann, 1, :piece)).terms
    expect ship.sam.send(Server.filling.fill(Seen.of(terms), nothing)) fails e
      and e.message == "There's none of that in stock."
  })
}

test "pack sizes can't change until the open orders are closed, and turning one down takes a reason" {
  play(() => {
    ship = Ship()
    id = ship.order(ship.ann, 2, :box)
    repacking = ship.resizing(each(:listed_wrong, :new_packs), sizes(500))
    expect ship.sam.send(repacking) fails e and e.message.contains("open orders")

    seen = Seen.of(ship.card(id).terms)
    expect ship.sam.send(Server.filling.turn_down(seen, " ")) fails e and e.field == "reason"
    expect ship.bo.send(Server.filling.turn_down(seen, "No")) fails e and e.kind is :forbidden
    ship.sam.send(Server.filling.turn_down(seen, "The box size was wrong"))
    _ = ship.sam.send(repacking)
    expect ship.card(id).stage is :turned_down and ship.card(id).pieces == 200
  })
}
