import calls { Edit }
import server/scenarios { anonymous }
import ./account { joined }
import ./main { play }
import ./ship { Ship }
import ./orders
import ./supplies

with scenarios

const two_boxes = Quantity { count: 2, unit: :box }
const usual_packing = Packing { pieces_per_box: 100, boxes_per_carton: 10 }

test "an order is seen by its department and the storekeeper, and by nobody else" {
  play(() => {
    ship = Ship()
    id = ship.order(ship.ann, 3, :carton)
    card = ship.bo.send(Server.orders.one(id))
    expect (card.supply, card.department, card.placed_by, card.pieces)
      == ("Gloves", "Ward", "Ann", 3_000)
    expect ship.card(id).terms == card.terms
    expect ship.lee.send(Server.orders.one(id)) fails e and e.kind is :not_found
    expect joined("mal").send(Server.orders.one(id)) fails e and e.kind is :forbidden
    expect anonymous().send(Server.orders.one(id)) fails e and e.kind is :signed_out
  })
}

test "an order needs a department, and a supply that the store carries" {
  play(() => {
    ship = Ship()
    placing = Server.ordering.place(ship.gloves, Seen.of(usual_packing), two_boxes, "")
    expect joined("mal").send(placing) fails e and e.message.contains("aren't in a department")
    expect ship.sam.send(placing) fails e and e.message.contains("aren't in a department")
    expect ship.ann.send(
      Server.ordering.place("cake", Seen.of(usual_packing), two_boxes, "")
    ) fails e and e.kind is :not_found
    ship.sam.send(Server.supplies.set_retired(ship.gloves, true))
    expect ship.ann.send(placing) fails e and e.message == "The store no longer carries Gloves."
  })
}

test "an order isn't placed from a screen that shows old pack sizes" {
  play(() => {
    ship = Ship()
    larger = supplies.Details { ..supplies.gloves, pieces_per_box: 500 }
    _ = ship.sam.send(Server.supplies.update(ship.gloves, Edit.of(supplies.gloves, larger)))
    expect ship.ann.send(
      Server.ordering.place(ship.gloves, Seen.of(usual_packing), two_boxes, "")
    ) fails e and e.message.contains("pack sizes have just changed")
  })
}
