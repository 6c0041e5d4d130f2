import tasks
import server/scenarios { anonymous, kill, start }
import ./account { joined, signed_in }
import ./main { play }
import ./people { invited }
import ./ship { Ship }
import ./filling
import ./habits
import ./orders
import ./supplies
import ./departments

with scenarios

const two_boxes = Quantity { count: 2, unit: :box }
const usual_packing = Packing { pieces_per_box: 100, boxes_per_carton: 10 }
const larger_packing = Packing { ..usual_packing, pieces_per_box: 500 }

test "an order is seen by its department and the storekeeper, and by nobody else" {
  play(() => {
    ship = Ship()
    id = ship.order(ship.ann, 3, :carton)
    card = ship.bo.send(Server.orders.one(id))
    expect (card.supply, card.department, card.placed_by, card.pieces)
      == ("Gloves", "Ward", "Ann", 3_000)
    expect ship.card(id).terms == card.terms
    expect ship.lee.send(Server.orders.one(id)) fails e and e.kind is :not_found
    expect joined("mal").send(Server.orders.one(id)) fails e and e.kind is :forbidden
    expect anonymous().send(Server.orders.one(id)) fails e and e.kind is :signed_out
  })
}

test "an order needs a department, and a supply that the store carries" {
  play(() => {
    ship = Ship()
    placing = Server.ordering.place(ship.gloves, Seen.of(usual_packing), two_boxes, "")
    expect joined("mal").send(placing) fails e and e.message.contains("aren't in a department")
    expect ship.sam.send(placing) fails e and e.message.contains("aren't in a department")
    expect ship.ann.send(
      Server.ordering.place("cake", Seen.of(usual_packing), two_boxes, "")
    ) fails e and e.kind is :not_found
    ship.sam.send(Server.supplies.set_retired(ship.gloves, true))
    expect ship.ann.send(placing) fails e and e.message == "The store no longer carries Gloves."
  })
}

test "an order isn't placed from a screen that shows old pack sizes" {
  play(() => {
    ship = Ship()
    _ = ship.sam.send(ship.resizing(each(:listed_wrong, :new_packs), larger_packing))
    expect ship.ann.send(
      Server.ordering.place(ship.gloves, Seen.of(usual_packing), two_boxes, "")
    ) fails e and e.message.contains("pack sizes have just changed")
  })
}

// ## Held orders

test "only a colleague can confirm a held order, which can then be filled" {
  play(() => {
    ship = Ship()
    id = ship.held_order()
    confirming = ship.confirming(id)
    expect ship.ann.send(confirming) fails e and e.message.contains("can't confirm your own order")
    expect ship.sam.send(confirming) fails e and e.message.contains("someone in that department")
    expect ship.lee.send(confirming) fails e and e.kind is :not_found
    ship.bo.send(confirming)
    expect ship.bo.send(confirming) fails e and e.message.contains("isn't waiting")
    ship.sam.send(ship.filling(id))
    expect ship.card(id).stage is :filled
  })
}

test "editing the quantity clears a confirmation, even if it's smaller or the same in pieces" {
  play(() => {
    ship = Ship()
    id = ship.held_order()
    ship.bo.send(ship.confirming(id))
    expect ship.ann.send(ship.changing(id, 10, :carton)) fails e
      and e.message.contains("already has")
    expect ship.card(id).stage is :ready
    _ = ship.ann.send(ship.changing(id, each(99, 100, 101), :box))
    expect ship.card(id).stage is :held
    _ = ship.ann.send(ship.changing(id, 10, :carton))
    expect ship.card(id).stage is :held
    _ = ship.ann.send(ship.changing(id, 10, :piece))
    expect ship.card(id).stage is :ready
  })
}

test "a colleague who changes the quantity can't confirm it, and nor can whoever placed it" {
  play(() => {
    ship = Ship()
    id = ship.order(ship.ann, 10, :piece)
    ship.fill_pieces(ship.ann, [10, 10, 10, 10, 10])
    _ = ship.bo.send(ship.changing(id, 10, :carton))
    expect ship.bo.send(ship.confirming(id)) fails e and e.message.contains("Ask a colleague")
    expect ship.ann.send(ship.confirming(id)) fails e and e.message.contains("Ask a colleague")
    invited("Cy", :crew, ship.ward).0.send(ship.confirming(id))
  })
}

test "someone who has moved to another department can no longer touch the old one's orders" {
  play(() => {
    ship = Ship()
    (id, (cy, cy_id)) = (ship.held_order(), invited("Cy", :crew, ship.ward))
    ship.sam.send(Server.departments.post(cy_id, ship.lab))
    expect cy.send(ship.confirming(id)) fails e and e.kind is :not_found
    expect cy.send(ship.changing(id, 1, :piece)) fails e and e.kind is :not_found
    expect cy.send(ship.canceling(id)) fails e and e.kind is :not_found
  })
}

test "nothing is decided from a screen that shows an earlier quantity" {
  play(() => {
    ship = Ship()
    id = ship.held_order()
    (confirming, canceling, changing) =
      (ship.confirming(id), ship.canceling(id), ship.changing(id, 1, :box))
    _ = ship.ann.send(ship.changing(id, 40, :carton))
    expect ship.bo.send(confirming) fails e and e.code == "changed_elsewhere"
    expect ship.bo.send(canceling) fails e and e.code == "changed_elsewhere"
    expect ship.bo.send(changing) fails e and e.code == "changed_elsewhere"
  })
}

test "a canceled order is closed for good, and doesn't count as a fill" {
  play(() => {
    ship = Ship()
    id = ship.order(ship.ann, 2, :box)
    filling = ship.filling(id)
    expect ship.sam.send(ship.canceling(id)) fails e and e.kind is :forbidden
    ship.bo.send(ship.canceling(id))
    expect ship.sam.send(filling) fails e and e.message == "That order has been canceled."
    expect ship.ann.send(ship.changing(id, 1, :box)) fails e and e.message.contains("canceled")
    expect ship.card(id).basis.recent.fills.is_empty()
  })
}

// ## Floods

test "a department's 501st open order is refused, until one of its others is closed" {
  set_time_limit(5m)
  play(() => {
    ship = Ship()
    held = ship.held_order()
    placing = Server.ordering.place(ship.gloves, Seen.of(usual_packing), two_boxes, "")
    for _ in 0..499 { _ = ship.ann.send(placing) }
    expect ship.bo.send(placing) fails e
      and e.message
        == "Your department already has 500 open orders, which is the most. Cancel one, or wait until one is filled."
    _ = ship.lee.send(placing)

    ship.ann.send(ship.canceling(held))
    replies = tasks.map_index(2, i => (if i == 0 { ship.ann } else { ship.bo }).post_call(placing))
    expect replies.map(reply => reply.status()).sorted() == [200, 400]
  })
}

type Ending = canceled | turned_down | confirmed_and_filled

test "an order's 51st edit is refused, and it can still be closed in any way" {
  set_time_limit(5m)
  ending = each(Ending.all)
  play(() => {
    ship = Ship()
    id = ship.held_order()
    _ = ship.ann.send(ship.changing(id, 1, :box))
    ship.bo.send(ship.confirming(id))  // That isn't an edit.
    for count in 2..=50 { _ = ship.ann.send(ship.changing(id, count, :box)) }
    expect ship.bo.send(ship.changing(id, 1, :piece)) fails e
      and e.message
        == "This order has been changed 50 times, which is the most. Cancel it, and order again."
    expect ship.card(id).pieces == 5_000

    match ending {
      :canceled => ship.ann.send(ship.canceling(id))
      :turned_down => ship.sam.send(Server.filling.turn_down(Seen.of(ship.card(id).terms), "No"))
      :confirmed_and_filled => {
        ship.bo.send(ship.confirming(id))
        ship.sam.send(ship.filling(id))
      }
    }

    expect ship.card(id).stage is not :held | :ready
  })
}

// ## Races and crashes

test "when an edit races a confirmation, the new quantity is never confirmed" {
  play(() => simulate(only: [], () => {
    ship = Ship()
    id = ship.held_order()
    (confirming, changing) = (ship.confirming(id), ship.changing(id, 40, :carton))
    _ = tasks.map_index(2, i => if i == 0 {
      ship.bo.post_call(confirming)
    } else {
      ship.ann.post_call(changing)
    })

    expect ship.card(id).pieces == 40_000 and ship.card(id).stage is :held
  }))
}

test "when a fill races an edit and a cancellation, the stock agrees with the one that wins" {
  play(() => simulate(only: [], () => {
    ship = Ship()
    id = ship.order(ship.ann, 2, :carton)
    (filling, changing, canceling) =
      (ship.filling(id), ship.changing(id, 3, :carton), ship.canceling(id))
    replies = tasks.map_index(3, i => match i {
      0 => ship.sam.post_call(filling)
      1 => ship.ann.post_call(changing)
      else => ship.bo.post_call(canceling)
    })

    expect replies.count(reply => reply.status() == 200) == 1
    expect ship.stock().cartons == if ship.card(id).stage is :filled { 48 } else { 50 }
  }))
}

test "when two fills race for the last cartons, one is sent whole and the other isn't sent short" {
  play(() => simulate(only: [], () => {
    ship = Ship()
    ids = [ship.order(ship.ann, 30, :carton), ship.order(ship.lee, 30, :carton)]
    (storekeepers, fillings) =
      ([copy ship.sam, signed_in("admin")], ids.map(id => ship.filling(id)))
    replies = tasks.map_index(2, i => storekeepers[i].post_call(fillings[i]))

    expect replies.count(reply => reply.status() == 200) == 1
    for i, id in ids {
      expect ship.card(id).stage == if replies[i].status() == 200 { :filled } else { :ready }
    }

    expect ship.stock().cartons == 20
  }))
}

test "when an order races new pack sizes, only one is saved, and the order means what was shown" {
  play(() => simulate(only: [], () => {
    ship = Ship()
    resizing = ship.resizing(:listed_wrong, larger_packing)
    replies = tasks.map_index(2, i => if i == 0 {
      ship.ann.post_call(Server.ordering.place(ship.gloves, Seen.of(usual_packing), two_boxes, ""))
    } else {
      ship.sam.post_call(resizing)
    })

    expect replies.count(reply => reply.status() == 200) == 1
    slip = ship.ann.send(Server.habits.slip(ship.gloves))
    pieces = slip.open.map(card => Int(card.pieces))
    if replies[0].status() == 200 {
      expect slip.supply.packing == usual_packing and pieces == [200]
    } else {
      expect slip.supply.packing.pieces_per_box == 500 and pieces.is_empty()
    }
  }))
}

test "an order is filled once, even if the server crashes or its disk fails" {
  play(() => {
    ship = Ship()
    id = ship.order(ship.ann, 2, :carton)
    (same_call, filling) = (ship.sam.with_header("idempotency-key", "k1"), ship.filling(id))
    _ = simulate(() => same_call.post_call(filling))
    same_call.send(filling)
    expect ship.stock().cartons == 48 and ship.card(id).basis.recent.fills.size == 1
  })
}

test "a hold, and the fills behind it, last through a restart" {
  play(() => {
    ship = Ship()
    id = ship.held_order()
    kill()
    start([])
    expect ship.card(id).stage is :held and ship.card(id).basis.usual() == 10
  })
}
