import calls { Edit, ExportCall, Seen }
import server/access_test { Customer }
import server/scenarios { TestClient, anonymous }
import server/two_worlds
import ../share/units { Packs, Quantity, Unit }
import ./account { joined, signed_in }
import ./main { play }
import ./people { invited }
import ./supplies { Details }
import ./departments
import ./ordering
import ./ship { Ship, filling_as_listed, gloves }
import ./starting_amounts { Target }
import ./stock
import ./filling
import ./orders { Terms }

// This fails if a user can see or change what's another's, or use what's only for staff. It finds
// each export by itself, so only what's meant to be shared is listed here.
test "each route keeps users apart" with scenarios {
  set_time_limit(5m)
  access_test.run(play, set_up_users, [
    :shared("/_calls/account/join"),
    :shared("/_calls/reset/*"),
    :shared("/_calls/supplies/list"),
    :shared_input("/_calls/ordering/place /_calls/habits/slip", "supply_id"),
  ])
}

// The test above lets a `:shared` route send anything. This one plays a scene twice, changing only
// a secret, and fails if any route then sends an outsider something different.
test "only staff can tell what a member's email address is" with scenarios {
  set_time_limit(5m)
  two_worlds.run(play, worlds => {
    (admin, (bo, _)) = (signed_in("admin"), invited("bo"))
    _ = bo.post_call(resizing(admin.send(Server.supplies.add(gloves))))
    _ = worlds.secretly_either(
      owner: admin,
      outsiders: [bo, anonymous()],
      () => admin.post_call(Server.people.invite("Ann", "ann@example.com", :crew, none)),
      () => admin.post_call(Server.people.invite("Ann", "amy@example.com", :crew, none)),
    )
  })
}

// The stock is everyone's to see, so this stops short of a fill.
test "one department can't tell what another has ordered" with scenarios {
  set_time_limit(5m)
  two_worlds.run(play, worlds => {
    ship = Ship()
    stranger = joined("mal")
    _ = ship.order(ship.lee, 1, :box)
    _ = worlds.secretly(owner: ship.ann, outsiders: [ship.lee, stranger, anonymous()], () => {
      id = ship.order(ship.ann, 3, :carton, remark: "For bed four")
      ship.ann.post_call(ship.changing(id, 3, :box))
    })
  })
}

// The stock is counted back to what it was, so that only the fills differ. The lab has a history
// and an order of its own, which the ward's fills would put over the limit if they counted.
test "one department can't tell what another has been sent" with scenarios {
  set_time_limit(5m)
  two_worlds.run(play, worlds => {
    ship = Ship()
    ship.fill_pieces(ship.lee, [50, 50, 50, 50])
    _ = ship.order(ship.lee, 1, :box)
    counted = ship.stock()
    _ = worlds.secretly(owner: ship.ann, outsiders: [ship.lee, anonymous()], () => {
      ship.fill_pieces(ship.ann, [7, 7, 7, 7, 7])
      ship.sam.post_call(ship.counting(ship.gloves, counted))
    })
  })
}

// The ward has an order that would be released if the lab's amount counted.
test "one department can't tell whether another has a starting amount, or what it is"
    with scenarios {
  set_time_limit(5m)
  two_worlds.run(play, worlds => {
    ship = Ship()
    _ = ship.order(ship.ann, 1, :box)
    ship.start_at(10, :piece)
    ship.start_at(2, :box, ship.lab)
    _ = ship.order(ship.lee, 8, :box)
    outsiders = [copy ship.ann, anonymous()]
    _ = worlds.secretly_either(
      owner: ship.sam,
      outsiders: outsiders,
      () => ship.sam.post_call(ship.clearing(ship.lab)),
      () => ship.sam.post_call(ship.starting(Quantity { count: 7, unit: :carton }, ship.lab)),
    )

    for outsider in outsiders {
      _ = outsider.post_call(Server.starting_amounts.outlook(ship.target(ship.lab), none))
    }
  })
}

test "someone in no department can't tell what the store has" with scenarios {
  set_time_limit(5m)
  two_worlds.run(play, worlds => {
    (ship, stranger) = (Ship(), joined("mal"))
    _ = stranger.post_call(Server.people.withdraw(invited("Cy").1))
    _ = worlds.secretly(owner: ship.sam, outsiders: [stranger, anonymous()], () => {
      _ = ship.add_supply("Morphine")
      ship.sam.post_call(Server.departments.add("Galley"))
    })
  })
}

// This is for gloves that have no stock.
fn resizing(id: Str, listed: Details = gloves) -> ExportCall<Details> {
  smaller = Edit.of(listed, Details { ..listed, pieces_per_box: 10 })
  Server.supplies.resize(id, Seen.of(Packs {}), smaller, :listed_wrong)
}

const only_for_storekeepers = """
  /_calls/people/* /_calls/departments/* /_calls/stock/* /_calls/filling/* /_calls/pick_list/*
  /_calls/starting_amounts/* /_calls/trolley/* /_calls/habits/of_supply
  /_calls/supplies/* except /_calls/supplies/list
  """

// List what a lower role may use after `except`, so that a route that's added later is refused too.
const only_for_admins = """
  /_calls/people/* except /_calls/people/list /_calls/people/invite /_calls/people/withdraw
  /_calls/people/send_again /_calls/people/set_disabled /_calls/people/waiting_count
  """

// This is called for each of two users, on one server. If the test can't make an export work, it
// prints a line to add here, and a release waits for that.
fn set_up_users(name: Str) -> Customer {
  (signed_out, admin) = (joined("old-{name}"), signed_in("admin"))
  department_id = admin.send(Server.departments.add("Ward {name}"))
  (user, _) = invited(name, :crew, department_id)
  (colleague, _) = invited("mate-{name}", :crew, department_id)
  expect signed_out.post("/_calls/sign_out", "").status() == 204
  ((clerk, _), (leaver, leaver_id)) =
    (invited("clerk-{name}", :storekeeper), invited("left-{name}", :storekeeper))
  mitts = Details { ..gloves, name: "Mitts {name.size}" }
  _ = admin.send(resizing(admin.send(Server.supplies.add(mitts)), mitts))
  use_starting_amounts(admin, use_store(admin, user, colleague, name), department_id)
  Customer {
    people: [user, colleague],
    staff: [copy admin, copy clerk],  // They may see every user's data.
    staff_only: [only_for_storekeepers],
    refused: [(signed_out, "/_calls/account/me"), (clerk, only_for_admins)],
    leavers: [(leaver, admin.new_call(Server.people.set_disabled(leaver_id, true)))],
  }
}

// Takes orders through each step, since the test can't make up a Seen that's accepted. Returns the
// supply's id.
fn use_store(admin: TestClient, user: TestClient, colleague: TestClient, name: Str) -> Text {
  supply_id = admin.send(Server.supplies.add(Details { ..gloves, name: "Gloves {name.size}" }))
  admin.send(Server.stock.receive(supply_id, 9, none, none))
  packing = admin.send(Server.supplies.one(supply_id)).listing.packing
  one_box = Quantity { count: 1, unit: :box }
  placing = Server.ordering.place(supply_id, Seen.of(packing), one_box, "For {name}")
  terms = List.filled_by(9, _ => user.send(Server.orders.one(user.send(placing))).terms)
  for filled in terms[..5] { admin.send(filling_as_listed(admin, filled.id)) }

  one_carton = Quantity { count: 1, unit: :carton }
  _ = user.send(
    Server.ordering.change(terms[5].id, Edit.of(one_box, one_carton), "More for {name}")
  )
  colleague.send(Server.ordering.confirm(Seen.of(Terms { id: terms[5].id, quantity: one_carton })))
  _ = user.send(
    Server.ordering.change(terms[8].id, Edit.of(one_box, Quantity { count: 2, unit: :box }), "")
  )
  user.send(Server.ordering.cancel(Seen.of(terms[6])))
  admin.send(Server.filling.turn_down(Seen.of(terms[7]), "Not for {name}"))

  // This one stays held, so that there's something to confirm.
  _ = colleague.send(
    Server.ordering.place(supply_id, Seen.of(packing), one_carton, "Held for {name}")
  )

  supply_id
}

// Sets and clears each kind of amount, for the same reason.
fn use_starting_amounts(admin: TestClient, supply_id: Str, department_id: Str) {
  for target in [Target { supply_id }, Target { supply_id, department_id }] {
    for unit in Unit.all {
      quantity = Quantity { count: 1, unit }
      outlook = admin.send(Server.starting_amounts.outlook(target, quantity))
      admin.send(Server.starting_amounts.set(target, Seen.of(outlook), quantity))
    }

    outlook = admin.send(Server.starting_amounts.outlook(target, none))
    admin.send(Server.starting_amounts.clear(target, Seen.of(outlook)))
  }
}
