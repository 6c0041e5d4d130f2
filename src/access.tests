import calls { Seen }
import server/access_test { Customer }
import server/scenarios { TestClient, anonymous }
import server/two_worlds
import ../share/units { Quantity }
import ./account { joined, signed_in }
import ./main { play }
import ./people { invited }
import ./supplies { Details, gloves }
import ./departments
import ./ordering
import ./stock
import ./filling
import ./orders

// This fails if a user can see or change what's another's, or use what's only for staff. It finds
// each export by itself, so only what's meant to be shared is listed here.
test "each route keeps users apart" with scenarios {
  set_time_limit(5m)
  access_test.run(play, set_up_users, [
    :shared("/_calls/account/join"),
    :shared("/_calls/reset/*"),
    :shared("/_calls/supplies/list"),
    :shared_input("/_calls/ordering/place", "supply_id"),
  ])
}

// The test above lets a `:shared` route send anything. This one plays a scene twice, changing only
// a secret, and fails if any route then sends an outsider something different.
test "only staff can tell what a member's email address is" with scenarios {
  set_time_limit(5m)
  two_worlds.run(play, worlds => {
    (admin, (bo, _)) = (signed_in("admin"), invited("bo"))
    _ = worlds.secretly_either(
      owner: admin,
      outsiders: [bo, anonymous()],
      () => admin.post_call(Server.people.invite("Ann", "ann@example.com", :crew, none)),
      () => admin.post_call(Server.people.invite("Ann", "amy@example.com", :crew, none)),
    )
  })
}

// List what a lower role may use after `except`, so that a route that's added later is refused too.
const only_for_admins = """
  /_calls/people/* except /_calls/people/list /_calls/people/invite /_calls/people/withdraw
  /_calls/people/set_disabled
  """

// This is called for each of two users, on one server. If the test can't make an export work, it
// prints a line to add here, and a release waits for that.
fn set_up_users(name: Str) -> Customer {
  (signed_out, admin) = (joined("old-{name}"), signed_in("admin"))
  department_id = admin.send(Server.departments.add("Ward {name}"))
  (user, _) = invited(name, :crew, department_id)
  expect signed_out.post("/_calls/sign_out", "").status() == 204
  ((clerk, _), (leaver, leaver_id)) =
    (invited("clerk-{name}", :storekeeper), invited("left-{name}", :storekeeper))
  use_store(admin, user, name)
  Customer {
    people: [user],
    staff: [copy admin, copy clerk],  // They may see every user's data.
    staff_only: [
      "/_calls/people/* /_calls/departments/* /_calls/stock/* /_calls/filling/* /_calls/supplies/* except /_calls/supplies/list",
    ],
    refused: [(signed_out, "/_calls/account/me"), (clerk, only_for_admins)],
    leavers: [(leaver, admin.new_call(Server.people.set_disabled(leaver_id, true)))],
  }
}

// Takes orders through each step, since the test can't make up a Seen that's accepted.
fn use_store(admin: TestClient, user: TestClient, name: Str) {
  supply_id = admin.send(Server.supplies.add(Details { ..gloves, name: "Gloves {name.size}" }))
  admin.send(Server.stock.receive(supply_id, 9, none, none))
  packing = admin.send(Server.supplies.one(supply_id)).listing.packing
  one_box = Quantity { count: 1, unit: :box }
  placing = Server.ordering.place(supply_id, Seen.of(packing), one_box, "For {name}")
  ids = List.filled_by(3, _ => user.send(placing))
  terms = ids.map(id => user.send(Server.orders.one(id)).terms)
  ticket = admin.send(Server.filling.ticket(ids[0])) else panic("there's stock")
  admin.send(Server.filling.fill(Seen.of(ticket)))
  admin.send(Server.filling.turn_down(Seen.of(terms[1]), "Not for {name}"))
}
