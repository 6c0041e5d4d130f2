// These tests break each rule in `State.rules` on purpose. The mutations never do, so nothing else
// would notice if a rule were weakened or removed.

import ../share/units { Quantity }

const gloves = Supply {
  name: "Gloves",
  location: "",
  packing: Packing { pieces_per_box: 100, boxes_per_carton: 10 },
}

const two_boxes = Order {
  supply_id: "gloves",
  packing: gloves.packing,
  quantity: Quantity { count: 2, unit: :box },
  placed_by: "ann",
  placed_at: Moment.epoch(),
  trail: [],
}

// Sam keeps the store, Ann and Bo work on the ward, and Lee works in the lab. Ann has placed
// order 1.
fn sample() -> State {
  var db = State {}
  db.supplies.insert("gloves", gloves)
  for id in ["ann", "bo"] { db.postings.insert(id, "ward") }
  db.postings.insert("lee", "lab")
  put(edit db, "1", two_boxes)
  db
}

fn put(edit db: State, id: Str, saved: Order) { db.orders.put(id, Private("ward", saved)) }

// Returns the rule that this edit breaks, or "".
fn broken_rule(user_id: Str, make_edit: fn(edit State), before: State = sample()) -> Text {
  role = if user_id == "sam" { Role.storekeeper } else { Role.crew }
  var after = copy before, tx = saved_state.fake_tx(user_id, Moment.epoch(), role.rank())
  make_edit(edit after)
  saved_state.run_rules(before, after, edit tx)
  tx.broken_rule.map(error => "{error.text()}") else ""
}

test "only a storekeeper sets someone else's name" {
  expect broken_rule(each("ann", "sam"), db => db.names.put("ann", "Ann")) == ""
  expect broken_rule("bo", db => db.names.put("ann", "Ann")).contains("someone else's name")
}

test "only a storekeeper changes the store" {
  expect broken_rule("sam", db => db.supplies.put("gloves", Supply { ..gloves, name: "Mitts" }))
    == ""
  expect broken_rule("ann", db => db.supplies.remove("gloves")).contains("changes the store")
  expect broken_rule("ann", db => db.postings.put("ann", "lab")).contains("changes the store")
  expect broken_rule("ann", db => db.departments.put("lab", Department { name: "Lab" }))
    .contains("changes the store")
}

test "an order is never deleted or made into another" {
  expect broken_rule("ann", db => db.orders.remove("1")).contains("never deleted")
  expect broken_rule("ann", db => db.orders.put("1", Private("lab", two_boxes)))
    .contains("never deleted")
  expect broken_rule("ann", db => put(edit db, "1", Order { ..two_boxes, placed_by: "bo" }))
    .contains("never deleted")
  expect broken_rule("ann", db => put(edit db, "1", Order { ..two_boxes, supply_id: "gauze" }))
    .contains("never deleted")
}

test "people order in their own name, for their own department" {
  expect broken_rule("ann", db => put(edit db, "2", two_boxes)) == ""
  expect broken_rule("bo", db => put(edit db, "2", two_boxes)).contains("own name")
  expect broken_rule("lee", db => put(edit db, "2", Order { ..two_boxes, placed_by: "lee" }))
    .contains("own name")
}
