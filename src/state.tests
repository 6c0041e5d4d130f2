// These tests break each rule in `State.rules` on purpose. The mutations never do, so nothing else
// would notice if a rule were weakened or removed.

const gloves = Supply {
  name: "Gloves",
  location: "",
  packing: Packing { pieces_per_box: 100, boxes_per_carton: 10 },
}

// Returns the rule that this edit breaks, or "". Sam is the storekeeper.
fn broken_rule(user_id: Str, make_edit: fn(edit State)) -> Text {
  var before = State {}
  before.supplies.insert("gloves", gloves)
  role = if user_id == "sam" { Role.storekeeper } else { Role.crew }
  var after = copy before, tx = saved_state.fake_tx(user_id, Moment.epoch(), role.rank())
  make_edit(edit after)
  saved_state.run_rules(before, after, edit tx)
  tx.broken_rule.map(error => "{error.text()}") else ""
}

test "only a storekeeper sets someone else's name" {
  expect broken_rule(each("ann", "sam"), db => db.names.put("ann", "Ann")) == ""
  expect broken_rule("bo", db => db.names.put("ann", "Ann")).contains("someone else's name")
}

test "only a storekeeper changes the store" {
  expect broken_rule("sam", db => db.supplies.put("gloves", Supply { ..gloves, name: "Mitts" }))
    == ""
  expect broken_rule("ann", db => db.supplies.remove("gloves")).contains("changes the store")
  expect broken_rule("ann", db => db.postings.put("ann", "lab")).contains("changes the store")
  expect broken_rule("ann", db => db.departments.put("lab", Department { name: "Lab" }))
    .contains("changes the store")
}
