// These tests break each rule in `State.rules` on purpose. The mutations never do, so nothing else
// would notice if a rule were weakened or removed.

import ../share/units { Quantity }
import ../share/usual { Fill }

const gloves = Supply {
  name: "Gloves",
  location: "",
  packing: Packing { pieces_per_box: 100, boxes_per_carton: 10 },
}

const two_boxes = Order {
  supply_id: "gloves",
  packing: gloves.packing,
  quantity: Quantity { count: 2, unit: :box },
  placed_by: "ann",
  placed_at: Moment.epoch(),
  set_by: "ann",
  was_over_limit: false,
  trail: [],
}

// Sam keeps the store, Ann and Bo work on the ward, and Lee works in the lab. Ann has placed
// order 1.
fn sample() -> State {
  var db = State {}
  db.supplies.insert("gloves", Supply { ..gloves, stock: Packs { boxes: 9 } })
  for id in ["ann", "bo"] { db.postings.insert(id, "ward") }
  db.postings.insert("lee", "lab")
  put(edit db, "1", two_boxes)
  db
}

fn put(edit db: State, id: Str, saved: Order) { db.orders.put(id, Private("ward", saved)) }

// Returns the rule that this edit breaks, or "".
fn broken_rule(user_id: Str, make_edit: fn(edit State), before: State = sample()) -> Text {
  role = if user_id == "sam" { Role.storekeeper } else { Role.crew }
  var after = copy before, tx = saved_state.fake_tx(user_id, Moment.epoch(), role.rank())
  make_edit(edit after)
  saved_state.run_rules(before, after, edit tx)
  tx.broken_rule.map(error => "{error.text()}") else ""
}

test "only a storekeeper sets someone else's name" {
  expect broken_rule(each("ann", "sam"), db => db.names.put("ann", "Ann")) == ""
  expect broken_rule("bo", db => db.names.put("ann", "Ann")).contains("someone else's name")
}

test "only a storekeeper changes the store" {
  expect broken_rule("sam", db => db.supplies.put("gloves", Supply { ..gloves, name: "Mitts" }))
    == ""
  expect broken_rule("ann", db => db.supplies.remove("gloves")).contains("changes the store")
  expect broken_rule("ann", db => db.postings.put("ann", "lab")).contains("changes the store")
  expect broken_rule("ann", db => db.departments.put("lab", Department { name: "Lab" }))
    .contains("changes the store")
}

test "an order is never deleted or made into another" {
  expect broken_rule("ann", db => db.orders.remove("1")).contains("never deleted")
  expect broken_rule("ann", db => db.orders.put("1", Private("lab", two_boxes)))
    .contains("never deleted")
  expect broken_rule("ann", db => put(edit db, "1", Order { ..two_boxes, placed_by: "bo" }))
    .contains("never deleted")
  expect broken_rule("ann", db => put(edit db, "1", Order { ..two_boxes, supply_id: "gauze" }))
    .contains("never deleted")
}

test "people order in their own name, for their own department" {
  one_box = Order { ..two_boxes, quantity: Quantity { count: 1, unit: :box } }
  expect broken_rule("bo", db => put(edit db, "1", Order { ..one_box, set_by: "bo" })) == ""
  expect broken_rule("bo", db => put(edit db, "1", one_box)).contains("own name")
  expect broken_rule("bo", db => put(edit db, "1", Order { ..two_boxes, set_by: "bo" }))
    .contains("own name")
  expect broken_rule("bo", db => put(edit db, "2", Order { ..two_boxes, set_by: "bo" }))
    .contains("own name")
  expect broken_rule("ann", db => put(edit db, "2", two_boxes)) == ""
  expect broken_rule("bo", db => put(edit db, "2", two_boxes)).contains("own name")
  expect broken_rule("lee", db => put(edit db, "2", Order {
    ..two_boxes,
    placed_by: "lee",
    set_by: "lee",
  })).contains("own name")
}

// The ward's last five orders were each for ten pieces, so two boxes are over its limit.
fn with_history() -> State {
  var db = sample()
  fills = List.filled(5, Fill { order_id: "0", at: Moment.epoch(), pieces: 10 })
  db.recent_fills.put(("ward", "gloves"), Recent { fills })
  db
}

// Fills order 1 without any of the mutation's checks.
fn force_fill(edit db: State, saved: Order = two_boxes, sent: Int = 2, left: Int = 7) {
  put(edit db, "1", Order { ..saved, outcome: :filled(Packs { boxes: sent }) })
  db.supplies.put("gloves", Supply { ..gloves, stock: Packs { boxes: left } })
  recent = db.recent_fills.get(("ward", "gloves")) else Recent {}
  latest = Fill { order_id: "1", at: Moment.epoch(), pieces: saved.pieces() }
  db.recent_fills.put(("ward", "gloves"), recent.adding(latest))
}

test "a closed order stays closed" {
  var before = sample()
  force_fill(edit before)
  expect broken_rule("sam", db => put(edit db, "1", two_boxes), before).contains("once it's closed")
}

test "each quantity is compared with the last five fills" {
  flagged = Order { ..two_boxes, was_over_limit: true }
  expect broken_rule("ann", db => put(edit db, "2", flagged), with_history()) == ""
  expect broken_rule("ann", db => put(edit db, "2", two_boxes), with_history()).contains("compared")
  expect broken_rule("ann", db => put(edit db, "1", flagged)).contains("compared")
}

test "a held order isn't filled until it's confirmed" {
  expect broken_rule("sam", db => force_fill(edit db)) == ""
  expect broken_rule("sam", db => force_fill(edit db), with_history()).contains("held order")

  var before = sample()
  flagged = Order { ..two_boxes, was_over_limit: true }
  put(edit before, "1", flagged)
  expect broken_rule("sam", db => force_fill(edit db, flagged), before).contains("held order")

  confirmed = Order { ..flagged, confirmed_by: "bo" }
  put(edit before, "1", confirmed)
  expect broken_rule("sam", db => force_fill(edit db, confirmed), before) == ""
}

// Returns the rule that's broken if `user_id` saves a confirmation in the name of `confirmer`.
fn confirming(user_id: Str, confirmer: Str, set_by: Str = "ann") -> Text {
  var before = sample()
  put(edit before, "1", Order { ..two_boxes, set_by })
  broken_rule(
    user_id,
    db => put(edit db, "1", Order { ..two_boxes, set_by, confirmed_by: confirmer }),
    before,
  )
}

test "only a colleague confirms an order, and never their own" {
  expect confirming("bo", "bo") == ""
  outsider = each("ann", "lee", "sam")
  expect confirming(outsider, outsider).contains("only a colleague")
  expect confirming("ann", "bo").contains("only a colleague")
  party = each("ann", "bo")
  expect confirming(party, party, set_by: "bo").contains("only a colleague")
}

test "editing the quantity clears a confirmation" {
  var before = sample()
  put(edit before, "1", Order { ..two_boxes, confirmed_by: "bo" })
  edited = Order { ..two_boxes, quantity: Quantity { count: 2, unit: :carton } }
  expect broken_rule("ann", db => put(edit db, "1", edited), before) == ""
  expect broken_rule("ann", db => put(edit db, "1", Order { ..edited, confirmed_by: "bo" }), before)
    .contains("clears a confirmation")
}

test "its department cancels an order, and a storekeeper fills it or turns it down" {
  canceled = Order { ..two_boxes, outcome: :canceled }
  expect broken_rule("bo", db => put(edit db, "1", canceled)) == ""
  expect broken_rule(each("lee", "sam"), db => put(edit db, "1", canceled)).contains("cancels")

  refused = Order { ..two_boxes, outcome: :turned_down }
  expect broken_rule("sam", db => put(edit db, "1", refused)) == ""
  expect broken_rule("ann", db => put(edit db, "1", refused)).contains("turns it down")
}

test "the recent fills are the orders that were filled, in turn" {
  forged = Recent { fills: [Fill { order_id: "1", at: Moment.epoch(), pieces: 200 }] }
  expect broken_rule("sam", db => db.recent_fills.put(("ward", "gloves"), forged))
    .contains("recent fills")
  expect broken_rule("sam", db => db.recent_fills.remove(("ward", "gloves")), with_history())
    .contains("recent fills")
  expect broken_rule("sam", db => {
    force_fill(edit db)
    db.recent_fills.remove(("ward", "gloves"))
  }).contains("recent fills")
}

test "what's sent leaves the stock, and is no more than was ordered" {
  expect broken_rule("sam", db => force_fill(edit db, left: 9)).contains("leaves the stock")
  expect broken_rule("sam", db => force_fill(edit db, sent: 3, left: 6))
    .contains("leaves the stock")
}

test "pack sizes don't change under an open order" {
  repacked = Supply { ..gloves, packing: Packing { pieces_per_box: 50, boxes_per_carton: 10 } }
  expect broken_rule("sam", db => db.supplies.put("gloves", repacked)).contains("pack sizes")

  var before = sample()
  force_fill(edit before)
  expect broken_rule("sam", db => db.supplies.put("gloves", repacked), before) == ""
}
