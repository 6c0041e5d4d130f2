// These tests break each rule in `State.rules` on purpose. The mutations never do, so nothing else
// would notice if a rule were weakened or removed.

import ../share/units { Count, PackCount, Pieces, Quantity }
import ../share/usual { Fill }
import ./order { Remark, Step }

const gloves = Supply {
  name: "Gloves",
  location: "",
  packing: Packing { pieces_per_box: 100, boxes_per_carton: 10 },
}

const two_boxes = Order {
  supply_id: "gloves",
  packing: gloves.packing,
  quantity: Quantity { count: 2, unit: :box },
  placed_by: "ann",
  placed_at: Moment.epoch(),
  set_by: "ann",
  was_over_limit: false,
  trail: [
    Event { step: :placed(Quantity { count: 2, unit: :box }), user_id: "ann", at: Moment.epoch() },
  ],
}

// Adds an event to the order's trail, as a fair change has to.
fn logged(take saved: Order, user_id: Str, step: Step, remark: Remark = "") -> Order {
  saved.trail.push(Event { step, user_id, at: Moment.epoch(), remark })
  saved
}

// Sam keeps the store, Ann and Bo work on the ward, and Lee works in the lab. Ann has placed
// order 1.
fn sample() -> State {
  var db = State {}
  db.supplies.insert("gloves", Supply { ..gloves, stock: Packs { boxes: 9 } })
  db.supplies.insert("gauze", Supply { ..gloves, name: "Gauze", stock: Packs { boxes: 9 } })
  for id in ["ward", "lab"] { db.departments.insert(id, Department { name: id }) }
  for id in ["ann", "bo"] { db.postings.insert(id, "ward") }
  db.postings.insert("lee", "lab")
  put(edit db, "1", two_boxes)
  db
}

fn put(edit db: State, id: Str, saved: Order) { db.orders.put(id, Private("ward", saved)) }

// Returns the rule that this edit breaks, or "".
fn broken_rule(user_id: Str, make_edit: fn(edit State), before: State = sample()) -> Text {
  role = if user_id == "sam" { Role.storekeeper } else { Role.crew }
  var after = copy before, tx = saved_state.fake_tx(user_id, Moment.epoch(), role.rank())
  make_edit(edit after)
  saved_state.run_rules(before, after, edit tx)
  tx.broken_rule.map(error => "{error.text()}") else ""
}

// The ward's last five orders were each for ten pieces, so two boxes are over its limit.
fn with_history() -> State {
  var db = sample()
  fills = List.filled(5, Fill { order_id: "0", at: Moment.epoch(), pieces: 10 })
  db.recent_fills.put(("ward", "gloves"), Recent { fills })
  db
}

fn set_stock(edit db: State, supply_id: Str, stock: Packs) {
  _ = db.supplies.update(supply_id, supply => { supply.stock = stock })
}

// Fills order 1 without any of the mutation's checks.
fn force_fill(
  edit db: State,
  saved: Order = two_boxes,
  sent: Packs = Packs { boxes: 2 },
  left: Packs = Packs { boxes: 7 },
  id: Str = "1",
  department_id: Str = "ward",
) {
  filled = logged(Order { ..saved, outcome: :filled(sent) }, "sam", :filled(sent))
  db.orders.put(id, Private(department_id, filled))
  set_stock(edit db, "gloves", left)
  recent = db.recent_fills.get((department_id, "gloves")) else Recent {}
  latest = Fill { order_id: id, at: Moment.epoch(), pieces: saved.pieces() }
  db.recent_fills.put((department_id, "gloves"), recent.adding(latest))
}

// Returns the rule that's broken if this person saves order 1 like this.
fn saving(user_id: Str, saved: Order, before: State = sample()) -> Text {
  broken_rule(user_id, db => put(edit db, "1", saved), before)
}

// ## People, supplies and departments

test "only a storekeeper sets someone else's name" {
  expect broken_rule(each("ann", "sam"), db => db.names.put("ann", "Ann")) == ""
  expect broken_rule("bo", db => db.names.put("ann", "Ann")).contains("someone else's name")
}

test "only a storekeeper changes the store" {
  expect broken_rule("sam", db => db.supplies.put("gloves", Supply { ..gloves, name: "Mitts" }))
    == ""
  expect broken_rule("ann", db => db.supplies.remove("gloves")).contains("changes the store")
  expect broken_rule("ann", db => db.postings.put("ann", "lab")).contains("changes the store")
  expect broken_rule("ann", db => db.departments.put("lab", Department { name: "Lab" }))
    .contains("changes the store")
}

test "no supply or department is removed, and people are put in real ones" {
  expect broken_rule("sam", db => db.supplies.remove("gauze")).contains("is removed")
  expect broken_rule("sam", db => db.departments.remove("lab")).contains("is removed")
  expect broken_rule("sam", db => db.postings.put("ann", "galley")).contains("real ones")
  expect broken_rule("sam", db => db.postings.put("ann", "lab")) == ""
}

test "no supply or department is given another's name, though older twins may stay" {
  twin = Supply { ..gloves, name: "GLO\u{200b}VES" }
  expect broken_rule("sam", db => db.supplies.put(each("gauze", "new"), twin))
    .contains("another's name")
  expect broken_rule("sam", db => db.departments.put(each("lab", "new"), Department {
    name: " Ward",
  })).contains("another's name")

  var before = sample()
  before.supplies.put("twin", twin)
  expect broken_rule("sam", db => set_stock(edit db, "twin", Packs { boxes: 1 }), before) == ""
}

// ## Orders

test "an order is never deleted or made into another" {
  expect broken_rule("ann", db => db.orders.remove("1")).contains("never deleted")
  expect broken_rule("ann", db => db.orders.put("1", Private("lab", two_boxes)))
    .contains("never deleted")
  expect broken_rule("ann", db => put(edit db, "1", Order { ..two_boxes, placed_by: "bo" }))
    .contains("never deleted")
  expect broken_rule("ann", db => put(edit db, "1", Order { ..two_boxes, supply_id: "gauze" }))
    .contains("never deleted")
  expect broken_rule("ann", db => put(edit db, "1", Order {
    ..two_boxes,
    placed_at: Moment.epoch() + 1h,
  })).contains("never deleted")
}

test "a closed order stays closed" {
  var before = sample()
  force_fill(edit before)
  expect broken_rule("sam", db => put(edit db, "1", two_boxes), before).contains("once it's closed")
}

test "people order in their own name, for their own department" {
  quantity = Quantity { count: 1, unit: :box }
  edited = logged(Order { ..two_boxes, quantity }, "bo", :changed(quantity))
  expect broken_rule("bo", db => put(edit db, "1", Order { ..edited, set_by: "bo" })) == ""
  expect broken_rule("bo", db => put(edit db, "1", edited)).contains("own name")
  expect broken_rule("bo", db => put(edit db, "1", Order { ..two_boxes, set_by: "bo" }))
    .contains("own name")
  expect broken_rule("bo", db => put(edit db, "2", Order { ..two_boxes, set_by: "bo" }))
    .contains("own name")
  expect broken_rule("ann", db => put(edit db, "2", two_boxes)) == ""
  expect broken_rule("bo", db => put(edit db, "2", two_boxes)).contains("own name")
  expect broken_rule("lee", db => put(edit db, "2", Order {
    ..two_boxes,
    placed_by: "lee",
    set_by: "lee",
  })).contains("own name")
}

test "an order is for a supply that's carried, in its present pack sizes" {
  singles = Order { ..two_boxes, packing: Packing { pieces_per_box: 1, boxes_per_carton: 10 } }
  expect broken_rule("ann", db => put(edit db, "2", singles)).contains("present pack sizes")
  expect broken_rule("ann", db => put(edit db, "2", Order { ..two_boxes, supply_id: "cake" }))
    .contains("carried")

  var before = sample()
  _ = before.supplies.update("gloves", supply => { supply.is_retired = true })
  expect broken_rule("ann", db => put(edit db, "2", two_boxes), before).contains("carried")
  expect broken_rule("sam", db => force_fill(edit db), before) == ""
}

test "its department cancels an order, and a storekeeper fills it or turns it down" {
  canceled = logged(Order { ..two_boxes, outcome: :canceled }, "bo", :canceled)
  expect broken_rule("bo", db => put(edit db, "1", canceled)) == ""
  expect broken_rule(each("lee", "sam"), db => put(edit db, "1", canceled)).contains("cancels")

  refused = logged(Order { ..two_boxes, outcome: :turned_down }, "sam", :turned_down, "No")
  expect broken_rule("sam", db => put(edit db, "1", refused)) == ""
  expect broken_rule("ann", db => put(edit db, "1", refused)).contains("turns it down")
}

test "a new order leaves its department with at most 500 open" {
  var before = sample()
  for id in 2..500 { put(edit before, "{id}", two_boxes) }
  expect broken_rule("ann", db => put(edit db, "new", two_boxes), before) == ""
  put(edit before, "500", two_boxes)
  expect broken_rule("ann", db => put(edit db, "new", two_boxes), before).contains("at most 500")

  put(edit before, "older", two_boxes)
  expect broken_rule("sam", db => force_fill(edit db), before) == ""
}

test "an order is edited at most 50 times" {
  earlier_edits = each(49, 50, 51)
  var edited = two_boxes, before = sample()
  for _ in 0..earlier_edits { edited = logged(edited, "ann", :changed(edited.quantity)) }
  put(edit before, "1", edited)
  quantity = Quantity { count: 1, unit: :box }
  broken = saving("ann", logged(Order { ..edited, quantity }, "ann", :changed(quantity)), before)
  expect if earlier_edits < 50 { broken == "" } else { broken.contains("at most 50 times") }
  expect broken_rule("sam", db => force_fill(edit db, edited), before) == ""
}

// ## Holds and confirmations

test "each quantity is judged by the last five fills" {
  flagged = Order { ..two_boxes, was_over_limit: true }
  expect broken_rule("ann", db => put(edit db, "2", flagged), with_history()) == ""
  expect broken_rule("ann", db => put(edit db, "2", two_boxes), with_history())
    .contains("is judged")
  expect broken_rule("ann", db => put(edit db, "1", flagged)).contains("is judged")
}

test "a held order isn't filled until it's confirmed" {
  expect broken_rule("sam", db => force_fill(edit db)) == ""
  expect broken_rule("sam", db => force_fill(edit db), with_history()).contains("held order")

  var before = sample()
  flagged = Order { ..two_boxes, was_over_limit: true }
  put(edit before, "1", flagged)
  expect broken_rule("sam", db => force_fill(edit db, flagged), before).contains("held order")

  confirmed = Order { ..flagged, confirmed_by: "bo" }
  put(edit before, "1", confirmed)
  expect broken_rule("sam", db => force_fill(edit db, confirmed), before) == ""
}

// Returns the rule that's broken if `user_id` saves a confirmation in the name of `confirmer`.
fn confirming(user_id: Str, confirmer: Str, set_by: Str = "ann") -> Text {
  var before = with_history()
  put(edit before, "1", Order { ..two_boxes, set_by })
  confirmed = logged(Order { ..two_boxes, set_by, confirmed_by: confirmer }, user_id, :confirmed)
  broken_rule(user_id, db => put(edit db, "1", confirmed), before)
}

test "only a colleague confirms an order, and never their own" {
  expect confirming("bo", "bo") == ""
  outsider = each("ann", "lee", "sam")
  expect confirming(outsider, outsider).contains("only a colleague")
  expect confirming("ann", "bo").contains("only a colleague")
  party = each("ann", "bo")
  expect confirming(party, party, set_by: "bo").contains("only a colleague")
}

test "editing the quantity clears a confirmation" {
  var before = sample()
  put(edit before, "1", Order { ..two_boxes, confirmed_by: "bo" })
  quantity = Quantity { count: 2, unit: :carton }
  edited = logged(Order { ..two_boxes, quantity }, "ann", :changed(quantity))
  expect broken_rule("ann", db => put(edit db, "1", edited), before) == ""
  expect broken_rule("ann", db => put(edit db, "1", Order { ..edited, confirmed_by: "bo" }), before)
    .contains("clears a confirmation")
}

test "a confirmation stands until the quantity is edited" {
  var before = with_history()
  before.postings.put("cy", "ward")
  confirmed = Order { ..two_boxes, confirmed_by: "bo" }
  put(edit before, "1", confirmed)
  expect broken_rule(each("ann", "bo", "sam"), db => put(edit db, "1", two_boxes), before)
    .contains("stands")
  expect broken_rule("sam", db => force_fill(edit db), before).contains("stands")
  taken_over = logged(Order { ..confirmed, confirmed_by: "cy" }, "cy", :confirmed)
  expect broken_rule("cy", db => put(edit db, "1", taken_over), before).contains("stands")
}

test "an order can't be confirmed unless it's held" {
  confirmed = logged(Order { ..two_boxes, confirmed_by: "bo" }, "bo", :confirmed)
  expect broken_rule("bo", db => put(edit db, "1", confirmed), with_history()) == ""
  expect broken_rule("bo", db => put(edit db, "1", confirmed)).contains("unless it's held")
}

// ## Fills

test "the recent fills are the orders that were filled, in turn" {
  forged = Recent { fills: [Fill { order_id: "1", at: Moment.epoch(), pieces: 200 }] }
  expect broken_rule("sam", db => db.recent_fills.put(("ward", "gloves"), forged))
    .contains("recent fills")
  expect broken_rule("sam", db => db.recent_fills.remove(("ward", "gloves")), with_history())
    .contains("recent fills")
  expect broken_rule("sam", db => {
    force_fill(edit db)
    db.recent_fills.remove(("ward", "gloves"))
  }).contains("recent fills")
}

test "what's sent leaves the stock, and is no more than was ordered" {
  expect broken_rule("sam", db => force_fill(edit db, left: Packs { boxes: 9 }))
    .contains("leaves the stock")
  expect broken_rule("sam", db => force_fill(edit db, sent: Packs { boxes: 3 }, left: Packs {
    boxes: 6,
  })).contains("leaves the stock")
}

// Returns the rule that's broken if an order for this many pieces is filled in this way.
fn sending(count: Count, stock: Packs, sent: Packs, left: Packs) -> Text {
  var before = sample()
  wanted = Order { ..two_boxes, quantity: Quantity { count, unit: :piece } }
  put(edit before, "1", wanted)
  set_stock(edit before, "gloves", stock)
  broken_rule("sam", db => force_fill(edit db, wanted, sent, left), before)
}

fn packs(cartons: PackCount, boxes: PackCount, pieces: PackCount) -> Packs {
  Packs { cartons, boxes, pieces }
}

test "a fill sends the largest packs first" {
  stock = packs(1, 10, 1_000)
  expect sending(1_000, stock, packs(1, 0, 0), packs(0, 10, 1_000)) == ""
  expect sending(1_000, stock, packs(0, 0, 1_000), packs(1, 10, 0)).contains("largest packs")
  expect sending(1_000, stock, packs(0, 10, 0), packs(1, 0, 1_000)).contains("largest packs")
  expect sending(100, stock, packs(0, 0, 100), packs(1, 10, 900)).contains("largest packs")
  expect sending(2_100, stock, packs(1, 10, 100), packs(0, 0, 900)) == ""

  // A box that's still in its carton comes before loose pieces too.
  expect sending(100, packs(1, 0, 150), packs(0, 1, 0), packs(0, 9, 150)) == ""
  expect sending(100, packs(1, 0, 150), packs(0, 0, 100), packs(1, 0, 50)).contains("largest packs")
}

test "a fill opens no more than its packs need" {
  expect sending(10, packs(1, 0, 0), packs(0, 0, 10), packs(0, 9, 90)) == ""
  expect sending(10, packs(1, 0, 0), packs(0, 0, 10), packs(0, 0, 990)).contains("opens no more")
  expect sending(10, packs(1, 1, 10), packs(0, 0, 10), packs(1, 1, 0)) == ""
  expect sending(10, packs(1, 1, 10), packs(0, 0, 10), packs(1, 0, 100)).contains("opens no more")
  expect sending(10, packs(1, 1, 10), packs(0, 0, 10), packs(0, 11, 0)).contains("opens no more")

  // Nor can the count show a sealed box where loose pieces are left.
  expect sending(10, packs(0, 0, 110), packs(0, 0, 10), packs(0, 1, 0)).contains("opens no more")
}

test "a fill changes no other supply, and nothing but the stock of its own" {
  expect broken_rule("sam", db => {
    force_fill(edit db)
    set_stock(edit db, "gauze", Packs { boxes: 7 })
  }).contains("its own supply")

  expect broken_rule("sam", db => {
    force_fill(edit db)
    _ = db.supplies.update("gloves", supply => { supply.is_retired = true })
  }).contains("its own supply")
}

test "an order that's turned down leaves the stock alone, though a count may change it" {
  expect broken_rule("sam", db => set_stock(edit db, "gloves", Packs { boxes: 7 })) == ""
  expect broken_rule("sam", db => {
    put(edit db, "1", Order { ..two_boxes, outcome: :turned_down })
    set_stock(edit db, "gloves", Packs { boxes: 7 })
  }).contains("only by being filled")
}

test "two orders can't be filled with the same boxes" {
  var before = sample()
  before.orders.put("2", Private("lab", two_boxes))
  expect broken_rule("sam", db => {
    force_fill(edit db)
    force_fill(edit db, id: "2", department_id: "lab")
  }, before).contains("one at a time")
}

// ## Pack sizes

test "pack sizes don't change under an open order" {
  repacked = Supply { ..gloves, packing: Packing { pieces_per_box: 50, boxes_per_carton: 10 } }
  expect broken_rule("sam", db => db.supplies.put("gloves", repacked)).contains("pack sizes")

  var before = sample()
  force_fill(edit before)
  counted = Supply { ..repacked, stock: Packs { pieces: 700 }, pack_changes: 1 }
  expect broken_rule("sam", db => db.supplies.put("gloves", counted), before) == ""
}

test "a corrected size leaves the counts alone" {
  packing = Packing { pieces_per_box: 50, boxes_per_carton: 10 }
  converted = Supply { ..gloves, name: "Gauze", packing, stock: Packs { boxes: 18 } }
  expect broken_rule("sam", db => db.supplies.put("gauze", converted)).contains("leaves the counts")
}

// Returns the rule that's broken if the gloves become boxes of 50 after the ward's fill of 2 boxes,
// and that fill then counts as this many pieces.
fn resizing(stock: Packs, pack_changes: Int, pieces: Pieces, earlier_changes: Int = 0) -> Text {
  var before = sample()
  force_fill(edit before)
  _ = before.supplies.update("gloves", supply => { supply.pack_changes = earlier_changes })
  packing = Packing { pieces_per_box: 50, boxes_per_carton: 10 }
  broken_rule("sam", db => {
    db.supplies.put("gloves", Supply { ..gloves, packing, stock, pack_changes })
    _ = db.recent_fills.update(("ward", "gloves"), recent => { recent.fills[0].pieces = pieces })
  }, before)
}

test "a corrected size counts the fills as they were ordered, back to the latest new packs" {
  stock = Packs { boxes: 7 }
  expect resizing(stock, 0, 100) == ""
  expect resizing(stock, 0, 200).contains("as they were ordered")
  expect resizing(stock, 0, 99).contains("recent fills")
  expect resizing(stock, 1, 200, earlier_changes: 1) == ""
  expect resizing(stock, 1, 100, earlier_changes: 1).contains("recent fills")
}

test "new packs leave the pieces in stock and the usual amounts alone" {
  expect resizing(Packs { pieces: 700 }, 1, 200) == ""
  expect resizing(Packs { boxes: 7 }, 1, 200).contains("new packs leave")
  expect resizing(Packs { pieces: 700 }, 1, 100).contains("recent fills")
  expect resizing(Packs { pieces: 700 }, 0, 200, earlier_changes: 1).contains("new packs leave")
}

// ## Starting amounts

const ten_pieces = StartingAmount {
  quantity: Quantity { count: 10, unit: :piece },
  pieces: 10,
  pack_changes: 0,
  set_by: "sam",
  set_at: Moment.epoch(),
}

const one_box = StartingAmount {
  ..ten_pieces,
  quantity: Quantity { count: 1, unit: :box },
  pieces: 100,
}

fn with_amounts(amounts: [(Str, StartingAmount)]) -> State {
  var db = sample()
  for (owner, amount) in amounts { db.starting_amounts.put(("gloves", owner), amount) }
  db
}

test "an order is judged by its department's starting amount, or else by the ship's" {
  for before in [
    with_amounts([(whole_ship, ten_pieces), ("lab", one_box)]),
    with_amounts([(whole_ship, one_box), ("ward", ten_pieces)]),
  ] {
    expect broken_rule("ann", db => put(edit db, "2", two_boxes), before).contains("is judged")
    expect broken_rule("sam", db => force_fill(edit db), before).contains("held order")
  }

  lenient = with_amounts([(whole_ship, ten_pieces), ("ward", one_box)])
  expect broken_rule("sam", db => force_fill(edit db), lenient) == ""
}

fn setting(amount: StartingAmount, owner: Str = "ward", supply_id: Str = "gloves") -> Text {
  broken_rule("sam", db => db.starting_amounts.put((supply_id, owner), amount))
}

test "only a storekeeper sets or clears a starting amount" {
  key = ("gloves", "ward")
  before = with_amounts([("ward", one_box)])
  anns = StartingAmount { ..ten_pieces, set_by: "ann" }
  expect broken_rule("ann", db => db.starting_amounts.put(key, anns)).contains("changes the store")
  expect broken_rule("ann", db => db.starting_amounts.remove(key), before)
    .contains("changes the store")
  expect broken_rule("sam", db => db.starting_amounts.remove(key), before) == ""
}

test "a starting amount is saved as it was entered, with who set it and when" {
  expect setting(one_box, each("ward", whole_ship)) == ""
  for broken in [
    setting(StartingAmount { ..one_box, pieces: 1 }),
    setting(StartingAmount { ..one_box, pack_changes: 1 }),
    setting(StartingAmount { ..one_box, set_by: "ann" }),
    setting(StartingAmount { ..one_box, set_at: Moment.epoch() + 1h }),
    setting(one_box, "galley"),
    setting(one_box, supply_id: "cake"),
  ] {
    expect broken.contains("as it was entered")
  }
}

test "setting or clearing a starting amount changes no order, fill or stock" {
  refused = logged(Order { ..two_boxes, outcome: :turned_down }, "sam", :turned_down, "No")
  (is_cleared, other) = (each(true, false), each("order", "fill", "stock"))
  expect broken_rule(
    "sam",
    db => {
      key = ("gloves", "lab")
      if is_cleared {
        db.starting_amounts.remove(key)
      } else {
        db.starting_amounts.put(key, one_box)
      }

      match other {
        "order" => put(edit db, "1", refused)
        "fill" => force_fill(edit db)
        else => set_stock(edit db, "gloves", Packs {})
      }
    },
    with_amounts([("lab", ten_pieces)]),
  ).contains("changes no order")
}

// Returns the rule that's broken if the gauze becomes boxes of 50, and the ship's amount of 1 box
// is then saved like this.
fn resizing_amount(
  amount: StartingAmount?,
  earlier_changes: Int = 0,
  new_changes: Int = 0,
) -> Text {
  var before = sample(), gauze = Supply { ..gloves, name: "Gauze", pack_changes: earlier_changes }
  before.supplies.put("gauze", gauze)
  key = ("gauze", whole_ship)
  before.starting_amounts.put(key, one_box)
  gauze.packing.pieces_per_box = 50
  gauze.pack_changes += new_changes
  broken_rule("sam", db => {
    db.supplies.put("gauze", gauze)
    if amount is some(it) {
      db.starting_amounts.put(key, it)
    } else {
      db.starting_amounts.remove(key)
    }
  }, before)
}

test "a correction reaches the starting amounts since the latest new packs, which change none" {
  halved = StartingAmount { ..one_box, pieces: 50 }
  expect resizing_amount(halved) == ""
  expect resizing_amount(one_box).contains("its number and unit")
  expect resizing_amount(each(none, some(StartingAmount { ..halved, set_by: "ann" })))
    .contains("as it was entered")
  expect resizing_amount(one_box, earlier_changes: 1) == ""
  expect resizing_amount(halved, earlier_changes: 1).contains("as it was entered")
  expect resizing_amount(one_box, new_changes: 1) == ""
  expect resizing_amount(each(none, some(halved)), new_changes: 1).contains("new packs leave")
}

// ## Trails

test "an order's trail is never rewritten" {
  canceled = Order { ..two_boxes, outcome: :canceled }
  expect saving("bo", Order { ..two_boxes, trail: [] }).contains("rewritten")
  expect saving("bo", logged(Order { ..canceled, trail: [] }, "bo", :canceled))
    .contains("rewritten")

  var forged = logged(canceled, "bo", :canceled)
  forged.trail[0].user_id = "bo"
  expect saving("bo", forged).contains("rewritten")
}

test "each change to an order is in its trail, with who made it and when" {
  canceled = Order { ..two_boxes, outcome: :canceled }
  expect saving("bo", canceled).contains("in its trail")
  expect saving("bo", logged(canceled, "ann", :canceled)).contains("in its trail")
  expect saving("bo", logged(logged(canceled, "ann", :confirmed), "bo", :canceled))
    .contains("in its trail")

  var misdated = logged(canceled, "bo", :canceled)
  misdated.trail[1].at += 1h
  expect saving("bo", misdated).contains("in its trail")
  later = Order { ..two_boxes, placed_at: Moment.epoch() + 1h }
  expect broken_rule("ann", db => put(edit db, "2", later)).contains("in its trail")
}

test "a trail tells all that was done, and nothing else" {
  quantity = Quantity { count: 1, unit: :box }
  edited = Order { ..two_boxes, quantity }
  steps: List<Step> = [
    :placed(quantity),
    :changed(two_boxes.quantity),
    :confirmed,
    :filled(Packs { boxes: 2 }),
    :canceled,
    :turned_down,
  ]

  for step in steps {
    expect saving("ann", logged(two_boxes, "ann", step)).contains("in its trail")
    expect saving("ann", logged(edited, "ann", step)).contains("in its trail")
  }

  both = Order { ..edited, outcome: :canceled }
  expect saving("ann", logged(both, "ann", each(:changed(quantity), :canceled)))
    .contains("in its trail")

  // The boxes went, and the trail says that loose pieces did.
  filled = Order { ..two_boxes, outcome: :filled(Packs { boxes: 2 }) }
  expect broken_rule("sam", db => {
    force_fill(edit db)
    put(edit db, "1", logged(filled, "sam", :filled(Packs { pieces: 200 })))
  }).contains("in its trail")
}

test "turning an order down takes a reason" {
  refused = Order { ..two_boxes, outcome: :turned_down }
  expect saving("sam", logged(refused, "sam", :turned_down, each("", " "))).contains("a reason")
}
