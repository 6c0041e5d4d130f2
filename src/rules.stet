// What every change to the saved data has to respect. `State.rules` gives each rule a sentence, in
// the same order and under the same headings, and has it proved for every mutation. They're written
// apart from the mutations' own checks, so that one slip can't change both.
import server/private_rows { Private }
import server/saved_state { Tx }
import ../share/units { Packing, Packs }
import ../share/usual { Basis, Fill, Recent, Starting }
import ./names
import ./order { Event, Order }
import ./roles
import ./state { StartingAmount, State, Supply, whole_ship }

// An order that a change has added or edited. `was` is none for a new one.
data Change { id: Text, department_id: Text, was: Order?, now: Order }

fn every_order(before: State, after: State, rule: fn(Change) -> Bool) -> Bool {
  after.orders.all_changes(before.orders, (id, old_row, new_row) => {
    row = new_row else return true  // `orders_last` refuses this.
    was = if old_row is some(earlier) { some(inside(earlier)) } else { none }
    rule(Change { id, department_id: row.owner, was, now: inside(row) })
  })
}

fn inside(row: Private<Order>) -> Order {
  row.read(private_rows.read_as(row.owner)) else panic("its owner may read it")
}

fn is_in_department(db: State, tx: Tx, change: Change) -> Bool {
  db.postings.get(tx.user_id) == change.department_id
}

fn recent_in(db: State, change: Change) -> Recent {
  db.recent_fills.get((change.department_id, change.now.supply_id)) else Recent {}
}

fn Change.sets_quantity(self) -> Bool { @was?.quantity != @now.quantity }

fn Change.confirms(self) -> Bool {
  @now.confirmed_by is not none and @now.confirmed_by != @was?.confirmed_by
}

// A closed order never changes, so one that's filled after a change was filled by it.
fn Change.fills(self) -> Bool { @now.outcome is some(:filled(_)) }

// ## People, supplies and departments

pub fn people_set_their_own_names(before: State, after: State, tx: Tx) -> Bool {
  after.names.all_changes(before.names, (member_id, _, _) => member_id == tx.user_id)
    or roles.keeps_store(tx.role)
}

pub fn store_is_the_storekeepers(before: State, after: State, tx: Tx) -> Bool {
  roles.keeps_store(tx.role)
    or (after.supplies.all_changes(before.supplies, (_, _, _) => false)
      and after.departments.all_changes(before.departments, (_, _, _) => false)
      and after.postings.all_changes(before.postings, (_, _, _) => false)
      and after.starting_amounts.all_changes(before.starting_amounts, (_, _, _) => false))
}

// Orders and people refer to these, and a screen can't be drawn if one is missing.
pub fn references_hold(before: State, after: State) -> Bool {
  after.supplies.all_changes(before.supplies, (_, _, now) => now is not none)
    and after.departments.all_changes(before.departments, (_, _, now) => now is not none)
    and after.postings.all_changes(before.postings, (_, _, now) => {
      id = now else return true
      after.departments.has(id)
    })
}

pub fn new_names_are_free(before: State, after: State) -> Bool {
  after.supplies.all_new_values(
    before.supplies,
    supply => supply.name,
    name => {
      after.supplies.count_by(it => it.name, names.key_of(name)) <= 1
    },
  )
    and after.departments.all_new_values(
      before.departments,
      department => department.name,
      name => {
        after.departments.count_by(it => it.name, names.key_of(name)) <= 1
      },
    )
}

// ## Orders

pub fn orders_last(before: State, after: State) -> Bool {
  after.orders.all_changes(before.orders, (_, old_row, new_row) => {
    earlier = old_row else return true
    later = new_row else return false
    (was, now) = (inside(earlier), inside(later))
    was.outcome is none
      and later.owner == earlier.owner
      and (now.supply_id, now.packing, now.placed_by) == (was.supply_id, was.packing, was.placed_by)
      and now.placed_at == was.placed_at
  })
}

pub fn orders_are_signed(before: State, after: State, tx: Tx) -> Bool {
  every_order(before, after, change => {
    if not change.sets_quantity() { return change.now.set_by == change.was?.set_by }
    is_in_department(before, tx, change)
      and change.now.set_by == tx.user_id
      and (change.was is not none or change.now.placed_by == tx.user_id)
  })
}

// With any other sizes, the order would be judged and filled as the wrong number of pieces.
pub fn orders_match_supplies(before: State, after: State) -> Bool {
  every_order(before, after, change => {
    if change.was is not none { return true }
    supply = after.supplies.get(change.now.supply_id) else return false
    not supply.is_retired and change.now.packing == supply.packing
  })
}

pub fn closers_are_entitled(before: State, after: State, tx: Tx) -> Bool {
  every_order(before, after, change => match change.now.outcome {
    none => true
    some(:canceled) => is_in_department(before, tx, change)
    some(:filled(_) | :turned_down) => roles.keeps_store(tx.role)
  })
}

// Older data may be over these two limits, and its orders can still be confirmed and closed.
pub fn open_orders_are_few(before: State, after: State) -> Bool {
  every_order(before, after, change => {
    change.was is not none
      or after.orders.count_by(it => it.open_by_department, change.department_id) <= 500
  })
}

pub fn edits_are_few(before: State, after: State) -> Bool {
  every_order(before, after, change => {
    not change.sets_quantity() or change.now.trail.count(event => event.step is :changed(_)) <= 50
  })
}

// ## Holds and confirmations

fn basis_in(db: State, change: Change) -> Basis {
  own = db.starting_amounts.get((change.now.supply_id, change.department_id))
  amount = if own is none {
    db.starting_amounts.get((change.now.supply_id, whole_ship))
  } else {
    own
  }

  Basis {
    recent: recent_in(db, change),
    starting: amount.map(it => Starting { pieces: it.pieces, is_own: own is not none }),
  }
}

fn is_unusual(db: State, change: Change, was: Order) -> Bool {
  was.was_over_limit or basis_in(db, change).is_over_limit(was.pieces())
}

pub fn quantities_are_judged(before: State, after: State) -> Bool {
  every_order(before, after, change => if change.sets_quantity() {
    change.now.was_over_limit == basis_in(before, change).is_over_limit(change.now.pieces())
  } else {
    change.now.was_over_limit == change.was?.was_over_limit
  })
}

pub fn held_orders_wait(before: State, after: State) -> Bool {
  every_order(before, after, change => {
    if not change.fills() { return true }
    was = change.was else return false
    not change.sets_quantity()
      and (was.confirmed_by is not none or not is_unusual(before, change, was))
  })
}

pub fn colleagues_confirm(before: State, after: State, tx: Tx) -> Bool {
  every_order(before, after, change => {
    confirmer = change.now.confirmed_by else return true
    change.was?.confirmed_by == confirmer
      or (confirmer == tx.user_id
        and is_in_department(before, tx, change)
        and confirmer != change.now.placed_by
        and confirmer != change.now.set_by)
  })
}

pub fn edits_clear_confirmations(before: State, after: State) -> Bool {
  every_order(
    before,
    after,
    change => not change.sets_quantity() or change.now.confirmed_by is none,
  )
}

// Nobody can take a confirmation back, or put their name in place of the one who gave it.
pub fn confirmations_stand(before: State, after: State) -> Bool {
  every_order(before, after, change => {
    confirmer = change.was?.confirmed_by else return true
    change.sets_quantity() or change.now.confirmed_by == confirmer
  })
}

// One that was given in advance would get an order past a hold that nobody had seen.
pub fn confirmations_answer_holds(before: State, after: State) -> Bool {
  every_order(before, after, change => {
    not change.confirms() or (change.was is some(was) and is_unusual(before, change, was))
  })
}

// ## Fills

// This goes both ways: each fill is added to the recent ones, and nothing else changes them but a
// corrected size.
pub fn fills_are_recorded(before: State, after: State, tx: Tx) -> Bool {
  each_is_added = every_order(before, after, change => {
    if not change.fills() { return true }
    pack_changes = before.supplies.get(change.now.supply_id)?.pack_changes else return false
    latest = Fill { order_id: change.id, at: tx.now, pieces: change.now.pieces(), pack_changes }
    recent_in(after, change) == recent_in(before, change).adding(latest)
  })

  each_is_added and after.recent_fills.all_changes(before.recent_fills, (key, _, recent) => {
    if is_corrected(before.supplies.get(key.1), after.supplies.get(key.1)) {
      return follows_correction(before, after, key)
    }

    latest = recent?.fills.last() else return false
    (some(old_row), some(row)) =
      (before.orders.get(latest.order_id), after.orders.get(latest.order_id)) else return false
    (was, now) = (inside(old_row), inside(row))
    was.outcome is none and now.outcome is some(:filled(_)) and key == (row.owner, now.supply_id)
  })
}

pub fn stock_follows_fills(before: State, after: State) -> Bool {
  every_order(before, after, change => {
    some(:filled(sent)) = change.now.outcome else return true
    (packing, supply_id) = (change.now.packing, change.now.supply_id)
    (some(stock), some(left)) = (
      before.supplies.get(supply_id)?.stock,
      after.supplies.get(supply_id)?.stock,
    ) else return false
    packing.total(sent) == packing.total(stock) - packing.total(left)
      and packing.total(sent) == min(change.now.pieces(), packing.total(stock))
  })
}

// The totals above would let a carton be sent as a thousand loose pieces, or be left as them.
pub fn fills_keep_packs_whole(before: State, after: State) -> Bool {
  every_order(before, after, change => {
    some(:filled(sent)) = change.now.outcome else return true
    supply_id = change.now.supply_id
    (some(was), some(now)) =
      (before.supplies.get(supply_id), after.supplies.get(supply_id)) else return false
    is_largest_first(was.packing, was.stock, sent)
      and is_what_remains(was.packing, was.stock, sent, now.stock)
  })
}

// A pack's worth goes in smaller ones only once every such pack has been sent.
fn is_largest_first(packing: Packing, stock: Packs, sent: Packs) -> Bool {
  Packing { pieces_per_box, boxes_per_carton } = packing
  sealed_boxes = stock.boxes + (stock.cartons - sent.cartons) * boxes_per_carton
  (sent.cartons == stock.cartons
      or sent.boxes * pieces_per_box + sent.pieces < pieces_per_box * boxes_per_carton)
    and (sent.boxes == sealed_boxes or sent.pieces < pieces_per_box)
}

// One box is opened if too few pieces are loose, and one carton if too few boxes are out of theirs.
fn is_what_remains(packing: Packing, stock: Packs, sent: Packs, left: Packs) -> Bool {
  boxes_opened = if sent.pieces > stock.pieces { 1 } else { 0 }
  cartons_opened = if sent.boxes + boxes_opened > stock.boxes { 1 } else { 0 }
  left.cartons == stock.cartons - sent.cartons - cartons_opened
    and left.boxes
      == stock.boxes + cartons_opened * packing.boxes_per_carton - sent.boxes - boxes_opened
    and left.pieces == stock.pieces + boxes_opened * packing.pieces_per_box - sent.pieces
}

// Whatever is done to an order, a supply changes only in its stock, and only by being sent.
pub fn only_fills_move_stock(before: State, after: State) -> Bool {
  every_order(before, after, change => {
    after.supplies.all_changes(before.supplies, (id, old_supply, new_supply) => {
      (some(was), some(now)) = (old_supply, new_supply) else return false
      change.fills() and id == change.now.supply_id and now == Supply { ..was, stock: now.stock }
    })
  })
}

// The rules above judge a fill by the stock before and after the whole change. Two fills in one
// change could both pass for the same fall.
pub fn fills_come_singly(before: State, after: State) -> Bool {
  every_order(before, after, change => {
    not change.fills() or after.orders.all_changes(before.orders, (id, _, _) => id == change.id)
  })
}

// ## Pack sizes

pub fn open_orders_fix_packs(before: State, after: State) -> Bool {
  after.supplies.all_changes(before.supplies, (id, was, now) => {
    was is none
      or was?.packing == now?.packing
      or before.orders.count_by(it => it.open_by_supply, id) == 0
  })
}

fn is_corrected(old_supply: Supply?, new_supply: Supply?) -> Bool {
  (some(was), some(now)) = (old_supply, new_supply) else return false
  was.packing != now.packing and was.pack_changes == now.pack_changes
}

// The stock is a count of real packs, which a correction doesn't make or take away.
pub fn corrections_keep_counts(before: State, after: State) -> Bool {
  after.supplies.all_changes(before.supplies, (_, was, now) => {
    not is_corrected(was, now) or was?.stock == now?.stock
  })
}

pub fn corrections_reach_fills(before: State, after: State) -> Bool {
  after.supplies.all_changes(before.supplies, (id, was, now) => {
    not is_corrected(was, now)
      or before.departments.all().keys().all(it => follows_correction(before, after, (it, id)))
  })
}

fn follows_correction(before: State, after: State, key: (Text, Text)) -> Bool {
  supply = after.supplies.get(key.1) else return false
  is_recount(before, supply, before.recent_fills.get(key), after.recent_fills.get(key))
}

// They're the same fills. Those since the latest new packs count as the number and unit that were
// ordered, in the corrected sizes, and the others keep their pieces.
pub fn is_recount(db: State, supply: Supply, old_recent: Recent?, new_recent: Recent?) -> Bool {
  (some(was), some(now)) = (old_recent, new_recent) else return old_recent == new_recent
  now.fills == was.fills.map(fill => recounted(db, supply, fill))
}

pub fn recounted(db: State, supply: Supply, fill: Fill) -> Fill {
  if fill.pack_changes == supply.pack_changes and db.orders.get(fill.order_id) is some(row) {
    return Fill { ..fill, pieces: supply.packing.pieces(inside(row).quantity) }
  }

  fill
}

pub fn new_packs_keep_pieces(before: State, after: State) -> Bool {
  after.supplies.all_changes(before.supplies, (_, old_supply, new_supply) => {
    (some(was), some(now)) = (old_supply, new_supply) else return true
    now.pack_changes == was.pack_changes
      or (now.pack_changes - 1 == was.pack_changes
        and now.packing != was.packing
        and now.packing.total(now.stock) == was.packing.total(was.stock)
        and after.recent_fills.all_changes(before.recent_fills, (_, _, _) => false)
        and after.starting_amounts.all_changes(before.starting_amounts, (_, _, _) => false))
  })
}

// ## Starting amounts

// A corrected size is the only other thing that may change one.
pub fn starting_amounts_are_signed(before: State, after: State, tx: Tx) -> Bool {
  after.starting_amounts.all_changes(before.starting_amounts, (key, _, now) => {
    if is_corrected(before.supplies.get(key.0), after.supplies.get(key.0)) {
      return amount_follows_correction(before, after, key)
    }

    amount = now else return true
    supply = after.supplies.get(key.0) else return false
    (key.1 == whole_ship or after.departments.has(key.1))
      and amount.pieces == supply.packing.pieces(amount.quantity)
      and amount.pack_changes == supply.pack_changes
      and (amount.set_by, amount.set_at) == (tx.user_id, tx.now)
  })
}

pub fn starting_amounts_change_alone(before: State, after: State) -> Bool {
  after.starting_amounts.all_changes(before.starting_amounts, (key, _, _) => {
    if is_corrected(before.supplies.get(key.0), after.supplies.get(key.0)) { return true }
    after.orders.all_changes(before.orders, (_, _, _) => false)
      and after.recent_fills.all_changes(before.recent_fills, (_, _, _) => false)
      and after.supplies.all_changes(before.supplies, (_, _, _) => false)
  })
}

pub fn corrections_reach_starting_amounts(before: State, after: State) -> Bool {
  after.supplies.all_changes(before.supplies, (id, was, now) => {
    not is_corrected(was, now)
      or before.starting_amounts.all()
        .under(id)
        .keys()
        .all(key => amount_follows_correction(before, after, key))
  })
}

fn amount_follows_correction(before: State, after: State, key: (Text, Text)) -> Bool {
  supply = after.supplies.get(key.0) else return false
  after.starting_amounts.get(key)
    == before.starting_amounts.get(key).map(amount => recounted_amount(supply, amount))
}

// It counts as its number and unit in the corrected sizes, unless there have been new packs since.
pub fn recounted_amount(supply: Supply, amount: StartingAmount) -> StartingAmount {
  if amount.pack_changes != supply.pack_changes { return amount }
  StartingAmount { ..amount, pieces: supply.packing.pieces(amount.quantity) }
}

// ## Trails

pub fn trails_only_grow(before: State, after: State) -> Bool {
  every_order(before, after, change => {
    was = change.was else return true
    change.now.trail.size >= was.trail.size and change.now.trail[..was.trail.size] == was.trail
  })
}

// Each change adds one event, which says who made it and when, and all that it did.
pub fn trails_are_true(before: State, after: State, tx: Tx) -> Bool {
  every_order(before, after, change => {
    event = change.now.trail.last() else return false
    change.now.trail.size == (change.was?.trail.size else 0) + 1
      and (event.user_id, event.at) == (tx.user_id, tx.now)
      and change.is_told_by(event)
  })
}

fn Change.is_told_by(self, event: Event) -> Bool {
  only_sets = @sets_quantity() and not @confirms() and @now.outcome is none
  only_closes = not @sets_quantity() and not @confirms()
  match event.step {
    :placed(quantity) =>
      only_sets and @was is none and (quantity, event.at) == (@now.quantity, @now.placed_at)
    :changed(quantity) => only_sets and @was is not none and quantity == @now.quantity
    :confirmed => @confirms() and not @sets_quantity() and @now.outcome is none
    :filled(sent) => only_closes and @now.outcome == some(:filled(sent))
    :canceled => only_closes and @now.outcome is some(:canceled)
    :turned_down => only_closes and @now.outcome is some(:turned_down)
  }
}

pub fn refusals_have_reasons(before: State, after: State) -> Bool {
  every_order(before, after, change => {
    change.now.outcome is not some(:turned_down)
      or (change.now.trail.last() is some(event) and not event.remark.is_blank())
  })
}
