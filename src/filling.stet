// What the storekeeper does with an order.
import calls { Seen }
import server/backend { Tx, User }
import server/private_rows
import ../share/picking { Pick }
import ../share/units { Packs }
import ../share/usual { Fill }
import ./access
import ./order { Event, Order, Remark }
import ./orders { Terms }
import ./state { State, Supply }

// Returns the order's pick, and the stock that it leaves.
pub fn pick_for(wanted: Order, supply: Supply) -> (Pick, Packs) {
  if wanted.packing != supply.packing { panic("pack sizes can't change while an order is open") }
  picking.pick_at_most(supply.packing, supply.stock, wanted.pieces())
}

// If the stock has changed so that other packs would be picked, this refuses. The count would
// otherwise differ from the shelf, or the order be sent short without anyone choosing that.
export mutation fill(
  user: User,
  edit db: State,
  edit tx: Tx,
  seen: Seen<Terms>,
  seen_pick: Seen<Pick>,
) {
  filed = access.order_for(db, access.viewer(db, user), seen.value.id, :fill)
  seen.check_unchanged(Terms(filed))
  wanted = filed.order
  supply = access.supply(db, wanted.supply_id)
  if supply.stock == Packs {} { fail calls.invalid("There's none of that in stock.") }
  (pick, stock) = pick_for(wanted, supply)
  seen_pick.check_unchanged(pick, "The stock has just changed. Check what to pick, and try again.")

  latest = Fill {
    order_id: filed.id,
    at: tx.now,
    pieces: wanted.pieces(),
    pack_changes: supply.pack_changes,
  }

  db.recent_fills.put((filed.department_id, wanted.supply_id), filed.basis.recent.adding(latest))
  db.supplies.put(wanted.supply_id, Supply { ..supply, stock })
  filled = Order { ..wanted, outcome: :filled(pick.packs) }
  db.save_order(filed, filled, Event { step: :filled(pick.packs), user_id: user.id, at: tx.now })
}

// Nothing calls this. If `fill` had these claims itself, the proofs of the rules would know only
// them, and not its body.
pub fn fill_is_as_shown(
  user: User,
  edit db: State,
  edit tx: Tx,
  seen: Seen<Terms>,
  seen_pick: Seen<Pick>,
) {
  // It fills just the order that was shown, while that's still open and for that quantity, and with
  // just the packs that were shown. So packs that made up the whole order never leave it short.
  claim if succeeds {
    saved_order(old db, seen.value.id) is some(was)
      and saved_order(db, seen.value.id) is some(now)
      and was.outcome is none
      and now.outcome == some(:filled(seen_pick.value.packs))
      and (now.quantity, now.packing) == (seen.value.quantity, was.packing)
  }

  claim every id: Text {
    id == seen.value.id or db.orders.row(id) == (old db).orders.row(id)
  }

  fill(user, edit db, edit tx, seen, seen_pick)
}

pub spec fn saved_order(db: State, id: Str) -> Order? {
  row = try db.orders.row(id)
  row.read(private_rows.read_as(row.owner))
}

export mutation turn_down(
  user: User,
  edit db: State,
  edit tx: Tx,
  seen: Seen<Terms>,
  reason: Remark,
) {
  filed = access.order_for(db, access.viewer(db, user), seen.value.id, :turn_down)
  seen.check_unchanged(Terms(filed))
  if reason.is_blank() {
    fail calls.invalid("Tell the department why.", field: "reason")
  }

  refused = Order { ..filed.order, outcome: :turned_down }
  db.save_order(filed, refused, Event {
    step: :turned_down,
    user_id: user.id,
    at: tx.now,
    remark: reason,
  })
}
