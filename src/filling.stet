// What the storekeeper does with an order.
import calls { Seen }
import server/backend { Tx, User }
import ../share/picking { Pick }
import ../share/units { Packs }
import ../share/usual { Fill }
import ./access
import ./order { Event, Order, Remark }
import ./orders { Terms }
import ./state { State, Supply }

// An order, and the packs that the storekeeper was told to fetch for it.
pub data Ticket { terms: Terms, pick: Pick }

// Picks the whole order, or else all that there is. Also returns the stock that's left.
fn plan(wanted: Order, supply: Supply) -> (Pick, Packs) {
  if wanted.packing != supply.packing { panic("pack sizes can't change while an order is open") }
  picking.pick(
    supply.packing,
    supply.stock,
    min(wanted.pieces(), supply.packing.total(supply.stock)),
  )
}

// If the stock has changed so that other packs would be picked, this refuses. The count would
// otherwise differ from the shelf, or the order be sent short without anyone choosing that.
export mutation fill(user: User, edit db: State, edit tx: Tx, seen: Seen<Ticket>) {
  filed = access.order_for(db, access.viewer(db, user), seen.value.terms.id, :fill)
  wanted = filed.order
  supply = access.supply(db, wanted.supply_id)
  if supply.stock == Packs {} { fail calls.invalid("There's none of that in stock.") }
  (pick, stock) = plan(wanted, supply)
  seen.check_unchanged(
    Ticket { terms: Terms(filed), pick },
    "The order or the stock has just changed. Check what to pick, and try again.",
  )

  latest = Fill { order_id: filed.id, at: tx.now, pieces: wanted.pieces() }
  db.recent_fills.put((filed.department_id, wanted.supply_id), filed.recent.adding(latest))
  db.supplies.put(wanted.supply_id, Supply { ..supply, stock })
  filled = Order { ..wanted, outcome: :filled(pick.packs) }
  db.save_order(filed, filled, Event { step: :filled(pick.packs), user_id: user.id, at: tx.now })
}

export mutation turn_down(
  user: User,
  edit db: State,
  edit tx: Tx,
  seen: Seen<Terms>,
  reason: Remark,
) {
  filed = access.order_for(db, access.viewer(db, user), seen.value.id, :turn_down)
  seen.check_unchanged(Terms(filed))
  if reason.is_blank() {
    fail calls.invalid("Tell the department why.", field: "reason")
  }

  refused = Order { ..filed.order, outcome: :turned_down }
  db.save_order(filed, refused, Event {
    step: :turned_down,
    user_id: user.id,
    at: tx.now,
    remark: reason,
  })
}

// Returns none if there's no stock to pick from.
export query ticket(user: User, db: State, id: Text) -> Ticket? {
  filed = access.order_for(db, access.viewer(db, user), id, :fill)
  supply = access.supply(db, filed.order.supply_id)
  if supply.stock == Packs {} { return none }
  Ticket { terms: Terms(filed), pick: plan(filed.order, supply).0 }
}
