// What a department does with its orders.
import calls { Seen }
import server/backend { Tx, User }
import server/private_rows { Private }
import ../share/units { Packing, Quantity }
import ./access
import ./order { Event, Order, Remark }
import ./state { State }

// `seen` has the pack sizes that were shown, since "2 boxes" means something else if they've
// changed.
export mutation place(
  user: User,
  edit db: State,
  edit tx: Tx,
  supply_id: Text,
  seen: Seen<Packing>,
  quantity: Quantity,
  remark: Remark,
) -> Text {
  viewer = access.viewer(db, user)
  department_id = access.own_department(viewer)
  supply = access.supply(db, supply_id)
  if supply.is_retired {
    fail calls.invalid("The store no longer carries {supply.name}.")
  }

  seen.check_unchanged(
    supply.packing,
    "Its pack sizes have just changed. Check the amount, and order again.",
  )

  recent = access.own_recent_fills(db, viewer, supply_id)
  placed = Order {
    supply_id,
    packing: supply.packing,
    quantity,
    placed_by: user.id,
    placed_at: tx.now,
    was_over_limit: recent.is_over_limit(supply.packing.pieces(quantity)),
    trail: [Event { step: :placed(quantity), user_id: user.id, at: tx.now, remark }],
  }

  id = tx.new_id()
  db.orders.insert(id, Private(department_id, placed))
  id
}
