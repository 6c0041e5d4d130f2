// What a department does with its orders.
import calls { Edit, Seen }
import server/backend { Tx, User }
import server/private_rows { Private }
import ../share/edit_limit { has_edits_left, most_edits }
import ../share/units { Packing, Quantity }
import ./access
import ./order { Event, Order, Remark }
import ./orders { Terms }
import ./state { State }

// For each department, so that none can flood the pick list.
const most_open_orders = 500

// `seen` has the pack sizes that were shown, since "2 boxes" means something else if they've
// changed.
export mutation place(
  user: User,
  edit db: State,
  edit tx: Tx,
  supply_id: Text,
  seen: Seen<Packing>,
  quantity: Quantity,
  remark: Remark,
) -> Text {
  viewer = access.viewer(db, user)
  department_id = access.own_department(viewer)
  supply = access.supply(db, supply_id)
  if supply.is_retired {
    fail calls.invalid("The store no longer carries {supply.name}.")
  }

  if db.orders.count_by(it => it.open_by_department, department_id) >= most_open_orders {
    fail calls.invalid(
      "Your department already has {most_open_orders} open orders, which is the most. Cancel one, or wait until one is filled."
    )
  }

  seen.check_unchanged(
    supply.packing,
    "Its pack sizes have just changed. Check the amount, and order again.",
  )

  basis = access.own_basis(db, viewer, supply_id)
  placed = Order {
    supply_id,
    packing: supply.packing,
    quantity,
    placed_by: user.id,
    placed_at: tx.now,
    set_by: user.id,
    was_over_limit: basis.is_over_limit(supply.packing.pieces(quantity)),
    trail: [Event { step: :placed(quantity), user_id: user.id, at: tx.now, remark }],
  }

  id = tx.new_id()
  db.orders.insert(id, Private(department_id, placed))
  id
}

// The new quantity is judged afresh, and whoever confirmed the old one hasn't confirmed this.
export mutation change(
  user: User,
  edit db: State,
  edit tx: Tx,
  id: Text,
  edited: Edit<Quantity>,
  remark: Remark,
) -> Quantity {
  filed = access.order_for(db, access.viewer(db, user), id, :change)
  if not has_edits_left(filed.order.edits()) {
    fail calls.invalid(
      "This order has been changed {most_edits} times, which is the most. Cancel it, and order again."
    )
  }

  quantity = edited.over(filed.order.quantity)
  if quantity == filed.order.quantity {
    fail calls.invalid("That's the quantity that it already has.")
  }

  changed = Order {
    ..filed.order,
    quantity,
    set_by: user.id,
    was_over_limit: filed.basis.is_over_limit(filed.order.packing.pieces(quantity)),
    confirmed_by: none,
  }

  db.save_order(filed, changed, Event {
    step: :changed(quantity),
    user_id: user.id,
    at: tx.now,
    remark,
  })

  quantity
}

export mutation confirm(user: User, edit db: State, edit tx: Tx, seen: Seen<Terms>) {
  filed = access.order_for(db, access.viewer(db, user), seen.value.id, :confirm)
  seen.check_unchanged(Terms(filed))
  confirmed = Order { ..filed.order, confirmed_by: user.id }
  db.save_order(filed, confirmed, Event { step: :confirmed, user_id: user.id, at: tx.now })
}

export mutation cancel(user: User, edit db: State, edit tx: Tx, seen: Seen<Terms>) {
  filed = access.order_for(db, access.viewer(db, user), seen.value.id, :cancel)
  seen.check_unchanged(Terms(filed))
  canceled = Order { ..filed.order, outcome: :canceled }
  db.save_order(filed, canceled, Event { step: :canceled, user_id: user.id, at: tx.now })
}
