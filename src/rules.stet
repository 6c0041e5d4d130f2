// What every change to the saved data has to respect. `State.rules` names each of these, and has it
// proved for every mutation. They're written apart from the mutations' own checks, so that one slip
// can't change both.
import server/private_rows { Private }
import server/saved_state { Tx }
import ./order { Order }
import ./roles
import ./state { State }

// An order that a change has added or edited. `was` is none for a new one.
data Change { id: Text, department_id: Text, was: Order?, now: Order }

fn every_order(before: State, after: State, rule: fn(Change) -> Bool) -> Bool {
  after.orders.all_changes(before.orders, (id, old_row, new_row) => {
    row = new_row else return true  // `orders_last` refuses this.
    was = if old_row is some(earlier) { some(inside(earlier)) } else { none }
    rule(Change { id, department_id: row.owner, was, now: inside(row) })
  })
}

fn inside(row: Private<Order>) -> Order {
  row.read(private_rows.read_as(row.owner)) else panic("its owner may read it")
}

fn is_in_department(db: State, tx: Tx, change: Change) -> Bool {
  db.postings.get(tx.user_id) == change.department_id
}

pub fn store_is_the_storekeepers(before: State, after: State, tx: Tx) -> Bool {
  roles.keeps_store(tx.role)
    or (after.supplies.all_changes(before.supplies, (_, _, _) => false)
      and after.departments.all_changes(before.departments, (_, _, _) => false)
      and after.postings.all_changes(before.postings, (_, _, _) => false))
}

pub fn orders_last(before: State, after: State) -> Bool {
  after.orders.all_changes(before.orders, (_, old_row, new_row) => {
    earlier = old_row else return true
    later = new_row else return false
    (was, now) = (inside(earlier), inside(later))
    later.owner == earlier.owner
      and (now.supply_id, now.packing, now.placed_by) == (was.supply_id, was.packing, was.placed_by)
  })
}

pub fn orders_are_signed(before: State, after: State, tx: Tx) -> Bool {
  every_order(before, after, change => {
    change.was is not none
      or (change.now.placed_by == tx.user_id and is_in_department(before, tx, change))
  })
}
