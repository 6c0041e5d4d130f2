// Who may see and do what. Queries and mutations get their rows from these functions, and don't
// test the user themselves. An export that's only for storekeepers takes `Staff`.
import calls
import server/backend { User }
import server/private_rows { Private }
import ./order { Filed, Order }
import ./roles
import ./state { State, Supply }

// Someone who is in a department or keeps the store. Only `viewer` can make one, so an export can't
// skip the check, or ask as someone else.
pub check Viewer {
  pub readonly id: Text,
  pub readonly department_id: Text?,
  pub readonly keeps_store: Bool,
}

pub fn viewer(db: State, user: User) -> Viewer {
  (department_id, keeps_store) = (db.postings.get(user.id), roles.keeps_store(user.role))
  if department_id is none and not keeps_store { fail calls.forbidden(in_no_department) }
  Viewer { id: user.id, department_id, keeps_store }
}

const in_no_department = "You aren't in a department yet. Ask the storekeeper to put you in yours."

pub fn own_department(who: Viewer) -> Text {
  who.department_id else fail calls.forbidden(in_no_department)
}

// ## Supplies

pub fn supplies(db: State, _: Viewer) -> List<(Text, Supply)> { db.supplies.all().to_list() }

pub fn supply(db: State, id: Str) -> Supply {
  db.supplies.get(id) else fail calls.not_found("There's no such supply.")
}

// ## Orders

// This is the only way for an export to look inside a saved order.
pub fn open(who: Viewer, id: Str, row: Private<Order>) -> Filed? {
  claim (result is not none) == (who.keeps_store or who.department_id == row.owner)

  reads_for = if who.keeps_store { row.owner } else { try who.department_id }
  saved = try row.read(private_rows.read_as(reads_for))
  Filed { id, department_id: row.owner, order: saved }
}

// Another department's order gets the same answer as one that doesn't exist.
pub fn order(db: State, who: Viewer, id: Str) -> Filed {
  if db.orders.get(id) is some(row) and open(who, id, row) is some(filed) { return filed }
  fail calls.not_found("There's no such order.")
}
