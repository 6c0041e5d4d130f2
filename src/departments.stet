// The ship's departments, and who works in each.
import calls { Edit }
import text_search
import server/backend { Staff, Tx }
import ./names
import ./state { Name, State }

pub type DepartmentName = Name

pub data Listing { key id: Text, name: DepartmentName }

pub fn name_of(db: State, id: Str) -> Text {
  db.departments.get(id)?.name else panic("a department is never removed")
}

export query list(_: Staff, db: State) -> List<Listing> {
  listings = db.departments.all().map(row => Listing { id: row.key(), name: row.value().name })
  listings.sorted_by(listing => text_search.fold(listing.name))
}

export mutation add(_: Staff, edit db: State, edit tx: Tx, name: DepartmentName) -> Text {
  id = tx.new_id()
  db.departments.insert(id, state.Department { name: name_to_save(db, id, name) })
  id
}

export mutation rename(
  _: Staff,
  edit db: State,
  id: Text,
  change: Edit<DepartmentName>,
) -> DepartmentName {
  saved = db.departments.get(id) else fail calls.not_found("There's no such department.")
  name = name_to_save(db, id, change.over(saved.name))
  db.departments.put(id, state.Department { name })
  name
}

fn name_to_save(db: State, id: Str, typed: Name) -> Name {
  names.unless_taken(typed, id, key => db.departments.all_with_key(it => it.name, key).keys())
    else fail calls.invalid("There's already a department with that name.")
}

// Puts someone in a department, or with none takes them out of theirs.
export mutation post(_: Staff, edit db: State, edit tx: Tx, user_id: Text, department_id: Text?) {
  member =
    tx.members.get(user_id) else fail calls.not_found("That person's account has been removed.")
  if member.disabled {
    fail calls.invalid("Their account is disabled. Enable it first.")
  }

  set_posting(edit db, user_id, department_id)
}

pub fn set_posting(edit db: State, user_id: Str, department_id: Text?) {
  id = department_id else return db.postings.remove(user_id)
  if not db.departments.has(id) { fail calls.not_found("There's no such department.") }
  db.postings.put(user_id, id)
}
