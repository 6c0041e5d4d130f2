// Who may see and do what. Queries and mutations get their rows from these functions, and don't
// test the user themselves. An export that's only for storekeepers takes `Staff`.
import calls
import server/backend { User }
import server/members { Members }
import server/private_rows { Private }
import server/store
import ../share/usual { Basis, Recent }
import ./order { Filed, Order, Stage }
import ./roles
import ./state { State, Supply, whole_ship }

// Someone who is in a department or keeps the store. Only this module can make one, so an export
// can't skip the check, or ask as someone else.
pub check Viewer {
  pub readonly id: Text,
  pub readonly department_id: Text?,
  pub readonly keeps_store: Bool,
}

pub fn find_viewer(db: State, user: User) -> Viewer? {
  claim (result is none) == (db.postings.row(user.id) is none and user.role < 1)
  claim if result is some(who) {
    who.id == user.id
      and who.department_id == db.postings.row(user.id)
      and who.keeps_store == (user.role >= 1)
  }

  (department_id, keeps_store) = (db.postings.get(user.id), roles.keeps_store(user.role))
  if department_id is none and not keeps_store { return none }
  Viewer { id: user.id, department_id, keeps_store }
}

pub fn viewer(db: State, user: User) -> Viewer {
  find_viewer(db, user) else fail calls.forbidden(in_no_department)
}

pub fn storekeeper(db: State, user: User) -> Viewer {
  if not roles.keeps_store(user.role) { fail calls.forbidden(only_storekeeper) }
  viewer(db, user)
}

const only_storekeeper = "Only the storekeeper can do that."
const in_no_department = "You aren't in a department yet. Ask the storekeeper to put you in yours."

pub fn own_department(who: Viewer) -> Text {
  who.department_id else fail calls.forbidden(in_no_department)
}

// ## Supplies

pub fn supplies(db: State, _: Viewer) -> List<(Text, Supply)> { db.supplies.all().to_list() }

pub fn supply(db: State, id: Str) -> Supply {
  db.supplies.get(id) else fail calls.not_found("There's no such supply.")
}

// ## Orders

// What a department's orders of a supply are compared with. It looks empty to someone who may not
// see those orders.
pub fn basis(db: State, who: Viewer, department_id: Str, supply_id: Str) -> Basis {
  claim if who.keeps_store or who.department_id == department_id {
    is_saved_basis(db, department_id, supply_id, result)
  } else {
    result.recent.fills.is_empty() and result.starting is none
  }

  if not who.keeps_store and who.department_id != department_id { return Basis {} }
  Basis {
    recent: db.recent_fills.get((department_id, supply_id)) else Recent {},
    starting: usual.applying(
      own: db.starting_amounts.get((supply_id, department_id))?.pieces,
      ships: db.starting_amounts.get((supply_id, whole_ship))?.pieces,
    ),
  }
}

// It has the department's fills, and its own starting amount if there is one, or else the ship's.
spec fn is_saved_basis(db: State, department_id: Str, supply_id: Str, found: Basis) -> Bool {
  own = db.starting_amounts.row((supply_id, department_id))
  ships = db.starting_amounts.row((supply_id, whole_ship))
  found.recent == (db.recent_fills.row((department_id, supply_id)) else Recent {})
    and found.starting?.pieces == (if own is none { ships?.pieces } else { own?.pieces })
    and (found.starting is none or found.starting?.is_own == (own is not none))
}

pub fn own_basis(db: State, who: Viewer, supply_id: Str) -> Basis {
  basis(db, who, own_department(who), supply_id)
}

// The same for every supply, by its id.
pub fn own_bases(db: State, who: Viewer) -> List<(Text, Basis)> {
  department_id = own_department(who)
  db.supplies.all().keys().map(id => (id, basis(db, who, department_id, id)))
}

// This is the only way for an export to look inside a saved order.
pub fn look_inside(db: State, who: Viewer, id: Str, row: Private<Order>) -> Filed? {
  claim (result is not none) == (who.keeps_store or who.department_id == row.owner)

  // It comes with its own department's basis for its own supply, which decides whether it's held.
  claim if result is some(filed) {
    filed.id == id
      and filed.department_id == row.owner
      and is_saved_basis(db, row.owner, filed.order.supply_id, filed.basis)
  }

  reads_for = if who.keeps_store { row.owner } else { try who.department_id }
  saved = try row.read(private_rows.read_as(reads_for))
  Filed {
    id,
    department_id: row.owner,
    order: saved,
    basis: basis(db, who, row.owner, saved.supply_id),
  }
}

// Another department's order gets the same answer as one that doesn't exist.
pub fn order(db: State, who: Viewer, id: Str) -> Filed {
  if db.orders.get(id) is some(row) and look_inside(db, who, id, row) is some(filed) {
    return filed
  }

  fail calls.not_found("There's no such order.")
}

// What `keep` makes of each of these orders that the viewer may see. They're read one at a time,
// since all their trails may not fit in a request's memory.
fn look_inside_each<I: store.SavedKey, T: Owned, E>(
  db: State,
  who: Viewer,
  take rows: store.Iter<Text, Private<Order>, store.InMemory, store.ByIndex<I>>,
  keep: fn(take Filed) -> T fails E,
) -> List<T> {
  var kept = List<T>()
  for row in take rows {
    if look_inside(db, who, row.key(), row.value()) is some(filed) { kept.push(keep(filed)) }
  }

  kept
}

// What `keep` makes of every open order that the viewer may see. Each department's are oldest
// first.
pub fn open_orders<T: Owned, E>(db: State, who: Viewer, keep: fn(Filed) -> T fails E) -> List<T> {
  if not who.keeps_store {
    rows = db.orders.all_with_key(it => it.open_by_department, own_department(who))
    return look_inside_each(db, who, rows, keep)
  }

  look_inside_each(db, who, db.orders.all_by(it => it.open_by_department), keep)
}

// The same for those of one supply.
pub fn open_orders_of<T: Owned>(
  db: State,
  who: Viewer,
  supply_id: Str,
  keep: fn(Filed) -> T,
) -> List<T> {
  look_inside_each(db, who, db.orders.all_with_key(it => it.open_by_supply, supply_id), keep)
}

pub fn own_open_orders(db: State, who: Viewer) -> List<Filed> {
  rows = db.orders.all_with_key(it => it.open_by_department, own_department(who))
  look_inside_each(db, who, rows, filed => filed)
}

// What `keep` makes of every closed order that the viewer may see.
pub fn closed_orders<T: Owned, E>(db: State, who: Viewer, keep: fn(Filed) -> T fails E) -> List<T> {
  walk = db.orders.all_by(it => it.closed_by_department)
  rows = if who.keeps_store { walk } else { walk.under(own_department(who)) }
  look_inside_each(db, who, rows, keep)
}

// The latest to be closed come first.
pub fn own_closed_orders(db: State, who: Viewer, most: Int) -> List<Filed> {
  walk = db.orders.all_by(it => it.closed_by_department).under(own_department(who))
  look_inside_each(db, who, walk.reversed().limit(most), filed => filed)
}

pub type Action = change | confirm | cancel | fill | turn_down

// Returns why the viewer can't do this to the order, or none if they can. The screens ask this too,
// so they offer only what the server would allow.
pub fn refusal(who: Viewer, filed: Filed, action: Action) -> Str? {
  // The rules would all hold if nobody could do anything, so these say just who can.
  claim if action is :confirm {
    (result is none)
      == (filed.stage() is :held
        and who.department_id == filed.department_id
        and who.id != filed.order.placed_by
        and who.id != filed.order.set_by)
  }

  claim if action is :fill {
    (result is none) == (filed.stage() is :ready and who.keeps_store)
  }

  claim if action is :change | :cancel {
    (result is none) == (filed.order.outcome is none and who.department_id == filed.department_id)
  }

  claim if action is :turn_down {
    (result is none) == (filed.order.outcome is none and who.keeps_store)
  }

  stage_refusal(filed.stage(), action) else person_refusal(who, filed, action)
}

// The first row that matches wins.
table stage_refusal(stage: Stage, action: Action) -> Str? {
  :filled      | _        => "That order has already been filled."
  :canceled    | _        => "That order has been canceled."
  :turned_down | _        => "The storekeeper has turned that order down."
  :held        | :fill    => "That order is held until a colleague confirms it."
  :ready       | :confirm => "That order isn't waiting for a confirmation any more."
  _            | _        => none
}

fn person_refusal(who: Viewer, filed: Filed, action: Action) -> Str? {
  if action is :fill | :turn_down {
    return if who.keeps_store { none } else { only_storekeeper }
  }

  if who.department_id != filed.department_id {
    return "Only someone in that department can do that."
  }

  if action is :confirm and filed.order.is_own(who.id) {
    return "You can't confirm your own order, or a quantity that you chose. Ask a colleague."
  }

  none
}

// The ids of the people who could confirm the order now. Someone who is invited is already in their
// department, but can't sign in until they accept.
pub fn confirmers(db: State, accounts: Members, filed: Filed) -> List<Text> {
  if filed.stage() is not :held { return [] }
  db.postings.all().to_list().filter_map(((id, department_id)) => {
    if department_id != filed.department_id or filed.order.is_own(id) { return none }
    if accounts.get(id) is some(member) and not member.invited { id } else { none }
  })
}

// Whether the editor could confirm the order, if whoever placed it chose the quantity instead.
pub fn editor_could_confirm(db: State, filed: Filed) -> Bool {
  Order { placed_by, set_by, .. } = filed.order
  set_by != placed_by
    and db.postings.get(placed_by) == filed.department_id
    and db.postings.get(set_by) == filed.department_id
}

pub fn order_for(db: State, who: Viewer, id: Str, action: Action) -> Filed {
  filed = order(db, who, id)
  if refusal(who, filed, action) is some(reason) { fail calls.forbidden(reason) }
  filed
}
