// The storekeeper's guesses at what people take, which stand in for the fills that are missing.
import calls { Seen }
import fields
import text_search
import server/backend { Staff, Tx, User }
import ../share/units { Pieces, Quantity }
import ../share/usual { Basis }
import ./access { Viewer }
import ./account
import ./order { Filed }
import ./state { StartingAmount, State, whole_ship }
import ./supplies { Listing }

// Whose amount of which supply. With no department, it's the ship's.
pub data Target { supply_id: Text, department_id: Text? = none }

fn Target.row_key(self, db: State) -> (Text, Text) {
  id = @department_id else return (@supply_id, whole_ship)
  if not db.departments.has(id) { fail calls.not_found("There's no such department.") }
  (@supply_id, id)
}

// `quantity` is none if the packs have changed since, as it might then mean another amount.
pub data Amount { quantity: Quantity?, pieces: Pieces, set_by: Text, set_at: Moment }

// The ship's row has no department.
pub data Row { department_id: Text? = none, department: Text? = none, amount: Amount? }

pub Row is fields.Fields

fn amount_of(db: State, supply_id: Str, owner: Str) -> Amount? {
  saved = try db.starting_amounts.get((supply_id, owner))
  is_in_present_packs = saved.pack_changes == access.supply(db, supply_id).pack_changes
  Amount {
    quantity: if is_in_present_packs { saved.quantity } else { none },
    pieces: saved.pieces,
    set_by: account.name_of(db, saved.set_by),
    set_at: saved.set_at,
  }
}

// The ship comes first, and then every department, whether or not it has an amount.
export query of_supply(_: Staff, db: State, supply_id: Text) -> List<Row> {
  var rows = db.departments.all().to_list().map(((id, department)) => Row {
    department_id: id,
    department: department.name,
    amount: amount_of(db, supply_id, id),
  })

  rows.sort_by(row => text_search.fold(row.department else ""))
  rows.insert(0, Row { amount: amount_of(db, supply_id, whole_ship) })
  rows
}

// The supplies that aren't retired, and have no amount for the ship.
export query unset(user: User, db: State) -> List<Listing> {
  access.supplies(db, access.storekeeper(db, user))
    .filter(
      ((id, supply)) => not supply.is_retired and not db.starting_amounts.has((id, whole_ship))
    )
    .map(((id, supply)) => Listing(id, supply))
    .sorted_by(listing => text_search.fold(listing.name))
}

// What a change would do: the amount before and after it, and how many open orders it would hold
// and release.
pub data Outlook { was: Pieces?, pieces: Pieces?, holds: Int, releases: Int }

fn Outlook.new(db: State, viewer: Viewer, target: Target, quantity: Quantity?) -> Outlook {
  packing = access.supply(db, target.supply_id).packing
  (key, pieces) = (target.row_key(db), quantity.map(it => packing.pieces(it)))
  stages = access.open_orders_of(db, viewer, target.supply_id, filed => {
    starting = usual.applying(
      own: pieces_after(db, key, pieces, filed.department_id),
      ships: pieces_after(db, key, pieces, whole_ship),
    )
    (filed.stage(), (Filed { ..filed, basis: Basis { ..filed.basis, starting } }).stage())
  })

  Outlook {
    was: db.starting_amounts.get(key)?.pieces,
    pieces,
    holds: stages.count(it => it is (:ready, :held)),
    releases: stages.count(it => it is (:held, :ready)),
  }
}

// The amount that `owner` would have, once the one at `key` has been changed to `pieces`.
fn pieces_after(db: State, key: (Text, Text), pieces: Pieces?, owner: Str) -> Pieces? {
  if owner == key.1 { pieces } else { db.starting_amounts.get((key.0, owner))?.pieces }
}

// With no quantity, it's for clearing the amount.
export query outlook(user: User, db: State, target: Target, quantity: Quantity?) -> Outlook {
  Outlook(db, access.storekeeper(db, user), target, quantity)
}

const has_changed = "What this would do has just changed. Check it, and try again."

export mutation set(
  user: User,
  edit db: State,
  edit tx: Tx,
  target: Target,
  seen: Seen<Outlook>,
  quantity: Quantity,
) {
  seen.check_unchanged(Outlook(db, access.storekeeper(db, user), target, quantity), has_changed)
  supply = access.supply(db, target.supply_id)
  db.starting_amounts.put(target.row_key(db), StartingAmount {
    quantity,
    pieces: supply.packing.pieces(quantity),
    pack_changes: supply.pack_changes,
    set_by: user.id,
    set_at: tx.now,
  })
}

export mutation clear(user: User, edit db: State, target: Target, seen: Seen<Outlook>) {
  seen.check_unchanged(Outlook(db, access.storekeeper(db, user), target, none), has_changed)
  db.starting_amounts.remove(target.row_key(db))
}
