// The list of supplies, which the storekeeper keeps.
import calls { Edit, Seen }
import fields
import text_search
import server/backend { Staff, Tx, User }
import ../share/resizing { Reason }
import ../share/units { PackSize, Packing, Packs }
import ../share/usual { Fill, Recent }
import ./access { Viewer }
import ./names
import ./rules
import ./state { Location, Name, State, Supply }

// What the storekeeper enters for a supply.
pub data Details {
  name: Name,
  location: Location = "",
  pieces_per_box: PackSize,
  boxes_per_carton: PackSize,
}

fn Details.new(supply: Supply) -> Details {
  Packing { pieces_per_box, boxes_per_carton } = supply.packing
  Details { name: supply.name, location: supply.location, pieces_per_box, boxes_per_carton }
}

fn Details.packing(self) -> Packing {
  Packing { pieces_per_box: @pieces_per_box, boxes_per_carton: @boxes_per_carton }
}

pub data Listing {
  key id: Text,
  name: Name,
  location: Location,
  packing: Packing,
  stock: Packs,
  in_stock: Int,  // in pieces
  is_retired: Bool,
}

pub Listing is fields.Fields

pub fn Listing.new(id: Str, supply: Supply) -> Listing {
  Supply { name, location, packing, stock, is_retired, pack_changes: _ } = supply
  Listing { id, name, location, packing, stock, in_stock: packing.total(stock), is_retired }
}

// Retired supplies come last.
export query list(user: User, db: State) -> List<Listing> {
  listings = access.supplies(db, access.viewer(db, user)).map(((id, supply)) => Listing(id, supply))
  listings.sorted_by(listing => (listing.is_retired, text_search.fold(listing.name)))
}

pub data Sheet { listing: Listing, details: Details }

export query one(_: Staff, db: State, id: Text) -> Sheet {
  supply = access.supply(db, id)
  Sheet { listing: Listing(id, supply), details: Details(supply) }
}

export mutation add(_: Staff, edit db: State, edit tx: Tx, details: Details) -> Text {
  id = tx.new_id()
  name = free_name(db, id, details.name)
  db.supplies.insert(id, Supply { name, location: details.location, packing: details.packing() })
  id
}

// Changes the name and the location. Other pack sizes need a reason, and go to `resize`.
export mutation update(_: Staff, edit db: State, id: Text, change: Edit<Details>) -> Details {
  saved = access.supply(db, id)
  details = change.over(Details(saved))
  if details.packing() != saved.packing {
    fail calls.invalid("Say whether the sizes were listed wrong, or the packs have changed.")
  }

  supply = relabeled(db, id, saved, details)
  db.supplies.put(id, supply)
  Details(supply)
}

// `seen` is the stock from which the page showed what it would become.
export mutation resize(
  staff: Staff,
  edit db: State,
  id: Text,
  seen: Seen<Packs>,
  change: Edit<Details>,
  reason: Reason,
) -> Details {
  // The rules can't see the request, and tell the two kinds apart by this count.
  claim if succeeds and (old db).supplies.row(id) is some(was) {
    db.supplies.row(id) is some(now)
      and now.packing != was.packing
      and now.pack_changes == was.pack_changes + (if reason is :new_packs { 1 } else { 0 })
  }

  // The proof of the rule about names needs this.
  claim if succeeds
      and db.supplies.row(id) is some(now)
      and (old db).supplies.row(id)?.name != now.name {
    db.supplies.count_by(it => it.name, names.key_of(now.name)) <= 1
  }

  saved = access.supply(db, id)
  details = change.over(Details(saved))
  packing = details.packing()
  if packing == saved.packing {
    fail calls.invalid("Those are the sizes that it already has.")
  }

  if db.orders.count_by(it => it.open_by_supply, id) > 0 {
    fail calls.invalid(
      "New pack sizes would change what its open orders mean. Fill those or turn them down first."
    )
  }

  seen.check_unchanged(saved.stock, "The stock has just changed. Check it, and save again.")
  stock = resizing.stock_after(reason, saved.packing, packing, saved.stock)
    else fail calls.invalid(resizing.too_many_to_count)
  var supply = Supply { ..relabeled(db, id, saved, details), packing, stock }
  match reason {
    :listed_wrong => {
      correct_fills(edit db, access.storekeeper(db, User.of_staff(staff)), id, supply)
      correct_starting_amounts(edit db, id, supply)
    }
    :new_packs => supply.pack_changes += 1
  }

  db.supplies.put(id, supply)
  Details(supply)
}

// A name that isn't edited isn't checked, so a supply that has a twin in older data can still be
// moved or resized.
fn relabeled(db: State, id: Str, saved: Supply, details: Details) -> Supply {
  name = if details.name == saved.name { saved.name } else { free_name(db, id, details.name) }
  Supply { ..saved, name, location: details.location }
}

// Counts every department's fills of the supply in its corrected sizes.
fn correct_fills(edit db: State, viewer: Viewer, id: Str, supply: Supply) {
  spec before = old db

  claim identical(db, State { ..before, recent_fills: db.recent_fills })
  claim if succeeds {
    every key: (Text, Text) {
      if key.1 == id and db.departments.row(key.0) is not none {
        rules.is_recount(before, supply, before.recent_fills.row(key), db.recent_fills.row(key))
      } else {
        identical(db.recent_fills.row(key), before.recent_fills.row(key))
      }
    }
  }

  department_ids = db.departments.all().keys()
  for done, department_id in department_ids {
    invariant identical(db, State { ..before, recent_fills: db.recent_fills })
    invariant every key: (Text, Text) {
      if key.1 == id and department_ids[..done].has(key.0) {
        rules.is_recount(before, supply, before.recent_fills.row(key), db.recent_fills.row(key))
      } else {
        identical(db.recent_fills.row(key), before.recent_fills.row(key))
      }
    }

    recent = db.recent_fills.get((department_id, id)) else continue
    db.recent_fills.put((department_id, id), corrected(db, viewer, recent, supply))
  }
}

fn corrected(db: State, viewer: Viewer, recent: Recent, supply: Supply) -> Recent {
  claim if succeeds { rules.is_recount(db, supply, recent, result) }

  var fills = copy recent.fills
  for i, fill in recent.fills {
    invariant every j in 0..i { fills[j] == rules.recounted(db, supply, recent.fills[j]) }

    // The sizes that were wrong say nothing about the packs that came before them.
    if fill.pack_changes != supply.pack_changes { continue }
    fills[i].pieces = supply.packing.pieces(access.order(db, viewer, fill.order_id).order.quantity)
  }

  Recent { fills }
}

// These follow the rule for fills.
fn correct_starting_amounts(edit db: State, id: Str, supply: Supply) {
  spec before = old db

  claim identical(db, State { ..before, starting_amounts: db.starting_amounts })
  claim every key: (Text, Text) {
    if key.0 == id and before.starting_amounts.row(key) is some(was) {
      db.starting_amounts.row(key) == rules.recounted_amount(supply, was)
    } else {
      identical(db.starting_amounts.row(key), before.starting_amounts.row(key))
    }
  }

  keys = db.starting_amounts.all().under(id).keys()
  for done, next in keys {
    invariant identical(db, State { ..before, starting_amounts: db.starting_amounts })
    invariant every key: (Text, Text) {
      if keys[..done].has(key) and before.starting_amounts.row(key) is some(was) {
        db.starting_amounts.row(key) == rules.recounted_amount(supply, was)
      } else {
        identical(db.starting_amounts.row(key), before.starting_amounts.row(key))
      }
    }

    _ = db.starting_amounts.update(next, amount => {
      if amount.pack_changes == supply.pack_changes {
        amount.pieces = supply.packing.pieces(amount.quantity)
      }
    })
  }
}

// A supply is never deleted, since earlier orders refer to it.
export mutation set_retired(_: Staff, edit db: State, id: Text, is_retired: Bool) {
  db.supplies.put(id, Supply { ..access.supply(db, id), is_retired })
}

// Returns the name to save, unless another supply has it.
fn free_name(db: State, id: Str, typed: Name) -> Name {
  name = names.tidy(typed)
  holders = db.supplies.all_with_key(it => it.name, names.key_of(name)).keys()
  if holders.any(holder => holder != id) {
    fail calls.invalid("There's already a supply with that name.", field: "name")
  }

  name
}
