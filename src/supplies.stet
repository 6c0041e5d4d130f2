// The list of supplies, which the storekeeper keeps.
import calls { Edit, Seen }
import fields
import text_search
import server/backend { Staff, Tx, User }
import ../share/resizing { Reason }
import ../share/units { PackSize, Packing, Packs }
import ../share/usual { Fill, Recent }
import ./access { Viewer }
import ./names
import ./rules
import ./state { Location, Name, State, Supply }

part pack_sizes  // which has `resize`

// What the storekeeper enters for a supply.
pub data Details {
  name: Name,
  location: Location = "",
  pieces_per_box: PackSize,
  boxes_per_carton: PackSize,
}

fn Details.new(supply: Supply) -> Details {
  Packing { pieces_per_box, boxes_per_carton } = supply.packing
  Details { name: supply.name, location: supply.location, pieces_per_box, boxes_per_carton }
}

fn Details.packing(self) -> Packing {
  Packing { pieces_per_box: @pieces_per_box, boxes_per_carton: @boxes_per_carton }
}

pub data Listing {
  key id: Text,
  name: Name,
  location: Location,
  packing: Packing,
  stock: Packs,
  in_stock: Int,  // in pieces
  is_retired: Bool,
}

pub Listing is fields.Fields

pub fn Listing.new(id: Str, supply: Supply) -> Listing {
  Supply { name, location, packing, stock, is_retired, pack_changes: _ } = supply
  Listing { id, name, location, packing, stock, in_stock: packing.total(stock), is_retired }
}

// Retired supplies come last.
export query list(user: User, db: State) -> List<Listing> {
  listings = access.supplies(db, access.viewer(db, user)).map(((id, supply)) => Listing(id, supply))
  listings.sorted_by(listing => (listing.is_retired, text_search.fold(listing.name)))
}

pub data Sheet { listing: Listing, details: Details }

export query one(_: Staff, db: State, id: Text) -> Sheet {
  supply = access.supply(db, id)
  Sheet { listing: Listing(id, supply), details: Details(supply) }
}

export mutation add(_: Staff, edit db: State, edit tx: Tx, details: Details) -> Text {
  id = tx.new_id()
  name = name_to_save(db, id, details.name)
  db.supplies.insert(id, Supply { name, location: details.location, packing: details.packing() })
  id
}

// Changes the name and the location. Other pack sizes need a reason, and go to `resize`.
export mutation update(_: Staff, edit db: State, id: Text, change: Edit<Details>) -> Details {
  saved = access.supply(db, id)
  details = change.over(Details(saved))
  if details.packing() != saved.packing {
    fail calls.invalid("Say whether the sizes were listed wrong, or the packs have changed.")
  }

  supply = relabeled(db, id, saved, details)
  db.supplies.put(id, supply)
  Details(supply)
}

// A supply is never deleted, since earlier orders refer to it.
export mutation set_retired(_: Staff, edit db: State, id: Text, is_retired: Bool) {
  db.supplies.put(id, Supply { ..access.supply(db, id), is_retired })
}

// A name that isn't edited isn't checked, so a supply that has a twin in older data can still be
// moved or resized.
fn relabeled(db: State, id: Str, saved: Supply, details: Details) -> Supply {
  name = if details.name == saved.name { saved.name } else { name_to_save(db, id, details.name) }
  Supply { ..saved, name, location: details.location }
}

fn name_to_save(db: State, id: Str, typed: Name) -> Name {
  names.unless_taken(typed, id, key => db.supplies.all_with_key(it => it.name, key).keys())
    else fail calls.invalid("There's already a supply with that name.", field: "name")
}
