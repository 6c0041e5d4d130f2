// The list of supplies, which the storekeeper keeps.
import calls { Edit }
import fields
import text_search
import unicode
import server/backend { Staff, Tx, User }
import ../share/units { PackSize, Packing, Packs }
import ./access
import ./state { Location, Name, State, Supply }

// What the storekeeper enters for a supply.
pub data Details {
  name: Name,
  location: Location = "",
  pieces_per_box: PackSize,
  boxes_per_carton: PackSize,
}

fn Details.new(supply: Supply) -> Details {
  Packing { pieces_per_box, boxes_per_carton } = supply.packing
  Details { name: supply.name, location: supply.location, pieces_per_box, boxes_per_carton }
}

fn Details.packing(self) -> Packing {
  Packing { pieces_per_box: @pieces_per_box, boxes_per_carton: @boxes_per_carton }
}

pub data Listing {
  key id: Text,
  name: Name,
  location: Location,
  packing: Packing,
  stock: Packs,
  in_stock: Int,  // in pieces
  is_retired: Bool,
}

pub Listing is fields.Fields

pub fn Listing.new(id: Str, supply: Supply) -> Listing {
  Supply { name, location, packing, stock, is_retired } = supply
  Listing { id, name, location, packing, stock, in_stock: packing.total(stock), is_retired }
}

// Retired supplies come last.
export query list(user: User, db: State) -> List<Listing> {
  listings = access.supplies(db, access.viewer(db, user)).map(((id, supply)) => Listing(id, supply))
  listings.sorted_by(listing => (listing.is_retired, text_search.fold(listing.name)))
}

pub data Sheet { listing: Listing, details: Details }

export query one(_: Staff, db: State, id: Text) -> Sheet {
  supply = access.supply(db, id)
  Sheet { listing: Listing(id, supply), details: Details(supply) }
}

export mutation add(_: Staff, edit db: State, edit tx: Tx, details: Details) -> Text {
  id = tx.new_id()
  check_name_is_free(db, id, details.name)
  Details { name, location, .. } = details
  db.supplies.insert(id, Supply { name, location, packing: details.packing() })
  id
}

export mutation update(_: Staff, edit db: State, id: Text, change: Edit<Details>) -> Details {
  saved = access.supply(db, id)
  details = change.over(Details(saved))
  check_name_is_free(db, id, details.name)
  if details.packing() != saved.packing and db.orders.count_by(it => it.open_by_supply, id) > 0 {
    fail calls.invalid(
      "New pack sizes would change what its open orders mean. Fill those or turn them down first."
    )
  }

  Details { name, location, .. } = details
  db.supplies.put(id, Supply { ..saved, name, location, packing: details.packing() })
  details
}

// A supply is never deleted, since earlier orders refer to it.
export mutation set_retired(_: Staff, edit db: State, id: Text, is_retired: Bool) {
  db.supplies.put(id, Supply { ..access.supply(db, id), is_retired })
}

fn check_name_is_free(db: State, id: Str, name: Str) {
  (holder, _) = db.supplies.find(it => it.name, unicode.name_key(name)) else return
  if holder != id {
    fail calls.invalid("There's already a supply with that name.", field: "name")
  }
}
