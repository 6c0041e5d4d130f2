// The list of supplies, which the storekeeper keeps.
import calls
import fields
import text_search
import unicode
import server/backend { Staff, Tx, User }
import ../share/units { PackSize, Packing }
import ./access
import ./state { Location, Name, State, Supply }

// What the storekeeper enters for a supply.
pub data Details {
  name: Name,
  location: Location = "",
  pieces_per_box: PackSize,
  boxes_per_carton: PackSize,
}

fn Details.packing(self) -> Packing {
  Packing { pieces_per_box: @pieces_per_box, boxes_per_carton: @boxes_per_carton }
}

pub data Listing { key id: Text, name: Text, location: Text, packing: Packing, is_retired: Bool }

pub Listing is fields.Fields

fn Listing.new(id: Str, supply: Supply) -> Listing {
  Supply { name, location, packing, is_retired } = supply
  Listing { id, name, location, packing, is_retired }
}

export query list(user: User, db: State) -> List<Listing> {
  listings = access.supplies(db, access.viewer(db, user)).map(((id, supply)) => Listing(id, supply))
  listings.sorted_by(listing => text_search.fold(listing.name))
}

export mutation add(_: Staff, edit db: State, edit tx: Tx, details: Details) -> Text {
  id = tx.new_id()
  check_name_is_free(db, id, details.name)
  Details { name, location, .. } = details
  db.supplies.insert(id, Supply { name, location, packing: details.packing() })
  id
}

fn check_name_is_free(db: State, id: Str, name: Str) {
  (holder, _) = db.supplies.find(it => it.name, unicode.name_key(name)) else return
  if holder != id {
    fail calls.invalid("There's already a supply with that name.", field: "name")
  }
}
