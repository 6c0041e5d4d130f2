// What's on the shelves. Deliveries add to it, and a count corrects it.
import calls { Edit }
import server/backend { Staff }
import ../share/units { PackCount, Packs }
import ./access
import ./state { State, Supply }

export mutation receive(
  _: Staff,
  edit db: State,
  id: Text,
  cartons: PackCount?,
  boxes: PackCount?,
  pieces: PackCount?,
) {
  supply = access.supply(db, id)
  stock = Packs {
    cartons: added(supply.stock.cartons, cartons),
    boxes: added(supply.stock.boxes, boxes),
    pieces: added(supply.stock.pieces, pieces),
  }

  if stock == supply.stock {
    fail calls.invalid("Enter how many cartons, boxes or pieces arrived.")
  }

  db.supplies.put(id, Supply { ..supply, stock })
}

fn added(count: PackCount, arrived: PackCount?) -> PackCount {
  PackCount.of(count + (arrived else 0))
    else fail calls.invalid("That's more than the store can count.")
}

// An Edit can't undo a pick or a delivery that was saved while the storekeeper was counting.
export mutation recount(_: Staff, edit db: State, id: Text, change: Edit<Packs>) -> Packs {
  supply = access.supply(db, id)
  stock = change.over(supply.stock)
  db.supplies.put(id, Supply { ..supply, stock })
  stock
}
