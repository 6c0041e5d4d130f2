// What each department usually takes.
import fields
import server/backend { User }
import ../share/units { Pieces }
import ../share/usual { Basis }
import ./access
import ./orders { Card }
import ./state { State }
import ./supplies { Listing }

// `last_filled` is none if there's only a starting amount to go by.
pub data Habit { supply_id: Text, usual: Pieces, last_filled: Moment? }

export query list(user: User, db: State) -> List<Habit> {
  access.own_bases(db, access.viewer(db, user)).filter_map(((supply_id, basis)) => {
    some(Habit { supply_id, usual: try basis.usual(), last_filled: basis.recent.fills.last()?.at })
  })
}

// `open` has the department's orders of the same supply that haven't come yet.
pub data Slip { supply: Listing, basis: Basis, open: List<Card> }

export query slip(user: User, db: State, supply_id: Text) -> Slip {
  viewer = access.viewer(db, user)
  basis = access.own_basis(db, viewer, supply_id)
  supply = Listing(supply_id, access.supply(db, supply_id))
  open = access.own_open_orders(db, viewer).filter(filed => filed.order.supply_id == supply_id)
  Slip { supply, basis, open: open.map(filed => Card(db, viewer, filed)) }
}

pub data Usage { department: Text, usual: Pieces, limit: Int?, last_filled: Moment? }

pub Usage is fields.Fields

// The storekeeper's view of one supply, with a row for each department that has had it, or to
// which a starting amount applies.
export query of_supply(user: User, db: State, supply_id: Text) -> List<Usage> {
  viewer = access.storekeeper(db, user)
  db.departments.all().to_list().filter_map(((id, department)) => {
    basis = access.basis(db, viewer, id, supply_id)
    some(Usage {
      department: department.name,
      usual: try basis.usual(),
      limit: basis.limit(),
      last_filled: basis.recent.fills.last()?.at,
    })
  })
}
