// Every department's open orders, as the storekeeper works through them.
import server/backend { User }
import ../share/picking { Pick }
import ./access
import ./filling
import ./order { Filed }
import ./orders { Card }
import ./state { State }

// `pick` is none if there's no stock to pick from. `is_scarce` says that there's too little for
// all the orders that are ready, so the storekeeper should choose who gets it.
pub data Line { card: Card, location: Text, pick: Pick?, missing: Int, is_scarce: Bool }

pub data Setup { has_supplies: Bool, has_departments: Bool, has_crew: Bool }

pub data PickList { ready: List<Line>, held: List<Card>, setup: Setup }

// Each department's lines come together, in the order of their places in the store.
export query current(user: User, db: State) -> PickList {
  viewer = access.storekeeper(db, user)
  open = access.open_orders(db, viewer)
  ready = open.filter(filed => filed.stage() is :ready)
  demand = demand_by_supply(ready)
  lines = ready.map(filed => {
    supply = access.supply(db, filed.order.supply_id)
    in_stock = supply.packing.total(supply.stock)
    Line {
      card: Card(db, viewer, filed),
      location: supply.location,
      pick: filling.pick_for(filed.order, supply),
      missing: max(0, filed.order.pieces() - in_stock),
      is_scarce: (demand.get(filed.order.supply_id) else 0) > in_stock,
    }
  })

  PickList {
    ready: lines.sorted_by(line => (line.card.department[..], line.location[..])),
    held: open.filter(filed => filed.stage() is :held).map(filed => Card(db, viewer, filed)),
    setup: Setup {
      has_supplies: db.supplies.size() > 0,
      has_departments: db.departments.size() > 0,
      has_crew: db.postings.size() > 0,
    },
  }
}

fn demand_by_supply(ready: [Filed]) -> Map<Text, i128> {
  var demand = Map<Text, i128>()
  for filed in ready {
    demand.get_or_insert(filed.order.supply_id, 0) += filed.order.pieces()
  }

  demand
}
