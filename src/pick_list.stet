// Every department's open orders, as the storekeeper works through them.
import extra/text_order
import server/backend { User }
import ../share/picking { Pick }
import ../share/usual { Basis, Fill }
import ./access
import ./filling
import ./order { Filed, Order }
import ./orders { Card }
import ./state { State, Supply }

// `pick` is none if there's no stock to pick from.
pub data Plan { pick: Pick?, missing: Int }

fn Plan.new(wanted: Order, supply: Supply) -> Plan {
  Plan {
    pick: filling.pick_for(wanted, supply),
    missing: max(0, wanted.pieces() - supply.packing.total(supply.stock)),
  }
}

pub data Line {
  card: Card,
  location: Text,
  plan: Plan,  // from what's on the shelf now

  // From what the lines above leave. It's none if filling those will put this order on hold.
  on_paper: Plan?,

  // There's too little for all the orders that are ready, so the storekeeper should choose.
  is_scarce: Bool,
}

pub data Setup { has_supplies: Bool, has_departments: Bool, has_crew: Bool }

pub data PickList { ready: List<Line>, held: List<Card>, setup: Setup }

// An open order. `filed` is without its trail, which no plan needs.
data Waiting { card: Card, filed: Filed }

// Each department's lines come together, in the order of their places in the store.
export query current(user: User, db: State) -> PickList {
  viewer = access.storekeeper(db, user)
  open = access.open_orders(db, viewer, filed => Waiting {
    card: Card(db, viewer, filed),
    filed: Filed { ..filed, order: Order { ..filed.order, trail: [] } },
  })

  ready = open.filter(it => it.card.stage is :ready)
  demand = demand_by_supply(ready)
  var lines = List<Line>(), round = Round {}
  for Waiting { card, filed } in ready.sorted_by(
    it => (it.card.department, shelf_key(db, it.card))
  ) {
    supply = access.supply(db, filed.order.supply_id)
    lines.push(Line {
      card,
      location: supply.location,
      plan: Plan(filed.order, supply),
      on_paper: round.fill(filed, supply),
      is_scarce: (demand.get(filed.order.supply_id) else 0) > supply.packing.total(supply.stock),
    })
  }

  PickList {
    ready: lines,
    held: open.filter(it => it.card.stage is :held).map(it => copy it.card),
    setup: Setup {
      has_supplies: db.supplies.size() > 0,
      has_departments: db.departments.size() > 0,
      has_crew: db.postings.size() > 0,
    },
  }
}

fn shelf_key(db: State, card: Card) -> Text {
  text_order.sort_key(access.supply(db, card.supply_id).location)
}

// What the lines so far will have changed, once they've been filled in turn.
type Round {
  supplies: Map<Text, Supply> = Map(),
  bases: Map<(Text, Text), Basis> = Map(),  // by department and supply
}

// Returns none if the order will be held by its turn.
fn Round.fill(edit self, filed: Filed, saved: Supply) -> Plan? {
  wanted = filed.order
  edit supply = @supplies.get_or_insert(wanted.supply_id, saved)
  edit basis = @bases.get_or_insert((filed.department_id, wanted.supply_id), filed.basis)
  if (Filed { ..filed, basis }).stage() is :held { return none }
  plan = Plan(wanted, supply)
  if plan.pick is not none {
    supply.stock = filling.plan(wanted, supply).1

    // Only its pieces matter to a hold.
    basis.recent = basis.recent.adding(Fill {
      order_id: filed.id,
      at: wanted.placed_at,
      pieces: wanted.pieces(),
    })
  }

  plan
}

fn demand_by_supply(ready: [Waiting]) -> Map<Text, i128> {
  var demand = Map<Text, i128>()
  for waiting in ready {
    demand.get_or_insert(waiting.card.supply_id, 0) += waiting.card.pieces
  }

  demand
}
