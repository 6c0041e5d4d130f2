// Every department's open orders, as the storekeeper works through them.
import extra/text_order
import server/backend { User }
import ../share/picking { Pick }
import ../share/units { Packs }
import ../share/usual { Basis, Fill }
import ./access { Viewer }
import ./filling
import ./order { Filed, Order }
import ./orders { Card }
import ./state { State, Supply }

// `pick` is none if there's no stock to pick from.
pub data Plan { pick: Pick?, missing: Int }

fn Plan.new(wanted: Order, supply: Supply) -> Plan {
  Plan {
    pick: if supply.stock == Packs {} { none } else { filling.pick_for(wanted, supply).0 },
    missing: max(0, wanted.pieces() - supply.packing.total(supply.stock)),
  }
}

pub data Line {
  card: Card,
  department_id: Text,
  location: Text,
  shelf: Packs,
  plan: Plan,  // from what's on the shelf now

  // From what the lines above leave. It's none if filling those will put this order on hold.
  on_paper: Plan?,

  // There's too little for all the orders that are ready, so the storekeeper should choose.
  is_scarce: Bool,
}

pub data Setup { has_supplies: Bool, has_departments: Bool, has_crew: Bool }

pub data PickList { ready: List<Line>, held: List<Card>, setup: Setup }

// An open order. `filed` is without its trail, which no plan needs.
pub data Waiting { card: Card, filed: Filed }

pub fn waiting(db: State, viewer: Viewer) -> List<Waiting> {
  claim if succeeds { result.all(it => is_as_saved(db, it)) }

  access.open_orders(db, viewer, filed => Waiting {
    card: Card(db, viewer, filed),
    filed: Filed { ..filed, order: Order { ..filed.order, trail: [] } },
  })
}

spec fn is_as_saved(db: State, it: Waiting) -> Bool {
  saved = filling.saved_order(db, it.card.terms.id) else return false
  db.orders.row(it.card.terms.id)?.owner == it.filed.department_id
    and (it.card.terms.quantity, it.filed.order.quantity) == (saved.quantity, saved.quantity)
    and it.filed.order.packing == saved.packing
}

// Each department's lines come together, in the order of their places in the store.
pub fn ready_in_order(db: State, open: [Waiting]) -> List<Waiting> {
  open
    .filter(it => it.card.stage is :ready)
    .sorted_by(it => (it.card.department, shelf_key(db, it.card)))
}

export query current(user: User, db: State) -> PickList {
  open = waiting(db, access.storekeeper(db, user))
  ready = ready_in_order(db, open)
  demand = Demand(ready)
  var lines = List<Line>(), round = Round()
  for Waiting { card, filed } in ready {
    supply = access.supply(db, filed.order.supply_id)
    lines.push(Line {
      card,
      department_id: filed.department_id,
      location: supply.location,
      shelf: supply.stock,
      plan: Plan(filed.order, supply),
      on_paper: round.fill(filed, supply),
      is_scarce: demand.exceeds_stock(filed.order.supply_id, supply),
    })
  }

  PickList {
    ready: lines,
    held: open.filter(it => it.card.stage is :held).map(it => copy it.card),
    setup: Setup {
      has_supplies: db.supplies.size() > 0,
      has_departments: db.departments.size() > 0,
      has_crew: db.postings.size() > 0,
    },
  }
}

fn shelf_key(db: State, card: Card) -> Text {
  text_order.sort_key(access.supply(db, card.supply_id).location)
}

// What the lines so far will have changed, once they've been filled in turn.
pub type Round {
  supplies: Map<Text, Supply> = Map(),
  bases: Map<(Text, Text), Basis> = Map(),  // by department and supply
}

pub fn Round.new() -> Round { Round {} }

// How many pieces the order will be short of by its turn.
pub fn Round.missing(self, wanted: Order, saved: Supply) -> Int {
  Plan(wanted, @supplies.get(wanted.supply_id) else saved).missing
}

// Returns none if the order will be held by its turn.
pub fn Round.fill(edit self, filed: Filed, saved: Supply) -> Plan? {
  wanted = filed.order
  edit supply = @supplies.get_or_insert(wanted.supply_id, saved)
  edit basis = @bases.get_or_insert((filed.department_id, wanted.supply_id), filed.basis)
  if (Filed { ..filed, basis }).stage() is :held { return none }
  plan = Plan(wanted, supply)
  if plan.pick is not none {
    supply.stock = filling.pick_for(wanted, supply).1

    // Only its pieces matter to a hold.
    basis.recent = basis.recent.adding(Fill {
      order_id: filed.id,
      at: wanted.placed_at,
      pieces: wanted.pieces(),
    })
  }

  plan
}

// The pieces of each supply that all the ready orders come to.
pub type Demand { pieces: Map<Text, i128> }

pub fn Demand.new(ready: [Waiting]) -> Demand {
  var pieces = Map<Text, i128>()
  for it in ready { pieces.get_or_insert(it.card.supply_id, 0) += it.card.pieces }

  Demand { pieces }
}

pub fn Demand.exceeds_stock(self, supply_id: Str, supply: Supply) -> Bool {
  (@pieces.get(supply_id) else 0) > supply.packing.total(supply.stock)
}
