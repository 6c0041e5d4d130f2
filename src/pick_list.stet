// Every department's open orders, as the storekeeper works through them.
import extra/text_order
import server/backend { User }
import ../share/picking { Pick }
import ../share/units { Packs }
import ../share/usual { Basis, Fill }
import ./access { Viewer }
import ./filling
import ./order { Filed, Order }
import ./orders { Card }
import ./state { State, Supply }

// `pick` is none if there's no stock to pick from.
pub data Plan { pick: Pick?, missing: Int }

fn Plan.new(wanted: Order, supply: Supply) -> Plan {
  Plan {
    pick: if supply.stock == Packs {} { none } else { filling.pick_for(wanted, supply).0 },
    missing: max(0, wanted.pieces() - supply.packing.total(supply.stock)),
  }
}

// What becomes of a line once those above it have been filled.
pub type Turn =
  | fill(Pick)    // for the whole order
  | short(Plan)   // The paper says to send what there is, and a trolley leaves it open.
  | behind_short  // A trolley keeps the stock for a line above, which may be sent short.
  | held          // by the fills above it

// An order that's ready, on the pick list or in the question of "Mark all filled".
pub data Line {
  card: Card,
  department_id: Text,
  location: Text,
  shelf: Packs,  // as it is now, before any line's turn
  plan: Plan,    // from the whole of that shelf
  turn: Turn,    // on paper, or in the question

  // There's too little for every department's ready orders, so the storekeeper should choose.
  is_scarce: Bool,
}

pub data Setup { has_supplies: Bool, has_departments: Bool, has_crew: Bool }

pub data PickList { ready: List<Line>, held: List<Card>, setup: Setup }

// An open order. `filed` is without its trail, which no plan needs.
pub data Waiting { card: Card, filed: Filed }

pub fn waiting(db: State, viewer: Viewer) -> List<Waiting> {
  claim if succeeds { result.all(it => is_as_saved(db, it)) }

  access.open_orders(db, viewer, filed => Waiting {
    card: Card(db, viewer, filed),
    filed: Filed { ..filed, order: Order { ..filed.order, trail: [] } },
  })
}

spec fn is_as_saved(db: State, it: Waiting) -> Bool {
  saved = filling.saved_order(db, it.card.terms.id) else return false
  db.orders.row(it.card.terms.id)?.owner == it.filed.department_id
    and (it.card.terms.quantity, it.filed.order.quantity) == (saved.quantity, saved.quantity)
    and it.filed.order.packing == saved.packing
}

// The lines of one department, or else of each in turn, in the order of their places in the store.
// `take_turn` is called for each, from top to bottom.
pub fn lines(
  db: State,
  open: [Waiting],
  department_id: Text?,
  take_turn: fn(Filed, Supply) -> Turn,
) -> List<Line> {
  ready = open.filter(it => it.card.stage is :ready)
  demand = Demand(ready)
  ready
    .filter(it => department_id is none or it.filed.department_id == department_id)
    .sorted_by(it => (it.card.department, shelf_key(db, it.card)))
    .map(it => {
      supply = access.supply(db, it.filed.order.supply_id)
      Line {
        card: it.card,
        department_id: it.filed.department_id,
        location: supply.location,
        shelf: supply.stock,
        plan: Plan(it.filed.order, supply),
        turn: take_turn(it.filed, supply),
        is_scarce: demand.exceeds_stock(it.filed.order.supply_id, supply),
      }
    })
}

fn shelf_key(db: State, card: Card) -> Text {
  text_order.sort_key(access.supply(db, card.supply_id).location)
}

export query current(user: User, db: State) -> PickList {
  open = waiting(db, access.storekeeper(db, user))
  var round = Round()
  PickList {
    ready: lines(db, open, none, (filed, supply) => round.take_turn(filed, supply)),
    held: open.filter(it => it.card.stage is :held).map(it => copy it.card),
    setup: Setup {
      has_supplies: db.supplies.size() > 0,
      has_departments: db.departments.size() > 0,
      has_crew: db.postings.size() > 0,
    },
  }
}

// What the lines so far will have changed, once they've been filled in turn.
pub type Round {
  supplies: Map<Text, Supply> = Map(),
  bases: Map<(Text, Text), Basis> = Map(),  // by department and supply
}

pub fn Round.new() -> Round { Round {} }

// The order's plan, from what the lines so far will have left.
pub fn Round.plan(self, wanted: Order, saved: Supply) -> Plan {
  Plan(wanted, @supplies.get(wanted.supply_id) else saved)
}

// Returns what will become of the next line, and allows for that in the lines below it.
pub fn Round.take_turn(edit self, filed: Filed, saved: Supply) -> Turn {
  wanted = filed.order
  edit supply = @supplies.get_or_insert(wanted.supply_id, saved)
  edit basis = @bases.get_or_insert((filed.department_id, wanted.supply_id), filed.basis)
  if (Filed { ..filed, basis }).stage() is :held { return :held }
  plan = Plan(wanted, supply)
  pick = plan.pick else return :short(plan)
  supply.stock = filling.pick_for(wanted, supply).1

  // Only its pieces matter to a hold.
  basis.recent =
    basis.recent.adding(Fill { order_id: filed.id, at: wanted.placed_at, pieces: wanted.pieces() })

  if plan.missing > 0 { :short(plan) } else { :fill(pick) }
}

// The pieces of each supply that all the ready orders come to.
type Demand { pieces: Map<Text, i128> }

fn Demand.new(ready: [Waiting]) -> Demand {
  var pieces = Map<Text, i128>()
  for it in ready { pieces.get_or_insert(it.card.supply_id, 0) += it.card.pieces }

  Demand { pieces }
}

fn Demand.exceeds_stock(self, supply_id: Str, supply: Supply) -> Bool {
  (@pieces.get(supply_id) else 0) > supply.packing.total(supply.stock)
}
