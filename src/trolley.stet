// What "Mark all filled" would do with one department's lines. It saves nothing, since the page
// then fills each line with `filling.fill`.
import server/backend { User }
import ../share/picking { Pick }
import ./access
import ./order { Filed }
import ./orders { Card }
import ./pick_list { Demand, Round, Waiting }
import ./state { State, Supply }

// What becomes of a line when its turn comes. All but the first leave it open.
pub type Turn =
  | fill(Pick)
  | short(missing: Int)
  | behind_short  // Its stock is kept for a line above, which the storekeeper may send short.
  | held          // by the fills above it

// `is_scarce` is as on the pick list, so it counts the other departments' orders too.
pub data Item { card: Card, turn: Turn, is_scarce: Bool }

export query of_department(user: User, db: State, department_id: Text) -> List<Item> {
  ready = pick_list.ready_in_order(db, pick_list.waiting(db, access.storekeeper(db, user)))
  demand = Demand(ready)
  var items = List<Item>(), round = Round(), short_supplies = Set<Text>()
  for Waiting { card, filed } in ready {
    if filed.department_id != department_id { continue }
    supply = access.supply(db, filed.order.supply_id)
    items.push(Item {
      card,
      turn: take_turn(edit round, edit short_supplies, filed, supply),
      is_scarce: demand.exceeds_stock(filed.order.supply_id, supply),
    })
  }

  items
}

fn take_turn(
  edit round: Round,
  edit short_supplies: Set<Text>,
  filed: Filed,
  saved: Supply,
) -> Turn {
  if short_supplies.has(filed.order.supply_id) { return :behind_short }
  missing = round.missing(filed.order, saved)
  if missing > 0 {
    short_supplies.add(filed.order.supply_id)
    return :short(missing)
  }

  plan = round.fill(filed, saved) else return :held
  :fill(plan.pick else panic("nothing is missing, so there's stock"))
}
