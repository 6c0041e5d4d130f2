// What "Mark all filled" would do with one department's lines. It saves nothing, since the page
// then fills each line with `filling.fill`.
import server/backend { User }
import ../share/picking { Pick }
import ../share/units { Packs }
import ./access
import ./filling
import ./order { Filed }
import ./orders { Card }
import ./pick_list { Demand, Round, Waiting }
import ./state { State, Supply }

// What becomes of a line when its turn comes. All but the first leave it open.
pub type Turn =
  | fill(Pick)
  | short(missing: Int)
  | behind_short  // Its stock is kept for a line above, which the storekeeper may send short.
  | held          // by the fills above it

// `is_scarce` and `shelf` are as on the pick list. So the first counts the other departments'
// orders too, and the second is from before any line's turn.
pub data Item { card: Card, turn: Turn, is_scarce: Bool, shelf: Packs }

export query of_department(user: User, db: State, department_id: Text) -> List<Item> {
  claim if succeeds {
    result.all(item => is_theirs_and_whole(db, department_id, item))
  }

  ready = pick_list.ready_in_order(db, pick_list.waiting(db, access.storekeeper(db, user)))
  demand = Demand(ready)
  var items = List<Item>(), round = Round(), short_supplies = Set<Text>()
  for Waiting { card, filed } in ready {
    invariant items.all(item => is_theirs_and_whole(db, department_id, item))

    if filed.department_id != department_id { continue }
    supply = access.supply(db, filed.order.supply_id)
    items.push(Item {
      card,
      turn: take_turn(edit round, edit short_supplies, filed, supply),
      is_scarce: demand.exceeds_stock(filed.order.supply_id, supply),
      shelf: supply.stock,
    })
  }

  items
}

// It's one of that department's orders, and any packs make up the whole of it.
spec fn is_theirs_and_whole(db: State, department_id: Str, item: Item) -> Bool {
  saved = filling.saved_order(db, item.card.terms.id) else return false
  db.orders.row(item.card.terms.id)?.owner == department_id
    and saved.quantity == item.card.terms.quantity
    and (if item.turn is :fill(pick) {
      saved.packing.total(pick.packs) == saved.pieces()
    } else {
      true
    })
}

fn take_turn(
  edit round: Round,
  edit short_supplies: Set<Text>,
  filed: Filed,
  saved: Supply,
) -> Turn {
  claim if result is :fill(pick) {
    filed.order.packing.total(pick.packs) == filed.order.pieces()
  }

  if short_supplies.has(filed.order.supply_id) { return :behind_short }
  missing = round.missing(filed.order, saved)
  if missing > 0 {
    short_supplies.add(filed.order.supply_id)
    return :short(missing)
  }

  plan = round.fill(filed, saved) else return :held
  :fill(plan.pick else panic("nothing is missing, so there's stock"))
}
