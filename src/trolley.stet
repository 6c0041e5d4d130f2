// What "Mark all filled" would do with one department's lines. It saves nothing, since the page
// then fills each line with `filling.fill`.
import server/backend { User }
import ./access
import ./filling
import ./order { Filed }
import ./pick_list { Line, Round, Turn }
import ./state { State, Supply }

export query of_department(user: User, db: State, department_id: Text) -> List<Line> {
  claim if succeeds {
    result.all(line => is_theirs_and_whole(db, department_id, line))
  }

  open = pick_list.waiting(db, access.storekeeper(db, user))
  var round = Round(), short_supplies = Set<Text>()
  pick_list.lines(db, open, department_id, (filed, supply) => {
    take_turn(edit round, edit short_supplies, filed, supply)
  })
}

// It's one of that department's orders, and any packs make up the whole of it.
spec fn is_theirs_and_whole(db: State, department_id: Str, line: Line) -> Bool {
  saved = filling.saved_order(db, line.card.terms.id) else return false
  db.orders.row(line.card.terms.id)?.owner == department_id
    and saved.quantity == line.card.terms.quantity
    and (if line.turn is :fill(pick) {
      saved.packing.total(pick.packs) == saved.pieces()
    } else {
      true
    })
}

// Unlike the paper, a trolley sends nothing short.
fn take_turn(
  edit round: Round,
  edit short_supplies: Set<Text>,
  filed: Filed,
  saved: Supply,
) -> Turn {
  claim if result is :fill(pick) {
    filed.order.packing.total(pick.packs) == filed.order.pieces()
  }

  if short_supplies.has(filed.order.supply_id) { return :behind_short }
  plan = round.plan(filed.order, saved)
  if plan.missing > 0 {
    short_supplies.add(filed.order.supply_id)
    return :short(plan)
  }

  round.take_turn(filed, saved)
}
