// A department's orders, for its first screen.
import server/backend { User }
import ./access
import ./orders { Card }
import ./state { State }

const closed_shown = 6

// The open orders are oldest first, and the closed ones latest first.
pub data Board { held: List<Card> = [], ready: List<Card> = [], closed: List<Card> = [] }

// It's empty for someone who is in no department.
export query mine(user: User, db: State) -> Board {
  viewer = access.find_viewer(db, user) else return Board {}
  if viewer.department_id is none { return Board {} }
  open = access.own_open_orders(db, viewer).map(filed => Card(db, viewer, filed))
  Board {
    held: open.filter(card => card.stage is :held),
    ready: open.filter(card => card.stage is :ready),
    closed: access.own_closed_orders(db, viewer, closed_shown)
      .map(filed => Card(db, viewer, filed)),
  }
}

// How many orders are waiting for this person.
pub data Workload { to_confirm: Int = 0, to_pick: Int = 0 }

export query workload(user: User, db: State) -> Workload {
  viewer = access.find_viewer(db, user) else return Workload {}
  tasks = access.open_orders(db, viewer, filed => Workload {
    to_confirm: if access.refusal(viewer, filed, :confirm) is none { 1 } else { 0 },
    to_pick: if access.refusal(viewer, filed, :fill) is none { 1 } else { 0 },
  })

  Workload { to_confirm: tasks.sum(it => it.to_confirm), to_pick: tasks.sum(it => it.to_pick) }
}
