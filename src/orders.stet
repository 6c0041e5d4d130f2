// Orders as the page shows them.
import server/backend { User }
import ../share/units { Packing, Pieces, Quantity }
import ../share/usual { Basis }
import ./access { Action, Viewer }
import ./account
import ./departments
import ./order { Event, Filed, Stage, Step }
import ./state { database, State }

// What a decision about an order rests on. A screen may be out of date, so the page passes this
// back in place of an id, and the mutation refuses if it has changed since.
pub data Terms { id: Text, quantity: Quantity }

pub fn Terms.new(filed: Filed) -> Terms { Terms { id: filed.id, quantity: filed.order.quantity } }

pub data Entry { step: Step, name: Text, at: Moment, remark: Text }

fn Entry.new(db: State, event: Event) -> Entry {
  Entry {
    step: event.step,
    name: account.name_of(db, event.user_id),
    at: event.at,
    remark: event.remark,
  }
}

pub data Card {
  terms: Terms,
  stage: Stage,
  supply_id: Text,
  supply: Text,
  department: Text,
  packing: Packing,
  pieces: Pieces,
  missing: Int,
  basis: Basis,
  placed_by: Text,
  placed_at: Moment,
  confirmed_by: Text?,
  latest_remark: Entry?,
  editor_could_confirm: Bool,
  edits: Int,
  allowed: List<Action>,
  trail: List<Entry> = [],  // Only `one` has this, since it would make a long list too large.
}

pub fn Card.new(db: State, viewer: Viewer, filed: Filed) -> Card {
  claim if succeeds {
    result.terms == Terms { id: filed.id, quantity: filed.order.quantity }
  }

  saved = filed.order
  Card {
    terms: Terms(filed),
    stage: filed.stage(),
    supply_id: saved.supply_id,
    supply: access.supply(db, saved.supply_id).name,
    department: departments.name_of(db, filed.department_id),
    packing: saved.packing,
    pieces: saved.pieces(),
    missing: saved.missing(),
    basis: filed.basis,
    placed_by: account.name_of(db, saved.placed_by),
    placed_at: saved.placed_at,
    confirmed_by: saved.confirmed_by.map(id => account.name_of(db, id)),
    latest_remark: saved.trail.last_where(it => not it.remark.is_blank()).map(it => Entry(db, it)),
    editor_could_confirm: access.editor_could_confirm(db, filed),
    edits: saved.edits(),
    allowed: Action.all.filter(action => access.refusal(viewer, filed, action) is none),
  }
}

export query one(user: User, db: State, id: Text) -> Card {
  viewer = access.viewer(db, user)
  filed = access.order(db, viewer, id)
  Card { ..Card(db, viewer, filed), trail: filed.order.trail.map(event => Entry(db, event)) }
}

// The names of those who could confirm it now. A Card can't have these, since a query that takes
// `db` can't see the accounts.
export query confirmers(user: User, id: Text) -> List<Text> {
  db = database.state()
  filed = access.order(db, access.viewer(db, user), id)
  ids = access.confirmers(db, database.members(), filed)
  ids.map(member_id => account.name_of(db, member_id)).sorted()
}
