// Orders as the page shows them.
import server/backend { User }
import ../share/units { Packing, Pieces, Quantity }
import ../share/usual { Recent }
import ./access
import ./account
import ./departments
import ./order { Filed, Stage }
import ./state { State }

// What a decision about an order rests on. A screen may be out of date, so the page passes this
// back in place of an id, and the mutation refuses if it has changed since.
pub data Terms { id: Text, quantity: Quantity }

pub fn Terms.new(filed: Filed) -> Terms { Terms { id: filed.id, quantity: filed.order.quantity } }

pub data Card {
  terms: Terms,
  stage: Stage,
  supply_id: Text,
  supply: Text,
  department: Text,
  packing: Packing,
  pieces: Pieces,
  recent: Recent,
  placed_by: Text,
  placed_at: Moment,
}

pub fn Card.new(db: State, filed: Filed) -> Card {
  saved = filed.order
  Card {
    terms: Terms(filed),
    stage: filed.stage(),
    supply_id: saved.supply_id,
    supply: access.supply(db, saved.supply_id).name,
    department: departments.name_of(db, filed.department_id),
    packing: saved.packing,
    pieces: saved.pieces(),
    recent: filed.recent,
    placed_by: account.name_of(db, saved.placed_by),
    placed_at: saved.placed_at,
  }
}

export query one(user: User, db: State, id: Text) -> Card {
  Card(db, access.order(db, access.viewer(db, user), id))
}
