// Proves that asking for an order tells crew nothing about another department's orders, fills or
// starting amounts. Nothing calls this code. A proof can't follow a walk over data that has
// changed, so the replies that list orders are only tested for leaks, in access.tests.
import server/backend { User }
import server/private_rows { Private }
import ../share/usual { Recent }
import ./order { Order }
import ./orders
import ./state { StartingAmount, State }

// A refusal could give a secret away too, so those are compared as well.
type Outcome<T, E> = replied(T) | refused(E)

fn outcome<T, E>(call: fn() -> T fails E) -> Outcome<T, E> {
  :replied(call() catch refusal { return :refused(refusal) })
}

// This doesn't ask access.stet, or a mistake there would change the rule along with the code.
fn is_outsider(db: State, user: User, department_id: Str) -> Bool {
  user.role < 1 and db.postings.get(user.id) != department_id
}

// Whichever order is asked for, the reply is the same as if the other department's didn't exist.
pub fn hidden_order_changes_no_card(
  edit db: State,
  user: User,
  asked_id: Text,
  id: Text,
  secret: Private<Order>,
) -> ProofOnly<Bool> fails nothing {
  claim result

  if not is_outsider(db, user, secret.owner) or db.orders.has(id) { return proof_only(true) }
  before = outcome(() => orders.one(user, db, asked_id))
  db.orders.put(id, secret)
  after = outcome(() => orders.one(user, db, asked_id))
  proof_only(identical(before, after))
}

// The recent fills aren't Private rows, so any query could read them.
pub fn hidden_fills_change_no_card(
  edit db: State,
  user: User,
  asked_id: Text,
  department_id: Text,
  supply_id: Text,
  secret: Recent,
) -> ProofOnly<Bool> fails nothing {
  claim result

  if not is_outsider(db, user, department_id) { return proof_only(true) }
  before = outcome(() => orders.one(user, db, asked_id))
  db.recent_fills.put((department_id, supply_id), secret)
  after = outcome(() => orders.one(user, db, asked_id))
  proof_only(identical(before, after))
}

// The same goes for another department's starting amount. The ship's is everyone's to see.
pub fn hidden_amount_changes_no_card(
  edit db: State,
  user: User,
  asked_id: Text,
  department_id: Text,
  supply_id: Text,
  secret: StartingAmount,
) -> ProofOnly<Bool> fails nothing {
  claim result

  if not is_outsider(db, user, department_id) or department_id == state.whole_ship {
    return proof_only(true)
  }

  before = outcome(() => orders.one(user, db, asked_id))
  db.starting_amounts.put((supply_id, department_id), secret)
  after = outcome(() => orders.one(user, db, asked_id))
  proof_only(identical(before, after))
}
