// Who may see and do what. Queries and mutations get their rows from these functions, and don't
// test the user themselves. An export that's only for storekeepers takes `Staff`.
import server/backend { User }
import ./state { State, Supply }

pub fn supplies(db: State, _user: User) -> List<(Text, Supply)> { db.supplies.all().to_list() }
