// Each account has one role, which is saved as its rank (`user.role`). An export that takes `Staff`
// in place of `User` refuses anyone who ranks below a storekeeper.
import calls

pub type Role = crew | storekeeper | admin

// The gap is for roles that are added later, since a saved rank can't change its meaning.
pub table Role.rank(self) -> Int {
  :crew        => 0
  :storekeeper => 1
  :admin       => 5
}

pub fn with_rank(rank: Int) -> Role {
  Role.all.filter(role => role.rank() <= rank).max_by(role => role.rank()) else :crew
}

// An admin may do all that a storekeeper may.
pub fn keeps_store(rank: Int) -> Bool {
  claim result == (rank >= 1)  // The rules call this too, so they'd share a slip.

  rank >= Role.storekeeper.rank()
}

pub fn check_at_least(rank: Int, least: Role) {
  if rank < least.rank() { fail calls.forbidden("You aren't allowed to do that.") }
}
