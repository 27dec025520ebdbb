// Each account has one role, which is saved as its rank (`user.role`). An export that takes `Staff`
// in place of `User` refuses anyone whose rank is below the staff's.
import calls

pub type Role = member | staff | admin

// The gap leaves room for more roles, since a saved rank can't change its meaning.
pub table Role.rank(self) -> Int {
  :member => 0
  :staff  => 1
  :admin  => 5
}

pub fn with_rank(rank: Int) -> Role {
  Role.all.filter(role => role.rank() <= rank).max_by(role => role.rank()) else :member
}

pub fn check_at_least(rank: Int, least: Role) {
  if rank < least.rank() { fail calls.forbidden("You aren't allowed to do that.") }
}
