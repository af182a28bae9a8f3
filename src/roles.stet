// Each account has one role, which is saved as its rank (`user.role`). An export that takes `Staff`
// in place of `User` refuses anyone below a coordinator.
import calls

pub type Role = educator | coordinator | director

// The gap is for roles that are added later, since a saved rank can't change its meaning.
pub table Role.rank(self) -> Int {
  :educator    => 0
  :coordinator => 1
  :director    => 5
}

// The lowest role that can invite someone to this one.
pub table Role.least_sender(self) -> Role {
  :educator                 => :coordinator
  :coordinator or :director => :director
}

pub fn with_rank(rank: Int) -> Role {
  Role.all.filter(role => role.rank() <= rank).max_by(role => role.rank()) else :educator
}

pub fn check_at_least(rank: Int, least: Role) {
  if rank < least.rank() { fail calls.forbidden("Only a {least.name} can do that.") }
}
