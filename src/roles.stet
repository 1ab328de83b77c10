// Each account has one role, which is saved as its rank (`user.role`). An export that takes `Staff`
// in place of `User` refuses anyone whose rank is below a coordinator's. Residents have no
// accounts.
import calls

pub type Role = delegate | coordinator | admin

// Ranks are saved, so none can change its meaning. The gap leaves room for another role.
pub table Role.rank(self) -> Int {
  :delegate    => 0
  :coordinator => 1
  :admin       => 5
}

pub fn with_rank(rank: Int) -> Role {
  Role.all.filter(role => role.rank() <= rank).max_by(role => role.rank()) else :delegate
}

pub fn coordinates(rank: Int) -> Bool { rank >= Role.coordinator.rank() }

// The rules and the code both call `coordinates`, so they'd agree with a slip in it.
claim every role: Role { coordinates(role.rank()) == (role != :delegate) }

pub fn check_at_least(rank: Int, least: Role) {
  if rank < least.rank() { fail calls.forbidden("You aren't allowed to do that.") }
}
