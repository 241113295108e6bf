// Each account has one role, which is saved as its rank (`user.role`). An export that takes `Staff`
// in place of `User` refuses anyone whose rank is below a design lead's.
import calls

pub type Role = controller | lead | admin

// Ranks are saved with the accounts, so these numbers can't change.
pub table Role.rank(self) -> Int {
  :controller => 0
  :lead       => 1
  :admin      => 5
}

// The lowest role that may invite someone to this one.
pub table Role.least_inviter(self) -> Role {
  :controller     => :lead
  :lead or :admin => :admin
}

pub fn with_rank(rank: Int) -> Role {
  Role.all.filter(role => role.rank() <= rank).max_by(role => role.rank()) else :controller
}

pub fn check_at_least(rank: Int, least: Role) {
  if rank < least.rank() { fail calls.forbidden("You aren't allowed to do that.") }
}
