// Each account has one role, which is saved as its rank (`user.role`). An export that takes `Staff`
// in place of `User` refuses anyone whose rank is below an engineer's.
import calls

pub type Role = tester | engineer | lead

// The gap is for roles that you add later, since a saved rank can't change its meaning.
pub table Role.rank(self) -> Int {
  :tester   => 0
  :engineer => 1
  :lead     => 5
}

pub fn with_rank(rank: Int) -> Role {
  if rank >= Role.lead.rank() { return :lead }
  if rank >= Role.engineer.rank() { :engineer } else { :tester }
}

pub fn check_at_least(rank: Int, least: Role) {
  if rank < least.rank() { fail calls.forbidden("You aren't allowed to do that.") }
}
