// Each account has one role, which is saved as its rank (`user.role`). An export that takes `Staff`
// in place of `User` refuses anyone whose rank is below a lead's.
import calls

pub type Role = technician | lead | admin

// The gap is for roles that you add later, since a saved rank can't change its meaning.
pub table Role.rank(self) -> Int {
  :technician => 0
  :lead       => 1
  :admin      => 5
}

pub fn with_rank(rank: Int) -> Role {
  Role.all.filter(role => role.rank() <= rank).max_by(role => role.rank()) else :technician
}

pub fn check_at_least(rank: Int, least: Role) {
  if rank < least.rank() { fail calls.forbidden("You aren't allowed to do that.") }
}

// An admin can do all that a lead can.
pub fn is_lead(rank: Int) -> Bool {
  // The saved data's rules rely on this too, so only this claim would notice a slip.
  claim result == (rank >= 1)

  rank >= Role.lead.rank()
}
