// Each account has one role, which is saved as its rank (`user.role`). A role may do all that the
// ones before it may. An export that takes `Staff` in place of `User` refuses engineers.
import calls

pub type Role = engineer | team | lead

// The gap is for roles that are added later, since a saved rank can't change its meaning.
pub table Role.rank(self) -> Int {
  :engineer => 0
  :team     => 1
  :lead     => 5
}

// Every rule about who may do what compares ranks, so only this would notice two roles sharing one.
// A new account's rank is 0.
claim 0 == Role.engineer.rank() < Role.team.rank() < Role.lead.rank()

pub fn with_rank(rank: Int) -> Role {
  Role.all.filter(role => role.rank() <= rank).max_by(role => role.rank()) else :engineer
}

pub fn check_is_lead(rank: Int) {
  claim succeeds == (rank >= Role.lead.rank())

  if rank < Role.lead.rank() { fail calls.forbidden("Only a platform lead can do that.") }
}
