// Each account has one role, which is saved as its rank (`user.role`). A role includes those below
// it, since clerks and managers cover the checkouts too.

pub type Role = attendant | clerk | manager

// The gaps are for roles that are added later, since a saved rank can't change its meaning.
pub table Role.rank(self) -> Int {
  :attendant => 0
  :clerk     => 2
  :manager   => 5
}

// The rules and the code both go by these ranks, so no other claim would notice a slip in them.
claim Role.attendant.rank() < Role.clerk.rank() < Role.manager.rank()

pub fn with_rank(rank: Int) -> Role {
  Role.all.filter(role => role.rank() <= rank).max_by(role => role.rank()) else :attendant
}
