// Each account has one role, which is saved as its rank (`user.role`). An export that takes `Staff`
// in place of `User` refuses anyone whose rank is below the staff's.

pub type Role = customer | staff | manager

// The gap is for roles that are added later, since a saved rank can't change its meaning.
pub table Role.rank(self) -> Int {
  :customer => 0
  :staff    => 1
  :manager  => 5
}

// The claims about who may do what go by these ranks, so a slip in one would change them too.
// A new account has rank 0.
claim 0 == Role.customer.rank() < Role.staff.rank() < Role.manager.rank()

pub fn with_rank(rank: Int) -> Role {
  if rank >= Role.manager.rank() { return :manager }
  if rank >= Role.staff.rank() { :staff } else { :customer }
}
