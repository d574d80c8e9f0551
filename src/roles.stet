// Each account has one role, which is saved as its rank (`user.role`). A higher role doesn't
// include a lower one, so a manager can't order or deliver. access.stet says what each may do.

pub type Role = customer | rider | manager

// The gap is for roles that are added later, since a saved rank can't change its meaning.
pub table Role.rank(self) -> Int {
  :customer => 0
  :rider    => 1
  :manager  => 5
}

pub fn with_rank(rank: Int) -> Role {
  claim every role: Role {
    if rank == role.rank() { result == role }
  }

  if rank >= Role.manager.rank() { return :manager }
  if rank >= Role.rider.rank() { :rider } else { :customer }
}
