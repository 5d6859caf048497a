// Each account has one role, which is saved as its rank (`user.role`).

pub type Role = front_desk | owner

// The gap is for roles that are added later, since a saved rank can't change its meaning.
pub table Role.rank(self) -> Int {
  :front_desk => 0
  :owner      => 5
}

pub fn with_rank(rank: Int) -> Role {
  if rank >= Role.owner.rank() { :owner } else { :front_desk }
}
