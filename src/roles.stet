// Each account has one role, which is saved as its rank (`user.role`). Each role includes those
// below it, so an admin can handle a complaint, and a handler can make one.

pub type Role = member | handler | admin

// The gap leaves room for more roles, since a saved rank can't change its meaning.
pub table Role.rank(self) -> Int {
  :member  => 0
  :handler => 1
  :admin   => 5
}

// Claims judge a rank by these two. They repeat the numbers, so that a slip in the table above
// can't change both the code and what's claimed of it.
pub spec fn is_handler_or_above(rank: Int) -> Bool { rank >= 1 }
pub spec fn is_admin(rank: Int) -> Bool { rank >= 5 }

pub fn with_rank(rank: Int) -> Role {
  Role.all.filter(role => role.rank() <= rank).max_by(role => role.rank()) else :member
}
