// Each account has one role, which is saved as its rank (`user.role`). A higher role doesn't
// include the lower ones. An export that takes `Staff` in place of `User` is for admins alone.

// Whoever joins without an invitation starts out waiting.
pub table Role | label: Str {
  waiting      | "Waiting"
  dealer       | "Dealer"
  technician   | "Technician"
  admin        | "Admin"
}

// The gap is for roles that are added later, since a saved rank can't change its meaning.
pub table Role.rank(self) -> Int {
  :waiting    => 0
  :dealer     => 1
  :technician => 2
  :admin      => 5
}

pub table with_rank(rank: Int) -> Role {
  1    => :dealer
  2    => :technician
  5    => :admin
  else => :waiting
}

claim every role: Role { with_rank(role.rank()) == role }
