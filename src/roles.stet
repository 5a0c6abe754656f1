// Each account has one role, which is saved as its rank (`user.role`). A higher rank doesn't
// include a lower one's work: access.stet says what each role may do.

// Everyone who joins by themselves waits for an admin to give them a role.
pub table Role | label: Str {
  waiting      | "Waiting for a role"
  narrator     | "Narrator"
  researcher   | "Researcher"
  author       | "Author"
  producer     | "Producer"
  admin        | "Admin"
}

// The gaps are for roles that are added later, since a saved rank can't change its meaning.
pub table Role.rank(self) -> Int {
  :waiting    => 0
  :narrator   => 10
  :researcher => 20
  :author     => 30
  :producer   => 40
  :admin      => 50
}

pub table with_rank(rank: Int) -> Role {
  10   => :narrator
  20   => :researcher
  30   => :author
  40   => :producer
  50   => :admin
  else => :waiting
}

claim every role: Role { with_rank(role.rank()) == role }

// Someone who joins by themselves has rank 0. Neither that nor an unknown rank gives them a role.
claim with_rank(0) is :waiting

claim every rank: Int {
  with_rank(rank) is :waiting or with_rank(rank).rank() == rank
}

// An export that takes `Staff` lets in the admin's rank and any above it.
claim every role: Role { role is :admin or role.rank() < Role.admin.rank() }
