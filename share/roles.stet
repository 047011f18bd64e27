// Each account has one role, which is saved as its rank. A higher rank doesn't include a lower
// one's powers: a coordinator can't approve a question. src/access.stet says who may do what.

pub table Role | title: Str {
  author       | "Author"
  officer      | "Data protection officer"
  coordinator  | "Coordinator"
}

// The gap is for roles that are added later, since a saved rank can't change its meaning.
pub table Role.rank(self) -> Int {
  :author      => 0
  :officer     => 1
  :coordinator => 5
}

pub table with_rank(rank: Int) -> Role {
  1    => :officer
  5    => :coordinator
  else => :author
}

claim every role: Role { with_rank(role.rank()) == role }
