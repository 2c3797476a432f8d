// Each account has one role, which is saved as its rank (`user.role`). An export that takes `Staff`
// in place of `User` refuses anyone but a lead.

// Someone who signs up by themselves is `waiting` until a lead lets them in.
pub type Role = waiting | student | conservator | lead

// The gap is for roles that are added later, since a saved rank can't change its meaning.
pub table Role.rank(self) -> Int {
  :waiting     => 0
  :student     => 1
  :conservator => 2
  :lead        => 5
}

pub table with_rank(rank: Int) -> Role {
  5..   => :lead
  2..=4 => :conservator
  1     => :student
  else  => :waiting
}

claim every role: Role { with_rank(role.rank()) == role }
