// Each account has one role, which is saved as its rank (`user.role`). An export that takes `Staff`
// in place of `User` refuses guardians. Staff can be guardians of their own children too.
pub type Role = guardian | instructor | supervisor

// The gap is for roles that are added later, since a saved rank can't change its meaning.
pub table Role.rank(self) -> Int {
  :guardian   => 0
  :instructor => 1
  :supervisor => 5
}

pub fn with_rank(rank: Int) -> Role {
  Role.all.filter(role => role.rank() <= rank).max_by(role => role.rank()) else :guardian
}

pub fn is_staff(rank: Int) -> Bool { rank >= Role.instructor.rank() }
pub fn is_supervisor(rank: Int) -> Bool { rank >= Role.supervisor.rank() }

// The claims about who may do what use these ranks too, so they'd miss a slip here.
claim every role: Role {
  is_staff(role.rank()) == (role is not :guardian)
    and is_supervisor(role.rank()) == (role is :supervisor)
}
