// Each account has one role, which is saved as its rank (`user.role`). Which village a member
// coordinates isn't a role, and is in the State.

pub type Role = member | priest

// The gap is for roles that are added later, since a saved rank can't change its meaning.
pub table Role.rank(self) -> Int {
  :member => 0
  :priest => 5
}

pub fn is_priest(rank: Int) -> Bool { rank >= Role.priest.rank() }

claim every role: Role { is_priest(role.rank()) == (role is :priest) }
