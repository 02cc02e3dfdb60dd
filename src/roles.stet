// Each account has one role, which is saved as its rank (`user.role`). An export that takes `Staff`
// in place of `User` refuses everyone but organizers.

pub type Role = housemate | organizer

// The gap leaves room for other roles, since a saved rank can't change its meaning.
pub table Role.rank(self) -> Int {
  :housemate => 0
  :organizer => 5
}

pub fn is_organizer(rank: Int) -> Bool { rank >= Role.organizer.rank() }

claim every role: Role { is_organizer(role.rank()) == (role == :organizer) }
