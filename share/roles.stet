// Each account has one role, which is saved as its rank (`user.role`). The ranks only tell the
// roles apart: no role includes another's part of the plan, and only an admin manages accounts.
pub table Role | label: Str {
  viewer       | "Viewer"
  chef         | "Chef"
  manager      | "Dining room manager"
  ceramicist   | "Ceramicist"
  admin        | "Admin"
}

// The gap is for roles that are added later, since a saved rank can't change its meaning.
pub table Role.rank(self) -> Int {
  :viewer     => 0
  :chef       => 1
  :manager    => 2
  :ceramicist => 3
  :admin      => 9
}

pub fn with_rank(rank: Int) -> Role {
  Role.all.first_where(role => role.rank() == rank) else :viewer
}

// The rules compare ranks, so two roles that shared one could edit each other's parts.
claim every role: Role { with_rank(role.rank()) == role }
