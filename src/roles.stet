// Each account has one role, which is saved as its rank (`user.role`). Rank only decides who
// manages whose account. A higher role doesn't include a lower one's job.
import calls

pub type Role = animator | workshop | producer | admin

// The gap is for roles that are added later, since a saved rank can't change its meaning.
pub table Role.rank(self) -> Int {
  :animator => 0
  :workshop => 1
  :producer => 2
  :admin    => 5
}

// The rules tell roles apart by their ranks.
claim every a: Role {
  every b: Role { a == b or a.rank() != b.rank() }
}

pub fn with_rank(rank: Int) -> Role {
  Role.all.filter(role => role.rank() <= rank).max_by(role => role.rank()) else :animator
}

pub fn check_at_least(rank: Int, least: Role) {
  if rank < least.rank() { fail calls.forbidden("You aren't allowed to do that.") }
}
