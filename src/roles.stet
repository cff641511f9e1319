// Each account has one role, which is saved as its rank (`user.role`), and includes the roles below
// it. An export that takes `Staff` in place of `User` refuses anyone but an admin.

pub type Role = reader | officer | editor | admin

// The gaps are for roles that are added later, since a saved rank can't change its meaning.
pub table Role.rank(self) -> Int {
  :reader  => 0
  :officer => 2
  :editor  => 4
  :admin   => 6
}

pub fn with_rank(rank: Int) -> Role {
  Role.all.filter(role => role.rank() <= rank).max_by(role => role.rank()) else :reader
}
