// Each account has one role, which is saved as its rank (`user.role`). A role includes those below
// it. An export that takes `Staff` in place of `User` refuses anyone below a secretary.

// Whoever creates their own account is an observer, so that nobody can give themselves a vote.
pub type Role = observer | member | secretary | admin

// The gaps are for roles that are added later, since a saved rank can't change its meaning.
pub table Role.rank(self) -> Int {
  :observer  => 0
  :member    => 10
  :secretary => 20
  :admin     => 30
}

// The store's rules compare these too, so they wouldn't notice if the ranks were out of order. A
// new account has rank 0.
pub proof fn ranks_are_in_order() {
  claim 0 == Role.observer.rank() < Role.member.rank() < Role.secretary.rank() < Role.admin.rank()
}

pub fn with_rank(rank: Int) -> Role {
  Role.all.filter(role => role.rank() <= rank).max_by(role => role.rank()) else :observer
}
