// The roles, each of which includes those before it.
import error
import server/saved_state { Tx }
import server/verbs

// A new account is a visitor, who can see nothing until an admin gives them a role. Ranks are
// saved with the accounts, so they can't be renumbered.
pub table Role | rank: Int {
  visitor      | 0
  author       | 1
  planner      | 2
  manager      | 3
  admin        | 4
}

pub fn role_with_rank(rank: Int) -> Role {
  Role.all.first_where(role => role.rank == rank) else panic("only a Role's rank is ever saved")
}

// A handler takes one of these to say who may call it.
pub type Author = verbs.HasRole<Text, 1>
pub type Planner = verbs.HasRole<Text, 2>
pub type Manager = verbs.HasRole<Text, 3>

pub fn acts_as(tx: Tx, role: Role) -> Bool { tx.role >= role.rank }

// A handler's first parameter has already checked the role, but a proof can't see that from inside
// the change. So a change that takes a role begins with this.
pub fn refuse_unless(tx: Tx, role: Role) {
  claim succeeds == (tx.role >= role.rank)

  if not acts_as(tx, role) { fail error.forbidden("that takes the role of {role}") }
}
