// How the names of accounts may change. `State.rules` holds every change to these.
import server/saved_state { Tx }
import ../share/spelling
import ./roles { Role }
import ./state { State }

pub fn enforce(before: State, after: State, edit tx: Tx) {
  by_holder = is_by_holder_or_secretary(before, after, tx)
  tx.guard_rule("only a secretary can set someone else's name", by_holder)

  free_names = takes_only_free_names(before, after)
  kept_free_names = tx.keeps_rule("no account takes a name that another holds", free_names)
  proved require kept_free_names
}

fn is_by_holder_or_secretary(before: State, after: State, tx: Tx) -> Bool {
  after.names.all_changes(before.names, (member_id, _, _) => member_id == tx.user_id)
    or tx.role >= Role.secretary.rank()
}

// Accounts that shared a name in an earlier release may still respell it.
fn takes_only_free_names(before: State, after: State) -> Bool {
  after.names.all_changes(before.names, (_, was, now) => {
    name = now else return true
    (was is some(former) and spelling.is_same(former, name)) or after.accounts_named(name) == 1
  })
}
