// What the server saves, and the rules that it follows. Rows are held in memory, and each change is
// synced to a log on disk before the reply is sent.
import server/members
import server/private_rows { Private }
import server/saved_state { Tx }
import server/store
import ../share/runoff { Ranking }
import ../share/spelling
import ./account_rules
import ./ballot_rules
import ./ballots { are_well_formed }
import ./election { Election }
import ./election_rules
import ./invariants
import ./record_rules
import ./roles { Role }
import ./saved_counts

// A form shows the message that follows each `where`.
pub type UserName = Text
  where not it.is_blank() and it.char_count() <= 100, "Enter a name of up to 100 characters."

pub data Ballot { ranking: Ranking }

pub type State {
  // By user id. Show these to others, and not email addresses.
  pub names: store.Table<Text, UserName, store.InMemory, NameIndexes> = store.Table(),

  // By id.
  pub elections: store.Table<Text, Election, store.InMemory, ElectionIndexes> = store.Table(),

  // The key is the election and the member, so there's no room for a member's second ballot.
  pub ballots: store.Table<(Text, Text), Private<Ballot>> = store.Table(),
}

pub State is store.Tables

// The keys aren't unique, since earlier releases let accounts share a name.
pub data NameIndexes { match_key: store.Index<Text> }

pub NameIndexes is store.Indexes<Text, UserName> {
  fn add_keys(edit self, _id: Text, name: UserName) { @match_key.add(spelling.match_key(name)) }
}

pub data ElectionIndexes { deadline: store.Due }

pub ElectionIndexes is store.Indexes<Text, Election> {
  fn add_keys(edit self, _id: Text, saved: Election) { @deadline.add(saved.due_at()) }
}

// How many accounts have this name, however it's spelled.
pub fn State.accounts_named(self, name: Str) -> Int {
  @names.count_by(it => it.match_key, spelling.match_key(name))
}

pub const database = saved_state.Database<State>.new()

// Users sign in with an email address that they've shown is theirs. Their session is in a cookie.
pub const store_options: saved_state.Options = saved_state.Options {
  members: members.Options {
    token_transport: :cookie,
    names: :confirmed_emails,
    // This lets an admin who leaves be removed by another.
    top_role: Role.admin.rank(),
  },
}

pub State is saved_state.Stored {
  keeps_members = true
  keeps_jobs = true
  staff_role = Role.secretary.rank()  // The lowest rank for an export that takes `Staff`.

  // This runs after every change, whichever mutation, job or sign-up made it. If a rule is broken,
  // nothing is saved. Each `proved require` also shows that no mutation breaks its rule.
  fn rules(before: State, after: State, edit tx: Tx) {
    // A new table won't compile until it's listed here, as a reminder to give it rules.
    State { names: _, elections: _, ballots: _ } = after

    account_rules.enforce(before, after, edit tx)
    election_rules.enforce(before, after, edit tx)
    record_rules.enforce(before, after, edit tx)
    ballot_rules.enforce(before, after, edit tx)

    // No mutation breaks an invariant.
    if not tx.skips_proof {
      proved require if invariants.all_hold(before) { invariants.all_hold(after) }
    }
  }

  // These run after every change too, and a release tests them on the rows that it starts with.
  fn invariants(before: State, after: State, edit checks: saved_state.Checks) {
    invariants.enforce(before, after, edit checks)
  }
}

// The rules' proofs assume these of the state before a change, so they have to be true at first.
pub proof fn new_state_is_valid() {
  claim invariants.all_hold(State {}) and are_well_formed(State {})
  claim saved_counts.leave_no_seat_to_take(State {})
}

// ## Which elections a rule is about

// Tests each election that a change has added, edited or deleted.
pub fn all_changed(before: State, after: State, rule: fn(Election?, Election?) -> Bool) -> Bool {
  after.elections.all_changes(before.elections, (_, was, now) => rule(was, now))
}

// Tests each change to an election that had opened. Deleting one never passes.
pub fn all_opened(before: State, after: State, rule: fn(Election, Election) -> Bool) -> Bool {
  after.elections.all_changes(before.elections, (_, old_row, new_row) => {
    was = old_row else return true
    was.stage is :draft or (new_row is some(now) and rule(was, now))
  })
}
