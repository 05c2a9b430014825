// What the server saves, and the rules that it follows. Rows are held in memory, and each change is
// synced to a log on disk before the reply is sent.
import server/members
import server/private_rows { Private }
import server/saved_state
import server/store
import ../share/runoff { Ranking }
import ./election { Election }
import ./roles { Role }

// A form shows the message that follows each `where`.
pub type UserName = Text
  where not it.is_blank() and it.char_count() <= 100, "Enter a name of up to 100 characters."

pub data Ballot { ranking: Ranking }

pub type State {
  // By user id. Show these to others, and not email addresses.
  pub names: store.Table<Text, UserName> = store.Table(),
  pub elections: store.Table<Text, Election> = store.Table(),  // by id

  // The key is the election and the member, so there's no room for a member's second ballot.
  pub ballots: store.Table<(Text, Text), Private<Ballot>> = store.Table(),
}

pub State is store.Tables

pub const database = saved_state.Database<State>.new()

// Users sign in with an email address that they've shown is theirs. Their session is in a cookie.
pub const store_options: saved_state.Options = saved_state.Options {
  members: members.Options {
    token_transport: :cookie,
    names: :confirmed_emails,
    // This lets an admin who leaves be removed by another.
    top_role: Role.admin.rank(),
  },
}

pub State is saved_state.Stored {
  keeps_members = true
  keeps_jobs = true
  staff_role = Role.secretary.rank()  // The lowest rank for an export that takes `Staff`.

  // This runs after every change, whichever mutation, job or sign-up made it. If a rule is broken,
  // nothing is saved.
  fn rules(before: State, after: State, edit tx: saved_state.Tx) {
    State { names, elections, ballots } = after

    only_own_name = names.all_changes(before.names, (member_id, _, _) => member_id == tx.user_id)
    tx.guard_rule(
      "only a secretary can set someone else's name",
      only_own_name or tx.role >= Role.secretary.rank(),
    )

    by_secretary =
      elections.all_changes(before.elections, (_, _, _) => { tx.role >= Role.secretary.rank() })
    tx.guard_rule("only a secretary changes an election", by_secretary)

    stays_closed = all_opened(before, after, (was, now) => election.stays_closed(was, now, tx.now))
    tx.guard_rule("voting never reopens", stays_closed)

    keeps_terms = all_opened(before, after, election.keeps_terms)
    tx.guard_rule("the seats, the cap, the candidates and the lot are fixed", keeps_terms)

    keeps_record = all_opened(before, after, election.keeps_record)
    tx.guard_rule("the record is never rewritten", keeps_record)

    keeps_members = all_opened(before, after, election.keeps_members)
    tx.guard_rule("a recount never unseats a member, or brings one back", keeps_members)

    only_winners = all_opened(before, after, election.seats_only_winners)
    tx.guard_rule("nobody takes a seat without winning a count for it", only_winners)

    own_ballot = ballots.all_changes(before.ballots, ((_, member_id), _, ballot) => {
      member_id == tx.user_id
        and tx.role >= Role.member.rank()
        and (ballot is none or ballot?.owner == member_id)
    })

    tx.guard_rule("each member has one ballot, which only they can change", own_ballot)

    in_time = ballots.all_changes(before.ballots, ((election_id, _), _, _) => {
      before.takes_ballots(election_id, tx.now) and after.takes_ballots(election_id, tx.now)
    })

    tx.guard_rule("ballots only change while voting is open", in_time)
  }

  // These run after every change too, and a release tests them on the rows that it starts with.
  fn invariants(before: State, after: State, edit checks: saved_state.Checks) {
    State { elections, ballots, .. } = after

    within_cap = elections.all_changes(before.elections, (_, _, row) => {
      row is not some(saved) or saved.council.is_within_cap()
    })

    checks.guard_rule("no employer holds more seats than the cap", within_cap)

    one_to_a_seat = elections.all_changes(before.elections, (_, _, row) => {
      row is not some(saved) or saved.council.has_one_to_a_seat()
    })

    checks.guard_rule("each member has one of the seats to themselves", one_to_a_seat)

    // The ballots can't break this later, since they're fixed before anything is counted.
    adds_up = elections.all_changes(before.elections, (id, _, row) => {
      row is not some(saved) or saved.counts_add_up_to(ballots.count_under(id))
    })

    checks.guard_rule("every round adds up to the ballots cast", adds_up)
  }
}

fn State.takes_ballots(self, election_id: Str, now: Moment) -> Bool {
  @elections.get(election_id) is some(found) and found.takes_ballots(now)
}

// Tests each change to an election that had opened. Deleting one never passes.
fn all_opened(before: State, after: State, rule: fn(Election, Election) -> Bool) -> Bool {
  after.elections.all_changes(before.elections, (_, old_row, new_row) => {
    was = old_row else return true
    was.stage is :draft or (new_row is some(now) and rule(was, now))
  })
}
