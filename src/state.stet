// What the server saves, and the rules that it follows. Rows are held in memory, and each change is
// synced to a log on disk before the reply is sent.
import server/members
import server/private_rows { Private }
import server/saved_state { Tx }
import server/store
import ../share/groups
import ../share/runoff { Ranking }
import ../share/spelling
import ./ballots { are_well_formed }
import ./election { Election }
import ./owners
import ./roles { Role }
import ./saved_counts

// A form shows the message that follows each `where`.
pub type UserName = Text
  where not it.is_blank() and it.char_count() <= 100, "Enter a name of up to 100 characters."

pub data Ballot { ranking: Ranking }

pub type State {
  // By user id. Show these to others, and not email addresses.
  pub names: store.Table<Text, UserName, store.InMemory, NameIndexes> = store.Table(),

  // By id.
  pub elections: store.Table<Text, Election, store.InMemory, ElectionIndexes> = store.Table(),

  // The key is the election and the member, so there's no room for a member's second ballot.
  pub ballots: store.Table<(Text, Text), Private<Ballot>> = store.Table(),
}

pub State is store.Tables

// The keys aren't unique, since earlier releases let accounts share a name.
pub data NameIndexes { match_key: store.Index<Text> }

pub NameIndexes is store.Indexes<Text, UserName> {
  fn add_keys(edit self, _id: Text, name: UserName) { @match_key.add(spelling.match_key(name)) }
}

pub data ElectionIndexes { deadline: store.Due }

pub ElectionIndexes is store.Indexes<Text, Election> {
  fn add_keys(edit self, _id: Text, saved: Election) { @deadline.add(saved.due_at()) }
}

// How many accounts have this name, however it's spelled.
pub fn State.accounts_named(self, name: Str) -> Int {
  @names.count_by(it => it.match_key, spelling.match_key(name))
}

pub const database = saved_state.Database<State>.new()

// Users sign in with an email address that they've shown is theirs. Their session is in a cookie.
pub const store_options: saved_state.Options = saved_state.Options {
  members: members.Options {
    token_transport: :cookie,
    names: :confirmed_emails,
    // This lets an admin who leaves be removed by another.
    top_role: Role.admin.rank(),
  },
}

pub State is saved_state.Stored {
  keeps_members = true
  keeps_jobs = true
  staff_role = Role.secretary.rank()  // The lowest rank for an export that takes `Staff`.

  // This runs after every change, whichever mutation, job or sign-up made it. If a rule is broken,
  // nothing is saved. Each `proved require` also shows that no mutation breaks its rule.
  fn rules(before: State, after: State, edit tx: Tx) {
    State { names, elections, ballots } = after
    is_secretary = tx.role >= Role.secretary.rank()

    only_own_name = names.all_changes(before.names, (member_id, _, _) => member_id == tx.user_id)
    tx.guard_rule("only a secretary can set someone else's name", only_own_name or is_secretary)

    free_names = names.all_changes(before.names, (_, was, now) => {
      name = now else return true
      (was is some(former) and spelling.is_same(former, name)) or after.accounts_named(name) == 1
    })

    kept_free_names = tx.keeps_rule("no account takes a name that another holds", free_names)
    proved require kept_free_names

    by_secretary = elections.all_changes(before.elections, (_, was, now) => {
      is_secretary or (tx.user_id == "" and election.only_marks_deadline(was, now, tx.now))
    })

    kept_by_secretary = tx.keeps_rule("only a secretary changes an election", by_secretary)
    proved require kept_by_secretary

    closed = all_opened(before, after, (was, now) => election.stays_closed(was, now, tx.now))
    kept_closed = tx.keeps_rule("voting never reopens", closed)
    proved require kept_closed

    marks = elections.all_changes(before.elections, (_, was, row) => {
      now = row else return true
      now.is_past_deadline == (was?.is_past_deadline else false)
        or election.only_marks_deadline(was, now, tx.now)
    })

    kept_marks = tx.keeps_rule("a deadline is only marked once it has passed, and for good", marks)
    proved require kept_marks

    terms = all_opened(before, after, election.keeps_terms)
    kept_terms = tx.keeps_rule("the seats, the cap, the candidates and the lot are fixed", terms)
    proved require kept_terms

    record = all_opened(before, after, election.keeps_record)
    kept_record = tx.keeps_rule("the record is never rewritten", record)
    proved require kept_record

    sitting = all_opened(before, after, election.keeps_members)
    kept_sitting = tx.keeps_rule("a recount never unseats a member, or brings one back", sitting)
    proved require kept_sitting

    winners = all_opened(before, after, election.seats_only_winners)
    kept_winners = tx.keeps_rule("nobody takes a seat without winning a count for it", winners)
    proved require kept_winners

    recorded = all_opened(before, after, election.records_each_change)
    kept_recorded = tx.keeps_rule("whatever could decide a seat is on the record", recorded)
    proved require kept_recorded

    truth = all_opened(before, after, (was, now) => election.records_only_the_truth(was, now, tx))
    kept_truth = tx.keeps_rule("a new entry in the record is true", truth)
    proved require kept_truth

    old_names = all_opened(before, after, election.revives_no_old_name)
    kept_old_names = tx.keeps_rule("only a rename brings back an employer's old name", old_names)
    proved require kept_old_names

    named = elections.all_changes(before.elections, (_, was, row) => {
      now = row else return true
      entry = now.record.get(was?.record.size else 0) else return true
      entry.secretary_name == name_during(before, after, entry.secretary_id)
        and (entry.voter is not some(voter) or voter.name == name_during(before, after, voter.id))
    })

    kept_named = tx.keeps_rule("a new entry has the names that its people go by", named)
    proved require kept_named

    opens_afresh = elections.all_changes(before.elections, (_, was, row) => {
      is_opening = was is none or was?.stage == :draft
      row is not some(now) or now.stage is :draft or not is_opening or now.has_just_opened(tx)
    })

    tx.guard_rule("an election opens with nothing decided", opens_afresh)

    own = ballots.all_changes(before.ballots, ((_, member_id), _, ballot) => {
      member_id == tx.user_id
        and tx.role >= Role.member.rank()
        and (ballot is none or ballot?.owner == member_id)
    })

    kept_own = tx.keeps_rule("each member has one ballot, which only they can change", own)
    proved require kept_own

    in_time = ballots.all_changes(before.ballots, ((election_id, _), _, _) => {
      before.takes_ballots(election_id, tx.now) and after.takes_ballots(election_id, tx.now)
    })

    kept_in_time = tx.keeps_rule("ballots only change while voting is open", in_time)
    proved require kept_in_time

    // No mutation breaks an invariant, or opens an election with a past.
    if not tx.skips_proof {
      proved require if before.is_valid() { opens_afresh }
      proved require if before.is_valid() { after.is_valid() }

      // Every saved ballot ranks one or more of its election's candidates, each once.
      proved require if are_well_formed(before) { are_well_formed(after) }

      // Every count that's saved is the count of that election's saved ballots.
      proved require saved_counts.are_of_saved_ballots(before, after)

      // No close, resignation or other change leaves a seat empty that someone could take.
      proved require if saved_counts.leave_no_seat_to_take(before) {
        saved_counts.leave_no_seat_to_take(after)
      }
    }
  }

  // These run after every change too, and a release tests them on the rows that it starts with.
  fn invariants(before: State, after: State, edit checks: saved_state.Checks) {
    within_cap = all_saved(before, after, (_, saved) => saved.council.is_within_cap())
    checks.guard_rule("no group holds more seats than the cap", within_cap)

    true_keys = all_saved(before, after, (_, saved) => saved.has_true_keys())
    checks.guard_rule("the cap goes by the employer's name that people read", true_keys)

    sound_links = all_saved(before, after, (_, saved) => groups.are_sound(saved.council.links))
    checks.guard_rule("an employer has one owner at most, and is in no loop", sound_links)

    one_to_a_seat = all_saved(before, after, (_, saved) => saved.council.has_one_to_a_seat())
    checks.guard_rule("each member has one of the seats to themselves", one_to_a_seat)

    waits = all_saved(before, after, (_, saved) => saved.waits_for_the_close())
    checks.guard_rule("nothing is counted before the close", waits)

    no_past = all_saved(before, after, (_, saved) => saved.has_no_past_as_draft())
    checks.guard_rule("a draft has no record, and nobody in it has stepped down", no_past)

    // Ballots can't change after a count, so only a change to the election has to be tested.
    adds_up =
      all_saved(before, after, (id, saved) => saved.adds_up_to(after.ballots.count_under(id)))
    checks.guard_rule("every round adds up to the ballots cast", adds_up)
  }
}

// The invariants, for every election at once.
spec fn State.is_valid(self) -> Bool {
  every id: Text {
    if @elections.row(id) is some(saved) {
      saved.council.is_within_cap()
        and (every candidate in saved.council.candidates {
          if candidate.employer is some(employer) { spelling.has_true_key(employer) }
        })
        and owners.have_true_keys(saved.council.links)
        and groups.are_sound(saved.council.links)
        and saved.council.has_one_to_a_seat()
        and saved.waits_for_the_close()
        and saved.has_no_past_as_draft()
        and every entry in saved.record {
          every count in entry.counts { count.accounts_for(@ballots.count_in(:under(id))) }
        }
    }
  }
}

pub proof fn new_state_is_valid() {
  claim State {}.is_valid() and are_well_formed(State {})
  claim saved_counts.leave_no_seat_to_take(State {})
}

// Tests each election that a change has added or edited.
fn all_saved(before: State, after: State, rule: fn(Text, Election) -> Bool) -> Bool {
  after.elections.all_changes(before.elections, (id, _, row) => {
    row is not some(saved) or rule(id, saved)
  })
}

// The name that a change leaves an account with, or the one that it had if it's being removed.
fn name_during(before: State, after: State, id: Str) -> UserName? {
  after.names.get(id) else before.names.get(id)
}

fn State.takes_ballots(self, election_id: Str, now: Moment) -> Bool {
  @elections.get(election_id) is some(found) and found.takes_ballots(now)
}

// Tests each change to an election that had opened. Deleting one never passes.
fn all_opened(before: State, after: State, rule: fn(Election, Election) -> Bool) -> Bool {
  after.elections.all_changes(before.elections, (_, old_row, new_row) => {
    was = old_row else return true
    was.stage is :draft or (new_row is some(now) and rule(was, now))
  })
}
