// Who may see and do what. Queries and mutations get their rows from these functions, and don't
// test the user themselves.
import calls
import server/backend { Staff, User }
import server/private_rows { Private }
import server/store
import ../share/council { Council, Count }
import ../share/runoff { Ranking }
import ./election { Election }
import ./roles { Role }
import ./saved_counts
import ./state { Ballot, State }

pub fn may_vote(user: User) -> Bool { user.role >= Role.member.rank() }
pub fn may_manage(user: User) -> Bool { user.role >= Role.secretary.rank() }

// ## People

// The roles that someone of this rank may give to others.
pub fn roles_to_give(rank: Int) -> List<Role> {
  Role.all.filter(role => role.rank() < rank or rank >= Role.admin.rank())
}

pub fn check_may_give(rank: Int, role: Role) {
  // A secretary gives or takes away a vote, and only an admin appoints a secretary or an admin.
  claim if rank == Role.secretary.rank() { succeeds == (role is :observer | :member) }
  claim if rank == Role.admin.rank() { succeeds }

  if not roles_to_give(rank).has(role) {
    fail calls.forbidden("Only an admin can appoint a secretary or an admin.")
  }
}

// ## Elections

fn may_see(user: User, election: Election) -> Bool {
  election.stage is not :draft or may_manage(user)
}

// The elections that the user may see, with their ids, newest first.
pub fn elections(db: State, user: User) -> List<(Text, Election)> {
  db.elections.all().reversed().to_list().filter(((_, election)) => may_see(user, election))
}

pub fn election(db: State, user: User, id: Str) -> Election {
  if db.elections.get(id) is some(found) and may_see(user, found) { return found }
  fail no_such_election()
}

// An election whose details and candidates may still be changed.
pub fn draft(db: State, _: Staff, id: Str) -> Election {
  found = db.elections.get(id) else fail no_such_election()
  if found.stage is not :draft {
    fail calls.invalid("Voting has already opened, so this election is no longer a draft.")
  }

  found
}

// An election that's past being a draft, for a secretary to add to its record.
pub fn published(db: State, _: Staff, id: Str) -> Election {
  found = db.elections.get(id) else fail no_such_election()
  if found.stage is :draft { fail calls.invalid("Voting hasn't opened yet.") }
  found
}

// An election in which a secretary may rename an employer.
pub fn at_any_stage(db: State, _: Staff, id: Str) -> Election {
  db.elections.get(id) else fail no_such_election()
}

fn no_such_election() -> calls.CallError { calls.not_found("There's no such election.") }

// ## Ballots

// The rules would all hold if every ballot were refused, so this claims exactly when one is taken.
pub fn to_vote_in(db: State, user: User, id: Str, now: Moment) -> Election {
  claim succeeds == may_vote_in(db, user, id, now)

  found = election(db, user, id)
  if not may_vote(user) {
    fail calls.forbidden("Only members can vote. Ask the secretary to make you one.")
  }

  if found.stage is :draft { fail calls.invalid("Voting hasn't opened yet.") }
  if not found.takes_ballots(now) {
    fail calls.invalid("Voting has closed, so ballots can no longer be cast or changed.")
  }

  found
}

pub spec fn may_vote_in(db: State, user: User, id: Str, now: Moment) -> Bool {
  user.role >= Role.member.rank()
    and db.elections.row(id) is some(saved)
    and saved.stage is :voting
    and not saved.is_past_deadline
    and if saved.deadline is some(deadline) { now < deadline }
}

// The user's own ranking, which is empty if they haven't voted.
pub fn own_ranking(db: State, user: User, election_id: Str) -> Ranking {
  stored = db.ballots.get((election_id, user.id)) else return []
  ballot = stored.read(private_rows.read_as(user.id)) else panic("a ballot is under its owner's id")
  ballot.ranking
}

pub fn has_voted(db: State, user: User, election_id: Str) -> Bool {
  db.ballots.has((election_id, user.id))
}

// Whoever may see an election may see how many have voted in it.
pub fn ballots_cast(db: State, election_id: Str) -> Int { db.ballots.count_under(election_id) }

// Members may check who voted once the count is done. Until then, nobody can be pressed for it.
pub fn voter_ids(db: State, user: User, election_id: Str) -> List<Text>? {
  claim if succeeds {
    (result is not none)
      == (db.elections.row(election_id)?.stage == :counted and user.role >= Role.member.rank())
  }

  if election(db, user, election_id).stage is not :counted or not may_vote(user) { return none }
  voters_in(db.ballots, election_id)
}

pub fn voters_in(
  ballots: store.Table<(Text, Text), Private<Ballot>>,
  election_id: Str,
) -> List<Text> {
  claim result.strictly_sorted((a, b) => a < b)
  claim every member_id: Text {
    result.has(member_id) == ballots.has((election_id, member_id))
  }

  ballots.all().under(election_id).keys().map(((_, member_id)) => copy member_id)
}

// Fills the council's empty seats from the election's ballots. This is the only code that reads
// other people's ballots, and it gives out nothing but the counts.
pub fn count_ballots(db: State, _: Staff, election_id: Str, edit council: Council) -> List<Count> {
  require db.elections.get(election_id)?.stage == :counted
  claim (old council).calls_for(result, saved_counts.rankings(db.ballots, election_id))
  claim council == (old council).after_counts(result)
  claim council.is_full() or saved_counts.has_nobody_left(council, db, election_id)
  claim every count in result { count.accounts_for(db.ballots.count_in(:under(election_id))) }

  rankings = ballot_rows(db, election_id).map(((_, stored)) => {
    ballot = stored.read(private_rows.read_as(stored.owner)) else panic("its owner can read it")
    copy ballot.ranking
  })

  prove rankings == saved_counts.rankings(db.ballots, election_id)
  council.fill_empty_seats(rankings)
}

fn ballot_rows(db: State, election_id: Str) -> List<((Text, Text), Private<Ballot>)> {
  claim identical(result, saved_counts.ballot_rows(db.ballots, election_id))
  claim result.size == db.ballots.count_in(:under(election_id))

  rows = db.ballots.all().under(election_id).to_list()

  // Both lists are in the order of their keys, so it's enough that they have the same rows.
  spec wanted = saved_counts.ballot_rows(db.ballots, election_id)
  prove db.ballots.entries().strictly_sorted((a, b) => a.0 < b.0)
  prove wanted.strictly_sorted((a, b) => a.0 < b.0)
  prove rows.strictly_sorted((a, b) => a.0 < b.0)
  prove every row in rows {
    any other in wanted { identical(row, other) }
  }

  prove every row in wanted {
    any other in rows { identical(row, other) }
  }

  proof same_members_sorted(rows, wanted, (a, b) => a.0 < b.0)
  rows
}
