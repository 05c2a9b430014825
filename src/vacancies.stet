// What happens to candidates once voting has opened, and the recounts that follow.
import calls { Edit, Seen }
import server/backend { Staff, Tx }
import ../share/council { Candidate }
import ../share/nominee { EmployerName }
import ./access
import ./candidates
import ./election { Election, Event }
import ./spelling
import ./state { State }

// Returns the name of whoever takes the seat.
export mutation resign(
  staff: Staff,
  edit db: State,
  edit tx: Tx,
  id: Text,
  seen: Seen<Candidate>,
) -> Text? {
  // Any sitting member can resign, and it's they who leave.
  claim succeeds
    == (candidate_in(old db, id, seen.value.id) == seen.value and seen.value.status is :sitting(_))
  claim if succeeds { candidate_in(db, id, seen.value.id)?.status == :resigned }

  var election = access.published(db, staff, id)
  number = candidates.find(election.council.candidates, seen.value.id)
  member = election.council.candidates[number]
  :sitting(seat) = member.status else fail calls.invalid("{member.name} doesn't hold a seat.")
  seen.check_unchanged(member)

  spec was = election.council
  election.council.candidates[number].status = :resigned
  prove identical(election.council, was.with_status(number, :resigned))
  recount_after(:resigned(number, seat), edit election, db, staff, tx, id)
  db.elections.put(id, election)
  election.council.holder(seat)?.name
}

// This can't make anyone eligible, so there's nothing to recount.
export mutation withdraw(
  staff: Staff,
  edit db: State,
  edit tx: Tx,
  id: Text,
  seen: Seen<Candidate>,
) {
  claim succeeds
    == (candidate_in(old db, id, seen.value.id) == seen.value and seen.value.status is :available)
  claim if succeeds { candidate_in(db, id, seen.value.id)?.status == :withdrawn }

  var election = access.published(db, staff, id)
  number = candidates.find(election.council.candidates, seen.value.id)
  candidate = election.council.candidates[number]
  match candidate.status {
    :sitting(_) =>
      fail calls.invalid("{candidate.name} holds a seat. Record a resignation instead.")
    :resigned | :withdrawn => fail calls.invalid("{candidate.name} has already stepped down.")
    :available => seen.check_unchanged(candidate)
  }

  election.council.candidates[number].status = :withdrawn
  election.add_to_record(tx, :withdrew(number))
  db.elections.put(id, election)
}

export mutation change_employer(
  staff: Staff,
  edit db: State,
  edit tx: Tx,
  id: Text,
  candidate_id: Text,
  change: Edit<EmployerName>,
) -> EmployerName {
  claim if succeeds {
    candidate_in(db, id, candidate_id) is some(hired) and (hired.employer?.name else "") == result
  }

  var election = access.published(db, staff, id)
  number = candidates.find(election.council.candidates, candidate_id)
  former = copy election.council.candidates[number].employer
  employer = spelling.employer_named(change.over(former?.name else ""))
  name: EmployerName = employer?.name else ""
  if employer == former { return name }

  spec was = election.council
  election.council.candidates[number].employer = employer
  prove identical(election.council, was.with_employer(number, employer))
  if not election.council.is_within_cap() {
    fail calls.invalid(
      "That would put {name} over the cap. One of the members who work there has to resign first."
    )
  }

  event: Event = :changed_employer(number, former?.name, employer?.name)
  recount_after(event, edit election, db, staff, tx, id)
  db.elections.put(id, election)
  name
}

// Adds the event to the record, with a count for any seat that's empty once the vote has closed.
fn recount_after(event: Event, edit election: Election, db: State, staff: Staff, tx: Tx, id: Str) {
  if election.stage is not :counted { return election.add_to_record(tx, event) }
  counts = access.count_ballots(db, staff, id, edit election.council)
  election.add_to_record(tx, event, counts: counts)
}

// A candidate in an election that has opened.
spec fn candidate_in(db: State, id: Str, candidate_id: Str) -> Candidate? {
  saved = try db.elections.row(id)
  if saved.stage is :draft { return none }
  saved.council.candidates.first_where(candidate => candidate.id == candidate_id)
}
