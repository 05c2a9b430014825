// What happens to candidates once voting has opened, and the recounts that follow.
import calls { Edit, Seen }
import server/backend { Staff, Tx }
import ../share/council { Candidate, Council }
import ../share/events { Event }
import ../share/nominee { EmployerName }
import ../share/spelling
import ./access
import ./candidates
import ./invariants
import ./old_names
import ./over_cap
import ./recounts { Successor, recount_after, successors }
import ./saved_counts
import ./state { State }

// Returns whoever the recount seats. It starts from the lowest empty seat, which may be another.
export mutation resign(
  staff: Staff,
  edit db: State,
  edit tx: Tx,
  id: Text,
  seen: Seen<Candidate>,
) -> List<Successor> {
  // Any sitting member can resign, and it's they who leave.
  claim succeeds
    == (candidate_in(old db, id, seen.value.id) == seen.value and seen.value.status is :sitting(_))
  claim if succeeds { candidate_in(db, id, seen.value.id)?.status == :resigned }

  var election = access.published(db, staff, id)
  (number, seat) = find_member(election.council, seen.value.id)
  seen.check_unchanged(election.council.candidates[number])

  spec was = election.council
  election.council.candidates[number].status = :resigned
  prove identical(election.council, was.with_status(number, :resigned))
  prove if was.is_within_cap() { election.council.is_within_cap() }
  recount_after(:resigned(number, seat), edit election, db, staff, tx, id)
  db.elections.put(id, election)
  successors(election)
}

// Records that one member resigns and that another joins their employer. These have to be one
// change, since a recount between them could give the employer's free place to somebody else.
export mutation make_room(
  staff: Staff,
  edit db: State,
  edit tx: Tx,
  id: Text,
  seen: Seen<Candidate>,
  joiner_id: Text,
) -> List<Successor> {
  claim succeeds
    == (candidate_in(old db, id, seen.value.id) == seen.value
      and seen.value.status is :sitting(_)
      and seen.value.employer is some(employer)
      and candidate_in(old db, id, joiner_id) is some(joiner)
      and joiner.status is :sitting(_)
      and (old db).elections.row(id) is some(saved)
      and not saved.council.works_in(saved.council.group_of(employer), joiner))

  claim if succeeds { candidate_in(db, id, seen.value.id)?.status == :resigned }
  claim if succeeds {
    candidate_in(old db, id, joiner_id) is some(joiner)
      and candidate_in(db, id, joiner_id) == Candidate { ..joiner, employer: seen.value.employer }
  }

  // `State.rules` needs these, and its own search for them runs out.
  claim if succeeds { saved_counts.are_of_saved_ballots(old db, db) }
  claim if succeeds and invariants.all_hold(old db) { invariants.all_hold(db) }

  var election = access.published(db, staff, id)
  (number, seat) = find_member(election.council, seen.value.id)
  seen.check_unchanged(election.council.candidates[number])
  employer = seen.value.employer else fail calls.invalid("{seen.value.name} has no employer.")

  (joiner_number, _) = find_member(election.council, joiner_id)
  joiner = copy election.council.candidates[joiner_number]
  if election.council.works_in(election.council.group_of(employer), joiner) {
    fail calls.invalid(
      "{joiner.name} already works for {election.council.group_in_words(employer)}."
    )
  }

  spec was = election.council
  election.council.candidates[number].status = :resigned
  election.council.candidates[joiner_number].employer = employer
  prove identical(election.council, was.with_room_made(number, joiner_number))
  prove if was.is_within_cap() { election.council.is_within_cap() }

  event: Event = :made_room(number, seat, joiner_number, joiner.employer?.name, employer.name)
  recount_after(event, edit election, db, staff, tx, id)
  db.elections.put(id, election)
  successors(election)
}

// Returns a sitting member's number and seat.
fn find_member(council: Council, candidate_id: Str) -> (Size, Int) {
  number = candidates.find(council.candidates, candidate_id)
  member = council.candidates[number]
  :sitting(seat) = member.status else fail calls.invalid("{member.name} doesn't hold a seat.")
  (number, seat)
}

// This can't make anyone eligible, so there's nothing to recount.
export mutation withdraw(
  staff: Staff,
  edit db: State,
  edit tx: Tx,
  id: Text,
  seen: Seen<Candidate>,
) {
  claim succeeds
    == (candidate_in(old db, id, seen.value.id) == seen.value and seen.value.status is :available)
  claim if succeeds { candidate_in(db, id, seen.value.id)?.status == :withdrawn }

  var election = access.published(db, staff, id)
  number = candidates.find(election.council.candidates, seen.value.id)
  candidate = election.council.candidates[number]
  match candidate.status {
    :sitting(_) =>
      fail calls.invalid("{candidate.name} holds a seat. Record a resignation instead.")
    :resigned | :withdrawn => fail calls.invalid("{candidate.name} has already stepped down.")
    :available => seen.check_unchanged(candidate)
  }

  election.council.candidates[number].status = :withdrawn
  election.add_to_record(db, tx, :withdrew(number))
  db.elections.put(id, election)
}

export mutation change_employer(
  staff: Staff,
  edit db: State,
  edit tx: Tx,
  id: Text,
  candidate_id: Text,
  change: Edit<EmployerName>,
) -> EmployerName {
  claim if succeeds {
    candidate_in(db, id, candidate_id) is some(hired) and (hired.employer?.name else "") == result
  }

  var election = access.published(db, staff, id)
  number = candidates.find(election.council.candidates, candidate_id)
  former = copy election.council.candidates[number].employer
  typed = change.over(former?.name else "")
  old_names.check(election, typed)
  employer = spelling.employer_named(typed)
  name: EmployerName = employer?.name else ""
  if employer == former { return name }

  spec was = election.council
  election.council.candidates[number].employer = employer
  prove identical(election.council, was.with_employer(number, employer))
  over_cap.check_move(election.council, number)

  event: Event = :changed_employer(number, former?.name, employer?.name)
  recount_after(event, edit election, db, staff, tx, id)
  db.elections.put(id, election)
  name
}

// A candidate in an election that has opened.
spec fn candidate_in(db: State, id: Str, candidate_id: Str) -> Candidate? {
  saved = try db.elections.row(id)
  if saved.stage is :draft { return none }
  saved.council.candidates.first_where(candidate => candidate.id == candidate_id)
}
