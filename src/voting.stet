// How a secretary opens and closes the vote, and how its deadline closes it.
import calls { Edit, Seen }
import random
import server/backend { After, Staff, Tx }
import ../share/council { Council }
import ./access
import ./state { State }

// Drawing the lot needs a random number, which a transaction can't get. So this returns `After`,
// and Opening's `save` is the transaction. `seen` is the list that the secretary has checked.
export mutation open(
  _: Staff,
  id: Text,
  seen: Seen<Council>,
  deadline: Moment?,
) -> After<Opening, ()> {
  After(Opening { id, seen, deadline, seed: Random.below(Int.max_value()) })
}

data Opening { id: Text, seen: Seen<Council>, deadline: Moment?, seed: Int }

Opening is backend.Change {
  fn save(self, staff: Staff, edit db: State, edit tx: Tx) {
    // The vote opens on the terms that the secretary saw. The lot only puts the candidates in
    // order.
    claim if succeeds {
      db.elections.row(@id) is some(opened)
        and opened.stage is :voting
        and opened.deadline == @deadline
        and opened.council == Council { ..@seen.value, candidates: opened.council.candidates }
        and is_permutation(opened.council.candidates, @seen.value.candidates)
    }

    var election = access.draft(db, staff, @id)
    @seen.check_unchanged(election.council)
    if election.council.candidates.is_empty() { fail calls.invalid("Add a candidate first.") }
    check_deadline(@deadline, tx.now)

    var lot = random.new(@seed)
    lot.shuffle(edit election.council.candidates)
    election.stage = :voting
    election.deadline = @deadline
    election.add_to_record(db, tx, :opened(@deadline))
    db.elections.put(@id, election)
  }
}

export mutation move_deadline(
  staff: Staff,
  edit db: State,
  edit tx: Tx,
  id: Text,
  change: Edit<Moment?>,
) -> Moment? {
  var election = access.published(db, staff, id)
  if not election.takes_ballots(tx.now) {
    fail calls.invalid("Voting has closed, and can't be opened again.")
  }

  deadline = change.over(election.deadline)
  if deadline == election.deadline { return deadline }
  check_deadline(deadline, tx.now)
  election.deadline = deadline
  election.add_to_record(db, tx, :moved_deadline(deadline))
  db.elections.put(id, election)
  deadline
}

// The server runs this when a deadline passes. Until then only the clock keeps ballots out.
pub fn mark_deadline(edit db: State, edit tx: Tx, id: Str) {
  var election = db.elections.get(id) else panic("a row that's due is there")
  if election.due_at() is some(deadline) and deadline <= tx.now {
    election.is_past_deadline = true
    db.elections.put(id, election)
  }
}

// Closes the vote, unless its deadline already has, and fills the seats.
export mutation close(staff: Staff, edit db: State, edit tx: Tx, id: Text) {
  claim succeeds == ((old db).elections.row(id)?.stage == :voting)
  claim if succeeds { db.elections.row(id)?.stage == :counted }

  var election = access.published(db, staff, id)
  if election.stage is :counted { fail calls.invalid("The ballots have already been counted.") }

  // The ballots can't be read until the election is saved as closed.
  election.stage = :counted
  db.elections.put(id, election)
  counts = access.count_ballots(db, staff, id, edit election.council)
  election.add_to_record(db, tx, :closed, counts: counts)
  db.elections.put(id, election)
}

fn check_deadline(deadline: Moment?, now: Moment) {
  moment = deadline else return
  if moment <= now { fail calls.invalid("That time has already passed.") }

  // A mistyped year would stay on the record for good.
  if moment > now + 24h * 366 { fail calls.invalid("Choose a deadline within a year.") }
}
