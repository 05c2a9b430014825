// The recount that follows a resignation, a change of employer or of owner, or a rename.
import server/backend { Staff, Tx }
import ../share/events { Event }
import ./access
import ./election { Election }
import ./state { State }

pub data Successor { seat: Int, name: Text }

// Adds the event to the record, with a count for any seat that's empty once the vote has closed.
pub fn recount_after(
  event: Event,
  edit election: Election,
  db: State,
  staff: Staff,
  tx: Tx,
  id: Str,
) {
  if election.stage is not :counted { return election.add_to_record(db, tx, event) }
  counts = access.count_ballots(db, staff, id, edit election.council)
  election.add_to_record(db, tx, event, counts: counts)
}

// The winners of the counts in the record's latest entry.
pub fn successors(election: Election) -> List<Successor> {
  entry = election.record.last() else panic("the change has been recorded")
  entry.counts.filter_map(count => {
    Successor { seat: count.seat, name: election.council.candidates[try count.winner()].name }
  })
}
