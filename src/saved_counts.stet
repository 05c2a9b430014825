// How an election's saved counts follow from its saved ballots. `State.rules` has this proved for
// every mutation. None of it is ever built, so it costs no time and shows nobody a ballot.
import server/private_rows { Private }
import server/store
import ../share/changes
import ../share/council { Council }
import ../share/events { Event }
import ../share/renamed_council
import ../share/runoff { Ranking }
import ./election { Election }
import ./state { Ballot, State }

type Ballots = store.Table<(Text, Text), Private<Ballot>>

// The rows of an election's ballots, in the order of their keys.
pub spec fn ballot_rows(ballots: Ballots, election_id: Str) -> [((Text, Text), Private<Ballot>)] {
  ballots.entries().filter(row => row.0.0 == election_id)
}

// This takes just the ballots, so that a proof sees at once that other changes leave it alone.
pub spec fn rankings(ballots: Ballots, election_id: Str) -> [Ranking] {
  opaque
  ballot_rows(ballots, election_id).map(row => ranking_in(row.1))
}

pub spec fn ranking_in(stored: Private<Ballot>) -> Ranking {
  if stored.read(private_rows.read_as(stored.owner)) is some(ballot) { ballot.ranking } else { [] }
}

// Whatever counts a change records are those of that election's saved ballots, and the council is
// just as they leave it.
pub spec fn are_of_saved_ballots(before: State, after: State) -> Bool {
  every id: Text {
    if before.elections.row(id) is some(was)
        and was.stage is not :draft
        and after.elections.row(id) is some(now)
        and now.record.get(was.record.size) is some(entry)
        and not entry.counts.is_empty() {
      council = after_event(was.council, entry.event, now.council)
      council.calls_for(entry.counts, rankings(after.ballots, id))
        and now.council == council.after_counts(entry.counts)
    }
  }
}

// The council between an event and its recount. The record has only an employer's name, so a new
// employer is taken from the council that's saved. So are the links after a step or a rename,
// which other rules cover. This goes by each event as it's saved, and not by its facts, so that it
// shares nothing with those rules.
spec fn after_event(council: Council, event: Event, saved: Council) -> Council {
  match event {
    :opened(_) | :moved_deadline(_) | :closed | :gained_vote | :lost_vote => council
    :resigned(number, _) => council.with_status(number, :resigned)
    :withdrew(number) => council.with_status(number, :withdrawn)
    :changed_employer(number, _, _) =>
      council.with_employer(number, saved.candidates.get(number)?.employer)
    :made_room(number, _, joiner, _, _) => council.with_room_made(number, joiner)
    :changed_together(step) => Council {
      ..changes.with_people_changed(council, step),
      links: saved.links,
    }
    :renamed(rename) => Council {
      ..renamed_council.with_people_renamed(council, rename),
      links: saved.links,
    }
  }
}

// Once the ballots are counted, a seat is empty only if none of them ranks anyone who could take
// it.
pub spec fn leave_no_seat_to_take(db: State) -> Bool {
  every id: Text {
    if db.elections.row(id) is some(saved) and saved.stage is :counted {
      saved.council.is_full() or has_nobody_left(saved.council, db, id)
    }
  }
}

pub spec fn has_nobody_left(council: Council, db: State, election_id: Str) -> Bool {
  every member_id: Text {
    if db.ballots.row((election_id, member_id)) is some(stored) {
      every number, candidate in council.candidates {
        not (council.may_be_seated(candidate) and ranking_in(stored).has(number))
      }
    }
  }
}
