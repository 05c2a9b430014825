// Reading elections, and preparing a draft of one.
import calls { Edit, Seen }
import server/backend { Now, Staff, Tx, User }
import ../share/council { Council, SeatCount }
import ./access
import ./election { Election, Title }
import ./roles { Role }
import ./state { State }

// An election is `uncounted` between its deadline and the count.
pub type Phase = draft | open | uncounted | counted

pub data Overview {
  key id: Text,
  title: Title,
  phase: Phase,
  deadline: Moment?,
  council: Council,
  ballots_cast: Int,
  has_voted: Bool,
}

// What the secretary fills in.
pub data Details { title: Title, seats: SeatCount = 5, cap: SeatCount = 2 }

fn overview(db: State, user: User, id: Str, saved: Election, now: Moment) -> Overview {
  phase: Phase = match saved.stage {
    :draft => :draft
    :voting => if saved.takes_ballots(now) { :open } else { :uncounted }
    :counted => :counted
  }

  Overview {
    id,
    title: saved.title,
    phase,
    deadline: saved.deadline,
    council: saved.council,
    ballots_cast: access.ballots_cast(db, id),
    has_voted: access.has_voted(db, user, id),
  }
}

export query list(user: User, db: State, now: Now) -> List<Overview> {
  claim if succeeds and user.role < Role.secretary.rank() {
    every shown in result {
      db.elections.row(shown.id) is some(saved) and saved.stage is not :draft
    }
  }

  access.elections(db, user).map(((id, saved)) => overview(db, user, id, saved, now))
}

export query one(user: User, db: State, now: Now, id: Text) -> Overview {
  overview(db, user, id, access.election(db, user, id), now)
}

export mutation create(_: Staff, edit db: State, edit tx: Tx, details: Details) -> Text {
  details.check_cap()
  Details { title, seats, cap } = details
  id = tx.new_id()
  db.elections.insert(id, Election { title, council: Council { seats, cap } })
  id
}

export mutation update(staff: Staff, edit db: State, id: Text, change: Edit<Details>) -> Details {
  var draft = access.draft(db, staff, id)
  details =
    change.over(Details { title: draft.title, seats: draft.council.seats, cap: draft.council.cap })
  details.check_cap()
  draft.title = details.title
  draft.council.seats = details.seats
  draft.council.cap = details.cap
  db.elections.put(id, draft)
  details
}

export mutation delete(staff: Staff, edit db: State, id: Text, seen: Seen<Council>) {
  seen.check_unchanged(access.draft(db, staff, id).council)
  db.elections.remove(id)
}

fn Details.check_cap(self) {
  if @cap > @seats {
    fail calls.invalid("The cap can't be more than the seats.", field: "cap")
  }
}
