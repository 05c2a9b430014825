// Listing elections, and starting one.
import calls
import server/backend { Staff, Tx, User }
import ./access
import ./election { Election, SeatCount, Title }
import ./state { State }

pub data Details { title: Title, seats: SeatCount = 5, cap: SeatCount = 2 }
pub data Summary { key id: Text, details: Details }

export query list(user: User, db: State) -> List<Summary> {
  access.elections(db, user).map(((id, saved)) => Summary {
    id,
    details: Details { title: saved.title, seats: saved.seats, cap: saved.cap },
  })
}

export mutation create(_: Staff, edit db: State, edit tx: Tx, details: Details) -> Text {
  Details { title, seats, cap } = details
  if cap > seats {
    fail calls.invalid("The cap can't be more than the seats.", field: "cap")
  }

  id = tx.new_id()
  db.elections.insert(id, Election { title, seats, cap })
  id
}
