// An election's record, which has every count.
import server/backend { User }
import ../share/council { Count }
import ./access
import ./account
import ./election
import ./state { State }

pub type Event = election.Event

// `first_count` numbers the first of `counts`, among all of the election's, starting from 1.
pub data Entry { at: Moment, secretary: Text, event: Event, counts: List<Count>, first_count: Int }

// Oldest first.
export query entries(user: User, db: State, id: Text) -> List<Entry> {
  var shown = List<Entry>(), first_count = 1
  for saved in access.election(db, user, id).record {
    secretary = account.name_of(db, saved.secretary_id)
    shown.push(Entry {
      at: saved.at,
      secretary,
      event: saved.event,
      counts: saved.counts,
      first_count,
    })

    first_count += saved.counts.size
  }

  shown
}

// The names of those who voted, or none if the user may not see them.
export query voters(user: User, db: State, id: Text) -> List<Text>? {
  access.voter_ids(db, user, id).map(ids => ids.map(it => account.name_of(db, it)).sorted())
}
