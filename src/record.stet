// An election's record, which has every count.
import server/backend { User }
import ../share/council { Count }
import ../share/events { Event }
import ./access
import ./account
import ./election
import ./old_names
import ./state { State, UserName }

// What someone was called when an entry was made, and what they're called now if that's different.
pub data Name { then: Text, now: Text? }

fn name_from(saved: Text?, current: Str) -> Name {
  // No rename changes who an entry names, and none is hidden.
  claim if saved is some(name) { result.then == name }
  claim (result.now else result.then) == current

  then = saved else current
  Name { then, now: if current == then { none } else { current } }
}

// `first_count` numbers the first of `counts`, among all of the election's, starting from 1.
pub data Entry {
  at: Moment,
  secretary: Name,
  event: Event,
  voter: Name?,  // Who gained or lost a vote.
  counts: List<Count>,
  first_count: Int,
}

// Oldest first.
export query entries(user: User, db: State, id: Text) -> List<Entry> {
  record = access.election(db, user, id).record
  secretaries = record.map(saved => account.name_of(db, saved.secretary_id))
  voter_names = record.map(saved => db.names.get(try saved.voter?.id))
  as_shown(record, secretaries, voter_names)
}

// This isn't given the tables, so that src/secrecy.stet needn't look inside its loop. It gets the
// current names of each entry's people instead.
fn as_shown(
  record: [election.Entry],
  secretaries: [Text],
  voter_names: [UserName?],
) -> List<Entry> {
  var shown = List<Entry>(), first_count = 1
  for index, saved in record {
    voter =
      saved.voter.map(it => name_from(it.name, voter_names[index] else last_name_in(record, it.id)))
    shown.push(Entry {
      at: saved.at,
      secretary: name_from(saved.secretary_name, secretaries[index]),
      event: saved.event,
      voter,
      counts: saved.counts,
      first_count,
    })

    first_count += saved.counts.size
  }

  shown
}

// Someone whose invitation was withdrawn has no current name. This stands in for it, so that their
// entries still read as one person's if they were renamed between them.
fn last_name_in(record: [election.Entry], voter_id: Str) -> Text {
  record.last_where(it => it.voter?.id == voter_id)?.voter?.name else panic("they're on the record")
}

// Refuses an employer's old name, in the same words as a change that had it.
export query check_employers(user: User, db: State, id: Text, names: List<Text>) {
  old_names.check_each(access.election(db, user, id), names)
}

// The names of those who voted, or none if the user may not see them.
export query voters(user: User, db: State, id: Text) -> List<Text>? {
  ids = try access.voter_ids(db, user, id)
  ids.map(it => account.name_of(db, it)).sorted()
}
