// An election, as it's saved. `State.rules` says where its rules are.
import server/saved_state { Tx }
import server/store
import ../share/council { Council, Count }
import ../share/events { Event, Fact }
import ../share/spelling
import ./earlier_elections { ElectionV2 }
import ./state { State }

// A form shows the message that follows each `where`.
pub type Title = Text
  where not it.is_blank() and it.char_count() <= 100, "Enter a title of up to 100 characters."

pub type Stage = draft | voting | counted

// An account, and the name that it had at the time.
pub data Voter { id: Text, name: Text }

// `counts` are those that the event led to.
pub data Entry {
  at: Moment,
  secretary_id: Text,
  event: Event,
  counts: List<Count> = [],
  secretary_name: Text? = none,  // As it was at the time. Earlier releases didn't save it.
  voter: Voter? = none,
}

// When voting opens, the council's candidates are put in the order of the lot.
pub data Election {
  title: Title,
  council: Council,
  stage: Stage = :draft,
  deadline: Moment? = none,
  record: List<Entry> = [],
  is_past_deadline: Bool = false,  // This is saved, since the clock may be set back.
}

// An employer's key is saved, so whenever `spelling.match_key` changes, this needs a new version.
pub Election is store.Row {
  version = 3

  fn upgrade(take earlier: ElectionV2) -> Election {
    ElectionV2 { title, council, stage, deadline, record } = take earlier
    var election = Election { title, council, stage, deadline, record }
    for edit candidate in election.council.candidates {
      if edit candidate.employer is some(employer) {
        employer.match_key = spelling.match_key(employer.name)
      }
    }

    election
  }
}

pub fn Election.takes_ballots(self, now: Moment) -> Bool {
  @stage is :voting
    and not @is_past_deadline
    and (@deadline is not some(deadline) or now < deadline)
}

// When the server has to mark this election as past its deadline, if it still does.
pub fn Election.due_at(self) -> Moment? {
  if @stage is :voting and not @is_past_deadline { @deadline } else { none }
}

pub fn Election.has_everyone_available(self) -> Bool {
  @council.candidates.all(candidate => candidate.status is :available)
}

// What a change has added to the record, if anything.
pub fn Election.entry_since(self, before: Election) -> read Entry? {
  @record.get(before.record.size)
}

pub fn Election.facts_since(self, before: Election) -> List<Fact> {
  if @entry_since(before) is some(entry) { entry.event.facts() } else { [] }
}

pub fn Election.add_to_record(
  edit self,
  db: State,
  tx: Tx,
  event: Event,
  counts: List<Count> = [],
) {
  @record.push(Entry { ..Entry.of(event, db, tx), counts })
}

// An entry that's signed by whoever is making this change.
pub fn Entry.of(event: Event, db: State, tx: Tx) -> Entry {
  Entry { at: tx.now, secretary_id: tx.user_id, secretary_name: db.names.get(tx.user_id), event }
}

pub fn Entry.is_signed_by(self, tx: Tx) -> Bool { @at == tx.now and @secretary_id == tx.user_id }
