// An election, as it's saved.
import server/saved_state { Tx }
import server/store
import ../share/council { Candidate, Council, Count, Employer }
import ../share/spelling
import ./changes { Change }
import ./renames { Rename }
import ./roll
import ./state { State }

// A form shows the message that follows each `where`.
pub type Title = Text
  where not it.is_blank() and it.char_count() <= 100, "Enter a title of up to 100 characters."

pub type Stage = draft | voting | counted

// What a secretary has done. A candidate is given by their number, and an employer by its name.
pub type Event =
  | opened(deadline: Moment?)
  | moved_deadline(deadline: Moment?)
  | closed
  | resigned(candidate: Int, seat: Int)
  | withdrew(candidate: Int)
  | changed_employer(candidate: Int, from: Text?, to: Text?)
  // The candidate resigned, and another member joined their employer before the recount.
  | made_room(candidate: Int, seat: Int, joiner: Int, from: Text?, to: Text?)
  // The entry's `voter` says who.
  | gained_vote
  | lost_vote
  // These were made as one step, before the recount. A change of owner by itself is one too.
  | changed_together(List<Change>)
  | renamed(Rename)

// An account, and the name that it had at the time.
pub data Voter { id: Text, name: Text }

// `counts` are those that the event led to.
pub data Entry {
  at: Moment,
  secretary_id: Text,
  event: Event,
  counts: List<Count> = [],
  secretary_name: Text? = none,  // As it was at the time. Earlier releases didn't save it.
  voter: Voter? = none,
}

// When voting opens, the council's candidates are put in the order of the lot.
pub data Election {
  title: Title,
  council: Council,
  stage: Stage = :draft,
  deadline: Moment? = none,
  record: List<Entry> = [],
  is_past_deadline: Bool = false,  // This is saved, since the clock may be set back.
}

// An employer's key is saved, so whenever `spelling.match_key` changes, this needs a new version.
pub Election is store.Row {
  version = 3

  fn upgrade(take earlier: ElectionV2) -> Election {
    ElectionV2 { title, council, stage, deadline, record } = take earlier
    var election = Election { title, council, stage, deadline, record }
    for edit candidate in election.council.candidates {
      if edit candidate.employer is some(employer) {
        employer.match_key = spelling.match_key(employer.name)
      }
    }

    election
  }
}

// Its keys told names apart by their punctuation and by look-alike letters.
data ElectionV2 {
  title: Title,
  council: Council,
  stage: Stage = :draft,
  deadline: Moment? = none,
  record: List<Entry> = [],
}

pub ElectionV2 is store.Row {
  version = 2

  // The next upgrade works out the keys again.
  fn upgrade(take earlier: ElectionV1) -> ElectionV2 {
    ElectionV1 { title, council, stage, deadline, record } = take earlier
    ElectionV2 { title, council, stage, deadline, record }
  }
}

// Its keys told the Turkish İ and ı apart from i.
data ElectionV1 {
  title: Title,
  council: Council,
  stage: Stage = :draft,
  deadline: Moment? = none,
  record: List<Entry> = [],
}

pub ElectionV1 is store.Row

pub fn Election.takes_ballots(self, now: Moment) -> Bool {
  @stage is :voting
    and not @is_past_deadline
    and (@deadline is not some(deadline) or now < deadline)
}

// When the server has to mark this election as past its deadline, if it still does.
pub fn Election.due_at(self) -> Moment? {
  if @stage is :voting and not @is_past_deadline { @deadline } else { none }
}

pub fn Election.add_to_record(
  edit self,
  db: State,
  tx: Tx,
  event: Event,
  counts: List<Count> = [],
) {
  @record.push(Entry { ..Entry.of(event, db, tx), counts })
}

// An entry that's signed by whoever is making this change.
pub fn Entry.of(event: Event, db: State, tx: Tx) -> Entry {
  Entry { at: tx.now, secretary_id: tx.user_id, secretary_name: db.names.get(tx.user_id), event }
}

// ## What's always true of an election

pub fn Election.waits_for_the_close(self) -> Bool {
  @stage is :counted
    or (@record.all(entry => entry.counts.is_empty())
      and not @council.candidates.any(candidate => candidate.is_sitting()))
}

pub fn Election.has_true_keys(self) -> Bool {
  @council.candidates.filter_map(candidate => copy candidate.employer).all(is_keyed_by_name)
    and @council.links.all(link => is_keyed_by_name(link.employer) and is_keyed_by_name(link.owner))
}

fn is_keyed_by_name(employer: Employer) -> Bool {
  not employer.match_key.is_empty() and employer.match_key == spelling.match_key(employer.name)
}

pub fn Election.has_no_past_as_draft(self) -> Bool {
  @stage is not :draft or (@record.is_empty() and @has_everyone_available())
}

fn Election.has_everyone_available(self) -> Bool {
  @council.candidates.all(candidate => candidate.status is :available)
}

pub fn Election.adds_up_to(self, ballots_cast: Int) -> Bool {
  for entry in @record {
    for count in entry.counts {
      if count.rounds.any(it => it.counted() + it.exhausted != ballots_cast) { return false }
    }
  }

  true
}

// ## How an election may open, and then change
// `State.rules` holds every change to these.

// The rules below start from this, so without it an election could begin with any result.
pub fn Election.has_just_opened(self, tx: Tx) -> Bool {
  @stage is :voting
    and @has_everyone_available()
    and @record is [entry]
    and entry.is_signed_by(tx)
    and entry.event == :opened(@deadline)
}

pub fn stays_closed(before: Election, after: Election, now: Moment) -> Bool {
  after.stage is not :draft
    and (before.stage is not :counted or after.stage is :counted)
    and (before.takes_ballots(now) or not after.takes_ballots(now))
}

// All that has changed is that a deadline which has passed is marked so.
pub fn only_marks_deadline(before: Election?, after: Election?, now: Moment) -> Bool {
  before is some(was)
    and was.deadline is some(deadline)
    and deadline <= now
    and after == Election { ..was, is_past_deadline: true }
}

pub fn keeps_terms(before: Election, after: Election) -> Bool {
  (was, now) = (before.council, after.council)
  now.seats == was.seats
    and now.cap == was.cap
    and now.candidates.size == was.candidates.size
    and every i, listed in was.candidates {
      kept = now.candidates[i]
      kept.id == listed.id and kept.name == listed.name and kept.statement == listed.statement
    }
}

pub fn keeps_record(before: Election, after: Election) -> Bool {
  after.record.size >= before.record.size
    and every i, entry in before.record { after.record[i] == entry }
}

// Whatever could decide a seat is on the record. `keeps_members` and `seats_only_winners` cover the
// seats themselves, and `records_only_the_truth` says just what a rename may change.
pub fn records_each_change(before: Election, after: Election) -> Bool {
  event = after.entry_since(before)?.event
  is_rename = event is some(:renamed(_))
  (after.stage == before.stage or event == :closed)
    and (after.deadline == before.deadline or event == :moved_deadline(after.deadline))
    and (after.council.links == before.council.links
      or is_rename
      or changes.cover_links(step_in(event), before.council.links, after.council.links))
    and every number, was in before.council.candidates {
      after.council.candidates.get(number) is some(now)
        and (now.employer == was.employer
          or is_rename
          or employer_change_in(event) == (number, was.employer?.name, now.employer?.name)
          or step_in(event).has(:changed_employer(number, was.employer, now.employer)))
        and (was.status is not :available
          or now.status is :available | :sitting(_)
          or (now.status is :withdrawn and event == :withdrew(number)))
    }
}

// A change adds one entry at most, which says what happened, when, and who did it.
pub fn records_only_the_truth(before: Election, after: Election, tx: Tx) -> Bool {
  entry = after.entry_since(before) else return true
  if after.record.size != before.record.size + 1 or not entry.is_signed_by(tx) { return false }

  if entry.voter is some(voter) {
    truth: Event = if roll.has_vote(tx.members, voter.id) { :gained_vote } else { :lost_vote }
    return entry.event == truth and before.takes_ballots(tx.now)
  }

  (was, now) = (before.council.candidates, after.council.candidates)
  match entry.event {
    :opened(_) | :gained_vote | :lost_vote => false
    :moved_deadline(deadline) => after.deadline == deadline and after.takes_ballots(tx.now)
    :closed => before.stage is :voting and after.stage is :counted
    :resigned(number, seat) => has_resigned(was, now, number, seat)
    :withdrew(number) =>
      was.get(number)?.status == :available and now.get(number)?.status == :withdrawn
    :changed_employer(number, from, to) => has_moved(was, now, number, from, to)
    :made_room(number, seat, joiner, from, to) => has_resigned(was, now, number, seat)
      and has_moved(was, now, joiner, from, to)
      and was.get(number)?.employer?.name == to
    :changed_together(step) => not step.is_empty() and step.all(change => {
      change.does_anything()
        and change.starts_from(before.council)
        and change.ends_in(after.council)
    })
    :renamed(rename) => rename.leads(before.council, after.council)
  }
}

fn has_resigned(was: [Candidate], now: [Candidate], number: Int, seat: Int) -> Bool {
  was.get(number)?.status == :sitting(seat) and now.get(number)?.status == :resigned
}

fn has_moved(was: [Candidate], now: [Candidate], number: Int, from: Text?, to: Text?) -> Bool {
  was.get(number) is some(earlier)
    and now.get(number) is some(later)
    and earlier.employer?.name == from
    and later.employer?.name == to
}

// A member keeps their seat, unless this change records their own resignation. Whoever has stepped
// down stays so.
pub fn keeps_members(before: Election, after: Election) -> Bool {
  event = after.entry_since(before)?.event
  every number, was in before.council.candidates {
    status = after.council.candidates.get(number)?.status
    was.status is :available
      or status == was.status
      or (was.status is :sitting(seat)
        and status == :resigned
        and (resignation_in(event) == (number, seat)
          or step_in(event).has(:resigned(number, seat))))
  }
}

pub fn seats_only_winners(before: Election, after: Election) -> Bool {
  every number, member in after.council.candidates {
    member.status is not :sitting(seat)
      or before.council.candidates.get(number)?.status == member.status
      or (after.entry_since(before) is some(entry)
        and entry.counts.any(count => count.seat == seat and count.winner() == number))
  }
}

// A name that was renamed away would have a cap of its own, so only a rename may bring it back.
pub fn revives_no_old_name(before: Election, after: Election) -> Bool {
  every i, entry in after.record {
    entry.event is not :renamed(rename)
      or rename.is_respelling()
      or before.council.has_employer(rename.from.match_key)
      or not after.council.has_employer(rename.from.match_key)
      or any j in i..after.record.size {
        after.record[j].event is :renamed(later)
          and not later.is_respelling()
          and later.to.match_key == rename.from.match_key
      }
  }
}

// What a change has added to the record, if anything.
fn Election.entry_since(self, before: Election) -> read Entry? { @record.get(before.record.size) }

// Who resigned, and from which seat.
fn resignation_in(event: Event?) -> (Int, Int)? {
  match try event {
    :resigned(number, seat) | :made_room(number, seat, _, _, _) => (number, seat)
    else => none
  }
}

// Whose employer changed, from which and to which.
fn employer_change_in(event: Event?) -> (Int, Text?, Text?)? {
  match try event {
    :changed_employer(number, from, to) | :made_room(_, _, number, from, to) => (number, from, to)
    else => none
  }
}

// The changes that were recorded together, if any were.
fn step_in(event: Event?) -> [Change] {
  if event is some(:changed_together(step)) { step } else { [] }
}

fn Entry.is_signed_by(self, tx: Tx) -> Bool { @at == tx.now and @secretary_id == tx.user_id }
