// What an election's record has to say. `State.rules` holds every change to these.
import server/saved_state { Tx }
import ../share/changes
import ../share/council { Council, Employer }
import ../share/events { Event, Fact, Mention }
import ../share/groups { Link }
import ./election { Election }
import ./roll
import ./state { State, UserName, all_opened }

pub fn enforce(before: State, after: State, edit tx: Tx) {
  record = all_opened(before, after, keeps_record)
  kept_record = tx.keeps_rule("the record is never rewritten", record)
  proved require kept_record

  recorded = all_opened(before, after, records_each_change)
  kept_recorded = tx.keeps_rule("whatever could decide a seat is on the record", recorded)
  proved require kept_recorded

  truth = all_opened(before, after, (was, now) => records_only_the_truth(was, now, tx))
  kept_truth = tx.keeps_rule("a new entry in the record is true", truth)
  proved require kept_truth

  old_names = all_opened(before, after, revives_no_old_name)
  kept_old_names = tx.keeps_rule("only a rename brings back an employer's old name", old_names)
  proved require kept_old_names

  named = records_current_names(before, after)
  kept_named = tx.keeps_rule("a new entry has the names that its people go by", named)
  proved require kept_named
}

fn keeps_record(before: Election, after: Election) -> Bool {
  after.record.size >= before.record.size
    and every i, entry in before.record { after.record[i] == entry }
}

// Whatever could decide a seat is on the record. src/election_rules.stet covers the seats
// themselves, and `records_only_the_truth` says just what a rename may change.
fn records_each_change(before: Election, after: Election) -> Bool {
  event = after.entry_since(before)?.event
  facts = after.facts_since(before)
  is_rename = event is some(:renamed(_))
  (after.stage == before.stage or event == :closed)
    and (after.deadline == before.deadline or event == :moved_deadline(after.deadline))
    and (after.council.links == before.council.links
      or is_rename
      or cover_links(facts, before.council.links, after.council.links))
    and every number, was in before.council.candidates {
      after.council.candidates.get(number) is some(now)
        and (now.employer == was.employer
          or is_rename
          or facts.any(fact => is_move(fact, number, was.employer, now.employer)))
        and (was.status is not :available
          or now.status is :available | :sitting(_)
          or (now.status is :withdrawn and event == :withdrew(number)))
    }
}

fn is_move(fact: Fact, number: Int, was: Employer?, now: Employer?) -> Bool {
  fact is :changed_employer(mover, from, to)
    and mover == number
    and fits(from, was)
    and fits(to, now)
}

// No link has come or gone unless its employer's change of owner is among the facts.
fn cover_links(facts: [Fact], before: [Link], after: [Link]) -> Bool {
  before.all(link => after.has(link) or have_owner_of(facts, link.employer))
    and after.all(link => before.has(link) or have_owner_of(facts, link.employer))
}

fn have_owner_of(facts: [Fact], employer: Employer) -> Bool {
  facts.any(fact => fact is :changed_owner(it) and it.employer.match_key == employer.match_key)
}

// A change adds one entry at most, which says what happened, when, and who did it.
fn records_only_the_truth(before: Election, after: Election, tx: Tx) -> Bool {
  entry = after.entry_since(before) else return true
  if after.record.size != before.record.size + 1 or not entry.is_signed_by(tx) { return false }

  if entry.voter is some(voter) {
    truth: Event = if roll.has_vote(tx.members, voter.id) { :gained_vote } else { :lost_vote }
    return entry.event == truth and before.takes_ballots(tx.now)
  }

  if not entry.event.facts().all(fact => is_true(fact, before.council, after.council)) {
    return false
  }

  // This is what each kind of event says besides its facts.
  (was, now) = (before.council.candidates, after.council.candidates)
  match entry.event {
    :opened(_) | :gained_vote | :lost_vote => false
    :moved_deadline(deadline) => after.deadline == deadline and after.takes_ballots(tx.now)
    :closed => before.stage is :voting and after.stage is :counted
    :withdrew(number) =>
      was.get(number)?.status == :available and now.get(number)?.status == :withdrawn
    :resigned(_, _) | :changed_employer(_, _, _) => true
    :made_room(leaver, _, _, _, joined) => was.get(leaver)?.employer?.name == joined
    :changed_together(step) => not step.is_empty() and step.all(change => change.does_anything())
    :renamed(rename) => rename.leads(before.council, after.council)
  }
}

fn is_true(fact: Fact, before: Council, after: Council) -> Bool {
  match fact {
    :resigned(number, seat) => before.candidates.get(number)?.status == :sitting(seat)
      and after.candidates.get(number)?.status == :resigned
    :changed_employer(number, from, to) => before.candidates.get(number) is some(was)
      and after.candidates.get(number) is some(now)
      and fits(from, was.employer)
      and fits(to, now.employer)
    :changed_owner(it) => changes.has_owner(before.links, it.employer, it.from)
      and changes.has_owner(after.links, it.employer, it.to)
  }
}

// The entry has the employer's name, and its key too if it has any.
fn fits(mention: Mention?, employer: Employer?) -> Bool {
  mention?.name == employer?.name
    and (mention?.match_key is none or mention?.match_key == employer?.match_key)
}

// A name that was renamed away would have a cap of its own, so only a rename may bring it back.
pub fn revives_no_old_name(before: Election, after: Election) -> Bool {
  every i, entry in after.record {
    entry.event is not :renamed(rename)
      or rename.is_respelling()
      or before.council.has_employer(rename.from.match_key)
      or not after.council.has_employer(rename.from.match_key)
      or any j in i..after.record.size {
        after.record[j].event is :renamed(later)
          and not later.is_respelling()
          and later.to.match_key == rename.from.match_key
      }
  }
}

fn records_current_names(before: State, after: State) -> Bool {
  after.elections.all_changes(before.elections, (_, was, row) => {
    now = row else return true
    entry = now.record.get(was?.record.size else 0) else return true
    entry.secretary_name == name_during(before, after, entry.secretary_id)
      and (entry.voter is not some(voter) or voter.name == name_during(before, after, voter.id))
  })
}

// The name that a change leaves an account with, or the one that it had if it's being removed.
fn name_during(before: State, after: State, id: Str) -> UserName? {
  after.names.get(id) else before.names.get(id)
}
