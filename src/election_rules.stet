// Who may change an election, how it opens and closes, and how its seats change hands.
// `State.rules` holds every change to these.
import server/saved_state { Tx }
import ./election { Election }
import ./invariants
import ./roles { Role }
import ./state { State, all_changed, all_opened }

pub fn enforce(before: State, after: State, edit tx: Tx) {
  by_secretary = all_changed(before, after, (was, now) => is_by_secretary(was, now, tx))
  kept_by_secretary = tx.keeps_rule("only a secretary changes an election", by_secretary)
  proved require kept_by_secretary

  // The proof of this needs an invariant, which is that a draft has no past.
  afresh = all_changed(before, after, (was, now) => opens_afresh(was, now, tx))
  tx.guard_rule("an election opens with nothing decided", afresh)
  if not tx.skips_proof {
    proved require if invariants.all_hold(before) { afresh }
  }

  closed = all_opened(before, after, (was, now) => stays_closed(was, now, tx.now))
  kept_closed = tx.keeps_rule("voting never reopens", closed)
  proved require kept_closed

  marks = all_changed(before, after, (was, now) => marks_deadline_truly(was, now, tx.now))
  kept_marks = tx.keeps_rule("a deadline is only marked once it has passed, and for good", marks)
  proved require kept_marks

  terms = all_opened(before, after, keeps_terms)
  kept_terms = tx.keeps_rule("the seats, the cap, the candidates and the lot are fixed", terms)
  proved require kept_terms

  sitting = all_opened(before, after, keeps_members)
  kept_sitting = tx.keeps_rule("a recount never unseats a member, or brings one back", sitting)
  proved require kept_sitting

  winners = all_opened(before, after, seats_only_winners)
  kept_winners = tx.keeps_rule("nobody takes a seat without winning a count for it", winners)
  proved require kept_winners
}

// The one exception is that the server, which has no user's id, may mark a deadline.
fn is_by_secretary(before: Election?, after: Election?, tx: Tx) -> Bool {
  tx.role >= Role.secretary.rank()
    or (tx.user_id == "" and only_marks_deadline(before, after, tx.now))
}

// The rules about an election that has opened start from this, so without it one could begin with
// any result.
fn opens_afresh(before: Election?, after: Election?, tx: Tx) -> Bool {
  now = after else return true
  was_draft = before is none or before?.stage == :draft
  if not was_draft or now.stage is :draft { return true }

  now.stage is :voting
    and now.has_everyone_available()
    and now.record is [entry]
    and entry.is_signed_by(tx)
    and entry.event == :opened(now.deadline)
}

fn stays_closed(before: Election, after: Election, now: Moment) -> Bool {
  after.stage is not :draft
    and (before.stage is not :counted or after.stage is :counted)
    and (before.takes_ballots(now) or not after.takes_ballots(now))
}

fn marks_deadline_truly(before: Election?, after: Election?, now: Moment) -> Bool {
  saved = after else return true
  saved.is_past_deadline == (before?.is_past_deadline else false)
    or only_marks_deadline(before, saved, now)
}

// All that has changed is that a deadline which has passed is marked so.
fn only_marks_deadline(before: Election?, after: Election?, now: Moment) -> Bool {
  before is some(was)
    and was.deadline is some(deadline)
    and deadline <= now
    and after == Election { ..was, is_past_deadline: true }
}

fn keeps_terms(before: Election, after: Election) -> Bool {
  (was, now) = (before.council, after.council)
  now.seats == was.seats
    and now.cap == was.cap
    and now.candidates.size == was.candidates.size
    and every i, listed in was.candidates {
      kept = now.candidates[i]
      kept.id == listed.id and kept.name == listed.name and kept.statement == listed.statement
    }
}

// A member keeps their seat, unless this change records their own resignation. Whoever has stepped
// down stays so.
fn keeps_members(before: Election, after: Election) -> Bool {
  facts = after.facts_since(before)
  every number, was in before.council.candidates {
    status = after.council.candidates.get(number)?.status
    was.status is :available
      or status == was.status
      or (was.status is :sitting(seat)
        and status == :resigned
        and facts.has(:resigned(number, seat)))
  }
}

fn seats_only_winners(before: Election, after: Election) -> Bool {
  every number, member in after.council.candidates {
    member.status is not :sitting(seat)
      or before.council.candidates.get(number)?.status == member.status
      or (after.entry_since(before) is some(entry)
        and entry.counts.any(count => count.seat == seat and count.winner() == number))
  }
}
