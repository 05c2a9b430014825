// How ballots may change, and how the counts follow from them. `State.rules` holds every change to
// these.
import server/saved_state { Tx }
import ./ballots { are_well_formed }
import ./roles { Role }
import ./saved_counts
import ./state { State }

pub fn enforce(before: State, after: State, edit tx: Tx) {
  own = changes_only_own_ballots(before, after, tx)
  kept_own = tx.keeps_rule("each member has one ballot, which only they can change", own)
  proved require kept_own

  in_time = changes_ballots_in_time(before, after, tx.now)
  kept_in_time = tx.keeps_rule("ballots only change while voting is open", in_time)
  proved require kept_in_time

  // These are about what's inside the ballots, so they're proved and never run.
  if not tx.skips_proof {
    // Every saved ballot ranks one or more of its election's candidates, each once.
    proved require if are_well_formed(before) { are_well_formed(after) }

    // Every count that's saved is the count of that election's saved ballots.
    proved require saved_counts.are_of_saved_ballots(before, after)

    // No close, resignation or other change leaves a seat empty that someone could take.
    proved require if saved_counts.leave_no_seat_to_take(before) {
      saved_counts.leave_no_seat_to_take(after)
    }
  }
}

fn changes_only_own_ballots(before: State, after: State, tx: Tx) -> Bool {
  after.ballots.all_changes(before.ballots, ((_, member_id), _, ballot) => {
    member_id == tx.user_id
      and tx.role >= Role.member.rank()
      and (ballot is none or ballot?.owner == member_id)
  })
}

fn changes_ballots_in_time(before: State, after: State, now: Moment) -> Bool {
  after.ballots.all_changes(before.ballots, ((election_id, _), _, _) => {
    takes_ballots(before, election_id, now) and takes_ballots(after, election_id, now)
  })
}

fn takes_ballots(db: State, election_id: Str, now: Moment) -> Bool {
  db.elections.get(election_id) is some(found) and found.takes_ballots(now)
}
