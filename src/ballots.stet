// A member's own ballot.
import calls { Seen }
import server/backend { Tx, User }
import server/private_rows { Private }
import ../share/runoff { Ranking }
import ./access
import ./state { Ballot, State }

// The ranking is empty if they haven't voted.
export query mine(user: User, db: State, id: Text) -> Ranking {
  _ = access.election(db, user, id)
  access.own_ranking(db, user, id)
}

// Casts a ballot, or replaces the member's earlier one. `seen` is that earlier one, so that a late
// request can't undo a newer ballot from another device.
export mutation cast(
  user: User,
  edit db: State,
  edit tx: Tx,
  id: Text,
  seen: Seen<Ranking>,
  ranking: Ranking,
) {
  election = access.to_vote_in(db, user, id, tx.now)
  seen.check_unchanged(access.own_ranking(db, user, id), message: changed_elsewhere)
  check_ranking(ranking, election.council.candidates.size)
  db.ballots.put((id, tx.user_id), Private(tx.user_id, Ballot { ranking }))
}

export mutation take_back(user: User, edit db: State, edit tx: Tx, id: Text, seen: Seen<Ranking>) {
  _ = access.to_vote_in(db, user, id, tx.now)
  seen.check_unchanged(access.own_ranking(db, user, id), message: changed_elsewhere)
  db.ballots.remove((id, tx.user_id))
}

const changed_elsewhere = "Your ballot was changed on another device. Check it, and try again."

fn check_ranking(ranking: [Int], candidates: Size) {
  if ranking.is_empty() { fail calls.invalid("Rank at least one candidate.") }
  if not ranking.all(number => 0 <= number < candidates) {
    fail calls.invalid("Your ballot ranks someone who isn't a candidate.")
  }

  if Set.of(ranking).size < ranking.size { fail calls.invalid("Rank each candidate only once.") }
}
