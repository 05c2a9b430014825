// A member's own ballot.
import calls { Seen }
import server/backend { Tx, User }
import server/private_rows { Private }
import ../share/runoff { Ranking }
import ./access
import ./saved_counts { ranking_in }
import ./state { Ballot, State }

// The ranking is empty if they haven't voted.
export query mine(user: User, db: State, id: Text) -> Ranking {
  claim if succeeds { result == saved_ranking(db, id, user.id) }

  _ = access.election(db, user, id)
  access.own_ranking(db, user, id)
}

// Casts a ballot, or replaces the member's earlier one. `seen` is that earlier one, so that a late
// request can't undo a newer ballot from another device.
export mutation cast(
  user: User,
  edit db: State,
  edit tx: Tx,
  id: Text,
  seen: Seen<Ranking>,
  ranking: Ranking,
) {
  claim succeeds
    == (access.may_vote_in(old db, user, id, tx.now)
      and seen.value == saved_ranking(old db, id, user.id)
      and (old db).elections.row(id) is some(saved)
      and is_well_formed(ranking, saved.council.candidates.size))

  claim if succeeds { saved_ranking(db, id, tx.user_id) == ranking }
  claim if succeeds {
    db.ballots.differs_only_at((old db).ballots, (id, tx.user_id))
  }

  election = access.to_vote_in(db, user, id, tx.now)
  seen.check_unchanged(access.own_ranking(db, user, id), message: changed_elsewhere)
  check_ranking(ranking, election.council.candidates.size)
  db.ballots.put((id, tx.user_id), Private(tx.user_id, Ballot { ranking }))
}

export mutation take_back(user: User, edit db: State, edit tx: Tx, id: Text, seen: Seen<Ranking>) {
  claim succeeds
    == (access.may_vote_in(old db, user, id, tx.now)
      and seen.value == saved_ranking(old db, id, user.id))

  claim if succeeds { db.ballots.row((id, tx.user_id)) is none }
  claim if succeeds {
    db.ballots.differs_only_at((old db).ballots, (id, tx.user_id))
  }

  _ = access.to_vote_in(db, user, id, tx.now)
  seen.check_unchanged(access.own_ranking(db, user, id), message: changed_elsewhere)
  db.ballots.remove((id, tx.user_id))
}

const changed_elsewhere = "Your ballot was changed on another device. Check it, and try again."

fn check_ranking(ranking: [Int], candidates: Size) {
  claim succeeds == is_well_formed(ranking, candidates)

  if ranking.is_empty() { fail calls.invalid("Rank at least one candidate.") }
  if not ranking.all(number => 0 <= number < candidates) {
    fail calls.invalid("Your ballot ranks someone who isn't a candidate.")
  }

  if Set.of(ranking).size < ranking.size { fail calls.invalid("Rank each candidate only once.") }
}

// ## What a saved ballot has to be
// `State.rules` has this proved for every mutation.

pub spec fn are_well_formed(db: State) -> Bool {
  every ballot_key: (Text, Text) {
    if db.ballots.row(ballot_key) is some(stored) {
      stored.owner == ballot_key.1
        and db.elections.row(ballot_key.0) is some(saved)
        and saved.stage is not :draft
        and is_well_formed(ranking_in(stored), saved.council.candidates.size)
    }
  }
}

// It ranks one or more of the candidates, each once.
spec fn is_well_formed(ranking: [Int], candidates: Size) -> Bool {
  ranking.size > 0
    and (every number in ranking { 0 <= number < candidates })
    and ranking.all_distinct(number => number)
}

spec fn saved_ranking(db: State, election_id: Str, member_id: Str) -> Ranking {
  if db.ballots.row((election_id, member_id)) is some(stored) { ranking_in(stored) } else { [] }
}
