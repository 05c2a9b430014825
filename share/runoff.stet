// Instant runoff for one seat. A candidate is known by their number, which is their place in the
// lot that was drawn when voting opened.

// The numbers of the candidates on one ballot, first choice first.
pub type Ranking = List<Int>

// Why one candidate was dropped and not another. Rounds are numbered from 1.
pub type Reason = fewest_votes | earlier_round(Int) | lot

pub type Outcome =
  | elected(Int)
  | dropped(candidate: Int, reason: Reason)
  | no_votes  // No ballot ranks anyone who is running, so the seat stays empty.

// `votes` has each candidate who is still running. `exhausted` is the ballots with no choices left.
pub data Round { votes: Map<Int, Int>, exhausted: Int, outcome: Outcome }

pub fn Round.counted(self) -> Int { @votes.values().sum() }

// Whom a ballot counts for, if it has a choice left.
pub fn top_choice(ranking: [Int], running: Set<Int>) -> Int? {
  ranking.first_where(candidate => running.has(candidate))
}

// Counts the ballots, dropping one candidate in each round, until somebody wins.
pub fn run(ballots: [Ranking], candidates: [Int]) -> List<Round> {
  claim terminates
  claim is_runoff(result, ballots)
  claim every candidate: Int { result[0].votes.has(candidate) == candidates.has(candidate) }

  // Nobody wins without a vote, and no seat is left empty while a ballot ranks someone for it.
  claim if winner(result) is some(elected) {
    candidates.has(elected) and is_ranked(elected, ballots)
  } else {
    every candidate in candidates { not is_ranked(candidate, ballots) }
  }

  var running = Set.of(candidates), rounds = List<Round>()
  loop {
    decreases running.size
    invariant every candidate in running { candidates.has(candidate) }
    invariant every round in rounds { round.votes.values().sum() + round.exhausted == ballots.size }
    invariant every i in 1..rounds.size { follows(rounds[i - 1], rounds[i].votes) }
    invariant every i, round in rounds { settles_ties(round.outcome, round.votes, rounds[..i]) }
    invariant if rounds.last() is some(previous) {
      previous.outcome is :dropped(gone, _)
        and every it: Int { running.has(it) == (previous.votes.has(it) and it != gone) }
        and every it: Int { candidates.has(it) == rounds[0].votes.has(it) }
        and any it in running { is_ranked(it, ballots) }
    } else {
      every it: Int { candidates.has(it) == running.has(it) }
    }

    (votes, exhausted) = tally(ballots, running)
    outcome = decide(votes, rounds)
    proof leaves_a_choice(ballots, votes, outcome)
    rounds.push(Round { votes, exhausted, outcome })
    :dropped(loser, _) = outcome else return rounds
    running.swap_remove(loser)
  }
}

pub fn winner(rounds: [Round]) -> Int? {
  if rounds.last()?.outcome is some(:elected(candidate)) { candidate } else { none }
}

// Returns each candidate's votes, and how many ballots rank none of them.
fn tally(ballots: [Ranking], running: Set<Int>) -> (Map<Int, Int>, Int) {
  claim result.0.values().sum() + result.1 == ballots.size
  claim every candidate: Int { result.0.has(candidate) == running.has(candidate) }
  claim has_true_figures(result.0, ballots)

  var votes = Map<Int, Int>(), exhausted = 0
  for candidate in running {
    invariant every it: Int { votes.has(it) == (running.has(it) and not _rest.has(it)) }
    invariant votes.values().sum() == 0 and every _, received in votes { received == 0 }

    votes[candidate] = 0
  }

  for done, ranking in ballots {
    invariant votes.values().sum() + exhausted == done
    invariant every it: Int { votes.has(it) == running.has(it) }
    invariant every it, received in votes {
      received == ballots[..done].count(ballot => top_choice(ballot, running) == it)
    }

    if top_choice(ranking, running) is some(candidate) {
      votes.get_or_insert(candidate, 0) += 1
    } else {
      exhausted += 1
    }
  }

  (votes, exhausted)
}

fn decide(votes: Map<Int, Int>, earlier: [Round]) -> Outcome {
  claim is_fair(result, votes) and settles_ties(result, votes, earlier)

  counted = votes.values().sum()
  if counted <= 0 { return :no_votes }
  for candidate, received in votes {
    if received > counted - received { return :elected(candidate) }
  }

  (loser, reason) = weakest(votes, earlier)
  :dropped(loser, reason)
}

// A tie for last place goes against whoever was behind in the latest round that tells them apart,
// and then against whoever was drawn last.
fn weakest(votes: Map<Int, Int>, earlier: [Round]) -> (Int, Reason) {
  claim votes.get(result.0) is some(fewest) and every _, received in votes { fewest <= received }
  claim loses_every_tie(result.0, votes, earlier)
  claim is_true_reason(result.1, result.0, votes, earlier)

  var tied = with_fewest(votes.keys(), votes)
  if tied is [only] { return (only, :fewest_votes) }
  for index, round in reverse earlier {
    invariant every it in tied {
      votes.get(it) is some(fewest) and every _, received in votes { fewest <= received }
    }

    invariant tied.size != 1 and tied.all_distinct(it => it)
    invariant every it in tied {
      every rival: Int {
        tied.has(rival) == is_level(rival, it, votes, earlier, index)
      }
    }

    invariant every it in tied { is_never_ahead(it, votes, earlier, index) }

    tied = with_fewest(tied, round.votes)
    if tied is [only] { return (only, :earlier_round(index + 1)) }
  }

  prove if tied.size > 1 {
    tied[0] != tied[1] and tied.has(tied[0]) and tied.has(tied[1])
  }

  (tied.max() else panic("a round with votes has a candidate"), :lot)
}

fn with_fewest(candidates: [Int], votes: Map<Int, Int>) -> List<Int> {
  fewest = candidates.map(candidate => votes.get(candidate) else 0).min()
  candidates.filter(candidate => fewest == (votes.get(candidate) else 0))
}

// ## What the claims mean

// These are the rounds of these ballots, for whoever is running in the first.
pub spec fn is_runoff(rounds: [Round], ballots: [Ranking]) -> Bool {
  rounds.size > 0
    and rounds[rounds.size - 1].outcome is not :dropped(_, _)
    and (every round in rounds { round.votes.values().sum() + round.exhausted == ballots.size })
    and (every round in rounds { has_true_figures(round.votes, ballots) })
    and (every round in rounds { is_fair(round.outcome, round.votes) })
    and (every i, round in rounds { settles_ties(round.outcome, round.votes, rounds[..i]) })
    and every i in 1..rounds.size { follows(rounds[i - 1], rounds[i].votes) }
}

// Each candidate has just the ballots that rank them above everyone else who is running.
spec fn has_true_figures(votes: Map<Int, Int>, ballots: [Ranking]) -> Bool {
  every candidate, received in votes {
    received == ballots.count(ranking => ranking.first_where(it => votes.has(it)) == candidate)
  }
}

// It takes more than half of the counted ballots to win. Only if nobody has that is a candidate
// dropped, and then it's one with the fewest votes.
spec fn is_fair(outcome: Outcome, votes: Map<Int, Int>) -> Bool {
  counted = votes.values().sum()
  match outcome {
    :elected(candidate) => votes.get(candidate) is some(most) and most * 2 > counted
    :dropped(candidate, _) => counted > 0
      and votes.get(candidate) is some(fewest)
      and every _, received in votes { fewest <= received and received * 2 <= counted }
    :no_votes => counted <= 0
  }
}

// Whoever is dropped is the one whom the tie-break picks, and the reason that's given is true.
spec fn settles_ties(outcome: Outcome, votes: Map<Int, Int>, earlier: [Round]) -> Bool {
  if outcome is :dropped(loser, reason) {
    loses_every_tie(loser, votes, earlier) and is_true_reason(reason, loser, votes, earlier)
  }
}

// Against each rival who is tied with them, the loser was behind in the latest round in which the
// two differed. If they never did, the loser was drawn later.
spec fn loses_every_tie(loser: Int, votes: Map<Int, Int>, earlier: [Round]) -> Bool {
  is_never_ahead(loser, votes, earlier, 0) and every rival, _ in votes {
    if is_level(rival, loser, votes, earlier, 0) { rival <= loser }
  }
}

// Going back as far as `earlier[since]`, the loser isn't ahead where a tie with a rival first ends.
spec fn is_never_ahead(loser: Int, votes: Map<Int, Int>, earlier: [Round], since: Size) -> Bool {
  every rival, _ in votes {
    every i in since..earlier.size {
      if is_level(rival, loser, votes, earlier, i + 1) {
        earlier[i].votes_of(loser) <= earlier[i].votes_of(rival)
      }
    }
  }
}

// The reason names the step that told the loser apart from the last of their rivals.
spec fn is_true_reason(reason: Reason, loser: Int, votes: Map<Int, Int>, earlier: [Round]) -> Bool {
  match reason {
    :fewest_votes => not is_tied(loser, votes, earlier, earlier.size)
    :earlier_round(number) => 1 <= number <= earlier.size
      and is_tied(loser, votes, earlier, number)
      and not is_tied(loser, votes, earlier, number - 1)
    :lot => is_tied(loser, votes, earlier, 0)
  }
}

spec fn is_tied(loser: Int, votes: Map<Int, Int>, earlier: [Round], since: Size) -> Bool {
  any rival, _ in votes {
    rival != loser and is_level(rival, loser, votes, earlier, since)
  }
}

// The two have the same votes now, and have had in every round from `earlier[since]` on.
spec fn is_level(a: Int, b: Int, votes: Map<Int, Int>, earlier: [Round], since: Size) -> Bool {
  votes.get(a) == votes.get(b)
    and every i in since..earlier.size { earlier[i].votes_of(a) == earlier[i].votes_of(b) }
}

spec fn Round.votes_of(self, candidate: Int) -> Int { @votes.get(candidate) else 0 }

// A round has the candidates of the one before it, apart from the one who was dropped.
spec fn follows(previous: Round, votes: Map<Int, Int>) -> Bool {
  previous.outcome is :dropped(loser, _) and every candidate: Int {
    votes.has(candidate) == (previous.votes.has(candidate) and candidate != loser)
  }
}

pub spec fn is_ranked(candidate: Int, ballots: [Ranking]) -> Bool {
  any ranking in ballots { ranking.has(candidate) }
}

// The claims leave the count no choice: just one candidate can be dropped, for just one reason.
pub proof fn drop_is_settled(votes: Map<Int, Int>, earlier: [Round], one: Outcome, other: Outcome) {
  require one is :dropped(_, _), is_fair(one, votes), settles_ties(one, votes, earlier)
  require other is :dropped(_, _), is_fair(other, votes), settles_ties(other, votes, earlier)
  claim one == other

  if one is :dropped(a, _) and other is :dropped(b, _) {
    prove every since in 0..=earlier.size { is_level(a, b, votes, earlier, since) }
  }
}

// Whoever is dropped had at most half of the votes, so somebody else had the rest.
proof fn leaves_a_choice(ballots: [Ranking], votes: Map<Int, Int>, outcome: Outcome) {
  require has_true_figures(votes, ballots), is_fair(outcome, votes)
  claim match outcome {
    :elected(candidate) => is_ranked(candidate, ballots)
    :dropped(loser, _) => any other, _ in votes { other != loser and is_ranked(other, ballots) }
    :no_votes => every candidate, _ in votes { not is_ranked(candidate, ballots) }
  }
}
