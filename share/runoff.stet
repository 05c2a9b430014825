// Instant runoff for one seat. A candidate is known by their number, which is their place in the
// lot that was drawn when voting opened.

// The numbers of the candidates on one ballot, first choice first.
pub type Ranking = List<Int>

// Why one candidate was dropped and not another. Rounds are numbered from 1.
pub type Reason = fewest_votes | earlier_round(Int) | lot

pub type Outcome =
  | elected(Int)
  | dropped(candidate: Int, reason: Reason)
  | no_votes  // No ballot ranks anyone who is running, so the seat stays empty.

// `votes` has each candidate who is still running. `exhausted` is the ballots with no choices left.
pub data Round { votes: Map<Int, Int>, exhausted: Int, outcome: Outcome }

pub fn Round.counted(self) -> Int { @votes.values().sum() }

// Whom a ballot counts for, out of the candidates that `votes` has.
pub fn top_choice(ranking: [Int], votes: Map<Int, Int>) -> Int? {
  ranking.first_where(candidate => votes.has(candidate))
}

// Counts the ballots, dropping one candidate in each round, until somebody wins.
pub fn run(ballots: [Ranking], candidates: [Int]) -> List<Round> {
  var running: List<Int> = copy candidates, rounds = List<Round>()
  loop {
    (votes, exhausted) = tally(ballots, running)
    outcome = decide(votes, rounds)
    rounds.push(Round { votes, exhausted, outcome })
    :dropped(loser, _) = outcome else return rounds
    running.retain(candidate => candidate != loser)
  }
}

pub fn winner(rounds: [Round]) -> Int? {
  if rounds.last()?.outcome is some(:elected(candidate)) { candidate } else { none }
}

// Returns each candidate's votes, and how many ballots rank none of them.
fn tally(ballots: [Ranking], running: [Int]) -> (Map<Int, Int>, Int) {
  var votes = Map<Int, Int>(), exhausted = 0
  for candidate in running { votes[candidate] = 0 }
  for ranking in ballots {
    if top_choice(ranking, votes) is some(candidate) {
      votes.get_or_insert(candidate, 0) += 1
    } else {
      exhausted += 1
    }
  }

  (votes, exhausted)
}

fn decide(votes: Map<Int, Int>, earlier: [Round]) -> Outcome {
  counted = votes.values().sum()
  if counted == 0 { return :no_votes }
  for candidate, received in votes {
    if received > counted - received { return :elected(candidate) }
  }

  (loser, reason) = weakest(votes, earlier)
  :dropped(loser, reason)
}

// A tie for last place goes against whoever was behind in the latest round that tells them apart,
// and then against whoever was drawn last.
fn weakest(votes: Map<Int, Int>, earlier: [Round]) -> (Int, Reason) {
  var tied = with_fewest(votes.keys(), votes)
  if tied is [only] { return (only, :fewest_votes) }
  for index, round in reverse earlier {
    tied = with_fewest(tied, round.votes)
    if tied is [only] { return (only, :earlier_round(index + 1)) }
  }

  (tied.max() else panic("a round with votes has a candidate"), :lot)
}

fn with_fewest(candidates: [Int], votes: Map<Int, Int>) -> List<Int> {
  fewest = candidates.map(candidate => votes.get(candidate) else 0).min()
  candidates.filter(candidate => fewest == (votes.get(candidate) else 0))
}
