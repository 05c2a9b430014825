// Each pair is how many ballots there are of one kind, and their ranking.
pub fn ballots_of(piles: [(Int, Ranking)]) -> List<Ranking> {
  piles.flat_map(((size, ranking)) => List.filled(size, copy ranking))
}

fn outcomes(piles: [(Int, Ranking)], candidates: [Int]) -> List<Outcome> {
  run(ballots_of(piles), candidates).map(round => round.outcome)
}

test "the first round's leader can lose once ballots are passed on" {
  rounds = run(ballots_of([(4, [0]), (3, [1]), (2, [2, 1])]), [0, 1, 2])
  expect rounds.map(round => round.votes.values()) == [[4, 3, 2], [4, 5]]
  expect rounds.map(round => round.outcome) == [:dropped(2, :fewest_votes), :elected(1)]
}

test "a majority is of the ballots that still have a choice" {
  rounds = run(ballots_of([(4, [0]), (3, [1]), (2, [2])]), [0, 1, 2])
  expect rounds.map(round => (round.counted(), round.exhausted)) == [(9, 0), (7, 2)]
  expect winner(rounds) == 0
}

test "exactly half isn't a majority" {
  expect outcomes([(3, [0]), (2, [1]), (1, [2, 1])], [0, 1, 2])
    == [:dropped(2, :fewest_votes), :dropped(1, :earlier_round(1)), :elected(0)]
}

test "a tie goes by the latest round in which the candidates differed" {
  // Candidates 1 and 2 have 7 and 6 votes, then 7 and 8, and then 10 each.
  piles: List<(Int, Ranking)> = [
    (12, [0]),
    (7, [1]),
    (6, [2]),
    (2, [3, 2]),
    (3, [4, 1]),
    (2, [4, 2]),
  ]
  expect outcomes(piles, [0, 1, 2, 3, 4])[..3]
    == [:dropped(3, :fewest_votes), :dropped(4, :fewest_votes), :dropped(1, :earlier_round(2))]
}

test "a tie that no round breaks goes against whoever was drawn last" {
  expect outcomes([(1, [0]), (1, [1])], each([0, 1], [1, 0])) == [:dropped(1, :lot), :elected(0)]
}

test "the lot only chooses among those whom the earlier rounds left tied" {
  // Candidates 1, 2 and 3 have 4 votes each in the second round, but 3 was ahead in the first.
  piles: List<(Int, Ranking)> = [(6, [0]), (3, [1]), (3, [2]), (4, [3]), (1, [4, 1]), (1, [4, 2])]
  expect outcomes(piles, [0, 1, 2, 3, 4])[..2] == [:dropped(4, :fewest_votes), :dropped(2, :lot)]
}

test "a ballot passes over anyone who isn't running" {
  expect outcomes([(2, [0, 2]), (1, [1])], [1, 2]) == [:elected(2)]
}

test "nobody wins without a vote, even if they run alone" {
  expect outcomes([], [0]) == [:no_votes]
  expect outcomes([(3, [1])], [0]) == [:no_votes]
  expect run(ballots_of([(3, [1])]), [])
    == [Round { votes: Map(), exhausted: 3, outcome: :no_votes }]
}

// ## A model
// This counts as tellers would, with a pile of paper for each candidate. It shares no code with
// `run`.

// Returns the candidates in the order that they're dropped, and the winner.
pub fn count_by_hand(ballots: [Ranking], candidates: [Int]) -> (List<Int>, Int?) {
  var piles = Map.of(candidates, candidate => (candidate, List<Ranking>()))
  var sizes = Map.of(candidates, candidate => (candidate, List<Int>()))  // newest first
  var in_hand: List<Ranking> = copy ballots, dropped = List<Int>()
  loop {
    for ballot in in_hand {
      left = ballot.filter(candidate => piles.has(candidate))
      if not left.is_empty() { piles.get_or_insert(left[0], []).push(ballot) }
    }

    total = piles.values().sum(pile => pile.size)
    if total == 0 { return (dropped, none) }
    for candidate, pile in piles {
      if pile.size * 2 > total { return (dropped, candidate) }
      sizes.get_or_insert(candidate, []).insert(0, pile.size)
    }

    loser = piles.keys().sorted_by(it => (copy (sizes.get(it) else never), -it))[0]
    in_hand = piles.swap_remove(loser) else never
    dropped.push(loser)
  }
}

pub type Few = Int where 0 <= it <= 5  // With so few candidates, ties are common.

pub fn without_repeats(numbers: [Few]) -> List<Int> {
  var kept = List<Int>()
  for number in numbers {
    if not kept.has(number) { kept.push(number) }
  }

  kept
}

test "the count agrees with one by hand" (papers: List<List<Few>>, absent: List<Few>) {
  ballots = papers.map(paper => without_repeats(paper))
  candidates = [0, 1, 2, 3, 4, 5].filter(number => absent.first() != number)
  rounds = run(ballots, candidates)
  dropped = rounds.filter_map(round => if round.outcome is :dropped(who, _) { who } else { none })
  expect (dropped, winner(rounds)) == count_by_hand(ballots, candidates)
  expect rounds.all(round => round.counted() + round.exhausted == ballots.size)
}
