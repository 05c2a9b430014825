import messages
import ../../share/council { council_of }
import ../../share/runoff { ballots_of }

with Intl = messages.English {}

// What the page says of each round, when five independents are running.
fn story(ballots: [Ranking]) -> List<Text> {
  var council = council_of(1, 1, ["", "", "", "", ""])
  for number, name in ["A", "B", "C", "D", "E"] { council.candidates[number].name = name }
  rounds = runoff.run(ballots, [0, 1, 2, 3, 4])
  rounds.map(round => outcome(council, round))
}

test "a tie that an earlier round narrows, and the lot settles, is told in both steps" {
  // D is further down the lot than C, but was ahead in the first round.
  piles: List<(Int, Ranking)> = [(6, [0]), (3, [1]), (3, [2]), (4, [3]), (1, [4, 1]), (1, [4, 2])]
  expect story(ballots_of(piles))[1]
    == "Nobody has a majority. B, C, and D are tied for last. Going back to round 1, B and C were behind. No earlier round settles it, so C is dropped by the lot."
}
