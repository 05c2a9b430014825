import messages
import ../../share/council { council_of }
import ../../share/runoff { ballots_of }

with Intl = messages.English {}

const names: [Str] = ["A", "B", "C", "D", "E", "F"]

// What the page says of each round.
fn story(rounds: [Round]) -> List<Text> {
  var council = council_of(1, 1, names.map(_ => ""))
  for number, name in names { council.candidates[number].name = name }
  List.filled_by(rounds.size, index => outcome(council, rounds[index], rounds[..index]))
}

test "a tie that an earlier round narrows, and the lot settles, is told in both steps" {
  // D is further down the lot than C, but was ahead in the first round.
  piles: List<(Int, Ranking)> = [(6, [0]), (3, [1]), (3, [2]), (4, [3]), (1, [4, 1]), (1, [4, 2])]
  expect story(runoff.run(ballots_of(piles), [0, 1, 2, 3, 4]))[1]
    == "Nobody has a majority. B, C, and D are tied for last. Going back to round 1, B and C were behind. No earlier round settles it, so C is dropped by the lot."
}

fn named_in(sentence: Str) -> List<Int> {
  sentence.replace(",", "")
    .split(' ')
    .list()
    .filter_map(word => names.find(word).map(it => Int(it)))
}

fn trailing(candidates: [Int], round: Round) -> List<Int> {
  candidates.filter(it => candidates.all(other => votes_for(round, it) <= votes_for(round, other)))
}

type Loan = Int where 0 <= it <= 1

// A, B, C and D have five ballots each, but some rank E or F first. So the four end up tied, after
// rounds in which any of them may have differed.
test "a reader who checks each sentence about a drop finds it true, and no step missing" (
  to_e: [Loan; 4],
  to_f: [Loan; 4],
) {
  ballots = [0, 1, 2, 3].flat_map(it => {
    ballots_of([(to_e[it], [4, it]), (to_f[it], [5, it]), (5 - to_e[it] - to_f[it], [it])])
  })

  rounds = runoff.run(ballots, [0, 1, 2, 3, 4, 5])
  for index, text in story(rounds) {
    :dropped(loser, _) = rounds[index].outcome else continue
    var sentences = text.split_text(". ").list().map(it => Text(it))[1..].reversed()
    var left = trailing(rounds[index].votes.keys(), rounds[index])
    expect named_in(sentences.pop() else "") == left

    for number in reverse 1..=index {
      behind = trailing(left, rounds[number - 1])
      if behind == left { continue }
      sentence = sentences.pop() else ""
      expect sentence.starts_with("Going back to round {number},") and named_in(sentence) == behind
      left = behind
    }

    expect left.max() == loser
    lot = "No earlier round settles it, so {names[loser]} is dropped by the lot."
    expect sentences == if left.size > 1 { [lot] } else { [] }
  }
}
