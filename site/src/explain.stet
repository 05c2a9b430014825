// Puts a count into words.
import locale
import ../../share/council { Council, Count, Skip }
import ../../share/runoff { Ranking, Reason, Round }
import ./ordinals { ordinal }

pub fn name_of(council: Council, number: Int) -> Text { copy council.candidates[number].name }

pub fn headline(council: Council, count: Count) -> Text {
  winner = count.winner() else return "Seat {count.seat} stays empty"
  "{name_of(council, winner)} wins seat {count.seat}"
}

pub fn skip(reason: Skip) -> Text {
  match reason {
    :has_seat => "already seated"
    :resigned => "resigned"
    :withdrawn => "withdrawn"
    :at_cap(employer) => "{employer} is at the cap"
    :group_at_cap(group) => "the {group} group is at the cap"
  }
}

pub fn outcome(council: Council, round: Round, earlier: [Round]) -> Text {
  match round.outcome {
    :elected(winner) => {
      counted = round.counted().with_noun("counted ballot", "counted ballots")
      "{name_of(council, winner)} wins, with {votes_for(round, winner)} of {counted}."
    }
    :dropped(loser, reason) =>
      "Nobody has a majority. {drop(council, round, earlier, loser, reason)}"
    :no_votes if round.votes.is_empty() => "No candidate can take this seat, so it stays empty."
    :no_votes => "No ballot ranks anyone who can take this seat, so it stays empty."
  }
}

fn drop(council: Council, round: Round, earlier: [Round], loser: Int, reason: Reason) -> Text {
  name = name_of(council, loser)
  tie = narrowing(council, round, earlier, loser)
  match reason {
    :fewest_votes => "{name} has the fewest votes, and is dropped."
    :earlier_round(number) =>
      "{tie} Going back to round {number}, {name} was behind, and is dropped."
    :lot => "{tie} No earlier round settles it, so {name} is dropped by the lot."
  }
}

// Who is tied with the loser, and each earlier round that cleared some of them but left a tie.
fn narrowing(council: Council, round: Round, earlier: [Round], loser: Int) -> Text {
  var tied = level_with(loser, round.votes.keys(), round)
  var text = "{names_of(council, tied)} are tied for last."
  for index, past in reverse earlier {
    behind = level_with(loser, tied, past)
    if 1 < behind.size < tied.size {
      text.add(" Going back to round {index + 1}, {names_of(council, behind)} were behind.")
    }

    tied = behind
  }

  text
}

fn level_with(loser: Int, candidates: [Int], round: Round) -> List<Int> {
  candidates.filter(number => votes_for(round, number) == votes_for(round, loser))
}

fn names_of(council: Council, numbers: [Int]) -> Text {
  locale.list(numbers.map(number => name_of(council, number)))
}

// Where the ballots of whoever was dropped in `previous` have gone.
pub fn transfer(council: Council, previous: Round, round: Round) -> Text {
  :dropped(loser, _) = previous.outcome else panic("only a drop leads to another round")
  if votes_for(previous, loser) == 0 {
    return "{name_of(council, loser)} had no ballots to pass on."
  }

  var parts = List<Text>()
  for number, votes in round.votes {
    gained = votes - votes_for(previous, number)
    if gained > 0 { parts.push("{gained} to {name_of(council, number)}") }
  }

  spent = round.exhausted - previous.exhausted
  if spent > 0 { parts.push("{spent} with no choices left") }
  "{name_of(council, loser)}'s ballots were passed on: {locale.list(parts)}."
}

pub fn own_ranking(council: Council, ranking: Ranking) -> Text {
  "You ranked {ranking.map(number => name_of(council, number)).join(", then ")}."
}

pub fn own_ballot(council: Council, round: Round, ranking: Ranking) -> Text {
  choice = runoff.top_choice(ranking, Set.of(round.votes.keys()))
    else return "In this round, your ballot has no choices left."
  place = ranking.find(choice) else panic("it came from the ranking")
  "In this round, your ballot counts for {name_of(council, choice)}, your {ordinal(place + 1)} choice."
}

pub fn votes_for(round: Round, number: Int) -> Int {
  round.votes.get(number) else panic("that candidate isn't in this round")
}
