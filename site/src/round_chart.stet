// One round of a count, as a bar for each candidate.
import ../../share/council { Council, Count }
import ./explain

// Those who lasted longest come first, so each candidate keeps their row from round to round.
pub fn finishing_order(count: Count) -> List<Int> {
  count.rounds[0].votes.keys().sorted_by(number => {
    lasted = count.rounds.count(round => round.votes.has(number))
    (-lasted, -explain.votes_for(count.rounds[lasted - 1], number))
  })
}

// `index` counts the rounds from 0. A full bar is all of the ballots that were cast.
pub view RoundChart(council: Council, count: Count, index: Size, ballots_cast: Int) {
  live round = count.rounds[index]
  live previous = count.rounds[max(index, 1) - 1]
  live needed = @round.counted() / 2 + 1

  <ul class="bars" style.--majority="{share(@needed, ballots_cast)}%">
    for number in finishing_order(count) {
      name = explain.name_of(council, number)
      if @round.votes.get(number) is some(votes) {
        <li
          class.winner={@round.outcome == :elected(number)}
          class.loser={@round.outcome is :dropped(loser, _) and loser == number}
        >
          <Bar
            label={name}
            votes={votes}
            earlier={explain.votes_for(@previous, number)}
            total={ballots_cast}
          />
        </li>
      } else {
        <li class="out">
          <span>{name}</span>
          <small>"Dropped in round {count.rounds.count(it => it.votes.has(number))}"</small>
        </li>
      }
    }
    <li class="spent">
      <Bar
        label="No choices left"
        votes={@round.exhausted}
        earlier={@previous.exhausted}
        total={ballots_cast}
      />
    </li>
  </ul>
  <p class="row sums">
    <span class="sum">
      "{@round.counted()} counted + {@round.exhausted} with no choices left = {ballots_cast} cast"
    </span>
    if @round.counted() > 0 { <span class="needed end">"{@needed} needed to win"</span> }
  </p>
}

// What has been gained since the round before is drawn in a lighter color.
view Bar(label: Str, votes: Int, earlier: Int, total: Int) {
  <span>{label}</span>
  <span class="track" aria-hidden="true">
    <i class="kept" style.width="{share(earlier, total)}%"></i>
    <i class="gained" style.width="{share(votes - earlier, total)}%"></i>
  </span>
  <span class="figure">
    <strong>"{votes}"</strong>
    if votes > earlier { <small>"+{votes - earlier}"</small> }
  </span>
}

fn share(part: Int, whole: Int) -> F64 {
  if whole == 0 { 0.0 } else { 100.0 * F64(part) / F64(whole) }
}
