// One round of a count, as a bar for each candidate.
import ../../share/council { Council, Count }
import ../../share/runoff { Round }
import ./explain

// Those who lasted longest come first, so each candidate keeps their row from round to round.
pub fn finishing_order(count: Count) -> List<Int> {
  count.rounds[0].votes.keys().sorted_by(number => {
    lasted = count.rounds.count(round => round.votes.has(number))
    (-lasted, -explain.votes_for(count.rounds[lasted - 1], number))
  })
}

// `index` counts the rounds from 0.
pub view RoundChart(council: Council, count: Count, index: Size, ballots_cast: Int) {
  live round = count.rounds[index]
  live previous = count.rounds[max(index, 1) - 1]
  live needed = majority(@round)
  live scale = full_scale(count)

  <ul class="bars" style.--majority="{share(@needed, @scale)}%">
    for number in finishing_order(count) {
      name = explain.name_of(council, number)
      if @round.votes.get(number) is some(votes) {
        is_dropped = @round.outcome is :dropped(loser, _) and loser == number
        <li class.winner={@round.outcome == :elected(number)} class.loser={is_dropped}>
          <Bar
            label={if is_dropped { "{name} (dropped)" } else { name }}
            votes={votes}
            earlier={explain.votes_for(@previous, number)}
            scale={@scale}
          />
        </li>
      } else {
        <li class="out">
          <span>{name}</span>
          <small>"Dropped in round {count.rounds.count(it => it.votes.has(number))}"</small>
        </li>
      }
    }
    <li class="spent">
      <Bar
        label="No choices left"
        votes={@round.exhausted}
        earlier={@previous.exhausted}
        scale={@scale}
      />
    </li>
  </ul>
  <div class="row sums">
    <span class="sum">
      "{@round.counted()} counted + {@round.exhausted} with no choices left = {ballots_cast} cast"
    </span>
    if @round.counted() > 0 { <span class="needed end">"{@needed} needed to win"</span> }
  </div>
}

// What has been gained since the round before is drawn in a lighter color.
view Bar(label: Str, votes: Int, earlier: Int, scale: Int) {
  <span>{label}</span>
  <span class="figure">
    <strong>"{votes}"</strong>
    if votes > earlier { <small>"+{votes - earlier}"</small> }
  </span>
  <span class="track" aria-hidden="true">
    <i class="kept" style.width="{share(earlier, scale)}%"></i>
    <i class="gained" style.width="{share(votes - earlier, scale)}%"></i>
  </span>
}

fn majority(round: Round) -> Int { round.counted() / 2 + 1 }

// A full bar is the largest figure in any round, so that the rounds can be compared.
fn full_scale(count: Count) -> Int {
  figures =
    count.rounds.flat_map(round => round.votes.values() + [round.exhausted, majority(round)])
  figures.max() else panic("a count has a round")
}

fn share(part: Int, whole: Int) -> F64 { 100.0 * F64(part) / F64(whole) }
