// Every count and recount, round by round.
import icons { Icon }
import widgets/tabs
import ../../share/council { Council, Count }
import ../../share/events { Event, Fact }
import ../../share/runoff { Ranking }
import ../../src/ballots
import ../../src/elections { Overview }
import ../../src/record { Entry }
import ./election_header { ElectionHeader }
import ./explain
import ./layout { Shell }
import ./round_chart { RoundChart }
import ./round_table { RoundTable }

// This starts off, since someone else may be looking at the screen.
var is_following = false

// `count` numbers the election's counts from 1.
view RoundsScreen(id: Text, count: Int = 1) at "/elections/{id}/rounds" in Shell {
  live election = await Server.elections.one(id)
  live entries = await Server.record.entries(id)
  live my_ranking = await Server.ballots.mine(id)
  live counts = @entries.flat_map(entry => copy entry.counts)

  <ElectionHeader election={@election}/>
  if @counts.is_empty() {
    <p class="empty">"Nothing is counted until voting has closed."</p>
  } else {
    <div class="counts">
      <CountList election={@election} entries={@entries} selected={count}/>
      if 1 <= count <= @counts.size {
        <CountDetail
          key={count}
          election={@election}
          count={@counts[count - 1]}
          my_ranking={@my_ranking}
        />
      } else {
        <p class="empty">"There's no such count. Choose one from the list."</p>
      }
    </div>
  }
}

view CountList(election: Overview, entries: List<Entry>, selected: Int) {
  <nav class="count-list" aria-label="Counts">
    for entry in entries if not entry.counts.is_empty() key entry.first_count {
      <h3 class="eyebrow">{occasion(election.council, entry.event)}</h3>
      for i, count in entry.counts key i {
        number = entry.first_count + i
        <a
          href="/elections/{election.id}/rounds?count={number}"
          aria-current={if number == selected { "true" }}
        >
          <small>"Seat {count.seat}"</small>
          <span>
            if count.winner() is some(winner) {
              {explain.name_of(election.council, winner)}
            } else {
              "Empty"
            }
          </span>
        </a>
      }
    }
  </nav>
}

fn occasion(council: Council, event: Event) -> Text {
  match event {
    :closed => "First count"
    :renamed(rename) => "After {rename.from.name} was renamed {rename.to.name}"
    _ if event.is_step_of_several() => "After {event.facts().size} changes"
    // If a member made room, their resignation is the first fact.
    :resigned(..) | :changed_employer(..) | :made_room(..) | :changed_together(_) =>
      "After {in_brief(council, event.facts()[0])}"
    :opened(_) | :moved_deadline(_) | :withdrew(_) | :gained_vote | :lost_vote =>
      panic("no count follows such an event")
  }
}

fn in_brief(council: Council, fact: Fact) -> Text {
  match fact {
    :resigned(number, _) => "{explain.name_of(council, number)} resigned"
    :changed_employer(number, _, _) => "{explain.name_of(council, number)} changed employer"
    :changed_owner(change) => "{change.employer.name} changed owner"
  }
}

view CountDetail(election: Overview, count: Count, my_ranking: Ranking) {
  live council = election.council
  var index: Size = 0

  <div class="stack count">
    <section class="card stack">
      <h2>{explain.headline(@council, count)}</h2>
      <Skipped council={@council} count={count}/>
      <tabs.Tabs
        id="rounds"
        aria-label="Round"
        items={List.filled_by(count.rounds.size, it => it)}
        selected={@index}
        on.select={@index = value}
      >
        view label(it) { "Round {it + 1}" }
      </tabs.Tabs>
      <tabs.Panel id="rounds" class="stack">
        round = count.rounds[@index]
        <RoundChart
          council={@council}
          count={count}
          index={@index}
          ballots_cast={election.ballots_cast}
        />
        <div class="story">
          if @index > 0 {
            <p>{explain.transfer(@council, count.rounds[@index - 1], round)}</p>
          }
          <p><strong>{explain.outcome(@council, round, count.rounds[..@index])}</strong></p>
          if @is_following and not my_ranking.is_empty() {
            <p class="primary">{explain.own_ballot(@council, round, my_ranking)}</p>
            <p class="muted">{explain.own_ranking(@council, my_ranking)}</p>
          }
        </div>
      </tabs.Panel>
      <div class="row">
        if not my_ranking.is_empty() {
          <label>
            <input type="checkbox" role="switch" checked={edit @is_following}/> "Follow my ballot"
          </label>
        }
        <button class="end" disabled={@index + 1 == count.rounds.size} on.click={@index += 1}>
          "Next round" <Icon name={icons.arrow_right}/>
        </button>
      </div>
    </section>
    <RoundTable council={@council} count={count}/>
  </div>
}

view Skipped(council: Council, count: Count) {
  if count.skipped.size > 0 {
    <div class="row tight skipped">
      <span class="muted">"Skipped"</span>
      for number, reason in count.skipped {
        <span class="badge" class.warning={reason is :at_cap(_) | :group_at_cap(_)}>
          "{explain.name_of(council, number)}: {explain.skip(reason)}"
        </span>
      }
    </div>
  }
}
