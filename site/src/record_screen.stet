// What the secretaries have done in an election, and who voted in it.
import locale
import ../../share/council { Council }
import ../../share/events { Event, Fact }
import ../../src/elections { Overview }
import ../../src/record { Entry, Name }
import ./election_header { ElectionHeader }
import ./explain { headline, name_of }
import ./layout { Shell }

view RecordScreen(id: Text) at "/elections/{id}/record" in Shell {
  live election = await Server.elections.one(id)
  live entries = await Server.record.entries(id)
  live voters = await Server.record.voters(id)

  <ElectionHeader election={@election}/>
  <div class="with-aside">
    <section class="card stack">
      <hgroup>
        <h2>"Record"</h2>
        <p>"What has happened in this election since voting opened. Nobody can edit it."</p>
      </hgroup>
      <ol class="timeline">
        for i, entry in reverse @entries key i { <EntryItem election={@election} entry={entry}/> }
      </ol>
    </section>
    <Voters names={@voters} ballots_cast={@election.ballots_cast}/>
  </div>
}

view EntryItem(election: Overview, entry: Entry) {
  <li>
    <strong>
      if entry.voter is some(voter) { <Named name={voter}/> " " }
      {describe(election.council, entry.event)}
    </strong>
    if entry.event.is_step_of_several() {
      <ul class="step">
        for i, fact in entry.event.facts() key i {
          <li>{describe_fact(election.council, fact)}</li>
        }
      </ul>
    }
    <small>"{locale.date_time(entry.at)} · recorded by " <Named name={entry.secretary}/></small>
    for i, count in entry.counts key i {
      <a href="/elections/{election.id}/rounds?count={entry.first_count + i}">
        {headline(election.council, count)}
      </a>
    }
  </li>
}

// People choose their names, so each is set apart from the record's own words. Otherwise one could
// end in "(now Admin)", or turn the rest of its line right to left.
view Named(name: Name) {
  <bdi>{name.then}</bdi>
  if name.now is some(now) { " (now " <bdi>{now}</bdi> ")" }
}

fn describe(council: Council, event: Event) -> Text {
  match event {
    :opened(none) => "Voting opened"
    :opened(some(deadline)) => "Voting opened, until {locale.date_time(deadline)}"
    :moved_deadline(none) => "The deadline was removed"
    :moved_deadline(some(deadline)) => "The deadline was moved to {locale.date_time(deadline)}"
    :closed => "Voting closed, and the ballots were counted"
    :withdrew(number) => "{name_of(council, number)} withdrew"
    :gained_vote => "gained a vote"
    :lost_vote => "lost a vote"
    :renamed(rename) => "{rename.from.name} was renamed {rename.to.name}"
    _ if event.is_step_of_several() => "{event.facts().size} changes were recorded together"
    :resigned(..) | :changed_employer(..) | :made_room(..) | :changed_together(_) =>
      event.facts().map(fact => describe_fact(council, fact)).join(", and ")
  }
}

fn describe_fact(council: Council, fact: Fact) -> Text {
  match fact {
    :resigned(number, seat) => "{name_of(council, number)} resigned from seat {seat}"
    :changed_employer(number, from, to) => "{name_of(council, number)}'s employer changed from {from?.name else "none"} to {to?.name else "none"}"
    :changed_owner(it) => "{it.employer.name}'s owner changed from {it.from?.name else "none"} to {it.to?.name else "none"}"
  }
}

view Voters(names: List<Text>?, ballots_cast: Int) {
  <section class="card stack" aria-label="Who voted">
    <hgroup>
      <h2>"Who voted"</h2>
      <p>"{ballots_cast.with_noun("ballot", "ballots")} cast"</p>
    </hgroup>
    if names is some(listed) {
      <ul class="voters">
        for i, name in alphabetical(listed) key i { <li>{name}</li> }
      </ul>
    } else {
      <p class="muted">"Members can see the names once the ballots have been counted."</p>
    }
  </section>
}

fn alphabetical(names: [Text]) -> List<Text> {
  var sorted: List<Text> = copy names
  locale.sort_by(edit sorted, name => copy name)
  sorted
}
