// The first screen, which lists the elections.
import icons { Icon }
import ../../src/account
import ../../src/elections { Overview }
import ./council_overview { SeatList }
import ./details_form { NewElectionDialog }
import ./election_header { PhaseBadge, terms }
import ./layout { Shell }
import ./poll { PollFacts }

view Home() at "/" in Shell {
  live elections = await Server.elections.list()
  live me = await Server.account.me()
  var is_adding = false

  <title>"Elections"</title>
  <header>
    <h1>"Elections"</h1>
    if @me.may_manage {
      <button on.click={@is_adding = true}><Icon name={icons.plus}/>"New election"</button>
    }
  </header>
  if not @me.may_vote {
    <p class="alert">
      "You're an observer, so you can read every count. To vote, ask the secretary to make you a member."
    </p>
  }
  if @elections.is_empty() {
    <p class="empty">
      if @me.may_manage {
        "There are no elections yet. Start one, list its candidates, and then open the vote."
      } else {
        "There are no elections yet. One will appear here when the secretary opens the vote."
      }
    </p>
  }
  for election in @elections {
    <ElectionCard election={election} may_vote={@me.may_vote}/>
  }
  if @is_adding { <NewElectionDialog on.close={@is_adding = false}/> }
}

view ElectionCard(election: Overview, may_vote: Bool) {
  <article class="card stack election">
    <div class="row">
      <hgroup>
        <div class="row">
          <h2><a href="/elections/{election.id}">{election.title}</a></h2>
          <PhaseBadge phase={election.phase}/>
        </div>
        <p>{terms(election.council)}</p>
      </hgroup>
      <div class="row end"><NextStep election={election} may_vote={may_vote}/></div>
    </div>
    match election.phase {
      :draft => {}
      :open | :uncounted => <PollFacts election={election}/>
      :counted => <SeatList council={election.council}/>
    }
  </article>
}

view NextStep(election: Overview, may_vote: Bool) {
  live address: Href = "/elections/{election.id}"

  match election.phase {
    :draft => <a class="button" href={@address}>"Continue"</a>
    :open if election.has_voted => {
      <span class="status success">"You've voted"</span>
      if may_vote { <a class="button" href={@address}>"Review your ballot"</a> }
    }
    :open if may_vote => <a class="button primary" href={@address}>"Vote now"</a>
    :open | :uncounted => <a class="button" href="{@address}/candidates">"See the candidates"</a>
    :counted => <a class="button" href="{@address}/rounds">"Read the rounds"</a>
  }
}
