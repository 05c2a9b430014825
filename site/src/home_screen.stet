// The first screen, which lists the elections.
import icons { Icon }
import ../../src/account
import ../../src/elections { Overview }
import ./council_overview { SeatList }
import ./details_form { NewElectionDialog }
import ./election_header { PhaseBadge, terms }
import ./layout { Shell }
import ./poll { PollFacts }

view Home() at "/" in Shell {
  live elections = await Server.elections.list()
  live me = await Server.account.me()
  var is_adding = false

  <title>"Elections"</title>
  <header>
    <h1>"Elections"</h1>
    if @me.may_manage {
      <button on.click={@is_adding = true}><Icon name={icons.plus}/>"New election"</button>
    }
  </header>
  if not @me.may_vote {
    <p class="alert">
      "You're an observer, so you can read every count. To vote, ask the secretary to make you a member."
    </p>
  }
  if @elections.is_empty() {
    <p class="empty">
      if @me.may_manage {
        "There are no elections yet. Start one, list its candidates, and then open the vote."
      } else {
        "There are no elections yet. One will appear here when the secretary opens the vote."
      }
    </p>
  }
  for election in @elections {
    <ElectionCard election={election} may_vote={@me.may_vote}/>
  }
  if @is_adding { <NewElectionDialog on.close={@is_adding = false}/> }
}

view ElectionCard(election: Overview, may_vote: Bool) {
  <article class="card stack election">
    <hgroup>
      <div class="row">
        <h2><a href="/elections/{election.id}">{election.title}</a></h2>
        <PhaseBadge phase={election.phase}/>
      </div>
      <p>{terms(election.council)}</p>
    </hgroup>
    if election.phase is :open or election.phase is :uncounted { <PollFacts election={election}/> }
    if election.phase is :counted { <SeatList election={election}/> }
    if election.phase is :open and may_vote {
      <div class="row">
        if election.has_voted {
          <a class="button" href="/elections/{election.id}">"Review your ballot"</a>
          <span class="status success">"You've voted"</span>
        } else {
          <a class="button primary" href="/elections/{election.id}">"Vote now"</a>
        }
      </div>
    }
  </article>
}
