// An election between its opening and its count.
import icons { Icon }
import locale
import ../../share/runoff { Ranking }
import ../../src/account { Me }
import ../../src/elections { Overview }
import ./ballot { Ballot }
import ./election_header { ElectionHeader }
import ./voting_dialogs { DeadlineDialog }

pub view Poll(election: Overview, me: Me, my_ranking: Ranking) {
  var is_moving_deadline = false

  <ElectionHeader election={election}>
    if me.may_manage and election.phase is :open {
      <button on.click={@is_moving_deadline = true}>"Change deadline"</button>
    }
  </ElectionHeader>
  <PollFacts election={election}/>
  if election.phase is :uncounted {
    <p class="empty">
      "Voting has closed. The results will appear here when the secretary starts the count."
    </p>
  } else if me.may_vote {
    <Ballot election={election} saved={my_ranking}/>
  } else {
    <p class="empty">
      "Only members can vote. You can read about the candidates now, and every round once they're counted."
    </p>
  }
  if @is_moving_deadline {
    <DeadlineDialog election={election} on.close={@is_moving_deadline = false}/>
  }
}

pub view PollFacts(election: Overview) {
  <p class="row facts">
    <span><Icon name={icons.clock}/>{closing_time(election)}</span>
    <span>
      <Icon name={icons.inbox}/>"{election.ballots_cast.with_noun("ballot", "ballots")} cast"
    </span>
  </p>
}

fn closing_time(election: Overview) -> Text {
  deadline = election.deadline else return "Open until the secretary closes it"
  verb = if election.phase is :open { "Closes" } else { "Closed" }
  "{verb} {locale.date_time(deadline)}"
}
