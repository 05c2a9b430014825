// An election between its opening and its count.
import icons { Icon }
import locale
import widgets/dialog
import ../../share/runoff { Ranking }
import ../../src/account { Me }
import ../../src/elections { Overview }
import ../../src/voting
import ./ballot { Ballot, MissedDeadline }
import ./election_header { ElectionHeader }
import ./voting_dialogs { DeadlineDialog }

pub view Poll(election: Overview, me: Me, my_ranking: Ranking) {
  var is_moving_deadline = false

  action close() {
    skip if running

    if await dialog.confirm(
      "Close the vote and count it?",
      warning(election),
      accept: "Close and count",
    ) {
      await Server.voting.close(election.id)
    }
  }

  <ElectionHeader election={election}>
    if me.may_manage and election.phase is :open {
      <button on.click={@is_moving_deadline = true}>"Change deadline"</button>
      <button on.click={close()}>"Close voting"</button>
    } else if me.may_manage {
      <button class="primary" on.click={await Server.voting.close(election.id)}>
        "Count the ballots"
      </button>
    }
  </ElectionHeader>
  <PollFacts election={election}/>
  if election.phase is :uncounted {
    <MissedDeadline election={election} saved={my_ranking}/>
    <p class="empty">
      "Voting has closed. The results will appear here when the secretary starts the count."
    </p>
  } else if me.may_vote {
    <Ballot election={election} saved={my_ranking}/>
  } else {
    <p class="empty">
      "Only members can vote. You can read about the candidates now, and every round once they're counted."
    </p>
  }
  if @is_moving_deadline {
    <DeadlineDialog election={election} on.close={@is_moving_deadline = false}/>
  }
}

fn warning(election: Overview) -> Text {
  var text =
    "The seats will be filled from the {election.ballots_cast.with_noun("ballot", "ballots")} cast."
  if election.deadline is some(deadline) {
    text.add(" Members were told that they have until {locale.date_time(deadline)}.")
  }

  "{text} Voting can't be opened again."
}

pub view PollFacts(election: Overview) {
  <div class="row facts">
    <span><Icon name={icons.clock}/>{closing_time(election)}</span>
    <span>
      <Icon name={icons.inbox}/>"{election.ballots_cast.with_noun("ballot", "ballots")} cast"
    </span>
  </div>
}

fn closing_time(election: Overview) -> Text {
  deadline = election.deadline else return "Open until the secretary closes it"
  verb = if election.phase is :open { "Closes" } else { "Closed" }
  "{verb} {locale.date_time(deadline)}"
}
