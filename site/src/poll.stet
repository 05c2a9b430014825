// An election between its opening and its count.
import locale
import ../../src/account { Me }
import ../../src/elections { Overview }
import ./election_header { ElectionHeader }
import ./voting_dialogs { DeadlineDialog }

pub view Poll(election: Overview, me: Me) {
  var is_moving_deadline = false

  <ElectionHeader election={election}>
    if me.may_manage and election.phase is :open {
      <button on.click={@is_moving_deadline = true}>"Change deadline"</button>
    }
  </ElectionHeader>
  <p class="closing">{closing_time(election)}</p>
  if @is_moving_deadline {
    <DeadlineDialog election={election} on.close={@is_moving_deadline = false}/>
  }
}

pub fn closing_time(election: Overview) -> Text {
  deadline = election.deadline else return "Open until the secretary closes it"
  verb = if election.phase is :open { "Closes" } else { "Closed" }
  "{verb} {locale.date_time(deadline)}"
}
