// What a secretary records about a candidate once voting has opened.
import calls
import editing { Draft }
import icons { Icon }
import widgets/dialog
import widgets/menus
import widgets/toasts
import ../../share/council { Candidate, Council }
import ../../share/nominee { EmployerName }
import ../../src/elections { Overview }
import ../../src/vacancies
import ./candidate_form { EmployerField }
import ./layout { FormButtons }
import ./recount_notices { RecountWarning, news }

pub view CandidateActions(election: Overview, candidate: Candidate) {
  live decision = calls.deciding_on(candidate)
  var is_editing = false
  var is_resigning = false

  fn resign(seat: Int, joiner_id: Text?) {
    successors = if joiner_id is some(joiner) {
      await Server.vacancies.make_room(election.id, @decision.seen, joiner)
    } else {
      await Server.vacancies.resign(election.id, @decision.seen)
    }

    toasts.show(news(successors, [seat]))
  }

  action withdraw() {
    skip if running

    question = "Record {candidate.name}'s withdrawal?"
    detail = "They'll be skipped in every count from now on. This can't be undone."
    if await dialog.confirm(question, detail, accept: "Record it", is_destructive: true) {
      await Server.vacancies.withdraw(election.id, @decision.seen)
    }
  }

  if candidate.is_sitting() or candidate.status is :available {
    <menus.Menu class="small" aria-label="Update {candidate.name}">
      view label() { "Update" <Icon name={icons.chevron_down}/> }
      if candidate.is_sitting() {
        <menus.MenuItem on.click={@is_resigning = true}>"Record resignation"</menus.MenuItem>
      } else {
        <menus.MenuItem on.click={withdraw()}>"Record withdrawal"</menus.MenuItem>
      }
      <menus.MenuItem on.click={@is_editing = true}>"Change employer"</menus.MenuItem>
    </menus.Menu>
  }
  if @is_resigning and candidate.status is :sitting(seat) {
    <ResignationDialog
      council={election.council}
      member={candidate}
      seat={seat}
      on.record={await resign(seat, value)}
      on.close={@is_resigning = false}
    />
  }
  if @is_editing {
    <EmployerDialog election={election} candidate={candidate} on.close={@is_editing = false}/>
  }
}

// `on.record` is given the id of the member who is joining this one's employer, if there is one.
view ResignationDialog(council: Council, member: Candidate, seat: Int, on.record: Text?, on.close) {
  var joiner_id = ""

  <dialog.AlertDialog aria-label="Resignation" on.close={on.close()}>
    <form on.submit={await on.record(if @joiner_id.is_empty() { none } else { @joiner_id })}>
      <h2>"Record {member.name}'s resignation?"</h2>
      <p>
        "Seat {seat} will be recounted at once from the original ballots. This can't be undone."
      </p>
      if member.employer is some(employer) and council.is_at_cap(employer) {
        group = council.group_of(employer)
        others =
          council.candidates.filter(it => it.is_sitting() and not council.works_in(group, it))
        if not others.is_empty() {
          <div>
            <label>
              "Is another member joining {employer.name}?"
              <select value={edit @joiner_id}>
                <option value="">"No"</option>
                for other in others { <option value={other.id}>"Yes, {other.name}"</option> }
              </select>
            </label>
            <small class="muted">
              "If so, say it now, or the recount could give their place at {employer.name} to someone else."
            </small>
          </div>
        }
      }
      <footer>
        <button type="button" autofocus on.click={on.close()}>"Cancel"</button>
        <button class="danger">"Record and recount"</button>
      </footer>
    </form>
  </dialog.AlertDialog>
}

view EmployerDialog(election: Overview, candidate: Candidate, on.close) {
  live saved: EmployerName = candidate.employer?.name else ""
  var draft = Draft.of(@saved)

  <dialog.Dialog aria-label="Change of employer" on.close={on.close()}>
    <form
      edits={edit @draft}
      key={candidate.id}
      on.submit={
        await Server.vacancies.change_employer(election.id, candidate.id, form)
        on.close()
      }
    >
      <h2>"Where does {candidate.name} work now?"</h2>
      <EmployerField
        council={election.council}
        text={@draft.text()}
        on.input={editing.enter(edit @draft, value)}
      />
      <p class="muted">"The change goes on the record, and applies to every count from now on."</p>
      <RecountWarning election={election}/>
      <FormButtons submit="Record it" on.cancel={on.close()}/>
    </form>
  </dialog.Dialog>
}
