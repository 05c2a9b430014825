// The dialogs in which a secretary opens the vote, and moves its deadline.
import editing { Draft }
import widgets/dialog
import ../../share/council { Council }
import ../../src/elections { Overview }
import ../../src/voting
import ./election_header { terms }
import ./layout { Field, FormButtons }
import ./owners_card { LinkList, LookAlikes }

const deadline_hint = "Optional, in your own time zone. No ballot is taken after it."

pub view OpeningDialog(council: Council, on.open: Moment?, on.close) {
  fn open(deadline: Moment?) { await on.open(deadline) }

  <dialog.Dialog aria-label="Open the vote?" on.close={on.close()}>
    <form on.submit={await open(form)}>
      <hgroup><h2>"Open the vote?"</h2> <p>{terms(council)}</p></hgroup>
      <p>
        "From now on, the seats, the cap and the list of candidates can't change. The lot that breaks ties is drawn now, and sets their order on the ballot."
      </p>
      if not council.links.is_empty() {
        <p>"Linked employers share a cap. Any later change of owner goes on the record."</p>
        <LinkList links={council.links}/>
      }
      <LookAlikes council={council}/>
      if council.candidates.size < council.seats {
        <p class="alert warning">
          "There are fewer candidates than seats, so some will stay empty."
        </p>
      }
      <Field label="Deadline" hint={deadline_hint} name="deadline" type="datetime-local"/>
      <FormButtons submit="Open the vote" on.cancel={on.close()}/>
    </form>
  </dialog.Dialog>
}

pub view DeadlineDialog(election: Overview, on.close) {
  var draft = Draft.of(election.deadline)

  <dialog.Dialog aria-label="Change the deadline" on.close={on.close()}>
    <form
      edits={edit @draft}
      key={election.id}
      on.submit={
        await Server.voting.move_deadline(election.id, form)
        on.close()
      }
    >
      <h2>"Change the deadline"</h2>
      <Field label="Deadline" hint={deadline_hint} type="datetime-local" value={edit @draft}/>
      <FormButtons submit="Save" on.cancel={on.close()}/>
    </form>
  </dialog.Dialog>
}
