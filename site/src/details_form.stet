// The dialogs for an election's title, seats and cap.
import editing { Draft }
import router
import widgets/dialog
import ../../src/elections { Details, Overview }
import ./layout { Field, FormButtons }

pub view NewElectionDialog(on.close) {
  var draft = Draft<Details>.blank()

  <dialog.Dialog aria-label="Start an election" on.close={on.close()}>
    <form
      edits={edit @draft}
      key={1}
      on.submit={
        id = await Server.elections.create(form)
        router.push("/elections/{id}")
      }
    >
      <h2>"Start an election"</h2>
      <DetailsFields details={edit @draft}/>
      <FormButtons submit="Create draft" on.cancel={on.close()}/>
    </form>
  </dialog.Dialog>
}

pub view DetailsDialog(election: Overview, on.close) {
  var draft = Draft.of(Details {
    title: election.title,
    seats: election.council.seats,
    cap: election.council.cap,
  })

  <dialog.Dialog aria-label="Election details" on.close={on.close()}>
    <form
      edits={edit @draft}
      key={election.id}
      on.submit={
        await Server.elections.update(election.id, form)
        on.close()
      }
    >
      <h2>"Election details"</h2>
      <DetailsFields details={edit @draft}/>
      <FormButtons submit="Save" on.cancel={on.close()}/>
    </form>
  </dialog.Dialog>
}

view DetailsFields(edit details: Draft<Details>) {
  <Field label="Title" value={edit @details.title} placeholder="Steering Council 2027" required/>
  <Field label="Seats" type="number" value={edit @details.seats} required/>
  <Field
    label="Most seats for one employer"
    hint="Linked employers share this cap. It doesn't apply to independent candidates."
    type="number"
    value={edit @details.cap}
    required
  />
}
