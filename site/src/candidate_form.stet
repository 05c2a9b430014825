// The forms for adding a candidate to a draft, and editing one.
import editing { Draft }
import text_search
import widgets/combobox
import widgets/dialog
import ../../share/council { Candidate, Council }
import ../../share/nominee { Nominee }
import ../../src/candidates
import ../../src/elections { Overview }
import ./employers
import ./layout { Field, FormButtons }

pub view NewCandidateForm(election: Overview) {
  var draft = Draft<Nominee>.blank()

  <form
    class="card"
    edits={edit @draft}
    key={election.id}
    on.submit={
      await Server.candidates.add(election.id, form)
      form.reset()
    }
  >
    <h2>"Add a candidate"</h2>
    <NomineeFields nominee={edit @draft} council={election.council}/>
    <footer><button>"Add to the list"</button></footer>
  </form>
}

pub view CandidateDialog(election: Overview, candidate: Candidate, on.close) {
  var draft = Draft.of(Nominee.of(candidate))

  <dialog.Dialog aria-label="Edit a candidate" on.close={on.close()}>
    <form
      edits={edit @draft}
      key={candidate.id}
      on.submit={
        await Server.candidates.update(election.id, candidate.id, form)
        on.close()
      }
    >
      <h2>"Edit a candidate"</h2>
      <NomineeFields nominee={edit @draft} council={election.council}/>
      <FormButtons submit="Save" on.cancel={on.close()}/>
    </form>
  </dialog.Dialog>
}

view NomineeFields(edit nominee: Draft<Nominee>, council: Council) {
  <Field label="Name" value={edit @nominee.name} required autocomplete="off"/>
  <EmployerField
    council={council}
    text={@nominee.employer.text()}
    on.input={editing.enter(edit @nominee.employer, value)}
  />
  <div>
    <label>"Statement" <textarea rows="3" value={edit @nominee.statement}></textarea></label>
    <small class="muted">"Optional. Members read it beside their ballot."</small>
  </div>
}

// This suggests the employers that are already listed, so that one isn't given a second name.
pub view EmployerField(
  council: Council,
  text: Str,
  label: Str = "Employer",
  hint: Str = "Leave this blank for someone who is independent.",
  on.input: Text,
  ...combobox.Combobox,
) {
  live names = employers.listed_in(council).map(employer => copy employer.name)

  <div>
    <label>
      {label}
      <combobox.Combobox
        text={text}
        options={@names.filter(name => name != text and text_search.contains(name, text))}
        no_options=""
        on.input={on.input(value)}
        on.pick={on.input(value)}
        ...
      >
        view row(name) { {name} }
      </combobox.Combobox>
    </label>
    if not hint.is_empty() { <small class="muted">{hint}</small> }
  </div>
}
