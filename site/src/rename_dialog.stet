// Where a secretary renames an employer.
import calls
import widgets/dialog
import widgets/toasts
import ../../share/council { Employer }
import ../../share/nominee { EmployerName }
import ../../share/spelling
import ../../src/elections { Overview }
import ../../src/renaming
import ./employers
import ./layout { Field, FormButtons }
import ./recount_notices { RecountWarning }

// This is lazy because matching names needs Unicode's tables, which a voter shouldn't wait for.
pub lazy view RenameDialog(election: Overview, employer: Employer, on.close) {
  var typed: Text = employer.name
  live listed = employers.listed_in(election.council)
  live decision = calls.deciding_on(@listed)
  live new_key = spelling.employer_named(@typed)?.match_key
  live namesake = copy @listed.first_where(it => it.match_key == @new_key)

  fn rename(new_name: EmployerName) {
    await Server.renaming.rename(election.id, @decision.seen, employer.name, new_name)
    if election.phase is not :draft { toasts.show("That's on the record.") }
    on.close()
  }

  <dialog.Dialog class="rename-dialog" aria-label="Rename an employer" on.close={on.close()}>
    // allow(unchecked-edit): the server refuses this if the old name has gone.
    <form key={employer.match_key} on.submit={await rename(form)}>
      <hgroup>
        <h2>"Rename {employer.name}"</h2>
        <p>
          "Each of its candidates and links gets the new name, in this election alone."
          if election.phase is not :draft {
            " This goes on the record, where earlier counts and entries keep the old name."
          }
        </p>
      </hgroup>
      <Field label="New name" name="new_name" autocomplete="off" value={edit @typed}/>
      if @namesake is some(other) and other.match_key != employer.match_key {
        <p class="alert warning" role="alert">
          "{employer.name} and {other.name} will become one employer, with one cap."
        </p>
      }
      <RecountWarning election={election}/>
      <FormButtons submit="Rename" on.cancel={on.close()}/>
    </form>
  </dialog.Dialog>
}
