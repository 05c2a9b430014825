// Which employers belong to which, and how a secretary changes that.
import calls
import icons { Icon }
import widgets/dialog
import ../../share/council { Council }
import ../../share/groups { Link }
import ../../share/nominee { EmployerName }
import ../../src/elections { Overview }
import ../../src/owners
import ./candidate_form { EmployerField }
import ./employers
import ./layout { FormButtons }
import ./step_dialog { StepDialog }

// `buttons` draws whatever goes at the end of a link's row, and the children go under the list.
view OwnersCard(links: List<Link>, buttons: view(Link), children: view()) {
  <section class="card stack" aria-label="Owners">
    <hgroup>
      <h2>"Owners"</h2>
      <p>"Employers with the same top owner, and that owner, share one cap."</p>
    </hgroup>
    if links.is_empty() { <p class="empty">"No employer belongs to another."</p> }
    <LinkList links={links}>
      view buttons(link) { buttons(link) }
    </LinkList>
    children()
  </section>
}

pub view LinkList(links: List<Link>, buttons: view(Link)) {
  <ul class="list links" tabindex="-1">
    for link in links key link.employer.match_key {
      <li>
        <div><b>{link.employer.name}</b> " belongs to " <b>{link.owner.name}</b></div>
        buttons(link)
      </li>
    }
  </ul>
}

view ChangeButton(link: Link, ...button) {
  <button class="ghost icon" aria-label="Change the owner of {link.employer.name}" ...>
    <Icon name={icons.pencil}/>
  </button>
}

// Once voting has opened, a change to a link goes on the record.
pub view RecordedOwners(election: Overview, may_record: Bool) {
  var edited: Link? = none

  <OwnersCard links={election.council.links}>
    view buttons(link) {
      if may_record { <ChangeButton link={link} on.click={@edited = link}/> }
    }
    if may_record { <LookAlikes council={election.council}/> }
  </OwnersCard>
  if @edited is not none {
    <StepDialog election={election} link={@edited} on.close={@edited = none}/>
  }
}

pub view DraftOwners(election: Overview) {
  live decision = calls.deciding_on(election.council.links)
  var is_editing = false
  var edited: Link? = none  // It's none while a link is being added.

  <OwnersCard links={election.council.links}>
    view buttons(link) {
      <ChangeButton
        link={link}
        on.click={
          @edited = link
          @is_editing = true
        }
      />
      <button
        class="ghost icon"
        aria-label="Remove the owner of {link.employer.name}"
        on.click={await Server.owners.set(election.id, @decision.seen, link.employer.name, none)}
      >
        <Icon name={icons.trash_2}/>
      </button>
    }
    <LookAlikes council={election.council}/>
    <div>
      <button
        on.click={
          @edited = none
          @is_editing = true
        }
      >
        "Add a link"
      </button>
    </div>
  </OwnersCard>
  if @is_editing {
    <LinkDialog
      council={election.council}
      link={@edited}
      on.save={await Server.owners.set(election.id, @decision.seen, value.employer, value.owner)}
      on.close={@is_editing = false}
    />
  }
}

pub view LookAlikes(council: Council) {
  live pairs = employers.look_alikes(council)

  if not @pairs.is_empty() {
    <div class="alert warning look-alikes">
      <p>"These have similar names, but a cap each. If they're related, link them."</p>
      <ul>
        for i, pair in @pairs key i { <li><b>{pair.0}</b> " and " <b>{pair.1}</b></li> }
      </ul>
    </div>
  }
}

data Typed { employer: EmployerName, owner: EmployerName }

view LinkDialog(council: Council, link: Link?, on.save: Typed, on.close) {
  var employer: Text = link?.employer.name else ""
  var owner: Text = link?.owner.name else ""

  <dialog.Dialog aria-label="Link two employers" on.close={on.close()}>
    // allow(unchecked-edit): `on.save` sends the links that were seen, which the server checks.
    <form
      on.submit={
        await on.save(form)
        on.close()
      }
    >
      <h2>"Link two employers"</h2>
      <EmployerField
        council={council}
        hint="It needn't have a candidate, and nor need its owner."
        name="employer"
        required
        readonly={link is not none}
        text={@employer}
        on.input={if link is none { @employer = value }}
      />
      <EmployerField
        council={council}
        label="Belongs to"
        hint=""
        name="owner"
        required
        text={@owner}
        on.input={@owner = value}
      />
      <FormButtons submit="Save" on.cancel={on.close()}/>
    </form>
  </dialog.Dialog>
}
