// The secretaries' list of accounts, where they decide who has a vote. For anyone else the query is
// refused, and they get the error page.
import calls
import icons { Icon }
import extra/data_table { DataTable }
import widgets/dialog
import widgets/menus
import widgets/toasts
import ../../src/people { Person }
import ../../src/roles { Role }
import ./layout { Field, FormButtons, Shell }

pub table duties(role: Role) -> Str {
  :observer  => "An observer reads the results, and has no vote."
  :member    => "A member has one ballot in each election."
  :secretary => "A secretary votes, runs the elections and decides who is a member."
  :admin     => "An admin is a secretary who can also appoint or remove secretaries and admins."
}

view PeopleScreen() at "/people" in Shell {
  live everyone = await Server.people.list()
  live roles = await Server.people.roles_to_give()
  live columns = [
    data_table.column("name", "Name"),
    data_table.column("email", "Email"),
    data_table.column("role", "Role", filter: true),
    data_table.actions_column("Actions", width: 170),
  ]
  live table = data_table.table(@everyone, person => person.id, @columns, default_sort: "name")
  var is_inviting = false

  <title>"People"</title>
  <header>
    <hgroup>
      <h1>"People"</h1>
      <p>{head_count(@everyone)}</p>
    </hgroup>
    <button class="primary" on.click={@is_inviting = true}>
      <Icon name={icons.user_plus}/>"Invite someone"
    </button>
  </header>
  <DataTable table={@table} label="People">
    view cell(person, field) {
      match field {
        "role" => <RoleBadges person={person}/>
        "actions" => if person.may_change { <PersonActions person={person} roles={@roles}/> }
        else => "{@table.cell_text(person, field)}"
      }
    }
  </DataTable>
  if @is_inviting {
    <InviteDialog everyone={@everyone} roles={@roles} on.close={@is_inviting = false}/>
  }
}

fn head_count(everyone: [Person]) -> Text {
  enabled = everyone.filter(person => not person.is_disabled)
  members = enabled.count(person => person.role is not :observer)
  observers = enabled.count(person => person.role is :observer and not person.is_invited)
  voters = "{members.with_noun("person", "people")} can vote."
  if observers == 0 { return voters }
  "{voters} {observers.with_noun("observer", "observers")} can't."
}

view RoleBadges(person: Person) {
  <span class="row tight">
    <span class="badge" class.primary={person.role is not :observer}>{person.role.name}</span>
    if person.is_invited { <span class="badge warning">"invited"</span> }
    if person.is_disabled { <span class="badge danger">"disabled"</span> }
  </span>
}

view PersonActions(person: Person, roles: List<Role>) {
  live decision = calls.deciding_on(person.role)

  <div class="row tight actions">
    if person.role is :observer and not person.is_disabled {
      <button
        class="small"
        aria-label="Give {person.email} a vote"
        on.click={await Server.people.set_role(person.id, @decision.seen, :member)}
      >
        "Give a vote"
      </button>
    }
    <menus.Menu class="ghost icon small" aria-label="Change {person.email}">
      view label() { <Icon name={icons.ellipsis}/> }
      for role in roles if role != person.role key role {
        <menus.MenuItem on.click={Server.people.set_role(person.id, @decision.seen, role)}>
          "Make {role.name}"
        </menus.MenuItem>
      }
      <menus.MenuItem on.click={Server.people.set_disabled(person.id, not person.is_disabled)}>
        if person.is_disabled { "Enable account" } else { "Disable account" }
      </menus.MenuItem>
      if person.is_invited {
        <menus.MenuItem on.click={Server.people.withdraw(person.id)}>
          "Withdraw invitation"
        </menus.MenuItem>
      }
    </menus.Menu>
  </div>
}

view InviteDialog(everyone: List<Person>, roles: List<Role>, on.close) {
  var email = ""
  var role = Role.member
  live invitee =
    copy everyone.first_where(it => it.is_invited and it.email.equals_no_case_ascii(@email.trim()))

  <dialog.Dialog aria-label="Invitation" on.close={on.close()}>
    // allow(unchecked-edit): the only saved value is `shown_role`, which the server checks.
    <form
      on.submit={
        await Server.people.invite(form)
        toasts.show("The invitation is on its way.", kind: :success)
        on.close()
      }
    >
      <h2>"Send an invitation"</h2>
      <Field label="Their name" name="name" required autocomplete="off"/>
      <Field
        label="Their email"
        name="email"
        type="email"
        value={edit @email}
        required
        autocomplete="off"
      />
      if @invitee is some(invitee) {
        <p role="status">"That address is already invited, as {invitee.role.name}."</p>
        <input type="hidden" name="shown_role" value={invitee.role.name}/>
      }
      <label>
        "Their role"
        <select name="role" value={edit @role}>
          for choice in roles key choice { <option value={choice}>{choice.name}</option> }
        </select>
      </label>
      <p class="muted">{duties(@role)}</p>
      <FormButtons submit="Invite" on.cancel={on.close()}/>
    </form>
  </dialog.Dialog>
}
