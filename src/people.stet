// What secretaries and admins do to other people's accounts. Each can change those of a lower rank,
// and admins can also demote or disable each other. Nobody can change their own, so an admin is
// always left.
//
// Nothing here sets a password or an address, since whoever can do that can sign in as anyone, and
// read what's private to them. People choose their own passwords, by a link that's mailed to them.
import calls { Seen }
import fields
import server/backend { After, Staff, Tx }
import server/members
import server/password_reset
import ./access
import ./account
import ./account { UserName }
import ./account_mail
import ./names
import ./roles
import ./roles { Role }
import ./roll
import ./state { database, State }

// If the role went to whoever joined first, a stranger could take over a new server. If no admin
// can sign in, a new ADMIN_EMAIL adds another, who can then disable the old ones.
pub fn add_first_admin() {
  members.add_admin_from_env_with(
    "ADMIN_EMAIL",
    "ADMIN_PASSWORD",
    database,
    Role.admin.rank(),
    (draft, admin) => names.give(edit draft.state, admin.id, names.for_new_admin(draft.state)),
  )
}

pub data Person {
  key id: Text,
  name: Text,
  email: Text,
  role: Role,
  is_invited: Bool,
  is_disabled: Bool,
  may_change: Bool,
}

pub Person is fields.Fields

export query roles_to_give(staff: Staff) -> List<Role> { access.roles_to_give(staff.role) }

export query list(staff: Staff) -> List<Person> {
  database.members().list().items.map(member => Person {
    id: member.id,
    name: account.name_of(database.state(), member.id),
    email: member.name,
    role: roles.with_rank(member.role),
    is_invited: member.invited,
    is_disabled: member.disabled,
    may_change: member.role < staff.role
      or (member.role == staff.role and staff.role >= Role.admin.rank() and member.id != staff.id),
  })
}

// Adds a member, and mails them a link. Until they've used it, inviting them again sends a new one.
// Checking the mail settings needs a port, which a transaction can't use. So this returns `After`,
// and Invitation's `save` is the transaction. `shown_role` is the role that the page showed for
// the address, if it showed one.
export mutation invite(
  _: Staff,
  name: UserName,
  email: Text,
  role: Role,
  shown_role: Role? = none,
) -> After<Invitation, ()> {
  account_mail.check_can_send()
  After(Invitation { name, email, role, shown_role })
}

data Invitation { name: UserName, email: Text, role: Role, shown_role: Role? }

Invitation is backend.Change {
  fn save(self, staff: Staff, edit db: State, edit tx: Tx) {
    access.check_may_give(staff.role, @role)
    member = password_reset.invite(edit tx, @email, members.as_staff(staff), database)
    is_invited_again = db.names.has(member.id)
    if is_invited_again and member.role != @role.rank() {
      check_role_shown(db, member, @shown_role)
    }

    names.give(edit db, member.id, @name)
    roll.change_account(staff, edit db, edit tx, member.id, :set_role(@role))
  }
}

// Removes someone who hasn't accepted, which ends their link and frees their address.
export mutation withdraw(staff: Staff, edit db: State, edit tx: Tx, id: Text) {
  roll.change_account(staff, edit db, edit tx, id, :withdraw_invitation)
  db.names.remove(id)
}

export mutation set_role(
  staff: Staff,
  edit db: State,
  edit tx: Tx,
  id: Text,
  seen: Seen<Role>,
  role: Role,
) {
  claim if succeeds {
    (old tx).members.get(id) is some(was) and roles.with_rank(was.role) == seen.value
  }

  access.check_may_give(staff.role, role)
  member = tx.members.get(id) else fail calls.not_found("There's no such account.")
  check_role_shown(db, member, seen.value)
  roll.change_account(staff, edit db, edit tx, id, :set_role(role))
}

// Otherwise a page that's out of date could undo someone else's change.
fn check_role_shown(db: State, member: members.Member, shown: Role?) {
  role = roles.with_rank(member.role)
  if shown != role {
    name = account.name_of(db, member.id)
    fail calls.invalid("{name}'s role has changed to {role.name}, so nothing was saved.")
  }
}

// For someone who has left. They're signed out and can't sign in, and their rows stay.
export mutation set_disabled(
  staff: Staff,
  edit db: State,
  edit tx: Tx,
  id: Text,
  is_disabled: Bool,
) {
  roll.change_account(staff, edit db, edit tx, id, if is_disabled { :disable } else { :enable })
}
