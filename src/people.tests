import calls { Seen }
import tasks
import test_tabs { BrowserTab, css, open_tab }
import server/scenarios { TestClient, anonymous, checkpoint, wait }
import ./account { address_of, joined, mailed_code, signed_in }
import ./main { play }
import ./people
import ./reset
import ./roles { Role }

// Returns someone whom the admin has invited, and their account's id.
pub fn invited(name: Str, role: Role = :member) -> (TestClient, Text) {
  (admin, since) = (signed_in("admin"), checkpoint())
  admin.send(Server.people.invite(name, address_of(name), role))
  anonymous().send(Server.reset.set_password(mailed_code(name, since), "a-password"))
  (signed_in(name), id_of(admin, name))
}

pub fn id_of(staff: TestClient, name: Str) -> Text {
  everyone = staff.send(Server.people.list())
  copy (everyone.first_where(it => it.email == address_of(name)) else panic("not listed")).id
}

test "an admin invites a secretary, demotes them, and disables them" with scenarios, test_tabs {
  play(() => {
    (office, since) = (signed_in("admin").open_tab("/"), checkpoint())
    office.click("People")
    office.click("Invite someone")
    office.type("Their name", "ann")
    office.type("Their email", "ann@example.com")
    office.type("Their role", "secretary")
    office.click("Invite")
    anonymous().send(Server.reset.set_password(mailed_code("ann", since), "a-password"))

    ann = signed_in("ann")
    expect ann.send(Server.people.list()).size == 2
    office.click("Change ann@example.com")
    office.click("Make member")
    expect ann.send(Server.people.list()) fails e and e.kind is :forbidden
    office.click("Change ann@example.com")
    office.click("Disable account")
    expect ann.send(Server.people.list()) fails e and e.kind is :signed_out
  })
}

test "someone who joins has no vote until a secretary gives them one" with scenarios, test_tabs {
  play(() => {
    (office, ann) = (invited("sam", :secretary).0.open_tab("/people"), joined("ann"))
    expect not ann.send(Server.account.me()).may_vote
    expect ann.send(
      Server.people.set_role(id_of(signed_in("admin"), "ann"), Seen.of(:observer), :member)
    ) fails e and e.kind is :forbidden

    // An invitee counts, as on the record, unless they're an observer or are disabled.
    admin = signed_in("admin")
    admin.send(Server.people.invite("bo", "bo@example.com", :member))
    admin.send(Server.people.invite("cy", "cy@example.com", :observer))
    admin.send(Server.people.invite("di", "di@example.com", :member))
    admin.send(Server.people.set_disabled(id_of(admin, "di"), true))
    office.reload()
    expect office.is_visible("3 people can vote. 1 observer can't.")
    office.click("Give ann@example.com a vote")
    expect ann.send(Server.account.me()).may_vote
    expect office.is_visible("4 people can vote.")
  })
}

test "a secretary can't appoint another, or change their equals or an admin" with scenarios {
  play(() => {
    ((ann, _), _) = (invited("ann", :secretary), invited("bo", :secretary))
    for person in ann.send(Server.people.list()) {
      expect ann.send(Server.people.set_disabled(person.id, true)) fails e and e.kind is :forbidden
      expect ann.send(Server.people.set_role(person.id, Seen.of(person.role), :member)) fails e
        and e.kind is :forbidden
    }

    (_, cy_id) = invited("cy")
    for role in [Role.secretary, Role.admin] {
      inviting = Server.people.invite("di", "di@example.com", role)
      expect ann.send(inviting) fails e and e.kind is :forbidden
      expect ann.send(Server.people.set_role(cy_id, Seen.of(:member), role)) fails e
        and e.kind is :forbidden
    }
  })
}

test "an admin can disable another, even the first, but not themselves" with scenarios {
  play(() => {
    ((ann, ann_id), first) = (invited("ann", :admin), signed_in("admin"))
    ann.send(Server.people.set_disabled(id_of(ann, "admin"), true))
    expect first.send(Server.people.list()) fails e and e.kind is :signed_out
    expect ann.send(Server.people.set_disabled(ann_id, true)) fails e and e.kind is :forbidden
  })
}

// ## A page that's out of date

fn role_of(user: TestClient) -> Role { user.send(Server.account.me()).role }

test "a late \"Give a vote\" doesn't undo a promotion" with scenarios, test_tabs {
  play(() => {
    ((ivy, _), (ann, _)) = (invited("Ivy", :observer), invited("ann", :admin))
    (first, second) = (signed_in("admin").open_tab("/people"), ann.open_tab("/people"))
    second.set_network(:offline)
    first.click("Change ivy@example.com")
    first.click("Make secretary")
    second.click("Give ivy@example.com a vote")
    second.set_network(:ok)
    wait(3s)
    expect role_of(ivy) == :secretary
    expect second.is_visible("Ivy's role has changed to secretary, so nothing was saved.")
    expect second.texts(css("tbody .badge")) == ["admin", "admin", "secretary"]
  })
}

test "if a role changes under an open menu, the next press is stopped, once"
    with scenarios, test_tabs {
  play(() => {
    ((ivy, id), (ann, _)) = (invited("Ivy", :observer), invited("ann", :admin))
    tab = ann.open_tab("/people")
    tab.click("Change ivy@example.com")
    signed_in("admin").send(Server.people.set_role(id, Seen.of(:observer), :secretary))
    wait(10s)
    expect tab.texts(css("tbody .badge")) == ["admin", "admin", "secretary"]
    tab.click("Make member")
    expect role_of(ivy) == :secretary and tab.has_text(css("#notices"), "That wasn't saved")

    tab.click("Change ivy@example.com")
    tab.click("Make member")
    expect role_of(ivy) == :member
  })
}

fn invite_by_form(tab: BrowserTab, name: Str, email: Str, role: Role) {
  tab.click("Invite someone")
  tab.type("Their name", name)
  tab.type("Their email", email)
  tab.type("Their role", role.name)
  tab.click("Invite")
}

// Inviting someone again sets their role too.
test "either way to change a role works just if the page showed the true one"
    with scenarios, test_tabs {
  play(() => {
    (admin, email) = (signed_in("admin"), address_of("Ivy"))
    shown: Role = each(:observer, :member, :secretary)
    actual: Role = each(:observer, :member, :secretary)
    wanted = Role.all.first_where(it => it != shown and it != actual) else never
    admin.send(Server.people.invite("Ivy", email, shown))

    (stale, other) = (admin.open_tab("/people"), admin.open_tab("/people", browser: "other"))
    stale.set_network(:offline)
    if actual != shown {
      other.click("Change {email}")
      other.click("Make {actual.name}")
    }

    if each(true, false) {
      stale.click("Change {email}")
      stale.click("Make {wanted.name}")
    } else {
      invite_by_form(stale, "Ivy", "IVY@example.com", wanted)
      expect stale.is_visible("That address is already invited, as {shown.name}.")
    }

    stale.set_network(:ok)
    wait(3s)
    expected = if actual == shown { wanted } else { actual }
    expect admin.send(Server.people.list()).map(it => it.role) == [:admin, expected]
    expect stale.is_visible("Ivy's role has changed to {actual.name}, so nothing was saved.")
      == (actual != shown)

    if stale.is_visible("Cancel") { stale.click("Cancel") }
    expect stale.texts(css("tbody .badge")) == ["admin", expected.name, "invited"]
  })
}

test "inviting someone whom the page didn't list can't change their role" with scenarios {
  play(() => {
    (admin, email) = (signed_in("admin"), address_of("Ivy"))
    for _ in 0..2 { admin.send(Server.people.invite("Ivy", email, :secretary)) }
    expect admin.send(Server.people.invite("Ivy", email, :member)) fails e and e.kind is :invalid
    expect admin.send(Server.people.list()).map(it => it.role) == [:admin, :secretary]
  })
}

test "of two admins who change one role at once, just one succeeds" with scenarios {
  play(() => {
    (ivy, id) = invited("Ivy", :observer)
    (admins, wanted) =
      ([signed_in("admin"), invited("ann", :admin).0], [Role.secretary, Role.member])
    simulate(only: [], () => {
      replies = tasks.map_index(2, i => {
        admins[i].post_call(Server.people.set_role(id, Seen.of(:observer), wanted[i]))
      })

      accepted = replies.find_where(reply => reply.status() == 200) else never
      expect role_of(ivy) == wanted[accepted]
      expect replies[1 - accepted].contains("role has changed to {wanted[accepted].name}")
    })
  })
}
