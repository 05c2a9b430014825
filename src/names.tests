import calls { Edit }
import tasks
import test_tabs { BrowserTab, open_tab }
import server/scenarios { TestClient, checkpoint, start, wait }
import ./account { Profile, address_of, joined, mailed_code, signed_in }
import ./main { play }
import ./people { id_of, invited }
import ./state { UserName }

with scenarios

pub fn name_of(user: TestClient) -> UserName { user.send(Server.account.me()).name }

fn renaming(from: UserName, to: UserName) -> Edit<Profile> {
  Edit.of(Profile { name: from }, Profile { name: to })
}

pub fn rename(user: TestClient, name: UserName) {
  _ = user.send(Server.account.rename(renaming(name_of(user), name)))
}

test "nobody takes the admin's name, however it's spelled, but they may respell their own" {
  play(() => {
    (sam, _) = invited("Sam", :secretary)
    expect rename(sam, each("Admin", "ADMIN", "\u{410}dmin")) fails e and e.field == "name"
    rename(sam, "SAM")
    expect name_of(sam) == "SAM"
  })
}

test "a name is free once its holder has left it, but not while they're disabled or invited" {
  play(() => {
    (admin, (sam, sam_id)) = (signed_in("admin"), invited("Sam"))
    rename(sam, "Samira")
    rename(admin, "Sam")
    admin.send(Server.people.set_disabled(sam_id, true))
    admin.send(Server.people.invite("Hana", address_of("Hana"), :member))
    expect rename(admin, each("Samira", "Hana")) fails e and e.message == taken
    admin.send(Server.people.withdraw(id_of(admin, "Hana")))
    rename(admin, "Hana")
  })
}

test "a name that can't be seen is refused, and the one with the longest key isn't" {
  play(() => {
    (ann, bo) = (joined("ann"), joined("bo"))
    expect rename(ann, "\u{3164}") fails e and e.field == "name" and e.message == "Enter a name."
    rename(ann, "\u{fdfa}".repeat(100))
    expect rename(bo, "\u{fdfa}".repeat(100)) fails e and e.message == taken
  })
}

test "a new name can't set the direction of text, even as a respelling or in an invitation" {
  play(() => {
    (admin, ann) = (signed_in("admin"), joined("ann"))
    for mark in "\u{202a}\u{202b}\u{202c}\u{202d}\u{202e}\u{2066}\u{2067}\u{2068}\u{2069}".chars {
      for name in ["{mark}nimdA", "an{mark}n"] {
        expect rename(ann, name) fails e and e.field == "name" and e.message == turned
      }

      inviting = Server.people.invite("Hana{mark}", address_of("Hana"), :member)
      expect admin.send(inviting) fails e and e.field == "name" and e.message == turned
    }

    for name in ["ann@example.com", "Mal (now Admin)", "שרה", "A\u{202f}B", "A\u{206a}C"] {
      rename(ann, name)
    }
  })
}

test "an account that an earlier release let set the direction may keep its name" {
  var db = State {}
  db.names.put("mal", "\u{202e}nimdA")
  expect give(edit db, "mal", "\u{202e}nimdA") succeeds
  expect give(edit db, "mal", "\u{202e}NIMDA") fails _
}

test "of those who ask for one free name at once, just one gets it" {
  play(() => {
    (admin, ann, bo) = (signed_in("admin"), joined("ann"), joined("bo"))
    simulate(only: [], () => {
      replies = tasks.map_index(3, i => match i {
        0 => ann.post_call(Server.account.rename(renaming("ann", "Kit")))
        1 => bo.post_call(Server.account.rename(renaming("bo", "KIT")))
        else => admin.post_call(Server.people.invite("kit", address_of("kit"), :member))
      })

      expect replies.count(reply => reply.status() == 200) == 1
      expect replies.count(reply => reply.contains(taken)) == 2
      expect admin.send(Server.people.list()).count(it => it.name.lower_ascii() == "kit") == 1
    })
  })
}

test "an admin from the server's settings gets the first free name" {
  play(() => {
    rename(joined("ann"), "admin-3")
    for (login, name) in [("second", "Admin 2"), ("third", "Admin 4")] {
      start(["ADMIN_EMAIL={address_of(login)}"])
      expect name_of(signed_in(login)) == name
    }

    rename(signed_in("admin"), "Root")
    start(["ADMIN_EMAIL={address_of("fourth")}"])
    expect name_of(signed_in("fourth")) == "Admin"
  })
}

// ## Through the page

const taken = "Someone else has that name. Add something to tell the two apart, such as a surname."
const turned = "That name has a hidden character that sets the direction of text. Type it again."

fn is_refused_at(tab: BrowserTab, field: Str, message: Str = taken) -> Bool {
  tab.is_visible(message) and tab.attribute(field, "aria-invalid") == "true"
}

test "someone who joins under a taken name is told so, and their code still works" with test_tabs {
  play(() => {
    (tab, since) = (open_tab("/account"), checkpoint())
    tab.click("Create an account")
    tab.type("Email", address_of("ann"))
    tab.type("Name", "admin")
    tab.type("Password", "a-password")
    tab.click("Join")
    tab.type("Code", mailed_code("ann", since))
    for _ in 0..6 {
      tab.click("Join")
      expect is_refused_at(tab, "Name")
    }

    tab.type("Name", "Ann")
    tab.click("Join")
    expect tab.value("Your name") == "Ann"
  })
}

test "a taken name, or one that's turned around, is refused at its field on the account's page"
    with test_tabs {
  play(() => {
    ann = joined("ann")
    tab = ann.open_tab("/account")
    tab.type("Your name", "admin")
    tab.click("Save name")
    expect is_refused_at(tab, "Your name") and name_of(ann) == "ann"
    tab.type("Your name", "\u{202e}nimdA")
    tab.click("Save name")
    expect is_refused_at(tab, "Your name", message: turned) and name_of(ann) == "ann"
  })
}

test "nobody is invited under a taken name, unless it's their own" with test_tabs {
  play(() => {
    (admin, since) = (signed_in("admin"), checkpoint())
    tab = admin.open_tab("/people")
    tab.click("Invite someone")
    tab.type("Their name", "admin")
    tab.type("Their email", address_of("Hana"))
    tab.click("Invite")
    expect is_refused_at(tab, "Their name")
    wait(20s)
    expect admin.send(Server.people.list()).size == 1 and since.outgoing_calls("MAIL").is_empty()

    tab.type("Their name", "Hana")
    tab.click("Invite")
    admin.send(Server.people.invite("Hana", address_of("Hana"), :member))
    expect admin.send(Server.people.list()).map(it => copy it.name) == ["Admin", "Hana"]
  })
}
