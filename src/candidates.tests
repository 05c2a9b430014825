import server/scenarios { TestClient }
import ./account { signed_in }
import ./elections { Details }
import ./main { play }

with scenarios

fn new_draft() -> (TestClient, Text) {
  admin = signed_in("admin")
  (copy admin, admin.send(Server.elections.create(Details { title: "2027" })))
}

fn listed(admin: TestClient, id: Str) -> List<Candidate> {
  admin.send(Server.elections.one(id)).council.candidates
}

test "nobody is listed twice, however their name is typed" {
  play(() => {
    (admin, id) = new_draft()
    for name in ["Ada Obi", "Ben"] { admin.send(Server.candidates.add(id, Nominee { name })) }
    expect admin.send(Server.candidates.add(id, Nominee { name: " ada  OBI" })) fails e
      and e.message == "Someone with that name is already on the list."

    ben = copy listed(admin, id)[1]
    renaming = Edit.of(Nominee.of(ben), Nominee { name: "Ada Obi" })
    expect admin.send(Server.candidates.update(id, ben.id, renaming)) fails e and e.kind is :invalid
    expect admin.send(Server.candidates.add(id, Nominee { name: "\u{ad}" })) fails e
      and e.message == "Enter a name."
  })
}

test "a candidate who has been edited isn't overwritten or removed from a page that's behind" {
  play(() => {
    (admin, id) = new_draft()
    admin.send(Server.candidates.add(id, Nominee { name: "Ada" }))
    seen = copy listed(admin, id)[0]
    hired = Edit.of(Nominee.of(seen), Nominee { name: "Ada", employer: "Acme" })
    _ = admin.send(Server.candidates.update(id, seen.id, hired))

    renamed = Edit.of(Nominee.of(seen), Nominee { name: "Ada Obi" })
    expect admin.send(Server.candidates.update(id, seen.id, renamed)) fails e
      and e.code == "changed_elsewhere"
    expect admin.send(Server.candidates.remove(id, Seen.of(seen))) fails e
      and e.code == "changed_elsewhere"
    expect listed(admin, id).map(it => it.employer?.name) == ["Acme"]
  })
}

test "the list stops at 60 candidates" {
  play(() => {
    (admin, id) = new_draft()
    for number in 1..=60 {
      admin.send(Server.candidates.add(id, Nominee { name: "C{number}" }))
    }

    expect admin.send(Server.candidates.add(id, Nominee { name: "One more" })) fails e
      and e.message == "An election can have up to 60 candidates."
  })
}
