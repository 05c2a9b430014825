import test_tabs { css }
import server/scenarios { wait }
import ../share/nominee { Nominee }
import ./account { joined }
import ./elections { Details }
import ./main { play }
import ./scene { drafted, opened }
import ./candidates

with scenarios

test "a secretary opens the vote with a deadline, and then moves it" with test_tabs {
  play(() => {
    scene = drafted()
    tab = scene.secretary.open_tab(scene.address())
    tab.click("Open voting")
    tab.type("Deadline", "2027-02-01T12:00")
    tab.click("Open the vote")
    expect tab.is_visible("That time has already passed.")
    tab.type("Deadline", "2027-03-15T12:00")
    tab.click("Open the vote")
    expect tab.is_visible("Voting is open") and tab.is_visible("Closes Mar 15, 2027, 12:00 PM")

    tab.click("Change deadline")
    tab.type("Deadline", "")
    tab.click("Save")
    expect tab.is_visible("Open until the secretary closes it")
    expect joined("ann").open_tab("/").texts(css(".election h2")) == ["Council 2027"]
  })
}

test "the vote doesn't open with no candidates, or on a list that the secretary hasn't seen" {
  play(() => {
    scene = drafted(listed: [])
    expect scene.open() fails e and e.message == "Add a candidate first."
    seen = Seen.of(scene.council())
    scene.secretary.send(Server.candidates.add(scene.id, Nominee { name: "Mallory" }))
    expect scene.secretary.send(Server.voting.open(scene.id, seen, none)) fails e
      and e.code == "changed_elsewhere"
  })
}

test "once voting has opened, the draft can't be changed, deleted or drawn again" {
  play(() => {
    scene = opened()
    (sam, id, ada) = (scene.secretary, scene.id, scene.candidate("Ada"))
    details = Details { title: "Council 2027", seats: 2, cap: 1 }
    replies = [
      sam.post_call(Server.elections.update(id, Edit.of(details, Details { ..details, cap: 2 }))),
      sam.post_call(Server.elections.delete(id, Seen.of(scene.council()))),
      sam.post_call(Server.candidates.add(id, Nominee { name: "Late" })),
      sam.post_call(Server.candidates.update(id, ada.id, Edit.of(Nominee.of(ada), Nominee {
        name: "A",
      }))),
      sam.post_call(Server.candidates.remove(id, Seen.of(ada))),
      sam.post_call(Server.voting.open(id, Seen.of(scene.council()), none)),
    ]

    expect replies.all(reply => reply.contains("no longer a draft"))
  })
}

test "the lot isn't the order in which the secretary listed the candidates" {
  play(() => {
    names = List.filled_by(12, number => "Candidate {number}")
    scene = drafted(listed: names.map(name => (name[..], "")))
    scene.open()
    drawn = scene.council().candidates.map(it => copy it.name)
    expect drawn != names and drawn.sorted() == names.sorted()
  })
}

test "a deadline that has passed can't be moved" {
  play(() => {
    deadline = Clock.now() + 1h
    scene = opened(deadline: deadline)
    wait(1h)
    expect scene.secretary.send(Server.elections.one(scene.id)).phase is :uncounted
    moving = Server.voting.move_deadline(scene.id, Edit.of(some(deadline), none))
    expect scene.secretary.send(moving) fails e
      and e.message == "Voting has closed, and can't be opened again."
  })
}
