import tasks
import test_tabs { css }
import server/scenarios { becomes_true, kill, move_clock, start, wait }
import ../share/nominee { Nominee }
import ./account { joined }
import ./elections { Details }
import ./main { play }
import ./people { invited }
import ./scene { drafted, member, new_draft, opened, voted }
import ./candidates
import ./ballots

with scenarios

test "a secretary opens the vote with a deadline, and then moves it" with test_tabs {
  play(() => {
    scene = drafted()
    tab = scene.secretary.open_tab(scene.address())
    tab.click("Open voting")
    tab.type("Deadline", "2027-02-01T12:00")
    tab.click("Open the vote")
    expect tab.is_visible("That time has already passed.")
    tab.type("Deadline", "2072-03-15T12:00")
    tab.click("Open the vote")
    expect tab.is_visible("Choose a deadline within a year.")
    tab.type("Deadline", "2027-03-15T12:00")
    tab.click("Open the vote")
    expect tab.is_visible("Voting is open") and tab.is_visible("Closes Mar 15, 2027, 12:00 PM")

    tab.click("Change deadline")
    tab.type("Deadline", "")
    tab.click("Save")
    expect tab.is_visible("Open until the secretary closes it")
    expect joined("ann").open_tab("/").texts(css(".election h2")) == ["Council 2027"]
  })
}

test "the vote doesn't open with no candidates, or on a list that the secretary hasn't seen" {
  play(() => {
    scene = drafted(listed: [])
    expect scene.open() fails e and e.message == "Add a candidate first."
    seen = Seen.of(scene.council())
    scene.secretary.send(Server.candidates.add(scene.id, Nominee { name: "Mallory" }))
    expect scene.secretary.send(Server.voting.open(scene.id, seen, none)) fails e
      and e.code == "changed_elsewhere"
  })
}

test "once voting has opened, the draft can't be changed, deleted or drawn again" {
  play(() => {
    scene = opened()
    (sam, id, ada) = (scene.secretary, scene.id, scene.candidate("Ada"))
    details = Details { title: "Council 2027", seats: 2, cap: 1 }
    replies = [
      sam.post_call(Server.elections.update(id, Edit.of(details, Details { ..details, cap: 2 }))),
      sam.post_call(Server.elections.delete(id, Seen.of(scene.council()))),
      sam.post_call(Server.candidates.add(id, Nominee { name: "Late" })),
      sam.post_call(Server.candidates.update(id, ada.id, Edit.of(Nominee.of(ada), Nominee {
        name: "A",
      }))),
      sam.post_call(Server.candidates.remove(id, Seen.of(ada))),
      sam.post_call(Server.voting.open(id, Seen.of(scene.council()), none)),
    ]

    expect replies.all(reply => reply.contains("no longer a draft"))
  })
}

test "the lot isn't the order in which the secretary listed the candidates" {
  play(() => {
    names = List.filled_by(12, number => "Candidate {number}")
    scene = drafted(listed: names.map(name => (name[..], "")))
    scene.open()
    drawn = scene.council().candidates.map(it => copy it.name)
    expect drawn != names and drawn.sorted() == names.sorted()
  })
}

test "the same list isn't drawn in the same order twice, so a secretary can't foresee the lot" {
  play(() => {
    names = List.filled_by(12, number => "Candidate {number}")
    listed = names.map(name => (name[..], ""))
    first = drafted(listed: listed)
    second = new_draft(first.secretary, listed: listed)
    first.open()
    second.open()
    expect first.ranking(listed.map(it => it.0)) != second.ranking(listed.map(it => it.0))
  })
}

test "a deadline that has passed can't be moved" {
  play(() => {
    deadline = Clock.now() + 1h
    scene = opened(deadline: deadline)
    wait(1h)
    expect scene.secretary.send(Server.elections.one(scene.id)).phase is :uncounted
    moving = Server.voting.move_deadline(scene.id, Edit.of(some(deadline), none))
    expect scene.secretary.send(moving) fails e
      and e.message == "Voting has closed, and can't be opened again."
  })
}

test "voting stays closed if the clock is set back past its deadline" with test_tabs {
  play(() => {
    deadline = Clock.now() + 1h
    (scene, ann, bo) = (opened(seats: 1, deadline: deadline), member("ann"), member("bo"))
    scene.vote(ann, ["Ada"])
    entries = scene.entries()
    wait(61m)
    move_clock(-3m)

    closed = "Voting has closed, so ballots can no longer be cast or changed."
    moving = Server.voting.move_deadline(scene.id, Edit.of(some(deadline), some(deadline + 720h)))
    for newcomer in ["cy", "dee"] {
      expect scene.vote(ann, ["Cleo"]) fails e and e.message == closed
      expect scene.take_back(ann) fails e and e.message == closed
      expect scene.vote(bo, ["Cleo"]) fails e and e.message == closed
      expect scene.secretary.send(moving) fails e
        and e.message == "Voting has closed, and can't be opened again."
      expect member(newcomer).open_tab(scene.address()).has_text(css("main"), "Voting has closed.")
      expect scene.entries() == entries and scene.holders() == ["empty"]
      kill()
      start([])
    }

    tab = scene.secretary.open_tab(scene.address())
    tab.click("Count the ballots")
    expect tab.texts(css(".seat strong")) == ["Ada"]
  })
}

test "a deadline that passed while the server was down closes voting for good once it starts" {
  play(() => {
    (scene, ann) = (opened(deadline: Clock.now() + 1h), member("ann"))
    kill()
    wait(2h)
    start([])
    wait(3s)
    move_clock(-2h)
    expect scene.vote(ann, ["Ada"]) fails e and e.message.starts_with("Voting has closed")
  })
}

test "a deadline is marked even if the server crashes or its disk fails as it passes" {
  play(() => {
    deadline = Clock.now() + 1h
    (scene, ann) = (opened(deadline: deadline), member("ann"))
    wait(deadline - 1s - Clock.now())
    simulate(() => wait(5s))
    wait(2m)
    move_clock(-1h)
    expect scene.vote(ann, ["Ada"]) fails e and e.message.starts_with("Voting has closed")
  })
}

test "a ballot, a move of the deadline and the deadline itself race, and leave one story" {
  play(() => {
    deadline = Clock.now() + 1h
    (scene, ann) = (opened(deadline: deadline), member("ann"))
    casting = Server.ballots.cast(scene.id, Seen.of([]), scene.ranking(["Eva"]))
    moving = Server.voting.move_deadline(scene.id, Edit.of(some(deadline), none))
    wait(deadline - each(0ms, 1ms, 5ms) - Clock.now())
    simulate(only: [], () => {
      replies = tasks.map_index(2, i => {
        if i == 0 { ann.post_call(casting) } else { scene.secretary.post_call(moving) }
      })

      expect replies.all(reply => reply.status() == 200 or reply.contains("Voting has closed"))
      wait(3s)
      move_clock(-30m)
      shown = ann.send(Server.elections.one(scene.id))
      expect shown.has_voted == (replies[0].status() == 200)
      expect (shown.phase is :open) == (replies[1].status() == 200)
    })
  })
}

type Hours = Int where 0 <= it <= 2

type Happening =
  | pass(Hours)
  | set_forward(Hours)
  | set_back(Hours)
  | move_deadline(Hours?)  // It's for half an hour after that many from now, so never a close call.
  | restart

type Happenings = List<Happening> where it.size <= 6

test "voting is closed just when the clock has ever passed a deadline" (happenings: Happenings) {
  set_time_limit(5m)
  play(() => {
    var now = Clock.now(), deadline = some(Clock.now() + 30m), has_closed = false
    (scene, ann) = (opened(deadline: deadline), member("ann"))
    for index, happening in happenings + [Happening.set_back(2)] {
      match happening {
        :pass(hours) => {
          wait(1h * hours)
          now += 1h * hours
        }
        :set_forward(hours) => {
          move_clock(1h * hours)
          now += 1h * hours
        }
        :set_back(hours) => {
          move_clock(-1h * hours)
          now -= 1h * hours
        }
        :move_deadline(hours) => {
          later = hours.map(it => now + 1h * it + 30m)
          moving = Server.voting.move_deadline(scene.id, Edit.of(deadline, later))
          expect (scene.secretary.post_call(moving).status() == 200) != has_closed
          if not has_closed { deadline = later }
        }
        :restart => {
          kill()
          start([])
        }
      }

      wait(3s)
      if deadline is some(it) and it <= now { has_closed = true }
      expect scene.secretary.send(Server.elections.one(scene.id)).phase
        == if has_closed { :uncounted } else { :open }

      (ballot, entries) = (ann.send(Server.ballots.mine(scene.id)), scene.entries())
      casting = Server.ballots.cast(scene.id, Seen.of(ballot), [index % 5])
      expect (ann.post_call(casting).status() == 200) != has_closed
      scene.secretary.send(Server.people.invite("New {index}", "new{index}@example.com", :member))
      expect (scene.entries() == entries) == has_closed
    }
  })
}

// ## Closing

test "closing the vote fills the seats, and a member who is watching sees them" with test_tabs {
  play(() => {
    (scene, members) = voted()
    (office, tab) =
      (scene.secretary.open_tab(scene.address()), members[0].open_tab(scene.address()))
    expect not tab.is_visible("Close voting")
    office.click("Close voting")
    expect office.has_text(css("dialog"), "from the 9 ballots cast")
    office.click("Close and count")

    expect becomes_true(15s, () => tab.texts(css(".seat strong")) == ["Ada", "Cleo"])
    expect tab.texts(css(".bench li")).map(row => row[2..]).sorted()
      == ["Ben ACME Employer at the cap", "Dev Independent Eligible", "Eva Cedar Eligible"]
    expect tab.texts(css(".employers li")).map(row => row.lower_ascii()) == [
      "acme 1 of 1 allowed at the cap",
      "birch 1 of 1 allowed at the cap",
      "cedar 0 of 1 allowed",
    ]
    expect tab.count(css(".dots .held")) == 2
    tab.click("Elections")
    expect tab.texts(css(".seat strong")) == ["Ada", "Cleo"]
  })
}

test "after a deadline the secretary counts, and with no ballots the seats stay empty"
    with test_tabs {
  play(() => {
    scene = opened(deadline: Clock.now() + 1h)
    wait(1h)
    tab = scene.secretary.open_tab(scene.address())
    expect tab.is_visible("Waiting for the count")
    tab.click("Count the ballots")
    expect tab.texts(css(".seat strong")) == ["Empty", "Empty"]
  })
}

test "what's recorded between the deadline and the count is saved, and counts nothing"
    with test_tabs {
  play(() => {
    scene = drafted(seats: 1, listed: [("Ada", "Acme"), ("Ben", "Birch")])
    scene.open(Clock.now() + 1h)
    scene.vote(scene.secretary, ["Ada", "Ben"])
    wait(61m)
    scene.withdraw("Ada")
    scene.rename("Birch", "Rowan")
    expect scene.entries().map(it => copy it.event) is [:opened(_), :withdrew(_), :renamed(_)]
    expect scene.counts().is_empty()

    tab = scene.secretary.open_tab(scene.address())
    expect tab.has_text(css("main"), "Voting has closed.")
    tab.click("Count the ballots")
    expect tab.texts(css(".seat :is(strong, small, a)")) == ["Ben", "Rowan", "Won in round 1"]
  })
}

test "the page says so if every candidate has a seat, and if no employer has an owner"
    with test_tabs {
  play(() => {
    scene = drafted(listed: [("Ada", "Acme"), ("Ben", "Birch")]).counted_in_order()
    tab = scene.secretary.open_tab(scene.address())
    expect tab.is_visible("Every candidate has a seat.")
    tab.click("Candidates")
    expect tab.is_visible("No employer belongs to another.")
  })
}

test "only a secretary closes the vote, once, and no ballot changes afterward" {
  play(() => {
    (scene, ann) = (opened(), member("ann"))
    scene.vote(ann, ["Eva"])
    expect ann.send(Server.voting.close(scene.id)) fails e and e.kind is :forbidden
    scene.close()
    expect scene.close() fails e and e.message == "The ballots have already been counted."
    expect scene.vote(ann, ["Ada"]) fails e and e.message.starts_with("Voting has closed")
    expect ann.send(Server.ballots.take_back(scene.id, Seen.of(scene.ranking(["Eva"])))) fails e
      and e.message.starts_with("Voting has closed")
    expect scene.holders() == ["Eva", "empty"]
  })
}

test "a ballot that races the close is either counted or refused" {
  play(() => {
    (scene, ann) = (opened(), member("ann"))
    casting = Server.ballots.cast(scene.id, Seen.of([]), scene.ranking(["Eva"]))
    simulate(only: [], () => {
      replies = tasks.map_index(2, i => {
        if i == 0 {
          ann.post_call(casting)
        } else {
          scene.secretary.post_call(Server.voting.close(scene.id))
        }
      })

      expect replies[1].status() == 200
      expect replies[0].status() == 200 or replies[0].contains("Voting has closed")
      expect scene.holders()[0] == if replies[0].status() == 200 { "Eva" } else { "empty" }
    })
  })
}

test "a ballot still counts after its member has lost their vote" {
  play(() => {
    (scene, (ann, ann_id)) = (opened(), invited("ann"))
    scene.vote(ann, ["Dev"])
    scene.secretary.send(Server.people.set_role(ann_id, Seen.of(:member), :observer))
    scene.secretary.send(Server.people.set_disabled(ann_id, true))
    scene.close()
    expect scene.holders() == ["Dev", "empty"]
  })
}

test "one election's ballots aren't counted in another" {
  play(() => {
    (first, ann) = (opened(), member("ann"))
    first.vote(ann, ["Dev"])
    second = new_draft(first.secretary, seats: 1)
    second.open()
    second.close()
    expect second.ballots_cast() == 0 and second.holders() == ["empty"]
  })
}

test "a secretary is warned of too few candidates, and of closing early" with test_tabs {
  play(() => {
    scene = drafted(seats: 6)
    tab = scene.secretary.open_tab(scene.address())
    tab.click("Open voting")
    expect tab.is_visible("There are fewer candidates than seats, so some will stay empty.")
    tab.type("Deadline", "2027-03-15T12:00")
    tab.click("Open the vote")
    tab.click("Close voting")
    expect tab.has_text(css("dialog"), "Members were told that they have until Mar 15, 2027")
  })
}
