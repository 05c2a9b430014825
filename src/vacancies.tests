import tasks
import test_tabs { BrowserTab, css }
import server/scenarios { becomes_true, kill, start, wait }
import ./main { play }
import ./record
import ./scene { Scene, counted, drafted, member, opened }

with scenarios

test "a vacancy isn't filled by someone whose employer is still at the cap" {
  play(() => {
    scene = counted()
    scene.resign("Cleo")

    // Ben is skipped. Dev and Eva have 2 each, so the lot decides.
    first_drawn = scene.council().candidates.first_where(it => it.name == "Dev" or it.name == "Eva")
    expect scene.holders() == ["Ada", first_drawn?.name else never]
  })
}

test "a resignation frees its employer's place, even after a restart" {
  play(() => {
    scene = counted()
    kill()
    start([])
    scene.resign("Ada")
    expect scene.holders() == ["Ben", "Cleo"]
  })
}

test "nobody who has resigned or withdrawn is seated, even if the seat stays empty" {
  play(() => {
    scene = counted()
    scene.withdraw("Dev")
    scene.resign("Cleo")
    expect scene.holders() == ["Ada", "Eva"]
    scene.resign("Eva")
    expect scene.holders() == ["Ada", "empty"]
    scene.resign("Ada")
    expect scene.holders() == ["Ben", "empty"]
  })
}

test "a ballot for someone who withdraws during the vote passes to its next choice" {
  play(() => {
    scene = opened()
    scene.vote(member("ann"), ["Ada", "Ben"])
    scene.withdraw("Ada")
    expect scene.resign("Ben") fails e and e.message == "Ben doesn't hold a seat."
    scene.close()
    expect scene.holders() == ["Ben", "empty"]
  })
}

test "a member can't move to an employer that's at the cap until someone resigns" {
  play(() => {
    scene = counted()
    expect scene.hire("Cleo", "acme") fails e and e.message.starts_with("That would put acme over")
    expect scene.candidate("Cleo").employer?.name == "Birch"

    // With these two gone, Dev takes Ada's seat whatever the lot was, and Acme has none.
    for name in ["Ben", "Eva"] { scene.withdraw(name) }
    scene.resign("Ada")
    scene.hire("Cleo", "Acme")
    expect scene.holders() == ["Dev", "Cleo"]
  })
}

test "the place that a member gives up for a new colleague doesn't go to a third" {
  play(() => {
    scene = counted()
    scene.withdraw("Eva")

    // Ben would win this recount, if Cleo didn't count against Acme's cap.
    scene.make_room("Ada", joiner: "Cleo")
    expect scene.holders() == ["Dev", "Cleo"] and scene.candidate("Cleo").employer?.name == "Acme"
  })
}

test "room is only made by a member who has an employer, for a member who works elsewhere" {
  play(() => {
    scene = counted()
    expect scene.make_room("Ada", joiner: "Dev") fails e and e.message == "Dev doesn't hold a seat."
    expect scene.make_room("Ben", joiner: "Cleo") fails e
      and e.message == "Ben doesn't hold a seat."
    expect scene.make_room("Ada", joiner: "Ada") fails e
      and e.message == "Ada already works for Acme."

    (ada, cleo) = (Seen.of(scene.candidate("Ada")), scene.candidate("Cleo").id)
    scene.hire("Ada", "")
    expect scene.make_room("Ada", joiner: "Cleo") fails e and e.message == "Ada has no employer."
    expect scene.secretary.send(Server.vacancies.make_room(scene.id, ada, cleo)) fails e
      and e.code == "changed_elsewhere"
  })
}

test "an employer doesn't get a second seat by being written in Turkish capitals" {
  play(() => {
    scene = drafted(listed: [("Ada", "Arçelik"), ("Ben", "ARÇELİK"), ("Cleo", "Birch")])
    scene.open()
    scene.vote(member("ann"), ["Ada", "Ben", "Cleo"])
    scene.close()
    expect scene.holders() == ["Ada", "Cleo"]
  })
}

test "nor by being typed on another keyboard" {
  play(() => {
    // A phone curls the apostrophe. On a Russian keyboard, С is on the same key as C.
    (one, other) = each(("O'Reilly", "O’Reilly"), ("1C", "1\u{421}"), ("Acme Inc", "Acme, Inc."))
    scene = drafted(listed: [("Ada", one), ("Ben", other), ("Cleo", "Birch")])
    scene.open()
    scene.vote(member("ann"), ["Ada", "Ben", "Cleo"])
    scene.close()
    expect scene.holders() == ["Ada", "Cleo"]
  })
}

test "candidates who are entered as Independent don't share a cap" {
  play(() => {
    word = each("Independent", " independent", "None", "Self-employed", "Freelance", "N/A")
    scene = drafted(listed: [("Ada", word), ("Ben", word), ("Cleo", "Birch")])
    scene.open()
    scene.vote(member("ann"), ["Ada", "Ben", "Cleo"])
    scene.close()
    expect scene.holders() == ["Ada", "Ben"]
  })
}

test "a change of employer fills an empty seat, and never one that's taken" {
  play(() => {
    scene = opened()
    scene.vote(member("ann"), ["Ada", "Ben"])
    scene.hire("Eva", "Birch")
    scene.close()
    expect scene.holders() == ["Ada", "empty"]
    scene.hire("Ada", "")
    expect scene.holders() == ["Ada", "Ben"]

    scene.hire("Ada", "Delta")
    expect scene.holders() == ["Ada", "Ben"]
  })
}

test "a withdrawal from a page that's behind doesn't remove someone who has since been seated" {
  play(() => {
    scene = counted()
    ben = Seen.of(scene.candidate("Ben"))
    scene.resign("Ada")
    expect scene.secretary.send(Server.vacancies.withdraw(scene.id, ben)) fails e
      and e.message == "Ben holds a seat. Record a resignation instead."
    expect scene.withdraw("Ada") fails e and e.message == "Ada has already stepped down."
  })
}

test "a resignation that's recorded twice at once doesn't unseat the successor" {
  play(() => {
    scene = counted()
    resigning = Server.vacancies.resign(scene.id, Seen.of(scene.candidate("Ada")))
    simulate(only: [], () => {
      replies = tasks.map_index(2, _ => scene.secretary.post_call(resigning))
      expect replies.count(reply => reply.status() == 200) == 1
      expect scene.holders() == ["Ben", "Cleo"]
    })
  })
}

test "a member can't record anything" {
  play(() => {
    scene = Scene { ..counted(), secretary: member("ann") }
    expect scene.resign("Ada") fails e and e.kind is :forbidden
    expect scene.withdraw("Dev") fails e and e.kind is :forbidden
    expect scene.hire("Ben", "") fails e and e.kind is :forbidden
    expect scene.make_room("Ada", joiner: "Cleo") fails e and e.kind is :forbidden
  })
}

// ## Through the page

test "a secretary records resignations until a seat stays empty" with test_tabs {
  play(() => {
    scene = counted()
    tab = scene.secretary.open_tab(scene.address())
    record_resignation(tab, "Ada")
    expect tab.is_visible("Ben takes seat 1.") and tab.texts(css(".seat strong")) == ["Ben", "Cleo"]
    expect tab.has_text(css(".bench li", showing: "Ada"), "Resigned")
    expect tab.texts(css(".seat a")) == ["Won in a recount", "Won in round 1"]
    expect tab.attribute("Won in a recount", "href") == "{scene.address()}/rounds?count=3"
    expect tab.attribute("Won in round 1", "href") == "{scene.address()}/rounds?count=2"
    expect not tab.has_text(css("main"), "A seat stays empty")

    scene.withdraw("Dev")
    scene.withdraw("Eva")
    record_resignation(tab, "Ben")
    expect tab.is_visible("Seat 1 stays empty.")
    expect tab.texts(css(".seat strong")) == ["Empty", "Cleo"]
    expect tab.has_text(css("main"), "A seat stays empty")
    tab.click("See why")
    expect tab.is_visible("No candidate can take this seat, so it stays empty.")
  })
}

test "an empty seat doesn't say that it was won" with test_tabs {
  play(() => {
    scene = opened()
    scene.vote(member("ann"), ["Ada", "Cleo"])
    scene.close()
    for name in ["Ada", "Cleo"] { scene.resign(name) }
    tab = scene.secretary.open_tab(scene.address())
    expect tab.texts(css(".seat")) == ["Seat 1 Empty See why", "Seat 2 Empty See why"]
  })
}

test "a secretary is told who was seated, even if it's in another seat" with test_tabs {
  play(() => {
    scene = opened()
    scene.vote(member("ann"), ["Cleo", "Ada", "Ben"])
    scene.close()
    scene.resign("Cleo")
    tab = scene.secretary.open_tab(scene.address())
    record_resignation(tab, "Ada")
    expect tab.is_visible("Ben takes seat 1. Seat 2 stays empty.")
  })
}

test "in whatever order members resign, the page agrees with the council" with test_tabs {
  set_time_limit(5m)
  play(() => {
    scene = opened(seats: 3)
    scene.vote(member("ann"), ["Cleo", "Ada", "Dev", "Ben"])
    scene.close()
    for _ in 0..3 {
      before = scene.holders()
      leaver =
        before.filter(name => name != "empty")[each(0..before.count(name => name != "empty"))]
      tab = scene.secretary.open_tab(scene.address())
      record_resignation(tab, leaver)

      counts = scene.secretary.send(Server.record.entries(scene.id)).flat_map(it => copy it.counts)
      council = scene.council()
      for index, holder in scene.holders() {
        is_new = holder != "empty" and holder != before[index]
        expect tab.has_text(css("body"), "{holder} takes seat {index + 1}.") == is_new

        // A seat links to the count that its holder won, or to one that nobody did.
        link = tab.attribute(css(".seat:nth-child({index + 1}) a"), "href") else never
        number = link.cut('=').1?.to_int() else never
        expect (counts[number - 1].winner().map(it => copy council.candidates[it].name)
            else "empty")
          == holder
      }

      tab.close()
    }
  })
}

fn record_resignation(tab: BrowserTab, name: Str) {
  tab.click("Update {name}")
  tab.click("Record resignation")
  tab.click("Record and recount")
}

test "a secretary says in a resignation who is joining that member's employer" with test_tabs {
  play(() => {
    scene = counted()
    scene.withdraw("Eva")
    tab = scene.secretary.open_tab(scene.address())
    tab.click("Update Ada")
    tab.click("Record resignation")
    expect tab.texts(css("option")) == ["No", "Yes, Cleo"]
    tab.type("Is another member joining Acme?", "Yes, Cleo")
    tab.click("Record and recount")
    expect tab.is_visible("Dev takes seat 1.")
    expect tab.texts(css(".seat small")) == ["Independent", "Acme"]

    tab.click("Record")
    expect tab.texts(css(".timeline strong"))[0]
      == "Ada resigned from seat 1, and Cleo's employer changed from Birch to Acme"
    tab.click("Dev wins seat 1")
    expect tab.is_visible("After Ada resigned") and tab.is_visible("Ben: ACME is at the cap")
  })
}

test "a resignation is recorded once and its dialog closes, whatever the network does"
    with test_tabs {
  play(() => {
    scene = counted()
    tab = scene.secretary.open_tab("{scene.address()}{each("", "/candidates")}")
    tab.set_network(each(:lost_request(1), :lost_reply(1), :repeat(5s)), only: "resign")
    record_resignation(tab, "Ada")
    expect becomes_true(45s, () => tab.is_visible("Ben takes seat 1."))
    wait(45s)
    expect scene.holders() == ["Ben", "Cleo"] and not tab.is_visible("Record and recount")
  })
}

test "a question that's left open doesn't unseat whoever has the seat by then" with test_tabs {
  play(() => {
    scene = counted()
    tab = scene.secretary.open_tab(scene.address())
    tab.click("Update Ada")
    tab.click("Record resignation")
    scene.resign("Ada")
    wait(20s)
    if tab.is_visible("Record and recount") { tab.click("Record and recount") }
    expect scene.holders() == ["Ben", "Cleo"]
  })
}

test "a secretary records a withdrawal and a new job, and is told about the cap" with test_tabs {
  play(() => {
    scene = counted()
    tab = scene.secretary.open_tab(scene.address())
    tab.click("Candidates")
    expect tab.texts(css(".candidates .who strong"))
      == scene.council().candidates.map(it => copy it.name)
    expect tab.texts(css(".lot")) == ["1", "2", "3", "4", "5"]
    tab.click("Update Dev")
    tab.click("Record withdrawal")
    tab.click("Record it")
    expect tab.has_text(css(".candidates li", showing: "Dev"), "Withdrawn")

    tab.click("Update Cleo")
    tab.click("Change employer")
    tab.type("Employer", "Acme")
    tab.click("Record it")
    expect tab.has_text(css("dialog"), "That would put Acme over the cap, so Cleo or a member")
    tab.type("Employer", "Cedar")
    tab.click("Record it")
    expect tab.has_text(css(".candidates li", showing: "Eva"), "Employer at the cap")
  })
}

test "a member isn't offered the secretary's buttons" with test_tabs {
  play(() => {
    tab = member("ann").open_tab(counted().address())
    expect tab.is_visible("Ada") and not tab.is_visible("Update Ada")
    tab.click("Candidates")
    expect tab.is_visible("Ada") and not tab.is_visible("Update Ada")
  })
}

test "an independent's seat is shown apart from the employers' seats" with test_tabs {
  play(() => {
    scene = counted()
    scene.withdraw("Eva")
    scene.resign("Cleo")
    tab = scene.secretary.open_tab(scene.address())
    expect tab.texts(css(".employers li"))[1..]
      == ["Birch 0 of 1 allowed", "Cedar 0 of 1 allowed", "Independent 1 seat No cap"]
  })
}

test "whatever the page calls a candidate's employer, typing that gives the same one"
    with test_tabs {
  play(() => {
    scene = opened()
    tab = scene.secretary.open_tab("{scene.address()}/candidates")
    (listed, shown) = (scene.council().candidates, tab.texts(css(".candidates .who small")))
    expect shown.size == listed.size
    for number, candidate in listed {
      scene.hire("Eva", shown[number])
      expect scene.candidate("Eva").employer == candidate.employer
    }
  })
}
