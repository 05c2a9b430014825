import tasks
import test_tabs { BrowserTab, css }
import server/scenarios { becomes_true, kill, start, wait }
import ./account { joined }
import ./main { play }
import ./scene { Scene, drafted, member, three_seated }
import ./ballots
import ./step_form { enter, entered, field_in }

with scenarios

const takeover: Request = :link("Birch", "Acme")

test "a takeover that breaks the cap is only saved with a resignation" {
  play(() => {
    scene = three_seated()
    (council, entries) = (scene.council(), scene.entries())
    expect scene.record([takeover]) fails e
      and e.message
        == "That would put the Acme group over the cap, with Ada and Ben. One of them must resign. Nothing was saved."
    expect scene.council() == council and scene.entries() == entries

    scene.record([takeover, scene.resigning("Ben")])
    expect scene.holders() == ["Ada", "Eva", "Cleo"]
    expect scene.entries().size == entries.size + 1 and scene.entries()[..entries.size] == entries
    dev = scene.number("Dev")
    expect scene.counts().map(count => count.skipped.get(dev))
      == [none, none, :at_cap("Birch"), :group_at_cap("Acme")]
  })
}

test "without the takeover, that resignation seats a colleague" {
  play(() => {
    scene = three_seated()
    if each(false, true) { scene.resign("Ben") } else { scene.record([scene.resigning("Ben")]) }
    expect scene.holders() == ["Ada", "Dev", "Cleo"]
  })
}

test "two members swap jobs together, though neither can move alone" {
  play(() => {
    scene = three_seated()
    swap = [scene.hiring("Ada", "Birch"), scene.hiring("Ben", "Acme")]
    for half in swap {
      expect scene.record([half]) fails e and e.message.contains("over the cap")
    }

    scene.record(swap)
    expect scene.holders() == ["Ada", "Ben", "Cleo"] and scene.counts().size == 3
    expect ["Ada", "Ben"].map(it => scene.candidate(it).employer?.name) == ["Birch", "Acme"]
  })
}

test "a step is refused if what it changes isn't as the page showed, and only then" {
  play(() => {
    scene = three_seated()
    (sam, seen) = (scene.secretary, Seen.of(scene.council()))
    tess = scene.as_tess()
    tess.record([tess.hiring("Ben", "Elm"), :link("Oak", "Pine")])
    for stale in [scene.hiring("Ben", "Acme"), scene.resigning("Ben"), :link("OAK", none)] {
      step = Server.steps.record(scene.id, seen, [scene.hiring("Ada", "Birch"), stale])
      expect sam.send(step) fails e and e.message.ends_with("so nothing was saved.")
    }

    expect scene.candidate("Ada").employer?.name == "Acme"
    _ = sam.send(Server.steps.record(scene.id, seen, [
      scene.hiring("Ada", "Birch"), :link("Fir", "Oak"),
    ]))
    expect scene.links() == ["Fir > Oak", "Oak > Pine"]
  })
}

test "two who resign together are replaced lowest seat first, and singly in their order" {
  play(() => {
    scene = three_seated()
    leavers: [Str] = each(["Ada", "Ben"], ["Ben", "Ada"])
    if each(false, true) {
      scene.record(leavers.map(name => scene.resigning(name)))
      expect scene.holders() == ["Dev", "Eva", "Cleo"]
    } else if leavers[0] == "Ada" {
      for name in leavers { scene.resign(name) }
      expect scene.holders() == ["Eva", "Dev", "Cleo"]
    }
  })
}

test "a single change of job goes by groups, even at an employer where nobody worked" {
  play(() => {
    scene = three_seated()
    scene.record([:link("Oak", "Acme")])
    expect scene.hire("Cleo", "Oak") fails e
      and e.message.starts_with("That would put the Acme group over the cap, with Ada and Cleo.")
    scene.hire("Ada", "Oak")
    expect scene.hire("Cleo", "Acme") fails e and e.message.contains("the Acme group")

    // Cleo takes Ada's place in the group, and Dev's employer still has Ben.
    scene.make_room("Ada", joiner: "Cleo")
    expect scene.holders() == ["Eva", "Ben", "Cleo"]
  })
}

test "nobody makes room for a member who is already in their group" {
  play(() => {
    scene =
      drafted(seats: 2, cap: 2, listed: [("Ada", "Acme"), ("Ben", "Birch")]).counted_in_order()
    scene.record([takeover])
    expect scene.make_room("Ada", joiner: "Ben") fails e
      and e.message == "Ben already works for the Acme group."
  })
}

test "a takeover during the vote counts nothing, and undoing it later fills the empty seat" {
  play(() => {
    (scene, ann) = (drafted(listed: [("Ada", "Acme"), ("Ben", "Birch")]), member("ann"))
    expect scene.record([takeover]) fails e and e.message == "Voting hasn't opened yet."
    scene.open()
    scene.vote(ann, ["Ada", "Ben"])
    scene.record([:link("Acme", "Holdco"), :link("Birch", "Holdco")])
    expect scene.counts().is_empty()
    expect ann.send(Server.ballots.mine(scene.id)) == scene.ranking(["Ada", "Ben"])

    scene.close()
    expect scene.holders() == ["Ada", "empty"]
    scene.record([:link("Birch", none)])
    expect scene.holders() == ["Ada", "Ben"]
    kill()
    start([])
    expect scene.counts().map(count => count.skipped.get(scene.number("Ben")))
      == [none, :group_at_cap("Holdco"), none]
  })
}

test "one invalid change refuses them all, and so does a step that changes nothing" {
  play(() => {
    scene = three_seated()
    (council, entries, valid) = (scene.council(), scene.entries(), scene.hiring("Eva", "Fir"))
    mistakes: List<(List<Request>, Str)> = [
      ([valid, scene.resigning("Dev")], "Dev doesn't hold a seat."),
      ([valid, :resign(6)], "That candidate isn't on the list."),
      ([valid, :hire(-1, "Oak")], "That candidate isn't on the list."),
      ([valid, scene.hiring("Eva", "Elm")], "There's more than one change for Eva."),
      (
        [scene.hiring("Ada", "Oak"), scene.resigning("Ada")],
        "There's more than one change for Ada.",
      ),
      ([valid, :link("Oak", "Elm"), :link("OAK", none)], "There's more than one change for OAK."),
      ([valid, :link("Oak", "Elm"), :link("Elm", "Oak")], "That would make a loop"),
      ([valid, :link("Oak", "Freelance")], `"Freelance" means no employer`),
      ([], "That changes nothing."),
      (
        [scene.hiring("Ada", " Acme"), scene.hiring("Finn", "N/A"), :link("Oak", none)],
        "That changes nothing.",
      ),
    ]
    for (requests, message) in mistakes {
      expect scene.record(requests) fails e and e.message.starts_with(message)
    }

    forged = Server.steps.record(scene.id, Seen.of(council), [valid])
    expect scene.council() == council and scene.entries() == entries
    expect member("ann").send(forged) fails e and e.kind is :forbidden

    scene.record([scene.hiring("Ada", "Acme"), valid])
    expect scene.entries().last()?.event is some(:changed_together(step)) and step.size == 1
  })
}

test "loops and the number of links are judged by what a step leaves" {
  play(() => {
    scene = three_seated()
    chain = List.filled_by(101, it => Request.link("F{it}", "F{it + 1}"))
    too_many = "An election can have up to 100 links."
    expect scene.record(chain) fails e and e.message == too_many
    scene.record(chain[..100])
    expect scene.record(chain[100..]) fails e and e.message == too_many
    scene.record([:link("F100", "F0"), :link("F50", none)])
    expect scene.links().size == 100 and scene.links().has("F100 > F0")
  })
}

test "a refusal names each group that's over the cap, without those who are resigning" {
  play(() => {
    names: [Str] = ["Gus", "Finn", "Eva", "Dev", "Cleo", "Ben", "Ada"]
    scene = drafted(seats: 7, listed: names.map(name => (name, name))).counted_in_order()
    var requests = ["Ben", "Cleo", "Dev"].map(it => Request.link(it, "Ada"))
    requests += [scene.resigning("Ben"), scene.hiring("Eva", "Gus")]
    expect scene.record(requests) fails e
      and e.message
        == [
          "That would put the Ada group over the cap, with Ada, Cleo and Dev. 2 of them must resign.",
          "That would put Gus over the cap, with Eva and Gus. One of them must resign.",
          "Nothing was saved.",
        ].join(" ")
  })
}

test "of two steps at once that are each allowed, but not both, just one is saved" {
  play(() => {
    scene = three_seated()
    (secretaries, seen) =
      ([copy scene.secretary, scene.as_tess().secretary], Seen.of(scene.council()))
    rivals: List<List<Request>> = each(
      [[:link("Oak", "Acme")], [scene.hiring("Cleo", "Oak")]],
      [[:link("Oak", "Pine")], [:link("Pine", "Oak")]],
      [[scene.resigning("Ada"), takeover], [scene.resigning("Ben"), takeover]],
    )
    simulate(only: [], () => {
      replies = tasks.map_index(
        2,
        i => secretaries[i].post_call(Server.steps.record(scene.id, seen, rivals[i])),
      )
      expect replies.count(reply => reply.status() == 200) == 1
      expect replies.all(reply => reply.status() < 500)
      expect scene.entries().count(entry => entry.event is :changed_together(_)) == 1
    })
  })
}

test "a step is saved whole or not at all, even if the server crashes or its disk fails" {
  play(() => {
    scene = three_seated()
    (council, entries) = (scene.council(), scene.entries())
    step = Server.steps.record(scene.id, Seen.of(council), [takeover, scene.resigning("Ben")])
    reply = simulate(() => scene.secretary.post_call(step))
    kill()
    start([])
    if scene.entries() == entries {
      expect scene.council() == council and reply.end is not :status(200)
    } else {
      expect scene.holders() == ["Ada", "Eva", "Cleo"] and scene.links() == ["Birch > Acme"]
      expect scene.entries().size == entries.size + 1
    }
  })
}

// ## Through the page

test "a secretary is told who is over the cap, adds a resignation, and all can read the step"
    with test_tabs {
  play(() => {
    scene = three_seated()
    tab = step_form.open(scene)
    enter(tab, "Change of owner", ["Birch", "Acme"])
    tab.click("Record them")
    expect tab.has_text(
      css("dialog"),
      "the Acme group over the cap, with Ada and Ben. One of them must resign.",
    )
    expect entered(tab, 0) == ["Birch", "Acme"]

    enter(tab, "Resignation", [])
    expect tab.texts(css("option")) == ["Choose someone", "Ada", "Ben", "Cleo"]
      and tab.value("Member") == ""
    tab.type("Member", "Ben")
    expect not tab.has_text(css("dialog"), "Eva")
    tab.click("Record them")
    expect tab.is_visible("That's on the record. Eva takes seat 2.")
      and not tab.is_visible("Record them")

    olga = joined("olga").open_tab(scene.address())
    expect olga.texts(css(".seat strong")) == ["Ada", "Eva", "Cleo"]
      and not olga.is_visible("Record changes")
    olga.click("Record")
    expect olga.texts(css(".timeline > li:first-child :is(strong, li, small, a)")) == [
      "2 changes were recorded together",
      "Birch's owner changed from none to Acme",
      "Ben resigned from seat 2",
      "Mar 1, 2027, 9:00 AM · recorded by sam",
      "Eva wins seat 2",
    ]
    olga.click("Eva wins seat 2")
    expect olga.is_visible("After 2 changes")
      and olga.is_visible("Dev: the Acme group is at the cap")
    olga.visit("{scene.address()}/rounds?count=3")
    expect olga.is_visible("Dev: Birch is at the cap")
  })
}

fn type_employer(tab: BrowserTab, text: Str) {
  tab.type("New employer", text)
  tab.press("tab")
}

test "a typed employer stays when the candidate is chosen or corrected" with test_tabs {
  play(() => {
    scene = three_seated(devs_employer: none)
    tab = step_form.open(scene)
    tab.click("Change of employer")
    if each(false, true) { tab.type("Candidate", "Finn") }
    type_employer(tab, "Acme")
    tab.type("Candidate", "Eva")
    expect tab.value("New employer") == "Acme"

    enter(tab, "Resignation", ["Ben"])
    tab.click("Record them")
    expect scene.holders() == ["Ada", "Finn", "Cleo"]
    expect scene.counts().last()?.skipped.get(scene.number("Eva")) == :at_cap("Acme")
    tab.click("Record")
    expect tab.texts(css(".step li"))
      == ["Eva's employer changed from Elm to Acme", "Ben resigned from seat 2"]
  })
}

test "an untouched employer follows the candidate, and a cleared one stays blank" with test_tabs {
  play(() => {
    scene = three_seated(devs_employer: none)
    tab = step_form.open(scene)
    enter(tab, "Change of employer", ["Ada"])
    tab.type("Candidate", "Eva")
    expect tab.value("New employer") == "Elm"
    type_employer(tab, "")
    tab.type("Candidate", "Cleo")
    expect tab.value("New employer") == ""
    tab.click("Record them")
    expect scene.candidate("Cleo").employer is none
  })
}

// The form has two changes of employer, and then one of owner.
type Side = Int where 0 <= it <= 1
type Typed = Int where 0 <= it <= 2
type Input = choose(row: Side, Side) | employer(row: Side, Typed) | link(field: Side, Side)
type Inputs = List<Input> where it.size <= 6

test "in whatever order the form is filled in, it shows and saves what was entered" (inputs: Inputs)
    with test_tabs {
  set_time_limit(5m)
  listed: [(Str, Str)] = [("Ada", "Acme"), ("Ben", "Birch"), ("Eva", "Elm"), ("Finn", "")]
  texts: [Str] = ["", "Acme", "Oak"]
  firms: [Str] = ["Fir", "Pine", "Yew", "Holdco"]
  play(() => {
    scene = drafted(listed: listed)
    scene.open()
    tab = scene.secretary.open_tab("{scene.address()}/candidates")
    tab.click("Record changes")
    for kind in ["employer", "employer", "owner"] { tab.click("Change of {kind}") }

    // The last inputs leave no required field empty.
    var chosen: List<Int?> = [none, none], typed: List<Text?> = [none, none]
    var link: List<Text> = ["", ""], wanted: List<Text> = []
    for input in inputs + [Input.choose(0, 0), :choose(1, 0), :link(0, 0), :link(1, 0)] {
      match input {
        :choose(row, which) => {
          chosen[row] = 2 * row + which
          tab.type(field_in(row, 0), listed[2 * row + which].0)
        }
        :employer(row, which) => {
          typed[row] = texts[which]
          tab.type(field_in(row, 1), "x")  // so that even a blank field is cleared
          tab.type(field_in(row, 1), texts[which])
        }
        :link(field, which) => {
          link[field] = firms[2 * field + which]
          tab.type(field_in(2, field), link[field])
        }
      }

      tab.press("tab")
      wanted = [0, 1].map(row => typed[row] else chosen[row].map(it => Text(listed[it].1)) else "")
      expect [0, 1].map(row => tab.value(field_in(row, 1))) == wanted and entered(tab, 2) == link
    }

    tab.click("Record them")
    expect listed.map(it => Text(scene.candidate(it.0).employer?.name else ""))
      == [wanted[0], "Birch", wanted[1], ""]
    expect scene.links() == ["Fir > Yew"]
  })
}

test "a swap is stopped if another secretary has moved one of the two" with test_tabs {
  play(() => {
    scene = three_seated()
    tab = step_form.open(scene)
    enter(tab, "Change of employer", ["Ada", "Birch"])
    enter(tab, "Change of employer", ["Ben", "Acme"])
    expect tab.texts(css(".chosen small")) == ["Acme", "Birch"]
    scene.as_tess().hire("Ben", "Elm")
    wait(each(0s, 20s))
    tab.click("Record them")
    expect scene.candidate("Ada").employer?.name == "Acme"
      and tab.count(css("dialog .form-error")) == 1
    expect tab.texts(css(".chosen small")) == ["Acme", "Elm"]

    tab.click("Record them")
    expect tab.texts(css(".seat small")) == ["Birch", "Acme", "Cedar"]
  })
}

test "a step is recorded once and its form closes, whatever the network does" with test_tabs {
  play(() => {
    scene = three_seated()
    tab = step_form.open(scene)
    for name in ["Ben", "Cleo", "Ada"] { enter(tab, "Resignation", [name]) }
    tab.click("Remove change 2")
    tab.set_network(each(:lost_request(1), :lost_reply(1), :repeat(5s)), only: "steps")
    tab.click("Record them")
    expect becomes_true(
      45s,
      () => tab.is_visible("That's on the record. Dev takes seat 1. Eva takes seat 2."),
    )
    wait(45s)
    expect scene.holders() == ["Dev", "Eva", "Cleo"] and not tab.is_visible("Record them")
    expect scene.entries().count(entry => entry.event is :changed_together(_)) == 1
  })
}

test "a secretary links employers during the vote, and removes a link after it" with test_tabs {
  play(() => {
    scene = drafted(listed: [("Ada", "Acme"), ("Ben", "Birch")])
    scene.open()
    scene.vote(scene.secretary, ["Ada", "Ben"])
    tab = scene.secretary.open_tab("{scene.address()}/candidates")
    tab.click("Record changes")
    expect not tab.is_visible("Resignation")
    enter(tab, "Change of owner", ["Acme", "x".repeat(101)])
    tab.click("Record them")
    expect tab.has_text(css("dialog"), "Keep each employer to 100 characters.")
    tab.type("Now belongs to", "Holdco")
    enter(tab, "Change of owner", ["Birch", "Holdco"])
    tab.click("Record them")

    olga = joined("olga").open_tab("{scene.address()}/candidates")
    expect olga.texts(css(".links li")) == ["Acme belongs to Holdco", "Birch belongs to Holdco"]
    expect not olga.is_visible("Change the owner of Birch")
      and not olga.is_visible("Record changes")
    olga.click("Record")
    expect olga.texts(css(".step li"))
      == ["Acme's owner changed from none to Holdco", "Birch's owner changed from none to Holdco"]

    scene.close()
    tab.reload()
    tab.click("Change the owner of Birch")
    expect entered(tab, 0) == ["Birch", "Holdco"] and tab.has_text(css("dialog"), "A seat is empty")
    expect tab.texts(css("dialog .links li"))
      == ["Acme belongs to Holdco", "Birch belongs to Holdco"]
    tab.type("Now belongs to", "")
    tab.press("tab")
    tab.click("Record them")
    expect tab.is_visible("That's on the record. Ben takes seat 2.")
    tab.click("Record")
    expect tab.texts(css(".timeline strong"))[0] == "Birch's owner changed from Holdco to none"
    tab.click("Ben wins seat 2")
    expect tab.is_visible("After Birch changed owner")
  })
}

test "a member who moves within a group still holds its one seat" with test_tabs {
  play(() => {
    scene = three_seated()
    scene.record([:link("Oak", "Acme")])
    scene.hire("Ada", "Oak")
    tab = scene.secretary.open_tab(scene.address())
    expect tab.texts(css(".employers li"))[0] == "Acme group Acme · Oak 1 of 1 allowed At the cap"
    expect tab.texts(css(".seat small"))[0] == "Oak (Acme group)"
  })
}
