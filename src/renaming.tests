import tasks
import test_tabs { BrowserTab, css }
import server/scenarios { becomes_true, kill, start, wait }
import ../share/groups { employer, links_of }
import ./account { joined }
import ./ballots
import ./main { play }
import ./scene { Scene, drafted, member, new_draft, third_seat_empty, three_seat_draft }

with scenarios

fn birch_draft() -> Scene {
  scene = three_seat_draft(devs_employer: "BIRCH")
  scene.link("Birch", "Holdco")
  scene.link("Twig", "Birch")
  scene
}

// The renames that are on the record.
fn recorded(scene: Scene) -> List<Text> {
  scene.entries().filter_map(entry => {
    if entry.event is :renamed(it) { "{it.from.name} > {it.to.name}" } else { none }
  })
}

// In the alphabetical order of their candidates.
fn employers(scene: Scene) -> List<Text> {
  scene.council().candidates.sorted_by(it => copy it.name).map(it => it.employer?.name else "")
}

test "a typo is mended in one draft alone, and leaves no record" {
  play(() => {
    mistyped: [(Str, Str)] = [("Ada", "Acme"), ("Ben", "Amce"), ("Cleo", "Birch")]
    scene = drafted(listed: mistyped)
    other = new_draft(scene.secretary, listed: mistyped)
    scene.rename("Amce", "Acme")
    expect employers(scene) == ["Acme", "Acme", "Birch"]
    expect employers(other) == ["Acme", "Amce", "Birch"]

    scene.open()
    scene.vote(scene.secretary, ["Ada", "Ben", "Cleo"])
    scene.close()
    expect scene.holders() == ["Ada", "Cleo"]
    expect scene.entries().map(it => copy it.event) == [:opened(none), :closed]
  })
}

test "a rename reaches every spelling, and both sides of the links" {
  play(() => {
    scene = birch_draft()
    scene.rename("birch.", " Yew ")
    expect employers(scene) == ["Acme", "Yew", "Cedar", "Yew", "Elm", ""]
    expect scene.links() == ["Twig > Yew", "Yew > Holdco"]
  })
}

test "when two become one, a link between them goes and their other links stay" {
  play(() => {
    merges: List<(Str, Str, List<Text>)> = [
      ("Twig", "Birch", ["Birch > Holdco"]),
      ("Birch", "TWIG", ["TWIG > Holdco"]),
      ("Birch", "Holdco", ["Twig > Holdco"]),
      ("Holdco", "Birch", ["Twig > Birch"]),
      ("Acme", "BIRCH", ["BIRCH > Holdco", "Twig > BIRCH"]),
      ("Birch", "Acme", ["Acme > Holdco", "Twig > Acme"]),
    ]
    (from, to, links) = merges[each(0..6)]
    scene = birch_draft()
    if each(false, true) { scene.open() }
    scene.rename(from, to)
    expect scene.links() == links
  })
}

test "two can become one if they have the same owner, but not if they'd have two or make a loop" {
  play(() => {
    scene = birch_draft()
    scene.link("Elm", "HOLDCO")
    council = scene.council()
    expect scene.rename("Elm", "Twig") fails e
      and e.message.starts_with("That would give Twig two owners, HOLDCO and Birch.")
    for (from, to) in [("Twig", "Holdco"), ("Holdco", "Twig")] {
      expect scene.rename(from, to) fails e and e.message.starts_with("That would make a loop")
    }

    expect scene.council() == council
    scene.rename("Elm", "Birch")
    expect scene.links() == ["Birch > Holdco", "Twig > Birch"]
  })
}

test "a page that's behind is refused if it was wrong about two becoming one, and only then" {
  play(() => {
    scene = birch_draft()
    (sam, seen) = (scene.secretary, Seen.of(scene.council().employers()))
    scene.as_tess().rename("Cedar", "Oak")
    expect sam.send(Server.renaming.rename(scene.id, seen, "Elm", "Oak")) fails e
      and e.message == "Oak is now in this election, so nothing was saved."
    expect sam.send(Server.renaming.rename(scene.id, seen, "Elm", "Cedar")) fails e
      and e.message == "Cedar is no longer in this election, so nothing was saved."

    sam.send(Server.renaming.rename(scene.id, seen, "Elm", "Fir"))
    expect employers(scene) == ["Acme", "Birch", "Oak", "BIRCH", "Fir", ""]
  })
}

test "a rename needs a secretary, an employer that's there, and a new name that's a change" {
  play(() => {
    scene = if each(false, true) { birch_draft().counted_in_order() } else { birch_draft() }
    (council, entries) = (scene.council(), scene.entries())
    mistakes: List<(Str, Str, Str)> = [
      ("Elm", "", "Enter the new name."),
      ("Elm", " \u{200b}", "Enter the new name."),
      ("Elm", "Freelance ", `"Freelance" means no employer.`),
      ("Elm", "Elm", "That changes nothing."),
      ("ELM", " Elm ", "That changes nothing."),
      ("Fir", "Oak", "Fir is no longer in this election, so nothing was saved."),
      ("Independent", "Oak", "Independent is no longer in this election, so nothing was saved."),
    ]
    for (from, to, message) in mistakes {
      expect scene.rename(from, to) fails e and e.message == message
    }

    forged = Server.renaming.rename(scene.id, Seen.of(council.employers()), "Elm", "Oak")
    expect member("ann").send(forged) fails e and e.kind is :forbidden
    expect scene.council() == council and scene.entries() == entries

    scene.rename("Elm", "ELM")
    scene.rename("Birch", "Birch")
    expect employers(scene) == ["Acme", "Birch", "Cedar", "Birch", "ELM", ""]
  })
}

test "after the count, a rename is one entry, and reaches those who have stepped down" {
  play(() => {
    scene = birch_draft().counted_in_order()
    scene.withdraw("Dev")
    (entries, counts) = (scene.entries(), scene.counts())
    scene.rename(each("Birch", "BIRCH"), "Rowan")
    expect employers(scene) == ["Acme", "Rowan", "Cedar", "Rowan", "Elm", ""]
    expect scene.links() == ["Rowan > Holdco", "Twig > Rowan"]
    expect scene.holders() == ["Ada", "Ben", "Cleo"] and scene.counts() == counts
    expect scene.entries()[..entries.size] == entries and scene.entries().size == entries.size + 1
    expect recorded(scene) == ["Birch > Rowan"]
  })
}

test "a rename that only mends one spelling names that spelling" {
  play(() => {
    scene = birch_draft().counted_in_order()
    scene.rename("Birch", "Birch")
    expect recorded(scene) == ["BIRCH > Birch"]
  })
}

test "a later count has a group's new name, and an earlier one keeps its old name" {
  play(() => {
    scene = birch_draft().counted_in_order()
    scene.rename("Holdco", "Summit")
    scene.resign("Ada")
    expect scene.holders() == ["Eva", "Ben", "Cleo"]
    kill()
    start([])
    expect scene.counts().map(count => count.skipped.get(scene.number("Dev")))
      == [none, none, :group_at_cap("Holdco"), :group_at_cap("Summit")]
  })
}

test "a rename that would break the cap is refused, until a link and a resignation are recorded" {
  play(() => {
    scene = birch_draft().counted_in_order()
    (council, entries) = (scene.council(), scene.entries())
    expect scene.rename("Acme", "Cedar") fails e
      and e.message.starts_with("That would put Cedar over the cap, with Ada and Cleo. One of")
    expect scene.rename(each("Twig", "Birch", "Holdco"), "Acme") fails e
      and e.message.contains("group over the cap, with Ada and Ben.")
    expect scene.council() == council and scene.entries() == entries

    scene.record([:link("Acme", "Cedar"), scene.resigning("Ada")])
    scene.rename("Acme", "Cedar")
    expect scene.holders() == ["Eva", "Ben", "Cleo"]
    expect scene.links() == ["Birch > Holdco", "Twig > Birch"]
  })
}

test "that refusal names both members, and says what to do first" {
  play(() => {
    expect third_seat_empty().rename("Birch", "Acme") fails e
      and e.message
        == "That would put Acme over the cap, with Ada and Cleo. One of them must resign. First use Record changes to save that together with a link between the two employers."
  })
}

test "an empty seat is counted again under the new name" {
  play(() => {
    scene = drafted(seats: 2, listed: [("Ada", "Acme"), ("Ben", "Acme")]).counted_in_order()
    scene.rename("Acme", "Apex")
    expect scene.holders() == ["Ada", "empty"]
    expect scene.counts().map(count => count.skipped.get(scene.number("Ben")))
      == [none, :at_cap("Acme"), :at_cap("Apex")]
  })
}

// Each of five firms belongs to a later one, or to none, so there's no loop to begin with. The
// links that are wanted are the old ones with the name replaced, less any repeat or link to itself.
test "in every small tree of owners, a rename keeps the links, or is refused for good reason" {
  for code in 0..5.pow(4) {
    owned = [0, 1, 2, 3].map(it => (it, code / 5.pow(it) % 5)).filter(it => it.1 > it.0)
    before = Council { seats: 1, cap: 1, links: links_between(owned) }
    for from in 0..5 {
      for to in 0..5 {
        moved = owned.map(((below, above)) => {
          (if below == from { to } else { below }, if above == from { to } else { above })
        })

        wanted = links_between(Set.of(moved.filter(it => it.0 != it.1)).into_list())
        change = Rename { from: employer("{from}"), to: employer("{to}") }
        if groups.are_sound(wanted) {
          expect judged(before, change).links == wanted
        } else {
          expect judged(before, change) fails _
        }
      }
    }
  }
}

fn links_between(pairs: [(Int, Int)]) -> List<groups.Link> {
  names: [Str] = ["0", "1", "2", "3", "4"]
  links_of(pairs.map(((below, above)) => (names[below], names[above])))
}

test "of two renames at once that clash, just one is saved" {
  play(() => {
    scene = birch_draft().counted_in_order()
    (secretaries, seen) =
      ([copy scene.secretary, scene.as_tess().secretary], Seen.of(scene.council().employers()))
    rivals: List<(Str, Str)> = each(
      [("Birch", "Rowan"), ("Birch", "Oak")],
      [("Elm", "Oak"), ("Cedar", "Oak")],
      [("Elm", "Cedar"), ("Cedar", "Elm")],
    )
    simulate(only: [], () => {
      replies = tasks.map_index(2, i => {
        secretaries[i].post_call(Server.renaming.rename(scene.id, seen, rivals[i].0, rivals[i].1))
      })

      expect replies.all(reply => reply.status() < 500)
      expect replies.count(reply => reply.status() == 200) == 1
      (from, to) = rivals[if replies[0].status() == 200 { 0 } else { 1 }]
      expect recorded(scene) == ["{from} > {to}"] and scene.holders() == ["Ada", "Ben", "Cleo"]
    })
  })
}

test "a rename is saved whole or not at all, even if the server crashes or its disk fails" {
  play(() => {
    scene = birch_draft().counted_in_order()
    (council, entries) = (scene.council(), scene.entries())
    call = Server.renaming.rename(scene.id, Seen.of(council.employers()), "Birch", "Rowan")
    reply = simulate(() => scene.secretary.post_call(call))
    kill()
    start([])
    if scene.entries() == entries {
      expect scene.council() == council and reply.end is not :status(200)
    } else {
      expect employers(scene) == ["Acme", "Rowan", "Cedar", "Rowan", "Elm", ""]
      expect scene.links() == ["Rowan > Holdco", "Twig > Rowan"]
      expect recorded(scene) == ["Birch > Rowan"]
    }
  })
}

// ## Through the page

fn candidates_tab(scene: Scene) -> BrowserTab {
  scene.secretary.open_tab("{scene.address()}/candidates")
}

fn rename_in(tab: BrowserTab, employer: Str, new_name: Str) {
  tab.click("Rename {employer}")
  tab.type("New name", new_name)
  tab.click("Rename")
}

fn warnings(tab: BrowserTab) -> List<Text> { tab.texts(css("dialog .warning")) }

test "a secretary renames an employer from the list, and an observer reads that" with test_tabs {
  play(() => {
    scene = birch_draft().counted_in_order()
    scene.withdraw("Dev")
    tab = candidates_tab(scene)

    // The list has the spelling of whoever came first in the lot.
    rename_in(
      tab,
      if scene.number("Ben") < scene.number("Dev") { "Birch" } else { "BIRCH" },
      "Rowan",
    )
    expect tab.is_visible("That's on the record.") and not tab.is_visible("New name")

    olga = joined("olga").open_tab("{scene.address()}/candidates")
    expect olga.texts(css(".candidates .who")).sorted() == [
      "Ada Acme",
      "Ben Rowan (Holdco group)",
      "Cleo Cedar",
      "Dev Rowan (Holdco group)",
      "Eva Elm",
      "Finn Independent",
    ]
    expect olga.texts(css(".links li")) == ["Rowan belongs to Holdco", "Twig belongs to Rowan"]
    expect olga.count(css(".employers button")) == 0
    olga.click("Record")
    expect olga.texts(css(".timeline > li:first-child :is(strong, small, a)"))
      == ["Birch was renamed Rowan", "Mar 1, 2027, 9:00 AM · recorded by sam"]
  })
}

test "the skips name a group as it was at each count" with test_tabs {
  play(() => {
    scene = birch_draft().counted_in_order()
    tab = candidates_tab(scene)
    rename_in(tab, "Holdco", "Summit")
    expect tab.texts(css(".candidates .who")).has("Ben Birch (Summit group)")
    scene.resign("Ada")
    kill()
    start([])
    for (count, group) in [(3, "Holdco"), (4, "Summit")] {
      tab.visit("{scene.address()}/rounds?count={count}")
      expect tab.texts(css(".skipped .warning")) == ["Dev: the {group} group is at the cap"]
    }
  })
}

test "the form says first that two employers will become one" with test_tabs {
  play(() => {
    scene = birch_draft().counted_in_order()
    tab = candidates_tab(scene)
    tab.click("Rename Elm")
    expect tab.value("New name") == "Elm"
    for alone in ["ELM", "Cedar Inc", ""] {
      tab.type("New name", alone)
      expect warnings(tab).is_empty()
    }

    // The last begins with a Cyrillic letter.
    for (typed, other) in [("hold-co", "Holdco"), ("\u{421}edar", "Cedar"), ("CEDAR", "Cedar")] {
      tab.type("New name", typed)
      expect warnings(tab) == ["Elm and {other} will become one employer, with one cap."]
    }

    tab.click("Rename")
    expect tab.texts(css(".candidates .who")).filter(it => it.ends_with("CEDAR")).sorted()
      == ["Cleo CEDAR", "Eva CEDAR"]
    expect tab.texts(css(".employers li")).size == 4
      and tab.texts(css(".employers li"))[1] == "CEDAR 2 candidates Only 1 can sit"
    scene.resign("Ada")
    expect scene.holders() == ["Finn", "Ben", "Cleo"]
  })
}

test "an employer that's only in a link is renamed into its owner" with test_tabs {
  play(() => {
    tab = candidates_tab(birch_draft().counted_in_order())
    rename_in(tab, "Twig", "Birch")
    expect tab.texts(css(".links li")) == ["Birch belongs to Holdco"]
    expect tab.texts(css(".candidates .who")).filter(it => it.contains("group")).sorted()
      == ["Ben Birch (Holdco group)", "Dev Birch (Holdco group)"]
  })
}

test "the form says why a name is refused, or that the old one has gone" with test_tabs {
  play(() => {
    scene = birch_draft().counted_in_order()
    tab = candidates_tab(scene)
    tab.click("Rename Elm")
    mistakes: List<(Text, Text)> = [
      ("", "Enter the new name."),
      ("Freelance", `"Freelance" means no employer.`),
      ("Elm", "That changes nothing."),
      ("x".repeat(101), "Keep the employer to 100 characters."),
    ]
    for (new_name, message) in mistakes {
      tab.type("New name", new_name)
      tab.click("Rename")
      expect tab.has_text(css("dialog"), message)
    }

    tab.type("New name", "ELM")
    tab.click("Rename")
    tab.click("Rename ELM")
    tab.type("New name", "Fir")
    scene.as_tess().rename("ELM", "Oak")

    // If the change has reached the form, the first press is stopped without being sent.
    if each(false, true) {
      wait(20s)
      tab.click("Rename")
      expect tab.count(css("dialog .form-error")) == 1
    }

    tab.click("Rename")
    expect tab.has_text(css("dialog"), "ELM is no longer in this election")
    expect scene.candidate("Eva").employer?.name == "Oak"
    expect recorded(scene) == ["Elm > ELM", "ELM > Oak"]
  })
}

test "a name that someone else takes meanwhile stops the press, until that's seen" with test_tabs {
  play(() => {
    scene = birch_draft().counted_in_order()
    tab = candidates_tab(scene)
    tab.click("Rename Elm")
    tab.type("New name", "Oak")
    scene.as_tess().rename("Cedar", "Oak")
    wait(each(0s, 20s))
    tab.click("Rename")
    expect recorded(scene) == ["Cedar > Oak"]
    expect warnings(tab) == ["Elm and Oak will become one employer, with one cap."]
    tab.click("Rename")
    expect recorded(scene) == ["Cedar > Oak", "Elm > Oak"]
  })
}

test "a draft's list of employers mends a typo" with test_tabs {
  play(() => {
    scene = drafted(listed: [("Ada", "Acme"), ("Ben", "Amce"), ("Cleo", "Birch")])
    tab = scene.secretary.open_tab(scene.address())
    rename_in(tab, "Amce", "Acme")
    expect tab.texts(css(".employers li"))
      == ["Acme 2 candidates Only 1 can sit", "Birch 1 candidate"]
    expect not tab.screen().contains("on the record")
  })
}

test "a rename during the vote is recorded once, whatever the network does" with test_tabs {
  play(() => {
    (scene, ann) = (drafted(listed: [("Ada", "Acme"), ("Ben", "Birch")]), member("ann"))
    scene.open()
    scene.vote(ann, ["Ada", "Ben"])
    tab = candidates_tab(scene)
    tab.set_network(each(:lost_reply(1), :lost_request(1), :repeat(5s)), only: "renaming")
    rename_in(tab, "Birch", "Acme group")
    expect becomes_true(45s, () => tab.is_visible("That's on the record."))
    wait(45s)
    expect recorded(scene) == ["Birch > Acme group"] and not tab.is_visible("New name")
    expect scene.counts().is_empty()
    expect ann.send(Server.ballots.mine(scene.id)) == scene.ranking(["Ada", "Ben"])
    expect tab.texts(css(".look-alikes li")) == ["Acme and Acme group"]

    anns = ann.open_tab("{scene.address()}/candidates")
    expect anns.texts(css(".employers li")) == ["Acme 1 candidate", "Acme group 1 candidate"]
    expect anns.count(css(".look-alikes, .employers button")) == 0
  })
}

test "the recount of an empty seat is listed under its rename" with test_tabs {
  play(() => {
    tab = candidates_tab(
      drafted(seats: 2, listed: [("Ada", "Acme"), ("Ben", "Acme")]).counted_in_order()
    )
    tab.click("Rename Acme")
    expect tab.has_text(css("dialog"), "A seat is empty")
    tab.type("New name", "Apex")
    tab.click("Rename")
    tab.click("Rounds")
    expect tab.texts(css(".count-list h3")) == ["First count", "After Acme was renamed Apex"]
  })
}
