import server/scenarios { kill, start }
import ./main { play }
import ./people { invited }
import ./scene { Scene, drafted, member, new_draft }
import ./steps { counted_in_order }

with scenarios

const listed: [(Str, Str)] = [
  ("Ada", "Acme"), ("Ben", "Birch"), ("Cleo", "Cedar"), ("Dev", "BIRCH"), ("Eva", "Elm"),
  ("Finn", ""),
]

fn birch_draft() -> Scene {
  scene = drafted(seats: 3, listed: listed)
  scene.link("Birch", "Holdco")
  scene.link("Twig", "Birch")
  scene
}

// Ada, Ben and Cleo have the three seats, with a cap of one.
fn birch_counted() -> Scene {
  scene = birch_draft()
  scene.open()
  scene.vote(scene.secretary, listed.map(it => it.0))
  scene.close()
  scene
}

// The renames that are on the record.
fn recorded(scene: Scene) -> List<Text> {
  scene.entries().filter_map(entry => {
    if entry.event is :renamed(it) { "{it.from.name} > {it.to.name}" } else { none }
  })
}

// In the alphabetical order of their candidates.
fn employers(scene: Scene) -> List<Text> {
  scene.council().candidates.sorted_by(it => copy it.name).map(it => it.employer?.name else "")
}

test "a typo is mended in one draft alone, and leaves no record" {
  play(() => {
    mistyped: [(Str, Str)] = [("Ada", "Acme"), ("Ben", "Amce"), ("Cleo", "Birch")]
    scene = drafted(listed: mistyped)
    other = new_draft(scene.secretary, listed: mistyped)
    scene.rename("Amce", "Acme")
    expect employers(scene) == ["Acme", "Acme", "Birch"]
    expect employers(other) == ["Acme", "Amce", "Birch"]

    scene.open()
    scene.vote(scene.secretary, ["Ada", "Ben", "Cleo"])
    scene.close()
    expect scene.holders() == ["Ada", "Cleo"]
    expect scene.entries().map(it => copy it.event) == [:opened(none), :closed]
  })
}

test "a rename reaches every spelling, and both sides of the links" {
  play(() => {
    scene = birch_draft()
    scene.rename("birch.", " Yew ")
    expect employers(scene) == ["Acme", "Yew", "Cedar", "Yew", "Elm", ""]
    expect scene.links() == ["Twig > Yew", "Yew > Holdco"]
  })
}

test "when two become one, a link between them goes and their other links stay" {
  play(() => {
    merges: List<(Str, Str, List<Text>)> = [
      ("Twig", "Birch", ["Birch > Holdco"]),
      ("Birch", "TWIG", ["TWIG > Holdco"]),
      ("Birch", "Holdco", ["Twig > Holdco"]),
      ("Holdco", "Birch", ["Twig > Birch"]),
      ("Acme", "BIRCH", ["BIRCH > Holdco", "Twig > BIRCH"]),
      ("Birch", "Acme", ["Acme > Holdco", "Twig > Acme"]),
    ]
    (from, to, links) = merges[each(0..6)]
    scene = birch_draft()
    if each(false, true) { scene.open() }
    scene.rename(from, to)
    expect scene.links() == links
  })
}

test "two can become one if they have the same owner, but not if they'd have two or make a loop" {
  play(() => {
    scene = birch_draft()
    scene.link("Elm", "HOLDCO")
    council = scene.council()
    expect scene.rename("Elm", "Twig") fails e
      and e.message.starts_with("That would give Twig two owners, HOLDCO and Birch.")
    for (from, to) in [("Twig", "Holdco"), ("Holdco", "Twig")] {
      expect scene.rename(from, to) fails e and e.message.starts_with("That would make a loop")
    }

    expect scene.council() == council
    scene.rename("Elm", "Birch")
    expect scene.links() == ["Birch > Holdco", "Twig > Birch"]
  })
}

test "a page that's behind is refused if it was wrong about two becoming one, and only then" {
  play(() => {
    scene = birch_draft()
    (sam, seen) = (scene.secretary, Seen.of(scene.council().employers()))
    Scene { ..scene, secretary: invited("tess", :secretary).0 }.rename("Cedar", "Oak")
    expect sam.send(Server.renaming.rename(scene.id, seen, "Elm", "Oak")) fails e
      and e.message == "Oak is now in this election, so nothing was saved."
    expect sam.send(Server.renaming.rename(scene.id, seen, "Elm", "Cedar")) fails e
      and e.message == "Cedar is no longer in this election, so nothing was saved."

    sam.send(Server.renaming.rename(scene.id, seen, "Elm", "Fir"))
    expect employers(scene) == ["Acme", "Birch", "Oak", "BIRCH", "Fir", ""]
  })
}

test "a rename needs a secretary, an employer that's there, and a new name that's a change" {
  play(() => {
    scene = if each(false, true) { birch_counted() } else { birch_draft() }
    (council, entries) = (scene.council(), scene.entries())
    mistakes: List<(Str, Str, Str)> = [
      ("Elm", "", "Enter the new name."),
      ("Elm", " \u{200b}", "Enter the new name."),
      ("Elm", "Freelance ", `"Freelance" means no employer.`),
      ("Elm", "Elm", "That changes nothing."),
      ("ELM", " Elm ", "That changes nothing."),
      ("Fir", "Oak", "Fir is no longer in this election, so nothing was saved."),
      ("Independent", "Oak", "Independent is no longer in this election, so nothing was saved."),
    ]
    for (from, to, message) in mistakes {
      expect scene.rename(from, to) fails e and e.message == message
    }

    forged = Server.renaming.rename(scene.id, Seen.of(council.employers()), "Elm", "Oak")
    expect member("ann").send(forged) fails e and e.kind is :forbidden
    expect scene.council() == council and scene.entries() == entries

    scene.rename("Elm", "ELM")
    scene.rename("Birch", "Birch")
    expect employers(scene) == ["Acme", "Birch", "Cedar", "Birch", "ELM", ""]
  })
}

test "after the count, a rename is one entry, and reaches those who have stepped down" {
  play(() => {
    scene = birch_counted()
    scene.withdraw("Dev")
    (entries, counts) = (scene.entries(), scene.counts())
    scene.rename(each("Birch", "BIRCH"), "Rowan")
    expect employers(scene) == ["Acme", "Rowan", "Cedar", "Rowan", "Elm", ""]
    expect scene.links() == ["Rowan > Holdco", "Twig > Rowan"]
    expect scene.holders() == ["Ada", "Ben", "Cleo"] and scene.counts() == counts
    expect scene.entries()[..entries.size] == entries and scene.entries().size == entries.size + 1
    expect recorded(scene) == ["Birch > Rowan"]
  })
}

test "a rename that only mends one spelling names that spelling" {
  play(() => {
    scene = birch_counted()
    scene.rename("Birch", "Birch")
    expect recorded(scene) == ["BIRCH > Birch"]
  })
}

test "a later count has a group's new name, and an earlier one keeps its old name" {
  play(() => {
    scene = birch_counted()
    scene.rename("Holdco", "Summit")
    scene.resign("Ada")
    expect scene.holders() == ["Eva", "Ben", "Cleo"]
    kill()
    start([])
    expect scene.counts().map(count => count.skipped.get(scene.number("Dev")))
      == [none, none, :group_at_cap("Holdco"), :group_at_cap("Summit")]
  })
}

test "a rename that would break the cap is refused, until a link and a resignation are recorded" {
  play(() => {
    scene = birch_counted()
    (council, entries) = (scene.council(), scene.entries())
    expect scene.rename("Acme", "Cedar") fails e
      and e.message.starts_with("That would put Cedar over the cap, with Ada and Cleo. One of")
    expect scene.rename(each("Twig", "Birch", "Holdco"), "Acme") fails e
      and e.message.contains("group over the cap, with Ada and Ben.")
    expect scene.council() == council and scene.entries() == entries

    scene.record([:link("Acme", "Cedar"), scene.resigning("Ada")])
    scene.rename("Acme", "Cedar")
    expect scene.holders() == ["Eva", "Ben", "Cleo"]
    expect scene.links() == ["Birch > Holdco", "Twig > Birch"]
  })
}

test "an empty seat is counted again under the new name" {
  play(() => {
    scene = counted_in_order([("Ada", "Acme"), ("Ben", "Acme")], seats: 2)
    scene.rename("Acme", "Apex")
    expect scene.holders() == ["Ada", "empty"]
    expect scene.counts().map(count => count.skipped.get(scene.number("Ben")))
      == [none, :at_cap("Acme"), :at_cap("Apex")]
  })
}
