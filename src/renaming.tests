import server/scenarios
import ./main { play }
import ./people { invited }
import ./scene { Scene, drafted, member, new_draft }

with scenarios

const listed: [(Str, Str)] = [
  ("Ada", "Acme"), ("Ben", "Birch"), ("Cleo", "Cedar"), ("Dev", "BIRCH"), ("Eva", "Elm"),
  ("Finn", ""),
]

fn birch_draft() -> Scene {
  scene = drafted(seats: 3, listed: listed)
  scene.link("Birch", "Holdco")
  scene.link("Twig", "Birch")
  scene
}

// In the alphabetical order of their candidates.
fn employers(scene: Scene) -> List<Text> {
  scene.council().candidates.sorted_by(it => copy it.name).map(it => it.employer?.name else "")
}

test "a typo is mended in one draft alone, and leaves no record" {
  play(() => {
    mistyped: [(Str, Str)] = [("Ada", "Acme"), ("Ben", "Amce"), ("Cleo", "Birch")]
    scene = drafted(listed: mistyped)
    other = new_draft(scene.secretary, listed: mistyped)
    scene.rename("Amce", "Acme")
    expect employers(scene) == ["Acme", "Acme", "Birch"]
    expect employers(other) == ["Acme", "Amce", "Birch"]

    scene.open()
    scene.vote(scene.secretary, ["Ada", "Ben", "Cleo"])
    scene.close()
    expect scene.holders() == ["Ada", "Cleo"]
    expect scene.entries().map(it => copy it.event) == [:opened(none), :closed]
  })
}

test "a rename reaches every spelling, and both sides of the links" {
  play(() => {
    scene = birch_draft()
    scene.rename("birch.", " Yew ")
    expect employers(scene) == ["Acme", "Yew", "Cedar", "Yew", "Elm", ""]
    expect scene.links() == ["Twig > Yew", "Yew > Holdco"]
  })
}

test "when two become one, a link between them goes and their other links stay" {
  play(() => {
    merges: List<(Str, Str, List<Text>)> = [
      ("Twig", "Birch", ["Birch > Holdco"]),
      ("Birch", "TWIG", ["TWIG > Holdco"]),
      ("Birch", "Holdco", ["Twig > Holdco"]),
      ("Holdco", "Birch", ["Twig > Birch"]),
      ("Acme", "BIRCH", ["BIRCH > Holdco", "Twig > BIRCH"]),
      ("Birch", "Acme", ["Acme > Holdco", "Twig > Acme"]),
    ]
    (from, to, links) = merges[each(0..6)]
    scene = birch_draft()
    scene.rename(from, to)
    expect scene.links() == links
  })
}

test "two can become one if they have the same owner, but not if they'd have two or make a loop" {
  play(() => {
    scene = birch_draft()
    scene.link("Elm", "HOLDCO")
    council = scene.council()
    expect scene.rename("Elm", "Twig") fails e
      and e.message.starts_with("That would give Twig two owners, HOLDCO and Birch.")
    for (from, to) in [("Twig", "Holdco"), ("Holdco", "Twig")] {
      expect scene.rename(from, to) fails e and e.message.starts_with("That would make a loop")
    }

    expect scene.council() == council
    scene.rename("Elm", "Birch")
    expect scene.links() == ["Birch > Holdco", "Twig > Birch"]
  })
}

test "a page that's behind is refused if it was wrong about two becoming one, and only then" {
  play(() => {
    scene = birch_draft()
    (sam, seen) = (scene.secretary, Seen.of(scene.council().employers()))
    Scene { ..scene, secretary: invited("tess", :secretary).0 }.rename("Cedar", "Oak")
    expect sam.send(Server.renaming.rename(scene.id, seen, "Elm", "Oak")) fails e
      and e.message == "Oak is now in this election, so nothing was saved."
    expect sam.send(Server.renaming.rename(scene.id, seen, "Elm", "Cedar")) fails e
      and e.message == "Cedar is no longer in this election, so nothing was saved."

    sam.send(Server.renaming.rename(scene.id, seen, "Elm", "Fir"))
    expect employers(scene) == ["Acme", "Birch", "Oak", "BIRCH", "Fir", ""]
  })
}

test "a rename needs a secretary, an employer that's there, and a new name that's a change" {
  play(() => {
    scene = birch_draft()
    council = scene.council()
    mistakes: List<(Str, Str, Str)> = [
      ("Elm", "", "Enter the new name."),
      ("Elm", " \u{200b}", "Enter the new name."),
      ("Elm", "Freelance ", `"Freelance" means no employer.`),
      ("Elm", "Elm", "That changes nothing."),
      ("ELM", " Elm ", "That changes nothing."),
      ("Fir", "Oak", "Fir is no longer in this election, so nothing was saved."),
      ("Independent", "Oak", "Independent is no longer in this election, so nothing was saved."),
    ]
    for (from, to, message) in mistakes {
      expect scene.rename(from, to) fails e and e.message == message
    }

    forged = Server.renaming.rename(scene.id, Seen.of(council.employers()), "Elm", "Oak")
    expect member("ann").send(forged) fails e and e.kind is :forbidden
    expect scene.council() == council

    scene.rename("Elm", "ELM")
    scene.rename("Birch", "Birch")
    expect employers(scene) == ["Acme", "Birch", "Cedar", "Birch", "ELM", ""]
  })
}
