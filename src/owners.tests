import test_tabs { BrowserTab, css }
import server/scenarios { wait }
import ./main { play }
import ./scene { Scene, drafted, member }
import ./voting

with scenarios

// Three of these employers are one company.
pub fn acme_draft() -> Scene {
  drafted(seats: 4, listed: [
    ("Ada", "Acme"),
    ("Ben", "Acme Inc"),
    ("Cleo", "Acme Cloud"),
    ("Dev", "Birch"),
    ("Eva", "Self-employed"),
    ("Finn", "Self-employed"),
  ])
}

pub fn linked_draft() -> Scene {
  scene = acme_draft()
  scene.link("Acme Inc", "Acme")
  scene.link("Acme Cloud", "ACME, Inc.")
  scene
}

const acme_links: List<Text> = ["Acme Cloud > ACME, Inc.", "Acme Inc > Acme"]

test "employers that are linked in a draft share one cap" {
  play(() => {
    scene = linked_draft()
    scene.open()
    scene.vote(member("ann"), ["Ada", "Ben", "Cleo", "Dev", "Eva", "Finn"])
    scene.close()
    expect scene.holders() == ["Ada", "Dev", "Eva", "Finn"]
    for count in scene.counts()[1..] {
      for number in scene.ranking(["Ben", "Cleo"]) {
        expect count.skipped.get(number) == :group_at_cap("Acme")
      }
    }
  })
}

test "a loop is refused, and so is a link to or from no employer" {
  play(() => {
    scene = linked_draft()
    loop_refusal = "That would make a loop, in which an employer belongs to itself."
    mistakes: List<(Str, Str, Str)> = [
      ("Acme", "Acme Cloud", loop_refusal),
      ("Birch", "birch", loop_refusal),
      ("Birch", "Independent", `"Independent" means no employer, so it can't be linked.`),
      (" n/a ", "Acme", `"n/a" means no employer, so it can't be linked.`),
      ("Acme Inc", "None", `"None" means no employer, so it can't be linked.`),
      ("Acme Inc", "\u{200b}", "Enter an employer's name."),
      ("", "Acme", "Enter an employer's name."),
    ]
    for (employer, owner, message) in mistakes {
      expect scene.link(employer, Text(owner)) fails e and e.message == message
    }

    expect member("ann").send(Server.owners.set(scene.id, Seen.of([]), "Birch", "Acme")) fails e
      and e.kind is :forbidden
    expect scene.links() == acme_links
  })
}

test "a draft's link is changed or removed under any spelling, and leaves no record" {
  play(() => {
    scene = linked_draft()
    scene.link("ACME CLOUD", "Holdco")
    expect scene.links() == ["Acme Cloud > Holdco", "Acme Inc > Acme"]
    scene.link("acme, inc", none)
    expect scene.links() == ["Acme Cloud > Holdco"] and scene.entries().is_empty()

    scene.open()
    expect scene.link("Birch", "Acme") fails e
      and e.message.starts_with("Voting has already opened")
  })
}

test "a page that's behind can't open the vote or overwrite a link, but can add another" {
  play(() => {
    scene = linked_draft()
    (sam, seen) = (scene.secretary, scene.council())
    scene.as_tess().link("Birch", "Oak")
    expect sam.send(Server.voting.open(scene.id, Seen.of(seen), none)) fails e
      and e.code == "changed_elsewhere"
    expect sam.send(Server.owners.set(scene.id, Seen.of(seen.links), "birch", "Acme")) fails e
      and e.message == "Birch's owner has changed to Oak, so nothing was saved."

    sam.send(Server.owners.set(scene.id, Seen.of(seen.links), "Elm", "Oak"))
    expect scene.links() == acme_links + ["Birch > Oak", "Elm > Oak"]
  })
}

test "the links stop at 100, and those can still be changed" {
  play(() => {
    scene = drafted()
    for number in 1..=100 {
      scene.secretary.send(Server.owners.set(scene.id, Seen.of([]), "F{number}", "Acme"))
    }

    expect scene.link("Birch", "Acme") fails e
      and e.message == "An election can have up to 100 links."
    scene.link("F1", "Birch")
    expect scene.links().size == 100
  })
}

// ## Through the page

test "a member sees each candidate's group on the ballot, in the lists and in the skips"
    with test_tabs {
  play(() => {
    (scene, ann) = (linked_draft(), member("ann"))
    scene.link("Oak", "Pine")
    scene.open()
    tab = ann.open_tab(scene.address())
    expect tab.is_visible("4 seats · at most 1 for one employer or group · 6 candidates")
    expect tab.texts(css(".candidates .who")).sorted() == [
      "Ada Acme (Acme group)",
      "Ben Acme Inc (Acme group)",
      "Cleo Acme Cloud (Acme group)",
      "Dev Birch",
      "Eva Independent",
      "Finn Independent",
    ]
    tab.click("Rank Cleo")
    expect tab.texts(css(".ranked .who")) == ["Cleo Acme Cloud (Acme group)"]
    tab.click("Undo changes")

    tab.click("Candidates")
    expect tab.texts(css(".employers li")) == [
      "Acme group Acme · Acme Cloud · Acme Inc 3 candidates Only 1 can sit",
      "Birch 1 candidate",
      "Pine group Oak · Pine 0 candidates",
      "Independent 2 candidates No cap",
    ]

    scene.vote(ann, ["Cleo", "Ada", "Ben", "Dev", "Eva", "Finn"])
    scene.close()
    tab.visit(scene.address())
    expect tab.texts(css(".seat small"))
      == ["Acme Cloud (Acme group)", "Birch", "Independent", "Independent"]
    expect tab.texts(css(".bench .badge")) == ["Group at the cap", "Group at the cap"]
    expect tab.texts(css(".employers li")) == [
      "Acme group Acme · Acme Cloud · Acme Inc 1 of 1 allowed At the cap",
      "Birch 1 of 1 allowed At the cap",
      "Pine group Oak · Pine 0 of 1 allowed",
      "Independent 2 seats No cap",
    ]

    tab.visit("{scene.address()}/rounds?count=2")
    expect tab.texts(css(".skipped .warning")).sorted()
      == ["Ada: the Acme group is at the cap", "Ben: the Acme group is at the cap"]
    tab.click("How it works")
    expect tab.is_visible("Related employers share one cap")
  })
}

fn add_link(tab: BrowserTab, employer: Str, owner: Str) {
  tab.click("Add a link")
  tab.type(css("dialog [name=employer]"), employer)
  tab.type("Belongs to", owner)
  tab.press("tab")  // This closes the suggestions, which cover the buttons.
  tab.click("Save")
}

fn look_alikes(tab: BrowserTab) -> List<Text> { tab.texts(css("section .look-alikes li")) }

test "a draft points out names that look related, until a secretary links them" with test_tabs {
  play(() => {
    scene = acme_draft()
    tab = scene.secretary.open_tab(scene.address())
    expect look_alikes(tab) == ["Acme and Acme Cloud", "Acme and Acme Inc"]
    add_link(tab, "Acme Inc", "Acme")
    expect look_alikes(tab) == ["Acme and Acme Cloud"]
    add_link(tab, "Acme Cloud", "ACME, Inc.")
    expect look_alikes(tab).is_empty()
    expect tab.texts(css(".links li"))
      == ["Acme Cloud belongs to ACME, Inc.", "Acme Inc belongs to Acme"]

    add_link(tab, "Acme", "Acme Cloud")
    expect tab.has_text(css("dialog"), "That would make a loop")
      and tab.value("Belongs to") == "Acme Cloud"
    tab.click("Cancel")

    // An owner with no candidate is pointed out too, whatever its capitals.
    tab.click("Change the owner of Acme Cloud")
    tab.type("Belongs to", "BIRCHWOOD")
    tab.click("Save")
    expect look_alikes(tab) == ["Acme and Acme Cloud", "Birch and BIRCHWOOD"]
    tab.click("Remove the owner of Acme Cloud")
    expect scene.links() == ["Acme Inc > Acme"]

    tab.click("Open voting")
    expect tab.texts(css("dialog li")) == ["Acme Inc belongs to Acme", "Acme and Acme Cloud"]
    tab.click("Open the vote")
    expect tab.is_visible("Voting is open")
  })
}

test "after opening, only a secretary is shown the names that look related" with test_tabs {
  play(() => {
    scene = acme_draft()
    scene.open()
    if each(false, true) { scene.close() }
    tab = scene.secretary.open_tab("{scene.address()}/candidates")
    expect look_alikes(tab) == ["Acme and Acme Cloud", "Acme and Acme Inc"]
    scene.record([:link("Acme Inc", "Acme")])
    tab.reload()
    expect look_alikes(tab) == ["Acme and Acme Cloud"]

    ann = member("ann").open_tab("{scene.address()}/candidates")
    expect ann.is_visible("Owners") and look_alikes(ann).is_empty()
  })
}

test "a link that another secretary adds stops the opening, until it has been seen" with test_tabs {
  play(() => {
    scene = linked_draft()
    tab = scene.secretary.open_tab(scene.address())
    tab.click("Open voting")
    scene.as_tess().link("Birch", "Acme")
    wait(each(0s, 20s))
    tab.click("Open the vote")
    expect scene.entries().is_empty() and tab.has_text(css("dialog"), "Birch belongs to Acme")
    tab.click("Open the vote")
    expect tab.is_visible("Voting is open")
  })
}
