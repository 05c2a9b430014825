import tasks
import test_tabs { BoundingBox, BrowserTab, css }
import server/scenarios { TestClient, anonymous, becomes_true, kill, start, wait }
import ../share/nominee { Nominee }
import ./account { joined }
import ./candidates
import ./elections { Details }
import ./main { play }
import ./people { invited }
import ./scene { Scene, drafted, member, opened }

with scenarios

test "voting again replaces a member's ballot, and they can take it back" {
  play(() => {
    (scene, ann) = (opened(), member("ann"))
    scene.vote(ann, ["Ada"])
    scene.vote(ann, ["Cleo", "Ada"])
    saved = ann.send(Server.ballots.mine(scene.id))
    expect saved == scene.ranking(["Cleo", "Ada"]) and scene.ballots_cast() == 1
    ann.send(Server.ballots.take_back(scene.id, Seen.of(saved)))
    expect scene.ballots_cast() == 0
  })
}

test "a ballot has to rank real candidates, once each" {
  play(() => {
    (scene, ann) = (opened(), member("ann"))
    mistakes: List<(Ranking, Str)> = [
      ([], "Rank at least one candidate."),
      ([0, 1, 0], "Rank each candidate only once."),
      ([5], "Your ballot ranks someone who isn't a candidate."),
      ([0, -1], "Your ballot ranks someone who isn't a candidate."),
    ]
    for (ranking, message) in mistakes {
      expect ann.send(Server.ballots.cast(scene.id, Seen.of([]), ranking)) fails e
        and e.message == message
    }
  })
}

test "only a member can vote, and only once voting has opened" {
  play(() => {
    scene = drafted()
    casting = Server.ballots.cast(scene.id, Seen.of([]), [0])
    expect member("ann").send(casting) fails e and e.kind is :not_found
    expect scene.secretary.send(casting) fails e and e.message == "Voting hasn't opened yet."
    scene.open()
    expect anonymous().send(casting) fails e and e.kind is :signed_out
    expect joined("mal").send(casting) fails e and e.message.starts_with("Only members can vote.")
  })
}

test "no ballot is cast, changed or taken back after the deadline" {
  play(() => {
    (scene, ann, bo) = (opened(deadline: Clock.now() + 1h), member("ann"), member("bo"))
    scene.vote(ann, ["Ada"])
    wait(1h)
    closed = "Voting has closed, so ballots can no longer be cast or changed."
    expect scene.vote(ann, ["Ben"]) fails e and e.message == closed
    expect scene.vote(bo, ["Ben"]) fails e and e.message == closed
    expect ann.send(Server.ballots.take_back(scene.id, Seen.of(scene.ranking(["Ada"])))) fails e
      and e.message == closed
  })
}

test "of a member's devices that vote at once, just one succeeds" {
  play(() => {
    (scene, ann) = (opened(), member("ann"))
    simulate(only: [], () => {
      replies =
        tasks.map_index(3, i => ann.post_call(Server.ballots.cast(scene.id, Seen.of([]), [i])))
      expect replies.count(reply => reply.status() == 200) == 1
      accepted = replies.find_where(reply => reply.status() == 200) else never
      expect ann.send(Server.ballots.mine(scene.id)) == [accepted] and scene.ballots_cast() == 1
    })
  })
}

test "a ballot is saved once, even if the server crashes or its disk fails" {
  play(() => {
    (scene, ann) = (opened(), member("ann"))
    same_call = ann.with_header("idempotency-key", "first-ballot")
    casting = Server.ballots.cast(scene.id, Seen.of([]), [2, 0])
    _ = simulate(() => same_call.post_call(casting))
    same_call.send(casting)
    kill()
    start([])
    expect ann.send(Server.ballots.mine(scene.id)) == [2, 0] and scene.ballots_cast() == 1
  })
}

// ## Through the page

fn ranked(tab: BrowserTab) -> List<Text> { tab.texts(css(".ranked .who strong")) }

test "a member ranks candidates, reorders them and casts their ballot" with test_tabs {
  play(() => {
    (scene, ann) = (opened(), member("ann"))
    tab = ann.open_tab("/")
    tab.click("Vote now")
    expect tab.is_disabled("Cast ballot") and tab.is_visible("0 ballots cast")
    for name in ["Cleo", "Ada", "Eva", "Dev"] { tab.click("Rank {name}") }
    tab.click("Remove Ada")
    expect tab.texts(css(".candidates button")) == ["Rank 4th", "Rank 4th"]
    tab.press_in("Move Dev", "space")
    tab.press("arrowup")
    tab.press("space")
    expect ranked(tab) == ["Cleo", "Dev", "Eva"] and tab.texts(css(".place")) == ["1", "2", "3"]
    expect tab.has_text(css(".candidates li", showing: "Dev"), "Your 2nd choice")
    expect tab.is_visible("Not cast yet.") and scene.ballots_cast() == 0

    tab.click("Cast ballot")
    expect ann.send(Server.ballots.mine(scene.id)) == scene.ranking(["Cleo", "Dev", "Eva"])
    expect tab.is_visible("1 ballot cast")
    tab.click("Elections")
    expect tab.is_visible("You've voted")
  })
}

test "a member changes their mind, undoes that, and takes their ballot back" with test_tabs {
  play(() => {
    (scene, ann) = (opened(), member("ann"))
    scene.vote(ann, ["Ada"])
    tab = ann.open_tab(scene.address())
    tab.click("Rank Ben")
    tab.click("Replace my ballot")
    tab.click("Remove Ada")
    expect tab.is_visible("These changes aren't cast yet. Your earlier ballot still stands.")
    tab.click("Undo changes")
    expect ranked(tab) == ["Ada", "Ben"]

    tab.click("Take back my ballot")
    tab.click("Take it back")
    expect tab.is_visible("You haven't voted.") and scene.ballots_cast() == 0
  })
}

test "a member is asked before they leave a ranking that isn't cast" with test_tabs {
  play(() => {
    (scene, ann) = (opened(), member("ann"))
    tab = ann.open_tab(scene.address())
    for name in ["Cleo", "Ada"] { tab.click("Rank {name}") }

    // A test's tab says no when it's asked. Its `reload` skips the browser's own question.
    tab.click(each("Sign out", "Elections"))
    expect ranked(tab) == ["Cleo", "Ada"]
    tab.click("Cast ballot")
    tab.click("Elections")
    expect tab.is_visible("You've voted")
  })
}

test "a ballot is cast once, whatever the network does" with test_tabs {
  play(() => {
    (scene, ann) = (opened(), member("ann"))
    tab = ann.open_tab(scene.address())
    tab.click("Rank Eva")
    tab.set_network(each(:lost_request(1), :lost_reply(1), :repeat(5s)))
    tab.click("Cast ballot")
    wait(45s)
    expect tab.is_visible("Cast. You can change it until voting closes.")
    expect scene.ballots_cast() == 1
  })
}

test "a slow request doesn't undo a newer ballot from another device" with test_tabs {
  play(() => {
    (scene, ann) = (opened(), member("ann"))
    laptop = ann.open_tab(scene.address())
    laptop.click("Rank Ada")
    laptop.set_network(:late_request(5s))
    laptop.click("Cast ballot")
    scene.vote(ann, ["Ben"])
    wait(20s)
    expect laptop.has_text(css("body"), "Your ballot was changed on another device.")
    expect ann.send(Server.ballots.mine(scene.id)) == scene.ranking(["Ben"])
  })
}

test "a page with no changes waiting shows a ballot that's cast on another device" with test_tabs {
  play(() => {
    (scene, ann) = (opened(), member("ann"))
    scene.vote(ann, ["Ada"])
    laptop = ann.open_tab(scene.address())
    laptop.click("Rank Ben")

    // She takes the change back, or makes the same one on her phone.
    if each(true, false) { laptop.click("Remove Ben") } else { scene.vote(ann, ["Ada", "Ben"]) }
    wait(20s)
    scene.vote(ann, ["Cleo"])
    wait(20s)
    expect ranked(laptop) == ["Cleo"] and not laptop.is_visible("Replace my ballot")
    expect laptop.is_visible("Cast. You can change it until voting closes.")
    laptop.click("Elections")
    expect laptop.is_visible("You've voted") and laptop.browser_messages().is_empty()
  })
}

test "changes that are waiting stay, and their first press doesn't replace a newer ballot"
    with test_tabs {
  play(() => {
    (scene, ann) = (opened(), member("ann"))
    scene.vote(ann, ["Ada"])
    laptop = ann.open_tab(scene.address())
    laptop.set_allowed(:dialogs, true)
    laptop.click("Rank Ben")
    looks_away = each(false, true)
    if looks_away { laptop.click("Record") }
    scene.vote(ann, ["Cleo"])
    wait(each(0s, 20s))
    if looks_away { laptop.click("Ballot") }

    laptop.click("Replace my ballot")
    expect ann.send(Server.ballots.mine(scene.id)) == scene.ranking(["Cleo"])
    expect ranked(laptop) == ["Ada", "Ben"]
      and laptop.has_text(css("body"), "Your ballot was changed on another device.")
    laptop.click("Replace my ballot")
    expect ann.send(Server.ballots.mine(scene.id)) == scene.ranking(["Ada", "Ben"])
  })
}

table Name | text: Str {
  ada      | "Ada"
  ben      | "Ben"
  cleo     | "Cleo"
}

type Move =
  | toggle(Name)  // On the laptop, she ranks or removes them.
  | undo
  | press
  | phone(Name?)             // On her phone she votes for just them, or takes her ballot back.
  | phone_copies             // On her phone she casts what the laptop shows.
  | phone_while_away(Name?)  // The laptop is on another screen meanwhile.

type Moves = List<Move> where it.size <= 8

// `known` is the ballot that was cast when the waiting changes began, or when she was last warned.
data Voter { cast: List<Text>, known: List<Text> = [], waiting: List<Text>? = none }

fn Voter.shown(self) -> List<Text> { @waiting else @cast }

fn Voter.votes_by_phone(edit self, scene: Scene, phone: TestClient, names: List<Text>) {
  if names.is_empty() { scene.take_back(phone) } else { scene.vote(phone, names.map(it => it[..])) }
  @cast = names
  wait(5s)
}

fn only(name: Name?) -> List<Text> {
  if name is some(it) { [it.text] } else { [] }
}

test "on two devices, the page shows her changes or else her ballot, and replaces none unawares" (
  moves: Moves,
) with test_tabs {
  set_time_limit(5m)
  play(() => {
    (scene, phone) = (opened(), member("ann"))
    var ann = Voter { cast: [] }
    ann.votes_by_phone(scene, phone, ["Ada"])
    laptop = phone.open_tab(scene.address())
    laptop.set_allowed(:dialogs, true)

    // The last moves bring out any ranking that the page has kept without showing it.
    for move in moves + [Move.phone(:cleo), :press] {
      if ann.waiting is none { ann.known = ann.cast }
      shown = ann.shown()
      match move {
        :toggle(name) if shown.has(name.text) => {
          laptop.click("Remove {name.text}")
          ann.waiting = shown.filter(it => it != name.text)
        }
        :toggle(name) => {
          laptop.click("Rank {name.text}")
          ann.waiting = shown + only(name)
        }
        :undo => if ann.waiting.take() is not none { laptop.click("Undo changes") }
        :press => if ann.waiting is not none and not shown.is_empty() {
          laptop.click(if ann.cast.is_empty() { "Cast ballot" } else { "Replace my ballot" })
          if ann.known == ann.cast { ann.cast = shown } else { ann.known = ann.cast }
        }
        :phone(name) => ann.votes_by_phone(scene, phone, only(name))
        :phone_copies => ann.votes_by_phone(scene, phone, shown)
        :phone_while_away(name) => {
          laptop.click("Record")
          ann.votes_by_phone(scene, phone, only(name))
          laptop.click("Ballot")
        }
      }

      if ann.waiting == ann.cast { ann.waiting = none }
      expect phone.send(Server.ballots.mine(scene.id)) == scene.ranking(ann.cast.map(it => it[..]))
      expect ranked(laptop) == ann.shown()
      expect laptop.is_visible("Undo changes") == (ann.waiting is not none)
    }
  })
}

test "a change that's made while a ballot is being sent is kept, and can be cast" with test_tabs {
  play(() => {
    (scene, ann) = (opened(), member("ann"))
    scene.vote(ann, ["Ada"])
    tab = ann.open_tab(scene.address())
    tab.click("Rank Ben")
    tab.set_network(:late_request(5s))
    tab.click("Replace my ballot")
    (press, wanted) = each(("Remove Ben", ["Ada"][..]), ("Rank Eva", ["Ada", "Ben", "Eva"][..]))
    tab.click(press)
    wait(20s)
    expect ann.send(Server.ballots.mine(scene.id)) == scene.ranking(["Ada", "Ben"])
    tab.set_network(:ok)
    tab.click("Replace my ballot")
    expect ann.send(Server.ballots.mine(scene.id)) == scene.ranking(wanted)
  })
}

test "a member whose ballot arrives after the deadline is told that it wasn't taken"
    with test_tabs {
  play(() => {
    deadline = Clock.now() + 10m
    (scene, ann) = (opened(deadline: deadline), member("ann"))
    tab = ann.open_tab(scene.address())
    tab.click("Rank Ada")
    wait(deadline - 2s - Clock.now())
    tab.set_network(:late_request(5s))
    tab.click("Cast ballot")
    expect becomes_true(
      10s,
      () => tab.has_text(css("body"), "Voting has closed, so ballots can no longer be cast"),
    )
    wait(20s)
    expect scene.ballots_cast() == 0
  })
}

test "a member who is still ranking at the deadline is told that it wasn't cast" with test_tabs {
  play(() => {
    (scene, ann) = (opened(deadline: Clock.now() + 10m), member("ann"))
    (has_voted, is_ranking) = (each(false, true), each(false, true))
    if has_voted { scene.vote(ann, ["Ben"]) }
    tab = ann.open_tab(scene.address())
    if is_ranking { tab.click("Rank Ada") }
    wait(11m)
    standing = if has_voted { " Your earlier ballot still stands." } else { "" }
    expect tab.has_text(css("main"), "Voting has closed.")
    expect tab.texts(css("main .alert"))
      == if is_ranking { ["Your ranking wasn't cast in time.{standing}"] } else { [] }
  })
}

test "an observer isn't offered a ballot" with test_tabs {
  play(() => {
    tab = joined("mal").open_tab(opened().address())
    expect tab.has_text(css("main"), "Only members can vote.") and not tab.is_visible("Rank Ada")
  })
}

// ## What's in view while a member ranks

// The member has voted for this many of 20 candidates, from the top of the list down.
fn long_ballot(width: Int, height: Int, voted_for: Int) -> (BrowserTab, List<Text>) {
  names = List.filled_by(20, it => "Candidate {it + 1}")
  (scene, ann) = (drafted(listed: names.map(it => (it[..], "Acme"))), member("ann"))
  scene.open()
  listed = scene.council().candidates.map(it => copy it.name)
  if voted_for > 0 { scene.vote(ann, listed[..voted_for].map(it => it[..])) }
  tab = ann.open_tab(scene.address())
  tab.resize(width, height)
  (tab, listed)
}

fn is_inside(inner: BoundingBox, outer: BoundingBox) -> Bool {
  outer.x <= inner.x
    and outer.y <= inner.y
    and inner.x + inner.width <= outer.x + outer.width
    and inner.y + inner.height <= outer.y + outer.height
}

// One of the matches is wholly in the window, and isn't under the bars at its top or bottom.
fn is_in_view(tab: BrowserTab, width: Int, height: Int, target: Str) -> Bool {
  if not tab.is_visible(target) { return false }
  window = BoundingBox { x: 0.0, y: 0.0, width: F64(width), height: F64(height) }
  bars = tab.bounding_boxes(css(".shell > header, .shell > header > nav"))
  tab.bounding_boxes(target)
    .any(it => is_inside(it, window) and not bars.any(bar => bar.overlaps(it)))
}

const reminder = "Not cast yet: go to your ballot"

test "the warning about a changed ballot fits its card, and the page fits a phone" with test_tabs {
  play(() => {
    width = each(390, 1280)
    (tab, listed) = long_ballot(width, 800, voted_for: 1)
    tab.click("Rank {listed[1]}")
    expect not tab.overflows_horizontally(css("html"))
    expect not tab.overflows_horizontally(css(".paper, .paper .status"))
    expect is_inside(tab.bounding_box(css(".paper .status")), tab.bounding_box(css(".paper")))
    if width == 390 { expect is_in_view(tab, width, 800, reminder) }
  })
}

test "in a laptop's window, each of 20 choices leaves the warning and its button in view"
    with test_tabs {
  play(() => {
    (tab, listed) = long_ballot(1366, 650, voted_for: 0)
    for name in listed {
      tab.click("Rank {name}")
      expect is_in_view(tab, 1366, 650, css(".status", text: "Not cast yet."))
      expect is_in_view(tab, 1366, 650, "Cast ballot")
    }
  })
}

table Screen            | width: Int | height: Int {
  small_phone           | 320        | 568
  phone                 | 390        | 800
  phone_on_its_side     | 844        | 390
  tablet                | 768        | 1024
  narrowest_two_columns | 900        | 600
  laptop                | 1366       | 650
  desktop               | 1920       | 1080
}

type Place = Int where 0 <= it <= 19
type Places = List<Place> where 1 <= it.size <= 4

// Each press ranks that candidate, or removes them if they're ranked.
test "on any screen, a ranking that isn't cast is announced in view, and leads to its button" (
  screen: Screen,
  voted_for: Place,
  presses: Places,
) with test_tabs {
  set_time_limit(5m)
  (width, height) = (screen.width, screen.height)
  play(() => {
    (tab, listed) = long_ballot(width, height, voted_for)
    button = if voted_for == 0 { "Cast ballot" } else { "Replace my ballot" }
    for place in presses {
      name = listed[place]
      tab.click(if ranked(tab).has(name) { "Remove {name}" } else { "Rank {name}" })
      expect not tab.overflows_horizontally(css("html, .paper, .paper .status"))
      if ranked(tab) == listed[..voted_for] { continue }

      if is_in_view(tab, width, height, css(".reminder")) { tab.click(reminder) }
      expect is_in_view(tab, width, height, css(".status.warning"))
      expect is_in_view(tab, width, height, button)
    }
  })
}

test "the warning doesn't cover the row that the keyboard has reached" with test_tabs {
  play(() => {
    (tab, listed) = long_ballot(390, 800, voted_for: 19)
    tab.click("Rank {listed[19]}")
    tab.click(reminder)
    for name in listed {
      tab.press("tab")
      expect tab.is_focused("Move {name}")
      expect not tab.bounding_box("Move {name}").overlaps(tab.bounding_box(css(".casting")))
      tab.press("tab")
    }
  })
}

test "the longest title, name and statement don't widen a phone's ballot" with test_tabs {
  play(() => {
    (sam, word) = (invited("sam", :secretary).0, "W".repeat(100))
    id = sam.send(Server.elections.create(Details { title: word }))
    sam.send(Server.candidates.add(id, Nominee {
      name: word,
      employer: word,
      statement: word.repeat(10),
    }))

    scene = Scene { secretary: sam, id }
    scene.open()
    tab = sam.open_tab(scene.address())
    tab.resize(390, 800)
    tab.click("Rank {word}")
    expect not tab.overflows_horizontally(css("html"))
  })
}

test "in a laptop's window, each of 20 choices can be removed while the warning shows"
    with test_tabs {
  play(() => {
    (tab, listed) = long_ballot(each(900, 1366), 600, voted_for: 0)
    for name in listed {
      tab.click("Rank {name}")
      tab.click("Remove {name}")
      tab.click("Rank {name}")
    }

    expect ranked(tab) == listed
  })
}

test "a choice is dragged within a ranking that has to be scrolled" with test_tabs {
  play(() => {
    (tab, listed) = long_ballot(1366, 650, voted_for: 20)
    tab.scroll_by(css(".ranked"), 0.0, 2000.0)
    tab.drag("Move {listed[19]}", "Move {listed[18]}")
    expect ranked(tab) == listed[..18] + [copy listed[19], copy listed[18]]
    expect is_in_view(tab, 1366, 650, "Replace my ballot")
  })
}
