// What's in view while a member ranks, on screens of each size.
import test_tabs { BoundingBox, BrowserTab, css }
import server/scenarios
import ../share/nominee { Nominee }
import ./ballot_page { ranked }
import ./candidates
import ./elections { Details }
import ./main { play }
import ./people { invited }
import ./scene { Scene, drafted, member }

with scenarios

// The member has voted for this many of 20 candidates, from the top of the list down.
fn long_ballot(width: Int, height: Int, voted_for: Int) -> (BrowserTab, List<Text>) {
  names = List.filled_by(20, it => "Candidate {it + 1}")
  (scene, ann) = (drafted(listed: names.map(it => (it[..], "Acme"))), member("ann"))
  scene.open()
  listed = scene.council().candidates.map(it => copy it.name)
  if voted_for > 0 { scene.vote(ann, listed[..voted_for].map(it => it[..])) }
  tab = ann.open_tab(scene.address())
  tab.resize(width, height)
  (tab, listed)
}

fn is_inside(inner: BoundingBox, outer: BoundingBox) -> Bool {
  outer.x <= inner.x
    and outer.y <= inner.y
    and inner.x + inner.width <= outer.x + outer.width
    and inner.y + inner.height <= outer.y + outer.height
}

// One of the matches is wholly in the window, and isn't under the bars at its top or bottom.
fn is_in_view(tab: BrowserTab, width: Int, height: Int, target: Str) -> Bool {
  if not tab.is_visible(target) { return false }
  window = BoundingBox { x: 0.0, y: 0.0, width: F64(width), height: F64(height) }
  bars = tab.bounding_boxes(css(".shell > header, .shell > header > nav"))
  tab.bounding_boxes(target)
    .any(it => is_inside(it, window) and not bars.any(bar => bar.overlaps(it)))
}

const reminder = "Not cast yet: go to your ballot"

test "the warning about a changed ballot fits its card, and the page fits a phone" with test_tabs {
  play(() => {
    width = each(390, 1280)
    (tab, listed) = long_ballot(width, 800, voted_for: 1)
    tab.click("Rank {listed[1]}")
    expect not tab.overflows_horizontally(css("html"))
    expect not tab.overflows_horizontally(css(".paper, .paper .status"))
    expect is_inside(tab.bounding_box(css(".paper .status")), tab.bounding_box(css(".paper")))
    if width == 390 { expect is_in_view(tab, width, 800, reminder) }
  })
}

test "in a laptop's window, each of 20 choices leaves the warning and its button in view"
    with test_tabs {
  play(() => {
    (tab, listed) = long_ballot(1366, 650, voted_for: 0)
    for name in listed {
      tab.click("Rank {name}")
      expect is_in_view(tab, 1366, 650, css(".status", text: "Not cast yet."))
      expect is_in_view(tab, 1366, 650, "Cast ballot")
    }
  })
}

table Screen            | width: Int | height: Int {
  small_phone           | 320        | 568
  phone                 | 390        | 800
  phone_on_its_side     | 844        | 390
  tablet                | 768        | 1024
  narrowest_two_columns | 900        | 600
  laptop                | 1366       | 650
  desktop               | 1920       | 1080
}

type Place = Int where 0 <= it <= 19
type Places = List<Place> where 1 <= it.size <= 4

// Each press ranks that candidate, or removes them if they're ranked.
test "on any screen, a ranking that isn't cast is announced in view, and leads to its button" (
  screen: Screen,
  voted_for: Place,
  presses: Places,
) with test_tabs {
  set_time_limit(5m)
  (width, height) = (screen.width, screen.height)
  play(() => {
    (tab, listed) = long_ballot(width, height, voted_for)
    button = if voted_for == 0 { "Cast ballot" } else { "Replace my ballot" }
    for place in presses {
      name = listed[place]
      tab.click(if ranked(tab).has(name) { "Remove {name}" } else { "Rank {name}" })
      expect not tab.overflows_horizontally(css("html, .paper, .paper .status"))
      if ranked(tab) == listed[..voted_for] { continue }

      if is_in_view(tab, width, height, css(".reminder")) { tab.click(reminder) }
      expect is_in_view(tab, width, height, css(".status.warning"))
      expect is_in_view(tab, width, height, button)
    }
  })
}

test "the warning doesn't cover the row that the keyboard has reached" with test_tabs {
  play(() => {
    (tab, listed) = long_ballot(390, 800, voted_for: 19)
    tab.click("Rank {listed[19]}")
    tab.click(reminder)
    for name in listed {
      tab.press("tab")
      expect tab.is_focused("Move {name}")
      expect not tab.bounding_box("Move {name}").overlaps(tab.bounding_box(css(".casting")))
      tab.press("tab")
    }
  })
}

test "the longest title, name and statement don't widen a phone's ballot" with test_tabs {
  play(() => {
    (sam, word) = (invited("sam", :secretary).0, "W".repeat(100))
    id = sam.send(Server.elections.create(Details { title: word }))
    sam.send(Server.candidates.add(id, Nominee {
      name: word,
      employer: word,
      statement: word.repeat(10),
    }))

    scene = Scene { secretary: sam, id }
    scene.open()
    tab = sam.open_tab(scene.address())
    tab.resize(390, 800)
    tab.click("Rank {word}")
    expect not tab.overflows_horizontally(css("html"))
  })
}

test "in a laptop's window, each of 20 choices can be removed while the warning shows"
    with test_tabs {
  play(() => {
    (tab, listed) = long_ballot(each(900, 1366), 600, voted_for: 0)
    for name in listed {
      tab.click("Rank {name}")
      tab.click("Remove {name}")
      tab.click("Rank {name}")
    }

    expect ranked(tab) == listed
  })
}

test "a choice is dragged within a ranking that has to be scrolled" with test_tabs {
  play(() => {
    (tab, listed) = long_ballot(1366, 650, voted_for: 20)
    tab.scroll_by(css(".ranked"), 0.0, 2000.0)
    tab.drag("Move {listed[19]}", "Move {listed[18]}")
    expect ranked(tab) == listed[..18] + [copy listed[19], copy listed[18]]
    expect is_in_view(tab, 1366, 650, "Replace my ballot")
  })
}
