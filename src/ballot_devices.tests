// A member who votes from both a laptop and a phone.
import test_tabs { css }
import server/scenarios { TestClient, becomes_true, wait }
import ./ballot_page { ranked }
import ./ballots
import ./main { play }
import ./scene { Scene, member, opened }

with scenarios

test "a slow request doesn't undo a newer ballot from another device" with test_tabs {
  play(() => {
    (scene, ann) = (opened(), member("ann"))
    laptop = ann.open_tab(scene.address())
    laptop.click("Rank Ada")
    laptop.set_network(:late_request(5s))
    laptop.click("Cast ballot")
    scene.vote(ann, ["Ben"])
    wait(20s)
    expect laptop.has_text(css("body"), "Your ballot was changed on another device.")
    expect ann.send(Server.ballots.mine(scene.id)) == scene.ranking(["Ben"])
  })
}

test "a page with no changes waiting shows a ballot that's cast on another device" with test_tabs {
  play(() => {
    (scene, ann) = (opened(), member("ann"))
    scene.vote(ann, ["Ada"])
    laptop = ann.open_tab(scene.address())
    laptop.click("Rank Ben")

    // She takes the change back, or makes the same one on her phone.
    if each(true, false) { laptop.click("Remove Ben") } else { scene.vote(ann, ["Ada", "Ben"]) }
    wait(20s)
    scene.vote(ann, ["Cleo"])
    wait(20s)
    expect ranked(laptop) == ["Cleo"] and not laptop.is_visible("Replace my ballot")
    expect laptop.is_visible("Cast. You can change it until voting closes.")
    laptop.click("Elections")
    expect laptop.is_visible("You've voted") and laptop.browser_messages().is_empty()
  })
}

test "changes that are waiting stay, and their first press doesn't replace a newer ballot"
    with test_tabs {
  play(() => {
    (scene, ann) = (opened(), member("ann"))
    scene.vote(ann, ["Ada"])
    laptop = ann.open_tab(scene.address())
    laptop.set_allowed(:dialogs, true)
    laptop.click("Rank Ben")
    looks_away = each(false, true)
    if looks_away { laptop.click("Record") }
    scene.vote(ann, ["Cleo"])
    wait(each(0s, 20s))
    if looks_away { laptop.click("Ballot") }

    laptop.click("Replace my ballot")
    expect ann.send(Server.ballots.mine(scene.id)) == scene.ranking(["Cleo"])
    expect ranked(laptop) == ["Ada", "Ben"]
      and laptop.has_text(css("body"), "Your ballot was changed on another device.")
    laptop.click("Replace my ballot")
    expect ann.send(Server.ballots.mine(scene.id)) == scene.ranking(["Ada", "Ben"])
  })
}

test "a cast that ends while the page is on another screen leaves no changes waiting"
    with test_tabs {
  play(() => {
    (scene, ann) = (opened(), member("ann"))
    laptop = ann.open_tab(scene.address())
    laptop.set_allowed(:dialogs, true)
    laptop.click("Rank Ada")
    laptop.set_network(:late_request(5s), only: "cast")
    laptop.click("Cast ballot")
    laptop.click("Record")
    expect becomes_true(20s, () => laptop.is_visible("Your ballot has been cast."))
    scene.vote(ann, ["Cleo"])
    wait(20s)
    laptop.click("Ballot")
    expect ranked(laptop) == ["Cleo"] and not laptop.is_visible("Undo changes")
  })
}

test "the first press doesn't take back a ballot that another device has just replaced"
    with test_tabs {
  play(() => {
    (scene, ann) = (opened(), member("ann"))
    scene.vote(ann, ["Ada"])
    laptop = ann.open_tab(scene.address())
    scene.vote(ann, ["Cleo"])
    wait(20s)
    for ballots_left in [1, 0] {
      laptop.click("Take back my ballot")
      laptop.click("Take it back")
      expect scene.ballots_cast() == ballots_left
    }
  })
}

table Name | text: Str {
  ada      | "Ada"
  ben      | "Ben"
  cleo     | "Cleo"
}

type Move =
  | toggle(Name)  // On the laptop, she ranks or removes them.
  | undo
  | press
  | phone(Name?)             // On her phone she votes for just them, or takes her ballot back.
  | phone_copies             // On her phone she casts what the laptop shows.
  | phone_while_away(Name?)  // The laptop is on another screen meanwhile.

type Moves = List<Move> where it.size <= 8

// `known` is the ballot that was cast when the waiting changes began, or when she was last warned.
data Voter { cast: List<Text>, known: List<Text> = [], waiting: List<Text>? = none }

fn Voter.shown(self) -> List<Text> { @waiting else @cast }

fn Voter.votes_by_phone(edit self, scene: Scene, phone: TestClient, names: List<Text>) {
  if names.is_empty() { scene.take_back(phone) } else { scene.vote(phone, names.map(it => it[..])) }
  @cast = names
  wait(5s)
}

fn only(name: Name?) -> List<Text> {
  if name is some(it) { [it.text] } else { [] }
}

test "on two devices, the page shows her changes or else her ballot, and replaces none unawares" (
  moves: Moves,
) with test_tabs {
  set_time_limit(5m)
  play(() => {
    (scene, phone) = (opened(), member("ann"))
    var ann = Voter { cast: [] }
    ann.votes_by_phone(scene, phone, ["Ada"])
    laptop = phone.open_tab(scene.address())
    laptop.set_allowed(:dialogs, true)

    // The last moves bring out any ranking that the page has kept without showing it.
    for move in moves + [Move.phone(:cleo), :press] {
      if ann.waiting is none { ann.known = ann.cast }
      shown = ann.shown()
      match move {
        :toggle(name) if shown.has(name.text) => {
          laptop.click("Remove {name.text}")
          ann.waiting = shown.filter(it => it != name.text)
        }
        :toggle(name) => {
          laptop.click("Rank {name.text}")
          ann.waiting = shown + only(name)
        }
        :undo => if ann.waiting.take() is not none { laptop.click("Undo changes") }
        :press => if ann.waiting is not none and not shown.is_empty() {
          laptop.click(if ann.cast.is_empty() { "Cast ballot" } else { "Replace my ballot" })
          if ann.known == ann.cast { ann.cast = shown } else { ann.known = ann.cast }
        }
        :phone(name) => ann.votes_by_phone(scene, phone, only(name))
        :phone_copies => ann.votes_by_phone(scene, phone, shown)
        :phone_while_away(name) => {
          laptop.click("Record")
          ann.votes_by_phone(scene, phone, only(name))
          laptop.click("Ballot")
        }
      }

      if ann.waiting == ann.cast { ann.waiting = none }
      expect phone.send(Server.ballots.mine(scene.id)) == scene.ranking(ann.cast.map(it => it[..]))
      expect ranked(laptop) == ann.shown()
      expect laptop.is_visible("Undo changes") == (ann.waiting is not none)
    }
  })
}
