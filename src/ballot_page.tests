// Ranking and casting a ballot, on one page.
import test_tabs { BrowserTab, css }
import server/scenarios { becomes_true, wait }
import ./account { joined }
import ./ballots
import ./main { play }
import ./scene { Scene, member, new_draft, opened }

with scenarios

// The ranking that the page shows.
pub fn ranked(tab: BrowserTab) -> List<Text> { tab.texts(css(".ranked .who strong")) }

test "a member ranks candidates, reorders them and casts their ballot" with test_tabs {
  play(() => {
    (scene, ann) = (opened(), member("ann"))
    tab = ann.open_tab("/")
    tab.click("Vote now")
    expect tab.is_disabled("Cast ballot") and tab.is_visible("0 ballots cast")
    for name in ["Cleo", "Ada", "Eva", "Dev"] { tab.click("Rank {name}") }
    tab.click("Remove Ada")
    expect tab.texts(css(".candidates button")) == ["Rank 4th", "Rank 4th"]
    tab.press_in("Move Dev", "space")
    tab.press("arrowup")
    tab.press("space")
    expect ranked(tab) == ["Cleo", "Dev", "Eva"] and tab.texts(css(".place")) == ["1", "2", "3"]
    expect tab.has_text(css(".candidates li", showing: "Dev"), "Your 2nd choice")
    expect tab.is_visible("Not cast yet.") and scene.ballots_cast() == 0

    tab.click("Cast ballot")
    expect ann.send(Server.ballots.mine(scene.id)) == scene.ranking(["Cleo", "Dev", "Eva"])
    expect tab.is_visible("1 ballot cast")
    tab.click("Elections")
    expect tab.is_visible("You've voted")
  })
}

test "a member changes their mind, undoes that, and takes their ballot back" with test_tabs {
  play(() => {
    (scene, ann) = (opened(), member("ann"))
    scene.vote(ann, ["Ada"])
    tab = ann.open_tab(scene.address())
    tab.click("Rank Ben")
    tab.click("Replace my ballot")
    tab.click("Remove Ada")
    expect tab.is_visible("These changes aren't cast yet. Your earlier ballot still stands.")
    tab.click("Undo changes")
    expect ranked(tab) == ["Ada", "Ben"]

    tab.click("Take back my ballot")
    tab.click("Take it back")
    expect tab.is_visible("You haven't voted.") and scene.ballots_cast() == 0
  })
}

test "a member is asked before they leave a ranking that isn't cast" with test_tabs {
  play(() => {
    (scene, ann) = (opened(), member("ann"))
    tab = ann.open_tab(scene.address())
    for name in ["Cleo", "Ada"] { tab.click("Rank {name}") }

    // A test's tab says no when it's asked. Its `reload` skips the browser's own question.
    tab.click(each("Sign out", "Elections"))
    expect ranked(tab) == ["Cleo", "Ada"]
    tab.click("Cast ballot")
    tab.click("Elections")
    expect tab.is_visible("You've voted")
  })
}

test "a ranking that isn't cast stays with its own election" with test_tabs {
  play(() => {
    (first, ann) = (opened(), member("ann"))
    second = new_draft(first.secretary)
    second.open()
    tab = ann.open_tab(first.address())
    tab.set_allowed(:dialogs, true)
    tab.click("Rank Ada")

    go_to(tab, second)
    expect ranked(tab).is_empty()
    tab.click("Rank Cleo")
    tab.click("Cast ballot")

    go_to(tab, first)
    expect ranked(tab) == ["Ada"] and tab.is_visible("Not cast yet.")
    expect first.ballots_cast() == 0 and second.ballots_cast() == 1
    expect ann.send(Server.ballots.mine(second.id)) == second.ranking(["Cleo"])
  })
}

// This goes by the page's own links, since loading it again would lose what isn't cast.
fn go_to(tab: BrowserTab, scene: Scene) {
  tab.click("Elections")
  tab.click(css("h2 a[href='{scene.address()}']"))
}

test "a ballot is cast once, whatever the network does" with test_tabs {
  play(() => {
    (scene, ann) = (opened(), member("ann"))
    tab = ann.open_tab(scene.address())
    tab.click("Rank Eva")
    tab.set_network(each(:lost_request(1), :lost_reply(1), :repeat(5s)))
    tab.click("Cast ballot")
    wait(45s)
    expect tab.is_visible("Cast. You can change it until voting closes.")
    expect scene.ballots_cast() == 1
  })
}

test "a change that's made while a ballot is being sent is kept, and can be cast" with test_tabs {
  play(() => {
    (scene, ann) = (opened(), member("ann"))
    scene.vote(ann, ["Ada"])
    tab = ann.open_tab(scene.address())
    tab.click("Rank Ben")
    tab.set_network(:late_request(5s))
    tab.click("Replace my ballot")
    (press, wanted) = each(("Remove Ben", ["Ada"][..]), ("Rank Eva", ["Ada", "Ben", "Eva"][..]))
    tab.click(press)
    wait(20s)
    expect ann.send(Server.ballots.mine(scene.id)) == scene.ranking(["Ada", "Ben"])
    tab.set_network(:ok)
    tab.click("Replace my ballot")
    expect ann.send(Server.ballots.mine(scene.id)) == scene.ranking(wanted)
  })
}

test "a member whose ballot arrives after the deadline is told that it wasn't taken"
    with test_tabs {
  play(() => {
    deadline = Clock.now() + 10m
    (scene, ann) = (opened(deadline: deadline), member("ann"))
    tab = ann.open_tab(scene.address())
    tab.click("Rank Ada")
    wait(deadline - 2s - Clock.now())
    tab.set_network(:late_request(5s))
    tab.click("Cast ballot")
    expect becomes_true(
      10s,
      () => tab.has_text(css("body"), "Voting has closed, so ballots can no longer be cast"),
    )
    wait(20s)
    expect scene.ballots_cast() == 0
  })
}

test "a member who is still ranking at the deadline is told that it wasn't cast" with test_tabs {
  play(() => {
    (scene, ann) = (opened(deadline: Clock.now() + 10m), member("ann"))
    (has_voted, is_ranking) = (each(false, true), each(false, true))
    if has_voted { scene.vote(ann, ["Ben"]) }
    tab = ann.open_tab(scene.address())
    if is_ranking { tab.click("Rank Ada") }
    wait(11m)
    standing = if has_voted { " Your earlier ballot still stands." } else { "" }
    expect tab.has_text(css("main"), "Voting has closed.")
    expect tab.texts(css("main .alert"))
      == if is_ranking { ["Your ranking wasn't cast in time.{standing}"] } else { [] }
  })
}

test "an observer isn't offered a ballot" with test_tabs {
  play(() => {
    tab = joined("mal").open_tab(opened().address())
    expect tab.has_text(css("main"), "Only members can vote.") and not tab.is_visible("Rank Ada")
  })
}
