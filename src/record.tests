import calls { Edit }
import test_tabs { BrowserTab, css, open_tab }
import server/scenarios
import ./account { joined }
import ./main { play }
import ./names { rename }
import ./scene { counted, drafted, member, opened, voted }
import ./elections
import ./voting

with scenarios

fn bars(tab: BrowserTab) -> List<Text> { tab.texts(css(".bars li")) }
fn style(tab: BrowserTab, selector: Str) -> Text { tab.attribute(css(selector), "style") else "" }
fn story(tab: BrowserTab) -> List<Text> { tab.texts(css(".story p")) }

test "an observer reads each round for the first seat" with test_tabs {
  play(() => {
    tab = joined("olga").open_tab(counted().address())
    tab.click("Rounds")
    expect tab.is_visible("Ada wins seat 1") and not tab.is_visible("Follow my ballot")
    expect bars(tab)
      == ["Ada 4", "Dev 2", "Cleo 2", "Eva 1", "Ben (dropped) 0", "No choices left 0"]
    expect story(tab) == ["Nobody has a majority. Ben has the fewest votes, and is dropped."]
    expect tab.is_visible("5 needed to win")
    tab.click("Next round")
    expect story(tab)[0] == "Ben had no ballots to pass on."
    tab.click("Next round")
    expect story(tab)[0] == "Eva's ballots were passed on: 1 to Dev."

    // A full bar is 5 votes, which is what it took to win the first round.
    expect style(tab, ".bars li:nth-child(2) .kept").contains("width: 40%")
    expect style(tab, ".bars li:nth-child(2) .gained").contains("width: 20%")

    tab.click("Round 4")
    expect bars(tab) == [
      "Ada 4",
      "Dev 3",
      "Cleo Dropped in round 3",
      "Eva Dropped in round 2",
      "Ben Dropped in round 1",
      "No choices left 2 +2",
    ]
    expect story(tab) == [
      "Cleo's ballots were passed on: 2 with no choices left.",
      "Ada wins, with 4 of 7 counted ballots.",
    ]
    expect tab.is_visible("7 counted + 2 with no choices left = 9 cast")
    expect tab.is_visible("4 needed to win") and tab.is_disabled("Next round")
    expect style(tab, ".bars").contains("--majority: 80")
    expect tab.texts(css(".rounds tbody tr")).filter(row => not row.is_empty()) == [
      "Ada 4 4 4 4",
      "Dev 2 2 3 3",
      "Cleo 2 2 2 –",
      "Eva 1 1 – –",
      "Ben 0 – – –",
      "No choices left 0 0 0 2",
      "Total 9 9 9 9",
    ]
  })
}

test "a member sees who was skipped, and follows their own ballot" with test_tabs {
  play(() => {
    (scene, members) = voted()
    scene.close()
    tab = members[0].open_tab("{scene.address()}/rounds?count=2")
    expect tab.texts(css(".skipped .badge")).sorted()
      == ["Ada: already seated", "Ben: ACME is at the cap"]
    expect story(tab) == ["Cleo wins, with 5 of 8 counted ballots."]
    tab.click("Follow my ballot")
    expect story(tab)[1] == "In this round, your ballot counts for Cleo, your 3rd choice."
    expect story(tab)[2] == "You ranked Ada, then Ben, then Cleo."

    spent = members[3].open_tab("{scene.address()}/rounds?count=2")
    spent.click("Follow my ballot")
    expect story(spent)[1] == "In this round, your ballot has no choices left."
  })
}

test "each recount is listed after the first count, which stays as it was" with test_tabs {
  play(() => {
    scene = counted()
    scene.resign("Ada")
    tab = scene.secretary.open_tab("{scene.address()}/rounds")
    expect tab.texts(css(".count-list > *"))
      == ["First count", "Seat 1 Ada", "Seat 2 Cleo", "After Ada resigned", "Seat 1 Ben"]
    tab.click("Round 4")
    tab.click(css(".count-list a", showing: "Ben"))
    expect tab.texts(css(".skipped .badge")).sorted() == ["Ada: resigned", "Cleo: already seated"]
    expect bars(tab) == ["Ben 4", "Dev 2", "Eva 1", "No choices left 2"]

    tab.visit("{scene.address()}/rounds?count={each(0, 4)}")
    expect tab.is_visible("There's no such count. Choose one from the list.")
  })
}

test "someone who has withdrawn is shown as skipped for that" with test_tabs {
  play(() => {
    (scene, _) = voted()
    scene.withdraw("Eva")
    scene.close()
    tab = scene.secretary.open_tab("{scene.address()}/rounds")
    expect tab.texts(css(".skipped .badge")) == ["Eva: withdrawn"]
  })
}

test "a tie that an earlier round settles is explained" with test_tabs {
  play(() => {
    scene = drafted(seats: 1, listed: [("Ada", ""), ("Ben", ""), ("Cleo", "")])
    scene.open()
    papers: List<List<Str>> = [["Ada"], ["Ada"], ["Ada"], ["Ben"], ["Ben"], ["Cleo", "Ben"]]
    for index, names in papers { scene.vote(member("voter{index}"), names) }
    scene.close()
    tab = scene.secretary.open_tab("{scene.address()}/rounds")
    tab.click("Round 2")
    expect story(tab)[1].ends_with("Going back to round 1, Ben was behind, and is dropped.")
    expect tab.texts(css(".bars .loser")) == ["Ben (dropped) 3 +1"]
    tab.click("Round 3")
    expect tab.texts(css(".bars .winner")) == ["Ada 3"]
  })
}

test "a tie that the lot settles is explained" with test_tabs {
  play(() => {
    scene = counted()
    scene.resign("Cleo")
    tab = scene.secretary.open_tab("{scene.address()}/rounds?count=3")
    listed = scene.council().candidates.map(it => copy it.name)
    tied = listed.filter(name => name == "Dev" or name == "Eva")
    expect story(tab) == [
      "Nobody has a majority. {tied[0]} and {tied[1]} are tied for last. No earlier round settles it, so {tied[1]} is dropped by the lot.",
    ]
  })
}

test "no votes are shown before the count, and an empty seat is explained after it" with test_tabs {
  play(() => {
    scene = opened()
    scene.vote(member("ann"), ["Ada", "Ben"])
    tab = scene.secretary.open_tab("{scene.address()}/rounds?count=2")
    expect tab.is_visible("Nothing is counted until voting has closed.")
    scene.close()
    tab.reload()
    expect tab.is_visible("Seat 2 stays empty")
    expect story(tab) == ["No ballot ranks anyone who can take this seat, so it stays empty."]
    expect tab.is_visible("0 counted + 1 with no choices left = 1 cast")
  })
}

// ## The record

test "the record lists what was done, newest first, and links to each count" with test_tabs {
  play(() => {
    scene = opened(deadline: Clock.now() + 24h)
    scene.vote(member("ann"), ["Ada", "Ben", "Cleo"])
    deadline = scene.secretary.send(Server.elections.one(scene.id)).deadline
    _ = scene.secretary.send(Server.voting.move_deadline(scene.id, Edit.of(deadline, none)))
    scene.withdraw("Eva")
    scene.close()
    scene.hire("Dev", "Delta")
    scene.resign("Cleo")

    tab = joined("olga").open_tab(scene.address())
    tab.click("Record")
    expect tab.texts(css(".timeline strong")) == [
      "Cleo resigned from seat 2",
      "Dev's employer changed from none to Delta",
      "Voting closed, and the ballots were counted",
      "Eva withdrew",
      "The deadline was removed",
      "ann gained a vote",
      "Voting opened, until Mar 2, 2027, 9:00 AM",
    ]
    expect tab.texts(css(".timeline small"))[0] == "Mar 1, 2027, 9:00 AM · recorded by sam"
    expect tab.texts(css(".timeline a"))
      == ["Seat 2 stays empty", "Ada wins seat 1", "Cleo wins seat 2"]
    tab.click("Seat 2 stays empty")
    expect tab.address() == "{scene.address()}/rounds?count=3"
  })
}

// Who recorded each entry, oldest first.
pub fn signatures(tab: BrowserTab) -> List<Text> {
  lines = tab.texts(css(".timeline small")).reversed()
  lines.map(line => Text(line.cut_text(" · recorded by ").1 else never))
}

test "a secretary's new name is shown beside the one that they closed the vote under"
    with test_tabs {
  play(() => {
    scene = opened()
    scene.close()
    rename(scene.secretary, "Samira")
    tab = joined("olga").open_tab("{scene.address()}/record")
    expect signatures(tab) == ["sam (now Samira)", "sam (now Samira)"]
  })
}

test "every kind of entry keeps its secretary's name, whenever they're renamed" with test_tabs {
  play(() => {
    (scene, renamed_before) = (drafted(), each(0..7))
    for step in 0..7 {
      if step == renamed_before { rename(scene.secretary, "Samira") }
      match step {
        0 => {
          scene.open()
          scene.vote(scene.secretary, ["Ada", "Cleo"])
        }
        1 => {
          change = Edit.of(none, some(Clock.now() + 1h))
          _ = scene.secretary.send(Server.voting.move_deadline(scene.id, change))
        }
        2 => scene.withdraw("Eva")
        3 => scene.close()
        4 => scene.hire("Dev", "Delta")
        5 => scene.make_room("Ada", joiner: "Cleo")
        else => scene.resign("Cleo")
      }
    }

    tab = joined("olga").open_tab("{scene.address()}/record")
    (earlier, later) = (renamed_before, 7 - renamed_before)
    expect signatures(tab)
      == List<Text>.filled(earlier, "sam (now Samira)") + List<Text>.filled(later, "Samira")

    rename(scene.secretary, "sam")
    tab.reload()
    expect signatures(tab)
      == List<Text>.filled(earlier, "sam") + List<Text>.filled(later, "Samira (now sam)")
  })
}

test "members see who voted, but only after the count" with test_tabs {
  play(() => {
    (scene, ann) = (opened(), member("ann"))
    scene.vote(member("cy"), ["Ada"])
    scene.vote(member("bo"), ["Ben"])
    expect scene.secretary.send(Server.record.voters(scene.id)) is none
    scene.close()
    expect ann.open_tab("{scene.address()}/record").texts(css(".voters li")) == ["bo", "cy"]
    expect joined("olga").send(Server.record.voters(scene.id)) is none
  })
}

test "a visitor can read how the count works, but no election" with test_tabs {
  play(() => {
    tab = open_tab("{opened().address()}/record")
    expect tab.is_visible("Sign in") and tab.is_visible("A vacancy is recounted")
    expect not tab.has_text(css("body"), "Council 2027")
  })
}
