// Plays the example in README.md, press by press. If you change either, change the other.
import test_tabs { BrowserTab, css, open_tab }
import server/scenarios { checkpoint }
import ./account { address_of, mailed_code, sign_in_by_form }
import ./main { play }

with scenarios, test_tabs

// Returns the new member's own window, where they've signed in.
fn invite(office: BrowserTab, name: Str) -> BrowserTab {
  since = checkpoint()
  office.click("Invite someone")
  office.type("Their name", name)
  office.type("Their email", address_of(name))
  office.click("Invite")

  tab = open_tab("/reset#{mailed_code(name, since)}", browser: name)
  tab.type("Password", "a-password")
  tab.click("Set password")
  tab.click("Sign in with it")
  sign_in_by_form(tab, name, "a-password")
  tab
}

fn vote(tab: BrowserTab, names: [Str]) {
  tab.visit("/")
  tab.click("Vote now")
  for name in names { tab.click("Rank {name}") }
  tab.click("Cast ballot")
}

test "the example in README.md gives the result that it shows" {
  set_time_limit(5m)
  play(() => {
    office = open_tab("/")
    sign_in_by_form(office, "admin", "a-password")
    office.click("People")
    members = ["Kim", "Lee", "Max", "Noor"].map(name => invite(office, name))

    office.click("Elections")
    office.click("New election")
    office.type("Title", "Council")
    office.type("Seats", "2")
    office.type("Most seats for one employer", "1")
    office.click("Create draft")
    for (name, employer) in [("Ada", "Acme"), ("Ben", "Acme"), ("Cleo", "Birch"), ("Dev", "")] {
      office.type("Name", name)
      office.type("Employer", employer)
      office.click("Add to the list")
    }

    office.click("Open voting")
    office.click("Open the vote")
    vote(office, ["Ada", "Ben", "Cleo"])
    papers: List<List<Str>> = [["Ada", "Ben", "Cleo"], ["Cleo"], ["Cleo"], ["Dev", "Ada"]]
    for index, names in papers { vote(members[index], names) }

    office.click("Close voting")
    office.click("Close and count")
    expect office.texts(css(".seat strong")) == ["Ada", "Cleo"]
    office.click("Update Ada")
    office.click("Record resignation")
    office.click("Record and recount")
    expect office.is_visible("Ben takes seat 1.")

    office.click("Rounds")
    expect office.texts(css(".bars li"))
      == ["Ada 2", "Cleo 2", "Dev 1", "Ben (dropped) 0", "No choices left 0"]
    office.click("Round 3")
    expect office.texts(css(".story p"))
      == ["Dev's ballots were passed on: 1 to Ada.", "Ada wins, with 3 of 5 counted ballots."]
    office.click(css(".count-list a", showing: "Cleo"))
    expect office.is_visible("Ben: Acme is at the cap")
    expect office.is_visible("Cleo wins, with 4 of 5 counted ballots.")
    office.click(css(".count-list a", showing: "Ben"))
    expect office.is_visible("Ben wins, with 2 of 3 counted ballots.")
    expect office.is_visible("3 counted + 2 with no choices left = 5 cast")
  })
}
