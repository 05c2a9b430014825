import test_tabs { BrowserTab, css }
import server/scenarios
import ./account { joined, signed_in }
import ./main { play }

with scenarios

fn start_draft() -> BrowserTab {
  tab = signed_in("admin").open_tab("/")
  tab.click("New election")
  tab.type("Title", "Council 2027")
  tab.type("Seats", "3")
  tab.type("Most seats for one employer", "1")
  tab.click("Create draft")
  tab
}

fn add_candidate(tab: BrowserTab, name: Str, employer: Str) {
  tab.type("Name", name)
  tab.type("Employer", employer)
  tab.click("Add to the list")
}

test "a draft is hidden from everyone but the secretaries" with test_tabs {
  play(() => {
    (office, ann) = (start_draft(), joined("ann"))
    expect office.texts(css("h1")) == ["Council 2027"]
    expect ann.send(Server.elections.list()).is_empty()
    expect ann.open_tab(office.address()).is_visible("There's no such election.")
  })
}

test "a secretary lists candidates, and sees which of them share a cap" with test_tabs {
  play(() => {
    tab = start_draft()
    add_candidate(tab, "Ada", "Red Hat")
    add_candidate(tab, "Ben", "redhat")
    add_candidate(tab, "Cleo", "Birch")
    add_candidate(tab, "Dev", "")
    expect tab.is_visible("3 seats · at most 1 for one employer · 4 candidates")
    expect tab.texts(css(".employers li")) == [
      "Birch 1 candidate",
      "Red Hat 2 candidates Only 1 can sit",
      "Independent 1 candidate No cap",
    ]

    add_candidate(tab, "Eva", "x".repeat(101))
    expect tab.has_text(css("form"), "Keep the employer to 100 characters.")

    tab.click("Edit Ben")
    tab.type(css("dialog [role=combobox]"), "bi")
    tab.click(css("[role=option]", text: "Birch"))
    tab.click("Save")
    tab.click("Remove Cleo")
    tab.click("Remove")
    expect tab.texts(css(".candidates .who")) == ["Ada Red Hat", "Ben Birch", "Dev Independent"]
  })
}

test "a secretary changes a draft's details, is told of a mistake, and deletes it" with test_tabs {
  play(() => {
    tab = start_draft()
    tab.click("Edit details")
    tab.type("Most seats for one employer", "4")
    tab.click("Save")
    expect tab.is_visible("The cap can't be more than the seats.")
    tab.type("Seats", "7")
    tab.click("Save")
    expect tab.is_visible("7 seats · at most 4 for one employer · 0 candidates")

    tab.click("Delete draft")
    tab.click("Delete")
    expect tab.address() == "/" and tab.has_text(css("main"), "There are no elections yet.")
  })
}

test "the cap can't be more than the seats" {
  play(() => {
    creating = Server.elections.create(Details { title: "2027", seats: 3, cap: 4 })
    expect signed_in("admin").send(creating) fails e
      and e.message == "The cap can't be more than the seats."
  })
}
