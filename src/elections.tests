import test_tabs { css }
import server/scenarios
import ./account { joined, signed_in }
import ./main { play }

with scenarios

test "an election that staff start is hidden from everyone else" with test_tabs {
  play(() => {
    tab = signed_in("admin").open_tab("/")
    tab.type("Title", "Steering Council 2027")
    tab.click("Create draft")
    expect tab.texts(css("li")) == ["Steering Council 2027"]
    expect joined("ann").send(Server.elections.list()).is_empty()
  })
}

test "the cap can't be more than the seats" {
  play(() => {
    creating = Server.elections.create(Details { title: "2027", seats: 3, cap: 4 })
    expect signed_in("admin").send(creating) fails e
      and e.message == "The cap can't be more than the seats."
  })
}
