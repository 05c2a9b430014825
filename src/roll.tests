import calls { Seen }
import test_tabs { BrowserTab, css }
import server/scenarios { TestClient }
import ./account { joined }
import ./main { play }
import ./people { invited }
import ./record { signatures }
import ./roles { Role }
import ./scene { Scene, opened }

with scenarios, test_tabs

// What the page says of each entry, oldest first.
pub fn record_of(scene: Scene, tab: BrowserTab) -> List<Text> {
  tab.visit("{scene.address()}/record")
  (events, signed) = (tab.texts(css(".timeline strong")).reversed(), signatures(tab))
  List.filled_by(events.size, i => "{events[i]}, by {signed[i]}")
}

pub fn set_role(staff: TestClient, id: Text, role: Role) {
  shown = staff.send(Server.people.list()).first_where(it => it.id == id)?.role else never
  staff.send(Server.people.set_role(id, Seen.of(shown), role))
}

test "a vote that's given and taken away is on the record, whether or not it's used" {
  play(() => {
    (scene, (dee, id), tab) = (opened(), invited("Dee", :observer), joined("olga").open_tab("/"))
    does_vote = each(true, false)
    set_role(scene.secretary, id, :member)
    if does_vote { scene.vote(dee, ["Ben"]) }
    set_role(scene.secretary, id, :observer)
    expect record_of(scene, tab)
      == ["Voting opened, by sam", "Dee gained a vote, by sam", "Dee lost a vote, by sam"]

    scene.close()
    expect scene.holders()[0] == if does_vote { "Ben" } else { "empty" }
  })
}
