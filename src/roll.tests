import calls { Seen }
import tasks
import test_tabs { BrowserTab, css }
import server/scenarios { TestClient, kill, start, wait }
import ./account { address_of, joined, signed_in }
import ./main { play }
import ./names { rename }
import ./people { id_of, invited }
import ./record { signatures }
import ./roles { Role }
import ./scene { Scene, drafted, new_draft, opened }
import ./voting

with scenarios, test_tabs

// What the page says of each entry, oldest first.
pub fn record_of(scene: Scene, tab: BrowserTab) -> List<Text> {
  tab.visit("{scene.address()}/record")
  (events, signed) = (tab.texts(css(".timeline strong")).reversed(), signatures(tab))
  List.filled_by(events.size, i => "{events[i]}, by {signed[i]}")
}

fn set_role(staff: TestClient, id: Text, role: Role) {
  shown = staff.send(Server.people.list()).first_where(it => it.id == id)?.role else never
  staff.send(Server.people.set_role(id, Seen.of(shown), role))
}

test "a vote that's given and taken away is on the record, whether or not it's used" {
  play(() => {
    (scene, (dee, id), tab) = (opened(), invited("Dee", :observer), joined("olga").open_tab("/"))
    does_vote = each(true, false)
    set_role(scene.secretary, id, :member)
    if does_vote { scene.vote(dee, ["Ben"]) }
    set_role(scene.secretary, id, :observer)
    expect record_of(scene, tab)
      == ["Voting opened, by sam", "Dee gained a vote, by sam", "Dee lost a vote, by sam"]

    scene.close()
    expect scene.holders()[0] == if does_vote { "Ben" } else { "empty" }
  })
}

test "only the elections that are taking ballots get an entry" {
  play(() => {
    ((_, eve_id), draft) = (invited("Eve"), drafted())
    sam = draft.secretary
    (first, second, late, done) = (new_draft(sam), new_draft(sam), new_draft(sam), new_draft(sam))
    for scene in [copy first, copy second, copy done] { scene.open() }
    late.open(Clock.now() + 1h)
    done.close()
    wait(1h)

    sam.send(Server.people.set_disabled(eve_id, true))
    draft.open()
    tab = sam.open_tab("/")
    for scene in [first, second] {
      expect record_of(scene, tab) == ["Voting opened, by sam", "Eve lost a vote, by sam"]
      expect tab.texts(css(".timeline small"))[0] == "Mar 1, 2027, 10:00 AM · recorded by sam"
    }

    expect record_of(draft, tab) == ["Voting opened, by sam"]
    expect record_of(late, tab).size == 1 and record_of(done, tab).size == 2
  })
}

test "a change that leaves someone with a vote, or without one, adds no entry" {
  play(() => {
    ((_, finn_id), (_, gus_id)) = (invited("Finn"), invited("Gus", :observer))
    (scene, admin, tab) = (opened(), signed_in("admin"), joined("olga").open_tab("/"))
    set_role(admin, finn_id, :secretary)
    admin.send(Server.people.set_disabled(gus_id, true))
    set_role(admin, gus_id, :member)
    expect record_of(scene, tab) == ["Voting opened, by sam"]

    for _ in 0..2 { admin.send(Server.people.set_disabled(gus_id, false)) }
    expect record_of(scene, tab) == ["Voting opened, by sam", "Gus gained a vote, by Admin"]
  })
}

test "a withdrawn invitation stays on the record, under its name and not its address" {
  play(() => {
    scene = opened()
    sam = scene.secretary
    for _ in 0..2 {
      sam.send(Server.people.invite("Hana", address_of("Hana"), :member))
    }

    sam.send(Server.people.withdraw(id_of(sam, "Hana")))
    kill()
    start([])

    olga = joined("olga")
    expect record_of(scene, olga.open_tab("/"))
      == ["Voting opened, by sam", "Hana gained a vote, by sam", "Hana lost a vote, by sam"]
    expect not olga.post_call(Server.record.entries(scene.id)).contains("example.com")
  })
}

test "an invitee who was renamed and then withdrawn still reads as one person" {
  play(() => {
    scene = opened()
    sam = scene.secretary
    sam.send(Server.people.invite("Hana", address_of("Hana"), :member))
    sam.send(Server.people.invite("Zoe", address_of("Hana"), :member))
    sam.send(Server.people.withdraw(id_of(sam, "Hana")))
    expect record_of(scene, sam.open_tab("/"))[1..]
      == ["Hana (now Zoe) gained a vote, by sam", "Zoe lost a vote, by sam"]
  })
}

test "an entry keeps both of its names, and the list of voters has the current ones" {
  play(() => {
    (scene, (dee, id)) = (opened(), invited("Dee", :observer))
    set_role(scene.secretary, id, :member)
    scene.vote(dee, ["Ben"])
    scene.close()
    rename(scene.secretary, "Samira")
    rename(dee, "Deirdre")

    tab = dee.open_tab("/")
    expect record_of(scene, tab)[1..] == [
      "Dee (now Deirdre) gained a vote, by sam (now Samira)",
      "Voting closed, and the ballots were counted, by sam (now Samira)",
    ]
    expect tab.texts(css(".timeline strong bdi")) == ["Dee", "Deirdre"]
    expect tab.texts(css(".voters li")) == ["Deirdre"]
  })
}

test "a change of role that's refused adds no entry" {
  play(() => {
    ((_, id), (ann, _)) = (invited("Ivy", :observer), invited("ann", :admin))
    scene = opened()
    set_role(signed_in("admin"), id, :secretary)
    late = Server.people.set_role(id, Seen.of(:observer), each(:member, :observer))
    expect ann.send(late) fails e and e.kind is :invalid
    expect record_of(scene, ann.open_tab("/"))[1..] == ["Ivy gained a vote, by Admin"]
  })
}

// ## Races and failures

fn events(scene: Scene) -> List<Event> {
  scene.secretary.send(Server.record.entries(scene.id)).map(it => copy it.event)
}

test "a vote that's taken away twice at once, as voting closes, is lost once at most" {
  play(() => {
    ((_, id), admin, scene) = (invited("Eve"), signed_in("admin"), opened())
    is_closing = each(false, true)
    simulate(only: [], () => {
      replies = tasks.map_index(if is_closing { 3 } else { 2 }, i => match i {
        0 => admin.post_call(Server.people.set_disabled(id, true))
        1 => scene.secretary.post_call(Server.people.set_role(id, Seen.of(:member), :observer))
        else => scene.secretary.post_call(Server.voting.close(scene.id))
      })

      expect replies.all(reply => reply.status() == 200)
      if is_closing {
        expect events(scene) is [:opened(_), :lost_vote, :closed] | [:opened(_), :closed]
      } else {
        expect events(scene) is [:opened(_), :lost_vote]
      }
    })
  })
}

test "a vote and its entry are saved together, even if the server crashes or its disk fails" {
  play(() => {
    (scene, (dee, id)) = (opened(), invited("Dee", :observer))
    giving = Server.people.set_role(id, Seen.of(:observer), :member)
    _ = simulate(() => scene.secretary.post_call(giving))
    kill()
    start([])
    has_vote = dee.send(Server.account.me()).may_vote
    expect events(scene).count(it => it is :gained_vote) == if has_vote { 1 } else { 0 }
  })
}
