import calls { Seen }
import server/access_test { Customer }
import server/scenarios { Reply, TestClient, anonymous }
import server/two_worlds
import ../share/nominee { Nominee }
import ../share/runoff { Ranking }
import ./account { joined, signed_in }
import ./ballots
import ./candidates
import ./main { play }
import ./people { invited }
import ./scene { Scene, drafted, member, new_draft, opened }

with scenarios

// This fails if a member can see or change what's another's, or use what's only for secretaries. It
// finds each export by itself. Elections and their records are meant for everyone, so the tests
// below check that those give no secret away.
test "each route keeps members apart" {
  set_time_limit(5m)
  access_test.run(play, set_up_users, [
    :shared("/_calls/account/join"),
    :shared("/_calls/reset/*"),
    :shared("/_calls/elections/list"),
    :shared("/_calls/elections/one"),
    :shared("/_calls/record/*"),
    :shared_input("/_calls/ballots/*", "id"),
  ])
}

// Each of these plays a scene twice, changing only a secret, and fails if any route then sends an
// outsider something different.

test "nobody else can tell how a member has voted while voting is open" {
  set_time_limit(5m)
  two_worlds.run(
    play,
    worlds => {
      (scene, ann, bo) = (opened(), member("ann"), member("bo"))
      _ = worlds.secretly_either(
        owner: ann,
        outsiders: [copy scene.secretary, signed_in("admin"), copy bo, anonymous()],
        () => ann.post_call(Server.ballots.cast(scene.id, Seen.of([]), [0, 1])),
        () => ann.post_call(Server.ballots.cast(scene.id, Seen.of([]), [4])),
      )

      // Bo guesses at Ann's ballot, and the secretary tries to bring on an early count.
      _ = bo.post_call(Server.ballots.take_back(scene.id, Seen.of([4])))
      scene.take_back(bo)
      scene.hire("Ada", "Delta")
      scene.withdraw("Eva")
    },
    except: ["POST /_calls/voting/close"],
  )
}

test "the count doesn't tell which of two members cast which ballot" {
  set_time_limit(5m)
  two_worlds.run(play, worlds => {
    (scene, ann, bo) = (opened(), member("ann"), member("bo"))
    _ = worlds.secretly_either(
      owner: ann,
      outsiders: [copy scene.secretary, member("cy")],
      () => vote_in_turn(scene, ann, bo, [0, 1], [2, 3]),
      () => vote_in_turn(scene, ann, bo, [2, 3], [0, 1]),
    )
    scene.close()
    scene.resign(scene.holders()[0])
    scene.hire("Ada", "Delta")
  })
}

fn vote_in_turn(
  scene: Scene,
  first: TestClient,
  second: TestClient,
  a: Ranking,
  b: Ranking,
) -> Reply {
  first.send(Server.ballots.cast(scene.id, Seen.of([]), a))
  second.post_call(Server.ballots.cast(scene.id, Seen.of([]), b))
}

test "only secretaries can tell who is listed in a draft" {
  set_time_limit(5m)
  two_worlds.run(play, worlds => {
    scene = drafted()
    _ = worlds.secretly(owner: scene.secretary, outsiders: [member("ann"), anonymous()], () => {
      scene.secretary.post_call(Server.candidates.add(scene.id, Nominee { name: "Zed" }))
    })
  })
}

test "only secretaries can tell what a member's email address is" {
  set_time_limit(5m)
  two_worlds.run(play, worlds => {
    (admin, (bo, _)) = (signed_in("admin"), invited("bo"))
    _ = worlds.secretly_either(
      owner: admin,
      outsiders: [bo, anonymous()],
      () => admin.post_call(Server.people.invite("Ann", "ann@example.com", :member)),
      () => admin.post_call(Server.people.invite("Ann", "amy@example.com", :member)),
    )
  })
}

const for_secretaries: List<Text> = [
  "/_calls/people/*",
  "/_calls/elections/create",
  "/_calls/elections/update",
  "/_calls/elections/delete",
  "/_calls/candidates/*",
  "/_calls/voting/*",
  "/_calls/vacancies/*",
]

// This is called for each of two members, on one server. Each gets an election at every stage.
fn set_up_users(name: Str) -> Customer {
  (user, signed_out, admin) = (member(name), joined("old-{name}"), signed_in("admin"))
  expect signed_out.post("/_calls/sign_out", "").status() == 204
  ((clerk, _), (leaver, leaver_id)) =
    (invited("clerk-{name}", :secretary), invited("left-{name}", :secretary))

  observer = joined("observer-{name}")
  _ = new_draft(clerk)
  (open, closed) = (new_draft(clerk), new_draft(clerk))
  for scene in [copy open, copy closed] {
    scene.open()
    scene.vote(user, ["Ada", "Ben", "Cleo"])
  }

  open.take_back(user)
  open.vote(user, ["Dev"])
  closed.close()
  closed.resign("Ada")
  Customer {
    people: [user],
    staff: [copy admin, copy clerk],
    staff_only: for_secretaries,
    refused: [
      (signed_out, "/_calls/account/me"),
      (observer, "/_calls/ballots/* except /_calls/ballots/mine"),
    ],
    leavers: [(leaver, admin.new_call(Server.people.set_disabled(leaver_id, true)))],
  }
}
