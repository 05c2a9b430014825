import calls { Edit, Seen }
import server/access_test { Customer }
import server/scenarios { Reply, TestClient, anonymous }
import server/two_worlds
import ../share/council { Council }
import ../share/nominee { EmployerName, Nominee }
import ../share/runoff { Ranking }
import ./account { joined, signed_in }
import ./ballots
import ./candidates
import ./elections { Details }
import ./main { play }
import ./owners
import ./people { id_of, invited }
import ./renaming
import ./scene { Scene, drafted, member, new_draft, opened }
import ./steps
import ./vacancies
import ./voting

with scenarios

// This fails if a member can see or change what's another's, or use what's only for secretaries. It
// finds each export by itself. Elections and their records are meant for everyone, so the tests
// below check that those give no secret away.
test "each route keeps members apart" {
  set_time_limit(5m)
  access_test.run(play, set_up_users, [
    :shared("/_calls/account/join"),
    :shared("/_calls/reset/*"),
    :shared("/_calls/elections/list"),
    :shared("/_calls/elections/one"),
    :shared("/_calls/record/*"),
    :shared_input("/_calls/ballots/*", "id"),
  ])
}

// Each of these plays a scene twice, changing only a secret, and fails if any route then sends an
// outsider something different.

test "nobody else can tell how a member has voted while voting is open" {
  set_time_limit(5m)
  two_worlds.run(
    play,
    worlds => {
      (scene, ann, bo) = (opened(), member("ann"), member("bo"))
      admin = signed_in("admin")
      outsiders = [copy scene.secretary, copy admin, copy bo, anonymous()]
      _ = worlds.secretly_either(
        owner: ann,
        outsiders: outsiders,
        () => ann.post_call(Server.ballots.cast(scene.id, Seen.of([]), [0, 1])),
        () => ann.post_call(Server.ballots.cast(scene.id, Seen.of([]), [4])),
      )

      // Bo guesses at Ann's ballot, and the secretary tries to bring on an early count.
      _ = bo.post_call(Server.ballots.take_back(scene.id, Seen.of([4])))
      scene.take_back(bo)
      scene.hire("Ada", "Delta")
      scene.withdraw("Eva")
      for outsider in outsiders {
        try_to_change_the_roll(outsider, "ann")
        try_to_edit(outsider, scene.id, scene.council())
        _ = outsider.post_call(Server.vacancies.resign(scene.id, Seen.of(scene.candidate("Ada"))))
      }

      for staff in [copy scene.secretary, admin] { hold_another_election(staff) }
    },
    except: ["POST /_calls/voting/close"],
  )
}

test "the count doesn't tell which of two members cast which ballot" {
  set_time_limit(5m)
  two_worlds.run(play, worlds => {
    (scene, ann, bo) = (opened(), member("ann"), member("bo"))
    outsiders = [copy scene.secretary, member("cy")]
    _ = worlds.secretly_either(
      owner: ann,
      outsiders: outsiders,
      () => vote_in_turn(scene, ann, bo, [0, 1], [2, 3]),
      () => vote_in_turn(scene, ann, bo, [2, 3], [0, 1]),
    )
    for outsider in outsiders {
      _ = outsider.post_call(Server.ballots.take_back(scene.id, Seen.of([0, 1])))
      scene.take_back(outsider)
    }

    scene.close()
    scene.resign(scene.holders()[0])
    scene.hire("Ada", "Delta")
    for outsider in outsiders {
      try_to_change_the_roll(outsider, "ann")
      try_to_edit(outsider, scene.id, scene.council())
      try_to_run(outsider, scene.id, scene.council())
    }

    hold_another_election(scene.secretary)
  })
}

fn vote_in_turn(
  scene: Scene,
  first: TestClient,
  second: TestClient,
  a: Ranking,
  b: Ranking,
) -> Reply {
  first.send(Server.ballots.cast(scene.id, Seen.of([]), a))
  second.post_call(Server.ballots.cast(scene.id, Seen.of([]), b))
}

test "only secretaries can tell who is listed in a draft" {
  set_time_limit(5m)
  two_worlds.run(play, worlds => {
    (scene, outsiders) = (drafted(), [member("ann"), anonymous()])
    guess = scene.council()  // This is only right in the world where Zed isn't added.
    _ = worlds.secretly(owner: scene.secretary, outsiders: outsiders, () => {
      scene.secretary.post_call(Server.candidates.add(scene.id, Nominee { name: "Zed" }))
    })

    for outsider in outsiders {
      try_to_change_the_roll(outsider, "ann")
      try_to_edit(outsider, scene.id, guess)
      try_to_run(outsider, scene.id, guess)
    }
  })
}

test "only secretaries can tell what a member's email address is" {
  set_time_limit(5m)
  two_worlds.run(play, worlds => {
    (admin, (bo, _)) = (signed_in("admin"), invited("bo"))
    (scene, outsiders) = (drafted(), [bo, anonymous()])
    _ = worlds.secretly_either(
      owner: admin,
      outsiders: outsiders,
      () => admin.post_call(Server.people.invite("Ann", "ann@example.com", :member)),
      () => admin.post_call(Server.people.invite("Ann", "amy@example.com", :member)),
    )

    for outsider in outsiders {
      _ = outsider.post_call(Server.people.invite("Ann", "ann@example.com", :member))
      try_to_change_the_roll(outsider, "bo")
      try_to_edit(outsider, scene.id, scene.council())
      try_to_run(outsider, scene.id, scene.council())
    }
  })
}

// two_worlds can't make up these writes, since their arguments have to agree with what's saved. So
// an outsider sends them, with a guess at the council, and it compares the replies.

fn try_to_edit(outsider: TestClient, id: Text, guess: Council) {
  details = Details { title: "Council 2027", seats: guess.seats, cap: guess.cap }
  _ = outsider.post_call(Server.elections.update(id, Edit.of(details, Details {
    ..details,
    cap: 2,
  })))

  listed = guess.candidates[0]
  renaming = Edit.of(Nominee.of(listed), Nominee { name: "Zed" })
  _ = outsider.post_call(Server.candidates.update(id, listed.id, renaming))
  _ = outsider.post_call(Server.owners.set(id, Seen.of(guess.links), "Acme", "Delta"))
  _ = outsider.post_call(Server.renaming.rename(id, Seen.of(guess.employers()), "Birch", "Rowan"))
}

fn try_to_run(outsider: TestClient, id: Text, guess: Council) {
  listed = guess.candidates[0]
  hiring: Edit<EmployerName> = Edit.of(Nominee.of(listed).employer, "Delta")
  _ = outsider.post_call(Server.voting.open(id, Seen.of(guess), none))
  _ = outsider.post_call(Server.voting.move_deadline(id, Edit.of(none, some(Clock.now() + 1h))))
  _ = outsider.post_call(Server.vacancies.withdraw(id, Seen.of(listed)))
  _ = outsider.post_call(Server.vacancies.change_employer(id, listed.id, hiring))
  _ = outsider.post_call(Server.voting.close(id))
  _ = outsider.post_call(Server.steps.record(id, Seen.of(guess), [:hire(1, "Delta")]))
  _ = outsider.post_call(Server.vacancies.make_room(id, Seen.of(listed), guess.candidates[1].id))
  _ = outsider.post_call(Server.vacancies.resign(id, Seen.of(listed)))
}

fn try_to_change_the_roll(outsider: TestClient, name: Str) {
  admin = signed_in("admin")
  id = id_of(admin, name)
  _ = outsider.post_call(Server.people.set_role(id, Seen.of(:member), :observer))
  _ = outsider.post_call(Server.people.set_role(id, Seen.of(:observer), :member))
  admin.send(Server.people.invite("Hana", "hana@example.com", :member))
  _ = outsider.post_call(Server.people.withdraw(id_of(admin, "Hana")))
}

// The secret's own election is past most of those writes, so this lets each of them succeed.
fn hold_another_election(staff: TestClient) {
  scene = new_draft(staff, listed: [("Ada", "Acme"), ("Ben", ""), ("Cleo", "Birch")])
  try_to_edit(staff, scene.id, scene.council())

  // Without this removal, two_worlds tries so many new links that its replies outgrow a test.
  scene.link("Acme", none)
  scene.open()
  scene.vote(staff, ["Zed", "Ben", "Cleo"])
  scene.withdraw("Ben")
  scene.close()
  scene.make_room("Cleo", joiner: "Zed")
  scene.resign("Zed")
  scene.record([scene.hiring("Ben", "Birch")])
}

const for_secretaries: List<Text> = [
  "/_calls/people/*",
  "/_calls/elections/create",
  "/_calls/elections/update",
  "/_calls/elections/delete",
  "/_calls/candidates/*",
  "/_calls/owners/*",
  "/_calls/renaming/*",
  "/_calls/steps/*",
  "/_calls/voting/*",
  "/_calls/vacancies/*",
]

// This is called for each of two members, on one server. Each gets an election at every stage.
fn set_up_users(name: Str) -> Customer {
  (user, signed_out, admin) = (member(name), joined("old-{name}"), signed_in("admin"))
  expect signed_out.post("/_calls/sign_out", "").status() == 204
  ((clerk, _), (leaver, leaver_id)) =
    (invited("clerk-{name}", :secretary), invited("left-{name}", :secretary))

  observer = joined("observer-{name}")
  _ = new_draft(clerk)
  (open, closed) = (new_draft(clerk), new_draft(clerk))
  for scene in [copy open, copy closed] {
    scene.open()
    scene.vote(user, ["Ada", "Ben", "Cleo"])
  }

  open.take_back(user)
  open.vote(user, ["Dev"])
  closed.close()
  closed.resign("Ada")
  Customer {
    people: [user],
    staff: [copy admin, copy clerk],
    staff_only: for_secretaries,
    refused: [
      (signed_out, "/_calls/account/me"),
      (observer, "/_calls/ballots/* except /_calls/ballots/mine"),
    ],
    leavers: [(leaver, admin.new_call(Server.people.set_disabled(leaver_id, true)))],
  }
}
