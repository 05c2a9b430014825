// What the server does with a ballot. The files ballot_*.tests have the page.
import tasks
import server/scenarios { anonymous, kill, start, wait }
import ./account { joined }
import ./main { play }
import ./scene { drafted, member, opened }

with scenarios

test "voting again replaces a member's ballot, and they can take it back" {
  play(() => {
    (scene, ann) = (opened(), member("ann"))
    scene.vote(ann, ["Ada"])
    scene.vote(ann, ["Cleo", "Ada"])
    saved = ann.send(Server.ballots.mine(scene.id))
    expect saved == scene.ranking(["Cleo", "Ada"]) and scene.ballots_cast() == 1
    ann.send(Server.ballots.take_back(scene.id, Seen.of(saved)))
    expect scene.ballots_cast() == 0
  })
}

test "a ballot has to rank real candidates, once each" {
  play(() => {
    (scene, ann) = (opened(), member("ann"))
    mistakes: List<(Ranking, Str)> = [
      ([], "Rank at least one candidate."),
      ([0, 1, 0], "Rank each candidate only once."),
      ([5], "Your ballot ranks someone who isn't a candidate."),
      ([0, -1], "Your ballot ranks someone who isn't a candidate."),
    ]
    for (ranking, message) in mistakes {
      expect ann.send(Server.ballots.cast(scene.id, Seen.of([]), ranking)) fails e
        and e.message == message
    }
  })
}

test "only a member can vote, and only once voting has opened" {
  play(() => {
    scene = drafted()
    casting = Server.ballots.cast(scene.id, Seen.of([]), [0])
    expect member("ann").send(casting) fails e and e.kind is :not_found
    expect scene.secretary.send(casting) fails e and e.message == "Voting hasn't opened yet."
    scene.open()
    expect anonymous().send(casting) fails e and e.kind is :signed_out
    expect joined("mal").send(casting) fails e and e.message.starts_with("Only members can vote.")
  })
}

test "no ballot is cast, changed or taken back after the deadline" {
  play(() => {
    (scene, ann, bo) = (opened(deadline: Clock.now() + 1h), member("ann"), member("bo"))
    scene.vote(ann, ["Ada"])
    wait(1h)
    closed = "Voting has closed, so ballots can no longer be cast or changed."
    expect scene.vote(ann, ["Ben"]) fails e and e.message == closed
    expect scene.vote(bo, ["Ben"]) fails e and e.message == closed
    expect ann.send(Server.ballots.take_back(scene.id, Seen.of(scene.ranking(["Ada"])))) fails e
      and e.message == closed
  })
}

test "of a member's devices that vote at once, just one succeeds" {
  play(() => {
    (scene, ann) = (opened(), member("ann"))
    simulate(only: [], () => {
      replies =
        tasks.map_index(3, i => ann.post_call(Server.ballots.cast(scene.id, Seen.of([]), [i])))
      expect replies.count(reply => reply.status() == 200) == 1
      accepted = replies.find_where(reply => reply.status() == 200) else never
      expect ann.send(Server.ballots.mine(scene.id)) == [accepted] and scene.ballots_cast() == 1
    })
  })
}

test "a ballot is saved once, even if the server crashes or its disk fails" {
  play(() => {
    (scene, ann) = (opened(), member("ann"))
    same_call = ann.with_header("idempotency-key", "first-ballot")
    casting = Server.ballots.cast(scene.id, Seen.of([]), [2, 0])
    _ = simulate(() => same_call.post_call(casting))
    same_call.send(casting)
    kill()
    start([])
    expect ann.send(Server.ballots.mine(scene.id)) == [2, 0] and scene.ballots_cast() == 1
  })
}
