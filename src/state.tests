// These tests break each rule on purpose. The mutations never do, so nothing else would notice if
// a rule were weakened or removed.
import ../share/changes { Change }
import ../share/council { Count, Employer, Status, council_of }
import ../share/events { Event }
import ../share/groups { OwnerChange, employer, links_of }
import ../share/renamed_council { Rename }
import ../share/runoff { Round }
import ./election { Entry, Stage, Voter }

const now = Moment.epoch() + 100h

// There's one election, for two seats with a cap of one.
fn sample(stage: Stage, deadline: Moment? = none) -> State {
  council = council_of(2, 1, ["Acme", "Acme", "Birch", "Cedar"])
  var row = Election { title: "2027", council, stage, deadline }
  if stage is not :draft {
    row.record.push(Entry { at: Moment.epoch(), secretary_id: "sam", event: :opened(deadline) })
  }

  var state = State {}
  state.elections.insert("e", row)
  state
}

// Returns the name of the first rule that the edit breaks, or "" if it's allowed.
fn broken_rule(before: State, user_id: Str, role: Role, make_edit: fn(edit State)) -> Text {
  var after = copy before, tx = saved_state.fake_tx(user_id, now, role.rank())
  make_edit(edit after)
  saved_state.run_rules(before, after, edit tx)
  if tx.broken_rule is some(rule) { "{rule.text()}" } else { "" }
}

// The same, for a secretary's edit of the election.
fn broken_by(before: State, make_edit: fn(edit Election)) -> Text {
  broken_rule(before, "sam", :secretary, state => _ = state.elections.update("e", make_edit))
}

// Adds an entry to the record, as Sam would now.
fn record(edit saved: Election, event: Event, counts: List<Count> = []) {
  saved.record.push(Entry { at: now, secretary_id: "sam", event, counts })
}

fn move_deadline(edit saved: Election, deadline: Moment?) {
  saved.deadline = deadline
  record(edit saved, :moved_deadline(deadline))
}

test "only a secretary can set someone else's name" {
  expect broken_rule(State {}, "ann", :observer, it => it.names.put("ann", "Ann")) == ""
  expect broken_rule(State {}, "sam", :secretary, it => it.names.put("ann", "Ann")) == ""
  expect broken_rule(State {}, "bo", :member, it => it.names.put("ann", "Ann")) != ""
}

test "no account takes a name that another holds" {
  rule = "no account takes a name that another holds"
  var before = State {}
  for (id, name) in [("ann", "Ann"), ("wei", "Wei"), ("wei-2", "Wei")] {
    before.names.put(id, name)
  }

  expect broken_rule(before, "sam", :admin, it => it.names.put(each("bo", "wei"), "ANN")) == rule
  expect broken_rule(before, "sam", :admin, it => it.names.put("wei", each("WEI", "Wei Li"))) == ""
  expect broken_rule(before, "sam", :admin, it => {
    for id in ["bo", "cy"] { it.names.put(id, "Bo") }
  }) == rule
}

test "only a secretary changes an election" {
  expect broken_rule(sample(:draft), "sam", :secretary, it => it.elections.remove("e")) == ""
  expect broken_rule(sample(:draft), "ann", :member, it => it.elections.remove("e"))
    == "only a secretary changes an election"
}

test "voting never reopens" {
  rule = "voting never reopens"
  expect broken_by(sample(:voting, now + 1ms), it => move_deadline(edit it, none)) == ""
  expect broken_by(sample(:voting, now), it => move_deadline(edit it, none)) == rule
  expect broken_by(sample(:voting), it => it.stage = :draft) == rule
  expect broken_by(sample(:counted, each(none, some(now))), it => it.stage = :voting) == rule
  expect broken_rule(sample(:voting), "sam", :secretary, it => it.elections.remove("e")) == rule
}

test "the server may mark a deadline that has passed, and change nothing else" {
  rule = "only a secretary changes an election"
  expect broken_by_server(sample(:voting, now), _ => {}) == ""
  expect broken_by_server(sample(:voting, each(some(now + 1ms), none)), _ => {}) == rule
  expect broken_by_server(sample(:voting, now), it => it.title = "Another") == rule
  expect broken_rule(sample(:voting, now), "ann", :member, state => {
    _ = state.elections.update("e", it => it.is_past_deadline = true)
  }) == rule
}

// Marks the deadline with no caller, and then makes one more edit.
fn broken_by_server(before: State, make_edit: fn(edit Election)) -> Text {
  broken_rule(before, "", :observer, state => {
    _ = state.elections.update("e", it => {
      it.is_past_deadline = true
      make_edit(edit it)
    })
  })
}

// Its deadline has passed, and the clock has since been set back by an hour.
fn past_its_deadline() -> State {
  var state = sample(:voting, now + 1h)
  _ = state.elections.update("e", it => it.is_past_deadline = true)
  state
}

test "a deadline is only marked once it has passed, and for good" {
  rule = "a deadline is only marked once it has passed, and for good"
  early = each(sample(:draft), sample(:voting), sample(:voting, now + 1ms))
  expect broken_by(early, it => it.is_past_deadline = true) == rule
  expect broken_by(sample(:voting, now), it => it.is_past_deadline = true) == ""

  var marked = sample(:voting, now)
  _ = marked.elections.update("e", it => it.is_past_deadline = true)
  expect broken_by(marked, it => it.is_past_deadline = false) == rule
  expect broken_by(past_its_deadline(), it => it.is_past_deadline = false) == "voting never reopens"
  expect broken_by(past_its_deadline(), it => move_deadline(edit it, none))
    == "a new entry in the record is true"
}

test "the seats, the cap, the candidates and the lot are fixed once voting opens" {
  rule = "the seats, the cap, the candidates and the lot are fixed"
  expect broken_by(sample(:draft), it => it.council.cap = 2) == ""
  expect broken_by(sample(:voting), it => it.council.cap = 2) == rule
  expect broken_by(sample(:voting), it => it.council.seats = 3) == rule
  expect broken_by(sample(:voting), it => it.council.candidates.truncate(3)) == rule
  expect broken_by(sample(:voting), it => it.council.candidates.swap(0, 1)) == rule
  expect broken_by(sample(:voting), it => it.council.candidates[0].name = "Another") == rule
  expect broken_by(sample(:voting), it => it.council.candidates[0].statement = "Other") == rule
}

test "the record is never rewritten" {
  rule = "the record is never rewritten"
  expect broken_by(sample(:voting), it => it.record.clear()) == rule
  expect broken_by(sample(:voting), it => it.record[0].secretary_id = "ann") == rule
}

// Each of these changes candidate 3, of Cedar, and records `recorded`.

fn set_status(edit saved: Election, status: Status, recorded: Event?) {
  saved.council.candidates[3].status = status
  if recorded is some(event) { record(edit saved, event) }
}

fn leave_cedar(edit saved: Election, recorded: Event?, counts: List<Count> = []) {
  saved.council.candidates[3].employer = none
  if recorded is some(event) { record(edit saved, event, counts: counts) }
}

const left_cedar: Event = :changed_employer(3, "Cedar", none)

test "whatever could decide a seat is on the record" {
  rule = "whatever could decide a seat is on the record"
  before = sample(each(:voting, :counted))
  expect broken_by(before, it => set_status(edit it, :withdrawn, :withdrew(3))) == ""
  expect broken_by(before, it => set_status(edit it, :withdrawn, none)) == rule
  expect broken_by(before, it => set_status(edit it, :withdrawn, :withdrew(2))) == rule
  expect broken_by(before, it => set_status(edit it, :resigned, none)) == rule
  expect broken_by(before, it => set_status(edit it, :resigned, :withdrew(3))) == rule

  expect broken_by(before, it => leave_cedar(edit it, left_cedar)) == ""
  expect broken_by(before, it => leave_cedar(edit it, none)) == rule
  expect broken_by(before, it => leave_cedar(edit it, :changed_employer(3, "Cedar", "Oak"))) == rule

  expect broken_by_links(before, [("Birch", "Acme")]) == rule
  expect broken_by(before, it => it.deadline = now + 1h) == rule
  expect broken_by(sample(:voting), it => it.stage = :counted) == rule
}

test "a new entry in the record is true" {
  rule = "a new entry in the record is true"
  lies: List<Event> = [
    :opened(none),
    :moved_deadline(now + 1h),
    :closed,
    :resigned(0, 1),
    :withdrew(3),
    :withdrew(4),
    :changed_employer(3, "Cedar", "Oak"),
    :changed_employer(3, "Oak", "Cedar"),
    :gained_vote,
    :lost_vote,
  ]
  for lie in lies {
    expect broken_by(each(sample(:voting), with_one_member()), it => record(edit it, lie)) == rule
  }

  expect broken_by(sample(:voting), it => move_deadline(edit it, now - 1h)) == rule
}

test "a change adds one entry at most, with the secretary's own name and the time" {
  mistake = each(0..3)
  broken = broken_by(sample(:voting), it => {
    move_deadline(edit it, now + 1h)
    match mistake {
      0 => it.record[1].secretary_id = "ann"
      1 => it.record[1].at = now - 1h
      else => record(edit it, :withdrew(3))
    }
  })

  expect broken == "a new entry in the record is true"
}

test "a new entry has the names that its people go by" {
  var before = sample(:voting)
  before.names.put("sam", "Sam")
  name: Text? = each(some("Sam"), some("Admin"), none)
  broken = broken_by(before, it => {
    move_deadline(edit it, now + 1h)
    it.record[1].secretary_name = name
  })

  expect broken
    == if name == "Sam" { "" } else { "a new entry has the names that its people go by" }
}

// Records an event about Dee, who has a name but no account, and so no vote.
fn broken_by_roll(take before: State, event: Event, name: Str = "Dee") -> Text {
  before.names.put("dee", "Dee")
  broken_by(before, it => {
    record(edit it, event)
    it.record[1].voter = Voter { id: "dee", name }
  })
}

test "an entry about a vote is true, has its voter's name, and is made while ballots are taken" {
  rule = "a new entry in the record is true"
  expect broken_by_roll(sample(:voting), :lost_vote) == ""
  expect broken_by_roll(sample(:voting), each(:gained_vote, :moved_deadline(none))) == rule
  expect broken_by_roll(each(sample(:voting, now), sample(:counted)), :lost_vote) == rule
  expect broken_by_roll(sample(:voting), :lost_vote, name: "Eve")
    == "a new entry has the names that its people go by"
}

// Opens a draft properly, and then makes one more edit.
fn broken_by_opening(make_edit: fn(edit Election)) -> Text {
  broken_by(sample(:draft), it => {
    it.stage = :voting
    record(edit it, :opened(none))
    make_edit(edit it)
  })
}

test "an election opens with nothing decided" {
  rule = "an election opens with nothing decided"
  expect broken_by_opening(it => it.council.candidates.swap(0, 1)) == ""
  expect broken_by_opening(it => it.stage = :counted) == rule
  expect broken_by_opening(it => it.deadline = now + 1h) == rule
  expect broken_by_opening(it => set_status(edit it, :withdrawn, none)) == rule
  expect broken_by_opening(it => it.record[0].secretary_id = "ann") == rule
  expect broken_by_opening(it => record(edit it, :closed)) == rule

  rigged = with_one_member().elections.get("e") else never
  expect broken_rule(State {}, "sam", :secretary, it => it.elections.put("e", rigged)) == rule
}

test "a draft has no record, and nobody in it has stepped down" {
  rule = "a draft has no record, and nobody in it has stepped down"
  expect broken_by(sample(:draft), it => set_status(edit it, :withdrawn, none)) == rule
  expect broken_by(sample(:draft), it => record(edit it, :closed)) == rule
}

fn put_ballot(edit state: State, key: Str, owner: Str) {
  state.ballots.put(("e", key), Private(owner, Ballot { ranking: [0] }))
}

test "each member has one ballot, which only they can change" {
  rule = "each member has one ballot, which only they can change"
  var before = sample(:voting)
  put_ballot(edit before, "bo", "bo")
  expect broken_rule(before, "ann", :member, it => put_ballot(edit it, "ann", "ann")) == ""
  expect broken_rule(before, "ann", :observer, it => put_ballot(edit it, "ann", "ann")) == rule
  expect broken_rule(before, "ann", :member, it => put_ballot(edit it, "ann-2", "ann")) == rule
  expect broken_rule(before, "ann", :member, it => put_ballot(edit it, "ann", "bo")) == rule
  expect broken_rule(before, "sam", :admin, it => it.ballots.remove(("e", "bo"))) == rule
}

test "ballots only change while voting is open" {
  rule = "ballots only change while voting is open"
  var before = each(sample(:draft), sample(:voting, now), past_its_deadline(), sample(:counted))
  put_ballot(edit before, "bo", "bo")
  expect broken_rule(before, "ann", :member, it => put_ballot(edit it, "ann", "ann")) == rule
  expect broken_rule(before, "bo", :member, it => it.ballots.remove(("e", "bo"))) == rule
}

// Candidate 0, of Acme, has the first seat.
fn with_one_member() -> State {
  var state = sample(:counted)
  _ = state.elections.update("e", it => it.council.candidates[0].status = :sitting(1))
  state
}

// Seats a candidate after a change of employer, with a count that says that they won.
fn seat_winner(edit saved: Election, number: Int, seat: Int) {
  round = Round { votes: Map(), exhausted: 0, outcome: :elected(number) }
  counts: List<Count> = [Count { seat, skipped: Map(), rounds: [round] }]
  saved.council.candidates[number].status = :sitting(seat)
  leave_cedar(edit saved, left_cedar, counts: counts)
}

test "no group holds more seats than the cap" {
  expect broken_by(with_one_member(), it => seat_winner(edit it, 2, seat: 2)) == ""
  expect broken_by(with_one_member(), it => seat_winner(edit it, 1, seat: 2))
    == "no group holds more seats than the cap"

  var linked = with_one_member()
  _ = linked.elections.update("e", it => it.council.links = links_of([("Birch", "Acme")]))
  expect broken_by(linked, it => seat_winner(edit it, 2, seat: 2))
    == "no group holds more seats than the cap"
}

test "the cap goes by the employer's name that people read" {
  rule = "the cap goes by the employer's name that people read"
  before = sample(:draft)
  expect broken_by(before, it => set_employer(edit it, "AC ME", match_key: "acme")) == ""
  expect broken_by(before, it => set_employer(edit it, "Acme", match_key: "acme2")) == rule
  expect broken_by(before, it => set_employer(edit it, "Birch", match_key: "acme")) == rule
  expect broken_by(before, it => set_employer(edit it, "", match_key: "")) == rule

  var links = links_of([("Birch", "Acme")])
  if each(false, true) { links[0].employer.name = "Oak" } else { links[0].owner.name = "Oak" }
  expect broken_by(before, it => it.council.links = links) == rule
}

fn broken_by_links(before: State, pairs: [(Str, Str)]) -> Text {
  broken_by(before, it => it.council.links = links_of(pairs))
}

test "an employer has one owner at most, and is in no loop" {
  (rule, before) = ("an employer has one owner at most, and is in no loop", sample(:draft))
  expect broken_by_links(before, [("Birch", "Acme"), ("Acme", "Oak")]) == ""
  expect broken_by_links(before, [("Birch", "Acme"), each(("BIRCH", "Oak"), ("Acme", "Birch"))])
    == rule
}

fn set_employer(edit saved: Election, name: Str, match_key: Str) {
  saved.council.candidates[1].employer = Employer { name, match_key }
}

test "each member has one of the seats to themselves" {
  seat = each(0, 1, 3)
  expect broken_by(with_one_member(), it => seat_winner(edit it, 2, seat))
    == "each member has one of the seats to themselves"
}

test "nobody takes a seat without winning a count for it" {
  expect broken_by(with_one_member(), it => it.council.candidates[2].status = :sitting(2))
    == "nobody takes a seat without winning a count for it"
}

fn step_down(edit saved: Election, recorded: Event) {
  saved.council.candidates[0].status = :resigned
  record(edit saved, recorded)
}

test "a recount never unseats a member, or brings one back" {
  rule = "a recount never unseats a member, or brings one back"
  expect broken_by(with_one_member(), it => step_down(edit it, :resigned(0, 1))) == ""
  expect broken_by(with_one_member(), it => step_down(edit it, :resigned(2, 1))) == rule

  status: Status = each(:available, :resigned, :withdrawn, :sitting(2))
  expect broken_by(with_one_member(), it => it.council.candidates[0].status = status) == rule

  var resigned = with_one_member()
  _ = resigned.elections.update("e", it => step_down(edit it, :resigned(0, 1)))
  expect broken_by(resigned, it => seat_winner(edit it, 0, seat: 1)) == rule
}

// Candidate 0 resigns, and candidate 2, of Birch, joins Acme.
fn make_room(edit saved: Election, recorded: Event) {
  saved.council.candidates[2].employer = copy saved.council.candidates[0].employer
  step_down(edit saved, recorded)
}

test "both halves of making room are on the record, and true" {
  truth: Event = :made_room(0, 1, 2, "Birch", "Acme")
  before = with_one_member()
  expect broken_by(before, it => make_room(edit it, truth)) == ""
  expect broken_by(
    before,
    it => make_room(edit it, each(:resigned(0, 1), :made_room(0, 1, 3, "Birch", "Acme"))),
  ) == "whatever could decide a seat is on the record"
  expect broken_by(before, it => make_room(edit it, :made_room(1, 1, 2, "Birch", "Acme")))
    == "a recount never unseats a member, or brings one back"

  rule = "a new entry in the record is true"
  expect broken_by(before, it => step_down(edit it, truth)) == rule
  expect broken_by(before, it => leave_cedar(edit it, :made_room(0, 1, 3, "Cedar", none))) == rule
}

fn owner_change(name: Str, from: Str?, to: Str?) -> Change {
  :changed_owner(OwnerChange {
    employer: employer(name),
    from: from.map(it => employer(it)),
    to: to.map(it => employer(it)),
  })
}

// Candidate 0 resigns, candidate 3 leaves Cedar, Birch is bought, Elm is sold on and Fir is let go.
fn broken_by_step(recorded: List<Change>) -> Text {
  var before = with_one_member()
  _ = before.elections.update("e", it => it.council.links =
    links_of([("Elm", "Oak"), ("Fir", "Oak")]))
  broken_by(before, it => {
    it.council.links = links_of([("Birch", "Acme"), ("Elm", "Acme")])
    leave_cedar(edit it, none)
    step_down(edit it, :changed_together(recorded))
  })
}

test "each change in a step is on the record, and true" {
  truth: List<Change> = [
    :resigned(0, 1),
    :changed_employer(3, employer("Cedar"), none),
    owner_change("Birch", none, "Acme"),
    owner_change("Elm", "Oak", "Acme"),
    owner_change("Fir", "Oak", none),
  ]
  expect broken_by_step(truth) == ""
  expect broken_by_step(truth[1..]) == "a recount never unseats a member, or brings one back"
  for left_out in truth[1..] {
    expect broken_by_step(truth.filter(it => it != left_out))
      == "whatever could decide a seat is on the record"
  }

  lies: List<Change> = [
    :resigned(1, 2),
    :changed_employer(2, employer("Birch"), none),
    :changed_employer(2, employer("Birch"), employer("Birch")),
    :changed_employer(3, employer("Oak"), none),
    :changed_employer(3, Employer { name: "Cedar", match_key: "oak" }, none),
    owner_change("BIRCH", none, "Acme"),
    owner_change("Birch", "Oak", "Acme"),
    owner_change("Elm", none, "Acme"),
    owner_change("Elm", "Oak", none),
    owner_change("Fir", "Oak", "Acme"),
    owner_change("Pine", none, none),
  ]
  rule = "a new entry in the record is true"
  for lie in lies { expect broken_by_step(truth + [lie]) == rule }
  expect broken_by(with_one_member(), it => record(edit it, :changed_together([]))) == rule
}

// Acme, which has candidates 0 and 1, is renamed Yew. The edit then spoils that.
fn broken_by_rename(spoil: fn(edit Election)) -> Text {
  var before = with_one_member()
  _ = before.elections.update("e", it => it.council.links =
    links_of([("Acme", "Oak"), ("Elm", "ACME"), ("Fir", "Oak")]))
  broken_by(before, it => {
    for number in [0, 1] { it.council.candidates[number].employer = employer("Yew") }
    it.council.links = links_of([("Yew", "Oak"), ("Elm", "Yew"), ("Fir", "Oak")])
    record(edit it, renamed("Acme", "Yew"))
    spoil(edit it)
  })
}

fn renamed(from: Str, to: Str) -> Event {
  :renamed(Rename { from: employer(from), to: employer(to) })
}

test "a rename is on the record, reaches all of its employer, and changes nothing else" {
  expect broken_by_rename(_ => {}) == ""
  expect broken_by_rename(it => it.record.truncate(1))
    == "whatever could decide a seat is on the record"
  expect broken_by_rename(it => it.council.candidates[0].status = each(:available, :resigned))
    == "a recount never unseats a member, or brings one back"

  rule = "a new entry in the record is true"
  for (number, name) in [(1, "Acme"), (1, "YEW"), (2, "Yew")] {
    expect broken_by_rename(it => it.council.candidates[number].employer = employer(name)) == rule
  }

  expect broken_by_rename(it => it.council.candidates[3].employer = none) == rule
  wrong_links: List<List<(Str, Str)>> = [
    [("Acme", "Oak"), ("Elm", "Yew"), ("Fir", "Oak")],
    [("Yew", "Oak"), ("Elm", "ACME"), ("Fir", "Oak")],
    [("Elm", "Yew"), ("Fir", "Oak")],
    [("Yew", "Oak"), ("Fir", "Oak")],
    [("Yew", "Oak"), ("Elm", "Yew")],
    [("Yew", "Oak"), ("Elm", "Yew"), ("Fir", "OAK")],
    [("Yew", "Oak"), ("Elm", "Yew"), ("Fir", "Oak"), ("Birch", "Oak")],
  ]
  for pairs in wrong_links {
    expect broken_by_rename(it => it.council.links = links_of(pairs)) == rule
  }

  for lie in [renamed("acme", "Yew"), renamed("Birch", "Yew"), renamed("Acme", "Oak")] {
    expect broken_by_rename(it => it.record[1].event = lie) == rule
  }

  for lie in [renamed("Birch", "Birch"), renamed("Pine", "Yew"), renamed("Birch", "Yew")] {
    expect broken_by(with_one_member(), it => record(edit it, lie)) == rule
  }
}

// The record has these renames, and then a step gives Yew a candidate, an owner or a subsidiary.
fn broken_by_yew(earlier: [(Str, Str)], is_listed: Bool = false) -> Text {
  var before = sample(:voting)
  _ = before.elections.update("e", it => {
    for (from, to) in earlier { record(edit it, renamed(from, to)) }
    if is_listed { it.council.candidates[0].employer = employer("YEW") }
  })

  change: Change = each(
    :changed_employer(3, employer("Cedar"), employer("Yew")),
    owner_change("Yew", none, "Acme"),
    owner_change("Acme", none, "Yew"),
  )
  broken_by(before, it => {
    it.council = changes.applied(it.council, [change])
    record(edit it, :changed_together([change]))
  })
}

test "only a rename brings back an employer's old name" {
  rule = "only a rename brings back an employer's old name"
  histories: List<(List<(Str, Str)>, Str)> = [
    ([("YEW", "Birch")], rule),
    ([("Oak", "Yew"), ("Yew", "Birch")], rule),
    ([("Yew", "Birch"), ("Yew", "YEW")], rule),
    ([("Yew", "Birch"), ("Oak", "Yew")], ""),
    ([("Yew", "YEW")], ""),
    ([("Oak", "Birch")], ""),
  ]
  (earlier, broken) = histories[each(0..6)]
  is_listed = each(false, true)
  expect broken_by_yew(earlier, is_listed: is_listed) == if is_listed { "" } else { broken }
}

// Records a count in which one candidate has one vote.
fn add_count(edit saved: Election, exhausted: Int) {
  round = Round { votes: Map.of([0], it => (it, 1)), exhausted, outcome: :elected(0) }
  counts: List<Count> = [Count { seat: 1, skipped: Map(), rounds: [round] }]
  leave_cedar(edit saved, left_cedar, counts: counts)
}

test "every round adds up to the ballots cast, and none comes before the close" {
  rule = "every round adds up to the ballots cast"
  var closed = sample(:counted), open = sample(:voting)
  for id in ["ann", "bo"] {
    put_ballot(edit closed, id, id)
    put_ballot(edit open, id, id)
  }

  expect broken_by(closed, it => add_count(edit it, exhausted: 1)) == ""
  expect broken_by(closed, it => add_count(edit it, exhausted: 0)) == rule
  expect broken_by(closed, it => add_count(edit it, exhausted: 2)) == rule
  expect broken_by(open, it => add_count(edit it, exhausted: 1))
    == "nothing is counted before the close"
  expect broken_by(sample(:draft), it => it.council.candidates[0].status = :sitting(1))
    == "nothing is counted before the close"
}
