// Plays generated elections on the real server and on paper, and compares them after each step.
import server/scenarios { TestClient, kill, start }
import ../share/runoff { Ranking, count_by_hand }
import ./main { play }
import ./steps { Request }
import ./scene { Scene, member, opened, slate }

type Voter = Int where 0 <= it <= 2
type Number = Int where 0 <= it <= 4  // A candidate's place in the lot.
type Seat = Int where 0 <= it <= 1
type Firm = Int where 0 <= it <= 3
type Choices = List<Number> where it.size <= 5

// One of the changes that are recorded together.
type Part =
  | resign(Seat)  // Its holder resigns.
  | hire(Number, Firm)
  | move(Seat, Firm)  // Its holder changes jobs.
  | link(Firm, Firm)  // The second owns the first, and if it's blank, nobody does.

type Parts = List<Part> where it.size <= 3

type Step =
  | vote(Voter, Choices)
  | take_back(Voter)
  | withdraw(Number)
  | resign(Number)
  | hire(Number, Firm)
  | make_room(Seat)  // Its holder resigns, and the other seat's holder joins their employer.
  | together(Parts)
  | take_over(Firm, Firm)
  | rename(Firm, Firm)
  | crash

type Steps = List<Step> where it.size <= 8

const firms: [Str] = ["", "acme", "birch", "cedar"]

// There are two seats, with a cap of one.
data Paper {
  employers: List<Text>,
  owners: Map<Text, Text> = Map(),
  ballots: Map<Int, Ranking> = Map(),
  seats: List<Int?> = [none, none],
  gone: List<Int> = [],
  old_names: List<Text> = [],
  is_closed: Bool = false,
}

fn Paper.has_seated_colleague(self, number: Int, employer: Str) -> Bool {
  employer != "" and @seats.any(it => {
    it is some(other) and other != number and @top_owner(@employers[other]) == @top_owner(employer)
  })
}

// It's none if the owners go round in a loop.
fn Paper.top_owner(self, employer: Str) -> Text? {
  var passed: List<Text> = [employer.lower_ascii()]
  while @owners.get(passed[passed.size - 1]) is some(owner) {
    if passed.has(owner) { return none }
    passed.push(owner)
  }

  passed.pop()
}

// An empty seat stands for the first candidate who has none, who can move but can't resign.
fn Paper.holder(self, seat: Seat) -> Int {
  @seats[seat] else [0, 1, 2].first_where(it => not @seats.has(it)) else never
}

// Returns the election as these changes would leave it, or none if they're refused.
fn Paper.after_parts(self, parts: [Part]) -> Paper? {
  var after = copy self, named = List<Text>()
  for part in parts {
    match part {
      :resign(seat) => {
        number = try @seats[seat]
        after.seats[seat] = none
        after.gone.push(number)
        named.push("{number}")
      }
      :hire(number, firm) => {
        if @is_old(firm) { return none }
        after.employers[number] = firms[firm]
        named.push("{number}")
      }
      :move(seat, firm) => {
        if @is_old(firm) { return none }
        after.employers[@holder(seat)] = firms[firm]
        named.push("{@holder(seat)}")
      }
      :link(firm, owner) => {
        if firm == 0 or @is_old(firm) or @is_old(owner) { return none }
        if owner == 0 {
          _ = after.owners.swap_remove(firms[firm])
        } else {
          after.owners[firms[firm]] = firms[owner]
        }

        named.push(firms[firm])
      }
    }
  }

  if after == self or Set.of(named).size < named.size or after.breaks_a_rule() { return none }
  after
}

fn Paper.is_old(self, firm: Firm) -> Bool { @old_names.has(firms[firm]) }

fn Paper.breaks_a_rule(self) -> Bool {
  has_loop = firms.any(firm => @top_owner(firm) is none)
  is_over_cap =
    @seats.any(it => it is some(member) and @has_seated_colleague(member, @employers[member]))
  has_loop or is_over_cap
}

// Returns the election as a rename would leave it, or none if that's refused.
fn Paper.after_rename(self, from: Str, to: Str) -> Paper? {
  named = @employers.map(it => it.lower_ascii()) + @owners.keys() + @owners.values()
  if from == "" or to == "" or not named.has(from) { return none }

  var after = Paper { ..self, owners: Map() }
  for edit employer in after.employers {
    if [from, to].has(employer.lower_ascii()) { employer = to }
  }

  for firm, owner in @owners {
    (below, above) = (firm.replace(from, to), owner.replace(from, to))
    if below != above and after.owners.get_or_insert(below, above) != above { return none }
  }

  if after == self or after.breaks_a_rule() { return none }
  after.old_names = (@old_names + [Text(from)]).filter(it => it != to)
  after
}

fn Paper.request_for(self, part: Part) -> Request {
  match part {
    :resign(seat) => :resign(@holder(seat))
    :hire(number, firm) => :hire(number, firms[firm])
    :move(seat, firm) => :hire(@holder(seat), firms[firm])
    :link(firm, owner) => :link(firms[firm], if owner == 0 { none } else { firms[owner] })
  }
}

fn Paper.is_free(self, number: Int) -> Bool { not @seats.has(number) and not @gone.has(number) }

// Returns whether the step is allowed.
fn Paper.take_step(edit self, step: Step) -> Bool {
  match step {
    :vote(voter, choices) => {
      if @is_closed
          or choices.is_empty()
          or choices.any(it => choices.count(other => other == it) > 1) {
        return false
      }

      @ballots[voter] = choices.map(it => Int(it))
    }
    :take_back(voter) => {
      if @is_closed { return false }
      _ = @ballots.swap_remove(voter)
    }
    :withdraw(number) => {
      if not @is_free(number) { return false }
      @gone.push(number)
    }
    :resign(number) => {
      seat = @seats.find(number) else return false
      @seats[seat] = none
      @gone.push(number)
    }
    :hire(number, firm) => {
      if @is_old(firm) { return false }
      if @seats.has(number) and @has_seated_colleague(number, firms[firm]) { return false }
      @employers[number] = firms[firm]
    }
    :make_room(seat) => {
      (some(leaver), some(joiner)) = (@seats[seat], @seats[1 - seat]) else return false
      if @employers[leaver] == "" { return false }
      @employers[joiner] = @employers[leaver]
      @seats[seat] = none
      @gone.push(leaver)
    }
    :together(parts) => self = @after_parts(parts) else return false
    :take_over(firm, owner) => self = @after_parts([:link(firm, owner)]) else return false
    :rename(from, to) => self = @after_rename(firms[from], firms[to]) else return false
    :crash => {}
  }

  @fill_seats()
  true
}

fn Paper.fill_seats(edit self) {
  for seat in 0..2 {
    if not @is_closed or @seats[seat] is not none { continue }
    eligible =
      [0, 1, 2, 3, 4].filter(it => @is_free(it) and not @has_seated_colleague(it, @employers[it]))
    @seats[seat] = count_by_hand(@ballots.values(), eligible).1
  }
}

// Returns whether the server accepted the step. It has to refuse one in words, and not with a 500.
fn send(step: Step, scene: Scene, voters: [TestClient], names: [Text], paper: Paper) -> Bool {
  {
    match step {
      :vote(voter, choices) => scene.vote(voters[voter], choices.map(it => names[it][..]))
      :take_back(voter) => scene.take_back(voters[voter])
      :withdraw(number) => scene.withdraw(names[number])
      :resign(number) => scene.resign(names[number])
      :hire(number, firm) => scene.hire(names[number], firms[firm])
      :make_room(seat) => {
        holders = scene.holders()
        if holders.has("empty") { return false }
        scene.make_room(holders[seat], joiner: holders[1 - seat])
      }
      // The server gets them in the other order from the paper.
      :together(parts) => scene.record(parts.reversed().map(part => paper.request_for(part)))
      :take_over(firm, owner) => scene.record([paper.request_for(:link(firm, owner))])
      :rename(from, to) => scene.rename(firms[from], firms[to])
      :crash => {
        kill()
        start([])
      }
    }
  } catch e {
    expect e.kind is :invalid
    return false
  }

  true
}

test "the server agrees with an election on paper" (while_open: Steps, after_close: Steps)
    with scenarios {
  set_time_limit(5m)
  play(() => {
    (scene, voters) = (opened(), [member("ann"), member("bo"), member("cy")])
    listed = scene.council().candidates
    names = listed.map(it => copy it.name)
    var paper = Paper { employers: listed.map(it => Text(it.employer?.name else "")) }

    // Without these ballots, the seats would often be empty.
    first_votes: List<Step> = [:vote(0, [0, 1, 2, 3, 4]), :vote(1, [3, 1, 4])]
    for steps in [first_votes + while_open, [Step.crash] + after_close] {
      for step in steps {
        expect send(step, scene, voters, names, paper) == paper.take_step(step)
        expect scene.holders()
          == paper.seats.map(it => it.map(number => copy names[number]) else "empty")
        expect scene.ballots_cast() == paper.ballots.size
        expect scene.links() == paper.owners.map((firm, owner) => "{firm} > {owner}").sorted()
        expect scene.council().candidates.map(it => Text(it.employer?.name else ""))
          == paper.employers
      }

      if not paper.is_closed { scene.close() }
      paper.is_closed = true
    }
  })
}
