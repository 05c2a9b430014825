// The elections that scenes begin with, and what a secretary and the members do in them.
import calls { Edit, Seen }
import server/scenarios { TestClient }
import ../share/council { Candidate, Council, Count, SeatCount }
import ../share/nominee { EmployerName, Nominee }
import ../share/runoff { Ranking }
import ./ballots
import ./candidates
import ./elections { Details }
import ./owners
import ./people { invited }
import ./record { Entry }
import ./renaming
import ./steps { Request }
import ./vacancies
import ./voting

pub data Scene { secretary: TestClient, id: Text }

// Each pair is a candidate and their employer.
pub const slate: [(Str, Str)] = [
  ("Ada", "Acme"), ("Ben", "ACME"), ("Cleo", "Birch"), ("Dev", ""), ("Eva", "Cedar"),
]

// Sam is the secretary.
pub fn drafted(seats: SeatCount = 2, cap: SeatCount = 1, listed: [(Str, Str)] = slate) -> Scene {
  new_draft(invited("sam", :secretary).0, seats, cap, listed)
}

pub fn new_draft(
  secretary: TestClient,
  seats: SeatCount = 2,
  cap: SeatCount = 1,
  listed: [(Str, Str)] = slate,
) -> Scene {
  id = secretary.send(Server.elections.create(Details { title: "Council 2027", seats, cap }))
  for (name, employer) in listed {
    secretary.send(Server.candidates.add(id, Nominee { name, employer }))
  }

  Scene { secretary, id }
}

pub fn opened(seats: SeatCount = 2, deadline: Moment? = none) -> Scene {
  scene = drafted(seats)
  scene.open(deadline)
  scene
}

pub fn Scene.open(self, deadline: Moment? = none) {
  @secretary.send(Server.voting.open(@id, Seen.of(@council()), deadline))
}

// The same election, in the hands of a second secretary. Call this once in a scene.
pub fn Scene.as_tess(self) -> Scene { Scene { ..self, secretary: invited("tess", :secretary).0 } }

pub fn Scene.address(self) -> Text { "/elections/{@id}" }

pub fn Scene.council(self) -> Council { @secretary.send(Server.elections.one(@id)).council }

// Gives an employer an owner, or none, in a draft.
pub fn Scene.link(self, employer: EmployerName, owner: EmployerName?) {
  @secretary.send(Server.owners.set(@id, Seen.of(@council().links), employer, owner))
}

pub fn Scene.rename(self, employer: EmployerName, new_name: EmployerName) {
  @secretary.send(Server.renaming.rename(@id, Seen.of(@council().employers()), employer, new_name))
}

pub fn Scene.links(self) -> List<Text> {
  @council().links.map(link => "{link.employer.name} > {link.owner.name}")
}

pub fn Scene.entries(self) -> List<Entry> { @secretary.send(Server.record.entries(@id)) }

pub fn Scene.counts(self) -> List<Count> { @entries().flat_map(entry => copy entry.counts) }

pub fn Scene.candidate(self, name: Str) -> Candidate {
  copy (@council().candidates.first_where(it => it.name == name) else panic("not listed"))
}

// The numbers that the lot gave these candidates.
pub fn Scene.ranking(self, names: [Str]) -> Ranking {
  listed = @council().candidates
  names.map(name => listed.find_where(it => it.name == name) else panic("not listed"))
}

pub fn Scene.vote(self, member: TestClient, names: [Str]) {
  seen = Seen.of(member.send(Server.ballots.mine(@id)))
  member.send(Server.ballots.cast(@id, seen, @ranking(names)))
}

pub fn Scene.take_back(self, member: TestClient) {
  member.send(Server.ballots.take_back(@id, Seen.of(member.send(Server.ballots.mine(@id)))))
}

pub fn Scene.ballots_cast(self) -> Int { @secretary.send(Server.elections.one(@id)).ballots_cast }

pub fn member(name: Str) -> TestClient { invited(name).0 }

pub fn Scene.close(self) { @secretary.send(Server.voting.close(@id)) }

// Who is in each seat.
pub fn Scene.holders(self) -> List<Text> {
  council = @council()
  List.filled_by(council.seats, index => council.holder(index + 1)?.name else "empty")
}

// Nine members vote for two seats, with a cap of one. Worked by hand:
// - Seat 1: Ada 4, Cleo 2, Dev 2, Eva 1, Ben 0. Ben is dropped, and then Eva, whose ballot goes to
//   Dev. Cleo is dropped with 2, and her ballots have no choices left. Ada wins, with 4 of 7.
// - Seat 2: Ben is skipped, since he works with Ada. Cleo has 5 of 8, and wins.
// The members are returned in the order of `papers`.
pub fn voted() -> (Scene, List<TestClient>) {
  papers: List<List<Str>> = [
    ["Ada", "Ben", "Cleo"],
    ["Ada", "Ben", "Cleo"],
    ["Ada", "Ben", "Cleo", "Eva"],
    ["Ada", "Ben"],
    ["Cleo"],
    ["Cleo"],
    ["Dev", "Ben"],
    ["Dev"],
    ["Eva", "Dev"],
  ]

  scene = opened()
  members = List.filled_by(papers.size, index => member("voter{index + 1}"))
  for index, names in papers { scene.vote(members[index], names) }
  (scene, members)
}

pub fn Scene.resign(self, name: Str) {
  _ = @secretary.send(Server.vacancies.resign(@id, Seen.of(@candidate(name))))
}

pub fn Scene.withdraw(self, name: Str) {
  @secretary.send(Server.vacancies.withdraw(@id, Seen.of(@candidate(name))))
}

pub fn Scene.hire(self, name: Str, employer: EmployerName) {
  candidate = @candidate(name)
  change: Edit<EmployerName> = Edit.of(candidate.employer?.name else "", employer)
  _ = @secretary.send(Server.vacancies.change_employer(@id, candidate.id, change))
}

// One member resigns, so that another can join their employer.
pub fn Scene.make_room(self, leaver: Str, joiner: Str) {
  seen = Seen.of(@candidate(leaver))
  _ = @secretary.send(Server.vacancies.make_room(@id, seen, @candidate(joiner).id))
}

pub fn Scene.number(self, name: Str) -> Int { @ranking([name])[0] }

pub fn Scene.resigning(self, name: Str) -> Request { :resign(@number(name)) }

pub fn Scene.hiring(self, name: Str, employer: EmployerName) -> Request {
  :hire(@number(name), employer)
}

// Records several changes as one step.
pub fn Scene.record(self, requests: [Request]) {
  _ = @secretary.send(Server.steps.record(@id, Seen.of(@council()), requests))
}

// Ada of Acme has the first seat, and Cleo of Birch the second.
pub fn counted() -> Scene {
  (scene, _) = voted()
  scene.close()
  scene
}

// Opens a draft, casts one ballot that ranks its candidates as they were listed, and counts that.
pub fn Scene.counted_in_order(self) -> Scene {
  names = @council().candidates.map(it => copy it.name)
  @open()
  @vote(@secretary, names.map(it => it[..]))
  @close()
  self
}

// There are three seats, with a cap of one. Dev works with Ben, at `devs_employer` as it's spelled
// there. If that's none he doesn't stand, and no two candidates work together.
pub fn three_seat_draft(devs_employer: Str? = "Birch") -> Scene {
  var listed: List<(Str, Str)> = [("Ada", "Acme"), ("Ben", "Birch"), ("Cleo", "Cedar")]
  if devs_employer is some(employer) { listed.push(("Dev", employer)) }
  listed += [("Eva", "Elm"), ("Finn", "")]
  drafted(seats: 3, listed: listed)
}

// Ada, Ben and Cleo have those three seats.
pub fn three_seated(devs_employer: Str? = "Birch") -> Scene {
  three_seat_draft(devs_employer).counted_in_order()
}

// With a cap of one, Ada and Cleo have two of three seats. Ben works with Ada, and Dev with Cleo.
pub fn third_seat_empty() -> Scene {
  listed: [(Str, Str)] = [("Ada", "Acme"), ("Ben", "Acme"), ("Cleo", "Birch"), ("Dev", "Birch")]
  drafted(seats: 3, listed: listed).counted_in_order()
}
