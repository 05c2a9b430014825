// The election that most scenes begin with.
import calls { Seen }
import server/scenarios { TestClient }
import ../share/council { Candidate, Council, SeatCount }
import ../share/nominee { Nominee }
import ../share/runoff { Ranking }
import ./ballots
import ./candidates
import ./elections { Details }
import ./people { invited }
import ./voting

pub data Scene { secretary: TestClient, id: Text }

// Each pair is a candidate and their employer.
pub const slate: [(Str, Str)] = [
  ("Ada", "Acme"), ("Ben", "ACME"), ("Cleo", "Birch"), ("Dev", ""), ("Eva", "Cedar"),
]

// Sam is the secretary.
pub fn drafted(seats: SeatCount = 2, cap: SeatCount = 1, listed: [(Str, Str)] = slate) -> Scene {
  (secretary, _) = invited("sam", :secretary)
  id = secretary.send(Server.elections.create(Details { title: "Council 2027", seats, cap }))
  for (name, employer) in listed {
    secretary.send(Server.candidates.add(id, Nominee { name, employer }))
  }

  Scene { secretary, id }
}

pub fn opened(seats: SeatCount = 2, deadline: Moment? = none) -> Scene {
  scene = drafted(seats)
  scene.open(deadline)
  scene
}

pub fn Scene.open(self, deadline: Moment? = none) {
  @secretary.send(Server.voting.open(@id, Seen.of(@council()), deadline))
}

pub fn Scene.address(self) -> Text { "/elections/{@id}" }

pub fn Scene.council(self) -> Council { @secretary.send(Server.elections.one(@id)).council }

pub fn Scene.candidate(self, name: Str) -> Candidate {
  copy (@council().candidates.first_where(it => it.name == name) else panic("not listed"))
}

// The numbers that the lot gave these candidates.
pub fn Scene.ranking(self, names: [Str]) -> Ranking {
  listed = @council().candidates
  names.map(name => listed.find_where(it => it.name == name) else panic("not listed"))
}

pub fn Scene.vote(self, member: TestClient, names: [Str]) {
  seen = Seen.of(member.send(Server.ballots.mine(@id)))
  member.send(Server.ballots.cast(@id, seen, @ranking(names)))
}

pub fn Scene.ballots_cast(self) -> Int { @secretary.send(Server.elections.one(@id)).ballots_cast }

pub fn member(name: Str) -> TestClient { invited(name).0 }
