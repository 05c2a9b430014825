// The top of each of an election's screens.
import ../../share/council { Council }
import ../../src/elections { Overview }

// The children are the screen's buttons.
pub view ElectionHeader(election: Overview, children: view()) {
  <title>{election.title}</title>
  <header>
    <hgroup>
      <h1>{election.title}</h1>
      <p>{terms(election.council)}</p>
    </hgroup>
    <div class="row">children()</div>
  </header>
}

pub fn terms(council: Council) -> Text {
  seats = council.seats.with_noun("seat", "seats")
  candidates = council.candidates.size.with_noun("candidate", "candidates")
  "{seats} · at most {council.cap} for one employer · {candidates}"
}
