// The top of each of an election's screens.
import router
import ../../share/council { Council }
import ../../src/elections { Overview, Phase }

// The children are the screen's buttons.
pub view ElectionHeader(election: Overview, children: view()) {
  <title>{election.title}</title>
  <header>
    <hgroup>
      <div class="row"><h1>{election.title}</h1> <PhaseBadge phase={election.phase}/></div>
      <p>{terms(election.council)}</p>
    </hgroup>
    <div class="row">children()</div>
  </header>
  if election.phase is not :draft { <Sections election={election}/> }
}

view Sections(election: Overview) {
  <nav class="sections" aria-label="This election">
    if election.phase is :counted {
      <Section id={election.id} path="">"Council"</Section>
      <Section id={election.id} path="rounds">"Rounds"</Section>
    } else {
      <Section id={election.id} path="">"Ballot"</Section>
    }
    <Section id={election.id} path="candidates">"Candidates"</Section>
    <Section id={election.id} path="record">"Record"</Section>
  </nav>
}

view Section(id: Str, path: Str, children: view()) {
  live is_open = (router.segments().get(2) else "") == path

  <a
    href={if path.is_empty() { "/elections/{id}" } else { "/elections/{id}/{path}" }}
    aria-current={if @is_open { "page" }}
  >
    children()
  </a>
}

pub view PhaseBadge(phase: Phase) {
  match phase {
    :draft => <span class="badge">"Draft"</span>
    :open => <span class="badge success">"Voting is open"</span>
    :uncounted => <span class="badge warning">"Waiting for the count"</span>
    :counted => <span class="badge primary">"Counted"</span>
  }
}

pub fn terms(council: Council) -> Text {
  seats = council.seats.with_noun("seat", "seats")
  candidates = council.candidates.size.with_noun("candidate", "candidates")
  capped = if council.links.is_empty() { "employer" } else { "employer or group" }
  "{seats} · at most {council.cap} for one {capped} · {candidates}"
}
