// A candidate, as every list shows them.
import avatar { Avatar }
import ../../share/council { Candidate }

pub fn employer_of(candidate: Candidate) -> Text { candidate.employer?.name else "Independent" }

// The children go at the end of the row.
pub view CandidateLine(candidate: Candidate, children: view()) {
  <div class="person">
    <Avatar name={candidate.name} aria-hidden="true"/>
    <div class="who">
      <strong>{candidate.name}</strong>
      <small>{employer_of(candidate)}</small>
    </div>
    children()
  </div>
}

pub view CandidateProfile(candidate: Candidate, children: view()) {
  <div class="profile">
    <CandidateLine candidate={candidate}>children()</CandidateLine>
    if not candidate.statement.is_empty() { <p class="statement">{candidate.statement}</p> }
  </div>
}
