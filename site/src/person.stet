// Candidates, as every list shows them.
import avatar { Avatar }
import locale
import ../../share/council { Candidate, Council }

// The group is set apart, so that an employer's own name can't pass for one.
pub view EmployerOf(council: Council, candidate: Candidate) {
  <small>
    if candidate.employer is some(employer) {
      {employer.name}
      if council.group_name(employer) is some(group) {
        " " <span class="group">"({group} group)"</span>
      }
    } else {
      "Independent"
    }
  </small>
}

// The children go at the end of the row.
pub view CandidateLine(council: Council, candidate: Candidate, children: view()) {
  <div class="person">
    <Avatar name={candidate.name} aria-hidden="true"/>
    <div class="who">
      <strong>{candidate.name}</strong>
      <EmployerOf council={council} candidate={candidate}/>
    </div>
    children()
  </div>
}

pub view CandidateProfile(council: Council, candidate: Candidate, children: view()) {
  <div class="profile">
    <CandidateLine council={council} candidate={candidate}>children()</CandidateLine>
    if not candidate.statement.is_empty() { <p class="statement">{candidate.statement}</p> }
  </div>
}

pub view Standing(council: Council, candidate: Candidate) {
  match candidate.status {
    :sitting(seat) => <span class="badge primary">"Seat {seat}"</span>
    :resigned => <span class="badge">"Resigned"</span>
    :withdrawn => <span class="badge">"Withdrawn"</span>
    :available => match council.reason_to_skip(candidate) {
      none => <span class="badge success">"Eligible"</span>
      some(:group_at_cap(_)) => <span class="badge warning">"Group at the cap"</span>
      else => <span class="badge warning">"Employer at the cap"</span>
    }
  }
}

pub fn by_name(candidates: [Candidate]) -> List<Candidate> {
  var sorted: List<Candidate> = copy candidates
  locale.sort_by(edit sorted, candidate => copy candidate.name)
  sorted
}
