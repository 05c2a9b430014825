// How each employer stands against the cap.
import locale
import ../../share/council { Council, Employer }

// Each employer comes once, as it's first spelled, in alphabetical order.
pub fn listed_in(council: Council) -> List<Employer> {
  var found = List<Employer>()
  for candidate in council.candidates {
    employer = candidate.employer else continue
    if not found.any(other => other.match_key == employer.match_key) { found.push(employer) }
  }

  locale.sort_by(edit found, employer => copy employer.name)
  found
}

// Shows the secretary and the voters which candidates share a cap.
pub view CandidatesByEmployer(council: Council) {
  live independents = council.candidates.count(candidate => candidate.employer is none)

  <section class="card stack" aria-label="Employers">
    <h2>"Employers"</h2>
    <ul class="list employers">
      for employer in listed_in(council) key employer.match_key {
        running = council.candidates.count(it => council.works_in(council.group_of(employer), it))
        <li>
          <div>{employer.name} <small>{running.with_noun("candidate", "candidates")}</small></div>
          if running > council.cap {
            <span class="badge warning">"Only {council.cap} can sit"</span>
          }
        </li>
      }
      if @independents > 0 {
        <li>
          <div>
            "Independent" <small>{@independents.with_noun("candidate", "candidates")}</small>
          </div>
          <span class="badge">"No cap"</span>
        </li>
      }
    </ul>
  </section>
}

// Shows how close each employer is to the cap, with a dot for each seat that it may hold.
pub view SeatsByEmployer(council: Council) {
  live independents = council.candidates.count(it => it.is_sitting() and it.employer is none)

  <section class="card stack" aria-label="Seats by employer">
    <h2>"Seats by employer"</h2>
    <ul class="list employers">
      for employer in listed_in(council) key employer.match_key {
        held = council.seats_held(employer)
        <li>
          <div>{employer.name} <small>"{held} of {council.cap} allowed"</small></div>
          if council.is_at_cap(employer) { <span class="badge warning">"At the cap"</span> }
          <span class="dots" aria-hidden="true">
            for dot in 0..council.cap { <i class.held={dot < held}></i> }
          </span>
        </li>
      }
      if @independents > 0 {
        <li>
          <div>"Independent" <small>{@independents.with_noun("seat", "seats")}</small></div>
          <span class="badge">"No cap"</span>
        </li>
      }
    </ul>
  </section>
}
