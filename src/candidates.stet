// Listing the candidates, while an election is still a draft.
import calls { Edit, Seen }
import unicode
import server/backend { Staff, Tx }
import ../share/council { Candidate }
import ../share/nominee { Nominee }
import ../share/spelling
import ./access
import ./state { State }

const max_candidates = 60

export mutation add(staff: Staff, edit db: State, edit tx: Tx, id: Text, nominee: Nominee) {
  var draft = access.draft(db, staff, id)
  if draft.council.candidates.size >= max_candidates {
    fail calls.invalid("An election can have up to {max_candidates} candidates.")
  }

  candidate = to_candidate(nominee, tx.new_id())
  check_name(candidate, draft.council.candidates)
  draft.council.candidates.push(candidate)
  db.elections.put(id, draft)
}

export mutation update(
  staff: Staff,
  edit db: State,
  id: Text,
  candidate_id: Text,
  change: Edit<Nominee>,
) -> Nominee {
  var draft = access.draft(db, staff, id)
  place = find(draft.council.candidates, candidate_id)
  nominee = change.over(Nominee.of(draft.council.candidates[place]))
  candidate = to_candidate(nominee, candidate_id)
  check_name(candidate, draft.council.candidates)
  draft.council.candidates[place] = candidate
  db.elections.put(id, draft)
  Nominee.of(candidate)
}

export mutation remove(staff: Staff, edit db: State, id: Text, seen: Seen<Candidate>) {
  var draft = access.draft(db, staff, id)
  place = find(draft.council.candidates, seen.value.id)
  seen.check_unchanged(draft.council.candidates[place])
  _ = draft.council.candidates.remove(place)
  db.elections.put(id, draft)
}

// Returns the candidate's place in the list.
pub fn find(candidates: [Candidate], candidate_id: Str) -> Size {
  candidates.find_where(candidate => candidate.id == candidate_id)
    else fail calls.not_found("That candidate isn't on the list.")
}

fn to_candidate(nominee: Nominee, id: Str) -> Candidate {
  Candidate {
    id,
    name: unicode.trim(nominee.name),
    employer: spelling.employer_named(nominee.employer),
    statement: unicode.trim(nominee.statement),
  }
}

// Voters have to be able to tell the candidates apart.
fn check_name(candidate: Candidate, listed: [Candidate]) {
  name = spelling.match_key(candidate.name)
  if name.is_empty() { fail calls.invalid("Enter a name.", field: "name") }
  if listed.any(other => other.id != candidate.id and spelling.match_key(other.name) == name) {
    fail calls.invalid("Someone with that name is already on the list.", field: "name")
  }
}
