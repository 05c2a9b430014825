// Changes that are recorded together, and the council that they leave.
import ../share/council { Council, Employer }
import ../share/groups { Link, OwnerChange }

// A candidate is given by their number.
pub type Change =
  | resigned(candidate: Int, seat: Int)
  | changed_employer(candidate: Int, from: Employer?, to: Employer?)
  | changed_owner(OwnerChange)

// A step has one change at most for each of these, which is why its order can't matter.
pub type Subject = candidate(Int) | employer(match_key: Text)

pub fn Change.subject(self) -> Subject {
  match self {
    :resigned(number, _) | :changed_employer(number, _, _) => :candidate(number)
    :changed_owner(change) => :employer(change.employer.match_key)
  }
}

pub fn Change.does_anything(self) -> Bool {
  match self {
    :resigned(_, _) => true
    :changed_employer(_, from, to) => from != to
    :changed_owner(change) => change.from != change.to
  }
}

// The council before any recount. It may be over the cap, or have a loop.
pub fn applied(before: Council, changes: [Change]) -> Council {
  var council = copy before
  for change in changes {
    match change {
      :resigned(number, _) => council.candidates[number].status = :resigned
      :changed_employer(number, _, to) => council.candidates[number].employer = to
      :changed_owner(it) => council.links = groups.with_owner(council.links, it.employer, it.to)
    }
  }

  council
}

// ## What the record has to say
// `State.rules` holds every change to these.

// This is how things stood before the change.
pub fn Change.starts_from(self, council: Council) -> Bool {
  match self {
    :resigned(number, seat) => council.candidates.get(number)?.status == :sitting(seat)
    :changed_employer(number, from, _) =>
      council.candidates.get(number) is some(candidate) and candidate.employer == from
    :changed_owner(change) => has_owner(council.links, change.employer, change.from)
  }
}

// This is how they stand after it.
pub fn Change.ends_in(self, council: Council) -> Bool {
  match self {
    :resigned(number, _) => council.candidates.get(number)?.status == :resigned
    :changed_employer(number, _, to) =>
      council.candidates.get(number) is some(candidate) and candidate.employer == to
    :changed_owner(change) => has_owner(council.links, change.employer, change.to)
  }
}

fn has_owner(links: [Link], employer: Employer, owner: Employer?) -> Bool {
  match owner {
    some(named) => links.has(Link { employer, owner: named })
    none => links.all(link => link.employer.match_key != employer.match_key)
  }
}

// No link has come or gone unless there's a change for its employer.
pub fn cover_links(changes: [Change], before: [Link], after: [Link]) -> Bool {
  before.all(link => after.has(link) or are_about(changes, :employer(link.employer.match_key)))
    and after.all(
      link => before.has(link) or are_about(changes, :employer(link.employer.match_key))
    )
}

fn are_about(changes: [Change], subject: Subject) -> Bool {
  changes.any(change => change.subject() == subject)
}
