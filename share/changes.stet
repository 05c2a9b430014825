// Changes that are recorded together, and the council that they leave.
import ../share/council { Candidate, Council, Employer }
import ../share/groups { Link, OwnerChange }

// A candidate is given by their number.
pub type Change =
  | resigned(candidate: Int, seat: Int)
  | changed_employer(candidate: Int, from: Employer?, to: Employer?)
  | changed_owner(OwnerChange)

// A step has one change at most for each of these, which is why its order can't matter.
pub type Subject = candidate(Int) | employer(match_key: Text)

pub fn Change.subject(self) -> Subject {
  match self {
    :resigned(number, _) | :changed_employer(number, _, _) => :candidate(number)
    :changed_owner(change) => :employer(change.employer.match_key)
  }
}

pub fn Change.does_anything(self) -> Bool {
  match self {
    :resigned(_, _) => true
    :changed_employer(_, from, to) => from != to
    :changed_owner(change) => change.from != change.to
  }
}

// The council before any recount. It may be over the cap, or have a loop.
pub fn applied(before: Council, changes: [Change]) -> Council {
  claim if is_step(changes, before) { lead_to(changes, before, result) }
  claim identical(result, Council { ..with_people_changed(before, changes), links: result.links })
  claim if groups.are_in_order(before.links) { groups.are_in_order(result.links) }

  var council = copy before
  for done, change in changes {
    invariant if is_step(changes, before) { lead_to(changes[..done], before, council) }
    invariant if groups.are_in_order(before.links) { groups.are_in_order(council.links) }
    invariant identical(council, Council {
      ..with_people_changed(before, changes[..done]),
      links: council.links,
    })

    match change {
      :resigned(number, _) => council.candidates[number].status = :resigned
      :changed_employer(number, _, to) => council.candidates[number].employer = to
      :changed_owner(it) => council.links = groups.with_owner(council.links, it.employer, it.to)
    }
  }

  council
}

// The council after the resignations and the changes of employer alone.
pub spec fn with_people_changed(before: Council, changes: [Change]) -> Council {
  opaque
  last = changes.last() else return before
  council = with_people_changed(before, changes[..changes.size - 1])
  match last {
    :resigned(number, _) => council.with_status(number, :resigned)
    :changed_employer(number, _, to) => council.with_employer(number, to)
    :changed_owner(_) => council
  }
}

// Each change starts from this council, and no two have the same subject.
pub spec fn is_step(changes: [Change], council: Council) -> Bool {
  changes.all_distinct(change => change.subject())
    and every change in changes { change.starts_from(council) }
}

// Each change has been made, and nothing else has.
pub spec fn lead_to(changes: [Change], before: Council, after: Council) -> Bool {
  after.seats == before.seats
    and after.cap == before.cap
    and after.candidates.size == before.candidates.size
    and (every change in changes { change.ends_in(after) })
    and (every number, was in before.candidates {
      now = after.candidates[number]
      now == Candidate { ..was, status: now.status, employer: now.employer }
        and (now.status == was.status
          or (was.status is :sitting(seat) and changes.has(:resigned(number, seat))))
        and (now.employer == was.employer
          or changes.has(:changed_employer(number, was.employer, now.employer)))
    })
    and (every link in before.links {
      after.links.has(link) or are_about(changes, :employer(link.employer.match_key))
    })
    and every link in after.links {
      (before.links.has(link) and not are_about(changes, :employer(link.employer.match_key)))
        or changes.any(it => {
          it is :changed_owner(change)
            and change.employer == link.employer
            and change.to == link.owner
        })
    }
}

// A step leads to just one council, whatever its order. The recount goes by nothing but that
// council and the ballots.
pub proof fn order_is_ignored(
  before: Council,
  one: [Change],
  other: [Change],
  a: Council,
  b: Council,
) {
  require is_step(one, before), is_permutation(one, other)
  require lead_to(one, before, a), groups.are_in_order(a.links)
  require lead_to(other, before, b), groups.are_in_order(b.links)
  claim identical(a, b)

  prove every change in one { other.has(change) }
  prove every change in other { one.has(change) }
  prove every number, _ in before.candidates {
    a.candidates[number].status == b.candidates[number].status
  }

  prove every number, _ in before.candidates {
    a.candidates[number].employer == b.candidates[number].employer
  }

  prove a.candidates == b.candidates
  prove every link in a.links { b.links.has(link) }
  prove every link in b.links { a.links.has(link) }

  same_members_sorted(a.links, b.links, (x, y) => x.employer.match_key < y.employer.match_key)
}

// ## What it means for one change to be made

// This is how things stood before the change.
pub spec fn Change.starts_from(self, council: Council) -> Bool {
  match self {
    :resigned(number, seat) => council.candidates.get(number)?.status == :sitting(seat)
    :changed_employer(number, from, _) =>
      council.candidates.get(number) is some(candidate) and candidate.employer == from
    :changed_owner(change) => has_owner(council.links, change.employer, change.from)
  }
}

// This is how they stand after it.
spec fn Change.ends_in(self, council: Council) -> Bool {
  match self {
    :resigned(number, _) => council.candidates.get(number)?.status == :resigned
    :changed_employer(number, _, to) =>
      council.candidates.get(number) is some(candidate) and candidate.employer == to
    :changed_owner(change) => has_owner(council.links, change.employer, change.to)
  }
}

pub fn has_owner(links: [Link], employer: Employer, owner: Employer?) -> Bool {
  match owner {
    some(named) => links.has(Link { employer, owner: named })
    none => links.all(link => link.employer.match_key != employer.match_key)
  }
}

spec fn are_about(changes: [Change], subject: Subject) -> Bool {
  changes.any(change => change.subject() == subject)
}
