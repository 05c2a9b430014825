// Recording changes of employer, changes of owner and resignations as one step.
import calls { Seen }
import server/backend { Staff, Tx }
import ../share/changes { Change, Subject }
import ../share/council { Candidate, Council }
import ../share/events
import ../share/groups
import ../share/nominee { EmployerName }
import ../share/spelling
import ./access
import ./election { Election }
import ./old_names
import ./over_cap
import ./owners
import ./record_rules
import ./recounts { Successor, recount_after, successors }
import ./state { State }

// A change as the secretary entered it. A candidate is given by their number.
pub type Request =
  | resign(candidate: Int)
  | hire(candidate: Int, employer: EmployerName)
  | link(employer: EmployerName, owner: EmployerName?)

// Only what's being changed has to be as it is in `seen`. Returns whoever the recount seats.
export mutation record(
  staff: Staff,
  edit db: State,
  edit tx: Tx,
  id: Text,
  seen: Seen<Council>,
  requests: List<Request>,
) -> List<Successor> {
  // All that was asked for is done, nobody else resigns, and nothing that's changed was unseen.
  claim if succeeds {
    (old db).elections.row(id) is some(was)
      and db.elections.row(id) is some(now)
      and (every request in requests { was_seen(request, seen.value, was.council) })
      and (if groups.are_in_order(was.council.links) {
        every request in requests { is_met(request, now.council) }
      })
      and every number, member in was.council.candidates {
        if member.is_sitting() and not requests.has(:resign(number)) {
          now.council.candidates[number].status == member.status
        }
      }
  }

  // This repeats a rule of the store, whose own search for a proof about this call runs out. A
  // `prove` step isn't enough for it.
  claim if succeeds {
    (old db).elections.row(id) is some(was)
      and db.elections.row(id) is some(now)
      and record_rules.revives_no_old_name(was, now)
  }

  var election = access.published(db, staff, id)
  check_names(election, requests)
  step = changes_for(requests, election.council, seen.value)
  spec before = election
  election.council = judged(election.council, step)
  prove every request in requests {
    if groups.are_in_order(before.council.links) { is_met(request, election.council) }
  } by {
    step_meets(request, step, before.council, election.council)
  }

  proof step_adds_no_old_name(requests, step, before, election.council)
  proof step_keeps_true_keys(requests, step, before.council, election.council)
  proof events.facts_leave_out_no_change(step)
  recount_after(:changed_together(step), edit election, db, staff, tx, id)
  prove old_names.are_all_allowed(before, election.council)
  db.elections.put(id, election)
  successors(election)
}

fn check_names(election: Election, requests: [Request]) {
  claim succeeds == every request in requests { has_no_old_name(request, election) }

  for request in requests {
    match request {
      :resign(_) => {}
      :hire(_, name) => old_names.check(election, name)
      :link(name, owner) => {
        old_names.check(election, name)
        if owner is some(typed) { old_names.check(election, typed) }
      }
    }
  }
}

// Leaves out any request for what's already so, since that would be an untrue entry.
fn changes_for(requests: [Request], council: Council, shown: Council) -> List<Change> {
  claim if succeeds { changes.is_step(result, council) and not result.is_empty() }
  claim if succeeds { stands_for(result, requests, council) }
  claim if succeeds {
    every request in requests { was_seen(request, shown, council) }
  }

  claim if succeeds {
    every change in result { change.does_anything() }
  }

  var step = List<Change>(), subjects = Set<Subject>()
  for done, request in requests {
    invariant changes.is_step(step, council)
    invariant stands_for(step, requests[..done], council)
    invariant every it in requests[..done] {
      was_seen(it, shown, council) and subjects.has(subject_of(it))
    }

    invariant every it in step { subjects.has(it.subject()) and it.does_anything() }

    change = change_for(request, council, shown)
    if subjects.has(change.subject()) {
      fail calls.invalid("There's more than one change for {subject_name(change, council)}.")
    }

    subjects.add(change.subject())
    if change.does_anything() { step.push(change) }
  }

  if step.is_empty() { fail calls.invalid("That changes nothing.") }
  step
}

fn change_for(request: Request, council: Council, shown: Council) -> Change {
  claim if succeeds { result.starts_from(council) and is_for(result, request) }
  claim if succeeds { was_seen(request, shown, council) }
  claim if succeeds and not result.does_anything() and groups.are_in_order(council.links) {
    is_met(request, council)
  }

  match request {
    :resign(number) => {
      member = as_shown(number, council, shown)
      :sitting(seat) = member.status else fail calls.invalid("{member.name} doesn't hold a seat.")
      :resigned(number, seat)
    }
    :hire(number, name) => :changed_employer(
      number,
      as_shown(number, council, shown).employer,
      spelling.employer_named(name),
    )
    :link(name, owner) =>
      :changed_owner(owners.change_named(name, owner, council.links, shown.links))
  }
}

fn as_shown(number: Int, council: Council, shown: Council) -> Candidate {
  candidate =
    council.candidates.get(number) else fail calls.invalid("That candidate isn't on the list.")
  Seen.of(copy shown.candidates.get(number)).check_unchanged(
    candidate,
    message: "Someone else has recorded a change for {candidate.name}, so nothing was saved.",
  )

  candidate
}

fn subject_name(change: Change, council: Council) -> Text {
  match change {
    :resigned(number, _) | :changed_employer(number, _, _) => council.candidates[number].name
    :changed_owner(it) => it.employer.name
  }
}

// Returns the council that a step leaves, which is all that it's judged by.
fn judged(before: Council, step: [Change]) -> Council {
  claim if succeeds and changes.is_step(step, before) and before.has_one_to_a_seat() {
    result.has_one_to_a_seat()
  }

  // This comes first, since it would take a long time to make thousands of links.
  owners.check_count(step.count(it => it is :changed_owner(change) and change.to is not none))

  council = changes.applied(before, step)
  owners.check_links(council.links)
  over_cap.check_step(council)
  council
}

// ## What the claims mean

spec fn is_met(request: Request, council: Council) -> Bool {
  match request {
    :resign(number) => council.candidates.get(number)?.status == :resigned
    :hire(number, name) => council.candidates.get(number) is some(hired)
      and hired.employer == spelling.employer_named(name)
    :link(name, owner) => (owner is none
        or council.links.any(link => link.employer.match_key == key_for(name)))
      and every link in council.links {
        if link.employer.match_key == key_for(name) {
          owner is some(typed) and spelling.employer_named(typed) == link.owner
        }
      }
  }
}

spec fn was_seen(request: Request, shown: Council, council: Council) -> Bool {
  match subject_of(request) {
    :candidate(number) => shown.candidates.get(number) == council.candidates.get(number)
    :employer(match_key) =>
      groups.owner_of(shown.links, match_key) == groups.owner_of(council.links, match_key)
  }
}

spec fn has_no_old_name(request: Request, election: Election) -> Bool {
  match request {
    :resign(_) => true
    :hire(_, name) => old_names.is_allowed(election, spelling.employer_named(name))
    :link(name, owner) => old_names.is_allowed(election, spelling.employer_named(name))
      and if owner is some(typed) {
        old_names.is_allowed(election, spelling.employer_named(typed))
      }
  }
}

spec fn subject_of(request: Request) -> Subject {
  match request {
    :resign(number) | :hire(number, _) => :candidate(number)
    :link(name, _) => :employer(key_for(name))
  }
}

spec fn key_for(name: Str) -> Text { spelling.employer_named(name)?.match_key else "" }

// The step has a change for each request that isn't already met, and no others.
spec fn stands_for(step: [Change], requests: [Request], council: Council) -> Bool {
  (every change in step {
    any request in requests { is_for(change, request) }
  })
    and every request in requests {
      (any change in step { is_for(change, request) })
        or ((every change in step { change.subject() != subject_of(request) })
          and if groups.are_in_order(council.links) { is_met(request, council) })
    }
}

spec fn is_for(change: Change, request: Request) -> Bool {
  change.subject() == subject_of(request) and match request {
    :resign(_) => change is :resigned(_, _)
    :hire(_, name) => change is :changed_employer(_, _, to) and to == spelling.employer_named(name)
    :link(name, owner) => spelling.employer_named(name) is not none
      and change is :changed_owner(it)
      and (it.from is not none or it.employer == spelling.employer_named(name))
      and match owner {
        some(typed) => it.to is not none and it.to == spelling.employer_named(typed)
        none => it.to is none
      }
  }
}

proof fn step_meets(request: Request, step: [Change], before: Council, after: Council) {
  require changes.is_step(step, before), changes.lead_to(step, before, after)
  require (any change in step { is_for(change, request) })
    or ((every change in step { change.subject() != subject_of(request) })
      and is_met(request, before))
  claim is_met(request, after)
}

proof fn step_adds_no_old_name(
  requests: [Request],
  step: [Change],
  before: Election,
  after: Council,
) {
  require every request in requests { has_no_old_name(request, before) }
  require every change in step {
    any request in requests { is_for(change, request) }
  }

  require changes.lead_to(step, before.council, after)
  claim old_names.are_all_allowed(before, after)

  prove every change in step {
    match change {
      :resigned(_, _) => true
      :changed_employer(_, _, to) => old_names.is_allowed(before, to)
      :changed_owner(it) =>
        old_names.is_allowed(before, it.employer) and old_names.is_allowed(before, it.to)
    }
  }
}

// Each employer in a step was typed, and so given its name's key, or else already had a link.
proof fn step_keeps_true_keys(
  requests: [Request],
  step: [Change],
  before: Council,
  after: Council,
) {
  require every change in step {
    any request in requests { is_for(change, request) }
  }

  require changes.is_step(step, before), changes.lead_to(step, before, after)
  claim if spelling.has_true_keys(before) { spelling.has_true_keys(after) }
}
