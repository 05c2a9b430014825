// What's always true of each saved election, whichever release saved it.
import server/saved_state
import ../share/council { Council, Employer }
import ../share/groups
import ../share/spelling
import ./election { Election }
import ./state { State }

pub fn enforce(before: State, after: State, edit checks: saved_state.Checks) {
  within_cap = all_saved(before, after, (_, saved) => saved.council.is_within_cap())
  checks.guard_rule("no group holds more seats than the cap", within_cap)

  true_keys = all_saved(before, after, (_, saved) => is_keyed_by_names(saved.council))
  checks.guard_rule("the cap goes by the employer's name that people read", true_keys)

  sound_links = all_saved(before, after, (_, saved) => groups.are_sound(saved.council.links))
  checks.guard_rule("an employer has one owner at most, and is in no loop", sound_links)

  one_to_a_seat = all_saved(before, after, (_, saved) => saved.council.has_one_to_a_seat())
  checks.guard_rule("each member has one of the seats to themselves", one_to_a_seat)

  waits = all_saved(before, after, (_, saved) => waits_for_the_close(saved))
  checks.guard_rule("nothing is counted before the close", waits)

  no_past = all_saved(before, after, (_, saved) => has_no_past_as_draft(saved))
  checks.guard_rule("a draft has no record, and nobody in it has stepped down", no_past)

  // Ballots can't change after a count, so only a change to the election has to be tested.
  adds_up =
    all_saved(before, after, (id, saved) => adds_up_to(saved, after.ballots.count_under(id)))
  checks.guard_rule("every round adds up to the ballots cast", adds_up)
}

// The same invariants for every election at once, which is how they're proved.
pub spec fn all_hold(db: State) -> Bool {
  every id: Text {
    if db.elections.row(id) is some(saved) {
      saved.council.is_within_cap()
        and spelling.has_true_keys(saved.council)
        and groups.are_sound(saved.council.links)
        and saved.council.has_one_to_a_seat()
        and waits_for_the_close(saved)
        and has_no_past_as_draft(saved)
        and every entry in saved.record {
          every count in entry.counts { count.accounts_for(db.ballots.count_in(:under(id))) }
        }
    }
  }
}

// Tests each election that a change has added or edited.
fn all_saved(before: State, after: State, rule: fn(Text, Election) -> Bool) -> Bool {
  after.elections.all_changes(before.elections, (id, _, row) => {
    row is not some(saved) or rule(id, saved)
  })
}

fn is_keyed_by_names(council: Council) -> Bool {
  council.candidates.filter_map(candidate => copy candidate.employer).all(is_keyed_by_name)
    and council.links.all(link => is_keyed_by_name(link.employer) and is_keyed_by_name(link.owner))
}

fn is_keyed_by_name(employer: Employer) -> Bool {
  not employer.match_key.is_empty() and employer.match_key == spelling.match_key(employer.name)
}

fn waits_for_the_close(saved: Election) -> Bool {
  saved.stage is :counted
    or (saved.record.all(entry => entry.counts.is_empty())
      and not saved.council.candidates.any(candidate => candidate.is_sitting()))
}

fn has_no_past_as_draft(saved: Election) -> Bool {
  saved.stage is not :draft or (saved.record.is_empty() and saved.has_everyone_available())
}

fn adds_up_to(saved: Election, ballots_cast: Int) -> Bool {
  for entry in saved.record {
    for count in entry.counts {
      if count.rounds.any(it => it.counted() + it.exhausted != ballots_cast) { return false }
    }
  }

  true
}
