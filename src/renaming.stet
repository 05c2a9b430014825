// Renaming an employer, in all of one election's candidates and links.
import calls { Seen }
import unicode
import server/backend { Staff, Tx }
import ../share/council { Council, Employer }
import ../share/groups
import ../share/nominee { EmployerName }
import ../share/renamed_council { Rename }
import ../share/spelling
import ./access
import ./election { Election }
import ./over_cap
import ./owners
import ./recounts { recount_after }
import ./state { State }

// `seen` is the employers that the page listed. It only has to be right about whether two of them
// will become one.
export mutation rename(
  staff: Staff,
  edit db: State,
  edit tx: Tx,
  id: Text,
  seen: Seen<List<Employer>>,
  employer: EmployerName,
  new_name: EmployerName,
) {
  // It's the rename that was asked for, in a draft too, and after opening it's one entry.
  claim if succeeds {
    (old db).elections.row(id) is some(was)
      and db.elections.row(id) is some(now)
      and spelling.employer_named(new_name) is some(to)
      and if spelling.match_key(employer) returns old_key {
        any from: Employer {
          from.match_key == old_key and was_made(Rename { from, to }, was, now)
        }
      }
  }

  // Nobody loses a seat, and no ballot or other election changes.
  claim if succeeds {
    (old db).elections.row(id) is some(was)
      and db.elections.row(id) is some(now)
      and every number, member in was.council.candidates {
        if member.is_sitting() { now.council.candidates[number].status == member.status }
      }
  }

  claim identical(db.ballots, (old db).ballots)
  claim every other: Text {
    if other != id { db.elections.row(other) == (old db).elections.row(other) }
  }

  var election = access.at_any_stage(db, staff, id)
  change = rename_for(employer, new_name, election.council)
  check_warned(change, election.council.employers(), seen.value)
  spec before = election
  spec made = change
  election.council = judged(election.council, change)
  spec renamed = election.council
  if election.stage is not :draft {
    recount_after(:renamed(change), edit election, db, staff, tx, id)
  }

  // A recount only seats people, so the rename still stands, and so do the invariants.
  prove council.only_seats_people(renamed, election.council)
  prove election.council.is_within_cap()
  prove if before.council.has_one_to_a_seat() { election.council.has_one_to_a_seat() }
  prove if spelling.has_true_keys(before.council) { spelling.has_true_keys(election.council) }
  prove made.leads(before.council, election.council)
  prove was_made(made, before, election)
  db.elections.put(id, election)
}

fn rename_for(name: Str, new_name: Str, council: Council) -> Rename {
  claim if succeeds {
    result.from.match_key == spelling.match_key(name)
      and result.to == spelling.employer_named(new_name)
      and spelling.has_true_key(result.to)
      and result.from != result.to
      and council.employers().has(result.from)
  }

  // An employer that has a link goes by its spelling there, as it does in the rest of the record.
  old_key = spelling.match_key(name)
  spellings = (council.links.map(link => copy link.employer) + council.employers()).filter(
    it => it.match_key == old_key
  )
  if spellings.is_empty() {
    fail calls.invalid("{name} is no longer in this election, so nothing was saved.")
  }

  if spelling.match_key(new_name).is_empty() {
    fail calls.invalid("Enter the new name.", field: "new_name")
  }

  to = spelling.employer_named(new_name)
    else fail calls.invalid("\"{unicode.trim(new_name)}\" means no employer.", field: "new_name")
  from = spellings.first_where(it => it != to)
    else fail calls.invalid("That changes nothing.", field: "new_name")
  Rename { from, to }
}

// No rename can part two employers again, so they only become one if the form has said so.
fn check_warned(change: Rename, listed: [Employer], shown: [Employer]) {
  to = change.to
  if to.match_key == change.from.match_key { return }
  is_listed = listed.any(it => it.match_key == to.match_key)
  Seen.of(shown.any(it => it.match_key == to.match_key)).check_unchanged(
    is_listed,
    message: "{to.name} is {if is_listed { "now" } else { "no longer" }} in this election, so nothing was saved.",
  )
}

// Returns the council that a rename leaves. Making two employers one could break a rule.
fn judged(before: Council, change: Rename) -> Council {
  claim if succeeds and change.from != change.to and before.employers().has(change.from) {
    change.leads(before, result)
  }

  claim if succeeds {
    identical(result, Council {
      ..renamed_council.with_people_renamed(before, change),
      links: result.links,
    }) and result.is_within_cap()
  }

  claim if succeeds and groups.are_in_order(before.links) { groups.are_sound(result.links) }
  claim if succeeds and before.has_one_to_a_seat() { result.has_one_to_a_seat() }
  claim if succeeds and spelling.has_true_keys(before) and spelling.has_true_key(change.to) {
    spelling.has_true_keys(result)
  }

  owned_by = change.owners_in(before.links)
  if owned_by.any(it => it.match_key != owned_by[0].match_key) {
    fail calls.invalid(
      "That would give {change.to.name} two owners, {owned_by[0].name} and {owned_by[1].name}. Change or remove one of those links first."
    )
  }

  prove change.leaves_one_owner(before.links)
  council = renamed_council.applied(before, change)
  owners.check_links(council.links)
  over_cap.check_rename(council)
  council
}

// ## What the claims mean

spec fn was_made(change: Rename, before: Election, after: Election) -> Bool {
  change.leads(before.council, after.council)
    and if before.stage is :draft {
      after.record == before.record
    } else {
      after.record.size == before.record.size + 1 and after.record.last()?.event == :renamed(change)
    }
}
