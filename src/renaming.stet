// Renaming an employer, in all of one election's candidates and links.
import calls { Seen }
import unicode
import server/backend { Staff, Tx }
import ../share/council { Council, Employer }
import ../share/groups
import ../share/nominee { EmployerName }
import ../share/spelling
import ./access
import ./owners
import ./renames { Rename }
import ./state { State }
import ./steps
import ./vacancies

// `seen` is the employers that the page listed. It only has to be right about whether two of them
// will become one.
export mutation rename(
  staff: Staff,
  edit db: State,
  edit tx: Tx,
  id: Text,
  seen: Seen<List<Employer>>,
  employer: EmployerName,
  new_name: EmployerName,
) {
  var election = access.at_any_stage(db, staff, id)
  change = rename_for(employer, new_name, election.council)
  check_warned(change, election.council.employers(), seen.value)
  election.council = judged(election.council, change)
  if election.stage is not :draft {
    vacancies.recount_after(:renamed(change), edit election, db, staff, tx, id)
  }

  db.elections.put(id, election)
}

fn rename_for(name: Str, new_name: Str, council: Council) -> Rename {
  // An employer that has a link goes by its spelling there, as it does in the rest of the record.
  old_key = spelling.match_key(name)
  spellings = (council.links.map(link => copy link.employer) + council.employers()).filter(
    it => it.match_key == old_key
  )
  if spellings.is_empty() {
    fail calls.invalid("{name} is no longer in this election, so nothing was saved.")
  }

  if spelling.match_key(new_name).is_empty() {
    fail calls.invalid("Enter the new name.", field: "new_name")
  }

  to = spelling.employer_named(new_name)
    else fail calls.invalid("\"{unicode.trim(new_name)}\" means no employer.", field: "new_name")
  from = spellings.first_where(it => it != to)
    else fail calls.invalid("That changes nothing.", field: "new_name")
  Rename { from, to }
}

// No rename can part two employers again, so they only become one if the form has said so.
fn check_warned(change: Rename, listed: [Employer], shown: [Employer]) {
  to = change.to
  if to.match_key == change.from.match_key { return }
  is_listed = listed.any(it => it.match_key == to.match_key)
  Seen.of(shown.any(it => it.match_key == to.match_key)).check_unchanged(
    is_listed,
    message: "{to.name} is {if is_listed { "now" } else { "no longer" }} in this election, so nothing was saved.",
  )
}

// Returns the council that a rename leaves. Making two employers one could break a rule.
fn judged(before: Council, change: Rename) -> Council {
  owned_by = change.owners_in(before.links)
  if owned_by.any(it => it.match_key != owned_by[0].match_key) {
    fail calls.invalid(
      "That would give {change.to.name} two owners, {owned_by[0].name} and {owned_by[1].name}. Change or remove one of those links first."
    )
  }

  council = renames.applied(before, change)
  owners.check_links(council.links)
  if not council.is_within_cap() {
    fail calls.invalid(
      "{steps.excess(council)} First use Record changes to save that together with a link between the two employers."
    )
  }

  council
}
