// Refusing the name that an employer had before a rename, which would have a cap of its own.
import calls
import ../share/council { Council, Employer }
import ../share/spelling
import ./election { Election, Entry }

pub fn check(election: Election, name: Str) {
  claim succeeds == is_allowed(election, spelling.employer_named(name))

  employer = spelling.employer_named(name) else return
  if election.council.has_employer(employer.match_key) { return }

  // A later rename to this name frees it, so only the last that it's in counts.
  index = election.record.find_last_where(entry => {
    entry.event is :renamed(it) and not it.is_respelling() and it.reaches(employer)
  }) else return

  if election.record[index].event is :renamed(it) and it.from.match_key == employer.match_key {
    latest = latest_name(it.to, election.record[index + 1..])
    since = if latest == it.to.name { "" } else { " (now {latest})" }
    fail calls.invalid("{it.from.name} was renamed {it.to.name}{since}, so nothing was saved.")
  }
}

pub fn check_each(election: Election, names: [Text]) {
  for name in names { check(election, name) }
}

// The name that it was given may be an old one too, or by now another employer's.
fn latest_name(employer: Employer, later: [Entry]) -> Text {
  var latest = copy employer
  for entry in later {
    if entry.event is :renamed(it) { latest = it.of(latest) }
  }

  latest.name
}

// ## What the claim means

pub spec fn is_allowed(election: Election, employer: Employer?) -> Bool {
  employer is not some(named)
    or election.council.has_employer(named.match_key)
    or not is_renamed_away(election.record, named.match_key)
}

pub spec fn are_all_allowed(election: Election, council: Council) -> Bool {
  (every candidate in council.candidates { is_allowed(election, candidate.employer) })
    and every link in council.links {
      is_allowed(election, link.employer) and is_allowed(election, link.owner)
    }
}

// The record has a rename from this name, and none to it since. Respellings don't count.
spec fn is_renamed_away(record: [Entry], match_key: Str) -> Bool {
  any i, entry in record {
    entry.event is :renamed(rename)
      and rename.from.match_key == match_key
      and rename.to.match_key != match_key
      and every j in i..record.size {
        if record[j].event is :renamed(later) and later.to.match_key == match_key {
          later.from.match_key == match_key
        }
      }
  }
}
