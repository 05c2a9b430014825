// Saying that one employer belongs to another. After opening, that goes through src/steps.stet.
import calls { Seen }
import unicode
import server/backend { Staff }
import ../share/council { Employer }
import ../share/groups { Link, OwnerChange }
import ../share/nominee { EmployerName }
import ../share/spelling
import ./access
import ./state { State }

const max_links = 100

// Adds or changes a draft's link, or removes it if there's no owner.
export mutation set(
  staff: Staff,
  edit db: State,
  id: Text,
  seen: Seen<List<Link>>,
  employer: EmployerName,
  owner: EmployerName?,
) {
  var draft = access.draft(db, staff, id)
  change = change_named(employer, owner, draft.council.links, seen.value)
  draft.council.links = groups.with_owner(draft.council.links, change.employer, change.to)
  check_links(draft.council.links)
  db.elections.put(id, draft)
}

// `shown` is the links that the page had. Only this employer's has to be as it was.
pub fn change_named(name: Str, owner: Text?, links: [Link], shown: [Link]) -> OwnerChange {
  typed = linkable(name)
  to = owner.map(it => linkable(it))
  link = groups.link_of(links, typed.match_key)

  // An employer that already has a link keeps its spelling, so that the record follows one name.
  employer = link?.employer else typed
  Seen.of(copy groups.owner_of(shown, employer.match_key)).check_unchanged(
    link?.owner,
    message: "{employer.name}'s owner has changed to {link?.owner.name else "none"}, so nothing was saved.",
  )

  OwnerChange { employer, from: link?.owner, to }
}

fn linkable(name: Str) -> Employer {
  if spelling.match_key(name).is_empty() { fail calls.invalid("Enter an employer's name.") }
  spelling.employer_named(name)
    else fail calls.invalid("\"{unicode.trim(name)}\" means no employer, so it can't be linked.")
}

pub fn check_count(links: Int) {
  if links > max_links {
    fail calls.invalid("An election can have up to {max_links} links.")
  }
}

pub fn check_links(links: [Link]) {
  check_count(links.size)
  if not groups.has_no_loop(links) {
    fail calls.invalid("That would make a loop, in which an employer belongs to itself.")
  }
}
