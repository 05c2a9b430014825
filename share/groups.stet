// Which employers share a cap. Those that have the same top owner, and that owner, are one group.
// An employer is given by its `match_key`.
import ./council { Employer }

// The employer belongs to the owner.
pub data Link { employer: Employer, owner: Employer }

pub data OwnerChange { employer: Employer, from: Employer?, to: Employer? }

pub fn link_of(links: [Link], match_key: Str) -> read Link? {
  links.first_where(link => link.employer.match_key == match_key)
}

pub fn owner_of(links: [Link], match_key: Str) -> read Employer? {
  link_of(links, match_key)?.owner
}

// Adds, changes or removes one employer's link.
pub fn with_owner(links: [Link], employer: Employer, owner: Employer?) -> List<Link> {
  var changed = links.filter(link => link.employer.match_key < employer.match_key)
  if owner is some(named) { changed.push(Link { employer, owner: named }) }
  changed + links.filter(link => link.employer.match_key > employer.match_key)
}

// A group goes by its top owner's key. An employer with no owner is its own top owner.
pub fn key_of(links: [Link], match_key: Str) -> Str {
  claim result == climbed(links, match_key, links.size)

  // Only a loop could need more steps than there are links.
  var top = match_key
  for step in 0..links.size {
    invariant top == climbed(links, match_key, step)

    owner = owner_of(links, top) else break
    top = owner.match_key
  }

  top
}

// The name of an employer's group, or none if the employer is in no link.
pub fn name_of(links: [Link], match_key: Str) -> Text? {
  top = key_of(links, match_key)
  copy links.first_where(link => link.owner.match_key == top)?.owner.name
}

pub fn are_sound(links: [Link]) -> Bool { are_in_order(links) and has_no_loop(links) }

// So an employer has one owner at most, and the list doesn't depend on which link was made first.
pub fn are_in_order(links: [Link]) -> Bool {
  every j in 0..links.size {
    every i in 0..j { links[i].employer.match_key < links[j].employer.match_key }
  }
}

pub fn has_no_loop(links: [Link]) -> Bool {
  links.all(link => owner_of(links, key_of(links, link.employer.match_key)) is none)
}

// Where this many steps from owner to owner lead.
spec fn climbed(links: [Link], match_key: Str, steps: Size) -> Str {
  if steps == 0 { return match_key }
  below = climbed(links, match_key, steps - 1)
  if owner_of(links, below) is some(owner) { owner.match_key } else { below }
}
