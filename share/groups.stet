// Which employers share a cap. Those that have the same top owner, and that owner, are one group.
// An employer is given by its `match_key`.
import ./council { Employer }

// The employer belongs to the owner.
pub data Link { employer: Employer, owner: Employer }

pub data OwnerChange { employer: Employer, from: Employer?, to: Employer? }

pub fn link_of(links: [Link], match_key: Str) -> read Link? {
  links.first_where(link => link.employer.match_key == match_key)
}

pub fn owner_of(links: [Link], match_key: Str) -> read Employer? {
  link_of(links, match_key)?.owner
}

// Adds, changes or removes one employer's link.
pub fn with_owner(links: [Link], employer: Employer, owner: Employer?) -> List<Link> {
  claim every link: Link {
    result.has(link)
      == if link.employer.match_key == employer.match_key {
        link.employer == employer and link.owner == owner
      } else {
        links.has(link)
      }
  }

  claim if are_in_order(links) { are_in_order(result) }

  var changed = links.filter(link => link.employer.match_key < employer.match_key)
  if owner is some(named) { changed.push(Link { employer, owner: named }) }
  changed + links.filter(link => link.employer.match_key > employer.match_key)
}

// A group goes by its top owner's key. An employer with no owner is its own top owner.
pub fn key_of(links: [Link], match_key: Str) -> Str {
  claim result == climbed(links, match_key, links.size)

  // Only a loop could need more steps than there are links.
  var top = match_key
  for step in 0..links.size {
    invariant top == climbed(links, match_key, step)

    owner = owner_of(links, top) else {
      proof stays_at_top(links, match_key, step, links.size)
      break
    }

    top = owner.match_key
  }

  top
}

// The name of an employer's group, or none if the employer is in no link.
pub fn name_of(links: [Link], match_key: Str) -> Text? {
  claim if result is some(name) {
    links.any(link => link.owner.match_key == key_of(links, match_key) and link.owner.name == name)
  }

  claim if result is none {
    key_of(links, match_key) == match_key and links.all(link => link.owner.match_key != match_key)
  }

  proof ends_at_an_owner(links, match_key, links.size)
  top = key_of(links, match_key)
  copy links.first_where(link => link.owner.match_key == top)?.owner.name
}

pub fn are_sound(links: [Link]) -> Bool { are_in_order(links) and has_no_loop(links) }

// So an employer has one owner at most, and the list doesn't depend on which link was made first.
pub fn are_in_order(links: [Link]) -> Bool {
  every j in 0..links.size {
    every i in 0..j { links[i].employer.match_key < links[j].employer.match_key }
  }
}

pub fn has_no_loop(links: [Link]) -> Bool {
  links.all(link => owner_of(links, key_of(links, link.employer.match_key)) is none)
}

// These three leave no choice of groups: an employer is with its owner, an employer that has no
// owner heads its own group, and no other does.
pub proof fn groups_follow_the_links(links: [Link], match_key: Str) {
  require are_sound(links)
  claim every link in links {
    key_of(links, link.employer.match_key) == key_of(links, link.owner.match_key)
  }

  claim if links.all(link => link.employer.match_key != match_key) {
    key_of(links, match_key) == match_key
  }

  claim links.all(link => link.employer.match_key != key_of(links, match_key))

  prove every link in links {
    key_of(links, link.employer.match_key) == key_of(links, link.owner.match_key)
  } by {
    follows_owner(links, link, links.size)
    stays_at_top(links, link.employer.match_key, links.size, links.size + 1)
  }

  if links.all(link => link.employer.match_key != match_key) {
    stays_at_top(links, match_key, 0, links.size)
  }
}

// Where this many steps from owner to owner lead.
spec fn climbed(links: [Link], match_key: Str, steps: Size) -> Str {
  opaque
  if steps == 0 { return match_key }
  below = climbed(links, match_key, steps - 1)
  link = links.first_where(it => it.employer.match_key == below) else return below
  link.owner.match_key
}

proof fn ends_at_an_owner(links: [Link], match_key: Str, steps: Size) {
  claim climbed(links, match_key, steps) == match_key
    or links.any(link => link.owner.match_key == climbed(links, match_key, steps))

  if steps > 0 { ends_at_an_owner(links, match_key, steps - 1) }
}

// Once an employer has no owner, more steps lead nowhere else.
proof fn stays_at_top(links: [Link], match_key: Str, steps: Size, more: Size) {
  require steps <= more
  require links.all(link => link.employer.match_key != climbed(links, match_key, steps))
  claim climbed(links, match_key, more) == climbed(links, match_key, steps)

  if steps < more { stays_at_top(links, match_key, steps, more - 1) }
}

proof fn follows_owner(links: [Link], link: Link, steps: Size) {
  require are_in_order(links), links.has(link), steps <= links.size
  claim climbed(links, link.employer.match_key, steps + 1)
    == climbed(links, link.owner.match_key, steps)

  if steps > 0 { follows_owner(links, link, steps - 1) }
}
