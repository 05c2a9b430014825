pub fn employer(name: Str) -> Employer { Employer { name, match_key: name.lower_ascii() } }

// In each pair, the first belongs to the second.
pub fn links_of(pairs: [(Str, Str)]) -> List<Link> {
  pairs
    .map(((owned, owner)) => Link { employer: employer(owned), owner: employer(owner) })
    .sorted_by(link => copy link.employer.match_key)
}

test "a group has one name, which is its top owner's, and an unlinked employer has none" {
  links = links_of([("Cloud", "Inc"), ("Inc", "Acme"), ("Oak", "ACME"), ("Elm", "Pine")])
  expect name_of(links, each("cloud", "inc", "acme", "oak")) == "Acme"
  expect name_of(links, each("elm", "pine")) == "Pine"
  expect name_of(links, "birch") is none and key_of(links, "birch") == "birch"
}

test "a chain of 100 links is one group, until it's closed into a loop" {
  var links = List<Link>()
  for it in 0..100 {
    links = with_owner(links, employer("f{it}"), employer("f{it + 1}"))
  }

  expect are_sound(links) and key_of(links, "f0") == "f100"
  expect not are_sound(with_owner(links, employer("f100"), employer("f0")))
}

type Firm = Int where 0 <= it <= 4

// On paper, each firm starts in a pile of its own, and each link puts two piles together. A link
// within one pile closes a loop.
test "the groups agree with piles that are put together by hand" (owners: [Firm?; 5]) {
  var links = List<Link>(), piles: List<Int> = [0, 1, 2, 3, 4], has_loop = false
  for firm, found in owners {
    owner = found else continue
    links.push(Link { employer: employer("{firm}"), owner: employer("{owner}") })
    (from, to) = (piles[firm], piles[owner])
    if from == to { has_loop = true }
    piles = piles.map(pile => if pile == from { to } else { pile })
  }

  expect are_sound(links) == not has_loop
  for firm in 0..5 {
    if not has_loop { expect key_of(links, "{firm}") == "{piles[firm]}" }
  }
}
