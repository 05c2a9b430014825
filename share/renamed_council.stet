// An employer's new name, and the council that it leaves.
import ../share/council { Candidate, Council, Employer }
import ../share/groups { Link }

pub data Rename { from: Employer, to: Employer }

pub fn Rename.is_respelling(self) -> Bool { @from.match_key == @to.match_key }

// An employer that already had the new name is respelled too, and the two become one.
pub fn Rename.reaches(self, employer: Employer) -> Bool {
  employer.match_key == @from.match_key or employer.match_key == @to.match_key
}

pub fn Rename.of(self, employer: Employer) -> Employer {
  if @reaches(employer) { @to } else { employer }
}

// The owners of the one or two employers, apart from each other.
pub fn Rename.owners_in(self, links: [Link]) -> List<Employer> {
  links.filter(it => @reaches(it.employer) and not @reaches(it.owner)).map(it => copy it.owner)
}

// The council before any recount. It may be over the cap, or have a loop.
pub fn applied(before: Council, rename: Rename) -> Council {
  claim identical(result, Council { ..with_people_renamed(before, rename), links: result.links })
  claim if groups.are_in_order(before.links) { groups.are_in_order(result.links) }
  claim rename.turns_candidates(before.candidates, result.candidates)
  claim if rename.leaves_one_owner(before.links) { rename.turns_links(before.links, result.links) }

  candidates = before.candidates.map(candidate => Candidate {
    ..candidate,
    employer: candidate.employer.map(it => rename.of(it)),
  })

  Council { ..before, candidates, links: relinked(before.links, rename) }
}

fn relinked(links: [Link], rename: Rename) -> List<Link> {
  claim if groups.are_in_order(links) { groups.are_in_order(result) }
  claim if rename.leaves_one_owner(links) { rename.turns_links(links, result) }

  others = links
    .filter(link => not rename.reaches(link.employer))
    .map(link => Link { ..link, owner: rename.of(link.owner) })
  owner = rename.owners_in(links).first()
  relinked = groups.with_owner(others, rename.to, owner)

  // No link is new, the other employers keep theirs, and the renamed one keeps its owner.
  prove every now in relinked {
    any was in links { rename.turns_link(was, now) }
  }

  prove every was in links {
    if not rename.reaches(was.employer) {
      any now in relinked { rename.turns_link(was, now) }
    }
  }

  prove every was in links {
    if rename.leaves_one_owner(links)
        and rename.reaches(was.employer)
        and not rename.reaches(was.owner) {
      owner is some(kept)
        and kept.match_key == was.owner.match_key
        and relinked.has(Link { employer: rename.to, owner: kept })
    }
  }

  relinked
}

pub spec fn Rename.leaves_one_owner(self, links: [Link]) -> Bool {
  every a in links {
    every b in links {
      if @reaches(a.employer)
          and not @reaches(a.owner)
          and @reaches(b.employer)
          and not @reaches(b.owner) {
        a.owner.match_key == b.owner.match_key
      }
    }
  }
}

// The council once its candidates' employers have been renamed, but not its links.
pub spec fn with_people_renamed(before: Council, rename: Rename) -> Council {
  Council {
    ..before,
    candidates: before.candidates.map(candidate => Candidate {
      ..candidate,
      employer: candidate.employer.map(it => rename.of(it)),
    }),
  }
}

// ## What the record has to say
// `State.rules` holds every change to this, so it shares no code with `applied`.

// The old name was in use, and the rename has reached all that it should and nothing else.
pub fn Rename.leads(self, before: Council, after: Council) -> Bool {
  @from != @to
    and before.employers().has(@from)
    and @turns_candidates(before.candidates, after.candidates)
    and @turns_links(before.links, after.links)
}

fn Rename.turns(self, was: Employer, now: Employer) -> Bool {
  if was.match_key == @from.match_key or was.match_key == @to.match_key {
    now == @to
  } else {
    now == was
  }
}

fn Rename.turns_candidates(self, before: [Candidate], after: [Candidate]) -> Bool {
  after.size == before.size and every number, candidate in before {
    match candidate.employer {
      some(was) => after[number].employer is some(now) and @turns(was, now)
      none => after[number].employer is none
    }
  }
}

// No link is new, and only one between the two has gone. If they had the same owner, either's
// spelling of it stands for both.
fn Rename.turns_links(self, before: [Link], after: [Link]) -> Bool {
  after.all(now => before.any(was => @turns_link(was, now))) and before.all(was => {
    (@turns(was.employer, @to) and @turns(was.owner, @to)) or after.any(now => {
      @turns_link(was, now)
        or (@turns(was.employer, @to)
          and now.employer == @to
          and now.owner.match_key == was.owner.match_key)
    })
  })
}

fn Rename.turns_link(self, was: Link, now: Link) -> Bool {
  @turns(was.employer, now.employer) and @turns(was.owner, now.owner)
}
