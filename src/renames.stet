// An employer's new name, and the council that it leaves.
import ../share/council { Candidate, Council, Employer }
import ../share/groups { Link }

pub data Rename { from: Employer, to: Employer }

// An employer that already had the new name is respelled too, and the two become one.
pub fn Rename.reaches(self, employer: Employer) -> Bool {
  employer.match_key == @from.match_key or employer.match_key == @to.match_key
}

fn Rename.of(self, employer: Employer) -> Employer {
  if @reaches(employer) { @to } else { employer }
}

// The owners of the one or two employers, apart from each other.
pub fn Rename.owners_in(self, links: [Link]) -> List<Employer> {
  links.filter(it => @reaches(it.employer) and not @reaches(it.owner)).map(it => copy it.owner)
}

// The council before any recount. It may be over the cap, or have a loop.
pub fn applied(before: Council, rename: Rename) -> Council {
  candidates = before.candidates.map(candidate => Candidate {
    ..candidate,
    employer: candidate.employer.map(it => rename.of(it)),
  })

  others = before.links
    .filter(link => not rename.reaches(link.employer))
    .map(link => Link { ..link, owner: rename.of(link.owner) })
  links = groups.with_owner(others, rename.to, rename.owners_in(before.links).first())
  Council { ..before, candidates, links }
}
