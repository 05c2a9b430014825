// What the secretary fills in about a candidate.
import ./council { Candidate }

pub type CandidateName = Text
  where not it.is_blank() and it.char_count() <= 100, "Enter a name of up to 100 characters."

pub type EmployerName = Text where it.char_count() <= 100, "Keep the employer to 100 characters."
pub type Statement = Text where it.char_count() <= 1_000, "Keep the statement to 1,000 characters."

pub data Nominee { name: CandidateName, employer: EmployerName = "", statement: Statement = "" }

pub fn Nominee.of(candidate: Candidate) -> Nominee {
  Nominee {
    name: candidate.name,
    employer: candidate.employer?.name else "",
    statement: candidate.statement,
  }
}
