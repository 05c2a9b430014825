// Refusing a change that would put a group over the cap. Each check is given the council that the
// change would leave, and says how the secretary can make room.
import calls
import ../share/council { Council }
import ../share/spelling

// One candidate, who is given by their number, has changed employer.
pub fn check_move(council: Council, number: Int) {
  if council.is_within_cap() { return }
  mover = council.candidates[number]

  // `vacancies.make_room` can't help here if the leaver works for another of the group's employers.
  if mover.employer is some(employer) and council.group_name(employer) is not none {
    fail calls.invalid(
      "{excess(council)} Use Record changes to save a resignation and this move together."
    )
  }

  name = mover.employer?.name else ""
  fail calls.invalid(
    "That would put {name} over the cap, so {mover.name} or a member who works there has to resign. If it's one who works there, say in their resignation that {mover.name} is joining {name}."
  )
}

pub fn check_step(council: Council) {
  if not council.is_within_cap() { fail calls.invalid("{excess(council)} Nothing was saved.") }
}

pub fn check_rename(council: Council) {
  if not council.is_within_cap() {
    fail calls.invalid(
      "{excess(council)} First use Record changes to save that together with a link between the two employers."
    )
  }
}

// Names each group that's over the cap, and its members. They're in alphabetical order, so that
// none looks picked.
fn excess(council: Council) -> Text {
  members =
    council.candidates.filter(it => it.is_sitting()).sorted_by(it => spelling.match_key(it.name))
  var sentences = List<Text>(), named = Set<Text>()
  for member in members {
    employer = member.employer else continue
    group = council.group_of(employer)
    names = members.filter(it => council.works_in(group, it)).map(it => copy it.name)
    extra = names.size - council.cap
    if extra <= 0 or named.has(group) { continue }
    named.add(group)
    listed = "{names[..names.size - 1].join(", ")} and {names[names.size - 1]}"
    sentences.push("That would put {council.group_in_words(employer)} over the cap, with {listed}.")
    sentences.push("{if extra == 1 { "One" } else { "{extra}" }} of them must resign.")
  }

  sentences.join(" ")
}
