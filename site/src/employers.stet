// How each group of employers stands against the cap.
import icons { Icon }
import locale
import ../../share/council { Council, Employer }
import ../../src/elections { Overview }
import ./rename_dialog { RenameDialog }

// Each employer that has a candidate or a link comes once, as it's first spelled, in alphabetical
// order.
pub fn listed_in(council: Council) -> List<Employer> {
  var found = List<Employer>()
  for employer in council.employers() {
    if not found.any(other => other.match_key == employer.match_key) { found.push(employer) }
  }

  locale.sort_by(edit found, employer => copy employer.name)
  found
}

// An employer that's in no link is a group of one, which goes by its own name.
data Group { key id: Text, label: Text, employers: List<Employer> = [] }

fn groups_in(council: Council) -> List<Group> {
  var found = Map<Text, Group>()
  for employer in listed_in(council) {
    id = council.group_of(employer)
    label = council.group_name(employer).map(name => "{name} group") else employer.name
    found.get_or_insert(id, Group { id, label }).employers.push(employer)
  }

  var groups = found.values()
  locale.sort_by(edit groups, group => copy group.label)
  groups
}

// Each two employers in different groups where the second's name begins with the first's.
pub fn look_alikes(council: Council) -> List<(Text, Text)> {
  listed = listed_in(council)
  groups = listed.map(employer => Text(council.group_of(employer)))
  var pairs = List<(Text, Text)>()
  for i, shorter in listed {
    for j, longer in listed {
      if longer.match_key.starts_with(shorter.match_key) and groups[i] != groups[j] {
        pairs.push((shorter.name, longer.name))
      }
    }
  }

  pairs
}

// `buttons` draws whatever follows an employer's name.
view GroupLine(group: Group, figure: Str, buttons: view(Employer)) {
  <div>
    {group.label}
    if group.employers.size > 1 {
      <small>
        for i, employer in group.employers key employer.match_key {
          if i > 0 { " · " }
          {employer.name}
          buttons(employer)
        }
      </small>
    } else {
      buttons(group.employers[0])
    }
    <small>{figure}</small>
  </div>
}

// Shows the secretary and the voters which candidates share a cap.
pub view CandidatesByEmployer(election: Overview, may_rename: Bool) {
  live council = election.council
  live independents = @council.candidates.count(candidate => candidate.employer is none)
  var renamed: Employer? = none

  <section class="card stack" aria-label="Employers">
    <h2>"Employers"</h2>
    <ul class="list employers">
      for group in groups_in(@council) {
        running = @council.candidates.count(it => @council.works_in(group.id, it))
        <li>
          <GroupLine group={group} figure={running.with_noun("candidate", "candidates")}>
            view buttons(employer) {
              if may_rename {
                <RenameButton employer={employer} on.click={@renamed = employer}/>
              }
            }
          </GroupLine>
          if running > @council.cap {
            <span class="badge warning">"Only {@council.cap} can sit"</span>
          }
        </li>
      }
      if @independents > 0 {
        <li>
          <div>
            "Independent" <small>{@independents.with_noun("candidate", "candidates")}</small>
          </div>
          <span class="badge">"No cap"</span>
        </li>
      }
    </ul>
  </section>
  if @renamed is some(employer) {
    <RenameDialog election={election} employer={employer} on.close={@renamed = none}/>
  }
}

view RenameButton(employer: Employer, ...button) {
  <button class="ghost icon small" aria-label="Rename {employer.name}" title="Rename" ...>
    <Icon name={icons.pencil}/>
  </button>
}

// Shows how close each group is to the cap, with a dot for each seat that it may hold.
pub view SeatsByEmployer(council: Council) {
  live independents = council.candidates.count(it => it.is_sitting() and it.employer is none)

  <section class="card stack" aria-label="Seats by employer">
    <h2>"Seats by employer"</h2>
    <ul class="list employers">
      for group in groups_in(council) {
        held = council.seats_held(group.employers[0])
        <li>
          <GroupLine group={group} figure="{held} of {council.cap} allowed"/>
          if held >= council.cap { <span class="badge warning">"At the cap"</span> }
          <span class="dots" aria-hidden="true">
            for dot in 0..council.cap { <i class.held={dot < held}></i> }
          </span>
        </li>
      }
      if @independents > 0 {
        <li>
          <div>"Independent" <small>{@independents.with_noun("seat", "seats")}</small></div>
          <span class="badge">"No cap"</span>
        </li>
      }
    </ul>
  </section>
}
