// Makes generated changes to accounts, and works out what each record should say by comparing the
// list of people before and after each one, whichever call it was.
import calls { Seen }
import test_tabs
import server/scenarios { TestClient, kill, move_clock, start }
import ./account { joined, signed_in }
import ./elections
import ./main { play }
import ./names { rename }
import ./people { Person, invited }
import ./roles { Role }
import ./roll { record_of }
import ./scene { Scene, new_draft }
import ./state { UserName }

// Dee starts as an observer, Eve as a member and Finn as an invitee. Gus has no account.
type Who = dee | eve | finn | gus
type Pick = Int where 0 <= it <= 3

const few_names: [UserName] = ["finn", "Kit", "KIT", "Lee"]

type Step =
  | set_role(Who, Role)
  | set_disabled(Who, Bool)
  | invite(is_gus: Bool, name: Pick, role: Role)
  | withdraw(is_gus: Bool)
  | rename_self(Pick)
  | move_on
  | crash

// The admin takes each step that's marked true, and Sam, a secretary, takes the others.
type Steps = [(Bool, Step); 14]

// A person's id, and their name at the time.
data Mention { id: Text, name: Text }
data Line { voter: Mention, has_gained: Bool, secretary: Mention }

fn has_vote(people: [Person], id: Str) -> Bool {
  people.any(it => it.id == id and it.role != :observer and not it.is_disabled)
}

fn find(people: [Person], login: Str) -> Person? {
  copy people.first_where(it => it.email == "{login}@example.com")
}

fn invitee(is_gus: Bool) -> Str {
  if is_gus { "gus" } else { "finn" }
}

fn send(step: Step, staff: TestClient, people: [Person], scenes: [Scene]) {
  match step {
    :set_role(who, role) => {
      person = find(people, who.name) else return
      staff.send(Server.people.set_role(person.id, Seen.of(person.role), role))
    }
    :set_disabled(who, is_disabled) => {
      person = find(people, who.name) else return
      staff.send(Server.people.set_disabled(person.id, is_disabled))
    }
    :invite(is_gus, name, role) => {
      shown = find(people, invitee(is_gus))?.role
      email: Text = "{invitee(is_gus)}@example.com"
      staff.send(Server.people.invite(few_names[name], email, role, shown_role: shown))
    }
    :withdraw(is_gus) => {
      person = find(people, invitee(is_gus)) else return
      staff.send(Server.people.withdraw(person.id))
    }
    :rename_self(name) => rename(staff, few_names[name])
    :move_on => match (phase_of(scenes[0]), phase_of(scenes[1])) {
      (_, :draft) => scenes[1].open()
      (:open, _) => move_clock(2h)
      else => scenes[0].close()
    }
    :crash => {
      kill()
      start([])
    }
  }
}

fn phase_of(scene: Scene) -> elections.Phase {
  scene.secretary.send(Server.elections.one(scene.id)).phase
}

// Someone whose invitation was withdrawn goes by the last name that the record has for them.
fn words_for(mention: Mention, people: [Person], lines: [Line]) -> Text {
  now = people.first_where(it => it.id == mention.id)?.name
    else lines.last_where(it => it.voter.id == mention.id)?.voter.name
    else never
  if now == mention.name { now } else { "{mention.name} (now {now})" }
}

test "each record has just the votes that were gained and lost while it took ballots" (steps: Steps)
    with scenarios, test_tabs {
  set_time_limit(5m)
  play(() => {
    (admin, (sam, _)) = (signed_in("admin"), invited("sam", :secretary))
    _ = (joined("dee"), invited("eve"))
    admin.send(Server.people.invite("finn", "finn@example.com", :member))
    scenes = [new_draft(sam), new_draft(sam)]
    scenes[0].open(Clock.now() + 1h)

    var papers = [List<Line>(), List<Line>()], people = admin.send(Server.people.list())
    for (is_admin, step) in steps {
      (staff, login) = if is_admin { (admin, "admin") } else { (sam, "sam") }
      send(step, staff, people, scenes) catch e { expect e.status is some(400..=499) }
      before = replace(edit people, admin.send(Server.people.list()))

      actor = find(people, login) else never
      for person in people + before.filter(it => not people.any(kept => kept.id == it.id)) {
        has_gained = has_vote(people, person.id)
        if has_gained == has_vote(before, person.id) { continue }
        voter = Mention { id: person.id, name: person.name }
        line = Line { voter, has_gained, secretary: Mention { id: actor.id, name: actor.name } }
        for i, scene in scenes {
          if phase_of(scene) is :open { papers[i].push(line) }
        }
      }
    }

    tab = joined("olga").open_tab("/")
    for i, lines in papers {
      if phase_of(scenes[i]) is :draft { scenes[i].open() }
      expected = lines.map(line => {
        verb = if line.has_gained { "gained" } else { "lost" }
        voter = words_for(line.voter, people, lines)
        "{voter} {verb} a vote, by {words_for(line.secretary, people, lines)}"
      })

      expect record_of(scenes[i], tab).filter(it => not it.starts_with("Voting")) == expected
    }
  })
}
