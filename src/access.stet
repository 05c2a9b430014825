// Who may see and do what. Queries and mutations get their rows from these functions, and don't
// test the user themselves.
import calls
import server/backend { Staff, User }
import ./election { Election }
import ./roles { Role }
import ./state { State }

pub fn may_vote(user: User) -> Bool { user.role >= Role.member.rank() }
pub fn may_manage(user: User) -> Bool { user.role >= Role.secretary.rank() }

// ## People

// The roles that someone of this rank may give to others.
pub fn roles_to_give(rank: Int) -> List<Role> {
  Role.all.filter(role => role.rank() < rank or rank >= Role.admin.rank())
}

pub fn check_may_give(rank: Int, role: Role) {
  if not roles_to_give(rank).has(role) {
    fail calls.forbidden("Only an admin can appoint a secretary or an admin.")
  }
}

// ## Elections

fn may_see(user: User, election: Election) -> Bool {
  election.stage is not :draft or may_manage(user)
}

// The elections that the user may see, with their ids, newest first.
pub fn elections(db: State, user: User) -> List<(Text, Election)> {
  db.elections.all().reversed().to_list().filter(((_, election)) => may_see(user, election))
}

pub fn election(db: State, user: User, id: Str) -> Election {
  if db.elections.get(id) is some(found) and may_see(user, found) { return found }
  fail no_such_election()
}

// An election whose details and candidates may still be changed.
pub fn draft(db: State, _: Staff, id: Str) -> Election {
  found = db.elections.get(id) else fail no_such_election()
  if found.stage is not :draft {
    fail calls.invalid("Voting has already opened, so this election is no longer a draft.")
  }

  found
}

// An election that's past being a draft, for a secretary to add to its record.
pub fn opened(db: State, _: Staff, id: Str) -> Election {
  found = db.elections.get(id) else fail no_such_election()
  if found.stage is :draft { fail calls.invalid("Voting hasn't opened yet.") }
  found
}

fn no_such_election() -> calls.CallError { calls.not_found("There's no such election.") }
