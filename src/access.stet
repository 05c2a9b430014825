// Who may see and do what. Queries and mutations get their rows from these functions, and don't
// test the user themselves.
import server/backend { User }
import ./election { Election }
import ./roles { Role }
import ./state { State }

pub fn may_manage(user: User) -> Bool { user.role >= Role.staff.rank() }

// The elections that the user may see, with their ids, newest first.
pub fn elections(db: State, user: User) -> List<(Text, Election)> {
  db.elections.all().reversed().to_list().filter(_ => may_manage(user))
}
