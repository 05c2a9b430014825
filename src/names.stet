// The names that accounts go by. People tell who did what by these, so each has to be one person's.
import error
import ./spelling
import ./state { State, UserName }

// Names a new account, or renames one.
pub fn give(edit db: State, id: Str, name: UserName) {
  spec is_own = (old db).names.row(id) is some(held) and spelling.is_same(held, name)
  spec is_free = (old db).accounts_named(name) == 0 and not spelling.match_key(name).is_empty()
  claim succeeds == (is_own or is_free)
  claim if succeeds { db.names.row(id) == name }

  is_respelling = db.names.get(id) is some(former) and spelling.is_same(former, name)
  if not is_respelling { check_free(db, name) }
  db.names.put(id, name)
}

// A sign-up can only be refused with an Error, which the page shows as it does `calls.invalid`.
fn check_free(db: State, name: Str) {
  // A name of invisible characters would leave a blank on the record.
  if spelling.match_key(name).is_empty() {
    fail error.with_field(error.bad_request("Enter a name."), "name")
  }

  if db.accounts_named(name) > 0 {
    taken = error.bad_request(
      "Someone else has that name. Add something to tell the two apart, such as a surname."
    )
    fail error.with_field(taken, "name")
  }
}

// The first of "Admin", "Admin 2", "Admin 3" and so on that nobody has.
pub fn for_new_admin(db: State) -> UserName {
  claim db.accounts_named(result) == 0

  var name: UserName = "Admin", number = 1
  while db.accounts_named(name) > 0 {
    number += 1
    name = "Admin {number}"
  }

  name
}
