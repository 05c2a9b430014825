// The names that accounts go by. People tell who did what by these, so each has to be one person's.
import error
import ../share/spelling
import ./state { State, UserName }

// Names a new account, or renames one.
pub fn give(edit db: State, id: Str, name: UserName) {
  spec is_own = (old db).names.row(id) is some(held) and spelling.is_same(held, name)
  spec is_free = (old db).accounts_named(name) == 0 and not spelling.match_key(name).is_empty()
  spec is_new = (old db).names.row(id) != name
  claim succeeds == ((is_own or is_free) and not (is_new and sets_direction(name)))
  claim if succeeds { db.names.row(id) == name }

  // Such a character has no part in a name's key, so adding one would pass as a respelling.
  if db.names.get(id) != name and sets_direction(name) {
    fail refusal("That name has a hidden character that sets the direction of text. Type it again.")
  }

  is_respelling = db.names.get(id) is some(former) and spelling.is_same(former, name)
  if not is_respelling { check_free(db, name) }
  db.names.put(id, name)
}

// One of these characters can make "nimdA" look like "Admin".
fn sets_direction(name: Str) -> Bool {
  name.chars.any(char => char is '\u{202a}'..='\u{202e}' | '\u{2066}'..='\u{2069}')
}

fn check_free(db: State, name: Str) {
  // A name of invisible characters would leave a blank on the record.
  if spelling.match_key(name).is_empty() { fail refusal("Enter a name.") }
  if db.accounts_named(name) > 0 {
    fail refusal(
      "Someone else has that name. Add something to tell the two apart, such as a surname."
    )
  }
}

// A sign-up can only be refused with an Error, which the page shows as it does `calls.invalid`.
fn refusal(message: error.Sentence) -> error.Error {
  error.with_field(error.bad_request(message), "name")
}

// The first of "Admin", "Admin 2", "Admin 3" and so on that nobody has.
pub fn for_new_admin(db: State) -> UserName {
  claim db.accounts_named(result) == 0

  var name: UserName = "Admin", number = 1
  while db.accounts_named(name) > 0 {
    number += 1
    name = "Admin {number}"
  }

  name
}
