// An election, as it's saved.
import ../share/council { Council }

// A form shows the message that follows each `where`.
pub type Title = Text
  where not it.is_blank() and it.char_count() <= 100, "Enter a title of up to 100 characters."

pub data Election { title: Title, council: Council }
