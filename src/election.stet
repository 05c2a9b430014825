// An election, as it's saved.

// A form shows the message that follows each `where`.
pub type Title = Text
  where not it.is_blank() and it.char_count() <= 100, "Enter a title of up to 100 characters."

pub type SeatCount = Int where 1 <= it <= 25, "Enter a number from 1 to 25."

// `cap` is the most seats that one employer's people may hold.
pub data Election { title: Title, seats: SeatCount, cap: SeatCount }
