// The kinds of value that people type. A form shows the message that follows each `where`.

pub type Title = Text
  where not it.is_blank() and it.char_count() <= 100, "Fill this in, in up to 100 characters."

pub type Description = Text where it.char_count() <= 2_000, "Keep this to 2,000 characters."

// Nothing takes no time, so a fix's success per minute is always a number.
pub type Minutes = Int where 1 <= it <= 1_440, "Enter whole minutes, from 1 to 1,440."

pub type PutBackMinutes = Int where 0 <= it <= 1_440, "Enter whole minutes, from 0 to 1,440."

pub type Note = Text
  where not it.is_blank() and it.char_count() <= 1_000, "Write a note of up to 1,000 characters."
