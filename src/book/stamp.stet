// Everything that's written in the book says who wrote it, and when.
import time { Date }

// `by` is a user id, and `day` is what the office's calendar showed at that moment.
pub data Stamp { by: Text, at: Moment, day: Date }

pub type Note = Text where it.char_count() <= 2_000, "Keep the note to 2,000 characters."
