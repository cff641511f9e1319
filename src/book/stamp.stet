// Everything that's written in the book says who wrote it, and when.
import time { Date }
import zone { Zone }
import server/store

// `by` is a user id, and `day` is what the office's calendar showed at that moment. Other modules
// can't set the fields, so none can give a stamp a day of its own choosing.
pub type Stamp { pub readonly by: Text, pub readonly at: Moment, pub readonly day: Date }

pub Stamp is store.Row

pub fn Stamp.new(by: Str, at: Moment, office: Zone) -> Stamp {
  claim result.by == by and result.at == at and result.day == office.to_local(at).date

  // The rules can't read the zone, so this is what they go by.
  claim time.date(at - 24h) <= result.day <= time.date(at + 24h)

  day = office.to_local(at).date
  if not (time.date(at - 24h) <= day <= time.date(at + 24h)) {
    panic("no time zone is more than a day from UTC")
  }

  Stamp { by, at, day }
}

pub type Note = Text where it.char_count() <= 2_000, "Keep the note to 2,000 characters."
