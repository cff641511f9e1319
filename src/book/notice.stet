// A temporary notice to mariners.
import time { Date }
import unicode
import ./stamp { Stamp }

pub type Number = Text
  where not it.is_blank() and it.char_count() <= 30, "Enter a number of up to 30 characters."

pub type Heading = Text
  where not it.is_blank() and it.char_count() <= 120, "Enter up to 120 characters."

pub type Charts = Text where it.char_count() <= 120, "Keep the charts to 120 characters."
pub type Wording = Text where it.char_count() <= 5_000, "Keep the wording to 5,000 characters."

pub data NoticeDetails {
  number: Number,
  issued_on: Date,
  place: Heading,
  subject: Heading,
  charts: Charts,
  wording: Wording,
}

pub data Notice { details: NoticeDetails, withdrawal: Stamp? = none }

// "12(T)/27" and "12 (t)/27" are the same notice. A number that's pasted from a bulletin may have a
// no-break space, so this drops every kind.
pub fn number_key(number: Str) -> Text {
  var key = ""
  for character in unicode.name_key(number).chars {
    if not "{character}".is_blank() { key.push_char(character) }
  }

  key
}
