// A temporary notice to mariners.
import time { Date }
import unicode
import ./blank { leaves_a_mark }
import ./stamp { Stamp }

pub type Number = Text
  where not it.is_blank() and it.char_count() <= 30, "Enter a number of up to 30 characters."

pub type Heading = Text
  where not it.is_blank() and it.char_count() <= 120, "Enter up to 120 characters."

pub type Charts = Text where it.char_count() <= 120, "Keep the charts to 120 characters."
pub type Wording = Text where it.char_count() <= 5_000, "Keep the wording to 5,000 characters."

pub data NoticeDetails {
  number: Number,
  issued_on: Date,
  place: Heading,
  subject: Heading,
  charts: Charts,
  wording: Wording,
}

pub data Notice { details: NoticeDetails, withdrawal: Stamp? = none }

// "12(T)/27" and "12 (t)/27" are the same notice. A number that's pasted from a bulletin may have a
// no-break space, a soft hyphen or a direction mark, so this keeps only what can be seen.
pub fn number_key(number: Str) -> Text {
  var seen = ""
  for character in number.chars {
    if is_full_width(character) {
      seen.add(unicode.nfkc("{character}"))
    } else if leaves_a_mark(character) {
      seen.push_char(character)
    }
  }

  unicode.name_key(seen)
}

// Only these are made ordinary, since NFKC of the whole number would also take 1² for 12.
fn is_full_width(character: Char) -> Bool { character is '\u{ff01}'..='\u{ff60}' }
