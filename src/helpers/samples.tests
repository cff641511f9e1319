// Values to test with, which need no server.
import time { Date }
import unicode
import zone { Zone }
import ../book/contact { Name, Phone }
import ../book/notice { Heading, NoticeDetails, Number }
import ../book/stamp { Stamp }
import ../book/work { News, Work, WorkDetails }
import ../contacts { ContactForm }
import ./calendar { march }

pub fn contact_form(name: Name, phone: Phone = "+44 1632 960 001") -> ContactForm {
  ContactForm { name, organization: "Port Ellen Harbour", phone, email: none, hints: "" }
}

pub fn notice_details(number: Number, place: Heading = "Oban Bay") -> NoticeDetails {
  NoticeDetails { number, issued_on: march(1), place, subject: "Works.", charts: "", wording: "" }
}

// ## Works

pub fn by(user_id: Str, day: Date, after: Duration = 0s) -> Stamp {
  Stamp(user_id, day.start_of_day() + after, Zone.new_utc())
}

// A work that Ann entered on March 1.
pub fn dredging(expected: Date?, contact_id: Str = "morag") -> Work {
  details = WorkDetails { title: "Dredging", kind: :dredging, contact_id }
  Work("notice", details, expected, by("ann", march(1)))
}

pub fn after_news(take work: Work, news: News, today: Date, logged_by: Str = "ann") -> Work {
  work.hear(news, "They said so.", by(logged_by, today))
  work
}

// ## Characters

pub fn characters_with(property: Str) -> List<Char> {
  bounds = unicode.property_ranges(property) else panic("Unicode has no such property")
  var found = List<Char>()
  for range in bounds.chunks(2) {
    for code in range[0]..=range[1] {
      found.push(Char.of(u32(code)) else panic("it's a character"))
    }
  }

  found
}

// Unicode has a full-width twin for each printable character of ASCII, at a fixed distance.
pub fn full_width(ascii: Str) -> Text {
  var wide = ""
  for byte in ascii.bytes {
    wide.push_char(Char.of(u32(byte) + 0xfee0) else panic("it's a character"))
  }

  wide
}
