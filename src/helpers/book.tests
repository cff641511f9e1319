// A small book to start a scene from, for tests that need more people than `add_dredging` gives.
import email { Email }
import time { Date }
import server/scenarios { TestClient }
import ../book/log { Channel }
import ../cards { WorkCard }
import ../contacts { ContactForm }
import ../works { WorkForm }
import ./accounts { officer }
import ./pages { shown }
import ./samples { contact_form }
import ./sending { add_contact, add_notice, request, work_card }

// Ann and Bo are officers, and the last three are contacts' ids.
pub data Book {
  ann: TestClient,
  bo: TestClient,
  notice_id: Text,
  morag: Text,
  iain: Text,
  priya: Text,
}

// On March 1, Dredging is entered for Morag under notice 12, with Iain as its second contact if it
// `has_second`. Only Morag has an email address.
pub fn entered(expected: Date? = none, has_second: Bool = false) -> Book {
  ann = officer("ann")
  morag = ann.send(Server.contacts.add(ContactForm {
    ..contact_form("Morag", phone: "01632 960001"),
    email: Email.read("old@harbour.example"),
  }))

  iain = ann.send(Server.contacts.add(contact_form("Iain", phone: "01632 960002")))
  notice_id = add_notice(ann, "12")
  second_id = if has_second { some(iain) } else { none }
  form = WorkForm { title: "Dredging", contact_id: morag, second_id }
  _ = ann.send(Server.works.add(notice_id, form, expected))
  Book { ann, bo: officer("bo"), notice_id, morag, iain, priya: add_contact(ann, "Priya") }
}

pub fn Book.dredging(self) -> WorkCard { work_card(@ann, @notice_id) }

// Logs a request about Dredging. It's Ann's, unless it's `by` someone else.
pub fn Book.ask(self, contact_id: Str, channel: Channel = :phone, by: TestClient? = none) {
  asker = by else @ann
  asker.send(request(asker, contact_id, [@dredging().id], channel))
}

// What Ann reads in these elements of the notice's screen.
pub fn Book.shown(self, selector: Str) -> List<Text> {
  shown(@ann, "/notices/{@notice_id}", selector)
}

// The headings of the notice's log, newest first.
pub fn Book.log(self) -> List<Text> { @shown(".log strong") }
