// Changes to the book, sent as the page would send them. A work is named by its notice's id and its
// position there.
import calls { Edit, ExportCall, Seen }
import time { Date }
import server/scenarios { TestClient }
import ../book/contact { Name }
import ../book/log { Channel }
import ../book/notice { Heading, NoticeDetails, Number }
import ../book/stamp { Note }
import ../book/work { News, Title }
import ../cards { WorkCard }
import ../chasing
import ../contacts { ContactForm }
import ../notices
import ../withdrawals
import ../works { WorkForm }
import ./samples { contact_form, notice_details }

// ## Entering

pub fn add_contact(by: TestClient, name: Name) -> Text {
  by.send(Server.contacts.add(contact_form(name)))
}

pub fn add_notice(by: TestClient, number: Number, place: Heading = "Oban Bay") -> Text {
  by.send(Server.notices.add(notice_details(number, place)))
}

pub fn add_work(
  by: TestClient,
  notice_id: Str,
  title: Title,
  contact_id: Str,
  expected: Date?,
) -> Text {
  by.send(Server.works.add(notice_id, WorkForm { title, contact_id: Text(contact_id) }, expected))
}

// Enters a notice with one work, "Dredging", and returns the notice's id.
pub fn add_dredging(by: TestClient, expected: Date?) -> Text {
  notice_id = add_notice(by, "12")
  _ = add_work(by, notice_id, "Dredging", add_contact(by, "Morag"), expected)
  notice_id
}

pub fn work_card(by: TestClient, notice_id: Str, position: Int = 0) -> WorkCard {
  copy by.send(Server.notices.file(notice_id)).notice.works[position]
}

// ## Correcting

pub fn correct_notice(by: TestClient, id: Str, correct: fn(edit NoticeDetails)) {
  was = copy by.send(Server.notices.file(id)).notice.details
  var now = copy was
  correct(edit now)
  _ = by.send(Server.notices.correct(id, Edit.of(was, now)))
}

pub fn correct_contact(by: TestClient, id: Str, correct: fn(edit ContactForm)) {
  was = by.send(Server.contacts.file(id)).form else panic("a reader can't correct a contact")
  var now = copy was
  correct(edit now)
  _ = by.send(Server.contacts.correct(id, Edit.of(was, now)))
}

pub fn correct_work(by: TestClient, notice_id: Str, position: Int = 0, correct: fn(edit WorkForm)) {
  WorkCard { id, details, .. } = work_card(by, notice_id, position)
  was = WorkForm.of(details)
  var now = copy was
  correct(edit now)
  _ = by.send(Server.works.correct(id, Edit.of(was, now)))
}

pub fn send_hand_over(by: TestClient, notice_id: Str, contact_id: Str, position: Int = 0) {
  correct_work(by, notice_id, position: position, it => it.contact_id = Text(contact_id))
}

pub fn send_second(by: TestClient, notice_id: Str, second_id: Text?, position: Int = 0) {
  correct_work(by, notice_id, position: position, it => it.second_id = second_id)
}

// ## Asking, hearing and withdrawing

// The call that a form would make if it were opened now.
pub fn request(
  by: TestClient,
  contact_id: Str,
  work_ids: [Text],
  channel: Channel,
  note: Note = "",
) -> ExportCall<()> {
  reach = copy by.send(Server.contacts.file(contact_id)).contact.reach
  shown = match channel {
    :phone => reach?.by_phone
    :email => reach?.by_email
    :radio | :letter => none
  }

  Server.chasing.log_request(contact_id, work_ids, channel, Seen.of(shown), note)
}

// Asks the contact of a notice's first work about it.
pub fn send_request(by: TestClient, notice_id: Str, note: Note = "") {
  work = work_card(by, notice_id)
  by.send(request(by, work.details.contact_id, [work.id], :phone, note))
}

pub fn send_news(
  by: TestClient,
  notice_id: Str,
  news: News,
  position: Int = 0,
  giver: Text? = none,
) {
  seen = Seen.of(work_card(by, notice_id, position).version)
  by.send(Server.works.log_news(seen, news, "They said so.", giver: giver))
}

pub fn withdrawing(by: TestClient, id: Str) -> ExportCall<()> {
  Server.withdrawals.withdraw(Seen.of(by.send(Server.notices.file(id)).notice.version))
}

pub fn send_withdrawal(by: TestClient, id: Str) { by.send(withdrawing(by, id)) }
