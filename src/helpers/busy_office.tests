// Three weeks of an office's work, for pictures of the screens and for tests that visit them all.
import calls { Seen }
import email { Email }
import time { Date }
import server/scenarios { TestClient }
import ../book/log { Channel }
import ../book/notice { NoticeDetails }
import ../book/work { Kind, News }
import ../contacts { ContactForm }
import ../notices
import ../works { WorkForm }
import ./accounts { editor, officer, reader }
import ./calendar { march, pass_days }
import ./sending { request, send_news, send_request, send_second, send_withdrawal, work_card }

pub data Office {
  officer: TestClient,
  editor: TestClient,
  reader: TestClient,
  notice_id: Text,
  contact_id: Text,
}

pub fn busy_office() -> Office {
  (ann, ed) = (officer("Annika"), editor("Edmund"))
  morag = contact(
    ann,
    "Morag Bain",
    "Oban Harbour Authority",
    "morag",
    "On the water until 11 most days.",
  )
  iain = contact(ann, "Iain Gow", "Western Lights Service", "buoys", "")
  priya = contact(ann, "Priya Raman", "Seabed Surveys Ltd", "p.raman", "Prefers email.")

  oban = notice(ann, "212(T)/27", "Oban Bay", "Dredging. Works in progress. Buoy withdrawn.")
  work(ann, oban, "Dredger off North Pier", :dredging, morag, march(5))
  work(ann, oban, "Piling at the ferry berth", :construction, morag, Date.of(2027, 5, 14))
  work(ann, oban, "Sgeir Rathaid south buoy lifted", :buoy, iain, march(12))
  mull = notice(ann, "198(T)/27", "Sound of Mull", "Light unlit.")
  work(ann, mull, "Green Island light unlit", :light, iain, march(20))
  tiree = notice(ann, "187(T)/27", "Tiree, Gott Bay", "Scientific instruments.")
  work(ann, tiree, "Current meters on the seabed", :survey, priya, march(15))
  coll = notice(ann, "174(T)/27", "Coll, Loch Eatharna", "Buoy off station.")
  work(ann, coll, "Bo na Faochaig buoy off station", :buoy, iain, march(18))
  jura = notice(ann, "221(T)/27", "Sound of Jura", "Wreck. Survey operations.")
  work(ann, jura, "Sunken workboat awaiting salvage", :obstruction, priya, none)
  work(ann, jura, "Towed sonar survey", :survey, priya, Date.of(2027, 4, 2))
  _ = notice(ann, "230(T)/27", "Loch Linnhe, Corran Narrows", "Submarine cable laying.")

  pass_days(5)
  news(
    ann,
    oban,
    0,
    :new_date(march(16)),
    "Hit rock in the berth pocket. A second barge is coming.",
  )
  send_second(ann, jura, morag)
  send_second(ann, oban, priya, position: 1)
  send_news(
    ann,
    oban,
    :new_date(Date.of(2027, 5, 28) else panic("that's a date")),
    position: 1,
    giver: priya,
  )
  for days in [2, 2, 2, 1] {
    for notice_id in [jura, oban] { send_request(ann, notice_id) }
    pass_days(days)
  }

  news(ann, oban, 2, :finished(march(11)), "Iain's email: back on station, light checked.")
  pass_days(4)
  news(ann, tiree, 0, :finished(march(14)), "Priya rang. All three moorings are recovered.")
  news(ann, coll, 0, :finished(march(17)), "The tender's master reported it relaid.")
  news(ann, jura, 1, :no_change, "On schedule.")
  send_withdrawal(ed, coll)
  pass_days(5)
  ann.send(request(ann, iain, [work_card(ann, mull).id], Channel.phone, "Left a message."))
  Office { officer: ann, editor: ed, reader: reader("Rae"), notice_id: oban, contact_id: morag }
}

fn contact(by: TestClient, name: Str, organization: Str, mailbox: Str, hints: Str) -> Text {
  address = Email.read("{mailbox}@harbour.example")
  by.send(Server.contacts.add(ContactForm {
    name,
    organization,
    phone: "+44 1632 960 {100 + name.size}",
    email: address,
    hints,
  }))
}

fn notice(by: TestClient, number: Str, place: Str, subject: Str) -> Text {
  wording = "1. Works are in progress in the vicinity of 56°24′·9N 5°28′·5W.\n2. Mariners are advised to navigate with caution, and to keep watch on VHF channel 12."
  issued_on = Date.of(2027, 2, place.size % 20 + 8) else panic("February has that day")
  by.send(Server.notices.add(NoticeDetails {
    number,
    issued_on,
    place,
    subject,
    charts: "1790, 2387",
    wording,
  }))
}

fn work(by: TestClient, notice_id: Str, title: Str, kind: Kind, contact_id: Str, expected: Date?) {
  _ = by.send(
    Server.works.add(notice_id, WorkForm { title, kind, contact_id: Text(contact_id) }, expected)
  )
}

fn news(by: TestClient, notice_id: Str, position: Int, said: News, note: Str) {
  by.send(Server.works.log_news(Seen.of(work_card(by, notice_id, position).version), said, note))
}
