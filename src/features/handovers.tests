// Handing a work from one contact to another: what the log says, and whose its dates then are.
import calls { Edit, Seen }
import test_tabs { css }
import time { Date }
import server/scenarios { kill, start }
import ../book/work { Kind }
import ../chasing
import ../contacts
import ../helpers/accounts { editor, officer }
import ../helpers/book { Book, entered }
import ../helpers/calendar { march, pass_days }
import ../helpers/overlaps { race, race_all }
import ../helpers/pages { open_correction, pick, shown }
import ../helpers/sending {
  add_contact, add_dredging, add_work, correct_contact, request, send_hand_over, send_news,
  send_withdrawal, work_card,
}
import ../main { play }
import ../notices
import ../works { WorkForm }

with scenarios, test_tabs

// It's expected on the 5th, put back to the 16th on the 6th, and handed to Iain on the 8th.
fn handed_to_iain() -> Book {
  book = entered(march(5))
  pass_days(5)
  send_news(book.ann, book.notice_id, :new_date(march(16)))
  pass_days(2)
  book.hand_to(book.iain)
  book
}

fn Book.hand_to(self, contact_id: Str) { send_hand_over(@ann, @notice_id, contact_id) }

fn Book.strike_date(self) {
  @ann.send(Server.works.strike_date(Seen.of(@dredging().version)))
}

// What the contact's screen says of their interval, and then of their all-time record.
fn Book.record(self, contact_id: Str) -> Text {
  figures = shown(@ann, "/contacts/{contact_id}", "aside .pace small, .stats dd")
  "{figures[0]}. {figures[1]} kept, {figures[2]} missed"
}

const clean = "Every 16 days. 0 kept, 0 missed"
const one_kept = "Every 16 days. 1 kept, 0 missed"
const one_missed = "Every 8 days, after 1 missed date. 0 kept, 1 missed"
const two_missed = "Every 4 days, after 2 missed dates. 0 kept, 2 missed"

// ## The log

test "the log names both contacts as they were called then, even after a renaming and a restart" {
  play(() => {
    book = handed_to_iain()
    expect book.log()[0] == "Handed over from Morag to Iain"

    for (id, name) in [(book.morag, "Mòrag Bain"), (book.iain, "Iain Gow")] {
      correct_contact(book.ann, id, it => it.name = name)
    }

    kill()
    start([])
    expect book.log()[0] == "Handed over from Morag to Iain"
    expect book.record(book.morag) == one_missed
  })
}

test "whichever of a work's fields are corrected together, the log shows what each one replaced" {
  play(() => {
    book = entered(march(5))
    was = WorkForm { title: "Dredging", kind: :dredging, contact_id: book.morag }
    now = WorkForm {
      title: each("Dredging", "Blasting"),
      kind: each(Kind.dredging, :survey),
      contact_id: each(book.morag, book.iain),
      second_id: each(none, some(book.priya)),
    }

    _ = book.ann.send(Server.works.correct(book.dredging().id, Edit.of(was, now)))
    lines = book.shown(".log strong, .log .was")

    // A new field won't compile until it's listed here.
    WorkForm { title, kind, contact_id, second_id } = now
    expect lines.has("Title was “Dredging”") == (title != was.title)
    expect lines.has("Kind was “dredging”") == (kind != was.kind)
    expect lines.has("Handed over from Morag to Iain") == (contact_id != was.contact_id)
    expect lines.has("Priya named as second contact") == (second_id != was.second_id)
  })
}

// ## Whose dates they are

test "a work that's handed over leaves its missed dates behind" {
  play(() => {
    ann = officer("ann")
    id = add_dredging(ann, march(10))
    _ = add_work(ann, id, "Piling", work_card(ann, id).details.contact_id, none)
    _ = add_contact(ann, "Iain")
    send_news(ann, id, :new_date(march(20)))
    tab = ann.open_tab("/notices/{id}")
    expect tab.texts(css(".pace .current")) == ["8", "8"]
    open_correction(tab)
    expect tab.has_text(css("dialog"), "passed or been replaced stay with the outgoing contact")
    pick(tab, "Who answers for it?", "Iain")
    tab.type("What is it?", "Capital dredging")
    tab.click("Save")
    expect tab.texts(css(".pace .current")) == ["16", "8"]
      and tab.is_visible("Handed over from Morag to Iain")
    expect tab.texts(css(".log .was")) == ["Title was “Dredging”"]
    expect tab.texts(css(".check")) == ["Check due", "Next check 9 Mar"]
  })
}

test "dates that were put back stay with the contact who gave them" {
  play(() => {
    book = entered(march(5))
    for day in [10, 20] { send_news(book.ann, book.notice_id, :new_date(march(day))) }
    book.hand_to(book.iain)
    expect book.record(book.morag) == two_missed and book.record(book.iain) == clean
  })
}

test "a work that's handed over is due under its new contact alone, with all of its dates" {
  play(() => {
    book = handed_to_iain()
    expect book.record(book.morag) == one_missed and book.record(book.iain) == clean
    expect book.shown(".trail li") == ["5 Mar missed (Morag's date)", "16 Mar expected"]
    expect book.shown(".pace small, .check") == ["Every 16 days", "Check due"]

    round = book.ann.send(Server.chasing.round(:due, 10))
    expect round.calls.map(call => (call.contact.id, call.works.size)) == [(book.iain, 1)]
    expect [book.morag, book.iain].map(id => book.ann.send(Server.contacts.file(id)).works.size)
      == [0, 1]
    expect book.ann.send(Server.contacts.list()).map(row => (row.open_works, row.pace.missed))
      == [(0, 1), (1, 0), (0, 0)]
  })
}

test "the date that went with the work is the new contact's to miss" {
  play(() => {
    book = handed_to_iain()
    send_news(book.ann, book.notice_id, :no_change)
    expect book.shown(".check") == ["Next check 17 Mar"]
    pass_days(9)
    expect book.record(book.morag) == one_missed and book.record(book.iain) == one_missed
  })
}

test "a finish that's heard of after a handover can still keep the old contact's date" {
  play(() => {
    book = handed_to_iain()
    pass_days(2)
    send_news(book.ann, book.notice_id, :finished(march(4)))
    expect book.record(book.morag) == one_kept and book.record(book.iain) == one_kept
  })
}

test "the old contact's missed date sets their pace until the notice is withdrawn" {
  play(() => {
    book = handed_to_iain()
    pass_days(2)
    send_news(book.ann, book.notice_id, :finished(march(9)))
    expect book.record(book.morag) == one_missed

    send_withdrawal(editor("ed"), book.notice_id)
    expect book.record(book.morag) == "Every 16 days. 0 kept, 1 missed"
    expect book.record(book.iain) == one_kept
  })
}

test "handing a work back moves only the date that's still to come" {
  play(() => {
    book = handed_to_iain()
    pass_days(1)
    send_news(book.ann, book.notice_id, :new_date(march(25)))
    pass_days(1)
    book.hand_to(book.morag)
    expect book.record(book.morag) == one_missed and book.record(book.iain) == one_missed
    expect book.log()[..3] == [
      "Handed over from Iain to Morag",
      "Now expected 25 Mar 2027",
      "Handed over from Morag to Iain",
    ]

    pass_days(16)
    expect book.record(book.morag) == two_missed and book.record(book.iain) == one_missed
  })
}

test "a date goes with the work on its own day" {
  play(() => {
    book = entered(march(8))
    pass_days(7)
    book.hand_to(book.iain)
    pass_days(1)
    expect book.record(book.morag) == clean and book.record(book.iain) == one_missed
  })
}

test "a date stays behind from the day after it" {
  play(() => {
    book = entered(march(8))
    pass_days(8)
    book.hand_to(book.iain)
    expect book.record(book.morag) == one_missed and book.record(book.iain) == clean
  })
}

test "a date that has stayed with someone is still theirs when a strike makes it the latest again" {
  play(() => {
    book = entered(march(5))
    send_news(book.ann, book.notice_id, :new_date(march(16)))
    book.hand_to(book.iain)
    book.strike_date()
    book.hand_to(book.morag)
    book.hand_to(book.iain)
    expect book.record(book.morag) == clean
    pass_days(5)
    expect book.record(book.morag) == one_missed and book.record(book.iain) == clean
  })
}

test "a mistaken date can be struck out after it has stayed behind, and the next is the new contact's" {
  play(() => {
    book = entered(Date.of(2026, 3, 5) else panic("that's a date"))
    book.hand_to(book.iain)
    expect book.record(book.morag) == one_missed
    book.strike_date()
    send_news(book.ann, book.notice_id, :new_date(march(5)))
    pass_days(5)
    expect book.record(book.morag) == clean and book.record(book.iain) == one_missed
  })
}

test "of two handovers at the same moment, one goes through, and the log says which" {
  play(() => {
    book = entered(march(5))
    send_news(book.ann, book.notice_id, :new_date(march(16)))
    (officers, names) = ([book.ann, book.bo], ["Iain", "Priya"])
    takers = [book.iain, book.priya]
    id = book.dredging().id
    was = WorkForm { title: "Dredging", contact_id: book.morag }
    attempts = takers.map(taker => Server.works.correct(id, Edit.of(was, WorkForm {
      ..was,
      contact_id: taker,
    })))

    went = race_all(officers, attempts)
    expect went.count(it => it) == 1

    winner = if went[0] { 0 } else { 1 }
    file = book.ann.send(Server.notices.file(book.notice_id))
    expect file.log.size == 4 and file.log[0].event == :changed_hands("Morag", names[winner])
    expect file.notice.works[0].details.contact_id == takers[winner]
    expect book.ann.send(Server.contacts.list()).map(row => row.pace.missed) == [1, 0, 0]
  })
}

test "a request and a handover at the same moment leave the work due, whichever comes first" {
  play(() => {
    book = entered(march(5))
    id = book.dredging().id
    was = WorkForm { title: "Dredging", contact_id: book.morag }
    handover = Server.works.correct(id, Edit.of(was, WorkForm { ..was, contact_id: book.iain }))
    asking = request(book.ann, book.morag, [id], :phone)
    _ = race(book.ann, asking, book.bo, handover)
    expect book.ann.send(Server.chasing.round(:due, 10)).calls.map(it => it.contact.name)
      == ["Iain"]
  })
}
