// Handing a work from one contact to another: what the log says, and whose its dates then are.
import calls { Edit }
import test_tabs { css }
import time { Date }
import server/scenarios { TestClient, kill, start }
import ./book/work { Kind, march }
import ./contacts { add_contact, contact_form }
import ./main { play }
import ./notices { add_notice }
import ./people { officer }
import ./works { WorkForm, add_work, pass_days, send_hand_over, send_news, work_card }

with scenarios, test_tabs

// A notice with one work, and two contacts who have no other.
data Book { ann: TestClient, notice_id: Text, morag: Text, iain: Text }

// On March 1, the work is entered for Morag.
fn entered(expected: Date) -> Book {
  ann = officer("ann")
  (morag, iain) = (add_contact(ann, "Morag"), add_contact(ann, "Iain"))
  notice_id = add_notice(ann, "12")
  _ = add_work(ann, notice_id, "Dredging", morag, expected)
  Book { ann, notice_id, morag, iain }
}

// It's expected on the 5th, put back to the 16th on the 6th, and handed to Iain on the 8th.
fn handed_to_iain() -> Book {
  book = entered(march(5))
  pass_days(5)
  send_news(book.ann, book.notice_id, :new_date(march(16)))
  pass_days(2)
  book.hand_to(book.iain)
  book
}

fn Book.hand_to(self, contact_id: Str) { send_hand_over(@ann, @notice_id, contact_id) }

// What the notice's screen shows in these elements.
fn Book.shown(self, selector: Str) -> List<Text> {
  tab = @ann.open_tab("/notices/{@notice_id}")
  texts = tab.texts(css(selector))
  tab.close()
  texts
}

// ## The log

test "the log names both contacts as they were called then, even after a renaming and a restart" {
  play(() => {
    book = handed_to_iain()
    expect book.shown(".log strong")[0] == "Handed over from Morag to Iain"

    for (id, was, now) in [(book.morag, "Morag", "Mòrag Bain"), (book.iain, "Iain", "Iain Gow")] {
      _ = book.ann.send(Server.contacts.correct(id, Edit.of(contact_form(was), contact_form(now))))
    }

    kill()
    start([])
    expect book.shown(".log strong")[0] == "Handed over from Morag to Iain"
  })
}

test "whichever of a work's fields are corrected together, the log shows what each one replaced" {
  play(() => {
    book = entered(march(5))
    was = WorkForm { title: "Dredging", kind: :dredging, contact_id: book.morag }
    now = WorkForm {
      title: each("Dredging", "Blasting"),
      kind: each(Kind.dredging, :survey),
      contact_id: each(book.morag, book.iain),
    }

    _ = book.ann.send(
      Server.works.correct(work_card(book.ann, book.notice_id).id, Edit.of(was, now))
    )
    shown = book.shown(".log strong, .log .was")

    WorkForm { title, kind, contact_id } = now  // A new field won't compile until it's listed here.
    expect shown.has("Title was “Dredging”") == (title != was.title)
    expect shown.has("Kind was “dredging”") == (kind != was.kind)
    expect shown.has("Handed over from Morag to Iain") == (contact_id != was.contact_id)
  })
}
