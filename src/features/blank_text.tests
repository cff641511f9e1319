// Text that isn't empty, but has nothing in it that can be seen.
import calls { Edit, Seen }
import test_tabs { css, role }
import server/scenarios { TestClient }
import ../contacts
import ../helpers/accounts { officer, signed_in }
import ../helpers/calendar { march }
import ../helpers/samples { contact_form, notice_details }
import ../helpers/sending { add_dredging, add_work, correct_notice, send_news, work_card }
import ../main { play }
import ../notices
import ../people
import ../works { WorkForm }

with scenarios, test_tabs

test "a lone direction mark is refused as a number, as evidence and as a reason" {
  play(() => {
    (ann, mark) = (officer("ann"), "\u{200e}")
    id = add_dredging(ann, none)
    tab = ann.open_tab("/notices")
    tab.click("New notice")
    tab.type(role(:field, "Number"), mark)
    tab.type(role(:field, "Place"), "Oban")
    tab.type(role(:field, "Subject"), "Dredging.")
    tab.click("Enter notice")
    expect tab.texts(css(".field-error")) == ["This has only spaces and invisible characters."]

    seen = Seen.of(work_card(ann, id).version)
    expect ann.send(Server.works.log_news(seen, :finished(march(1)), mark)) fails e
      and e.message.contains("Say how you know")
    send_news(ann, id, :finished(march(1)))
    expect ann.send(Server.works.reopen(Seen.of(work_card(ann, id).version), mark)) fails e
      and e.message == "Say why it's being reopened."
  })
}

type Field = name | organization | phone | number | place | subject | title

// Enters something new with this text in that field, or corrects what's there to have it.
fn send_text(by: TestClient, id: Str, field: Field, text: Str, is_new: Bool) {
  work = work_card(by, id)
  morag = work.details.contact_id
  if field is :name | :organization | :phone {
    var now = contact_form("Morag")
    match field {
      :name => now.name = text
      :organization => now.organization = text
      else => now.phone = text
    }

    if is_new {
      _ = by.send(Server.contacts.add(now))
    } else {
      _ = by.send(Server.contacts.correct(morag, Edit.of(contact_form("Morag"), now)))
    }
  } else if field is :title {
    was = WorkForm { title: "Dredging", contact_id: morag }
    if is_new {
      _ = add_work(by, id, text, morag, none)
    } else {
      _ = by.send(Server.works.correct(work.id, Edit.of(was, WorkForm { ..was, title: text })))
    }
  } else {
    var now = notice_details("13")
    match field {
      :number => now.number = text
      :place => now.place = text
      else => now.subject = text
    }

    if is_new {
      _ = by.send(Server.notices.add(now))
    } else {
      correct_notice(by, id, it => it = copy now)
    }
  }
}

test "each field that can't be blank refuses invisible text, unless there's more to it" {
  play(() => {
    ann = officer("ann")
    (id, field, is_new) = (add_dredging(ann, none), each(Field.all), each(true, false))
    for text in ["\u{200e}", " \u{ad}\u{202c} "] {
      expect send_text(ann, id, field, text, is_new) fails e
        and e.kind is :invalid
        and e.field == field.name
    }

    send_text(ann, id, field, "1\u{200e}", is_new)
  })
}

test "nobody is invited under an invisible name" {
  play(() => {
    admin = signed_in("admin")
    expect admin.send(Server.people.invite("\u{200e}", "ann@example.com", :reader)) fails e
      and e.field == "name"
    expect admin.send(Server.people.list()).size == 1
  })
}
