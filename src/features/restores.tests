// What becomes of an open form when the book is restored from a backup.
import calls { Seen }
import test_tabs { BrowserTab, css }
import server/scenarios { TestClient, kill, main_host, start, wait }
import ../helpers/accounts { editor, officer, sign_in_by_form, signed_in }
import ../helpers/calendar { march }
import ../helpers/pages { open_correction, open_each_screen }
import ../helpers/sending {
  add_contact, add_dredging, add_notice, add_work, correct_contact, correct_notice, send_news,
  send_request, work_card,
}
import ../main { play }
import ../notices
import ../withdrawals
import ../works

with scenarios, test_tabs

// A copy of the stopped server's files.
data Backup { files: Map<Text, List<u8>> }

fn back_up() -> Backup {
  kill()
  files = main_host().edit_disk(disk => copy disk.files)
  start([])
  Backup { files }
}

fn Backup.restore(self) {
  kill()
  for path, contents in @files { main_host().write_file(path, contents) }
  start([])
  wait(30s)
}

test "news outlasts a restore, shows the work as it now is, and is stopped once" {
  play(() => {
    ann = officer("ann")
    id = add_dredging(ann, none)
    backup = back_up()
    send_request(ann, id)
    tab = open_each_screen(ann, id, pile: :awaiting_reply)
    tab.click("Log news of Dredging")
    tab.type("Note", "Still there.")
    expect tab.texts(css("dialog .unanswered")) == ["1 unanswered request since 1 Mar"]

    is_heard = each(true, false)
    if not is_heard { tab.set_network(:offline) }
    backup.restore()
    tab.set_network(:ok)
    if is_heard { expect tab.count(css("dialog .unanswered")) == 0 }
    tab.click("Log it")
    expect tab.has_text(css("dialog"), "changed since") and tab.value("Note") == "Still there."
    expect tab.count(css("dialog .unanswered")) == 0

    tab.click("Log it")
    log = ann.send(Server.notices.file(id)).log
    expect log.map(line => line.event) == [:heard(:no_change), :work_added(none), :notice_entered]
    expect log[0].note == "Still there."
  })
}

test "news outlasts a restore that ends her session, and is still stopped once" {
  play(() => {
    id = add_dredging(officer("ann"), none)
    backup = back_up()
    ann = signed_in("ann")
    send_request(ann, id)
    tab = open_each_screen(ann, id, pile: :awaiting_reply)
    tab.click("Log news of Dredging")
    tab.type("Note", "Still there.")

    backup.restore()
    sign_in_by_form(tab, "ann", "a-password")
    expect tab.count(css("dialog .unanswered")) == 0
    tab.click("Log it")
    expect tab.has_text(css("dialog"), "changed since")
    tab.click("Log it")
    expect work_card(signed_in("ann"), id).last_word?.note == "Still there."
  })
}

test "a new work keeps its title if the restored book lacks its notice" {
  play(() => {
    ann = officer("ann")
    _ = add_contact(ann, "Morag")
    backup = back_up()
    tab = ann.open_tab("/notices/{add_notice(ann, "12")}")
    tab.click("Add a work")
    tab.type("What is it?", "Survey")
    backup.restore()
    tab.click("Add work")
    expect tab.texts(css("dialog .form-error")) == ["There's no such notice in the book."]
    expect tab.value("What is it?") == "Survey"
  })
}

test "a request is stopped again, and shows its number, if a restore takes back a correction" {
  play(() => {
    ann = officer("ann")
    morag = work_card(ann, add_dredging(ann, none)).details.contact_id
    backup = back_up()
    tab = ann.open_tab("/contacts/{morag}")
    tab.click("Ask for news")
    correct_contact(officer("bo"), morag, it => it.phone = "01632 960009")
    tab.click("Log that I asked")
    backup.restore()
    tab.click("Log that I asked")
    expect tab.texts(css("dialog .meanwhile")) == ["Morag's phone number is now +44 1632 960 001"]
    tab.click("Log that I asked")
    expect tab.count(css("dialog")) == 0
  })
}

// What had been entered by the time of the backup.
type Entered = nothing | contact | notice | contact_and_notice

const gone = "This work is no longer in the book."

test "news keeps its text, and says so, if the restored book lacks its work" {
  set_time_limit(3m)
  play(() => {
    (ann, entered) = (officer("ann"), each(Entered.all))
    early_contact = if entered is :contact | :contact_and_notice {
      some(add_contact(ann, "Morag"))
    } else {
      none
    }

    early_notice = if entered is :notice | :contact_and_notice {
      some(add_notice(ann, "12"))
    } else {
      none
    }

    backup = back_up()
    id = early_notice else add_notice(ann, "12")
    _ = add_work(ann, id, "Dredging", early_contact else add_contact(ann, "Morag"), none)
    tab = open_each_screen(ann, id, pile: :coming_up)
    tab.click("Log news of Dredging")
    tab.type("Note", "Still there.")

    backup.restore()
    expect tab.is_visible(gone) and tab.value("Note") == "Still there."
    for _ in 0..2 { tab.click("Log it") }
    expect tab.is_visible("There's no such work in the book.")
      and tab.value("Note") == "Still there."
    tab.click("Cancel")
    expect tab.count(css("dialog")) == 0
  })
}

// ## Any history, under any form

// Each of these adds one entry that the form would show.
type Act = request | no_change | correct_notice
type Acts = List<Act> where it.size <= 3

fn Act.happen(self, bo: TestClient, id: Str) {
  // Only its notice can change under a finished work.
  if self is :correct_notice or work_card(bo, id).finish is not none {
    correct_notice(bo, id, it => it.place += "a")
  } else if self is :request {
    send_request(bo, id)
  } else {
    send_news(bo, id, :no_change)
  }
}

table Form   | field: Str    | button: Str {
  news       | "Note"        | "Log it"
  correction | "What is it?" | "Save"
  reopening  | "Why?"        | "Reopen it"
}

fn Form.open(self, tab: BrowserTab) {
  match self {
    :news => tab.click("Log news of Dredging")
    :correction => open_correction(tab)
    :reopening => tab.click("Reopen Dredging")
  }

  tab.type(@field, "Still there.")
}

test "a form shows just what the restored book has, whatever was lost and whatever is logged next" (
  lost: Acts,
  later: Acts,
) {
  set_time_limit(3m)
  play(() => {
    (ann, bo, form) = (officer("ann"), officer("bo"), each(Form.all))
    id = add_dredging(ann, none)
    if form is :reopening { send_news(bo, id, :finished(march(1))) }
    backup = back_up()
    for act in lost { act.happen(bo, id) }
    tab = ann.open_tab("/notices/{id}")
    form.open(tab)
    backup.restore()
    for act in later { act.happen(bo, id) }
    wait(5s)

    work = work_card(ann, id)
    expect tab.texts(css("dialog .under-notice")) == ["Under notice 12 {work.place}"]
    expect tab.count(css("dialog .unanswered")) == work.silence.unanswered
    expect tab.count(css("dialog .log li")) == later.size
    if form is not :correction and not (lost + later).is_empty() {
      tab.click(form.button)
      expect work_card(ann, id) == work and tab.value(form.field) == "Still there."
    }

    tab.click(form.button)
    saved = work_card(ann, id)
    expect saved.details.title == "Still there." or saved.last_word?.note == "Still there."
  })
}

test "a screen from before a restore isn't taken for a later one that has as many entries" {
  play(() => {
    (ann, ed) = (officer("ann"), editor("ed"))
    id = add_dredging(ann, none)
    backup = back_up()
    send_news(ann, id, :finished(march(1)))
    shown = copy ed.send(Server.notices.file(id)).notice
    backup.restore()
    seen = Seen.of(work_card(ann, id).version)
    ann.send(Server.works.log_news(seen, :finished(march(1)), "Only a rumor."))

    expect ed.send(Server.withdrawals.withdraw(Seen.of(shown.version))) fails e
      and e.code == "changed_elsewhere"
    expect ann.send(Server.works.reopen(Seen.of(shown.works[0].version), "It's back.")) fails e
      and e.code == "changed_elsewhere"
  })
}

test "a work's other forms, and a request's, keep their text if the restored book is empty" {
  set_time_limit(3m)
  play(() => {
    (ann, form) = (officer("ann"), each(some(Form.correction), some(Form.reopening), none))
    backup = back_up()
    id = add_dredging(ann, none)
    morag = work_card(ann, id).details.contact_id
    if form == Form.reopening { send_news(ann, id, :finished(march(1))) }
    tab = ann.open_tab(
      each("/contacts/{morag}", if form is none { "/?pile=coming_up" } else { "/notices/{id}" })
    )
    if form is some(it) {
      it.open(tab)
    } else {
      tab.click(css("button", text: "Ask for news"))
      tab.type("Note", "Still there.")
    }

    backup.restore()
    expect tab.is_visible(gone) or form is none
    for _ in 0..2 { tab.click(form?.button else "Log that I asked") }
    expect tab.is_visible("There's no such work in the book.")
    expect tab.value(form?.field else "Note") == "Still there."
  })
}
