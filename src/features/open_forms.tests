// What becomes of a work's form while colleagues change the work.
import calls { Seen }
import test_tabs { css }
import server/scenarios { TestClient, becomes_true, wait }
import ../helpers/accounts { editor, officer }
import ../helpers/book { entered }
import ../helpers/calendar { march, pass_days }
import ../helpers/overlaps { press_around_change }
import ../helpers/pages { open_correction, open_each_screen, start_new_date }
import ../helpers/sending {
  add_contact, add_dredging, send_hand_over, send_news, send_request, send_withdrawal, work_card,
}
import ../main { play }
import ../notices
import ../works

with scenarios, test_tabs

test "news is stopped once if a colleague has logged some since the form was opened" {
  play(() => {
    (ann, bo) = (officer("ann"), officer("bo"))
    id = add_dredging(ann, march(10))
    tab = ann.open_tab("/notices/{id}")
    tab.click("Log news of Dredging")
    tab.type("Note", "Still going.")
    stale = Seen.of(work_card(ann, id).version)
    send_news(bo, id, :new_date(march(15)))
    expect ann.send(Server.works.log_news(stale, :no_change, "")) fails e
      and e.code == "changed_elsewhere"

    tab.click("Log it")
    expect tab.has_text(css("dialog"), "changed since") and tab.value("Note") == "Still going."
    expect tab.is_visible("It's still expected to finish on 15 Mar.")
    tab.click("Log it")
    expect tab.texts(css(".log strong"))[..2] == ["No change reported", "Now expected 15 Mar 2027"]
  })
}

test "a date that a colleague has just logged is stopped once, and then refused" {
  play(() => {
    book = entered()
    tab = book.ann.open_tab("/notices/{book.notice_id}")
    start_new_date(tab, march(20))
    send_news(book.bo, book.notice_id, :new_date(march(20)))
    wait(5s)
    tab.click("Log it")
    expect tab.has_text(css("dialog"), "changed since")
    tab.click("Log it")
    expect tab.is_visible("That's the date already expected. Choose “No change”.")

    tab.click("No change")
    tab.click("Log it")
    expect book.log()[..2] == ["No change reported", "Now expected 20 Mar 2027"]
    expect book.shown(".trail li, .check") == ["20 Mar expected", "Next check 17 Mar"]
  })
}

test "half-written news outlasts a colleague's request, and is then logged without retyping" {
  play(() => {
    (ann, bo) = (officer("ann"), officer("bo"))
    id = add_dredging(ann, march(2))
    pass_days(2)
    tab = ann.open_tab("/")
    start_new_date(tab, march(20))
    tab.type("Note", "Waiting for a part.")
    send_request(bo, id)
    expect becomes_true(5s, () => tab.count(css(".work")) == 0)

    expect tab.count(css("dialog")) == 1 and tab.is_checked("New date")
    expect tab.value("Now expected to finish") == "2027-03-20"
      and tab.value("Note") == "Waiting for a part."
    expect tab.texts(css("dialog .log li > *"))
      == ["Asked Morag by phone, on +44 1632 960 001", "Dredging", "bo, 3 Mar 2027"]
    tab.click("Log it")
    expect tab.has_text(css("dialog"), "changed since")
    tab.click("Log it")

    log = ann.send(Server.notices.file(id)).log
    expect tab.count(css("dialog")) == 0 and log.size == 4
    expect log[0].event == :heard(:new_date(march(20))) and log[0].note == "Waiting for a part."
    expect log[1].event == :asked(:phone)
  })
}

// What a colleague can do to an open work, and the last that the work's log then says.
table Meanwhile | entry: Str                                  | leaves_it_open: Bool {
  request       | "Asked Morag by phone, on +44 1632 960 001" | true
  new_date      | "Now expected 30 Mar 2027"                  | true
  handover      | "Handed over from Morag to Iain"            | true
  finish        | "Confirmed finished on 3 Mar 2027"          | false
  withdrawal    | "Confirmed finished on 3 Mar 2027"          | false
}

fn Meanwhile.happen(self, bo: TestClient, id: Str) {
  match self {
    :request => send_request(bo, id)
    :new_date => send_news(bo, id, :new_date(march(30)))
    :handover => send_hand_over(bo, id, add_contact(bo, "Iain"))
    :finish | :withdrawal => send_news(bo, id, :finished(march(3)))
  }

  if self is :withdrawal { send_withdrawal(editor("ed"), id) }
  wait(5s)
}

test "news is kept on every screen whatever a colleague does, and is logged once that's shown" {
  set_time_limit(3m)
  play(() => {
    (ann, bo, meanwhile) = (officer("ann"), officer("bo"), each(Meanwhile.all))
    id = add_dredging(ann, march(2))
    pass_days(2)
    tab = open_each_screen(ann, id)
    tab.click("Log news of Dredging")
    tab.click("Finished")
    tab.type("Finished on", "2027-03-02")
    tab.type("How do you know?", "Morag saw it sail.")

    press_around_change(tab, "Log it", "log_news", () => meanwhile.happen(bo, id))
    expect work_card(ann, id).version.entries == 2
    expect tab.texts(css("dialog .log strong")) == [meanwhile.entry]
    tab.click("Log it")
    work = work_card(ann, id)
    if meanwhile.leaves_it_open {
      expect work.finish?.date == march(2) and work.finish?.evidence == "Morag saw it sail."
      expect work.version.entries == 3 and tab.count(css("dialog")) == 0
    } else {
      expect work.version.entries == 2 and tab.count(css("dialog .form-error")) == 1
      expect tab.value("Finished on") == "2027-03-02"
        and tab.value("How do you know?") == "Morag saw it sail."
    }
  })
}

test "a work's correction is kept on every screen whatever a colleague does" {
  set_time_limit(3m)
  play(() => {
    (ann, bo, meanwhile) = (officer("ann"), officer("bo"), each(Meanwhile.all))
    id = add_dredging(ann, march(2))
    pass_days(2)
    tab = open_each_screen(ann, id)
    open_correction(tab)
    tab.type("What is it?", "Blasting")
    meanwhile.happen(bo, id)
    expect tab.value("What is it?") == "Blasting"

    // The first press is stopped to point out the new contact.
    if meanwhile is :handover { tab.click("Save") }
    tab.click("Save")
    work = work_card(ann, id)
    expect (work.details.title == "Blasting") == meanwhile.leaves_it_open
    expect (work.contact_name == "Iain") == (meanwhile is :handover)
  })
}

test "a reason for reopening a work is kept if its notice is withdrawn meanwhile" {
  play(() => {
    ann = officer("ann")
    id = add_dredging(ann, none)
    send_news(ann, id, :finished(march(1)))
    tab = ann.open_tab(each("/notices/{id}", "/contacts/{work_card(ann, id).details.contact_id}"))
    tab.click("Reopen Dredging")
    tab.type("Why?", "A pilot saw it this morning.")
    send_withdrawal(editor("ed"), id)
    wait(5s)
    tab.click("Reopen it")
    expect tab.is_visible("Notice 12 has been withdrawn, and can't be changed.")
    expect tab.value("Why?") == "A pilot saw it this morning."
  })
}

test "a change that was drawn just before the form opened stops the first press too" {
  play(() => {
    (ann, bo) = (officer("ann"), officer("bo"))
    id = add_dredging(ann, march(10))
    tab = ann.open_tab("/notices/{id}")
    Meanwhile.new_date.happen(bo, id)
    tab.click("Log news of Dredging")
    tab.click("Log it")
    expect tab.has_text(css("dialog"), "changed since")
    tab.click("Log it")
    expect tab.count(css("dialog")) == 0 and work_card(ann, id).version.entries == 3
  })
}

test "news is kept when a new day moves its work to another list" {
  play(() => {
    (ann, bo) = (officer("ann"), officer("bo"))
    id = add_dredging(ann, march(1))
    wait(14h + 50m)
    tab = ann.open_tab("/?pile=coming_up")
    send_news(bo, id, :no_change)
    wait(5s)
    tab.click("Log news of Dredging")
    tab.type("Note", "Still going.")
    wait(20m)
    expect tab.count(css(".work")) == 0 and tab.value("Note") == "Still going."
    tab.click("Log it")
    expect tab.has_text(css("dialog"), "changed since")
    tab.click("Log it")
    expect work_card(ann, id).last_word?.note == "Still going."
  })
}

test "a form closes when its screen is left, and its text is quoted on coming back" {
  play(() => {
    ann = officer("ann")
    _ = add_dredging(ann, none)
    tab = ann.open_tab("/?pile=coming_up")
    tab.click(each("12 Oban Bay", "Morag"))
    tab.click("Log news of Dredging")
    tab.type("Note", "Still going.")
    tab.back()
    expect tab.count(css("dialog")) == 0
    tab.forward()
    expect tab.count(css("dialog")) == 0 and tab.screen().contains("You had typed: “Still going.”")
  })
}
