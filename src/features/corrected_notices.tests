// A notice's correction counts as a change to each of its works.
import calls { Edit, Seen }
import test_tabs { BrowserTab, css }
import server/scenarios { TestClient, wait }
import ../helpers/accounts { editor, invited, officer, sign_in_by_form, signed_in }
import ../helpers/book { entered }
import ../helpers/calendar { march }
import ../helpers/overlaps { press_around_change, race }
import ../helpers/pages { open_correction, open_each_screen }
import ../helpers/samples { notice_details }
import ../helpers/sending {
  add_dredging, add_notice, add_work, correct_contact, correct_notice, send_news, send_withdrawal,
  work_card,
}
import ../main { play }
import ../notices
import ../people
import ../versions { Version }
import ../works

with scenarios, test_tabs

fn renumber(by: TestClient, id: Str) {
  correct_notice(by, id, it => (it.number, it.place) = ("13", "Mull"))
  wait(5s)
}

fn shows_the_renumbering(tab: BrowserTab) -> Bool {
  tab.texts(css("dialog .log li > *"))
      == ["Notice corrected", "Number was “12”", "Place was “Oban Bay”", "ed, 1 Mar 2027"]
    and tab.texts(css("dialog .under-notice")) == ["Under notice 13 Mull"]
}

test "a finish is stopped once if its notice is renumbered under the form, which shows that" {
  set_time_limit(3m)
  play(() => {
    (ann, ed) = (officer("ann"), editor("ed"))
    id = add_dredging(ann, none)
    tab = open_each_screen(ann, id, pile: :coming_up)
    tab.click("Log news of Dredging")
    tab.click("Finished")
    tab.type("How do you know?", "Morag saw it sail.")

    press_around_change(tab, "Log it", "log_news", () => renumber(ed, id))
    expect work_card(ann, id).finish is none
    expect shows_the_renumbering(tab) and tab.value("How do you know?") == "Morag saw it sail."

    tab.click("Log it")
    expect work_card(ann, id).finish?.evidence == "Morag saw it sail."
    send_withdrawal(ed, id)
  })
}

test "each of two corrections stops a finish once, and the form shows both, newest first" {
  play(() => {
    (book, ed) = (entered(), editor("ed"))
    tab = book.ann.open_tab("/notices/{book.notice_id}")
    tab.click("Log news of Dredging")
    tab.click("Finished")
    tab.type("How do you know?", "Morag saw it sail.")
    for (number, place) in [("12", "Mull"), ("13", "Mull")] {
      correct_notice(ed, book.notice_id, it => (it.number, it.place) = (number, place))
      wait(5s)
      tab.click("Log it")
      expect tab.has_text(css("dialog"), "changed since") and book.dredging().finish is none
    }

    expect tab.texts(css("dialog .under-notice, dialog .was"))
      == ["Under notice 13 Mull", "Number was “12”", "Place was “Oban Bay”"]
    tab.click("Log it")
    expect book.dredging().finish?.evidence == "Morag saw it sail."
    send_withdrawal(ed, book.notice_id)
  })
}

test "news isn't stopped by other works or notices, but is by a correction of just the charts" {
  play(() => {
    (ann, bo) = (officer("ann"), officer("bo"))
    (id, other_id) = (add_dredging(ann, none), add_notice(ann, "14"))
    _ = add_work(ann, id, "Buoy", work_card(ann, id).details.contact_id, none)
    tab = open_each_screen(ann, id, pile: :coming_up)
    tab.click("Log news of Dredging")
    send_news(bo, id, :new_date(march(20)), position: 1)
    correct_notice(bo, other_id, it => it.place = "Mull")
    wait(5s)
    expect tab.count(css(".meanwhile")) == 0
    tab.click("Log it")
    expect tab.count(css("dialog")) == 0 and work_card(ann, id).next_check == march(17)

    tab.click("Log news of Dredging")
    correct_notice(bo, id, it => it.charts = "1790")
    wait(5s)
    tab.click("Log it")
    expect tab.has_text(css("dialog"), "changed since")
    expect tab.texts(css("dialog .was")) == ["Charts was blank"]
    expect work_card(ann, id).next_check == march(17)
    tab.click("Log it")
    expect tab.count(css("dialog")) == 0 and work_card(ann, id).next_check == march(17)

    // That correction has been dealt with.
    tab.click("Log news of Dredging")
    expect tab.count(css(".meanwhile")) == 0
    tab.click("Log it")
    expect tab.count(css("dialog")) == 0
  })
}

test "a reopening is stopped once by its notice's correction, and keeps its reason" {
  play(() => {
    ann = officer("ann")
    id = add_dredging(ann, none)
    send_news(ann, id, :finished(march(1)))
    tab = ann.open_tab("/notices/{id}")
    tab.click("Reopen Dredging")
    tab.type("Why?", "It's back.")
    renumber(editor("ed"), id)
    tab.click("Reopen it")
    expect work_card(ann, id).finish is not none and shows_the_renumbering(tab)
    tab.click("Reopen it")
    expect work_card(ann, id).finish is none and work_card(ann, id).last_word?.note == "It's back."
  })
}

test "a strike is stopped once by its notice's correction" {
  play(() => {
    ann = officer("ann")
    id = add_dredging(ann, march(10))
    tab = ann.open_tab("/notices/{id}")
    for dates_left in [1, 0] {
      tab.click("More about Dredging")
      tab.click("Strike out the last date…")
      if dates_left == 1 { renumber(editor("ed"), id) }
      tab.click("Strike it out")
      expect work_card(ann, id).dates.size == dates_left
    }
  })
}

test "a work's correction shows its notice's, and isn't stopped by it" {
  play(() => {
    ann = officer("ann")
    id = add_dredging(ann, none)
    tab = ann.open_tab("/notices/{id}")
    open_correction(tab)
    tab.type("What is it?", "Blasting")
    renumber(editor("ed"), id)
    expect shows_the_renumbering(tab)
    tab.click("Save")
    expect work_card(ann, id).details.title == "Blasting"
  })
}

test "an officer's own correction of the notice doesn't stop the news that they then log" {
  play(() => {
    ann = officer("ann")
    tab = ann.open_tab("/notices/{add_dredging(ann, none)}")
    tab.click("Correct notice")
    tab.type("Place", "Mull")
    tab.click("Save")
    tab.click("Log news of Dredging")
    tab.click("Log it")
    expect tab.texts(css(".log strong"))[..2] == ["No change reported", "Notice corrected"]
  })
}

fn end_sessions(user_id: Str) {
  admin = signed_in("admin")
  for is_disabled in [true, false] { admin.send(Server.people.set_disabled(user_id, is_disabled)) }
  wait(5s)
}

test "a correction that reaches the page as an officer signs in again stops their finish too" {
  play(() => {
    ann = officer("ann")
    (id, ed) = (add_dredging(ann, none), editor("ed"))
    (bo, bo_id) = invited("bo", :officer)
    tab = bo.open_tab("/notices/{id}")
    tab.click("Log news of Dredging")
    tab.click("Finished")
    tab.type("How do you know?", "Morag saw it sail.")
    end_sessions(bo_id)
    renumber(ed, id)
    sign_in_by_form(tab, "bo", "a-password")
    tab.click("Log it")
    expect work_card(ann, id).finish is none and shows_the_renumbering(tab)
    tab.click("Log it")
    expect work_card(ann, id).finish?.evidence == "Morag saw it sail."
  })
}

test "and so it does a strike or a withdrawal whose question is open" {
  play(() => {
    ((bo, bo_id), ed) = (invited("bo", :editor), editor("ed"))
    (id, is_strike) = (add_dredging(bo, march(10)), each(true, false))
    if not is_strike { send_news(officer("ann"), id, :finished(march(1))) }
    tab = bo.open_tab("/notices/{id}")
    tab.click(if is_strike { "More about Dredging" } else { "Withdraw 12" })
    if is_strike { tab.click("Strike out the last date…") }
    end_sessions(bo_id)
    renumber(ed, id)
    sign_in_by_form(tab, "bo", "a-password")
    tab.click(if is_strike { "Strike it out" } else { "Withdraw it" })
    expect ed.send(Server.notices.file(id)).log[0].event is :notice_corrected(_)
  })
}

test "a form can show all of many corrections" {
  play(() => {
    (ann, bo) = (officer("ann"), officer("bo"))
    id = add_dredging(ann, none)
    tab = ann.open_tab("/?pile=coming_up")
    tab.click("Log news of Dredging")
    for _ in 0..13 { correct_notice(bo, id, it => it.wording += ".") }
    wait(5s)
    tab.click("Log it")
    tab.click("Show all 13 entries")
    expect tab.count(css("dialog .log li")) == 13
  })
}

// ## Any changes, under any decision

type NoticeField = number | issue_date | place | subject | charts | wording

// What can happen after a screen has shown Dredging. `correct_and_undo` corrects its notice twice.
type Change =
  | correct(NoticeField)
  | correct_and_undo
  | save_notice_unchanged
  | correct_other_notice
  | news_of_other_work
  | add_other_work
  | rename_contact

type Changes = List<Change> where it.size <= 4
type Decision = news | finish | strike | reopening

fn Change.happen(self, bo: TestClient, id: Str, other_id: Str) {
  morag = work_card(bo, id).details.contact_id
  match self {
    :correct(field) => correct_notice(bo, id, it => match field {
      :number => it.number += "a"
      :issue_date => it.issued_on = march(it.issued_on.day + 1)
      :place => it.place += "a"
      :subject => it.subject += "a"
      :charts => it.charts += "a"
      :wording => it.wording += "a"
    })
    :correct_and_undo => {
      was = copy bo.send(Server.notices.file(id)).notice.details
      correct_notice(bo, id, it => it.place = "Mull")
      correct_notice(bo, id, it => it = was)
    }
    :save_notice_unchanged => correct_notice(bo, id, _ => {})
    :correct_other_notice => correct_notice(bo, other_id, it => it.wording += "a")
    :news_of_other_work => send_news(bo, id, :no_change, position: 1)
    :add_other_work => _ = add_work(bo, id, "Light", morag, none)
    :rename_contact => correct_contact(bo, morag, it => it.name += "a")
  }
}

fn Decision.send(self, ann: TestClient, seen: Seen<Version>) {
  match self {
    :news => ann.send(Server.works.log_news(seen, :no_change, ""))
    :finish => ann.send(Server.works.log_news(seen, :finished(march(1)), "It has sailed."))
    :strike => ann.send(Server.works.strike_date(seen))
    :reopening => ann.send(Server.works.reopen(seen, "It's back."))
  }
}

test "a decision is stopped if its own notice has been corrected, and by none of the rest" (
  changes: Changes,
  decision: Decision,
) {
  set_time_limit(3m)
  play(() => {
    (ann, bo) = (officer("ann"), officer("bo"))
    (id, other_id) = (add_dredging(ann, march(10)), add_notice(ann, "14"))
    _ = add_work(ann, id, "Buoy", work_card(ann, id).details.contact_id, none)
    if decision is :reopening { send_news(ann, id, :finished(march(1))) }
    seen = Seen.of(work_card(ann, id).version)
    for change in changes { change.happen(bo, id, other_id) }

    if changes.any(it => it is :correct(_) | :correct_and_undo) {
      expect decision.send(ann, seen) fails e and e.code == "changed_elsewhere"
      decision.send(ann, Seen.of(work_card(ann, id).version))
    } else {
      decision.send(ann, seen)
    }
  })
}

test "a finish that races with its notice's correction is either logged first or refused" {
  play(() => {
    (ann, ed) = (officer("ann"), editor("ed"))
    id = add_dredging(ann, none)
    finish =
      Server.works.log_news(Seen.of(work_card(ann, id).version), :finished(march(1)), "Gone.")
    correction = Server.notices.correct(id, Edit.of(notice_details("12"), notice_details("13")))
    _ = race(ann, finish, ed, correction)
    expect ann.send(Server.notices.file(id)).log[0].event is :notice_corrected(_)
    expect send_withdrawal(ed, id) fails e and e.kind is :forbidden
  })
}
