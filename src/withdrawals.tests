import calls { Edit }
import test_tabs { BrowserTab, css }
import server/scenarios { TestClient, kill, move_clock, start, wait }
import ./book/notice { Number }
import ./book/withdrawal { Status }
import ./helpers/accounts { editor, officer, signed_in }
import ./helpers/calendar { march, pass_days }
import ./helpers/overlaps { race, race_all }
import ./helpers/samples { notice_details }
import ./helpers/sending {
  add_contact, add_dredging, add_notice, add_work, correct_notice, send_news, send_withdrawal,
  withdrawing, work_card,
}
import ./main { play }
import ./notices
import ./works

with scenarios, test_tabs

fn status_of(by: TestClient, id: Str) -> Status { by.send(Server.notices.file(id)).notice.status }

fn add_second_work(by: TestClient, id: Str) {
  _ = add_work(by, id, "Buoy", work_card(by, id).details.contact_id, none)
}

test "an editor withdraws a notice once every work is confirmed, and no sooner" {
  play(() => {
    (ann, ed) = (officer("ann"), editor("ed"))
    id = add_dredging(ann, march(10))
    add_second_work(ann, id)
    send_news(ann, id, :finished(march(1)))
    tab = ed.open_tab("/notices/{id}")
    expect tab.is_visible("In force. 1 of 2 works confirmed finished.")
      and not tab.is_visible("Withdraw 12")
    expect send_withdrawal(ed, id) fails e and e.message == "“Buoy” hasn't been confirmed finished."

    send_news(ann, id, :finished(march(1)), position: 1)
    tab.click("Withdraw 12")
    tab.click("Withdraw it")
    expect tab.is_visible("Withdrawn by ed on 1 Mar 2027.") and tab.count(css("main button")) == 0
    kill()
    start([])
    expect status_of(ed, id) is :withdrawn
  })
}

test "a date that has passed doesn't let a notice be withdrawn, and nor does having no works" {
  play(() => {
    (ann, ed) = (officer("ann"), editor("ed"))
    (id, empty) = (add_dredging(ann, march(2)), add_notice(ann, "13"))
    pass_days(5)
    expect status_of(ed, id) is :under_way and status_of(ed, empty) is :no_works
    expect send_withdrawal(ed, id) fails e and e.message.contains("hasn't been confirmed")
    expect send_withdrawal(ed, empty) fails e and e.message.contains("has no works")
  })
}

test "an editor or an admin who logged even one confirmation needs another editor" {
  play(() => {
    (ann, both) =
      (officer("ann"), if each(true, false) { editor("ed") } else { signed_in("admin") })
    id = add_dredging(ann, none)
    add_second_work(ann, id)
    send_news(ann, id, :finished(march(1)))
    send_news(both, id, :finished(march(1)), position: 1)

    reason = "You logged the confirmation of “Buoy”, so another editor has to withdraw this notice."
    tab = both.open_tab("/notices/{id}")
    expect tab.is_visible(reason) and not tab.is_visible("Withdraw 12")
    expect send_withdrawal(both, id) fails e and e.message == reason
    send_withdrawal(editor("eve"), id)
  })
}

test "an officer can't withdraw a notice, even on a colleague's confirmation" {
  play(() => {
    (ann, bo) = (officer("ann"), officer("bo"))
    id = add_dredging(ann, none)
    send_news(ann, id, :finished(march(1)))
    tab = bo.open_tab("/notices/{id}")
    expect tab.is_visible("Only an editor can withdraw a notice.")
      and not tab.is_visible("Withdraw 12")
    expect send_withdrawal(bo, id) fails e and e.message == "Only an editor can withdraw a notice."
  })
}

test "a withdrawal is refused if the evidence has changed since the editor read it" {
  play(() => {
    (ann, ed) = (officer("ann"), editor("ed"))
    id = add_dredging(ann, none)
    send_news(ann, id, :finished(march(1)))
    stale = withdrawing(ed, id)
    add_second_work(ann, id)
    expect ed.send(stale) fails e and e.message == "“Buoy” hasn't been confirmed finished."
    send_news(ann, id, :finished(march(1)), position: 1)
    expect ed.send(stale) fails e and e.code == "changed_elsewhere"
  })
}

test "a withdrawn notice takes no more changes" {
  play(() => {
    (ann, ed) = (officer("ann"), editor("ed"))
    id = add_dredging(ann, none)
    send_news(ann, id, :finished(march(1)))
    send_withdrawal(ed, id)

    reason = "Notice 12 has been withdrawn, and can't be changed."
    renumbering = Edit.of(notice_details("12"), notice_details("13"))
    reopening = Server.works.reopen(Seen.of(work_card(ann, id).version), "It's back.")
    expect ann.send(reopening) fails e and e.message == reason
    expect ann.send(Server.notices.correct(id, renumbering)) fails e and e.message == reason
    expect add_second_work(ann, id) fails e and e.message == reason
    expect send_withdrawal(ed, id) fails e and e.message == reason
  })
}

test "a withdrawn notice's number can't be used again" {
  play(() => {
    ann = officer("ann")
    id = add_dredging(ann, none)
    send_news(ann, id, :finished(march(1)))
    send_withdrawal(editor("ed"), id)
    expect add_notice(ann, "12") fails e and e.message.contains("in the book already")
  })
}

test "of two withdrawals and a reopening at the same moment, exactly one goes through" {
  play(() => {
    people = [officer("ann"), editor("ed"), editor("eve")]
    id = add_dredging(people[0], none)
    send_news(people[0], id, :finished(march(1)))
    reopening = Server.works.reopen(Seen.of(work_card(people[0], id).version), "It's back.")
    attempts = [reopening, withdrawing(people[1], id), withdrawing(people[2], id)]
    went = race_all(people, attempts)
    expect went.count(it => it) == 1
    expect status_of(people[0], id) == if went[0] { Status.under_way } else { Status.withdrawn }
  })
}

// ## Corrections

const own_correction = """
  You corrected this notice after a work was confirmed. Another editor has to withdraw it, unless a colleague reopens the works that were confirmed before then and confirms them again.
  """

test "an editor or an admin who renumbers a ready notice needs another editor, who sees it" {
  play(() => {
    (ann, bo, eve) = (officer("ann"), officer("bo"), editor("eve"))
    name = each("ed", "admin")
    ed = if name == "ed" { editor("ed") } else { signed_in("admin") }
    (ready, missing) = (add_dredging(ann, none), add_notice(ann, "13"))
    _ = add_work(ann, missing, "Buoy", add_contact(ann, "Iain"), none)
    send_news(ann, ready, :finished(march(1)))
    correct_notice(ed, missing, it => it.number = "14")
    correct_notice(ed, ready, it => it.number = "13")
    expect status_of(ed, ready) is :ready
    expect send_withdrawal(ed, ready) fails e and e.message == own_correction
    for address in ["/withdrawals", "/notices/{ready}"] {
      tab = ed.open_tab(address)
      expect tab.is_visible(own_correction) and not tab.is_visible("Withdraw 13")
    }

    correct_notice(bo, ready, it => it.subject = "Dredging.")
    expect send_withdrawal(ed, ready) fails e and e.message == own_correction

    tab = eve.open_tab("/")
    for address in ["/notices", "/notices/{ready}", "/withdrawals"] {
      tab.visit(address)
      expect tab.texts(css(".late-corrections li > *")) == [
        "Subject was “Works.”",
        "bo, 1 Mar 2027",
        "Number was “12”",
        if name == "ed" { "ed, 1 Mar 2027" } else { "Admin, 1 Mar 2027" },
      ]
    }

    // They're in the status's own cell, so hiding another column can't hide them.
    expect eve.open_tab("/notices").count(css("td:has(.badge) .late-corrections")) == 1

    tab.click("Withdraw 13")
    tab.click("Withdraw it")
    expect status_of(eve, ready) is :withdrawn
    tab.visit("/notices/{ready}")
    expect tab.count(css(".late-corrections")) == 0
  })
}

test "a correction bars its editor until each earlier confirmation has been made again" {
  play(() => {
    (ann, ed) = (officer("ann"), editor("ed"))
    id = add_dredging(ann, none)
    add_second_work(ann, id)
    send_news(ann, id, :finished(march(1)))

    // It goes by the order of the log, even if the clock is set back.
    move_clock(each(0s, -30s, -2h))
    correct_notice(ed, id, it => it.wording = "Keep clear.")
    send_news(ann, id, :finished(march(1)), position: 1)
    expect send_withdrawal(ed, id) fails e and e.message == own_correction
    tab = ed.open_tab("/notices/{id}")
    expect tab.texts(css(".late-corrections .was")) == ["Wording was blank"]

    ann.send(Server.works.reopen(Seen.of(work_card(ann, id).version), "The wording changed."))
    send_news(ann, id, :finished(march(1)))
    for address in ["/notices", "/notices/{id}", "/withdrawals"] {
      tab.visit(address)
      expect tab.count(css(".late-corrections")) == 0
    }

    send_withdrawal(ed, id)
  })
}

test "of an editor's correction and withdrawal at the same moment, exactly one goes through" {
  play(() => {
    (ann, ed) = (officer("ann"), editor("ed"))
    id = add_dredging(ann, none)
    send_news(ann, id, :finished(march(1)))
    renumbering = Server.notices.correct(id, Edit.of(notice_details("12"), notice_details("13")))
    withdrawal = withdrawing(ed, id)
    went = race(ed, renumbering, ed, withdrawal)
    notice = ann.send(Server.notices.file(id)).notice
    expect went.count(it => it) == 1
    expect (notice.status is :withdrawn) == (notice.details.number == "12")
  })
}

// ## The desk

test "the desk has just the notices that are ready, with their evidence" {
  play(() => {
    (ann, ed) = (officer("ann"), editor("ed"))
    tab = ed.open_tab("/withdrawals")
    expect tab.has_text(css("main"), "Nothing is ready.")

    morag = add_contact(ann, "Morag")
    ids = ["1", "2", "3", "4"].map(number => add_notice(ann, number))
    for id in ids[..3] { _ = add_work(ann, id, "Dredging", morag, march(1)) }
    send_news(ann, ids[0], :finished(march(1)))
    send_news(ed, ids[1], :finished(march(1)))
    pass_days(2)
    tab.reload()
    expect tab.texts(css(".ready-notice h2")) == ["1 Oban Bay", "2 Oban Bay"]
    expect tab.texts(css("blockquote small"))
      == ["Confirmed by ann, 1 Mar", "Confirmed by ed, 1 Mar"]
    expect tab.texts(css("nav .count")) == ["1", "2"]
    expect not tab.is_visible("Withdraw 2")

    tab.click("Withdraw 1")
    tab.click("Withdraw it")
    expect tab.texts(css(".ready-notice h2")) == ["2 Oban Bay"]
      and tab.is_visible("1 is withdrawn.")
    tab.click("Copy for the bulletin")
    expect tab.copied() == "1 Oban Bay: withdrawn 3 Mar 2027"
  })
}

test "a withdrawal stays on the desk for seven days, unless other days are chosen" {
  play(() => {
    (ann, ed) = (officer("ann"), editor("ed"))
    id = add_dredging(ann, none)
    send_news(ann, id, :finished(march(1)))
    send_withdrawal(ed, id)
    pass_days(6)
    later = add_notice(ann, "13")
    _ = add_work(ann, later, "Buoy", add_contact(ann, "Iain"), none)
    send_news(ann, later, :finished(march(7)))
    send_withdrawal(ed, later)
    tab = ed.open_tab("/withdrawals")
    expect listed(tab) == ["13 Oban Bay", "12 Oban Bay"]
    pass_days(1)
    wait(5m)
    expect listed(tab) == ["13 Oban Bay"] and tab.value("Last day") == "2027-03-08"
  })
}

test "a work that's reopened while the editor is being asked stops the withdrawal" {
  play(() => {
    ann = officer("ann")
    id = add_dredging(ann, none)
    send_news(ann, id, :finished(march(1)))
    tab = editor("ed").open_tab("/withdrawals")
    tab.click("Withdraw 12")
    ann.send(Server.works.reopen(Seen.of(work_card(ann, id).version), "It's back."))
    tab.click("Withdraw it")
    expect tab.has_text(css("body"), "“Dredging” hasn't been confirmed finished.")
    expect status_of(ann, id) is :under_way
  })
}

// ## The bulletin

fn add_ready_notice(by: TestClient, number: Number) -> Text {
  id = add_notice(by, number)
  _ = add_work(by, id, "Buoy", add_contact(by, "Iain"), none)
  send_news(by, id, :finished(march(1)))
  id
}

fn choose_days(tab: BrowserTab, first: Int, last: Int) {
  tab.type("First day", "{march(first)}")
  tab.type("Last day", "{march(last)}")
}

fn listed(tab: BrowserTab) -> List<Text> { tab.texts(css("aside li a")) }

fn copied_lines(tab: BrowserTab) -> List<Text> {
  tab.click("Copy for the bulletin")
  (tab.copied() else "").lines().map(line => Text(line))
}

test "an editor chooses the bulletin's first and last day" {
  play(() => {
    (ann, ed) = (officer("ann"), editor("ed"))
    ids = ["1", "2", "3", "4"].map(number => add_ready_notice(ann, number))
    wait(6h)
    for (id, days) in [(ids[0], 0), (ids[1], 6), (ids[2], 1)] {
      pass_days(days)
      send_withdrawal(ed, id)
    }

    tab = ed.open_tab("/withdrawals")
    expect listed(tab) == ["3 Oban Bay", "2 Oban Bay"]
    expect tab.value("First day") == "2027-03-02" and tab.value("Last day") == "2027-03-08"
    choose_days(tab, 1, 7)
    expect tab.is_visible("Withdrawn from 1 Mar to 7 Mar")
    expect listed(tab) == ["2 Oban Bay", "1 Oban Bay"]
    expect copied_lines(tab)
      == ["2 Oban Bay: withdrawn 7 Mar 2027", "1 Oban Bay: withdrawn 1 Mar 2027"]
    choose_days(tab, 8, 8)
    expect listed(tab) == ["3 Oban Bay"]
      and copied_lines(tab) == ["3 Oban Bay: withdrawn 8 Mar 2027"]

    choose_days(tab, 8, 7)
    expect tab.is_visible("The first day can't be after the last.")
    expect listed(tab).is_empty() and not tab.is_visible("Copy for the bulletin")
    expect tab.texts(css(".ready-notice h2")) == ["4 Oban Bay"] and tab.is_visible("Withdraw 4")
  })
}

// Each is a day from March 1 on: how many notices it withdraws, and whether a bulletin ends with
// it.
type Few = Int where 0 <= it <= 2
type Diary = List<(Few, Bool)> where it.size <= 10

test "every withdrawal is in exactly one of any run of bulletins" (diary: Diary) {
  set_time_limit(3m)
  play(() => {
    (ann, ed) = (officer("ann"), editor("ed"))
    var withdrawn = List<Text>(), published = List<Text>(), first = 1
    for i, (count, _) in diary {
      for n in 0..count {
        send_withdrawal(ed, add_ready_notice(ann, "{i}/{n}"))
        withdrawn.push("{i}/{n} Oban Bay: withdrawn {i + 1} Mar 2027")
      }

      pass_days(1)
    }

    tab = ed.open_tab("/withdrawals")
    for i, (_, ends_bulletin) in diary {
      if not ends_bulletin and i < diary.size - 1 { continue }
      choose_days(tab, first, i + 1)
      if not listed(tab).is_empty() { published += copied_lines(tab) }
      first = i + 2
    }

    expect published.sorted() == withdrawn.sorted()
  })
}
