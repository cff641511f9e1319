import test_tabs { BrowserTab, css, role }
import server/scenarios { wait }
import ./helpers/accounts { editor, officer, reader }
import ./helpers/calendar { march, pass_days }
import ./helpers/pages { start_new_date }
import ./helpers/sending {
  add_contact, add_dredging, add_notice, add_work, correct_notice, correct_work, send_news,
  send_withdrawal, work_card,
}
import ./main { play }
import ./notices

with scenarios, test_tabs

fn log_new_date(tab: BrowserTab, date: Date) {
  start_new_date(tab, date)
  tab.click("Log it")
}

test "an officer adds a work for a contact in the book, and another for a new one" {
  play(() => {
    ann = officer("ann")
    _ = add_contact(ann, "Morag")
    tab = ann.open_tab("/notices/{add_notice(ann, "12")}")
    tab.click("Add a work")
    tab.type("What is it?", "Dredging")
    tab.type("Expected to finish (blank if until further notice)", "2027-03-10")
    tab.click("Add work")
    expect tab.is_visible("Choose the contact who answers for this work.")
    tab.type("Who answers for it?", "mor")
    tab.click(role(:option, "Morag, Port Ellen Harbour"))
    tab.click("Add work")

    tab.click("Add a work")
    tab.type("What is it?", "Buoy missing")
    tab.type("Kind", "Buoy or beacon")
    tab.click("New contact")
    tab.type("Name", "Iain")
    tab.type("Organization", "Lights")
    tab.type("Phone", "01632 960 002")
    tab.click("Add contact")
    expect tab.value("Who answers for it?") == "Iain, Lights"
    tab.click("Add work")

    expect tab.texts(css(".work h3")) == ["Dredging", "Buoy missing"]
    expect tab.texts(css(".trail li")) == ["10 Mar expected", "No finish date given"]
    expect tab.texts(css(".check")) == ["Next check 11 Mar", "Next check 17 Mar"]
    tab.hover(css(".card:last-of-type .symbol"))
    wait(1s)
    expect tab.texts(role(:tooltip)) == ["Buoy or beacon"]
  })
}

test "someone with only a keyboard can find out what a work's symbol means" {
  play(() => {
    tab = reader("rae").open_tab("/notices/{add_dredging(officer("ann"), none)}")
    var tips = List<Text>()
    for _ in 0..12 {
      tab.press("tab")
      wait(1s)
      tips += tab.texts(role(:tooltip))
    }

    expect tips.has("Sign out") and tips.has("Dredging")
  })
}

test "a date that passes halves the interval on all of that contact's works, and on nobody else's" {
  play(() => {
    ann = officer("ann")
    (morag, iain) = (add_contact(ann, "Morag"), add_contact(ann, "Iain"))
    (oban, mull) = (add_notice(ann, "12"), add_notice(ann, "13"))
    _ = add_work(ann, oban, "Dredging", morag, march(3))
    _ = add_work(ann, mull, "Piling", morag, none)
    _ = add_work(ann, mull, "Buoy", iain, none)
    pass_days(2)
    tab = ann.open_tab("/notices/{mull}")
    expect tab.texts(css(".check")) == ["Next check 17 Mar", "Next check 17 Mar"]

    pass_days(1)
    tab.reload()
    expect tab.texts(css(".check")) == ["Next check 9 Mar", "Next check 17 Mar"]
    expect tab.texts(css(".pace .current")) == ["8", "16"]
    expect tab.texts(css(".pace small")) == ["Every 8 days, after 1 missed date", "Every 16 days"]
    tab.visit("/notices/{oban}")
    expect tab.texts(css(".trail li")) == ["3 Mar missed"] and tab.is_visible("Check due")
  })
}

test "a work needs a notice and a contact that are in the book" {
  play(() => {
    ann = officer("ann")
    (morag, oban) = (add_contact(ann, "Morag"), add_notice(ann, "12"))
    expect add_work(ann, "nowhere", "Dredging", morag, none) fails e and e.kind is :not_found
    expect add_work(ann, oban, "Dredging", "nobody", none) fails e and e.message.contains("Choose")
  })
}

// ## News

test "each date that's put back halves the interval, down to one day" {
  play(() => {
    ann = officer("ann")
    tab = ann.open_tab("/notices/{add_dredging(ann, march(20))}")
    for (day, interval, check) in [
      (21, "8", "9 Mar"), (22, "4", "5 Mar"), (23, "2", "3 Mar"), (24, "1", "tomorrow"),
      (25, "1", "tomorrow"),
    ] {
      log_new_date(tab, march(day))
      expect tab.texts(css(".pace .current")) == [interval] and tab.is_visible("Next check {check}")
    }

    expect tab.is_visible("Every day, after 5 missed dates")
    expect tab.texts(css(".trail li")).join(", ")
      == "20 Mar missed, 21 Mar missed, 22 Mar missed, 23 Mar missed, 24 Mar missed, 25 Mar expected"
  })
}

test "a finish needs evidence and a day that has come, and then ends the checks" {
  play(() => {
    ann = officer("ann")
    tab = ann.open_tab("/notices/{add_dredging(ann, march(20))}")
    tab.click("Log news of Dredging")
    tab.click("Finished")
    tab.click("Log it")
    expect tab.is_visible("Say how you know that it's finished. The editor relies on this.")
    tab.type("How do you know?", "Morag saw it sail.")
    tab.type("Finished on", "2027-03-02")
    tab.click("Log it")
    expect tab.is_visible("That day hasn't come yet. Log it as a new expected date instead.")
    tab.type("Finished on", "2027-02-28")
    tab.click("Log it")

    expect tab.is_visible("Finished 28 Feb") and tab.is_visible("Confirmed by ann, 1 Mar")
    expect tab.texts(css(".trail li")) == ["20 Mar kept"] and tab.count(css(".check")) == 0
    expect tab.texts(css(".log strong"))[0] == "Confirmed finished on 28 Feb 2027"
    expect not tab.is_visible("Log news of Dredging")
  })
}

fn date(text: Str) -> Date { Date.parse(text) else panic("that's not a date") }

test "a finish long before the notice is refused, so it can't clear a contact's record" {
  play(() => {
    ann = officer("ann")
    id = add_dredging(ann, march(2))
    pass_days(4)
    before = ann.send(Server.notices.file(id))
    expect before.notice.works[0].pace.interval == 8
    refusal = "That's too long ago. The earliest day allowed is 30 January 2027."
    for day in ["0001-01-01", "2026-03-04", "2027-01-29"] {
      expect send_news(ann, id, :finished(date(day))) fails e and e.message == refusal
    }

    tab = ann.open_tab("/notices/{id}")
    tab.click("Log news of Dredging")
    tab.click("Finished")
    tab.type("How do you know?", "Morag saw it sail.")
    tab.type("Finished on", "2026-03-04")
    tab.click("Log it")
    expect tab.texts(css(".field-error")) == [refusal]
    expect ann.send(Server.notices.file(id)) == before
    tab.type("Finished on", "2027-01-30")
    tab.click("Log it")

    correct_notice(ann, id, it => it.issued_on = march(4))
    expect work_card(ann, id).finish?.date == date("2027-01-30")
    send_withdrawal(editor("ed"), id)
  })
}

test "a notice whose issue date is still to come allows a finish 30 days before today" {
  play(() => {
    ann = officer("ann")
    id = add_dredging(ann, none)
    correct_notice(ann, id, it => it.issued_on = date("9999-12-31"))
    expect send_news(ann, id, :finished(date("2027-01-29"))) fails e
      and e.message.contains("30 January 2027")
    send_news(ann, id, :finished(date("2027-01-30")))
  })
}

test "a notice from the calendar's first day allows any finish that has come" {
  play(() => {
    ann = officer("ann")
    id = add_dredging(ann, none)
    correct_notice(ann, id, it => it.issued_on = date("0000-01-01"))
    send_news(ann, id, :finished(date("0000-01-01")))
  })
}

test "a slip is logged once, whatever the network does" {
  play(() => {
    ann = officer("ann")
    id = add_dredging(ann, march(10))
    tab = ann.open_tab("/notices/{id}")
    tab.set_network(each(:lost_request(1), :lost_reply(1), :repeat(5s)), only: "log_news")
    log_new_date(tab, march(20))
    wait(45s)
    expect work_card(ann, id).dates.size == 2 and tab.count(css("dialog")) == 0
  })
}

test "a reader isn't offered a way to change a work, and the server refuses them" {
  play(() => {
    (id, rae) = (add_dredging(officer("ann"), march(10)), reader("rae"))
    tab = rae.open_tab("/notices/{id}")
    expect tab.is_visible("Dredging") and tab.count(css("main button")) == 0
    expect send_news(rae, id, :finished(march(1))) fails e and e.kind is :forbidden
    expect add_work(rae, id, "Piling", work_card(rae, id).details.contact_id, none) fails e
      and e.kind is :forbidden
  })
}

// ## Mistakes

test "an officer strikes out a date that they've just logged, and the contact isn't blamed" {
  play(() => {
    ann = officer("ann")
    id = add_dredging(ann, march(10))
    wait(2h)
    tab = ann.open_tab("/notices/{id}")
    log_new_date(tab, march(31))
    tab.click("More about Dredging")
    tab.click("Strike out the last date…")
    tab.click("Strike it out")
    expect tab.texts(css(".trail li")) == ["10 Mar expected"] and tab.is_visible("Every 16 days")
    expect tab.texts(css(".log strong"))[..2]
      == ["31 Mar 2027 struck out as a mistake", "Now expected 31 Mar 2027"]

    tab.click("More about Dredging")
    expect not tab.is_visible("Strike out the last date…")
    expect ann.send(Server.works.strike_date(Seen.of(work_card(ann, id).version))) fails e
      and e.message == "A date can only be struck out by whoever logged it, within an hour."
  })
}

test "reopening a work needs a reason, and puts it back to be checked today" {
  play(() => {
    ann = officer("ann")
    id = add_dredging(ann, march(10))
    before_finish = Seen.of(work_card(ann, id).version)
    send_news(ann, id, :finished(march(1)))
    tab = officer("bo").open_tab("/notices/{id}")
    tab.click("Reopen Dredging")
    tab.click("Reopen it")
    expect tab.is_visible("Say why it's being reopened.")
    tab.type("Why?", "A pilot saw it this morning.")
    tab.click("Reopen it")
    expect tab.is_visible("Check due") and not tab.is_visible("Finished 1 Mar")
    expect tab.is_visible("In doubt since 1 Mar")

    // The work looks as it did at first, but a confirmation that arrives late mustn't close it.
    expect ann.send(Server.works.log_news(before_finish, :finished(march(1)), "Gone.")) fails e
      and e.code == "changed_elsewhere"
  })
}

test "a strike or a reopening that arrives late doesn't undo what has been logged since" {
  play(() => {
    ann = officer("ann")
    id = add_dredging(ann, march(10))
    strike = Server.works.strike_date(Seen.of(work_card(ann, id).version))
    send_news(ann, id, :new_date(march(20)))
    expect ann.send(strike) fails e and e.code == "changed_elsewhere"

    send_news(ann, id, :finished(march(1)))
    reopening = Server.works.reopen(Seen.of(work_card(ann, id).version), "It's back.")
    officer("bo").send(reopening)
    send_news(ann, id, :finished(march(1)))
    expect ann.send(reopening) fails e and e.code == "changed_elsewhere"
  })
}

test "a confirmed work can't be corrected into something else" {
  play(() => {
    ann = officer("ann")
    id = add_dredging(ann, none)
    send_news(ann, id, :finished(march(1)))
    expect correct_work(ann, id, it => it.title = "Blasting") fails e
      and e.message == "“Dredging” has already been confirmed finished."
  })
}

test "news and its log entry are saved together, once, even if the server crashes or its disk fails" {
  play(() => {
    ann = officer("ann")
    id = add_dredging(ann, march(10))
    slip = Server.works.log_news(Seen.of(work_card(ann, id).version), :new_date(march(20)), "")
    same_call = ann.with_header("idempotency-key", "one-slip")
    _ = simulate(() => same_call.post_call(slip))
    same_call.send(slip)
    file = ann.send(Server.notices.file(id))
    expect file.notice.works[0].pace.missed == 1 and file.log.size == 3
  })
}
