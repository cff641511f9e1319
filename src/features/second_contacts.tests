// A work's second contact: naming them, turning to them, and whose word the news is.
import calls { Edit, Seen }
import test_tabs { css }
import server/scenarios { kill, start, wait }
import ../cards { WorkCard }
import ../contacts
import ../helpers/accounts { editor, officer, reader, signed_in }
import ../helpers/book { Book, entered }
import ../helpers/calendar { april, march, pass_days }
import ../helpers/overlaps { race }
import ../helpers/pages { drafted_items, open_correction, pick, shown, start_new_date, tabs_of }
import ../helpers/sending {
  add_contact, add_notice, add_work, correct_contact, request, send_hand_over, send_news,
  send_second, send_withdrawal,
}
import ../main { play }
import ../works { WorkForm }

with scenarios, test_tabs

// Morag is asked on the 17th and the 25th, which is where this leaves the clock.
fn asked_twice() -> Book {
  book = entered(has_second: true)
  for days in [16, 8] {
    pass_days(days)
    book.ask(book.morag)
  }

  book
}

// The contacts and the works in one of the piles of To chase.
fn Book.pile(self, pile: Str) -> List<Text> { shown(@ann, "/?pile={pile}", ".call h2, .work h3") }

// ## Naming them

const second_box = "Second contact (blank if none)"

test "an officer names a second contact with a new work, changes them and removes them" {
  play(() => {
    ann = officer("ann")
    for name in ["Morag", "Iain"] { _ = add_contact(ann, name) }
    tab = ann.open_tab("/notices/{add_notice(ann, "12")}")
    tab.click("Add a work")
    tab.type("What is it?", "Dredging")
    for box in ["Who answers for it?", second_box] { pick(tab, box, "Morag") }
    tab.click("Add work")
    expect tab.is_visible("The second contact has to be someone else.")
    pick(tab, second_box, "Iain")
    tab.click("Add work")
    expect tab.texts(css(".own-contact, .second-contact"))
      == ["Morag, Port Ellen Harbour", "Second contact: Iain, Port Ellen Harbour"]

    open_correction(tab)
    expect tab.value(second_box) == "Iain, Port Ellen Harbour"
    tab.click("New second contact")
    tab.type("Name", "Priya")
    tab.type("Organization", "Surveys")
    tab.type("Phone", "01632 960 003")
    tab.click("Add contact")
    tab.click("Save")
    expect tab.texts(css(".own-contact a, .second-contact a")) == ["Morag", "Priya"]

    open_correction(tab)
    tab.type(second_box, "")
    tab.press("tab")
    tab.click("Save")
    expect tab.count(css(".second-contact")) == 0
    expect tab.texts(css(".log strong")) == [
      "Priya removed as second contact",
      "Second contact changed from Iain to Priya",
      "Iain named as second contact",
      "Work added, with no finish date",
      "Notice entered",
    ]
  })
}

test "changing or removing the second contact restarts no wait, and the log keeps their names" {
  play(() => {
    book = asked_twice()
    pass_days(2)
    for second_id in [some(book.priya), none, some(book.iain)] {
      send_second(book.ann, book.notice_id, second_id)
      work = book.dredging()
      expect work.standing is :asked
        and work.next_check == march(29)
        and work.silence.unanswered == 2
    }

    correct_contact(book.ann, book.priya, it => it.name = "P. Raman")
    kill()
    start([])
    expect book.log()[1..3]
      == ["Priya removed as second contact", "Second contact changed from Iain to Priya"]
    expect send_second(book.ann, book.notice_id, "nobody") fails e and e.kind is :invalid
  })
}

test "a handover to the second contact leaves the work with none" {
  play(() => {
    book = asked_twice()
    pass_days(1)
    tab = book.ann.open_tab("/notices/{book.notice_id}")
    open_correction(tab)
    pick(tab, "Who answers for it?", "Iain")
    tab.click("Save")
    expect tab.count(css("dialog, .unanswered, .second-contact")) == 0
    expect book.pile("due") == ["Iain", "Dredging"]
    expect book.log()[..2] == ["Iain removed as second contact", "Handed over from Morag to Iain"]

    expect send_second(book.ann, book.notice_id, book.iain) fails e
      and e.message == "The second contact has to be someone else."
    send_second(book.ann, book.notice_id, book.morag)
    expect book.dredging().second?.name == "Morag" and book.pile("due") == ["Iain", "Dredging"]
  })
}

test "one save can retitle a work, hand it to its second contact and name another" {
  play(() => {
    book = entered(march(5), has_second: true)
    pass_days(7)
    tab = book.ann.open_tab("/notices/{book.notice_id}")
    open_correction(tab)
    tab.type("What is it?", "Blasting")
    pick(tab, "Who answers for it?", "Iain")
    pick(tab, second_box, "Priya")
    tab.click("Save")
    expect book.shown(".log strong, .log .was")[..4] == [
      "Second contact changed from Iain to Priya",
      "Handed over from Morag to Iain",
      "Work corrected",
      "Title was “Dredging”",
    ]

    expect book.shown(".trail li, .check") == ["5 Mar missed (Morag's date)", "Check due"]
    expect book.ann.send(Server.contacts.list()).map(row => Int(row.pace.interval)) == [8, 16, 16]
  })
}

test "any other handover keeps the second contact, and one correction can swap the two" {
  play(() => {
    book = entered(has_second: true)
    send_hand_over(book.ann, book.notice_id, book.priya)
    WorkCard { id, details, .. } = book.dredging()
    expect details.second_id == book.iain

    was = WorkForm.of(details)
    twice = WorkForm { ..was, contact_id: book.morag, second_id: book.morag }
    expect book.ann.send(Server.works.correct(id, Edit.of(was, twice))) fails e
      and e.kind is :invalid
    swapped = WorkForm { ..was, contact_id: book.iain, second_id: book.priya }
    expect book.ann.send(Server.works.correct(id, Edit.of(was, swapped))) == swapped
  })
}

test "a contact's page lists the open works for which they're second, apart from their own" {
  play(() => {
    book = entered(has_second: true)
    address: Href = "/contacts/{book.iain}"
    listed = ".with-aside > div h2, .work h3, .own-contact"
    _ = add_work(book.ann, book.notice_id, "Buoy", book.iain, none)
    _ = add_work(book.ann, book.notice_id, "Piling", book.priya, none)
    send_second(book.ann, book.notice_id, book.iain, position: 2)
    expect shown(book.ann, address, listed) == [
      "Works under notices in force", "Buoy", "Second contact for", "Dredging",
      "Own contact: Morag, Port Ellen Harbour", "Piling", "Own contact: Priya, Port Ellen Harbour",
    ]

    send_news(book.ann, book.notice_id, :finished(march(1)), giver: book.morag)
    send_second(book.ann, book.notice_id, none, position: 2)
    expect shown(book.ann, address, listed) == ["Works under notices in force", "Buoy"]
  })
}

// ## Turning to them

test "a work that's due with two unanswered goes to its second contact, who can't be asked sooner" {
  play(() => {
    book = entered(has_second: true)
    pass_days(16)
    book.ask(book.morag)
    expect book.ask(book.iain) fails e and e.message.contains("fewer than two unanswered")
    expect shown(book.ann, "/contacts/{book.iain}", "main header .primary").is_empty()
    pass_days(8)
    expect book.pile("due") == ["Morag", "Dredging"]
    book.ask(book.morag)
    expect book.pile("awaiting_reply") == ["Morag", "Dredging"]

    pass_days(4)
    tab = book.ann.open_tab("/")
    expect tabs_of(tab)[0] == "Due 1" and book.pile("due") == ["Iain", "Dredging"]
    expect tab.count(css(".suggestion")) == 0
    tab.click("Ask Iain for news")
    expect drafted_items(tab) == [
      "- Dredging, Oban Bay (notice 12): no finish date given. We first asked on 17 Mar 2027, "
        + "and Morag (Port Ellen Harbour) hasn't answered.",
    ]

    tab.click("Log that I asked")
    expect book.log()[..2] == ["Asked Iain by email", "Asked Morag by phone, on 01632 960001"]
    expect book.pile("awaiting_reply") == ["Iain", "Dredging"]
    expect book.dredging().silence.unanswered == 3 and book.dredging().next_check == april(2)

    rae = reader("rae")
    for address in [
      "/?pile=awaiting_reply",
      "/notices/{book.notice_id}",
      "/contacts/{book.morag}",
      "/contacts/{book.iain}",
    ] {
      onlooker = rae.open_tab(address)
      expect onlooker.is_visible("Morag") and onlooker.is_visible("Iain")
      expect not onlooker.received_text().contains("01632")
    }
  })
}

test "a work awaits a reply under its second contact only if the last request went to them" {
  play(() => {
    book = asked_twice()
    for (id, name) in [(book.iain, "Iain"), (book.morag, "Morag"), (book.iain, "Iain")] {
      tab = book.ann.open_tab("/contacts/{id}")
      tab.click("Ask for news")
      tab.click("Log that I asked")
      expect book.pile("awaiting_reply") == [name, "Dredging"]
    }

    for second_id in [some(book.priya), none] {
      send_second(book.ann, book.notice_id, second_id)
      expect book.pile("awaiting_reply") == ["Morag", "Dredging"]
      expect book.ask(book.iain) fails e and e.message.contains("no longer has this one as second")
    }
  })
}

test "one request covers someone's own works and those for which they're second, or none of them" {
  play(() => {
    book = entered(has_second: true)
    _ = add_work(book.ann, book.notice_id, "Buoy", book.iain, none)
    for days in [16, 8] {
      pass_days(days)
      book.ask(book.morag)
    }

    pass_days(4)
    expect book.pile("due") == ["Iain", "Buoy", "Dredging"]
    tab = book.ann.open_tab(each("/", "/contacts/{book.iain}"))
    tab.click(css("button", text: "Ask for news"))
    if each(true, false) {
      tab.click("Log that I asked")
      expect book.pile("awaiting_reply") == ["Iain", "Dredging", "Buoy"]
      return
    }

    send_news(book.bo, book.notice_id, :no_change, giver: book.morag)
    tab.click("Log that I asked")
    expect tab.has_text(css("dialog"), "“Dredging” has fewer than two unanswered requests")
    expect book.pile("due") == ["Iain", "Buoy"]
    tab.click("Dredging (12)")
    tab.click("Log that I asked")
    expect book.pile("awaiting_reply") == ["Iain", "Buoy"]
    expect book.pile("coming_up") == ["Morag", "Dredging"]
  })
}

// ## Whose word it is

const from_morag = "Morag, Port Ellen Harbour"
const from_iain = "Iain, Port Ellen Harbour"

// Each contact's missed dates: for their interval, and in their all-time record.
fn Book.missed(self) -> List<(Int, Int)> {
  ann = signed_in("ann")  // A sign-in lasts 30 days.
  [@morag, @iain, @priya].map(id => {
    file = ann.send(Server.contacts.file(id))
    (file.contact.pace.missed, file.dates_missed)
  })
}

test "a second contact's dates count for them for good, and can set the work's interval" {
  play(() => {
    book = entered(march(10), has_second: true)
    address: Href = "/notices/{book.notice_id}"
    pass_days(3)
    for date in [march(12), march(15), april(30)] {
      pass_days(1)
      tab = book.ann.open_tab(address)
      start_new_date(tab, date)
      tab.click(from_iain)
      tab.click("Log it")
      tab.close()
    }

    expect book.missed() == [(1, 1), (2, 2), (0, 0)]
    expect book.shown(".trail li") == [
      "10 Mar missed",
      "12 Mar missed (Iain's date)",
      "15 Mar missed (Iain's date)",
      "30 Apr expected (Iain's date)",
    ]

    expect book.shown(".log .giver") == List.filled(3, Text("Given by Iain"))
    for screen in [address, "/?pile=coming_up"] {
      expect shown(book.ann, screen, ".work .pace small, .pace-setter, .check") == [
        "Every 4 days, after 2 missed dates",
        "It goes by Iain's interval.",
        "Next check 11 Mar",
      ]
    }

    pass_days(1)
    send_second(book.ann, book.notice_id, none)
    expect book.dredging().next_check == march(15)
    send_hand_over(book.ann, book.notice_id, book.priya)
    expect book.dredging().dates.map(it => it.counts_for else "")
      == ["Morag", "Iain", "Iain", "Iain"]
    pass_days(53)
    expect book.missed() == [(1, 1), (2, 2), (0, 0)]
    pass_days(1)
    expect book.missed() == [(1, 1), (3, 3), (0, 0)]
  })
}

test "a work goes by its own contact's interval if that's shorter, or the latest date is theirs" {
  play(() => {
    book = entered(has_second: true)
    for day in [20, 21, 22] {
      send_news(book.ann, book.notice_id, :new_date(april(day)), giver: book.iain)
    }

    expect book.dredging().next_check == march(5)
    send_news(book.ann, book.notice_id, :new_date(april(1)), giver: book.morag)
    expect book.dredging().next_check == march(17)

    for day in [2, 3] {
      send_news(book.ann, book.notice_id, :new_date(april(day)), giver: book.morag)
    }

    send_news(book.ann, book.notice_id, :new_date(april(4)), giver: book.iain)
    expect book.missed() == [(3, 3), (2, 2), (0, 0)] and book.dredging().next_check == march(3)
  })
}

test "whatever shows a second contact's date says so, and it can be struck out in its hour" {
  play(() => {
    book = entered(march(10), has_second: true)
    send_news(book.ann, book.notice_id, :new_date(march(12)), giver: book.iain)
    tab = book.ann.open_tab("/contacts/{book.morag}")
    tab.click("Ask for news")
    expect drafted_items(tab)[0].ends_with("expected to finish 12 Mar 2027 (Iain's date).")
    tab.click("Cancel")
    start_new_date(tab, march(13))
    expect tab.is_visible("If it's later than 12 Mar (Iain's date), that counts as a missed date.")
    tab.click("Cancel")

    tab.click("More about Dredging")
    tab.click("Strike out the last date…")
    expect tab.is_visible("Strike out 12 Mar 2027 (Iain's date)?")
    tab.click("Strike it out")
    pass_days(20)
    expect book.missed() == [(1, 1), (0, 0), (0, 0)]
  })
}

test "the news form asks who gave it only where there's a second contact, and picks neither" {
  play(() => {
    book = entered(has_second: true)
    tab = book.ann.open_tab("/notices/{book.notice_id}")
    tab.click("Log news of Dredging")
    tab.click("Log it")
    expect tab.is_visible("Say which of the two contacts gave the news.")
    tab.click(from_morag)
    tab.click("Log it")
    expect tab.texts(css(".log .giver")) == ["Given by Morag"]
    expect send_news(book.ann, book.notice_id, :no_change, giver: book.priya) fails e
      and e.kind is :invalid

    send_second(book.ann, book.notice_id, none)
    tab.reload()
    tab.click("Log news of Dredging")
    expect tab.texts(css("legend")) == ["What does Morag say?"]
  })
}

test "a second contact's date isn't put down to someone else if they're removed meanwhile" {
  play(() => {
    book = entered(has_second: true)
    tab = book.ann.open_tab("/notices/{book.notice_id}")
    start_new_date(tab, march(12))
    tab.click(from_iain)
    send_second(book.bo, book.notice_id, each(none, some(book.priya)))
    wait(5s)
    for _ in 0..2 { tab.click("Log it") }
    expect tab.is_visible("That isn't one of this work's contacts now.")
    expect book.dredging().dates.is_empty()

    tab.click(from_morag)
    tab.click("Log it")
    expect tab.texts(css(".trail li")) == ["12 Mar expected"]
  })
}

test "an editor reads which contact gave a finish, and who logged it" {
  play(() => {
    (book, ed, eve) = (entered(has_second: true), editor("ed"), editor("eve"))
    pass_days(1)
    send_news(ed, book.notice_id, :finished(march(2)), giver: book.iain)
    expect eve.open_tab("/withdrawals").texts(css("blockquote small"))
      == ["Given by Iain, and logged by ed, 2 Mar"]
    onlooker = reader("rae").open_tab("/notices/{book.notice_id}")
    expect onlooker.is_visible("Given by Iain") and not onlooker.received_text().contains("01632")
    expect send_second(book.ann, book.notice_id, each(none, some(book.priya))) fails e
      and e.message.contains("already been confirmed")
    expect send_withdrawal(ed, book.notice_id) fails e and e.kind is :forbidden
    send_withdrawal(eve, book.notice_id)
  })
}

// ## People acting at once

test "a request to the second contact that races with news is either logged first or refused" {
  play(() => {
    book = asked_twice()
    work = book.dredging()
    asking = request(book.ann, book.iain, [work.id], :phone)
    news = Server.works.log_news(Seen.of(work.version), :no_change, "", giver: book.morag)
    went = race(book.ann, asking, book.bo, news)

    // A request that comes first makes the news out of date.
    expect went[0] != went[1]
    expect book.dredging().silence.unanswered == if went[0] { 2 } else { 0 }
    expect book.dredging().version.entries == work.version.entries + 1
  })
}

test "naming someone as second while the work is handed to them never makes them both" {
  play(() => {
    book = entered(has_second: true)
    WorkCard { id, details, .. } = book.dredging()
    was = WorkForm.of(details)
    naming = Server.works.correct(id, Edit.of(was, WorkForm { ..was, second_id: book.priya }))
    handover = Server.works.correct(id, Edit.of(was, WorkForm { ..was, contact_id: book.priya }))
    went = race(book.ann, naming, book.bo, handover)

    expect went[0] != went[1]
    work = book.dredging()
    expect [work.contact_name, work.second?.name else ""]
      == if went[0] { ["Morag", "Priya"] } else { ["Priya", "Iain"] }
  })
}
