// Requests that get no answer: how they're counted and shown, and what they do to the next check.
import calls { Seen }
import test_tabs { css }
import server/scenarios { TestClient }
import ../book/silence { Silence }
import ../chasing
import ../helpers/accounts { invited, officer, reader, signed_in }
import ../helpers/calendar { april, march, pass_days }
import ../helpers/pages { drafted_items, open_each_screen, tabs_of }
import ../helpers/sending {
  add_contact, add_dredging, add_notice, add_work, correct_notice, correct_work, request,
  send_hand_over, send_news, send_request, work_card,
}
import ../main { play }
import ../roles { Role }
import ../works

with scenarios, test_tabs

// Asks about a notice's first work today and on each of the next days.
fn ask_daily(by: TestClient, notice_id: Str, times: Int) {
  for done in 0..times {
    if done > 0 { pass_days(1) }
    send_request(by, notice_id)
  }
}

// ## The count

test "requests on the same day count once, whoever makes them" {
  play(() => {
    (ann, bo) = (officer("ann"), officer("bo"))
    id = add_dredging(ann, none)
    expect work_card(ann, id).silence == Silence {}
    for by in [ann, bo] { send_request(by, id) }
    expect work_card(ann, id).silence.unanswered == 1
    pass_days(3)
    for by in [bo, ann] { send_request(by, id) }
    expect work_card(ann, id).silence.unanswered == 2
    expect work_card(ann, id).silence.first_asked == march(1)
  })
}

type Interruption = no_change | new_date | finish | handover | retitling | new_wording | other_work

test "news or a handover clears the count, and nothing else does" {
  play(() => {
    ann = officer("ann")
    id = add_dredging(ann, none)
    dredging = work_card(ann, id)
    _ = add_work(ann, id, "Piling", dredging.details.contact_id, none)
    ask_daily(ann, id, 2)

    interruption = each(Interruption.all)
    match interruption {
      :no_change => send_news(ann, id, :no_change)
      :new_date => send_news(ann, id, :new_date(march(30)))
      :finish => {
        send_news(ann, id, :finished(march(2)))
        ann.send(Server.works.reopen(Seen.of(work_card(ann, id).version), "It's back."))
      }
      :handover => send_hand_over(ann, id, add_contact(ann, "Iain"))
      :retitling => correct_work(ann, id, it => it.title = "Dig")
      :new_wording => correct_notice(ann, id, it => it.wording += ".")
      :other_work => send_news(ann, id, :no_change, position: 1)
    }

    is_cleared = interruption is :no_change | :new_date | :finish | :handover
    expect work_card(ann, id).silence.unanswered == if is_cleared { 0 } else { 2 }

    // A request later that day is the first of a new count.
    send_request(ann, id)
    expect work_card(ann, id).silence.first_asked == march(if is_cleared { 2 } else { 1 })
  })
}

test "striking out a date neither clears the count nor brings back an earlier one" {
  play(() => {
    ann = officer("ann")
    id = add_dredging(ann, none)
    ask_daily(ann, id, 2)
    send_news(ann, id, :new_date(march(30)))
    send_request(ann, id)
    ann.send(Server.works.strike_date(Seen.of(work_card(ann, id).version)))
    work = work_card(ann, id)
    expect work.silence.unanswered == 1 and work.silence.first_asked == march(2)
    expect work.next_check == march(2)
  })
}

test "every screen and form that shows a work shows its count and the day of the first request" {
  play(() => {
    (ann, rae) = (officer("ann"), reader("rae"))
    id = add_dredging(ann, none)
    morag = work_card(ann, id).details.contact_id
    _ = add_work(ann, id, "Piling", morag, none)
    ask_daily(ann, id, 2)
    shown: List<Text> = ["2 unanswered requests since 1 Mar"]
    for address in ["/?pile=awaiting_reply", "/notices/{id}", "/contacts/{morag}"] {
      expect rae.open_tab(address).texts(css(".unanswered")) == shown
    }

    tab = ann.open_tab("/contacts/{morag}")
    for button in ["Ask for news", "Log news of Dredging", "More about Dredging"] {
      tab.click(button)
      if button.starts_with("More") { tab.click("Correct or hand over…") }
      expect tab.texts(css("dialog .unanswered")) == shown
      tab.click("Cancel")
    }

    tab.click("Ask for news")
    expect drafted_items(tab) == [
      "- Dredging, Oban Bay (notice 12): no finish date given. We first asked on 1 Mar 2027.",
      "- Piling, Oban Bay (notice 12): no finish date given.",
    ]
  })
}

// ## The next check

test "a request brings the check forward, but never past the day after a date nor to today" {
  play(() => {
    ann = officer("ann")
    id = add_dredging(ann, march(20))
    pass_days(16)
    send_request(ann, id)
    expect work_card(ann, id).next_check == march(21)

    pass_days(4)
    expect work_card(ann, id).pace.interval == 8
    send_request(ann, id)
    expect work_card(ann, id).next_check == march(23)

    pass_days(2)
    for day in [1, 2, 30] { send_news(ann, id, :new_date(april(day))) }
    expect work_card(ann, id).pace.interval == 2

    pass_days(2)
    send_request(ann, id)
    expect work_card(ann, id).next_check == march(26)
    pass_days(1)
    send_request(ann, id)
    expect work_card(ann, id).next_check == march(27)
    expect ann.open_tab("/notices").has_text(css("tbody tr"), "27 Mar")
  })
}

// ## Gone quiet

test "a work is chased harder until it has gone quiet, and any news ends that" {
  play(() => {
    (ann, bo) = (officer("ann"), officer("bo"))
    id = add_dredging(ann, none)
    dredging = work_card(ann, id)
    pass_days(16)
    ann.send(request(ann, dredging.details.contact_id, [dredging.id], :email))
    send_request(bo, id)
    expect work_card(ann, id).silence.unanswered == 1 and work_card(ann, id).next_check == march(25)
    pass_days(8)
    send_request(ann, id)
    expect work_card(ann, id).next_check == march(29)

    pass_days(4)
    due = ann.open_tab("/")
    expect due.texts(css(".call h2, .work h3, .unanswered"))
      == ["Morag", "Dredging", "2 unanswered requests since 17 Mar"]
    expect due.has_text(css(".suggestion"), "Consider naming a second contact")
    due.close()
    send_request(ann, id)

    // A sign-in lasts 30 days.
    pass_days(4)
    again = signed_in("ann")
    expect again.send(Server.chasing.totals()).gone_quiet == 0
    send_request(again, id)
    tab = again.open_tab("/")
    expect tabs_of(tab) == ["Due 0", "Awaiting a reply 1", "Coming up 0", "Gone quiet 1"]
    for pile in ["Awaiting a reply 1", "Gone quiet 1"] {
      tab.click(pile)
      expect tab.count(css(".suggestion")) == 0
      expect tab.texts(css(".call h2, .pace small, .work h3, .unanswered, .check")) == [
        "Morag",
        "Every 16 days",
        "Dredging",
        "4 unanswered requests since 17 Mar",
        "Next check 6 Apr",
      ]
    }

    expect again.send(Server.chasing.totals()).notices_ready == 0
    pass_days(1)
    send_news(again, id, :no_change)
    tab.reload()
    expect tabs_of(tab) == ["Due 0", "Awaiting a reply 0", "Coming up 1", "Gone quiet 0"]
    expect tab.is_visible("No work has four or more unanswered requests.")
    expect work_card(again, id).silence == Silence {}
      and work_card(again, id).next_check == april(19)
  })
}

test "Gone quiet starts with the oldest first request, and ties go by notice number" {
  play(() => {
    ann = officer("ann")
    (morag, iain) = (add_contact(ann, "Morag"), add_contact(ann, "Iain"))
    notices = [("10", morag), ("1", morag), ("11", iain), ("9", iain)].map(((number, contact)) => {
      id = add_notice(ann, number)
      _ = add_work(ann, id, "Work {number}", contact, none)
      id
    })

    // Notice 1 is first asked about a day after the others.
    for day in 0..5 {
      for position, id in notices {
        if day != (if position == 1 { 0 } else { 4 }) { send_request(ann, id) }
      }

      pass_days(1)
    }

    tab = reader("rae").open_tab("/?pile=gone_quiet&limit=3")
    expect tab.texts(css(".work h3")) == ["Work 9", "Work 10", "Work 11"]
    tab.click("Show more works (1 left)")
    expect tab.texts(css(".call h2, .work h3"))
      == ["Iain", "Work 9", "Morag", "Work 10", "Iain", "Work 11", "Morag", "Work 1"]
  })
}

// Asks on March 17 and 25, and leaves the clock on the 29th, when the work is due again.
fn leave_two_unanswered(ann: TestClient) -> Text {
  id = add_dredging(ann, none)
  for days in [16, 8] {
    pass_days(days)
    send_request(ann, id)
  }

  pass_days(4)
  id
}

test "a reader sees that a work is due and unanswered, but isn't told to name a second contact" {
  play(() => {
    (ann, rae) = (officer("ann"), reader("rae"))
    _ = leave_two_unanswered(ann)
    tabs = [ann.open_tab("/"), rae.open_tab("/")]
    for tab in tabs {
      expect tab.texts(css(".unanswered, .check"))
        == ["2 unanswered requests since 17 Mar", "Check due"]
    }

    expect tabs.map(tab => tab.count(css(".suggestion"))) == [1, 0]
  })
}

test "on every screen, just those who have “Correct or hand over” are sent to it" {
  play(() => {
    (ann, (viewer, _)) = (officer("ann"), invited("cy", each(Role.all)))
    tab = open_each_screen(viewer, leave_two_unanswered(ann))
    expect tab.screen().contains("Correct or hand over") == tab.is_visible("More about Dredging")
  })
}
