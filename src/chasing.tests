import email { Email }
import test_tabs { css }
import time { Date }
import server/scenarios { TestClient, becomes_true, wait }
import ./contacts { ContactForm }
import ./helpers/accounts { officer, reader }
import ./helpers/calendar { march, pass_days }
import ./helpers/pages { drafted_items, tabs_of }
import ./helpers/samples { contact_form }
import ./helpers/sending {
  add_contact, add_dredging, add_notice, add_work, request, send_hand_over, send_news, send_request,
  work_card,
}
import ./main { play, play_in }

with scenarios, test_tabs

// Leaves the clock at March 8. Morag has then missed two dates, and Iain one.
fn fill_book(ann: TestClient) {
  (morag, iain) = (add_contact(ann, "Morag"), add_contact(ann, "Iain"))
  (oban, mull) = (add_notice(ann, "12"), add_notice(ann, "13", "Mull"))
  _ = add_work(ann, oban, "Finished survey", iain, march(2))
  _ = add_work(ann, oban, "Buoy", iain, march(7))
  _ = add_work(ann, oban, "Light", iain, none)
  _ = add_work(ann, oban, "Piling", morag, march(30))
  _ = add_work(ann, mull, "Dredging", morag, march(2))
  _ = add_work(ann, mull, "Blasting", morag, march(3))
  send_news(ann, oban, :finished(march(1)))
  pass_days(7)
}

test "the list has the works that are due, by contact, with the longest overdue first" {
  play(() => {
    ann = officer("ann")
    fill_book(ann)
    tab = ann.open_tab("/")
    expect tab.is_visible(
      "Monday 8 March 2027. 3 works are past their dates with no finish confirmed."
    )
    expect tabs_of(tab) == ["Due 4", "Awaiting a reply 0", "Coming up 1", "Gone quiet 0"]
    expect tab.texts(css(".call h2, .work h3"))
      == ["Morag", "Dredging", "Blasting", "Piling", "Iain", "Buoy"]
    expect tab.texts(css(".check")) == List.filled(4, Text("Check due"))
    expect tab.texts(css(".standing")) == List.filled(4, Text("Last heard 7 days ago"))
    expect tab.texts(css(".pace .current")) == ["4", "8"]
    expect tab.texts(css(".pace .passed")) == ["16", "8", "16"]
    expect tab.texts(css(".work a")) == ["13 Mull", "13 Mull", "12 Oban Bay", "12 Oban Bay"]

    tab.click("Coming up 1")
    expect tab.texts(css(".work h3")) == ["Light"] and tab.is_visible("Next check tomorrow")
  })
}

test "logging news takes a work off the list, on a colleague's screen too" {
  play(() => {
    (ann, rae) = (officer("ann"), reader("rae"))
    _ = add_dredging(ann, march(2))
    pass_days(2)
    (tab, onlooker) = (ann.open_tab("/"), rae.open_tab("/"))
    expect tab.is_visible("+44 1632 960 001") and not onlooker.received_text().contains("960 001")
    expect onlooker.is_visible("Dredging") and not onlooker.is_visible("Log news of Dredging")

    tab.click("Log news of Dredging")
    tab.type("Note", "Waiting for a part.")
    tab.click("Log it")
    expect tab.is_visible("Nobody needs chasing today.") and tab.is_visible("The news is logged.")
    expect becomes_true(
      5s,
      () => tabs_of(onlooker) == ["Due 0", "Awaiting a reply 0", "Coming up 1", "Gone quiet 0"],
    )
    tab.click("Coming up 1")
    expect tab.is_visible("Next check 11 Mar")
      and tab.texts(css(".work q")) == ["Waiting for a part."]
  })
}

test "a screen that's left open overnight shows the new day's checks" {
  play(() => {
    ann = officer("ann")
    _ = add_dredging(ann, march(1))
    wait(14h + 50m)
    tab = ann.open_tab("/")
    expect tab.is_visible("Nobody needs chasing today.") and tab.is_visible("Monday 1 March 2027.")
    wait(20m)
    expect tab.is_visible("Check due")
  })
}

test "a date is missed at the office's midnight, wherever the reader is" {
  // Nine hours ahead of UTC, a scene starts just after 18:00. The browser stays in UTC.
  play_in("JST-9", () => {
    ann = officer("ann")
    _ = add_dredging(ann, march(1))
    wait(5h + 55m)
    expect ann.send(Server.chasing.totals()).due == 0
    wait(10m)
    tab = ann.open_tab("/")
    expect tab.is_visible("Tuesday 2 March 2027. 1 work is past its date with no finish confirmed.")
    expect tab.texts(css(".trail li")) == ["1 Mar missed"]
      and tab.is_visible("Last heard yesterday")
  })
}

test "an empty book says where to begin" {
  play(() => {
    tab = officer("ann").open_tab("/")
    tab.click("Enter a notice and its works")
    expect tab.is_visible("There are no notices here yet.") and tab.is_visible("New notice")
  })
}

test "a long list comes a part at a time" {
  play(() => {
    ann = officer("ann")
    fill_book(ann)
    tab = ann.open_tab("/?limit=1")
    expect tab.texts(css(".call h2")) == ["Morag"]
    tab.click("Show more contacts (1 left)")
    expect tab.texts(css(".call h2")) == ["Morag", "Iain"]
  })
}

// ## Asking for news

test "an officer drafts a request about some of a contact's works, which then await a reply" {
  play(() => {
    ann = officer("ann")
    fill_book(ann)
    tab = ann.open_tab("/")
    tab.click("Ask Morag for news")
    tab.click("Blasting (13)")
    tab.click("By email")
    tab.click("Copy")
    expect (tab.copied() else "").lines().filter(line => line.starts_with("- ")) == [
      "- Dredging, Mull (notice 13): was due to finish 2 Mar 2027.",
      "- Piling, Oban Bay (notice 12): expected to finish 30 Mar 2027.",
    ]

    tab.click("Log that I asked")
    expect tabs_of(tab) == ["Due 2", "Awaiting a reply 2", "Coming up 1", "Gone quiet 0"]
    tab.click("Awaiting a reply 2")
    expect tab.texts(css(".standing, .check")).join(". ")
      == "Next check 10 Mar. Asked today, no reply. Next check 10 Mar. Asked today, no reply"
    tab.click("13 Mull")
    expect tab.texts(css(".log strong"))[0] == "Asked Morag by email"
  })
}

test "a request that's never answered falls due again" {
  play(() => {
    ann = officer("ann")
    notice_id = add_dredging(ann, march(1))
    pass_days(1)
    send_request(ann, notice_id)
    pass_days(3)
    expect ann.send(Server.chasing.totals()).awaiting_reply == 1
    pass_days(1)
    expect ann.send(Server.chasing.totals()).due == 1
  })
}

test "a reply ends the wait, and its note replaces the request's" {
  play(() => {
    ann = officer("ann")
    notice_id = add_dredging(ann, none)
    send_request(ann, notice_id, note: "Left a message.")
    send_news(ann, notice_id, :new_date(Date.of(2028, 1, 5) else panic("that's a date")))
    tab = ann.open_tab("/?pile=coming_up")
    expect tabs_of(tab) == ["Due 0", "Awaiting a reply 0", "Coming up 1", "Gone quiet 0"]
    expect tab.texts(css(".trail li, .work q, .standing"))
      == ["5 Jan 2028 expected", "They said so.", "Last heard today"]
  })
}

test "a request is refused whole if it's about nothing or a finished work, or from a reader" {
  play(() => {
    ann = officer("ann")
    notice_id = add_dredging(ann, none)
    dredging = work_card(ann, notice_id)
    morag = dredging.details.contact_id
    piling = add_work(ann, notice_id, "Piling", morag, none)
    send_news(ann, notice_id, :finished(march(1)))
    expect ann.send(request(ann, morag, [], :phone)) fails e and e.message.contains("at least one")
    expect ann.send(request(ann, morag, [piling, dredging.id], :phone)) fails e
      and e.message == "“Dredging” has already been confirmed finished."
    expect reader("rae").send(request(ann, morag, [piling], :phone)) fails e
      and e.kind is :forbidden
    expect ann.send(Server.chasing.totals()).awaiting_reply == 0
  })
}

test "a request to one contact doesn't take a work that's been handed to another off the list" {
  play(() => {
    (ann, bo) = (officer("ann"), officer("bo"))
    notice_id = add_dredging(ann, march(1))
    morag = work_card(ann, notice_id).details.contact_id
    _ = add_work(ann, notice_id, "Piling", morag, march(1))
    pass_days(1)
    tab = ann.open_tab(each("/", "/contacts/{morag}"))
    tab.click(css("button", text: "Ask for news"))
    tab.type("Note", "Left a message.")
    send_hand_over(bo, notice_id, add_contact(bo, "Iain"))
    tab.click("Log that I asked")
    expect ann.send(Server.chasing.totals()).due == 2
    expect tab.is_visible(
      "“Dredging” has been handed to another contact, or no longer has this one as second."
    )

    tab.click("Dredging (12)")
    tab.click("Log that I asked")
    (dredging, piling) = (work_card(ann, notice_id), work_card(ann, notice_id, position: 1))
    expect dredging.standing is :in_doubt and dredging.next_check == march(2)
    expect piling.standing is :asked and piling.last_word?.note == "Left a message."
  })
}

test "a draft's item ends with a full stop before the first request too" {
  play(() => {
    ann = officer("ann")
    _ = add_dredging(ann, none)
    pass_days(16)
    tab = ann.open_tab("/")
    tab.click("Ask Morag for news")
    expect drafted_items(tab) == ["- Dredging, Oban Bay (notice 12): no finish date given."]
  })
}

test "a drafted mail goes to the contact, with its subject and body escaped" {
  play(() => {
    ann = officer("ann")
    entered = ContactForm { ..contact_form("Morag"), email: Email.read("morag@harbour.example") }
    _ = add_work(
      ann,
      add_notice(ann, "12&13"),
      "Dredging",
      ann.send(Server.contacts.add(entered)),
      none,
    )
    tab = ann.open_tab("/?pile=coming_up")
    tab.click("Ask Morag for news")
    link = tab.attribute("Open in my mail", "href") else ""
    expect link.starts_with(
      "mailto:morag@harbour.example?subject=News%20for%20Notices%20to%20Mariners%3A%2012%2613&body=Dear%20Morag"
    )
  })
}
