// A notice's correction counts as a change to each of its works.
import test_tabs { BrowserTab, css }
import server/scenarios { TestClient, wait }
import ./book/work { march }
import ./main { play }
import ./notices { add_notice }
import ./open_forms { Timing, open_each_screen }
import ./people { editor, officer }
import ./withdrawals { send_correction, send_withdrawal }
import ./works { add_dredging, add_work, send_news, work_card }

with scenarios, test_tabs

fn renumber(by: TestClient, id: Str) {
  send_correction(by, id, it => (it.number, it.place) = ("13", "Mull"))
  wait(5s)
}

fn shows_the_renumbering(tab: BrowserTab) -> Bool {
  tab.texts(css("dialog .log li > *"))
      == ["Notice corrected", "Number was “12”", "Place was “Oban Bay”", "ed, 1 Mar 2027"]
    and tab.texts(css("dialog .under-notice")) == ["Under notice 13 Mull"]
}

test "a finish is stopped once if its notice is renumbered under the form, which shows that" {
  set_time_limit(3m)
  play(() => {
    (ann, ed) = (officer("ann"), editor("ed"))
    id = add_dredging(ann, none)
    tab = open_each_screen(ann, id, pile: :coming_up)
    tab.click("Log news of Dredging")
    tab.click("Finished")
    tab.type("How do you know?", "Morag saw it sail.")

    timing = each(Timing.all)
    if timing is :unheard { tab.set_network(:offline) }
    if timing is :overtaking {
      tab.set_network(:late_request(4s), only: "log_news")
      tab.click("Log it")
    }

    renumber(ed, id)
    tab.set_network(:ok)
    if timing is not :overtaking { tab.click("Log it") }
    expect work_card(ann, id).finish is none
    expect shows_the_renumbering(tab) and tab.value("How do you know?") == "Morag saw it sail."

    tab.click("Log it")
    expect work_card(ann, id).finish?.evidence == "Morag saw it sail."
    send_withdrawal(ed, id)
  })
}

test "news isn't stopped by other works or notices, but is by a correction of just the charts" {
  play(() => {
    (ann, bo) = (officer("ann"), officer("bo"))
    (id, other_id) = (add_dredging(ann, none), add_notice(ann, "14"))
    _ = add_work(ann, id, "Buoy", work_card(ann, id).details.contact_id, none)
    tab = open_each_screen(ann, id, pile: :coming_up)
    tab.click("Log news of Dredging")
    send_news(bo, id, :new_date(march(20)), position: 1)
    send_correction(bo, other_id, it => it.place = "Mull")
    wait(5s)
    expect tab.count(css(".meanwhile")) == 0
    tab.click("Log it")
    expect tab.count(css("dialog")) == 0 and work_card(ann, id).next_check == march(17)

    tab.click("Log news of Dredging")
    send_correction(bo, id, it => it.charts = "1790")
    wait(5s)
    tab.click("Log it")
    expect tab.has_text(css("dialog"), "changed since")
    expect tab.texts(css("dialog .was")) == ["Charts was blank"]
    expect work_card(ann, id).next_check == march(17)
    tab.click("Log it")
    expect tab.count(css("dialog")) == 0 and work_card(ann, id).next_check == march(17)

    // That correction has been dealt with.
    tab.click("Log news of Dredging")
    expect tab.count(css(".meanwhile")) == 0
    tab.click("Log it")
    expect tab.count(css("dialog")) == 0
  })
}

test "a reopening is stopped once by its notice's correction, and keeps its reason" {
  play(() => {
    ann = officer("ann")
    id = add_dredging(ann, none)
    send_news(ann, id, :finished(march(1)))
    tab = ann.open_tab("/notices/{id}")
    tab.click("Reopen Dredging")
    tab.type("Why?", "It's back.")
    renumber(editor("ed"), id)
    tab.click("Reopen it")
    expect work_card(ann, id).finish is not none and shows_the_renumbering(tab)
    tab.click("Reopen it")
    expect work_card(ann, id).finish is none and work_card(ann, id).last_word?.note == "It's back."
  })
}

test "a strike is stopped once by its notice's correction" {
  play(() => {
    ann = officer("ann")
    id = add_dredging(ann, march(10))
    tab = ann.open_tab("/notices/{id}")
    for dates_left in [1, 0] {
      tab.click("More about Dredging")
      tab.click("Strike out the last date…")
      if dates_left == 1 { renumber(editor("ed"), id) }
      tab.click("Strike it out")
      expect work_card(ann, id).dates.size == dates_left
    }
  })
}

test "a work's correction shows its notice's, and isn't stopped by it" {
  play(() => {
    ann = officer("ann")
    id = add_dredging(ann, none)
    tab = ann.open_tab("/notices/{id}")
    tab.click("More about Dredging")
    tab.click("Correct or hand over…")
    tab.type("What is it?", "Blasting")
    renumber(editor("ed"), id)
    expect shows_the_renumbering(tab)
    tab.click("Save")
    expect work_card(ann, id).details.title == "Blasting"
  })
}

test "an officer's own correction of the notice doesn't stop the news that they then log" {
  play(() => {
    ann = officer("ann")
    tab = ann.open_tab("/notices/{add_dredging(ann, none)}")
    tab.click("Correct notice")
    tab.type("Place", "Mull")
    tab.click("Save")
    tab.click("Log news of Dredging")
    tab.click("Log it")
    expect tab.texts(css(".log strong"))[..2] == ["No change reported", "Notice corrected"]
  })
}
