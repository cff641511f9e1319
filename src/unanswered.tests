// Requests that get no answer: how they're counted and shown, and what they do to the next check.
import calls { Edit, Seen }
import test_tabs { BrowserTab, css }
import time { Date }
import server/scenarios { TestClient, wait }
import ./book/silence { Silence }
import ./book/work { march }
import ./chasing { send_request }
import ./contacts { add_contact }
import ./main { play }
import ./people { officer, reader }
import ./withdrawals { send_correction }
import ./works { WorkForm, add_dredging, add_work, pass_days, send_hand_over, send_news, work_card }

with scenarios, test_tabs

// The items of the draft in a request's form.
pub fn drafted_items(tab: BrowserTab) -> List<Text> {
  tab.click("By email")
  tab.click("Copy")
  (tab.copied() else "").lines().filter(line => line.starts_with("- ")).map(line => Text(line))
}

// Asks about a notice's first work today and on each of the next days.
fn ask_daily(by: TestClient, notice_id: Str, times: Int) {
  for done in 0..times {
    if done > 0 { pass_days(1) }
    send_request(by, notice_id)
  }
}

// ## The count

test "requests on the same day count once, whoever makes them" {
  play(() => {
    (ann, bo) = (officer("ann"), officer("bo"))
    id = add_dredging(ann, none)
    expect work_card(ann, id).silence == Silence {}
    for by in [ann, bo] { send_request(by, id) }
    expect work_card(ann, id).silence.unanswered == 1
    pass_days(3)
    for by in [bo, ann] { send_request(by, id) }
    expect work_card(ann, id).silence.unanswered == 2
    expect work_card(ann, id).silence.first_asked == march(1)
  })
}

type Interruption = no_change | new_date | finish | handover | retitling | new_wording | other_work

test "news or a handover clears the count, and nothing else does" {
  play(() => {
    ann = officer("ann")
    id = add_dredging(ann, none)
    dredging = work_card(ann, id)
    _ = add_work(ann, id, "Piling", dredging.details.contact_id, none)
    ask_daily(ann, id, 2)

    interruption = each(Interruption.all)
    match interruption {
      :no_change => send_news(ann, id, :no_change)
      :new_date => send_news(ann, id, :new_date(march(30)))
      :finish => {
        send_news(ann, id, :finished(march(2)))
        ann.send(Server.works.reopen(Seen.of(work_card(ann, id).version), "It's back."))
      }
      :handover => send_hand_over(ann, id, add_contact(ann, "Iain"))
      :retitling => {
        was = WorkForm { title: "Dredging", contact_id: dredging.details.contact_id }
        _ = ann.send(Server.works.correct(dredging.id, Edit.of(was, WorkForm {
          ..was,
          title: "Dig",
        })))
      }
      :new_wording => send_correction(ann, id, it => it.wording += ".")
      :other_work => send_news(ann, id, :no_change, position: 1)
    }

    is_cleared = interruption is :no_change | :new_date | :finish | :handover
    expect work_card(ann, id).silence.unanswered == if is_cleared { 0 } else { 2 }

    // A request later that day is the first of a new count.
    send_request(ann, id)
    expect work_card(ann, id).silence.first_asked == march(if is_cleared { 2 } else { 1 })
  })
}

test "striking out a date neither clears the count nor brings back an earlier one" {
  play(() => {
    ann = officer("ann")
    id = add_dredging(ann, none)
    ask_daily(ann, id, 2)
    send_news(ann, id, :new_date(march(30)))
    send_request(ann, id)
    ann.send(Server.works.strike_date(Seen.of(work_card(ann, id).version)))
    work = work_card(ann, id)
    expect work.silence.unanswered == 1 and work.silence.first_asked == march(2)
    expect work.next_check == march(2)
  })
}

test "every screen and form that shows a work shows its count and the day of the first request" {
  play(() => {
    (ann, rae) = (officer("ann"), reader("rae"))
    id = add_dredging(ann, none)
    morag = work_card(ann, id).details.contact_id
    _ = add_work(ann, id, "Piling", morag, none)
    ask_daily(ann, id, 2)
    shown: List<Text> = ["2 unanswered requests since 1 Mar"]
    for address in ["/?pile=awaiting_reply", "/notices/{id}", "/contacts/{morag}"] {
      expect rae.open_tab(address).texts(css(".unanswered")) == shown
    }

    tab = ann.open_tab("/contacts/{morag}")
    for button in ["Ask for news", "Log news of Dredging", "More about Dredging"] {
      tab.click(button)
      if button.starts_with("More") { tab.click("Correct or hand over…") }
      expect tab.texts(css("dialog .unanswered")) == shown
      tab.click("Cancel")
    }

    tab.click("Ask for news")
    expect drafted_items(tab) == [
      "- Dredging, Oban Bay (notice 12): no finish date given. We first asked on 1 Mar 2027.",
      "- Piling, Oban Bay (notice 12): no finish date given",
    ]
  })
}

// ## The next check

pub fn april(day: Int) -> Date { Date.of(2027, 4, day) else panic("April has no such day") }

test "a request brings the check forward, but never past the day after a date nor to today" {
  play(() => {
    ann = officer("ann")
    id = add_dredging(ann, march(20))
    pass_days(16)
    send_request(ann, id)
    expect work_card(ann, id).next_check == march(21)

    pass_days(4)
    expect work_card(ann, id).pace.interval == 8
    send_request(ann, id)
    expect work_card(ann, id).next_check == march(23)

    pass_days(2)
    for day in [1, 2, 30] { send_news(ann, id, :new_date(april(day))) }
    expect work_card(ann, id).pace.interval == 2

    pass_days(2)
    send_request(ann, id)
    expect work_card(ann, id).next_check == march(26)
    pass_days(1)
    send_request(ann, id)
    expect work_card(ann, id).next_check == march(27)
    expect ann.open_tab("/notices").has_text(css("tbody tr"), "27 Mar")
  })
}
