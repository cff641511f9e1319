// The editor's desk: the notices that are ready to withdraw, and the bulletin of those that have
// been.
import time { Date }
import ../../src/cards { NoticeCard }
import ../../src/withdrawals { Withdrawn }
import ./controls { CopyButton, Field }
import ./layout { Shell }
import ./withdrawal_view { WithdrawalBar }
import ./words
import ./work_view { ContactLinks, WorkView }

view WithdrawalsScreen() at "/withdrawals" in Shell {
  live desk = await Server.withdrawals.desk()

  <title>"To withdraw"</title>
  <header>
    <hgroup>
      <h1>"To withdraw"</h1>
      <p>"Notices whose works are all confirmed finished, for a second pair of eyes."</p>
    </hgroup>
  </header>
  <div class="with-aside">
    <div class="stack">
      for notice in @desk.ready { <ReadyNotice notice={notice} today={@desk.today}/> }
      if @desk.ready.is_empty() {
        <p class="empty">
          "Nothing is ready. A notice comes here when its last work is confirmed finished."
        </p>
      }
    </div>
    <aside class="stack"><Bulletin today={@desk.today}/></aside>
  </div>
}

view ReadyNotice(notice: NoticeCard, today: Date) {
  live details = notice.details

  <div class="card stack ready-notice" role="group" aria-label={@details.number}>
    <hgroup>
      <h2>
        <a href="/notices/{notice.id}">
          <span class="notice-number">{@details.number}</span> " {@details.place}"
        </a>
      </h2>
      <p>{@details.subject}</p>
    </hgroup>
    for work in notice.works {
      <WorkView work={work} today={today} may_change={false}>
        view about() { <ContactLinks work={work}/> }
      </WorkView>
    }
    <WithdrawalBar notice={notice}/>
  </div>
}

view Bulletin(today: Date) {
  // Until a day is chosen it follows today's date, since a screen may be left open overnight.
  var chosen_first: Date? = none
  var chosen_last: Date? = none
  live first = @chosen_first else (today.plus_days(-6) else panic("today isn't in the year 0"))
  live last = @chosen_last else today

  // This isn't awaited, so a refusal leaves the rest of the screen as it is.
  live found = Server.withdrawals.bulletin(@first, @last)

  <h2>"Bulletin"</h2>
  <Field label="First day" type="date" value={@first} on.change={@chosen_first = value}/>
  <Field label="Last day" type="date" value={@last} on.change={@chosen_last = value}/>
  if @found.failure is some(refusal) {
    <p class="alert danger" role="alert">{refusal.message}</p>
  } else if @found is some(notices) {
    <h3>"Withdrawn from {words.near_date(@first, today)} to {words.near_date(@last, today)}"</h3>
    <WithdrawnList notices={notices} today={today}/>
    if @last >= today {
      <small class="muted">"Today isn't over, so more may yet be withdrawn in these days."</small>
    }
  }
}

view WithdrawnList(notices: [Withdrawn], today: Date) {
  if notices.is_empty() {
    <p class="muted">"None."</p>
  } else {
    <ul class="list">
      for notice in notices {
        <li>
          <div>
            <a href="/notices/{notice.id}">"{notice.number} {notice.place}"</a>
            <small>"{notice.by}, {words.near_date(notice.day, today)}"</small>
          </div>
        </li>
      }
    </ul>
    <div><CopyButton label="Copy for the bulletin" text={bulletin(notices)}/></div>
  }
}

fn bulletin(notices: [Withdrawn]) -> Text {
  notices.map(it => "{it.number} {it.place}: withdrawn {words.date(it.day)}").join("\n")
}
