// The editor's desk: the notices that are ready to withdraw, and those that just have been.
import time { Date }
import ../../src/cards { NoticeCard }
import ../../src/withdrawals { Withdrawn }
import ./controls { CopyButton }
import ./layout { Shell }
import ./withdrawal_view { WithdrawalBar }
import ./words
import ./work_view { ContactLink, WorkView }

view WithdrawalsScreen() at "/withdrawals" in Shell {
  live desk = await Server.withdrawals.desk()

  <title>"To withdraw"</title>
  <header>
    <hgroup>
      <h1>"To withdraw"</h1>
      <p>"Notices whose works are all confirmed finished, for a second pair of eyes."</p>
    </hgroup>
  </header>
  <div class="with-aside">
    <div class="stack">
      for notice in @desk.ready { <ReadyNotice notice={notice} today={@desk.today}/> }
      if @desk.ready.is_empty() {
        <p class="empty">
          "Nothing is ready. A notice comes here when its last work is confirmed finished."
        </p>
      }
    </div>
    <aside class="stack"><Recent notices={@desk.this_week} today={@desk.today}/></aside>
  </div>
}

view ReadyNotice(notice: NoticeCard, today: Date) {
  live details = notice.details

  <div class="card stack ready-notice" role="group" aria-label={@details.number}>
    <hgroup>
      <h2>
        <a href="/notices/{notice.id}">
          <span class="notice-number">{@details.number}</span> " {@details.place}"
        </a>
      </h2>
      <p>{@details.subject}</p>
    </hgroup>
    for work in notice.works {
      <WorkView work={work} today={today}>
        view about() { <ContactLink work={work}/> }
      </WorkView>
    }
    <WithdrawalBar notice={notice}/>
  </div>
}

view Recent(notices: [Withdrawn], today: Date) {
  <h2>"Withdrawn in the last 7 days"</h2>
  if notices.is_empty() {
    <p class="muted">"None."</p>
  } else {
    <ul class="list">
      for notice in notices {
        <li>
          <div>
            <a href="/notices/{notice.id}">"{notice.number} {notice.place}"</a>
            <small>"{notice.by}, {words.near_date(notice.day, today)}"</small>
          </div>
        </li>
      }
    </ul>
    <div><CopyButton label="Copy for the bulletin" text={bulletin(notices)}/></div>
  }
}

fn bulletin(notices: [Withdrawn]) -> Text {
  notices.map(it => "{it.number} {it.place}: withdrawn {words.date(it.day)}").join("\n")
}
