// All that the book has on one notice.
import icons { Icon }
import time { Date }
import ../../src/account
import ../../src/cards { NoticeCard }
import ../../src/notices
import ./layout { Shell }
import ./log_view { Log }
import ./notice_forms { CorrectNoticeDialog }
import ./open_form { OpenFormDialog }
import ./withdrawal_view { WithdrawalBar }
import ./words
import ./work_actions { WorkActions }
import ./work_view { ContactLinks, WorkPace, WorkView }

// This stays if the screen is refused, as it is when a restored book lacks the notice.
view NoticeFrame(id: Text, children: view()) at "/notices/{id}" in Shell {
  live me = await Server.account.me()

  children()
  <OpenFormDialog key={id} me={@me}/>
}

view NoticeScreen(id: Text) at "/notices/{id}" in NoticeFrame {
  live me = await Server.account.me()
  live file = await Server.notices.file(id)
  live details = @file.notice.details
  live may_change = @me.may_keep_book and @file.notice.status is not :withdrawn
  var is_correcting = false

  <title>"{@details.number} {@details.place}"</title>
  <header>
    <hgroup>
      <h1><span class="notice-number">{@details.number}</span> " {@details.place}"</h1>
      <p>{@details.subject}</p>
    </hgroup>
    if @may_change {
      <button class="ghost" on.click={@is_correcting = true}>
        <Icon name={icons.pencil}/>"Correct notice"
      </button>
    }
  </header>
  <div class="with-aside">
    <div class="stack">
      <WithdrawalBar notice={@file.notice}/>
      <div class="as-published">
        <small>
          "Issued {words.date(@details.issued_on)}"
          if not @details.charts.is_blank() { " · Charts affected: {@details.charts}" }
        </small>
        if not @details.wording.is_blank() { <p>{@details.wording}</p> }
      </div>
      <Works notice={@file.notice} today={@file.today} may_change={@may_change}/>
    </div>
    <aside class="stack"><h2>"Log"</h2><Log lines={@file.log}/></aside>
  </div>
  if @is_correcting {
    <CorrectNoticeDialog id={id} details={@details} on.close={@is_correcting = false}/>
  }
}

view Works(notice: NoticeCard, today: Date, may_change: Bool) {
  <div class="row">
    <h2>"Works"</h2>
    if may_change {
      <button class="end" on.click={open_form.open(:new_work(notice.id))}>
        <Icon name={icons.plus}/>"Add a work"
      </button>
    }
  </div>
  if notice.works.is_empty() {
    <p class="empty">
      "Nobody is being chased about this notice. Add each thing that it warns of as a work."
    </p>
  }
  for work in notice.works {
    <div class="card">
      <WorkView work={work} today={today} may_change={may_change}>
        view about() {
          <ContactLinks work={work}/>
          if work.finish is none { <WorkPace work={work}/> }
        }
        <WorkActions work={work}/>
      </WorkView>
    </div>
  }
}
