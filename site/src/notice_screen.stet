// All that the book has on one notice.
import icons { Icon }
import time { Date }
import ../../src/account
import ../../src/cards { NoticeCard }
import ../../src/notices
import ./layout { Shell }
import ./log_view { Log }
import ./notice_forms { CorrectNoticeDialog }
import ./withdrawal_view { WithdrawalBar }
import ./words
import ./work_actions { OpenForm, WorkActions, WorkDialog }
import ./work_forms { NewWorkDialog }
import ./work_view { ContactLinks, WorkPace, WorkView }

view NoticeScreen(id: Text) at "/notices/{id}" in Shell {
  live me = await Server.account.me()
  live file = await Server.notices.file(id)
  live details = @file.notice.details
  live may_change = @me.may_keep_book and @file.notice.status is not :withdrawn
  var is_correcting = false

  <title>"{@details.number} {@details.place}"</title>
  <header>
    <hgroup>
      <h1><span class="notice-number">{@details.number}</span> " {@details.place}"</h1>
      <p>{@details.subject}</p>
    </hgroup>
    if @may_change {
      <button class="ghost" on.click={@is_correcting = true}>
        <Icon name={icons.pencil}/>"Correct notice"
      </button>
    }
  </header>
  <div class="with-aside">
    <div class="stack">
      <WithdrawalBar notice={@file.notice}/>
      <div class="as-published">
        <small>
          "Issued {words.date(@details.issued_on)}"
          if not @details.charts.is_blank() { " · Charts affected: {@details.charts}" }
        </small>
        if not @details.wording.is_blank() { <p>{@details.wording}</p> }
      </div>
      <Works notice={@file.notice} today={@file.today} may_change={@may_change}/>
    </div>
    <aside class="stack"><h2>"Log"</h2><Log lines={@file.log}/></aside>
  </div>
  if @is_correcting {
    <CorrectNoticeDialog id={id} details={@details} on.close={@is_correcting = false}/>
  }
}

view Works(notice: NoticeCard, today: Date, may_change: Bool) {
  var is_adding = false
  var opened: OpenForm? = none

  <div class="row">
    <h2>"Works"</h2>
    if may_change {
      <button class="end" on.click={@is_adding = true}>
        <Icon name={icons.plus}/>"Add a work"
      </button>
    }
  </div>
  if notice.works.is_empty() {
    <p class="empty">
      "Nobody is being chased about this notice. Add each thing that it warns of as a work."
    </p>
  }
  for work in notice.works {
    <div class="card">
      <WorkView work={work} today={today}>
        view about() {
          <ContactLinks work={work}/>
          if work.finish is none { <WorkPace work={work}/> }
        }
        if may_change { <WorkActions work={work} on.open={@opened = value}/> }
      </WorkView>
    </div>
  }
  if @opened is some(form) {
    <WorkDialog opened={form} today={today} on.close={@opened = none}/>
  }
  if @is_adding {
    <NewWorkDialog notice_id={notice.id} on.close={@is_adding = false}/>
  }
}
