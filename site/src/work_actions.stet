// What an officer can do about a work.
import calls { Seen }
import icons { Icon }
import time { Date }
import widgets/dialog
import widgets/menus
import ../../src/cards { GivenDate, Version, WorkCard }
import ../../src/notices
import ../../src/works
import ./news_forms { NewsDialog, ReopenDialog }
import ./words
import ./work_forms { CorrectWorkDialog }

pub type Form = news | correction | reopening

// `work` is as it was shown when the form was opened. `seen` is its row's, since only that knows
// whether a colleague had just changed it.
pub data OpenForm { form: Form, work: WorkCard, seen: Seen<Version> }

pub view WorkActions(work: WorkCard, on.open: OpenForm) {
  live title = work.details.title
  live decision = calls.deciding_on(work.version)

  fn open(form: Form) { on.open(OpenForm { form, work, seen: @decision.seen }) }

  action strike(given: GivenDate) {
    skip if running

    seen = copy @decision.seen
    question = "Strike out {words.date(given.date)}{words.whose(given)}?"
    detail = "This is for a date that you logged by mistake. The log will show that you did."
    if await dialog.confirm(
      question,
      detail: detail,
      accept: "Strike it out",
      is_destructive: true,
    ) {
      await Server.works.strike_date(seen)
    }
  }

  <div class="row">
    if work.finish is none {
      <button aria-label="Log news of {@title}" on.click={open(:news)}>
        <Icon name={icons.notebook_pen}/>"Log news"
      </button>
      <menus.Menu class="ghost icon" aria-label="More about {@title}">
        view label() { <Icon name={icons.ellipsis}/> }
        <menus.MenuItem on.click={open(:correction)}>"Correct or hand over…"</menus.MenuItem>
        if work.may_strike_date and work.dates.last() is some(latest) {
          <menus.MenuItem on.click={strike(latest)}>"Strike out the last date…"</menus.MenuItem>
        }
      </menus.Menu>
    } else {
      <button class="ghost" aria-label="Reopen {@title}" on.click={open(:reopening)}>
        <Icon name={icons.rotate_ccw}/>"Reopen"
      </button>
    }
  </div>
}

// A screen draws this outside its lists, since a colleague's change can take the work off those
// while its form is open.
pub view WorkDialog(opened: OpenForm, today: Date, on.close) {
  live latest = Server.notices.file(opened.work.notice_id)
  live file = calls.keep_previous(@latest)
  live work = @file.value?.notice.works.first_where(it => it.id == opened.work.id) else opened.work
  live lines = (@file.value?.log else []).filter(
    line => line.work_id == opened.work.id or line.event is :notice_corrected(_)
  )
  live changes = @lines[..@work.version.entries - opened.work.version.entries]

  // This only moves on once a press has been stopped. `deciding_on` would let through a change that
  // comes with the answer to any call, such as signing in again.
  var seen = opened.seen

  fn catch_up() {
    // allow(unchecked-edit): They have just been told that it has changed, and are shown how.
    @seen = Seen.of(@work.version)
  }

  match opened.form {
    :news => <NewsDialog
      work={@work}
      changes={@changes}
      seen={@seen}
      today={today}
      on.stop={catch_up()}
      on.close={on.close()}
    />
    :correction => <CorrectWorkDialog
      work={@work}
      changes={@changes}
      today={today}
      on.close={on.close()}
    />
    :reopening => <ReopenDialog
      work={@work}
      changes={@changes}
      seen={@seen}
      on.stop={catch_up()}
      on.close={on.close()}
    />
  }
}
