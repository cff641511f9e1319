// What an officer can do about a work.
import calls { Seen }
import icons { Icon }
import time { Date }
import widgets/dialog
import widgets/menus
import ../../src/cards { GivenDate, WorkCard }
import ../../src/notices { LogLine }
import ../../src/versions { Version }
import ../../src/works
import ./log_view { Meanwhile }
import ./news_forms { NewsDialog, ReopenDialog }
import ./open_forms
import ./words
import ./work_forms { CorrectWorkDialog }

pub type Form = news | correction | reopening

// `work` is as it was shown when the form was opened. `seen` is its row's, since only that knows
// whether a colleague had just changed it.
pub data OpenForm { form: Form, work: WorkCard, seen: Seen<Version> }

pub view WorkActions(work: WorkCard) {
  live title = work.details.title
  live decision = calls.deciding_on(work.version)

  fn open(form: Form) {
    open_forms.open(:work(OpenForm { form, work, seen: @decision.seen }))
  }

  action strike(given: GivenDate) {
    skip if running

    seen = copy @decision.seen
    question = "Strike out {words.date(given.date)}{words.whose(given)}?"
    detail = "This is for a date that you logged by mistake. The log will show that you did."
    if await dialog.confirm(
      question,
      detail: detail,
      accept: "Strike it out",
      is_destructive: true,
    ) {
      await Server.works.strike_date(seen)
    }
  }

  <div class="row">
    if work.finish is none {
      <button aria-label="Log news of {@title}" on.click={open(:news)}>
        <Icon name={icons.notebook_pen}/>"Log news"
      </button>
      <menus.Menu class="ghost icon" aria-label="More about {@title}">
        view label() { <Icon name={icons.ellipsis}/> }
        <menus.MenuItem on.click={open(:correction)}>"Correct or hand over…"</menus.MenuItem>
        if work.may_strike_date and work.dates.last() is some(latest) {
          <menus.MenuItem on.click={strike(latest)}>"Strike out the last date…"</menus.MenuItem>
        }
      </menus.Menu>
    } else {
      <button class="ghost" aria-label="Reopen {@title}" on.click={open(:reopening)}>
        <Icon name={icons.rotate_ccw}/>"Reopen"
      </button>
    }
  </div>
}

pub view WorkDialog(opened: OpenForm, today: Date, on.close) {
  live latest = Server.notices.file(opened.work.notice_id)
  live file = calls.keep_previous(@latest)
  live found = @file.value?.notice.works.first_where(it => it.id == opened.work.id)
  live work = @found else opened.work
  live meanwhile = Meanwhile {
    lines: (@file.value?.log else []).filter(line => is_later_change(line, opened.work)),
    is_gone: @latest.failure?.kind == :not_found or (@file.value is not none and @found is none),
  }

  // This only moves on once a press has been stopped. `deciding_on` would let through a change that
  // comes with the answer to any call, such as signing in again.
  var seen = opened.seen

  fn catch_up() {
    // allow(unchecked-edit): They have just been told that it has changed, and are shown how.
    @seen = Seen.of(@work.version)
  }

  match opened.form {
    :news => <NewsDialog
      work={@work}
      meanwhile={@meanwhile}
      seen={@seen}
      today={today}
      on.stop={catch_up()}
      on.close={on.close()}
    />
    :correction => <CorrectWorkDialog
      work={@work}
      meanwhile={@meanwhile}
      today={today}
      on.close={on.close()}
    />
    :reopening => <ReopenDialog
      work={@work}
      meanwhile={@meanwhile}
      seen={@seen}
      on.stop={catch_up()}
      on.close={on.close()}
    />
  }
}

// This goes by ids, which keep their order even if a restore has taken entries away.
fn is_later_change(line: LogLine, shown: WorkCard) -> Bool {
  (line.work_id == shown.id or line.event is :notice_corrected(_))
    and line.id > (shown.version.last else "")
}
