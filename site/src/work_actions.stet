// What an officer can do about a work.
import calls
import icons { Icon }
import time { Date }
import widgets/dialog
import widgets/menus
import ../../src/cards { WorkCard }
import ../../src/works
import ./news_forms { NewsDialog, ReopenDialog }
import ./words
import ./work_forms { CorrectWorkDialog }

type Form = news | correction | reopening

pub view WorkActions(work: WorkCard, today: Date) {
  live title = work.details.title
  live decision = calls.deciding_on(work.version)
  var open: Form? = none

  action strike(date: Date) {
    skip if running

    question = "Strike out {words.date(date)}?"
    detail = "This is for a date that you logged by mistake. The log will show that you did."
    if await dialog.confirm(
      question,
      detail: detail,
      accept: "Strike it out",
      is_destructive: true,
    ) {
      await Server.works.strike_date(@decision.seen)
    }
  }

  <div class="row">
    if work.finish is none {
      <button aria-label="Log news of {@title}" on.click={@open = :news}>
        <Icon name={icons.notebook_pen}/>"Log news"
      </button>
      <menus.Menu class="ghost icon" aria-label="More about {@title}">
        view label() { <Icon name={icons.ellipsis}/> }
        <menus.MenuItem on.click={@open = :correction}>"Correct or hand over…"</menus.MenuItem>
        if work.may_strike_date and work.dates.last() is some(latest) {
          <menus.MenuItem on.click={strike(latest.date)}>
            "Strike out the last date…"
          </menus.MenuItem>
        }
      </menus.Menu>
    } else {
      <button class="ghost" aria-label="Reopen {@title}" on.click={@open = :reopening}>
        <Icon name={icons.rotate_ccw}/>"Reopen"
      </button>
    }
  </div>
  match @open {
    none => {}
    some(:news) => <NewsDialog
      work={work}
      seen={@decision.seen}
      today={today}
      on.close={@open = none}
    />
    some(:correction) => <CorrectWorkDialog work={work} on.close={@open = none}/>
    some(:reopening) => <ReopenDialog work={work} seen={@decision.seen} on.close={@open = none}/>
  }
}
