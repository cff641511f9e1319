// The buttons for what an officer can do about a work.
import calls
import icons { Icon }
import widgets/dialog
import widgets/menus
import ../../src/cards { GivenDate, WorkCard }
import ../../src/works
import ./open_form { open }
import ./words

pub view WorkActions(work: WorkCard) {
  live title = work.details.title
  live decision = calls.deciding_on(work.version)

  action strike(given: GivenDate) {
    skip if running

    seen = copy @decision.seen
    question = "Strike out {words.date(given.date)}{words.whose(given)}?"
    detail = "This is for a date that you logged by mistake. The log will show that you did."
    if await dialog.confirm(
      question,
      detail: detail,
      accept: "Strike it out",
      is_destructive: true,
    ) {
      await Server.works.strike_date(seen)
    }
  }

  <div class="row">
    if work.finish is none {
      <button aria-label="Log news of {@title}" on.click={open(:news(work, @decision.seen))}>
        <Icon name={icons.notebook_pen}/>"Log news"
      </button>
      <menus.Menu class="ghost icon" aria-label="More about {@title}">
        view label() { <Icon name={icons.ellipsis}/> }
        <menus.MenuItem on.click={open(:correction(work))}>"Correct or hand over…"</menus.MenuItem>
        if work.may_strike_date and work.dates.last() is some(latest) {
          <menus.MenuItem on.click={strike(latest)}>"Strike out the last date…"</menus.MenuItem>
        }
      </menus.Menu>
    } else {
      <button
        class="ghost"
        aria-label="Reopen {@title}"
        on.click={open(:reopening(work, @decision.seen))}
      >
        <Icon name={icons.rotate_ccw}/>"Reopen"
      </button>
    }
  </div>
}
