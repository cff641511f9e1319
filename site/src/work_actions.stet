// What an officer can do about a work.
import calls
import icons { Icon }
import time { Date }
import ../../src/cards { WorkCard }
import ./news_forms { NewsDialog }

type Form = news

pub view WorkActions(work: WorkCard, today: Date) {
  live title = work.details.title
  live decision = calls.deciding_on(work.version)
  var open: Form? = none

  <div class="row">
    if work.finish is none {
      <button aria-label="Log news of {@title}" on.click={@open = :news}>
        <Icon name={icons.notebook_pen}/>"Log news"
      </button>
    }
  </div>
  match @open {
    none => {}
    some(:news) => <NewsDialog
      work={work}
      seen={@decision.seen}
      today={today}
      on.close={@open = none}
    />
  }
}
