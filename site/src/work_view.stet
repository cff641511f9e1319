// A work, as every screen shows it.
import icons { Icon }
import time { Date }
import ../../src/book/work { Kind }
import ../../src/cards { GivenDate, WorkCard }
import ./words

// `children` goes under the title.
pub view WorkView(work: WorkCard, today: Date, children: view()) {
  <article class="work" aria-label={work.details.title} tabindex="-1">
    <span class="symbol" title={words.kind(work.details.kind)}>
      <KindIcon kind={work.details.kind}/>
    </span>
    <div class="body">
      <div class="heading">
        <h3>{work.details.title}</h3>
        if work.next_check is some(day) {
          <span class="badge check" class.caution={day <= today}>
            {words.next_check(day, today)}
          </span>
        }
      </div>
      children()
      <DateTrail dates={work.dates} today={today}/>
    </div>
  </article>
}

view KindIcon(kind: Kind) {
  match kind {
    :dredging => <Icon name={icons.ship}/>
    :buoy => <Icon name={icons.life_buoy}/>
    :light => <Icon name={icons.lightbulb_off}/>
    :construction => <Icon name={icons.construction}/>
    :survey => <Icon name={icons.radar}/>
    :obstruction => <Icon name={icons.triangle_alert}/>
    :other => <Icon name={icons.flag}/>
  }
}

// Every finish date that has been given, in order, with what became of it.
view DateTrail(dates: [GivenDate], today: Date) {
  <ol class="trail" aria-label="Finish dates given">
    for i, given in dates key i {
      <li class={given.outcome.name}>
        <b>{words.near_date(given.date, today)}</b>
        " {words.outcome(given.outcome)}"
      </li>
    }
    if dates.is_empty() { <li>"No finish date given"</li> }
  </ol>
}
