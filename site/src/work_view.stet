// A work, as every screen shows it.
import icons { Icon }
import time { Date }
import ../../src/book/work { Kind }
import ../../src/cards { GivenDate, WorkCard }
import ./pace_view { PaceLadder }
import ./words

// `about` goes under the title, and `children` is for buttons, which only show if `may_change`.
pub view WorkView(work: WorkCard, today: Date, may_change: Bool, about: view(), children: view()) {
  <article
    class="work"
    class.finished={work.finish is not none}
    aria-label={work.details.title}
    tabindex="-1"
  >
    <span
      class="symbol"
      role="img"
      tabindex="0"
      aria-label={words.kind(work.details.kind)}
      data-tip={words.kind(work.details.kind)}
    >
      <KindIcon kind={work.details.kind}/>
    </span>
    <div class="body">
      <div><h3>{work.details.title}</h3>about()</div>
      <DateTrail dates={work.dates} today={today}/>
      <Unanswered work={work} today={today}/>
      if may_change and wants_second(work, today) {
        <p class="suggestion">"Consider naming a second contact, under “Correct or hand over”."</p>
      }
      <Quotation work={work} today={today}/>
    </div>
    <div class="state">
      if work.finish is some(finish) {
        <span class="badge success">"Finished {words.near_date(finish.date, today)}"</span>
      }
      if work.next_check is some(day) {
        <span class="badge check" class.caution={day <= today}>{words.next_check(day, today)}</span>
        <small class="standing">{words.standing(work.standing, work.since, today)}</small>
      }
      if may_change { children() }
    </div>
  </article>
}

pub view Unanswered(work: WorkCard, today: Date) {
  if work.silence.first_asked is some(first) {
    <p class="unanswered">
      "{work.silence.unanswered.with_noun("unanswered request", "unanswered requests")} "
      "since {words.near_date(first, today)}"
    </p>
  }
}

fn wants_second(work: WorkCard, today: Date) -> Bool {
  work.calls_for_second and work.second is none and work.next_check is some(day) and day <= today
}

// The evidence for a finish, or else the last thing that was noted.
view Quotation(work: WorkCard, today: Date) {
  if work.finish is some(finish) {
    <blockquote>
      <q>{finish.evidence}</q>
      <small>
        if finish.given_by is some(giver) {
          "Given by {giver}, and logged by "
        } else {
          "Confirmed by "
        }
        "{finish.confirmed_by}, {words.near_date(finish.confirmed_on, today)}"
      </small>
    </blockquote>
  } else if work.last_word is some(word) {
    <blockquote>
      <q>{word.note}</q>
      <small>"{word.by}, {words.near_date(word.day, today)}"</small>
    </blockquote>
  }
}

// For a work's form, which a link would take them away from.
pub view UnderNotice(work: WorkCard) {
  <p class="under-notice">"Under notice " <b>"{work.notice_number} {work.place}"</b></p>
}

pub view NoticeLink(work: WorkCard) {
  <p><a href="/notices/{work.notice_id}">"{work.notice_number} {work.place}"</a></p>
}

// Links to the work's contacts, apart from the one under whose name it's being shown.
pub view ContactLinks(work: WorkCard, under: Text? = none) {
  if under != work.details.contact_id {
    <p class="own-contact">
      if under is not none { <span class="muted">"Own contact: "</span> }
      <a href="/contacts/{work.details.contact_id}">{work.contact_name}</a> ", {work.organization}"
    </p>
  }
  if work.second is some(second) and under != second.id {
    <p class="second-contact">
      <span class="muted">"Second contact: "</span>
      <a href="/contacts/{second.id}">{second.name}</a> ", {second.organization}"
    </p>
  }
}

// The interval that the work goes by, and whose that is if it has two contacts.
pub view WorkPace(work: WorkCard) {
  <PaceLadder pace={work.pace}/>
  if work.second is some(second) {
    <small class="muted pace-setter">
      "It goes by {if work.is_at_seconds_pace { second.name } else { work.contact_name }}'s interval."
    </small>
  }
}

view KindIcon(kind: Kind) {
  match kind {
    :dredging => <Icon name={icons.ship}/>
    :buoy => <Icon name={icons.life_buoy}/>
    :light => <Icon name={icons.lightbulb_off}/>
    :construction => <Icon name={icons.construction}/>
    :survey => <Icon name={icons.radar}/>
    :obstruction => <Icon name={icons.triangle_alert}/>
    :other => <Icon name={icons.flag}/>
  }
}

// Every finish date that has been given, in order, with what became of it.
view DateTrail(dates: [GivenDate], today: Date) {
  <ol class="trail" aria-label="Finish dates given">
    for i, given in dates key i {
      <li class={given.outcome.name}>
        <b>{words.near_date(given.date, today)}</b>
        " {words.outcome(given.outcome)}{words.whose(given)}"
      </li>
    }
    if dates.is_empty() { <li>"No finish date given"</li> }
  </ol>
}
