// A notice's log, and a contact's.
import ../../src/book/log { Event, Replaced }
import ../../src/contacts { CorrectionLine }
import ../../src/notices { LogLine }
import ./words

const lines_at_first = 12

pub view Log(lines: [LogLine]) {
  var shows_all = false
  live shown = if @shows_all { lines.size } else { min(lines.size, lines_at_first) }

  <ol class="log">
    for line in lines[..@shown] {
      <li>
        <strong>
          {describe(line.event, line.contact)}
          if line.destination is some(destination) {
            if line.event is :asked(:phone) { ", on " } else { ", at " }
            <span class="destination">{destination}</span>
          }
        </strong>
        if line.event is :heard(_) and line.contact is some(name) {
          <span class="giver">"Given by {name}"</span>
        }
        if line.work is some(title) { <span class="muted">{title}</span> }
        if line.event is :notice_corrected(fields) | :work_corrected(fields) {
          <ReplacedFields fields={fields}/>
        }
        if not line.note.is_blank() { <q>{line.note}</q> }
        <small class="muted">"{line.by}, {words.date(line.day)}"</small>
      </li>
    }
  </ol>
  if @shown < lines.size {
    <button type="button" class="link" on.click={@shows_all = true}>
      "Show all {lines.size} entries"
    </button>
  }
}

pub view ContactLog(lines: [CorrectionLine]) {
  <ol class="log">
    for line in lines {
      <li>
        <strong>"Contact corrected"</strong>
        <ReplacedFields fields={line.replaced}/>
        for field in line.changed { <span>"{field} changed"</span> }
        <small class="muted">"{line.by}, {words.date(line.day)}"</small>
      </li>
    }
  </ol>
}

pub view ReplacedFields(fields: [Replaced]) {
  for it in fields key it.field {
    <span class="was">
      if it.was.is_empty() { "{it.field} was blank" } else { "{it.field} was “{it.was}”" }
    </span>
  }
}

fn describe(event: Event, contact: Text?) -> Text {
  match event {
    :notice_entered => "Notice entered"
    :notice_corrected(_) => "Notice corrected"
    :work_added(some(date)) => "Work added, to finish {words.date(date)}"
    :work_added(none) => "Work added, with no finish date"
    :work_corrected(_) => "Work corrected"
    :handed_over(name) => "Handed over to {name}"
    :changed_hands(from, to) => "Handed over from {from} to {to}"
    :second_changed(some(from), some(to)) => "Second contact changed from {from} to {to}"
    :second_changed(none, some(to)) => "{to} named as second contact"
    :second_changed(from, none) => "{from else "Nobody"} removed as second contact"
    :date_struck(date) => "{words.date(date)} struck out as a mistake"
    :reopened => "Reopened"
    :withdrawn => "Notice withdrawn"
    :asked(channel) => if contact is some(name) {
      "Asked {name} by {channel.name}"
    } else {
      "Asked by {channel.name}"
    }
    :heard(:no_change) => "No change reported"
    :heard(:new_date(date)) => "Now expected {words.date(date)}"
    :heard(:finished(date)) => "Confirmed finished on {words.date(date)}"
  }
}
