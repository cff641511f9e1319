// How the page words dates and the server's cases.
import locale
import time { Date }
import ../../src/book/schedule { Outcome }
import ../../src/book/work { Kind }
import ../../src/cards { Pace }

// As in "3 Mar 2027". The month is always a word, so no reader can swap it with the day.
pub fn date(day: Date) -> Text {
  "{day.day} {locale.month_name(day.month, short: true)} {day.year}"
}

// The same, without the year if it's this one.
pub fn near_date(day: Date, today: Date) -> Text {
  if day.year != today.year { return date(day) }
  "{day.day} {locale.month_name(day.month, short: true)}"
}

// As in "Monday 8 March 2027".
pub fn day_in_full(day: Date) -> Text {
  "{locale.date(day, :weekday)} {day.day} {locale.month_name(day.month)} {day.year}"
}

pub fn days(count: Int) -> Text { count.with_noun("day", "days") }

pub fn next_check(day: Date, today: Date) -> Text {
  match time.days_between(today, day) {
    0 => "Check due today"
    1 => "Next check tomorrow"
    ahead if ahead < 0 => "Check {days(-ahead)} overdue"
    else => "Next check {near_date(day, today)}"
  }
}

pub fn pace(pace: Pace) -> Text {
  how_often = if pace.interval == 1 { "Every day" } else { "Every {pace.interval} days" }
  if pace.missed == 0 { return how_often }
  "{how_often}, after {pace.missed.with_noun("missed date", "missed dates")}"
}

pub table kind(kind: Kind) -> Str {
  :dredging     => "Dredging"
  :buoy         => "Buoy or beacon"
  :light        => "Light"
  :construction => "Construction"
  :survey       => "Survey or instruments"
  :obstruction  => "Wreck or obstruction"
  :other        => "Other"
}

pub table outcome(outcome: Outcome) -> Str {
  :awaited         => "expected"
  :kept            => "kept"
  :missed          => "missed"
  :brought_forward => "brought forward"
}
