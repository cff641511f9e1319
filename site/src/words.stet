// How the page words dates and the server's cases.
import locale
import time { Date }
import ../../src/book/schedule { Outcome }
import ../../src/book/work { Kind, Standing }
import ../../src/cards { GivenDate }
import ../../src/outlook { Pace }

// As in "3 Mar 2027". The month is always a word, so no reader can swap it with the day.
pub fn date(day: Date) -> Text {
  "{day.day} {locale.month_name(day.month, short: true)} {day.year}"
}

// The same, without the year if it's this one.
pub fn near_date(day: Date, today: Date) -> Text {
  if day.year != today.year { return date(day) }
  "{day.day} {locale.month_name(day.month, short: true)}"
}

// As in "Monday 8 March 2027".
pub fn day_in_full(day: Date) -> Text {
  "{locale.date(day, :weekday)} {day.day} {locale.month_name(day.month)} {day.year}"
}

// This doesn't say how late a check is. When an interval halves, the check can move to a day that
// has already gone, which is no fault of the officers.
pub fn next_check(day: Date, today: Date) -> Text {
  if day <= today { return "Check due" }
  if time.days_between(today, day) == 1 {
    "Next check tomorrow"
  } else {
    "Next check {near_date(day, today)}"
  }
}

pub fn standing(standing: Standing, since: Date, today: Date) -> Text {
  when = match time.days_between(since, today) {
    0 => "today"
    1 => "yesterday"
    days => "{days} days ago"
  }

  match standing {
    :heard => "Last heard {when}"
    :asked => "Asked {when}, no reply"
    :in_doubt => "In doubt since {near_date(since, today)}"
  }
}

pub fn pace(pace: Pace) -> Text {
  how_often = if pace.interval == 1 { "Every day" } else { "Every {pace.interval} days" }
  if pace.missed == 0 { return how_often }
  "{how_often}, after {pace.missed.with_noun("missed date", "missed dates")}"
}

// What follows a date that doesn't count for the work's own contact, as in " (Iain's date)".
pub fn whose(given: GivenDate) -> Text {
  if given.counts_for is some(name) { " ({name}'s date)" } else { "" }
}

pub table kind(kind: Kind) -> Str {
  :dredging     => "Dredging"
  :buoy         => "Buoy or beacon"
  :light        => "Light"
  :construction => "Construction"
  :survey       => "Survey or instruments"
  :obstruction  => "Wreck or obstruction"
  :other        => "Other"
}

pub table outcome(outcome: Outcome) -> Str {
  :awaited         => "expected"
  :kept            => "kept"
  :missed          => "missed"
  :brought_forward => "brought forward"
}
