// How the page words dates and the server's cases.
import locale
import time { Date }

// As in "3 Mar 2027". The month is always a word, so no reader can swap it with the day.
pub fn date(day: Date) -> Text {
  "{day.day} {locale.month_name(day.month, short: true)} {day.year}"
}
