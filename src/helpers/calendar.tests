// Days in the year of the tests. A scene starts on Monday, March 1, just after 09:00 UTC.
import time { Date }
import server/scenarios { move_clock }

pub fn march(day: Int) -> Date { Date.of(2027, 3, day) else panic("March has no such day") }

pub fn april(day: Int) -> Date { Date.of(2027, 4, day) else panic("April has no such day") }

pub fn pass_days(days: Int) { move_clock(24h * days) }
