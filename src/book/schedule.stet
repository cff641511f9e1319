// When a work is next checked. Nothing here is saved: it all follows from the dates that a contact
// has given and from today's, so no job has to run at midnight for a date to be missed.
import time
import time { Date }
import ./stamp { Stamp }
import ./work { Work, WorkDetails }

// ## Missed dates

// What became of a finish date that a contact gave.
pub type Outcome = awaited | kept | missed | brought_forward

pub fn outcome(work: Work, position: Int, today: Date) -> Outcome {
  require 0 <= position < work.estimates.size
  spec given = work.estimates[position].date
  spec is_latest = position == work.estimates.size - 1

  // Only a confirmation keeps a date. One that just passes is missed.
  claim (result is :kept)
    == (work.confirmation is some(confirmed) and confirmed.finished_on <= given)
  claim if is_latest and work.confirmation is none {
    result == if given < today { Outcome.missed } else { Outcome.awaited }
  }

  claim if is_latest and work.confirmation is not none { result is :kept | :missed }
  claim if not is_latest and result is not :kept {
    (result is :missed) == (work.estimates[position + 1].date > given)
  }

  date = work.estimates[position].date
  if work.confirmation is some(confirmation) and confirmation.finished_on <= date { return :kept }
  if work.estimates.get(position + 1) is some(next) {
    return if next.date > date { :missed } else { :brought_forward }
  }

  if work.is_finished() or date < today { :missed } else { :awaited }
}

pub fn is_past_its_date(work: Work, today: Date) -> Bool {
  not work.is_finished() and work.expected() is some(expected) and expected < today
}

// How many of this work's dates count for this contact and have that outcome.
pub fn count_dates(work: Work, contact_id: Str, wanted: Outcome, today: Date) -> Size {
  claim result == range_list(0, work.estimates.size)
    .count(i => work.contact_for_date(i) == contact_id and outcome(work, i, today) == wanted)

  var count: Size = 0
  for position in 0..work.estimates.size {
    if work.contact_for_date(position) == contact_id and outcome(work, position, today) == wanted {
      count += 1
    }
  }

  count
}

// Waiting never clears a contact's record.
pub proof fn time_never_forgives(work: Work, id: Text, earlier: Date, later: Date) {
  claim if earlier <= later {
    count_dates(work, id, :missed, earlier) <= count_dates(work, id, :missed, later)
  }
}

// Nor does it matter to their record whether, or when, a work was asked about.
pub proof fn silence_misses_no_date(work: Work, since: Date, id: Text, today: Date) {
  claim count_dates(Work { ..work, standing: :asked, since }, id, :missed, today)
    == count_dates(work, id, :missed, today)
}

// Adds up the dates that each contact has missed on these works, by contact id.
pub fn missed_by_contact(works: [Work], today: Date) -> Map<Text, Int> {
  claim every id: Text {
    (result.get(id) else 0) == works.sum(work => Int(count_dates(work, id, :missed, today)))
  }

  // No missed date is lost, or held against two contacts.
  claim result.values().sum() == works.sum(
    work => range_list(0, work.estimates.size).count(i => outcome(work, i, today) is :missed)
  )

  var totals = Map<Text, Int>()
  for done, work in works {
    invariant every id: Text {
      (totals.get(id) else 0) == works[..done].sum(it => Int(count_dates(it, id, :missed, today)))
    }

    spec before = totals
    for position in 0..work.estimates.size {
      invariant every id: Text {
        (totals.get(id) else 0)
          == (before.get(id) else 0) + range_list(0, position)
            .count(i => work.contact_for_date(i) == id and outcome(work, i, today) == :missed)
      }

      if outcome(work, position, today) is :missed {
        totals.get_or_insert(work.contact_for_date(position), 0) += 1
      }
    }
  }

  totals
}

// Nobody gains or loses a missed date because a work is handed over, or otherwise corrected.
pub proof fn a_handover_moves_no_blame(work: Work, details: WorkDetails, stamp: Stamp, id: Text) {
  claim (missed_by_contact([corrected(work, details, stamp)], stamp.day).get(id) else 0)
    == (missed_by_contact([work], stamp.day).get(id) else 0)
}

// A correction that's refused leaves the work as it was.
fn corrected(take work: Work, details: WorkDetails, stamp: Stamp) -> Work {
  work.correct(details, stamp) catch _ {}
  work
}

// ## The interval

pub type Interval = Int where 1 <= it <= 16

// The days between checks, for a contact who has missed this many dates.
pub fn interval(missed: Int) -> Interval {
  require missed >= 0

  if missed >= 4 { 1 } else { 16 >> missed }
}

pub proof fn each_miss_halves_the_interval(missed: Size) {
  claim interval(0) == 16
  claim interval(missed + 1) == max(1, interval(missed) / 2)
}

// The days until the next check, on a work that goes by this interval.
pub fn after_silence(days: Interval, unanswered: Size) -> Interval {
  match unanswered {
    0 => days
    1 => max(1, days / 2)
    else => max(1, days / 4)
  }
}

// ## The next check

// Returns none for a work that needs no more checks.
pub fn next_check(work: Work, days: Interval) -> Date? {
  // Whatever dates it has, a work is chased until it's confirmed, and never left past its interval.
  claim (result is none) == (work.confirmation is not none)
  claim if result is some(day) { 0 <= time.days_between(work.since, day) <= days }

  // A date that's still to come is followed up no later than the day after it.
  claim if result is some(day) and work.expected() is some(expected) and expected >= work.since {
    time.days_between(expected, day) <= 1
  }

  // It comes no sooner than one of those asks, unless the work is in doubt and so due at once.
  claim if result is some(day) {
    if work.standing is :in_doubt {
      day == work.since
    } else {
      day > work.since
        and (time.days_between(work.since, day) == days
          or (work.expected() is some(expected) and time.days_between(expected, day) == 1))
    }
  }

  if work.is_finished() { return none }
  work.since.plus_days(days_to_wait(work, days)) else panic("the calendar ends in the year 9999")
}

fn days_to_wait(work: Work, days: Interval) -> Int {
  if work.standing is :in_doubt { return 0 }
  match work.expected() {
    some(expected) if expected >= work.since =>
      min(days, time.days_between(work.since, expected) + 1)
    else => days
  }
}

// A contact is never left alone for longer because they've missed more dates.
pub proof fn slipping_never_delays_a_check(work: Work, fewer: Size, more: Size) {
  claim if fewer <= more {
    days_to_wait(work, interval(more)) <= days_to_wait(work, interval(fewer))
  }
}

// Nor because they've left more requests unanswered.
pub proof fn silence_never_delays_a_check(work: Work, days: Interval, fewer: Size, more: Size) {
  claim if fewer <= more {
    days_to_wait(work, after_silence(days, more)) <= days_to_wait(work, after_silence(days, fewer))
  }
}
