// A work is one thing that a notice warns of, such as a dredger or a missing buoy. This has what
// can happen to one, and schedule.stet has when it's checked.
import calls
import time { Date }
import ./blank { looks_blank }
import ./stamp { Note, Stamp }

pub type Kind = dredging | buoy | light | construction | survey | obstruction | other

pub type Title = Text
  where not it.is_blank() and it.char_count() <= 120, "Describe it in up to 120 characters."

// `second_id` is the contact to turn to if its own doesn't answer.
pub data WorkDetails { title: Title, kind: Kind, contact_id: Text, second_id: Text? = none }

// A finish date that a contact gave. `stays_with` is the id of whoever it counts for, for good: the
// second contact who gave it, or the contact who had the work when a handover left it behind.
pub data Estimate { date: Date, logged: Stamp, stays_with: Text? = none }

// `given_by` is the id of the contact who gave the news, if the work had two.
pub data Confirmation { finished_on: Date, evidence: Note, logged: Stamp, given_by: Text? = none }
  where finished_on <= logged.day

// A work is `in_doubt` when what the book says of it can't be relied on, as after a reopening.
pub type Standing = heard | asked | in_doubt

pub data Work {
  notice_id: Text,
  details: WorkDetails,
  estimates: List<Estimate> = [],  // oldest first
  confirmation: Confirmation? = none,
  standing: Standing,
  since: Date,  // the day on which it got that standing
}

// What a contact can say.
pub type News = new_date(Date) | no_change | finished(Date)

// How long someone has to strike out a date that they've logged by mistake.
pub const time_to_strike = 1h

// An old notice may be entered with a date that has already passed.
pub fn Work.new(notice_id: Str, details: WorkDetails, expected: Date?, stamp: Stamp) -> Work {
  claim if succeeds { result.confirmation is none }

  check_contacts_differ(details)
  var work = Work { notice_id, details, standing: :heard, since: stamp.day }
  if expected is some(date) {
    work.estimates.push(Estimate { date, logged: stamp })
    if date < stamp.day { work.standing = :in_doubt }
  }

  work
}

fn check_contacts_differ(details: WorkDetails) {
  if details.second_id == details.contact_id {
    fail calls.invalid("The second contact has to be someone else.", field: "second_id")
  }
}

pub fn Work.is_finished(self) -> Bool { @confirmation is not none }

fn Work.has_contact(self, contact_id: Str) -> Bool {
  contact_id == @details.contact_id or @details.second_id == contact_id
}

pub fn Work.expected(self) -> Date? {
  claim if @estimates.is_empty() {
    result is none
  } else {
    result == @estimates[@estimates.size - 1].date
  }

  @estimates.last()?.date
}

// The id of the one contact whom this date counts for.
pub fn Work.contact_for_date(self, position: Int) -> Str {
  require 0 <= position < @estimates.size

  // The claims on missed dates call this too, so only this one would notice a wrong contact.
  claim match @estimates[position].stays_with {
    some(id) => result == id
    none => result == @details.contact_id
  }

  @estimates[position].stays_with else @details.contact_id
}

pub fn Work.ask(edit self, contact_id: Str, stamp: Stamp, may_ask_second: Bool = false) {
  @check_is_open()
  if not @has_contact(contact_id) {
    fail calls.invalid(
      "“{@details.title}” has been handed to another contact, or no longer has this one as second."
    )
  }

  if contact_id != @details.contact_id and not may_ask_second {
    fail calls.invalid(
      "“{@details.title}” has fewer than two unanswered requests, so its second contact can't be asked."
    )
  }

  (@standing, @since) = (:asked, stamp.day)
}

// `giver` is the id of the contact who gave the news, which is needed if the work has two.
pub fn Work.hear(edit self, news: News, note: Note, stamp: Stamp, giver: Text? = none) {
  claim if succeeds { @is_finished() == (news is :finished(_)) }
  claim if succeeds and @confirmation is some(confirmed) { confirmed.finished_on <= stamp.day }

  @check_is_open()
  @check_giver(giver)
  match news {
    :new_date(date) => @expect_on(date, stamp, giver)
    :no_change => {}
    :finished(date) => @confirm(date, note, stamp, giver)
  }

  (@standing, @since) = (:heard, stamp.day)
}

fn Work.check_giver(self, giver: Text?) {
  if giver is some(id) and not @has_contact(id) {
    fail calls.invalid("That isn't one of this work's contacts now.", field: "giver")
  }

  if giver is none and @details.second_id is not none {
    fail calls.invalid("Say which of the two contacts gave the news.", field: "giver")
  }
}

fn Work.expect_on(edit self, date: Date, stamp: Stamp, giver: Text?) {
  if date < stamp.day {
    fail calls.invalid(
      "That date has passed. If the work is over, log it as finished.",
      field: "news.new_date",
    )
  }

  if @expected() == date {
    fail calls.invalid(
      "That's the date already expected. Choose “No change”.",
      field: "news.new_date",
    )
  }

  stays_with = if giver == @details.second_id { giver } else { none }
  @estimates.push(Estimate { date, logged: stamp, stays_with })
}

fn Work.confirm(edit self, finished_on: Date, evidence: Note, stamp: Stamp, given_by: Text?) {
  if finished_on > stamp.day {
    fail calls.invalid(
      "That day hasn't come yet. Log it as a new expected date instead.",
      field: "news.finished",
    )
  }

  if looks_blank(evidence) {
    fail calls.invalid(
      "Say how you know that it's finished. The editor relies on this.",
      field: "note",
    )
  }

  @confirmation = Confirmation { finished_on, evidence, logged: stamp, given_by }
}

// A work can be over before its notice comes out, but not by more than this.
const most_days_early = 30

// A finish that's earlier still is taken for a slip, which would turn missed dates into kept ones.
pub fn check_finish_is_recent(finished_on: Date, issued_on: Date, today: Date) {
  claim succeeds
    == (time.days_between(finished_on, today) <= 30
      or time.days_between(finished_on, issued_on) <= 30)

  // The calendar has no day before the year 0.
  earliest = min(issued_on, today).plus_days(-most_days_early) else return
  if finished_on < earliest {
    day = "{earliest.day} {time.month_names[earliest.month - 1]} {earliest.year}"
    fail calls.invalid(
      "That's too long ago. The earliest day allowed is {day}.",
      field: "news.finished",
    )
  }
}

pub fn Work.reopen(edit self, stamp: Stamp) {
  if not @is_finished() { fail calls.invalid("This work is already open.") }
  @confirmation = none
  (@standing, @since) = (:in_doubt, stamp.day)
}

// A new contact hasn't been asked anything yet, so a handover makes the work due.
pub fn Work.correct(edit self, take details: WorkDetails, stamp: Stamp) {
  // A correction that leaves the second contact alone keeps them, unless it hands the work to them.
  claim if (old @confirmation) is none and (old details.second_id) == (old @details.second_id) {
    succeeds
      and @details.contact_id == (old details.contact_id)
      and @details.second_id
        == if (old @details.second_id) == @details.contact_id {
          none
        } else {
          old @details.second_id
        }
  }

  @check_is_open()

  // A handover to the second contact leaves the work with none, unless it names another.
  if details.contact_id == @details.second_id and details.second_id == @details.second_id {
    details.second_id = none
  }

  check_contacts_differ(details)
  if details.contact_id != @details.contact_id {
    @leave_dates_behind(stamp.day)
    (@standing, @since) = (:in_doubt, stamp.day)
  }

  @details = details
}

// Only the latest date can go with the work, and only if it hasn't passed.
fn Work.leave_dates_behind(edit self, today: Date) {
  @estimates = List.filled_by(@estimates.size, position => {
    estimate = @estimates[position]
    is_over = position < @estimates.size - 1 or estimate.date < today
    if is_over {
      Estimate { ..estimate, stays_with: Text(@contact_for_date(position)) }
    } else {
      estimate
    }
  })
}

pub fn Work.may_strike_date(self, stamp: Stamp) -> Bool {
  latest = @estimates.last() else return false
  not @is_finished()
    and latest.logged.by == stamp.by
    and stamp.at - latest.logged.at <= time_to_strike
}

// Takes back the latest date, so that a slip of the finger isn't held against the contact.
pub fn Work.strike_date(edit self, stamp: Stamp) -> Date {
  @check_is_open()
  if not @may_strike_date(stamp) {
    fail calls.forbidden("A date can only be struck out by whoever logged it, within an hour.")
  }

  struck = @estimates.pop() else panic("may_strike_date has just found it")
  (@standing, @since) = (:in_doubt, stamp.day)
  struck.date
}

fn Work.check_is_open(self) {
  if @is_finished() {
    fail calls.invalid("“{@details.title}” has already been confirmed finished.")
  }
}
