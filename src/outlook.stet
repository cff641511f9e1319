// What every query works out first, since a work's next check depends on its contact's other works.
import time { Date }
import server/backend { ServerZone, User }
import ./book/schedule { Interval }
import ./book/silence { Silence }
import ./book/stamp { Stamp }
import ./book/work { Work }
import ./office
import ./state { State }

// Who is looking at the book and when, and how many dates each contact has missed by then.
pub data Outlook { viewer: Stamp, rank: Int, missed_by_contact: Map<Text, Int> }

pub fn Outlook.new(db: State, user: User, now: Moment, zone: ServerZone) -> Outlook {
  claim result.viewer.day == office.today(now, zone)
  claim every id: Text {
    (result.missed_by_contact.get(id) else 0) == db.works_in_force()
      .sum(work => Int(schedule.count_dates(work, id, :missed, result.viewer.day)))
  }

  viewer = Stamp(user.id, now, zone)
  Outlook {
    viewer,
    rank: user.role,
    missed_by_contact: schedule.missed_by_contact(db.works_in_force(), viewer.day),
  }
}

pub fn Outlook.today(self) -> Date { @viewer.day }

// How often a contact is checked, and why.
pub data Pace { missed: Int, interval: Interval }

pub fn Outlook.pace(self, contact_id: Str) -> Pace {
  claim result.missed == (@missed_by_contact.get(contact_id) else 0)
  claim result.interval == max(1, 16 / (1 << result.missed))

  missed = @missed_by_contact.get(contact_id) else 0
  Pace { missed, interval: schedule.interval(missed) }
}

// The id of the contact whose interval a work goes by.
pub fn Outlook.pace_setter(self, work: Work) -> Text {
  if work.details.second_id is some(second_id)
      and not work.estimates.is_empty()
      and work.contact_for_date(work.estimates.size - 1) == second_id
      and @pace(second_id).interval < @pace(work.details.contact_id).interval {
    return second_id
  }

  work.details.contact_id
}

pub fn Outlook.next_check(self, work: Work, silence: Silence) -> Date? {
  spec own = schedule.interval(@missed_by_contact.get(work.details.contact_id) else 0)
  spec days = if work.estimates.last()?.stays_with is some(id) and work.details.second_id == id {
    min(own, schedule.interval(@missed_by_contact.get(id) else 0))
  } else {
    own
  }

  spec divisor = if silence.unanswered == 0 { 1 } else if silence.unanswered == 1 { 2 } else { 4 }
  claim result == schedule.next_check(work, max(1, days / divisor))

  interval = @pace(@pace_setter(work)).interval
  schedule.next_check(work, schedule.after_silence(interval, silence.unanswered))
}
