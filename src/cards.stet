// Contacts, works and notices as the screens show them, with all that follows from today's date
// worked out.
import email { Email }
import time { Date }
import server/backend { User }
import ./access
import ./account
import ./book/contact { Contact }
import ./book/log { Replaced }
import ./book/notice { Notice, NoticeDetails }
import ./book/schedule { Outcome }
import ./book/silence { Silence }
import ./book/withdrawal { Status }
import ./book/work { Standing, Work, WorkDetails }
import ./outlook { Outlook, Pace }
import ./state { State }
import ./versions { ReachVersion, Version }

// ## Contacts

pub data ReachCard {
  phone: Text,
  email: Email?,
  hints: Text,
  by_phone: ReachVersion?,
  by_email: ReachVersion?,
}

// `reach` is none for someone who may not see it.
pub data ContactCard { key id: Text, name: Text, organization: Text, reach: ReachCard?, pace: Pace }

pub fn contact_card(db: State, user: User, outlook: Outlook, id: Str) -> ContactCard {
  contact = db.contact(id)
  ContactCard {
    id,
    name: contact.name,
    organization: contact.organization,
    reach: access.reach_of(db, user, id).map(it => ReachCard {
      phone: it.phone,
      email: it.email,
      hints: it.hints,
      by_phone: versions.of_reach(db, user, id, :phone),
      by_email: versions.of_reach(db, user, id, :email),
    }),
    pace: outlook.pace(id),
  }
}

// ## Works

pub data Second { id: Text, name: Text, organization: Text }

// `counts_for` is a contact's name, unless it counts for the work's own contact.
pub data GivenDate { date: Date, outcome: Outcome, counts_for: Text? }

// `given_by` is a contact's name, if the work had two.
pub data Finish {
  date: Date,
  evidence: Text,
  given_by: Text?,
  confirmed_by: Text,
  confirmed_on: Date,
}

// The newest note in a work's log, which is what someone needs before they ring.
pub data LastWord { note: Text, by: Text, day: Date }

fn last_word(db: State, work_id: Str) -> LastWord? {
  for row in db.log.all_with_key(it => it.work, work_id).reversed() {
    entry = row.value()
    if entry.note.is_blank() { continue }
    return LastWord {
      note: entry.note,
      by: account.name_of(db, entry.logged.by),
      day: entry.logged.day,
    }
  }

  none
}

pub data WorkCard {
  key id: Text,
  version: Version,
  details: WorkDetails,
  notice_id: Text,
  notice_number: Text,
  place: Text,
  contact_name: Text,
  organization: Text,
  second: Second?,
  pace: Pace,  // the one that it goes by
  is_at_seconds_pace: Bool,
  dates: List<GivenDate>,  // oldest first
  standing: Standing,
  since: Date,
  silence: Silence,
  calls_for_second: Bool,  // whether a second contact can be asked, if it has one
  next_check: Date?,
  last_word: LastWord?,
  finish: Finish?,
  may_strike_date: Bool,
}

fn given_dates(db: State, outlook: Outlook, work: Work) -> List<GivenDate> {
  // The proof in privacy.stet can follow the book into a list's `map`, but not into `filled_by`.
  names = work.estimates.map(estimate => {
    id = try estimate.stays_with
    if id == work.details.contact_id { none } else { some(Text(db.contact_of_work(id).name)) }
  })

  List.filled_by(work.estimates.size, position => GivenDate {
    date: work.estimates[position].date,
    outcome: schedule.outcome(work, position, outlook.today()),
    counts_for: names[position],
  })
}

pub fn work_card(db: State, outlook: Outlook, id: Str, work: Work) -> WorkCard {
  contact = db.contact_of_work(work.details.contact_id)
  notice = db.notices.get(work.notice_id) else panic("a work's notice is in the book")
  pace_setter = outlook.pace_setter(work)
  silence = db.silence_of(id)
  WorkCard {
    id,
    version: versions.of_work(db, id, work),
    details: work.details,
    notice_id: work.notice_id,
    notice_number: notice.details.number,
    place: notice.details.place,
    contact_name: contact.name,
    organization: contact.organization,
    second: work.details.second_id.map(second_id => {
      Contact { name, organization } = db.contact_of_work(second_id)
      Second { id: second_id, name, organization }
    }),
    pace: outlook.pace(pace_setter),
    is_at_seconds_pace: pace_setter != work.details.contact_id,
    dates: given_dates(db, outlook, work),
    standing: work.standing,
    since: work.since,
    silence,
    calls_for_second: silence.calls_for_second(),
    next_check: outlook.next_check(work, silence),
    last_word: last_word(db, id),
    finish: work.confirmation.map(it => Finish {
      date: it.finished_on,
      evidence: it.evidence,
      given_by: it.given_by.map(giver => Text(db.contact_of_work(giver).name)),
      confirmed_by: account.name_of(db, it.logged.by),
      confirmed_on: it.logged.day,
    }),
    may_strike_date: work.may_strike_date(outlook.viewer),
  }
}

// ## Notices

pub data Withdrawal { by: Text, day: Date }

pub data LateCorrection { replaced: List<Replaced>, by: Text, day: Date }

// Whatever shows a notice as ready shows these with it, newest first.
pub fn late_corrections(db: State, notice_id: Str, status: Status) -> List<LateCorrection> {
  if status is not :ready { return [] }
  withdrawal.late_corrections(db.log_of(notice_id)).reversed().map(entry => {
    :notice_corrected(replaced) = entry.event else panic("these are all corrections")
    LateCorrection { replaced, by: account.name_of(db, entry.logged.by), day: entry.logged.day }
  })
}

pub data NoticeCard {
  key id: Text,
  version: Version,
  details: NoticeDetails,
  status: Status,
  late_corrections: List<LateCorrection>,
  works: List<WorkCard>,
  withdrawal: Withdrawal?,
  refusal: Text?,  // why the viewer may not withdraw it
}

pub fn notice_card(db: State, outlook: Outlook, id: Str, notice: Notice) -> NoticeCard {
  works = db.works_of(id)
  status = withdrawal.status(notice, works)
  NoticeCard {
    id,
    version: versions.of_notice(db, id),
    details: notice.details,
    status,
    late_corrections: late_corrections(db, id, status),
    works: db.works
      .all_with_key(it => it.notice, id)
      .map(row => work_card(db, outlook, row.key(), row.value())),
    withdrawal: notice.withdrawal.map(it => Withdrawal {
      by: account.name_of(db, it.by),
      day: it.day,
    }),
    refusal: access.withdrawal_refusal(outlook.viewer.by, outlook.rank, works, db.log_of(id)),
  }
}
