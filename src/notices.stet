// Entering a notice, correcting it, and reading all that the book has on it.
import calls { Edit }
import time { Date }
import server/backend { Now, ServerZone, Tx, User }
import ./access
import ./account
import ./book/blank { check_can_be_seen }
import ./book/log { Entry, Event, Replaced }
import ./book/notice { Notice, NoticeDetails, number_key }
import ./cards { NoticeCard }
import ./outlook { Outlook }
import ./rules
import ./state { State }

// `work` is the title of the work that the line is about, if any, and `contact` is a name.
// `destination` is the number or address that a request went to, for someone who may see it.
pub data LogLine {
  key id: Text,
  work_id: Text?,
  work: Text?,
  event: Event,
  contact: Text?,
  destination: Text?,
  note: Text,
  by: Text,
  day: Date,
}

// The log has the newest line first.
pub data NoticeFile { today: Date, notice: NoticeCard, log: List<LogLine> }

export query file(user: User, db: State, now: Now, zone: ServerZone, id: Text) -> NoticeFile {
  notice = db.notice(id)
  outlook = Outlook(db, user, now, zone)

  // The proof in privacy.stet can follow a private table into a list's `map`, but not a walk's.
  entries = db.log.all().under(id).reversed().to_list()
  lines = entries.map(((key, entry)) => log_line(db, user, key, entry))
  NoticeFile {
    today: outlook.today(),
    notice: cards.notice_card(db, outlook, id, notice),
    log: lines,
  }
}

fn log_line(db: State, user: User, key: (Text, Text), entry: Entry) -> LogLine {
  Entry { work_id, event, note, logged, contact } = entry
  work = work_id.map(it => (db.works.get(it) else panic("no work is deleted")).details.title)
  LogLine {
    id: key.1,
    work_id,
    work,
    event,
    contact: contact?.name,
    destination: access.destination_of(db, user, key),
    note,
    by: account.name_of(db, logged.by),
    day: logged.day,
  }
}

// Returns the new notice's id.
export mutation add(edit db: State, edit tx: Tx, zone: ServerZone, details: NoticeDetails) -> Text {
  stamp = access.stamp(tx, zone, :keep_book)
  check_texts(details, none)
  check_number_is_free(db, details.number)
  id = tx.new_id()
  db.notices.insert(id, Notice { details })
  db.log.insert((id, tx.new_id()), Entry { event: :notice_entered, logged: stamp })
  id
}

export mutation correct(
  edit db: State,
  edit tx: Tx,
  zone: ServerZone,
  id: Text,
  change: Edit<NoticeDetails>,
) -> NoticeDetails {
  stamp = access.stamp(tx, zone, :keep_book)
  notice = db.notice_in_force(id)
  details = change.over(notice.details)
  if details == notice.details { return details }

  check_texts(details, notice.details)
  if number_key(details.number) != number_key(notice.details.number) {
    check_number_is_free(db, details.number)
  }

  event = Event.notice_corrected(differences(notice.details, details))
  db.notices.put(id, Notice { ..notice, details })
  db.log.insert((id, tx.new_id()), Entry { event, logged: stamp })
  details
}

fn differences(was: NoticeDetails, now: NoticeDetails) -> List<Replaced> {
  claim rules.keeps_details(result, was, now)

  (was_issued, now_issued) = (Text("{was.issued_on}"), Text("{now.issued_on}"))
  log.replaced([
    ("Number", was.number, now.number),
    ("Issue date", was_issued, now_issued),
    ("Place", was.place, now.place),
    ("Subject", was.subject, now.subject),
    ("Charts", was.charts, now.charts),
    ("Wording", was.wording, now.wording),
  ])
}

fn check_texts(details: NoticeDetails, was: NoticeDetails?) {
  check_can_be_seen("number", details.number, was: was?.number)
  check_can_be_seen("place", details.place, was: was?.place)
  check_can_be_seen("subject", details.subject, was: was?.subject)
}

fn check_number_is_free(db: State, number: Str) {
  key = number_key(number)
  if db.notices.count_by(it => it.number, key) == 0 { return }
  other = db.notices.all_with_key(it => it.number, key).values()[0]
  fail calls.invalid(
    "That number is in the book already, for {other.details.place}.",
    field: "number",
  )
}
