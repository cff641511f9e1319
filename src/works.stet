// Adding a work to a notice, and logging what becomes of it.
import calls { Seen }
import time { Date }
import server/backend { ServerZone, Tx }
import ./access
import ./book/stamp { Note }
import ./book/work { Kind, News, Title, Work, WorkDetails }
import ./cards { Version }
import ./state { State }

// The contact is none until one has been picked.
pub data WorkForm { title: Title, kind: Kind = :dredging, contact_id: Text? }

// Returns the new work's id.
export mutation add(
  edit db: State,
  edit tx: Tx,
  zone: ServerZone,
  notice_id: Text,
  entered: WorkForm,
  expected: Date?,
) -> Text {
  stamp = access.stamp(tx, zone, :keep_book)
  _ = db.notice(notice_id)
  id = tx.new_id()
  work = Work(notice_id, details_of(db, entered), expected, stamp)
  db.works.insert(id, work)
  db.log_work(edit tx, id, work, :work_added(expected), "", stamp)
  id
}

export mutation log_news(
  edit db: State,
  edit tx: Tx,
  zone: ServerZone,
  seen: Seen<Version>,
  news: News,
  note: Note,
) {
  stamp = access.stamp(tx, zone, :keep_book)
  var work = work_as_seen(db, seen)
  work.hear(news, note, stamp)
  db.works.put(seen.value.id, work)
  db.log_work(edit tx, seen.value.id, work, :heard(news), note, stamp)
}

// Refuses if anything has been logged about the work since the person's screen showed it.
fn work_as_seen(db: State, seen: Seen<Version>) -> Work {
  id = seen.value.id
  work = db.work(id)
  seen.check_unchanged(cards.version_of_work(db, id))
  work
}

fn details_of(db: State, entered: WorkForm) -> WorkDetails {
  if entered.contact_id is some(contact_id) and db.contacts.has(contact_id) {
    return WorkDetails { title: entered.title, kind: entered.kind, contact_id }
  }

  fail calls.invalid("Choose the contact who answers for this work.", field: "contact_id")
}
