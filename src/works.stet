// Adding a work to a notice.
import calls
import time { Date }
import server/backend { ServerZone, Tx }
import ./access
import ./book/log { Event }
import ./book/work { Kind, Title, Work, WorkDetails }
import ./state { State }

// The contact is none until one has been picked.
pub data WorkForm { title: Title, kind: Kind = :dredging, contact_id: Text? }

// Returns the new work's id.
export mutation add(
  edit db: State,
  edit tx: Tx,
  zone: ServerZone,
  notice_id: Text,
  entered: WorkForm,
  expected: Date?,
) -> Text {
  stamp = access.stamp(tx, zone, :keep_book)
  _ = db.notice(notice_id)
  id = tx.new_id()
  work = Work(notice_id, details_of(db, entered), expected, stamp)
  db.works.insert(id, work)
  db.log_work(edit tx, id, work, Event.work_added(expected), "", stamp)
  id
}

fn details_of(db: State, entered: WorkForm) -> WorkDetails {
  if entered.contact_id is some(contact_id) and db.contacts.has(contact_id) {
    return WorkDetails { title: entered.title, kind: entered.kind, contact_id }
  }

  fail calls.invalid("Choose the contact who answers for this work.", field: "contact_id")
}
