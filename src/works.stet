// Adding a work to a notice, and logging what becomes of it.
import calls { Edit, Seen }
import time { Date }
import server/backend { ServerZone, Tx }
import ./access
import ./book/blank { check_can_be_seen, looks_blank }
import ./book/log
import ./book/stamp { Note, Stamp }
import ./book/work { Estimate, Kind, News, Title, Work, WorkDetails, check_finish_is_recent }
import ./office
import ./roles { Role }
import ./state { State }
import ./versions { Version }

// The contact is none until one has been picked.
pub data WorkForm {
  title: Title,
  kind: Kind = :dredging,
  contact_id: Text?,
  second_id: Text? = none,
}

pub fn WorkForm.of(details: WorkDetails) -> WorkForm {
  WorkDetails { title, kind, contact_id, second_id } = details
  WorkForm { title, kind, contact_id, second_id }
}

// Returns the new work's id.
export mutation add(
  edit db: State,
  edit tx: Tx,
  zone: ServerZone,
  notice_id: Text,
  entered: WorkForm,
  expected: Date?,
) -> Text {
  stamp = access.stamp(tx, zone, :keep_book)
  _ = db.notice_in_force(notice_id)
  check_can_be_seen("title", entered.title)
  id = tx.new_id()
  work = Work(notice_id, details_of(db, entered), expected, stamp)
  db.works.insert(id, work)
  db.log_work(edit tx, id, work, :work_added(expected), "", stamp)
  log_second(edit db, edit tx, id, work, was: none, stamp)
  id
}

export mutation log_news(
  edit db: State,
  edit tx: Tx,
  zone: ServerZone,
  seen: Seen<Version>,
  news: News,
  note: Note,
  giver: Text? = none,
) {
  // An officer's news of an open work is refused only if their screen is out of date, it doesn't
  // say which of the work's contacts gave it, or it can't be so.
  spec was = old db.works.row(seen.value.id)
  spec today = office.today(old tx.now, zone)
  claim succeeds
    == (old tx.role >= Role.officer.rank()
      and was is some(open)
      and open.confirmation is none
      and old db.is_in_force(open.notice_id)
      and is_up_to_date(old db, seen.value)
      and if giver is none {
        open.details.second_id is none
      } else {
        giver == open.details.contact_id or giver == open.details.second_id
      }
      and match news {
        :new_date(date) => date >= today and open.expected() != date
        :no_change => true
        :finished(date) => date <= today
          and not looks_blank(note)
          and (old db.notices.row(open.notice_id)) is some(notice)
          and (time.days_between(date, today) <= 30
            or time.days_between(date, notice.details.issued_on) <= 30)
      })

  // What's saved is what they said, and the earlier dates and the other works are left alone.
  claim db.works.differs_only_at(old db.works, seen.value.id)
  claim if succeeds and was is some(earlier) and db.works.row(seen.value.id) is some(saved) {
    saved.details == earlier.details
      and if news is :new_date(date) {
        identical(
          saved.estimates[..],
          earlier.estimates + [
            Estimate {
              date,
              logged: Stamp(old tx.user_id, old tx.now, zone),
              stays_with: if giver == earlier.details.second_id { giver } else { none },
            },
          ],
        )
      } else {
        identical(saved.estimates, earlier.estimates)
      }
  }

  claim if succeeds {
    db.works.row(seen.value.id) is some(saved) and match news {
      :new_date(date) => saved.expected() == date and saved.confirmation is none
      :no_change => saved.expected() == was?.expected() and saved.confirmation is none
      :finished(date) => saved.confirmation?.finished_on == date
        and saved.confirmation?.evidence == note
        and saved.confirmation?.given_by == giver
    }
  }

  stamp = access.stamp(tx, zone, :keep_book)
  var work = work_as_seen(db, seen)
  work.hear(news, note, stamp, giver: giver)
  if news is :finished(date) {
    check_finish_is_recent(date, db.notice(work.notice_id).details.issued_on, stamp.day)
  }

  db.works.put(seen.value.id, work)
  db.log_work(edit tx, seen.value.id, work, :heard(news), note, stamp, contact_id: giver)
}

export mutation correct(
  edit db: State,
  edit tx: Tx,
  zone: ServerZone,
  id: Text,
  change: Edit<WorkForm>,
) -> WorkForm {
  stamp = access.stamp(tx, zone, :keep_book)
  var work = db.work_in_force(id)
  was = WorkForm.of(work.details)
  entered = change.over(was)
  if entered == was { return entered }

  check_can_be_seen("title", entered.title, was: was.title)
  outgoing = db.contact(work.details.contact_id)
  work.correct(details_of(db, entered), stamp)
  db.works.put(id, work)
  replaced =
    log.replaced([("Title", was.title, entered.title), ("Kind", was.kind.name, entered.kind.name)])
  if not replaced.is_empty() {
    db.log_work(edit tx, id, work, :work_corrected(replaced), "", stamp)
  }

  if entered.contact_id != was.contact_id {
    incoming = db.contact(work.details.contact_id)
    db.log_work(
      edit tx,
      id,
      work,
      :changed_hands(from: outgoing.name, to: incoming.name),
      "",
      stamp,
    )
  }

  log_second(edit db, edit tx, id, work, was.second_id, stamp)
  WorkForm.of(work.details)
}

// Logs the naming, change or removal of the work's second contact, if there has been one.
fn log_second(edit db: State, edit tx: Tx, id: Str, work: Work, was: Text?, stamp: Stamp) {
  if work.details.second_id == was { return }
  from = was.map(it => Text(db.contact_of_work(it).name))
  to = work.details.second_id.map(it => Text(db.contact_of_work(it).name))
  db.log_work(edit tx, id, work, :second_changed(from, to), "", stamp)
}

export mutation strike_date(edit db: State, edit tx: Tx, zone: ServerZone, seen: Seen<Version>) {
  // So it's the date that they were shown, and not a later one.
  claim if succeeds { is_up_to_date(old db, seen.value) }

  stamp = access.stamp(tx, zone, :keep_book)
  var work = work_as_seen(db, seen)
  struck = work.strike_date(stamp)
  db.works.put(seen.value.id, work)
  db.log_work(edit tx, seen.value.id, work, :date_struck(struck), "", stamp)
}

export mutation reopen(
  edit db: State,
  edit tx: Tx,
  zone: ServerZone,
  seen: Seen<Version>,
  reason: Note,
) {
  // So it's the confirmation that they were shown, and not a later one.
  claim if succeeds { is_up_to_date(old db, seen.value) }

  stamp = access.stamp(tx, zone, :keep_book)
  var work = work_as_seen(db, seen)
  if looks_blank(reason) {
    fail calls.invalid("Say why it's being reopened.", field: "reason")
  }

  work.reopen(stamp)
  db.works.put(seen.value.id, work)
  db.log_work(edit tx, seen.value.id, work, :reopened, reason, stamp)
}

// The log only grows, so a screen from before an entry about the work, or from before a correction
// of its notice, counted fewer. One from before a restore may have had another last entry.
spec fn is_up_to_date(db: State, shown: Version) -> Bool {
  db.works.row(shown.id) is some(work)
    and shown.entries
      == versions.entries_about(db, shown.id) + versions.corrections_of(db, work.notice_id)
    and shown.last == versions.last_change_to(db, shown.id, work.notice_id)
}

// Refuses if the work or its notice has changed since the person's screen showed it.
fn work_as_seen(db: State, seen: Seen<Version>) -> Work {
  claim if succeeds { is_up_to_date(db, seen.value) }

  id = seen.value.id
  work = db.work_in_force(id)
  seen.check_unchanged(versions.of_work(db, id, work))
  work
}

fn details_of(db: State, entered: WorkForm) -> WorkDetails {
  WorkForm { title, kind, second_id, .. } = entered
  if second_id is some(id) and not db.contacts.has(id) {
    fail calls.invalid("Choose a second contact from the book, or none.", field: "second_id")
  }

  if entered.contact_id is some(contact_id) and db.contacts.has(contact_id) {
    return WorkDetails { title, kind, contact_id, second_id }
  }

  fail calls.invalid("Choose the contact who answers for this work.", field: "contact_id")
}
