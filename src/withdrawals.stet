// Withdrawing a notice whose works are all over.
import calls { Seen }
import time { Date }
import server/backend { Now, ServerZone, Tx, User }
import ./access
import ./account
import ./book/log { Entry }
import ./book/notice { Notice }
import ./book/withdrawal
import ./cards { NoticeCard }
import ./outlook { Outlook }
import ./roles { Role }
import ./rules
import ./state { State }
import ./versions { Version }

// `ready` starts with the oldest notice.
pub data Desk { today: Date, ready: List<NoticeCard> }

export query desk(user: User, db: State, now: Now, zone: ServerZone) -> Desk {
  outlook = Outlook(db, user, now, zone)
  var ready = List<NoticeCard>()
  for id in db.ids_in_force() {
    notice = db.notice(id)
    if withdrawal.status(notice, db.works_of(id)) is :ready {
      ready.push(cards.notice_card(db, outlook, id, notice))
    }
  }

  Desk { today: outlook.today(), ready }
}

pub data Withdrawn { key id: Text, number: Text, place: Text, by: Text, day: Date }

// What was withdrawn on these two days and those between, starting with the latest day.
export query bulletin(_user: User, db: State, first: Date, last: Date) -> List<Withdrawn> {
  claim succeeds == (first <= last)

  // So bulletins that don't overlap share no withdrawal, and those that leave no gap miss none.
  claim if succeeds {
    every id: Text {
      result.any(line => line.id == id) == db.was_withdrawn_in(id, first, last)
    }
  }

  if first > last { fail calls.invalid("The first day can't be after the last.") }
  db.ids_withdrawn_in(first, last).reversed().map(id => bulletin_line(db, id))
}

fn bulletin_line(db: State, id: Str) -> Withdrawn {
  claim result.id == id

  some(Notice { details, withdrawal: some(stamp) }) =
    db.notices.get(id) else panic("this index has only withdrawn notices")
  by = account.name_of(db, stamp.by)
  Withdrawn { id, number: details.number, place: details.place, by, day: stamp.day }
}

// `seen` is the notice's version, so an editor can't withdraw on evidence that they weren't shown.
export mutation withdraw(edit db: State, edit tx: Tx, zone: ServerZone, seen: Seen<Version>) {
  // The rules say when it mustn't go through. This adds that otherwise it does.
  spec works = old db.works_of(seen.value.id)
  claim succeeds
    == (old tx.role >= Role.editor.rank()
      and old db.is_in_force(seen.value.id)
      and works.size > 0
      and every work in works {
        work.confirmation is some(it) and it.logged.by != old tx.user_id
      }
      and not rules.has_corrected_since_a_confirmation(old db.log_of(seen.value.id), old tx.user_id)
      and seen.value.entries == old db.log.count_under(seen.value.id)
      and seen.value.last == versions.last_entry_of(old db, seen.value.id))
  claim if succeeds { db.notices.row(seen.value.id)?.withdrawal is not none }

  stamp = access.stamp(tx, zone, :withdraw)
  id = seen.value.id
  notice = db.notice_in_force(id)
  if access.withdrawal_refusal(tx.user_id, tx.role, db.works_of(id), db.log_of(id))
      is some(reason) {
    fail calls.forbidden(reason)
  }

  seen.check_unchanged(versions.of_notice(db, id))
  db.notices.put(id, Notice { ..notice, withdrawal: stamp })
  db.log.insert((id, tx.new_id()), Entry { event: :withdrawn, logged: stamp })
}
