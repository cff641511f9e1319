// Withdrawing a notice whose works are all over.
import calls { Seen }
import time { Date }
import server/backend { Now, ServerZone, Tx, User }
import ./access
import ./account
import ./book/log { Entry }
import ./book/notice { Notice }
import ./book/withdrawal
import ./cards { NoticeCard, Version }
import ./outlook { Outlook }
import ./roles { Role }
import ./rules
import ./state { State }

pub data Withdrawn { key id: Text, number: Text, place: Text, by: Text, day: Date }

// `ready` starts with the oldest notice, and `this_week` with the latest day.
pub data Desk { today: Date, ready: List<NoticeCard>, this_week: List<Withdrawn> }

export query desk(user: User, db: State, now: Now, zone: ServerZone) -> Desk {
  outlook = Outlook(db, user, now, zone)
  var ready = List<NoticeCard>()
  for id in db.ids_in_force() {
    notice = db.notice(id)
    if withdrawal.status(notice, db.works_of(id)) is :ready {
      ready.push(cards.notice_card(db, outlook, id, notice))
    }
  }

  Desk { today: outlook.today(), ready, this_week: withdrawn_this_week(db, outlook.today()) }
}

// That's today and the six days before it.
fn withdrawn_this_week(db: State, today: Date) -> List<Withdrawn> {
  var found = List<Withdrawn>()
  for row in db.notices.all_by(it => it.withdrawn).reversed() {
    Notice { details, withdrawal: some(stamp) } =
      row.value() else panic("this index has only withdrawn notices")
    if time.days_between(stamp.day, today) >= 7 { break }
    by = account.name_of(db, stamp.by)
    found.push(Withdrawn {
      id: row.key(),
      number: details.number,
      place: details.place,
      by,
      day: stamp.day,
    })
  }

  found
}

// `seen` is the notice's version, so an editor can't withdraw on evidence that they weren't shown.
export mutation withdraw(edit db: State, edit tx: Tx, zone: ServerZone, seen: Seen<Version>) {
  // The rules say when it mustn't go through. This adds that otherwise it does.
  spec works = old db.works_of(seen.value.id)
  claim succeeds
    == (old tx.role >= Role.editor.rank()
      and old db.is_in_force(seen.value.id)
      and works.size > 0
      and every work in works {
        work.confirmation is some(it) and it.logged.by != old tx.user_id
      }
      and not rules.has_corrected_since_a_confirmation(old db.log_of(seen.value.id), old tx.user_id)
      and seen.value.entries == old db.log.count_under(seen.value.id))
  claim if succeeds { db.notices.row(seen.value.id)?.withdrawal is not none }

  stamp = access.stamp(tx, zone, :withdraw)
  id = seen.value.id
  notice = db.notice_in_force(id)
  if access.withdrawal_refusal(tx.user_id, tx.role, db.works_of(id), db.log_of(id))
      is some(reason) {
    fail calls.forbidden(reason)
  }

  seen.check_unchanged(cards.version_of_notice(db, id))
  db.notices.put(id, Notice { ..notice, withdrawal: stamp })
  db.log.insert((id, tx.new_id()), Entry { event: :withdrawn, logged: stamp })
}
