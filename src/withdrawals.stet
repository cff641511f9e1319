// Withdrawing a notice whose works are all over.
import calls { Seen }
import server/backend { ServerZone, Tx }
import ./access
import ./book/log { Entry }
import ./book/notice { Notice }
import ./cards { Version }
import ./state { State }

// `seen` is the notice's version, so an editor can't withdraw on evidence that they weren't shown.
export mutation withdraw(edit db: State, edit tx: Tx, zone: ServerZone, seen: Seen<Version>) {
  stamp = access.stamp(tx, zone, :withdraw)
  id = seen.value.id
  notice = db.notice_in_force(id)
  if access.withdrawal_refusal(tx.user_id, tx.role, db.works_of(id)) is some(reason) {
    fail calls.forbidden(reason)
  }

  seen.check_unchanged(cards.version_of_notice(db, id))
  db.notices.put(id, Notice { ..notice, withdrawal: stamp })
  db.log.insert((id, tx.new_id()), Entry { event: :withdrawn, logged: stamp })
}
