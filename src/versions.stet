// What makes a screen out of date. A screen is given the version of what it shows, and sends that
// back with a decision, which is stopped if the book's is no longer the same. The claims in
// works.stet, withdrawals.stet and chasing.stet say separately what has to match.
import server/backend { User }
import ./access
import ./book/log { Channel }
import ./book/work { Work }
import ./state { State }

// `id` is a work's or a notice's. Every change is logged, and the log only grows, so a screen from
// before a change counted fewer `entries`. But a book that's restored from a backup can reach the
// same number by other entries, so `last` has the id of the newest.
pub data Version { id: Text, entries: Int, last: Text? }

// ## A work

// A notice's correction counts as a change to each of its works.
pub fn of_work(db: State, id: Str, work: Work) -> Version {
  Version {
    id,
    entries: entries_about(db, id) + corrections_of(db, work.notice_id),
    last: last_change_to(db, id, work.notice_id),
  }
}

// The store only promises that `count_by` counts this far, so a claim can't say more. It isn't a
// limit of the book's, which would run out of memory long before.
const most_counted = 1 << 50

pub fn entries_about(db: State, work_id: Str) -> Int {
  // The rule on logging calls this too, so only this claim would notice a wrong count.
  claim result == min(db.log.rows_with(it => it.work, work_id).size(), most_counted)

  db.log.count_by(it => it.work, work_id)
}

pub fn corrections_of(db: State, notice_id: Str) -> Int {
  claim result == min(db.log.rows_with(it => it.correction, notice_id).size(), most_counted)

  db.log.count_by(it => it.correction, notice_id)
}

// The id of the newest entry that's about this work, or that corrects its notice.
pub fn last_change_to(db: State, work_id: Str, notice_id: Str) -> Text? {
  own = db.log.all_with_key(it => it.work, work_id).reversed().limit(1).keys()
  correction = db.log.all_with_key(it => it.correction, notice_id).reversed().limit(1).keys()
  (own + correction).map(key => key.1).max()
}

// ## A notice

// Its log has its works' entries too, so a change to any of them counts.
pub fn of_notice(db: State, id: Str) -> Version {
  Version { id, entries: db.log.count_under(id), last: last_entry_of(db, id) }
}

pub fn last_entry_of(db: State, notice_id: Str) -> Text? {
  db.log.all().under(notice_id).reversed().limit(1).keys().first()?.1
}

// ## A contact's number or address

// A request's form goes by one of these. `text` is the number or address for one way of asking.
// `correction` is the id of the last entry in the contact's log that changed it, so one that's
// changed and changed back isn't the same.
pub data ReachVersion { text: Text?, correction: Text? }

// Returns none for a way of asking that needs no number or address.
pub fn of_reach(db: State, user: User, contact_id: Str, channel: Channel) -> ReachVersion? {
  if channel is :radio | :letter { return none }
  text = access.number_or_address(db, contact_id, channel)
  corrections = db.contact_log.all().under(contact_id).to_list()
  last = corrections.last_where(((_, it)) => if channel is :phone {
    it.has_new_phone
  } else {
    it.has_new_email
  })

  ReachVersion {
    text: if text is some(stored) { copy access.look_inside(user, stored) } else { none },
    correction: last?.0.1,
  }
}
