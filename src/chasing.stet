// The day's round: which contacts to chase, and about what.
import calls { Seen }
import time { Date }
import extra/text_order
import server/backend { Now, ServerZone, Tx, User }
import ../share/wording
import ./access
import ./book/log { Channel }
import ./book/notice { number_key }
import ./book/schedule
import ./book/silence { Silence }
import ./book/stamp { Note, Stamp }
import ./book/withdrawal
import ./book/work { Work }
import ./cards { ContactCard, WorkCard }
import ./outlook { Outlook }
import ./roles { Role }
import ./state { State }
import ./versions { ReachVersion }

// Every unfinished work is in exactly one of the first three, and may be in the last as well.
pub type Pile = due | awaiting_reply | coming_up | gone_quiet

// An unfinished work, and where it stands today.
data Chase { id: Text, work: Work, silence: Silence, next_check: Date, pile: Pile }

fn chase_of(take id: Text, take work: Work, silence: Silence, outlook: Outlook) -> Chase? {
  // No unfinished work can drop off the lists.
  claim (result is none) == (work.confirmation is not none)

  claim if result is some(chase) {
    chase.id == id
      and chase.pile is not :gone_quiet
      and identical(chase.work, work)
      and chase.silence == silence
  }

  // Nor can one be left alone for over 16 days, whatever dates have been given.
  claim if work.confirmation is none and time.days_between(work.since, outlook.today()) >= 16 {
    result?.pile == Pile.due
  }

  // It's due from the day of its check, and waits for a reply only if someone has asked.
  claim if outlook.next_check(work, silence) is some(day) {
    (result?.pile == Pile.due) == (day <= outlook.today())
      and (result?.pile == Pile.awaiting_reply)
        == (day > outlook.today() and work.standing is :asked)
  }

  next_check = try outlook.next_check(work, silence)
  pile: Pile = if next_check <= outlook.today() {
    :due
  } else if work.standing is :asked {
    :awaiting_reply
  } else {
    :coming_up
  }

  Chase { id, work, silence, next_check, pile }
}

fn Chase.is_in(self, pile: Pile) -> Bool {
  claim result == if pile is :gone_quiet { @silence.unanswered >= 4 } else { @pile == pile }

  if pile is :gone_quiet { @silence.has_gone_quiet() } else { @pile == pile }
}

// The id of the one contact under whom it's listed.
fn Chase.contact_id(self) -> Str {
  spec turns = (@pile is :due and @silence.unanswered >= 2)
    or (@pile is :awaiting_reply and @silence.last_asked == @work.details.second_id)
  claim if turns and @work.details.second_id is some(second) {
    result == second
  } else {
    result == @work.details.contact_id
  }

  // Nobody is told to chase a contact whom they can't ask.
  claim if @pile is :due and result != @work.details.contact_id { @silence.unanswered >= 2 }

  if @work.details.second_id is some(second_id) {
    if @pile is :due and @silence.calls_for_second() { return second_id }
    if @pile is :awaiting_reply and @silence.last_asked == second_id { return second_id }
  }

  @work.details.contact_id
}

fn all_chases(db: State, outlook: Outlook) -> List<Chase> {
  claim every id: Text {
    if db.works.row(id) is some(work)
        and work.confirmation is none
        and db.is_in_force(work.notice_id) {
      result.any(chase => chase.id == id)
    }
  }

  open = db.ids_in_force().flat_map(id => db.open_works_of(id))
  prove every id: Text {
    if db.works.row(id) is some(work)
        and work.confirmation is none
        and db.is_in_force(work.notice_id) {
      open.has((id, work))
    }
  }

  chases = open.map(((id, work)) => {
    chase_of(id, work, db.silence_of(id), outlook) else panic("an open work has a check")
  })

  prove every i in 0..open.size { chases[i].id == open[i].0 }
  chases
}

// These count works, unless they say otherwise.
pub data Totals {
  due: Int,
  awaiting_reply: Int,
  coming_up: Int,
  gone_quiet: Int,
  past_their_date: Int,
  notices_without_works: Int,
  notices_ready: Int,
}

export query totals(user: User, db: State, now: Now, zone: ServerZone) -> Totals {
  outlook = Outlook(db, user, now, zone)
  chases = all_chases(db, outlook)
  statuses = db.ids_in_force().map(id => withdrawal.status(db.notice(id), db.works_of(id)))
  Totals {
    due: chases.count(it => it.is_in(:due)),
    awaiting_reply: chases.count(it => it.is_in(:awaiting_reply)),
    coming_up: chases.count(it => it.is_in(:coming_up)),
    gone_quiet: chases.count(it => it.is_in(:gone_quiet)),
    past_their_date: chases.count(it => schedule.is_past_its_date(it.work, outlook.today())),
    notices_without_works: statuses.count(status => status is :no_works),
    notices_ready: statuses.count(status => status is :ready),
  }
}

// One contact and their works in a pile, so that one call can cover them all.
pub data Call { contact: ContactCard, works: List<WorkCard> }

// `more` is how many calls come after these.
pub data Round { today: Date, calls: List<Call>, more: Int }

// Gives the first `limit` calls in a pile.
export query round(
  user: User,
  db: State,
  now: Now,
  zone: ServerZone,
  pile: Pile,
  limit: Size,
) -> Round {
  outlook = Outlook(db, user, now, zone)
  groups = groups_in(db, outlook, pile)
  shown = groups[..min(limit, groups.size)].map(group => Call {
    contact: cards.contact_card(db, user, outlook, group.contact_id),
    works: cards_of(db, outlook, group.chases),
  })

  Round { today: outlook.today(), calls: shown, more: groups.size - shown.size }
}

fn cards_of(db: State, outlook: Outlook, chases: [Chase]) -> List<WorkCard> {
  chases.map(chase => cards.work_card(db, outlook, chase.id, chase.work))
}

data Group { contact_id: Text, chases: List<Chase> }

fn groups_in(db: State, outlook: Outlook, pile: Pile) -> List<Group> {
  found = all_chases(db, outlook).filter(chase => chase.is_in(pile))
  if pile is :gone_quiet { longest_silent_first(db, found) } else { by_contact(found) }
}

// Gives a group for each contact, starting with whoever's check is the earliest.
fn by_contact(take chases: List<Chase>) -> List<Group> {
  chases.sort_by(chase => chase.next_check)

  var groups = Map<Text, List<Chase>>()
  for chase in chases { groups.get_or_insert(chase.contact_id(), []).push(chase) }

  groups.map((contact_id, chases_of_one) => Group { contact_id, chases: chases_of_one })
}

// Each work is a group of its own, since this order can come back to a contact.
fn longest_silent_first(db: State, chases: [Chase]) -> List<Group> {
  var placed = chases.map(chase => {
    notice = db.notices.get(chase.work.notice_id) else panic("a work's notice is in the book")
    first_asked = chase.silence.first_asked else panic("it's been asked about")
    (first_asked, text_order.sort_key(number_key(notice.details.number)), chase)
  })

  placed.sort_by(((first_asked, number, _)) => (first_asked, number[..]))
  placed.map(((_, _, chase)) => Group { contact_id: chase.contact_id(), chases: [chase] })
}

// Logs one request to this contact for news of all of these works, or of none if there's any that
// they can't be asked about. `seen` is the number or address that the officer knows of.
export mutation log_request(
  user: User,
  edit db: State,
  edit tx: Tx,
  zone: ServerZone,
  contact_id: Text,
  work_ids: List<Text>,
  channel: Channel,
  seen: Seen<ReachVersion?>,
  note: Note,
) {
  // No check is put off unless the work's own contact was asked about it, or its second in their
  // turn.
  claim every id: Text {
    identical(db.works.row(id), old db.works.row(id))
      or (work_ids.has(id) and may_ask_about(old db, contact_id, id))
  }

  // Nor does silence finish a work or miss a date: asking changes only its standing and its day.
  claim every id: Text {
    if (old db.works.row(id)) is some(was) {
      db.works.row(id) is some(now)
        and identical(now, Work { ..was, standing: now.standing, since: now.since })
    }
  }

  // An officer's request goes through if that contact can be asked about every work, and the
  // number or address is still the one that they know of.
  claim succeeds
    == (old tx.role >= Role.officer.rank()
      and not work_ids.is_empty()
      and every id in work_ids { may_ask_about(old db, contact_id, id) }
      and seen.value == versions.of_reach(old db, user, contact_id, channel))

  // So no entry is given a number or an address that they weren't shown.
  claim every key: (Text, Text) {
    if succeeds
        and user.role >= Role.officer.rank()
        and (old db.destinations.row(key)) is none
        and db.destinations.row(key) is some(saved) {
      access.look_inside(user, saved) == seen.value?.text
    }
  }

  stamp = access.stamp(tx, zone, :keep_book)
  if work_ids.is_empty() {
    fail calls.invalid("Tick at least one work that you asked about.")
  }

  ask_about_each(edit db, edit tx, contact_id, work_ids, channel, note, stamp)

  // This comes last, so that it only stops a request that the next press would log.
  noun = wording.reach_noun(is_by_phone: channel is :phone)
  seen.check_unchanged(
    versions.of_reach(db, user, contact_id, channel),
    message: "The {noun} has changed since you opened this form, so nothing was logged. Check it, and press again.",
  )
}

// Marks each work as asked, and gives it an entry with the request's destination.
fn ask_about_each(
  edit db: State,
  edit tx: Tx,
  contact_id: Text,
  work_ids: [Text],
  channel: Channel,
  note: Note,
  stamp: Stamp,
) {
  spec first = db
  destination = access.number_or_address(db, contact_id, channel)
  ids = Set.of(work_ids)

  // The rule on who may be asked counts unanswered requests in the log as it was before this one.
  // The loop adds to that log, and a proof can't tell that one work's entry leaves another's count
  // alone. So they're all counted first.
  open_to_second = Set.of(ids.keys().filter(id => db.silence_of(id).calls_for_second()))
  for id in ids {
    // So far, works have only been marked as asked, and the log has only gained entries that say
    // so.
    invariant db.log.has_same_origin(first.log)
    invariant every work_id: Text {
      identical(db.works.row(work_id), first.works.row(work_id))
        or is_marked_as_asked(first, db, work_id, stamp.day)
    }

    invariant every key: (Text, Text) {
      identical(db.log.row(key), first.log.row(key))
        or (first.log.row(key) is none
          and db.log.row(key) is some(entry)
          and entry.logged == stamp
          and entry.event == :asked(channel)
          and entry.contact is some(asked)
          and asked.id == contact_id
          and first.contacts.row(contact_id)?.name == asked.name
          and entry.work_id is some(work_id)
          and may_ask_about(first, contact_id, work_id)
          and first.works.row(work_id)?.notice_id == key.0
          and is_marked_as_asked(first, db, work_id, stamp.day))
    }

    // Each work that has changed has one of those entries.
    invariant every work_id: Text {
      identical(db.works.row(work_id), first.works.row(work_id)) or any key: (Text, Text) {
        first.log.row(key) is none and db.log.row(key)?.work_id == work_id
      }
    }

    // Each of them has the destination, and no other has been touched.
    invariant db.destinations.has_same_origin(first.destinations)
    invariant every key: (Text, Text) {
      if first.log.row(key) is none and db.log.row(key) is not none and destination is not none {
        first.destinations.row(key) is none and identical(db.destinations.row(key), destination)
      } else {
        identical(db.destinations.row(key), first.destinations.row(key))
      }
    }

    // Each work that's been dealt with could be asked about.
    invariant every work_id in work_ids {
      _rest.has(work_id) or may_ask_about(first, contact_id, work_id)
    }

    var work = db.work_in_force(id)
    work.ask(contact_id, stamp, may_ask_second: open_to_second.has(id))
    db.works.put(id, work)
    db.log_work(
      edit tx,
      id,
      work,
      :asked(channel),
      note,
      stamp,
      contact_id: contact_id,
      destination: destination,
    )
  }
}

spec fn is_marked_as_asked(before: State, after: State, work_id: Text, day: Date) -> Bool {
  before.works.row(work_id) is some(was)
    and identical(after.works.row(work_id), some(Work { ..was, standing: :asked, since: day }))
}

spec fn may_ask_about(db: State, contact_id: Str, work_id: Str) -> Bool {
  db.works.row(work_id) is some(work)
    and work.confirmation is none
    and db.is_in_force(work.notice_id)
    and (work.details.contact_id == contact_id
      or (work.details.second_id == contact_id and db.silence_of(work_id).unanswered >= 2))
}
