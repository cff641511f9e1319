// What each rule in `State.rules` means, in the same order. Each compares the State before a change
// with the State after it.
//
// They don't call the code that makes a change, so a mistake there isn't repeated here. But they do
// share these with it, and can't notice a mistake in one:
// - `looks_blank` and `number_key`, which are tested in book/.
// - `State.silence_of`, whose count of unanswered requests is tested against model.tests.
// - `access.number_or_address`, `versions.entries_about`, and State's `works_of` and `log_of`,
//   which have claims of their own.
// - The ranks of the roles.
import time
import server/saved_state { Tx }
import ./access
import ./book/blank { looks_blank }
import ./book/contact { Contact }
import ./book/log { Entry, Event, Replaced }
import ./book/notice { Notice, NoticeDetails, number_key }
import ./book/stamp { Stamp }
import ./book/work { Estimate, Standing, Work, WorkDetails }
import ./roles { Role }
import ./state { State }
import ./versions

// ## Who may do what

pub fn names_are_own(before: State, after: State, tx: Tx) -> Bool {
  tx.role >= Role.admin.rank()
    or after.names.all_changes(before.names, (id, _, _) => id == tx.user_id)
}

// The log shows these names. An invitation can be sent again under another, or be canceled, which
// removes the account too. main.stet claims that no other account is removed.
pub fn names_are_fixed_on_joining(before: State, after: State, tx: Tx) -> Bool {
  after.names.all_changes(before.names, (id, was, now) => {
    was is none or if tx.members.get(id) is some(member) { member.invited } else { now is none }
  })
}

// A change to an account isn't in the State, so this looks at every invitation that's waiting.
pub fn invitations_have_their_senders(before: State, after: State, tx: Tx) -> Bool {
  after.senders.all_changes(before.senders, (id, _, now) => {
    if now is none { tx.members.get(id)?.invited != true } else { now == tx.user_id }
  })
    and after.senders.all().values().all(id => {
      tx.members.get(id) is some(sender)
        and sender.role >= Role.admin.rank()
        and not sender.disabled
    })
}

// A job has no role, so this also stops one from finishing a work whose date has passed.
pub fn readers_only_read(before: State, after: State, tx: Tx) -> Bool {
  // A new table won't compile until it's listed here.
  State {
    names: _,
    senders: _,
    contacts,
    reaches,
    notices,
    works,
    log,
    contact_log,
    destinations,
  } = after

  tx.role >= Role.officer.rank()
    or (contacts.all_changes(before.contacts, (_, _, _) => false)
      and reaches.all_changes(before.reaches, (_, _, _) => false)
      and notices.all_changes(before.notices, (_, _, _) => false)
      and works.all_changes(before.works, (_, _, _) => false)
      and log.all_changes(before.log, (_, _, _) => false)
      and contact_log.all_changes(before.contact_log, (_, _, _) => false)
      and destinations.all_changes(before.destinations, (_, _, _) => false))
}

// ## The record

pub fn nothing_is_deleted(before: State, after: State) -> Bool {
  after.contacts.all_changes(before.contacts, (_, _, now) => now is not none)
    and after.reaches.all_changes(before.reaches, (_, _, now) => now is not none)
    and after.notices.all_changes(before.notices, (_, _, now) => now is not none)
    and after.works.all_changes(before.works, (_, _, now) => now is not none)
}

pub fn numbers_are_unique(before: State, after: State) -> Bool {
  after.notices.all_new_values(
    before.notices,
    notice => number_key(notice.details.number),
    key => after.notices.count_by(it => it.number, key) == 1,
  )
}

// These are all the texts whose types refuse a blank. What an older book has may stay.
pub fn new_texts_can_be_seen(before: State, after: State) -> Bool {
  State { names, contacts, notices, works, .. } = after
  names.all_new_values(before.names, it => it, can_be_seen)
    and contacts.all_new_values(before.contacts, it => it.name, can_be_seen)
    and contacts.all_new_values(before.contacts, it => it.organization, can_be_seen)
    and notices.all_new_values(before.notices, it => it.details.number, can_be_seen)
    and notices.all_new_values(before.notices, it => it.details.place, can_be_seen)
    and notices.all_new_values(before.notices, it => it.details.subject, can_be_seen)
    and works.all_new_values(before.works, it => it.details.title, can_be_seen)
}

fn can_be_seen(text: Text) -> Bool { not looks_blank(text) }

// ## Dates

pub fn works_keep_their_history(before: State, after: State, tx: Tx) -> Bool {
  after.works.all_changes(before.works, (_, was, now) => {
    (some(earlier), some(later)) = (was, now) else return true
    later.notice_id == earlier.notice_id and keeps_dates(earlier.estimates, later.estimates, tx)
  })
}

// Dates are only added, except that whoever logged the last one may take it off within an hour.
fn keeps_dates(was: [Estimate], now: [Estimate], tx: Tx) -> Bool {
  for i in 0..min(was.size, now.size) {
    if now[i].date != was[i].date or now[i].logged != was[i].logged { return false }
  }

  if now.size >= was.size { return true }
  struck = was[was.size - 1].logged
  now.size == was.size - 1 and struck.by == tx.user_id and tx.now - struck.at <= 1h
}

// The right to strike out a date goes by its stamp.
pub fn new_dates_are_signed(before: State, after: State, tx: Tx) -> Bool {
  all_new_dates(before, after, date => is_signed_now(date.logged, tx))
}

// Tests each date that this change adds, whether to a new work or to one that was there.
fn all_new_dates(before: State, after: State, rule: fn(Estimate) -> Bool) -> Bool {
  after.works.all_changes(before.works, (_, was, now) => {
    later = now else return true
    for i in (was?.estimates.size else 0)..later.estimates.size {
      if not rule(later.estimates[i]) { return false }
    }

    true
  })
}

pub fn dates_stay_with_their_contacts(before: State, after: State) -> Bool {
  after.works.all_changes(before.works, (_, was, now) => {
    later = now else return true

    // A date that's added later goes by `news_is_credited`.
    earlier = was else return later.estimates.all(date => date.stays_with is none)
    for i in 0..min(earlier.estimates.size, later.estimates.size) {
      if not is_with_right_contact(earlier, later, i) { return false }
    }

    true
  })
}

// Once given, a date is only left with a contact by a handover, and then for good. `since` is the
// handover's day, by `standings_follow_the_log`.
fn is_with_right_contact(earlier: Work, later: Work, position: Int) -> Bool {
  require 0 <= position < min(earlier.estimates.size, later.estimates.size)

  (was, now) = (earlier.estimates[position], later.estimates[position])
  is_handover = later.details.contact_id != earlier.details.contact_id
  is_still_to_come = position == earlier.estimates.size - 1 and was.date >= later.since
  if is_handover and was.stays_with is none and not is_still_to_come {
    now.stays_with == earlier.details.contact_id
  } else {
    now.stays_with == was.stays_with
  }
}

// ## Confirming and withdrawing

pub fn confirmations_are_signed(before: State, after: State, tx: Tx) -> Bool {
  after.works.all_new_values(
    before.works,
    work => work.confirmation,
    confirmation => {
      signed = confirmation?.logged else return true
      is_signed_now(signed, tx)
    },
  )
}

// A finish that was saved earlier stands, whatever becomes of its notice's issue date.
pub fn finishes_are_recent(before: State, after: State) -> Bool {
  after.works.all_changes(before.works, (_, was, now) => {
    work = now else return true
    finish = work.confirmation else return true
    if was?.confirmation == finish { return true }
    notice = after.notices.get(work.notice_id) else return false
    time.days_between(finish.finished_on, finish.logged.day) <= 30
      or time.days_between(finish.finished_on, notice.details.issued_on) <= 30
  })
}

pub fn confirmed_works_are_fixed(before: State, after: State) -> Bool {
  after.works.all_changes(before.works, (_, was, now) => {
    (some(earlier), some(later)) = (was, now) else return true

    // Reopening it changes its standing too, and nothing else.
    earlier.confirmation is none
      or later
        == Work { ..earlier, confirmation: none, standing: later.standing, since: later.since }
  })
}

pub fn withdrawals_are_sound(before: State, after: State, tx: Tx) -> Bool {
  after.notices.all_changes(before.notices, (id, _, now) => {
    withdrawal = now?.withdrawal else return true
    tx.role >= Role.editor.rank()
      and is_signed_now(withdrawal, tx)
      and are_confirmed_by_others(after.works_of(id), tx.user_id)
  })
}

fn are_confirmed_by_others(works: [Work], editor_id: Str) -> Bool {
  works.size > 0 and works.all(work => work.confirmation is some(it) and it.logged.by != editor_id)
}

// A withdrawal can't bring a correction with it, so the earlier log has them all.
pub fn corrections_get_a_second_person(before: State, after: State, tx: Tx) -> Bool {
  after.notices.all_changes(before.notices, (id, was, now) => {
    now?.withdrawal is none
      or (now?.details == was?.details
        and not has_corrected_since_a_confirmation(before.log_of(id), tx.user_id))
  })
}

pub fn has_corrected_since_a_confirmation(entries: [Entry], user_id: Str) -> Bool {
  for i, entry in entries {
    since = entries[i + 1..]
    if entry.event is :heard(:finished(_))
        and not since.any(it => it.event is :reopened and it.work_id == entry.work_id)
        and since.any(it => it.event is :notice_corrected(_) and it.logged.by == user_id) {
      return true
    }
  }

  false
}

pub fn withdrawn_notices_are_fixed(before: State, after: State) -> Bool {
  after.notices.all_old_rows(before.notices, notice => notice.withdrawal is none)
    and after.works.all_changes(before.works, (_, _, now) => {
      now is some(work) and after.notices.get(work.notice_id)?.withdrawal is none
    })
}

// ## A notice's log

// So each change gives its notice or its work a new Version. These counts are only part of one:
// versions.stet adds a notice's corrections to its works', and the newest entry to both.
pub fn changes_are_logged(before: State, after: State) -> Bool {
  after.notices.all_changes(before.notices, (id, _, _) => {
    after.log.count_under(id) > before.log.count_under(id)
  }) and after.works.all_changes(before.works, (id, _, _) => has_more_entries(before, after, id))
}

// The count answers at once, however many works a request is about. The search says the same, and
// is what a proof can follow through a loop.
fn has_more_entries(before: State, after: State, work_id: Str) -> Bool {
  versions.entries_about(after, work_id) > versions.entries_about(before, work_id)
    or not after.log.all_changes(before.log, (_, _, now) => now?.work_id != work_id)
}

// So a change to a work adds to its notice's count too.
pub fn entries_are_filed_by_notice(before: State, after: State) -> Bool {
  after.log.all_changes(before.log, (key, _, now) => {
    work_id = now?.work_id else return after.notices.has(key.0)
    after.works.get(work_id)?.notice_id == key.0
  })
}

pub fn log_only_grows(before: State, after: State, tx: Tx) -> Bool {
  after.log.all_changes(before.log, (_, was, now) => {
    (none, some(entry)) = (was, now) else return false
    is_signed_now(entry.logged, tx)
  })
}

pub fn handovers_name_both_contacts(before: State, after: State) -> Bool {
  after.works.all_changes(before.works, (id, was, now) => {
    (some(earlier), some(later)) = (was, now) else return true
    if later.details.contact_id == earlier.details.contact_id { return true }
    outgoing = after.contacts.get(earlier.details.contact_id) else return false
    incoming = after.contacts.get(later.details.contact_id) else return false
    handover = Event.changed_hands(from: outgoing.name, to: incoming.name)
    is_logged(before, after, id, entry => entry.event == handover)
  })
}

pub fn changes_of_second_are_logged(before: State, after: State) -> Bool {
  after.works.all_changes(before.works, (id, was, now) => {
    (earlier, later) = (was?.details.second_id, now?.details.second_id)
    if later == earlier { return true }
    change = Event.second_changed(from: name_of(after, earlier), to: name_of(after, later))
    is_logged(before, after, id, entry => entry.event == change)
  })
}

// A reopening takes the confirmation off the work, so only the log then has its evidence.
pub fn finishes_and_reopenings_are_explained(before: State, after: State) -> Bool {
  after.works.all_changes(before.works, (id, was, now) => {
    match (was?.confirmation, now?.confirmation) {
      (none, some(finish)) => not looks_blank(finish.evidence)
        and is_logged(before, after, id, entry => {
          entry.event == :heard(:finished(finish.finished_on))
            and entry.note == finish.evidence
            and entry.logged == finish.logged
        })
      (some(_), none) => is_logged(
        before,
        after,
        id,
        entry => entry.event is :reopened and not looks_blank(entry.note),
      )
      else => true
    }
  })
}

pub fn work_corrections_keep_what_they_replace(before: State, after: State) -> Bool {
  after.works.all_changes(before.works, (id, was, now) => {
    (some(earlier), some(later)) = (was, now) else return true

    // A new field won't compile until it's listed here. The contacts have rules of their own.
    WorkDetails { title, kind, contact_id: _, second_id: _ } = earlier.details
    (title == later.details.title and kind == later.details.kind)
      or is_logged(before, after, id, entry => {
        entry.event is :work_corrected(kept)
          and (title == later.details.title or keeps(kept, "Title", title))
          and (kind == later.details.kind or keeps(kept, "Kind", kind.name))
      })
  })
}

pub fn notice_corrections_keep_what_they_replace(before: State, after: State) -> Bool {
  after.notices.all_changes(before.notices, (id, was, now) => {
    (some(earlier), some(later)) = (was?.details, now?.details) else return true
    earlier == later or is_logged_on_notice(before, after, id, entry => {
      entry.event is :notice_corrected(kept) and keeps_details(kept, earlier, later)
    })
  })
}

pub fn keeps_details(kept: [Replaced], was: NoticeDetails, now: NoticeDetails) -> Bool {
  // A new field won't compile until it's listed here.
  NoticeDetails { number, issued_on, place, subject, charts, wording } = was
  (number == now.number or keeps(kept, "Number", number))
    and (issued_on == now.issued_on
      or kept.any(it => it.field == "Issue date" and time.Date.parse(it.was) == issued_on))
    and (place == now.place or keeps(kept, "Place", place))
    and (subject == now.subject or keeps(kept, "Subject", subject))
    and (charts == now.charts or keeps(kept, "Charts", charts))
    and (wording == now.wording or keeps(kept, "Wording", wording))
}

fn keeps(kept: [Replaced], field: Str, was: Str) -> Bool {
  kept.any(it => it.field == field and it.was == was)
}

pub fn beginnings_and_withdrawals_are_logged(before: State, after: State) -> Bool {
  after.notices.all_changes(before.notices, (id, was, now) => {
    (was is not none
        or is_logged_on_notice(before, after, id, entry => entry.event is :notice_entered))
      and (now?.withdrawal is none
        or is_logged_on_notice(before, after, id, entry => entry.event is :withdrawn))
  })
    and after.works.all_changes(before.works, (id, was, _) => {
      was is not none or is_logged(before, after, id, entry => entry.event is :work_added(_))
    })
}

// Once a date has been struck out, only the log has it.
pub fn dates_are_logged(before: State, after: State) -> Bool {
  after.works.all_changes(before.works, (id, was, now) => {
    later = now else return true
    earlier = was else return later.estimates.size <= 1  // which its first entry gives
    if later.estimates.size < earlier.estimates.size {
      return is_logged(before, after, id, entry => entry.event is :date_struck(_))
    }

    later.estimates.size == earlier.estimates.size
      or (later.estimates.size == earlier.estimates.size + 1
        and is_logged(before, after, id, entry => entry.event is :heard(:new_date(_))))
  })
}

// So news can't be logged and then left off the work, where it would go uncounted.
pub fn entries_are_true(before: State, after: State) -> Bool {
  after.log.all_changes(before.log, (key, _, now) => {
    entry = now else return true
    id = entry.work_id else return is_true_of_notice(
      entry.event,
      before.notices.get(key.0),
      after.notices.get(key.0),
    )
    later = after.works.get(id) else return false
    earlier = before.works.get(id) else return is_true_of_new_work(entry.event, later)
    is_true_of_work(entry.event, earlier, later)
  })
}

fn is_true_of_notice(event: Event, was: Notice?, now: Notice?) -> Bool {
  match event {
    :notice_entered => was is none
    :notice_corrected(_) => was is not none
    :withdrawn => was?.withdrawal is none and now?.withdrawal is not none
    else => false
  }
}

fn is_true_of_new_work(event: Event, work: Work) -> Bool {
  event == :work_added(work.estimates.last()?.date)
    or (event is :second_changed(_, _) and work.details.second_id is not none)
}

fn is_true_of_work(event: Event, was: Work, now: Work) -> Bool {
  match event {
    :heard(:new_date(date)) =>
      now.estimates.size > was.estimates.size and now.estimates.last()?.date == date
    :date_struck(date) =>
      now.estimates.size < was.estimates.size and was.estimates.last()?.date == date
    :heard(:finished(date)) => was.confirmation is none and now.confirmation?.finished_on == date
    :reopened => was.confirmation is not none and now.confirmation is none
    :changed_hands(_, _) => now.details.contact_id != was.details.contact_id
    :second_changed(_, _) => now.details.second_id != was.details.second_id
    :asked(_) | :heard(:no_change) | :work_corrected(_) => was.confirmation is none
    :work_added(_) | :handed_over(_) | :notice_entered | :notice_corrected(_) | :withdrawn => false
  }
}

// ## A contact's log

pub fn contact_corrections_are_logged(before: State, after: State) -> Bool {
  after.contacts.all_changes(before.contacts, (id, was, _) => {
    was is none or is_logged_on_contact(before, after, id)
  })
    and after.reaches.all_changes(before.reaches, (id, was, _) => {
      was is none or is_logged_on_contact(before, after, id)
    })
}

fn is_logged_on_contact(before: State, after: State, id: Str) -> Bool {
  not after.contact_log.all_changes(before.contact_log, (key, _, _) => key.0 != id)
}

// An entry's only texts are the ones that the contact had, so none is a copy from their Reach. A
// rule can't look inside that, and only knows whether it changed.
pub fn contact_log_is_true(before: State, after: State, tx: Tx) -> Bool {
  after.contact_log.all_changes(before.contact_log, (key, was, now) => {
    (none, some(entry)) = (was, now) else return false

    // A new field won't compile until it's listed here.
    Contact { name, organization } = before.contacts.get(key.0) else return false
    later = after.contacts.get(key.0) else return false
    has_new_reach = after.reaches.get(key.0) != before.reaches.get(key.0)
    is_signed_now(entry.logged, tx)
      and keeps_if_replaced(entry.name_was, name, later.name)
      and keeps_if_replaced(entry.organization_was, organization, later.organization)
      and (entry.has_new_phone or entry.has_new_email or entry.has_new_hints) == has_new_reach
      and (has_new_reach or name != later.name or organization != later.organization)
  })
}

fn keeps_if_replaced(kept: Text?, was: Str, now: Str) -> Bool {
  if was == now { kept is none } else { kept == was }
}

// ## Checks and requests

// The next check is counted from `since`, which is also the day that a handover goes by. Every
// change to a work has an entry, so this covers them all.
pub fn standings_follow_the_log(before: State, after: State) -> Bool {
  after.log.all_changes(before.log, (_, _, now) => {
    entry = now else return true
    id = entry.work_id else return true
    work = after.works.get(id) else return false
    if standing_after(entry) is some(standing) {
      return work.standing == standing and work.since == entry.logged.day
    }

    // A correction or a change of second contact leaves it as it was, unless it comes with a
    // handover. A new work goes by its first entry.
    earlier = before.works.get(id) else return entry.event is :second_changed(_, _)
    work.details.contact_id != earlier.details.contact_id
      or (work.standing == earlier.standing and work.since == earlier.since)
  })
}

fn standing_after(entry: Entry) -> Standing? {
  match entry.event {
    :asked(_) => :asked
    :work_added(some(date)) if date < entry.logged.day => :in_doubt
    :work_added(_) | :heard(_) => :heard
    :reopened | :date_struck(_) | :changed_hands(_, _) => :in_doubt
    else => none
  }
}

pub fn requests_name_who_may_be_asked(before: State, after: State) -> Bool {
  after.log.all_changes(before.log, (_, _, now) => {
    entry = now else return true
    if entry.event is not :asked(_) { return true }
    (some(id), some(asked)) = (entry.work_id, entry.contact) else return false
    details = before.works.get(id)?.details else return false
    name_of(after, asked.id) == asked.name
      and (asked.id == details.contact_id
        or (details.second_id == asked.id and before.silence_of(id).unanswered >= 2))
  })
}

// Each new date and finish has an entry, by `dates_are_logged` and
// `finishes_and_reopenings_are_explained`, so this covers them all.
pub fn news_is_credited(before: State, after: State) -> Bool {
  after.log.all_changes(before.log, (_, _, now) => {
    (some(id), some(:heard(news))) = (now?.work_id, now?.event) else return true
    (some(earlier), some(later)) = (before.works.get(id), after.works.get(id)) else return false
    (giver, second) = (now?.contact?.id, earlier.details.second_id)
    is_second = second is not none and giver == second
    name_of(after, giver) == now?.contact?.name
      and (is_second or giver == earlier.details.contact_id or (giver is none and second is none))
      and match news {
        :new_date(_) => later.estimates.last()?.stays_with == if is_second { second } else { none }
        :finished(_) => later.confirmation?.given_by == giver
        :no_change => true
      }
  })
}

// A rule can't look inside a Reach, so `access.number_or_address` claims what it picks from one.
pub fn requests_keep_where_they_went(before: State, after: State) -> Bool {
  after.log.all_changes(before.log, (key, _, now) => {
    (some(:asked(channel)), some(asked)) = (now?.event, now?.contact) else return true
    match access.number_or_address(before, asked.id, channel) {
      some(destination) => after.destinations.get(key) == destination
      none => after.destinations.get(key) == before.destinations.get(key)
    }
  })
}

// So an older request can't be filled in later.
pub fn destinations_are_fixed(before: State, after: State) -> Bool {
  after.destinations.all_changes(before.destinations, (key, was, _) => {
    was is none and not before.log.has(key) and after.log.get(key)?.event is some(:asked(_))
  })
}

// ## What several rules use

// A rule can't read the office's time zone, so it allows a day either side of UTC. `Stamp.new`
// claims the exact day.
fn is_signed_now(stamp: Stamp, tx: Tx) -> Bool {
  stamp.by == tx.user_id
    and stamp.at == tx.now
    and time.date(tx.now - 24h) <= stamp.day <= time.date(tx.now + 24h)
}

// Whether this change adds such an entry about the work.
fn is_logged(before: State, after: State, work_id: Str, is_wanted: fn(Entry) -> Bool) -> Bool {
  not after.log.all_changes(before.log, (_, _, now) => {
    not (now is some(entry) and entry.work_id == work_id and is_wanted(entry))
  })
}

// The same, for an entry about the notice as a whole.
fn is_logged_on_notice(before: State, after: State, id: Str, is_wanted: fn(Entry) -> Bool) -> Bool {
  not after.log.all_changes(before.log, (key, _, now) => {
    not (now is some(entry) and key.0 == id and entry.work_id is none and is_wanted(entry))
  })
}

fn name_of(book: State, contact_id: Text?) -> Text? {
  Text((try book.contacts.get(try contact_id)).name)
}
