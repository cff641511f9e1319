// What the server saves. Rows are held in memory, and each change is synced to a log on disk before
// the reply is sent.
import calls
import time { Date }
import server/members
import server/private_rows { Private }
import server/saved_state
import server/store
import ./book/contact { Contact, Name, Reach }
import ./book/log { Entry, Event }
import ./book/notice { Notice, number_key }
import ./book/stamp { Note, Stamp }
import ./book/work { Estimate, Work }
import ./roles { Role }

pub type State {
  // The office's own people, by user id. Show these to others, and not email addresses.
  pub names: store.Table<Text, Name> = store.Table(),
  pub contacts: store.Table<Text, Contact> = store.Table(),  // by id
  pub reaches: store.Table<Text, Private<Reach>> = store.Table(),  // by contact id
  pub notices: store.Table<Text, Notice, store.InMemory, NoticeIndexes> = store.Table(),  // by id
  pub works: store.Table<Text, Work, store.InMemory, WorkIndexes> = store.Table(),  // by id

  // By the notice's id and then the entry's, which is the order in which they were logged.
  pub log: store.Table<(Text, Text), Entry, store.InMemory, LogIndexes> = store.Table(),
}

pub State is store.Tables

pub data NoticeIndexes { number: store.Index<Text>, in_force: store.Index<Date> }

pub NoticeIndexes is store.Indexes<Text, Notice> {
  fn add_keys(edit self, _id: Text, notice: Notice) {
    @number.add_unique(number_key(notice.details.number))
    if notice.withdrawal is none { @in_force.add(notice.details.issued_on) }
  }
}

pub data WorkIndexes { notice: store.Index<Text> }

pub WorkIndexes is store.Indexes<Text, Work> {
  fn add_keys(edit self, _id: Text, work: Work) { @notice.add(work.notice_id) }
}

pub data LogIndexes { work: store.Index<Text> }

pub LogIndexes is store.Indexes<(Text, Text), Entry> {
  fn add_keys(edit self, _key: (Text, Text), entry: Entry) {
    if entry.work_id is some(id) { @work.add(id) }
  }
}

pub fn State.contact(self, id: Str) -> Contact {
  @contacts.get(id) else fail calls.not_found("There's no such contact in the book.")
}

pub fn State.work_in_force(self, id: Str) -> Work {
  work = @works.get(id) else fail calls.not_found("There's no such work in the book.")
  _ = @notice_in_force(work.notice_id)
  work
}

pub fn State.notice(self, id: Str) -> Notice {
  @notices.get(id) else fail calls.not_found("There's no such notice in the book.")
}

pub fn State.notice_in_force(self, id: Str) -> Notice {
  notice = @notice(id)
  if notice.withdrawal is not none {
    fail calls.invalid("Notice {notice.details.number} has been withdrawn, and can't be changed.")
  }

  notice
}

pub fn State.works_of(self, notice_id: Str) -> List<Work> {
  @works.all_with_key(it => it.notice, notice_id).values()
}

// Oldest first.
pub fn State.ids_in_force(self) -> List<Text> { @notices.all_by(it => it.in_force).keys() }

// The works of every notice in force, including those that are finished.
pub fn State.works_in_force(self) -> List<Work> { @ids_in_force().flat_map(id => @works_of(id)) }

pub fn State.log_work(
  edit self,
  edit tx: saved_state.Tx,
  id: Str,
  work: Work,
  event: Event,
  note: Note,
  stamp: Stamp,
) {
  @log.insert((work.notice_id, tx.new_id()), Entry {
    work_id: Text(id),
    event,
    note,
    logged: stamp,
  })
}

pub const database = saved_state.Database<State>.new()

// Users sign in with an email address that they've shown is theirs. Their session is in a cookie.
pub const store_options: saved_state.Options = saved_state.Options {
  members: members.Options {
    token_transport: :cookie,
    names: :confirmed_emails,
    top_role: Role.admin.rank(),  // so that an admin who leaves can be removed by another
  },
}

pub State is saved_state.Stored {
  keeps_members = true
  keeps_jobs = true
  staff_role = Role.admin.rank()  // The lowest rank for an export that takes `Staff`.

  // This runs after every change, whichever mutation made it. If a rule is broken, nothing is
  // saved. Each `proved require` has `stet prove` show that no mutation can break its rule.
  fn rules(before: State, after: State, edit tx: saved_state.Tx) {
    State { names, contacts, reaches, notices, works, log } = after

    only_own_name = names.all_changes(before.names, (member_id, _, _) => member_id == tx.user_id)
    tx.guard_rule(
      "only an admin can set someone else's name",
      only_own_name or tx.role >= Role.admin.rank(),
    )

    is_book_unchanged = contacts.all_changes(before.contacts, (_, _, _) => false)
      and reaches.all_changes(before.reaches, (_, _, _) => false)
      and notices.all_changes(before.notices, (_, _, _) => false)
      and works.all_changes(before.works, (_, _, _) => false)
      and log.all_changes(before.log, (_, _, _) => false)
    kept_readers_out = tx.keeps_rule(
      "a reader can't change the book",
      tx.role >= Role.officer.rank() or is_book_unchanged,
    )
    proved require kept_readers_out

    nothing_goes = contacts.all_changes(before.contacts, (_, _, now) => now is not none)
      and notices.all_changes(before.notices, (_, _, now) => now is not none)
      and works.all_changes(before.works, (_, _, now) => now is not none)
    kept_rows = tx.keeps_rule("nothing is deleted", nothing_goes)
    proved require kept_rows

    // A job or a passing date has no user, so neither could ever finish a work.
    is_signed = works.all_new_values(
      before.works,
      work => work.confirmation,
      confirmation => {
        confirmation is none
          or (confirmation is some(it) and it.logged.by == tx.user_id and it.logged.at == tx.now)
      },
    )
    kept_signing =
      tx.keeps_rule("a finish is only confirmed by a person, in their own name", is_signed)
    proved require kept_signing

    is_settled = works.all_changes(
      before.works,
      (_, was, now) => was?.confirmation is none or now?.confirmation is none,
    )
    kept_settled = tx.keeps_rule("a confirmed work only changes by being reopened", is_settled)
    proved require kept_settled

    keeps_history = works.all_changes(before.works, (_, was, now) => {
      (some(earlier), some(later)) = (was, now) else return true
      later.notice_id == earlier.notice_id
        and keeps_dates(earlier.estimates, later.estimates, tx.user_id, tx.now)
    })

    kept_history =
      tx.keeps_rule("a work keeps its notice and the dates that were given", keeps_history)
    proved require kept_history

    is_withdrawn_soundly = notices.all_changes(before.notices, (id, _, now) => {
      withdrawal = now?.withdrawal else return true
      tx.role >= Role.editor.rank()
        and withdrawal.by == tx.user_id
        and are_confirmed_by_others(after.works_of(id), tx.user_id)
    })

    kept_withdrawals = tx.keeps_rule(
      "only an editor withdraws a notice, once others have confirmed all of its works",
      is_withdrawn_soundly,
    )
    proved require kept_withdrawals

    is_closed = notices.all_old_rows(before.notices, notice => notice.withdrawal is none)
      and works.all_changes(
        before.works,
        (_, _, now) => now is some(work) and notices.get(work.notice_id)?.withdrawal is none,
      )
    kept_closed = tx.keeps_rule("a withdrawn notice and its works never change", is_closed)
    proved require kept_closed

    is_logged = notices.all_changes(
      before.notices,
      (id, _, _) => log.count_under(id) > before.log.count_under(id),
    )
      and works.all_changes(before.works, (_, _, now) => {
        now is some(work)
          and log.count_under(work.notice_id) > before.log.count_under(work.notice_id)
      })

    kept_logging = tx.keeps_rule("every change to a notice or a work is logged", is_logged)
    proved require kept_logging

    is_log_honest = log.all_changes(before.log, (_, was, now) => {
      was is none
        and now is some(entry)
        and entry.logged.by == tx.user_id
        and entry.logged.at == tx.now
    })

    kept_log = tx.keeps_rule("the log only grows, in its writer's own name", is_log_honest)
    proved require kept_log
  }

  // A release also tests these on the rows that it starts with.
  fn invariants(before: State, after: State, edit checks: saved_state.Checks) {
    State { contacts, notices, works, .. } = after
    is_linked = works.all_new_values(before.works, work => work.notice_id, id => notices.has(id))
      and works.all_new_values(
        before.works,
        work => work.details.contact_id,
        id => contacts.has(id),
      )
    kept_links = checks.keeps_rule("a work's notice and contact are in the book", is_linked)
    proved require kept_links
  }
}

// Dates are only added, except that whoever logged the last one may take it off within an hour.
fn keeps_dates(was: [Estimate], now: [Estimate], user_id: Str, at: Moment) -> Bool {
  if now.size >= was.size { return now[..was.size] == was }
  struck = was[was.size - 1].logged
  now == was[..was.size - 1] and struck.by == user_id and at - struck.at <= 1h
}

fn are_confirmed_by_others(works: [Work], editor_id: Str) -> Bool {
  works.size > 0 and works.all(work => work.confirmation is some(it) and it.logged.by != editor_id)
}
