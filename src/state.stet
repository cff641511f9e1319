// What the server saves. Rows are held in memory, and each change is synced to a log on disk before
// the reply is sent.
import calls
import time { Date }
import server/members
import server/private_rows { Private }
import server/saved_state
import server/store
import ./book/contact { Contact, Correction, Name, Reach }
import ./book/log { Entry, Event, Named }
import ./book/notice { Notice, number_key }
import ./book/silence { Silence, ends_silence }
import ./book/stamp { Note, Stamp }
import ./book/work { Work }
import ./roles { Role }
import ./rules

pub type State {
  // The office's own people, by user id. Show these to others, and not email addresses.
  pub names: store.Table<Text, Name> = store.Table(),

  // Who last sent each invitation that's waiting, by the invited person's id. An older book's
  // invitations aren't here.
  pub senders: store.Table<Text, Text> = store.Table(),
  pub contacts: store.Table<Text, Contact> = store.Table(),  // by id
  pub reaches: store.Table<Text, Private<Reach>> = store.Table(),  // by contact id
  pub notices: store.Table<Text, Notice, store.InMemory, NoticeIndexes> = store.Table(),  // by id
  pub works: store.Table<Text, Work, store.InMemory, WorkIndexes> = store.Table(),  // by id

  // By the notice's id and then the entry's, which is the order in which they were logged.
  pub log: store.Table<(Text, Text), Entry, store.InMemory, LogIndexes> = store.Table(),

  // By the contact's id and then the entry's, in the same way.
  pub contact_log: store.Table<(Text, Text), Correction> = store.Table(),

  // A destination is the phone number or email address that a logged request went to. It's under
  // its entry's key in `log`, and is kept apart from the entry, which readers see.
  pub destinations: store.Table<(Text, Text), Private<Text>> = store.Table(),
}

pub State is store.Tables

// ## Indexes

pub data NoticeIndexes {
  number: store.Index<Text>,
  in_force: store.Index<Date>,
  withdrawn: store.Index<Int>,  // the day's number, since a proof can follow a range of those
}

pub NoticeIndexes is store.Indexes<Text, Notice> {
  fn add_keys(edit self, _id: Text, notice: Notice) {
    // The rule on numbers counts by this index, so only this claim would notice a notice left out.
    claim every key: Text {
      @number.has(key) == ((old @number).has(key) or key == number_key(notice.details.number))
    }

    // A rule keeps these unique. With `add_unique`, an older book wouldn't open if it has two
    // numbers that were once told apart.
    @number.add(number_key(notice.details.number))
    match notice.withdrawal {
      none => @in_force.add(notice.details.issued_on)
      some(stamp) => @withdrawn.add(stamp.day.day_number())
    }
  }
}

pub data WorkIndexes {
  notice: store.Index<Text>,
  contact: store.Index<Text>,  // the present one, and each with whom a date has stayed
  open_for_contact: store.Index<Text>,
  open_for_second: store.Index<Text>,
}

pub WorkIndexes is store.Indexes<Text, Work> {
  fn add_keys(edit self, _id: Text, work: Work) {
    claim every id: Text {
      @notice.has(id) == ((old @notice).has(id) or id == work.notice_id)
    }

    @notice.add(work.notice_id)
    @contact.add(work.details.contact_id)
    for estimate in work.estimates {
      if estimate.stays_with is some(contact_id) { @contact.add(contact_id) }
    }

    if work.is_finished() { return }
    @open_for_contact.add(work.details.contact_id)
    if work.details.second_id is some(second_id) { @open_for_second.add(second_id) }
  }
}

pub data LogIndexes {
  work: store.Index<Text>,
  correction: store.Index<Text>,  // a notice's corrections, by its id
}

pub LogIndexes is store.Indexes<(Text, Text), Entry> {
  fn add_keys(edit self, key: (Text, Text), entry: Entry) {
    claim every id: Text {
      @work.has(id) == ((old @work).has(id) or entry.work_id == id)
    }

    claim every id: Text {
      @correction.has(id)
        == ((old @correction).has(id) or (key.0 == id and entry.event is :notice_corrected(_)))
    }

    if entry.work_id is some(id) { @work.add(id) }
    if entry.event is :notice_corrected(_) { @correction.add(key.0) }
  }
}

// ## Rows

pub fn State.contact(self, id: Str) -> Contact {
  @contacts.get(id) else fail calls.not_found("There's no such contact in the book.")
}

// For an id that comes from a work, and not from a caller.
pub fn State.contact_of_work(self, id: Str) -> Contact {
  @contacts.get(id) else panic("a work's contacts are in the book")
}

pub fn State.work_in_force(self, id: Str) -> Work {
  work = @works.get(id) else fail calls.not_found("There's no such work in the book.")
  _ = @notice_in_force(work.notice_id)
  work
}

pub fn State.notice(self, id: Str) -> Notice {
  @notices.get(id) else fail calls.not_found("There's no such notice in the book.")
}

pub fn State.notice_in_force(self, id: Str) -> Notice {
  notice = @notice(id)
  if notice.withdrawal is not none {
    fail calls.invalid("Notice {notice.details.number} has been withdrawn, and can't be changed.")
  }

  notice
}

pub fn State.works_of(self, notice_id: Str) -> List<Work> {
  // The rule on withdrawals calls this too, so only this claim would notice a work being left out.
  claim every id: Text {
    if @works.row(id) is some(work) and work.notice_id == notice_id { result.has(work) }
  }

  claim every work in result { work.notice_id == notice_id }

  @works.all_with_key(it => it.notice, notice_id).values()
}

// A notice's unfinished works with their ids, in the order of their entry.
pub fn State.open_works_of(self, notice_id: Str) -> List<(Text, Work)> {
  claim every id: Text {
    if @works.row(id) is some(work) and work.notice_id == notice_id and work.confirmation is none {
      result.has((id, work))
    }
  }

  @works
    .all_with_key(it => it.notice, notice_id)
    .to_list()
    .filter(((_, it)) => not it.is_finished())
}

// Oldest first.
pub fn State.ids_in_force(self) -> List<Text> {
  claim every id: Text { result.has(id) == @is_in_force(id) }

  @notices.all_by(it => it.in_force).keys()
}

pub spec fn State.is_in_force(self, notice_id: Str) -> Bool {
  @notices.row(notice_id) is some(notice) and notice.withdrawal is none
}

// Earliest day first.
pub fn State.ids_withdrawn_in(self, first: Date, last: Date) -> List<Text> {
  claim every id: Text { result.has(id) == @was_withdrawn_in(id, first, last) }

  (low, high): (Int, Int) = (first.day_number(), last.day_number())
  @notices.all_by(it => it.withdrawn).through(high).from(low).keys()
}

pub spec fn State.was_withdrawn_in(self, notice_id: Str, first: Date, last: Date) -> Bool {
  @notices.row(notice_id)?.withdrawal is some(stamp) and first <= stamp.day <= last
}

// The works of every notice in force, including those that are finished.
pub fn State.works_in_force(self) -> List<Work> {
  claim every id: Text {
    if @works.row(id) is some(work) and @is_in_force(work.notice_id) { result.has(work) }
  }

  claim every work in result { @is_in_force(work.notice_id) }

  @ids_in_force().flat_map(id => @works_of(id))
}

// A notice's log, oldest first. Ids keep that order even if the clock is set back.
pub fn State.log_of(self, notice_id: Str) -> List<Entry> {
  // The rule on corrections calls this too, so only this claim would notice an entry left out.
  claim every id: Text {
    if @log.row((notice_id, id)) is some(entry) { result.has(entry) }
  }

  @log.all().under(notice_id).values()
}

pub fn State.silence_of(self, work_id: Str) -> Silence {
  var requests = List<Entry>()
  for row in @log.all_with_key(it => it.work, work_id).reversed() {
    entry = row.value()
    if ends_silence(entry.event) { break }
    if entry.event is :asked(_) { requests.push(entry) }
  }

  Silence.of(requests)
}

pub fn State.log_work(
  edit self,
  edit tx: saved_state.Tx,
  id: Str,
  work: Work,
  event: Event,
  note: Note,
  stamp: Stamp,
  contact_id: Text? = none,
  destination: Private<Text>? = none,
) {
  contact = contact_id.map(it => Named { id: it, name: @contact_of_work(it).name })
  key = (Text(work.notice_id), tx.new_id())
  @log.insert(key, Entry { work_id: Text(id), event, note, logged: stamp, contact })
  if destination is some(it) { @destinations.insert(key, it) }
}

// ## The store

pub const database = saved_state.Database<State>.new()

// Users sign in with an email address that they've shown is theirs. Their session is in a cookie.
pub const store_options: saved_state.Options = saved_state.Options {
  members: members.Options {
    token_transport: :cookie,
    names: :confirmed_emails,
    top_role: Role.admin.rank(),  // so that an admin who leaves can be removed by another
  },
}

pub State is saved_state.Stored {
  keeps_members = true
  keeps_jobs = true
  staff_role = Role.admin.rank()  // The lowest rank for an export that takes `Staff`.

  // This runs after every change. If a rule is broken, nothing is saved. Each `proved require` also
  // has `stet prove` show that no mutation can break its rule, including any that's added later.
  // Each is named for its function in rules.stet, which has them in this order, as rules.tests
  // does.
  fn rules(before: State, after: State, edit tx: saved_state.Tx) {
    // ## Who may do what

    names_are_own = tx.keeps_rule(
      "only an admin can set someone else's name",
      rules.names_are_own(before, after, tx),
    )
    proved require names_are_own

    names_are_fixed_on_joining = tx.keeps_rule(
      "nobody's name changes once they've joined",
      rules.names_are_fixed_on_joining(before, after, tx),
    )
    proved require names_are_fixed_on_joining

    // A proof doesn't know what the library does to an account, so this one is only checked.
    tx.guard_rule(
      "an invitation only waits while its sender is an admin who isn't disabled",
      rules.invitations_have_their_senders(before, after, tx),
    )

    readers_only_read =
      tx.keeps_rule("a reader can't change the book", rules.readers_only_read(before, after, tx))
    proved require readers_only_read

    // ## The record

    nothing_is_deleted =
      tx.keeps_rule("nothing is deleted", rules.nothing_is_deleted(before, after))
    proved require nothing_is_deleted

    numbers_are_unique = tx.keeps_rule(
      "a notice isn't given another's number",
      rules.numbers_are_unique(before, after),
    )
    proved require numbers_are_unique

    new_texts_can_be_seen = tx.keeps_rule(
      "a new name, number, place, subject or title can be seen",
      rules.new_texts_can_be_seen(before, after),
    )
    proved require new_texts_can_be_seen

    // ## Dates

    works_keep_their_history = tx.keeps_rule(
      "a work keeps its notice and the dates that were given",
      rules.works_keep_their_history(before, after, tx),
    )
    proved require works_keep_their_history

    new_dates_are_signed = tx.keeps_rule(
      "a date is signed by whoever logs it",
      rules.new_dates_are_signed(before, after, tx),
    )
    proved require new_dates_are_signed

    dates_stay_with_their_contacts = tx.keeps_rule(
      "a handover leaves behind just the dates that are over, for good",
      rules.dates_stay_with_their_contacts(before, after),
    )
    proved require dates_stay_with_their_contacts

    // ## Confirming and withdrawing

    confirmations_are_signed = tx.keeps_rule(
      "a finish is only confirmed by a person, in their own name",
      rules.confirmations_are_signed(before, after, tx),
    )
    proved require confirmations_are_signed

    finishes_are_recent = tx.keeps_rule(
      "a new finish isn't over 30 days before both its confirmation and its notice",
      rules.finishes_are_recent(before, after),
    )
    proved require finishes_are_recent

    confirmed_works_are_fixed = tx.keeps_rule(
      "a confirmed work only changes by being reopened",
      rules.confirmed_works_are_fixed(before, after),
    )
    proved require confirmed_works_are_fixed

    withdrawals_are_sound = tx.keeps_rule(
      "only an editor withdraws a notice, once others have confirmed all of its works",
      rules.withdrawals_are_sound(before, after, tx),
    )
    proved require withdrawals_are_sound

    corrections_get_a_second_person = tx.keeps_rule(
      "nobody withdraws a notice on a confirmation that's older than their own correction of it",
      rules.corrections_get_a_second_person(before, after, tx),
    )
    proved require corrections_get_a_second_person

    withdrawn_notices_are_fixed = tx.keeps_rule(
      "a withdrawn notice and its works never change",
      rules.withdrawn_notices_are_fixed(before, after),
    )
    proved require withdrawn_notices_are_fixed

    // ## A notice's log

    changes_are_logged = tx.keeps_rule(
      "every change to a notice or a work is logged",
      rules.changes_are_logged(before, after),
    )
    proved require changes_are_logged

    entries_are_filed_by_notice = tx.keeps_rule(
      "an entry is filed under the notice that it's about",
      rules.entries_are_filed_by_notice(before, after),
    )
    proved require entries_are_filed_by_notice

    log_only_grows = tx.keeps_rule(
      "the log only grows, in its writer's own name",
      rules.log_only_grows(before, after, tx),
    )
    proved require log_only_grows

    handovers_name_both_contacts = tx.keeps_rule(
      "the log says who had a work before and after a handover",
      rules.handovers_name_both_contacts(before, after),
    )
    proved require handovers_name_both_contacts

    changes_of_second_are_logged = tx.keeps_rule(
      "the log names a work's second contact before and after each change",
      rules.changes_of_second_are_logged(before, after),
    )
    proved require changes_of_second_are_logged

    finishes_and_reopenings_are_explained = tx.keeps_rule(
      "a confirmation says how the finish is known, and a reopening says why",
      rules.finishes_and_reopenings_are_explained(before, after),
    )
    proved require finishes_and_reopenings_are_explained

    work_corrections_keep_what_they_replace = tx.keeps_rule(
      "the entry for a work's correction keeps what it replaced",
      rules.work_corrections_keep_what_they_replace(before, after),
    )
    proved require work_corrections_keep_what_they_replace

    notice_corrections_keep_what_they_replace = tx.keeps_rule(
      "the entry for a notice's correction keeps what it replaced",
      rules.notice_corrections_keep_what_they_replace(before, after),
    )
    proved require notice_corrections_keep_what_they_replace

    beginnings_and_withdrawals_are_logged = tx.keeps_rule(
      "the log says when a notice or a work was entered, and when a notice was withdrawn",
      rules.beginnings_and_withdrawals_are_logged(before, after),
    )
    proved require beginnings_and_withdrawals_are_logged

    dates_are_logged = tx.keeps_rule(
      "the log has each date that's given or struck out",
      rules.dates_are_logged(before, after),
    )
    proved require dates_are_logged

    entries_are_true =
      tx.keeps_rule("an entry only says what has happened", rules.entries_are_true(before, after))
    proved require entries_are_true

    // ## A contact's log

    contact_corrections_are_logged = tx.keeps_rule(
      "every correction of a contact is logged",
      rules.contact_corrections_are_logged(before, after),
    )
    proved require contact_corrections_are_logged

    contact_log_is_true = tx.keeps_rule(
      "a contact's log only grows, by signed entries that say just what changed",
      rules.contact_log_is_true(before, after, tx),
    )
    proved require contact_log_is_true

    // ## Checks and requests

    standings_follow_the_log = tx.keeps_rule(
      "a work's standing is what its entry says, from that day",
      rules.standings_follow_the_log(before, after),
    )
    proved require standings_follow_the_log

    requests_name_who_may_be_asked = tx.keeps_rule(
      "a request names the work's own contact, or its second after two unanswered",
      rules.requests_name_who_may_be_asked(before, after),
    )
    proved require requests_name_who_may_be_asked

    news_is_credited = tx.keeps_rule(
      "news of a work with two contacts is credited to the one that its entry names",
      rules.news_is_credited(before, after),
    )
    proved require news_is_credited

    requests_keep_where_they_went = tx.keeps_rule(
      "a request keeps the number or address that the book had for whoever was asked",
      rules.requests_keep_where_they_went(before, after),
    )
    proved require requests_keep_where_they_went

    destinations_are_fixed = tx.keeps_rule(
      "where a request went is only saved with its entry, and never changes",
      rules.destinations_are_fixed(before, after),
    )
    proved require destinations_are_fixed
  }

  // A release also tests this on the rows that it starts with.
  fn invariants(before: State, after: State, edit checks: saved_state.Checks) {
    State { contacts, notices, works, .. } = after
    is_linked = works.all_new_values(before.works, work => work.notice_id, id => notices.has(id))
      and works.all_new_values(
        before.works,
        work => work.details.contact_id,
        id => contacts.has(id),
      )
    works_are_linked = checks.keeps_rule("a work's notice and contact are in the book", is_linked)
    proved require works_are_linked

    has_fair_second = works.all_new_values(
      before.works,
      work => (work.details.contact_id, work.details.second_id),
      ((own, second)) => if second is some(id) { id != own and contacts.has(id) } else { true },
    )
    seconds_are_someone_else =
      checks.keeps_rule("a work's second contact is someone else in the book", has_fair_second)
    proved require seconds_are_someone_else
  }
}
