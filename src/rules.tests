// These tests break each rule on purpose, in the order of `State.rules`. The mutations never do, so
// nothing else would notice if a rule were weakened or removed.

import system
import server/members
import server/private_rows { Private }
import server/rules as server_rules
import ./access
import ./book/contact { Contact, Correction, Name, Phone, Reach }
import ./book/log { Channel, Entry, Event, Named, Replaced }
import ./book/notice { Notice }
import ./book/stamp { Note, Stamp, forged }
import ./book/work { Confirmation, Kind, News }
import ./helpers/calendar { march }
import ./helpers/samples { after_news, by, dredging, notice_details }
import ./state { database, store_options }

// ## The sample, and ways to break it

const morag = Contact { name: "Morag", organization: "Oban Harbour" }

fn reach(phone: Phone) -> Private<Reach> {
  access.make_private(Reach { phone, email: none, hints: "" })
}

fn destination(text: Text) -> Private<Text> { Private("office", text) }

fn stamp_of(user_id: Str) -> Stamp { by(user_id, march(20)) }

fn entry_by(user_id: Str, event: Event = :notice_corrected([])) -> Entry {
  Entry { event, logged: stamp_of(user_id) }
}

// One notice has three works. Ann confirmed the buoy, and has just put back the piling's date.
fn sample_book() -> State {
  var book = State {}
  book.contacts.insert("morag", morag)
  book.reaches.insert("morag", reach("01632 960 001"))
  book.contacts.insert("iain", Contact { ..morag, name: "Iain" })
  book.notices.insert("notice", Notice { details: notice_details("12") })
  book.works.insert("dredging", dredging(march(10)))
  book.works.insert("buoy", after_news(dredging(none), :finished(march(2)), march(2)))
  book.works.insert("piling", after_news(dredging(march(10)), :new_date(march(30)), march(20)))
  book.log.insert(("notice", "first"), entry_by("ann"))
  book
}

// The sample with only its buoy, which Ann confirmed.
fn finished_book() -> State {
  var book = sample_book()
  for id in ["dredging", "piling"] { book.works.remove(id) }
  book
}

// Returns the name of the rule that this edit breaks, or "" if it's allowed.
fn broken_in(before: State, user_id: Str, role: Role, make_edit: fn(edit State)) -> Text {
  var after = copy before, tx = saved_state.fake_tx(user_id, stamp_of(user_id).at, role.rank())
  make_edit(edit after)
  saved_state.run_rules(before, after, edit tx)
  if tx.broken_rule is some(rule) { "{rule.text()}" } else { "" }
}

fn broken_by(user_id: Str, role: Role, make_edit: fn(edit State)) -> Text {
  broken_in(sample_book(), user_id, role, make_edit)
}

// Saves a work along with an entry about it, which by default says nothing.
fn put_work(
  edit book: State,
  user_id: Str,
  id: Str,
  work: Work,
  event: Event = :work_corrected([]),
  note: Note = "",
) {
  book.works.put(id, work)
  book.log.put((work.notice_id, "next"), Entry {
    work_id: Text(id),
    event,
    note,
    logged: stamp_of(user_id),
  })
}

// Returns the rule that's broken if this user edits one of the sample's works, and logs this.
fn broken_by_logging(
  user_id: Str,
  id: Str,
  event: Event,
  note: Note,
  make_edit: fn(edit Work),
) -> Text {
  var work = sample_book().works.get(id) else panic("the sample has no such work")
  make_edit(edit work)
  broken_by(
    user_id,
    :admin,
    book => put_work(edit book, user_id, id, work, event: event, note: note),
  )
}

fn broken_by_editing(user_id: Str, id: Str, make_edit: fn(edit Work)) -> Text {
  broken_by_logging(user_id, id, :work_corrected([]), "", make_edit)
}

// ## Who may do what

test "only an admin can set someone else's name" {
  expect broken_by("ann", :reader, book => book.names.put("ann", "Ann")) == ""
  expect broken_by("bo", :admin, book => book.names.put("ann", "Ann")) == ""
  expect broken_by("bo", :editor, book => book.names.put("ann", "Ann"))
    == "only an admin can set someone else's name"
}

// Returns Ann's id, and the accounts with hers among them. Only an open store can make one.
fn account_of_ann(has_joined: Bool) -> (Text, members.Members) {
  with saved_state.Store = database.open(store_options) {
    password = if has_joined {
      members.hash_password("a-password", database)
    } else {
      members.no_password()
    }

    database.change(server_rules.no_caller(), (_, tx) => {
      id = copy members.add_account(edit tx, "ann@example.com", password, database).id
      tx.rollback()
      (id, copy tx.members)
    })
  }
}

// Returns the rule that's broken if an admin, or Ann herself, gives Ann this name or removes hers.
fn broken_by_renaming(has_joined: Bool, is_herself: Bool, name: Name?) -> Text {
  (id, accounts) = account_of_ann(has_joined)
  var tx =
    saved_state.fake_tx(if is_herself { id } else { "bo" }, stamp_of("bo").at, Role.admin.rank())
  tx.members = accounts

  var before = State {}
  before.names.insert(id, "Ann")
  var after = copy before
  if name is some(it) { after.names.put(id, it) } else { after.names.remove(id) }
  saved_state.run_rules(before, after, edit tx)
  if tx.broken_rule is some(rule) { "{rule.text()}" } else { "" }
}

test "nobody's name changes once they've joined"
    with Fs, Disk, FileInfo, FileControl = system.FakeDisk.new() {
  rule = "nobody's name changes once they've joined"
  is_herself = each(false, true)
  expect broken_by_renaming(has_joined: false, is_herself: false, "Zed") == ""
  expect broken_by_renaming(has_joined: true, is_herself, "Ann") == ""
  expect broken_by_renaming(has_joined: true, is_herself, "Zed") == rule
  expect broken_by_renaming(has_joined: true, is_herself, none) == rule
}

type Account = admin | editor | disabled_admin

// Returns the rule that's broken if Al, whose account is now like this, makes this edit. It's given
// his id and Zed's, who is waiting on an invitation from him if `is_sent`.
fn broken_by_sender(account: Account, is_sent: Bool, make_edit: fn(edit State, Str, Str)) -> Text {
  (al, zed, accounts) = accounts_of_al_and_zed(account)
  var tx = saved_state.fake_tx(al, stamp_of(al).at, Role.admin.rank())
  tx.members = accounts

  var before = State {}
  if is_sent { before.senders.insert(zed, al) }
  var after = copy before
  make_edit(edit after, al, zed)
  saved_state.run_rules(before, after, edit tx)
  if tx.broken_rule is some(rule) { "{rule.text()}" } else { "" }
}

fn accounts_of_al_and_zed(account: Account) -> (Text, Text, members.Members) {
  with saved_state.Store = database.open(store_options) {
    password = members.hash_password("a-password", database)
    database.change(server_rules.no_caller(), (_, tx) => {
      al = copy members.add_account(edit tx, "al@example.com", password, database).id
      zed = copy members.add_account(edit tx, "zed@example.com", members.no_password(), database).id
      role = if account is :editor { Role.editor } else { Role.admin }
      members.set_role(edit tx, al, role.rank(), members.allowed_by_app(), database)
      if account is :disabled_admin {
        members.disable(edit tx, al, members.allowed_by_app(), database)
      }

      tx.rollback()
      (al, zed, copy tx.members)
    })
  }
}

test "an invitation only waits while its sender is an admin who isn't disabled"
    with Fs, Disk, FileInfo, FileControl = system.FakeDisk.new() {
  rule = "an invitation only waits while its sender is an admin who isn't disabled"
  expect broken_by_sender(:admin, is_sent: false, (book, al, zed) => book.senders.put(zed, al))
    == ""
  expect broken_by_sender(:admin, is_sent: true, (_, _, _) => {}) == ""
  expect broken_by_sender(each(:editor, :disabled_admin), is_sent: true, (_, _, _) => {}) == rule
  expect broken_by_sender(:admin, is_sent: true, (book, _, zed) => book.senders.remove(zed)) == rule
  expect broken_by_sender(:admin, is_sent: true, (book, _, zed) => book.senders.put(zed, "bo"))
    == rule
}

test "a reader can't change the book" {
  rule = "a reader can't change the book"
  expect broken_by("ann", :officer, book => book.contacts.put("new", morag)) == ""
  expect broken_by("rae", :reader, book => book.contacts.put("new", morag)) == rule
  expect broken_by("rae", :reader, book => book.reaches.put("morag", reach("999"))) == rule
  expect broken_by("rae", :reader, book => book.notices.put("new", Notice {
    details: notice_details("13"),
  })) == rule

  expect broken_by("rae", :reader, book => book.works.put("new", dredging(none))) == rule
  expect broken_by("rae", :reader, book => book.log.put(("notice", "next"), entry_by("rae")))
    == rule
  expect broken_by("rae", :reader, book => {
    book.contact_log.put(("morag", "next"), Correction { logged: stamp_of("rae") })
  }) == rule

  expect broken_by("rae", :reader, book => {
    book.destinations.put(("notice", "first"), destination("999"))
  }) == rule
}

// ## The record

test "nothing is deleted" {
  expect broken_by("ann", :admin, book => book.contacts.remove("morag")) == "nothing is deleted"
  expect broken_by("ann", :admin, book => book.reaches.remove("morag")) == "nothing is deleted"
  expect broken_by("ann", :admin, book => book.notices.remove("notice")) == "nothing is deleted"
  expect broken_by("ann", :admin, book => book.works.remove("dredging")) == "nothing is deleted"
}

test "a notice isn't given another's number" {
  rule = "a notice isn't given another's number"
  var before = sample_book()
  before.notices.insert("other", Notice { details: notice_details("13") })
  (id, number) = (each("other", "new"), each("12", "1\u{a0}2"))
  expect broken_in(before, "ann", :officer, book => book.notices.put(id, Notice {
    details: notice_details(number),
  })) == rule
}

test "a notice that shares its number in an older book can still be withdrawn" {
  var before = finished_book()
  before.notices.insert("twin", Notice { details: notice_details("1\u{a0}2") })
  expect broken_in(before, "ed", :editor, book => force_withdrawal(edit book, "ed", "ed")) == ""
}

// Gives one of the seven texts that can't be blank a lone direction mark.
fn make_invisible(edit book: State, which: Int) {
  mark = "\u{200e}"
  match which {
    0 => book.names.put("cy", mark)
    1 => _ = book.contacts.update("morag", it => { it.name = mark })
    2 => _ = book.contacts.update("morag", it => { it.organization = mark })
    3 => _ = book.notices.update("notice", it => { it.details.number = mark })
    4 => _ = book.notices.update("notice", it => { it.details.place = mark })
    5 => _ = book.notices.update("notice", it => { it.details.subject = mark })
    else => _ = book.works.update("buoy", it => { it.details.title = mark })
  }
}

test "a new name, number, place, subject or title can be seen, and an older one may stay" {
  which = each(0..7)
  var open = finished_book(), older = finished_book()
  _ = open.works.update("buoy", work => work.reopen(stamp_of("ann")))
  expect broken_in(open, "ann", :admin, book => make_invisible(edit book, which))
    == "a new name, number, place, subject or title can be seen"

  make_invisible(edit older, which)
  expect broken_in(older, "ed", :editor, book => {
    _ = book.notices.update("notice", notice => { notice.withdrawal = stamp_of("ed") })
    book.log.put(("notice", "withdrawal"), entry_by("ed", :withdrawn))
  }) == ""
}

// ## Dates

test "a work keeps its notice and the dates that were given" {
  rule = "a work keeps its notice and the dates that were given"
  expect broken_by_logging(
    "ann",
    "piling",
    :date_struck(march(30)),
    "",
    work => _ = work.strike_date(stamp_of("ann")),
  ) == ""
  expect broken_by_editing("bo", "piling", work => work.estimates.truncate(1)) == rule
  expect broken_by_editing("ann", "piling", work => work.estimates.clear()) == rule
  expect broken_by_editing("ann", "dredging", work => work.estimates.clear()) == rule
  expect broken_by_editing("ann", "piling", work => work.estimates[0].date = march(31)) == rule
  expect broken_by_editing("ann", "piling", work => work.estimates[0].logged = by("bo", march(1)))
    == rule
  expect broken_by_editing("ann", "piling", work => work.notice_id = "another") == rule
}

// Returns the rule that's broken if Bo adds this date to a new work, or to one that has a date.
fn broken_by_giving(date: Estimate, is_new_work: Bool) -> Text {
  var work = if is_new_work { dredging(none) } else { dredging(march(10)) }
  work.estimates.push(date)
  work.since = march(20)
  (id, event) = if is_new_work {
    ("more", Event.work_added(date.date))
  } else {
    ("dredging", Event.heard(:new_date(date.date)))
  }

  broken_by("bo", :officer, book => put_work(edit book, "bo", id, work, event))
}

test "a date is signed by whoever logs it" {
  rule = "a date is signed by whoever logs it"
  (date, is_new_work) = (march(30), each(true, false))
  expect broken_by_giving(Estimate { date, logged: stamp_of("bo") }, is_new_work) == ""
  for logged in [stamp_of("ann"), by("bo", march(19)), by("bo", march(20), after: 2h)] {
    expect broken_by_giving(Estimate { date, logged }, is_new_work) == rule
  }
}

const crediting = "news of a work with two contacts is credited to the one that its entry names"

test "a new date hasn't stayed with anyone, on a work with one contact" {
  date = Estimate { date: march(30), logged: stamp_of("bo"), stays_with: each("morag", "iain") }
  expect broken_by_giving(date, is_new_work: true)
    == "a handover leaves behind just the dates that are over, for good"
  expect broken_by_giving(date, is_new_work: false) == crediting
}

fn hand_to_iain(edit work: Work) {
  work.correct(WorkDetails { ..work.details, contact_id: "iain" }, stamp_of("ann"))
}

// Gives one of Morag's works to Iain, and logs that event about the work `logged_for`.
fn force_handover(edit book: State, id: Str, logged_for: Str, event: Event) {
  _ = book.works.update(id, work => hand_to_iain(edit work))
  book.log.put(("notice", "next"), Entry { ..entry_by("ann"), work_id: Text(logged_for), event })
}

// Returns the rule that's broken if Morag's piling, with its dates of the 10th and of this day,
// goes to Iain on the 20th and leaves those dates with these contacts.
fn broken_by_leaving(day: Int, first: Text?, second: Text?) -> Text {
  var before = sample_book()
  _ = before.works.update("piling", work => { work.estimates[1].date = march(day) })
  broken_in(before, "ann", :officer, book => {
    force_handover(edit book, "piling", "piling", :changed_hands("Morag", "Iain"))
    _ = book.works.update("piling", work => {
      work.estimates[0].stays_with = first
      work.estimates[1].stays_with = second
    })
  })
}

test "a handover leaves behind just the dates that are over, for good" {
  rule = "a handover leaves behind just the dates that are over, for good"
  expect broken_by_leaving(20, "morag", none) == ""
  expect broken_by_leaving(19, "morag", "morag") == ""
  expect broken_by_leaving(20, none, none) == rule
  expect broken_by_leaving(20, "iain", none) == rule
  expect broken_by_leaving(20, "morag", "morag") == rule
  expect broken_by_leaving(19, "morag", none) == rule
  expect broken_by_editing("ann", "piling", work => work.estimates[0].stays_with = "iain") == rule

  var handed_back = sample_book()
  _ = handed_back.works.update("piling", work => { work.estimates[0].stays_with = "iain" })
  stays_with: Text? = each(none, "morag", "iain")
  broken = broken_in(handed_back, "ann", :officer, book => {
    force_handover(edit book, "piling", "piling", :changed_hands("Morag", "Iain"))
    _ = book.works.update("piling", work => { work.estimates[0].stays_with = stays_with })
  })

  expect broken == if stays_with == "iain" { "" } else { rule }
}

// ## Confirming and withdrawing

test "a finish is only confirmed by a person, in their own name" {
  (news, user_id) = (News.finished(march(20)), each("ann", "bo"))
  expect broken_by_logging(
    user_id,
    "dredging",
    :heard(news),
    "Seen.",
    work => work.hear(news, "Seen.", stamp_of("ann")),
  )
    == if user_id == "ann" {
      ""
    } else {
      "a finish is only confirmed by a person, in their own name"
    }
}

test "a finish that's still to come can't be confirmed by dating its stamp ahead" {
  logged = forged("ann", stamp_of("ann").at, march(25))
  expect broken_by_editing(
    "ann",
    "dredging",
    work => work.hear(:finished(march(25)), "Seen.", logged),
  ) == "a finish is only confirmed by a person, in their own name"
}

test "a new finish isn't over 30 days before both its confirmation and its notice" {
  rule = "a new finish isn't over 30 days before both its confirmation and its notice"

  // It's confirmed on the 20th.
  (issued_on, earlier) = each((march(1), march(1)), (march(25), march(20)))
  days = each(30, 31, 365)
  news = News.finished(earlier.plus_days(-days) else panic("that's a date"))
  var before = sample_book(), work = dredging(march(10))
  _ = before.notices.update("notice", notice => { notice.details.issued_on = issued_on })
  work.hear(news, "Seen.", stamp_of("ann"))
  expect broken_in(before, "ann", :officer, book => {
    put_work(edit book, "ann", "dredging", work, :heard(news), "Seen.")
  }) == if days == 30 { "" } else { rule }
}

test "a confirmed work only changes by being reopened" {
  rule = "a confirmed work only changes by being reopened"
  expect broken_by_logging(
    "bo",
    "buoy",
    :reopened,
    "It's back.",
    work => work.reopen(stamp_of("bo")),
  ) == ""
  expect broken_by_editing("ann", "buoy", work => work.details.title = "Another buoy") == rule
  expect broken_by_editing("ann", "buoy", work => work.since = march(20)) == rule
}

type Alteration = title | kind | contact | date | confirmation

test "a reopening can't alter the work as well" {
  stamp = stamp_of("bo")
  alteration = each(Alteration.all)
  broken = broken_by_editing("bo", "buoy", work => {
    work.reopen(stamp)
    match alteration {
      :title => work.details.title = "Another buoy"
      :kind => work.details.kind = :buoy
      :contact => work.details.contact_id = "iain"
      :date => work.hear(:new_date(march(30)), "", stamp)
      :confirmation => work.hear(:finished(march(2)), "They said so.", stamp)
    }
  })

  expect broken == "a confirmed work only changes by being reopened"
}

// Withdraws the sample's notice in this editor's name, without any of the mutation's checks.
fn force_withdrawal(edit book: State, editor_id: Str, user_id: Str) {
  book.notices.put("notice", Notice {
    details: notice_details("12"),
    withdrawal: stamp_of(editor_id),
  })

  book.log.put(("notice", "withdrawal"), entry_by(user_id, :withdrawn))
}

test "only an editor withdraws a notice, once others have confirmed all of its works" {
  rule = "only an editor withdraws a notice, once others have confirmed all of its works"
  finished = finished_book()
  var empty = finished_book()
  empty.works.remove("buoy")
  expect broken_in(finished, "ed", :editor, book => force_withdrawal(edit book, "ed", "ed")) == ""
  expect broken_in(finished, "ed", :officer, book => force_withdrawal(edit book, "ed", "ed"))
    == rule
  expect broken_in(finished, "ed", :editor, book => force_withdrawal(edit book, "eve", "ed"))
    == rule
  expect broken_in(finished, "ann", :admin, book => force_withdrawal(edit book, "ann", "ann"))
    == rule
  expect broken_in(finished, "ed", :editor, book => {
    force_withdrawal(edit book, "ed", "ed")
    _ = book.notices.update("notice", notice => { notice.withdrawal = by("ed", march(19)) })
  }) == rule

  expect broken_in(empty, "ed", :editor, book => force_withdrawal(edit book, "ed", "ed")) == rule
  expect broken_by("ed", :editor, book => force_withdrawal(edit book, "ed", "ed")) == rule
}

// Returns the rule that's broken if Ed withdraws a notice whose log has these entries.
fn broken_by_withdrawing_after(entries: [Entry]) -> Text {
  var before = finished_book()
  for i, entry in entries { before.log.insert(("notice", "later {i}"), entry) }
  broken_in(before, "ed", :admin, book => force_withdrawal(edit book, "ed", "ed"))
}

test "nobody withdraws a notice on a confirmation that's older than their own correction of it" {
  rule = "nobody withdraws a notice on a confirmation that's older than their own correction of it"
  (own, other) = (entry_by("ed"), entry_by("bo"))
  finish = Entry { ..entry_by("ann", :heard(:finished(march(2)))), work_id: "buoy" }
  reopening = Entry { ..entry_by("ann", :reopened), work_id: "buoy" }
  expect broken_by_withdrawing_after([own, finish, other]) == ""
  expect broken_by_withdrawing_after([finish, own, reopening, finish]) == ""
  expect broken_by_withdrawing_after([finish, own, other]) == rule
  expect broken_by_withdrawing_after([finish, own, Entry { ..reopening, work_id: "piling" }])
    == rule
  expect broken_in(finished_book(), "ed", :editor, book => {
    force_withdrawal(edit book, "ed", "ed")
    _ = book.notices.update("notice", notice => { notice.details.number = "13" })
  }) == rule
}

test "a withdrawn notice and its works never change" {
  rule = "a withdrawn notice and its works never change"
  var closed = finished_book()
  force_withdrawal(edit closed, "ed", "ed")
  in_force = Notice { details: notice_details("12") }
  expect broken_in(closed, "ed", :admin, book => book.notices.put("notice", in_force)) == rule
  expect broken_in(
    closed,
    "ed",
    :admin,
    book => put_work(edit book, "ed", each("buoy", "more"), dredging(none)),
  ) == rule
}

// ## A notice's log

test "every change to a notice or a work is logged" {
  renumbered = Notice { details: notice_details("13") }
  expect broken_by("ann", :officer, book => book.notices.put("notice", renumbered))
    == "every change to a notice or a work is logged"
  expect broken_by("ann", :officer, book => book.works.put("more", dredging(none)))
    == "every change to a notice or a work is logged"
}

test "a change to one work can't be logged against another, or against its notice alone" {
  work_id: Text? = each("dredging", "piling", none)
  broken = broken_by("ann", :officer, book => {
    _ = book.works.update("dredging", work => work.ask("morag", stamp_of("ann")))
    book.log.put(("notice", "next"), Entry {
      work_id,
      event: :asked(:phone),
      logged: stamp_of("ann"),
      contact: Named { id: "morag", name: "Morag" },
    })

    book.destinations.put(("notice", "next"), destination("01632 960 001"))
  })

  expect broken
    == if work_id == "dredging" { "" } else { "every change to a notice or a work is logged" }
}

test "an entry is filed under the notice that it's about" {
  var two_notices = sample_book()
  two_notices.notices.insert("other", Notice { details: notice_details("13") })
  (notice_id, work_id): (Text, Text?) =
    each(("other", some("dredging")), ("notice", some("nothing")), ("nowhere", none))
  expect broken_in(two_notices, "ann", :officer, book => {
    book.log.put((notice_id, "next"), Entry { ..entry_by("ann"), work_id })
  }) == "an entry is filed under the notice that it's about"
}

test "the log only grows, in its writer's own name" {
  rule = "the log only grows, in its writer's own name"
  backdated = Entry { ..entry_by("bo"), logged: by("bo", march(1)) }
  expect broken_by("bo", :officer, book => book.log.put(("notice", "next"), entry_by("bo"))) == ""
  expect broken_by("bo", :officer, book => book.log.put(("notice", "next"), entry_by("ann")))
    == rule
  expect broken_by("bo", :officer, book => book.log.put(("notice", "next"), backdated)) == rule
  expect broken_by("bo", :officer, book => book.log.put(("notice", "first"), entry_by("bo")))
    == rule
  expect broken_by("bo", :admin, book => book.log.remove(("notice", "first"))) == rule
}

test "a stamp's day is no more than one from the clock's" {
  day = each(18..=22)
  entry = Entry { ..entry_by("bo"), logged: forged("bo", stamp_of("bo").at, march(day)) }
  expect broken_by("bo", :officer, book => book.log.put(("notice", "next"), entry))
    == if 19 <= day <= 21 { "" } else { "the log only grows, in its writer's own name" }
}

test "the log says who had a work before and after a handover" {
  rule = "the log says who had a work before and after a handover"
  both = Event.changed_hands("Morag", "Iain")
  wrong = each(
    Event.handed_over("Iain"),
    :changed_hands("Iain", "Morag"),
    :changed_hands("Morag", "Morag"),
    :changed_hands("Iain", "Iain"),
  )
  expect broken_by("ann", :officer, book => force_handover(edit book, "dredging", "dredging", both))
    == ""
  expect broken_by("ann", :officer, book => {
    force_handover(edit book, "dredging", "piling", both)
    book.log.put(("notice", "other"), Entry { ..entry_by("ann"), work_id: "dredging" })
  }) == rule

  expect broken_by(
    "ann",
    :officer,
    book => force_handover(edit book, "dredging", "dredging", wrong),
  ) == rule
}

// Returns the rule that's broken if the dredging gets this second contact, and this is logged.
fn broken_by_naming(second_id: Text, event: Event) -> Text {
  broken_by_logging("ann", "dredging", event, "", work => work.details.second_id = second_id)
}

test "the log names a work's second contact before and after each change" {
  rule = "the log names a work's second contact before and after each change"
  expect broken_by_naming("iain", :second_changed(none, "Iain")) == ""
  for wrong in [
    Event.work_corrected([]),
    :second_changed(none, "Morag"),
    :second_changed("Morag", "Iain"),
  ] {
    expect broken_by_naming("iain", wrong) == rule
  }

  var seconded = Work { ..dredging(none), since: march(20) }
  seconded.details.second_id = "iain"
  expect broken_by("ann", :officer, book => {
    put_work(edit book, "ann", "more", seconded, :work_added(none))
  }) == rule
}

test "a confirmation says how the finish is known, on the work and in the log" {
  rule = "a confirmation says how the finish is known, and a reopening says why"
  confirmation = Confirmation {
    finished_on: march(19),
    evidence: each("Seen.", " ", "\u{200e}"),
    logged: stamp_of("ann"),
  }

  event = each(Event.heard(:finished(march(19))), :heard(:finished(march(18))), :heard(:no_change))
  note = each("Seen.", " ", "\u{200e}")
  broken = broken_by_logging("ann", "dredging", event, note, work => {
    (work.confirmation, work.since) = (confirmation, march(20))
  })

  is_fair =
    confirmation.evidence == "Seen." and note == "Seen." and event == :heard(:finished(march(19)))
  expect broken == if is_fair { "" } else { rule }
}

test "a reopening is logged as one, and says why" {
  (event, note) = each(
    (Event.reopened, " "),
    (Event.reopened, "\u{200e}"),
    (Event.heard(:no_change), "It's back."),
  )
  expect broken_by_logging("bo", "buoy", event, note, work => work.reopen(stamp_of("bo")))
    == "a confirmation says how the finish is known, and a reopening says why"
}

// The fields as they're given, and then with each one left out, and with each one's value lost.
fn whole_and_damaged(fields: List<Replaced>) -> List<List<Replaced>> {
  var versions: List<List<Replaced>> = [fields]
  for i in 0..fields.size {
    var shorter = copy fields, wrong = copy fields
    shorter.remove(i)
    wrong[i].was = "Something else"
    versions.extend([shorter, wrong])
  }

  versions
}

test "the entry for a work's correction keeps what it replaced" {
  fields: List<Replaced> = [
    Replaced { field: "Title", was: "Dredging" },
    Replaced { field: "Kind", was: "dredging" },
  ]
  for kept in whole_and_damaged(fields) {
    broken = broken_by_logging("ann", "dredging", :work_corrected(kept), "", work => {
      (work.details.title, work.details.kind) = ("Sonar", Kind.survey)
    })

    expect broken
      == if kept == fields {
        ""
      } else {
        "the entry for a work's correction keeps what it replaced"
      }
  }
}

test "the entry for a notice's correction keeps what it replaced" {
  details = NoticeDetails {
    number: "13",
    issued_on: march(2),
    place: "Mull",
    subject: "Wreck.",
    charts: "1790",
    wording: "Keep clear.",
  }

  fields = [
    ("Number", "12"), ("Issue date", "2027-03-01"), ("Place", "Oban Bay"), ("Subject", "Works."),
    ("Charts", ""), ("Wording", ""),
  ].map(((field, was)) => Replaced { field, was })

  for kept in whole_and_damaged(fields) {
    broken = broken_by("ann", :officer, book => {
      book.notices.put("notice", Notice { details })
      book.log.put(("notice", "next"), entry_by("ann", :notice_corrected(kept)))
    })

    expect broken
      == if kept == fields {
        ""
      } else {
        "the entry for a notice's correction keeps what it replaced"
      }
  }
}

test "the log says when a notice or a work was entered, and when a notice was withdrawn" {
  rule = "the log says when a notice or a work was entered, and when a notice was withdrawn"
  event = each(Event.notice_entered, :notice_corrected([]))
  expect broken_by("ann", :officer, book => {
    book.notices.put("other", Notice { details: notice_details("13") })
    book.log.put(("other", "first"), entry_by("ann", event))
  }) == if event is :notice_entered { "" } else { rule }

  expect broken_by("ann", :officer, book => put_work(edit book, "ann", "more", dredging(none)))
    == rule
  expect broken_in(finished_book(), "ed", :editor, book => {
    force_withdrawal(edit book, "ed", "ed")
    book.log.put(("notice", "withdrawal"), entry_by("ed", event))
  }) == rule
}

test "the log has each date that's given or struck out" {
  rule = "the log has each date that's given or struck out"
  dates = [29, 31].map(day => Estimate { date: march(day), logged: stamp_of("ann") })
  expect broken_by_editing("ann", "piling", work => work.estimates.push(dates[0])) == rule
  expect broken_by_editing("ann", "piling", work => work.estimates.truncate(1)) == rule
  expect broken_by_logging(
    "ann",
    "piling",
    :heard(:new_date(march(31))),
    "",
    work => work.estimates.extend(dates),
  ) == rule
  with_both = Work { ..dredging(none), estimates: dates }
  expect broken_by(
    "ann",
    :officer,
    book => put_work(edit book, "ann", "more", with_both, :work_added(march(31))),
  ) == rule
}

test "an entry can't tell of a change that wasn't made" {
  (work_id, event): (Text?, Event) = each(
    (none, Event.notice_entered),
    (none, Event.withdrawn),
    (none, Event.reopened),
    (some("piling"), Event.work_added(march(30))),
    (some("piling"), Event.heard(:new_date(march(30)))),
    (some("piling"), Event.heard(:finished(march(20)))),
    (some("piling"), Event.date_struck(march(30))),
    (some("piling"), Event.reopened),
    (some("piling"), Event.changed_hands("Morag", "Iain")),
    (some("piling"), Event.second_changed(none, "Iain")),
    (some("buoy"), Event.heard(:finished(march(2)))),
    (some("buoy"), Event.reopened),
    (some("buoy"), Event.asked(:phone)),
  )
  expect broken_by("ann", :officer, book => book.log.put(("notice", "next"), Entry {
    work_id,
    event,
    logged: stamp_of("ann"),
  })) == "an entry only says what has happened"
}

test "an entry can't give a different date from the work's" {
  rule = "an entry only says what has happened"
  (stamp, wrong) = (stamp_of("ann"), march(29))
  expect broken_by_logging(
    "ann",
    "piling",
    :heard(:new_date(wrong)),
    "",
    work => work.hear(:new_date(march(31)), "", stamp),
  ) == rule
  expect broken_by_logging(
    "ann",
    "piling",
    :date_struck(wrong),
    "",
    work => _ = work.strike_date(stamp),
  ) == rule
  expect broken_by(
    "ann",
    :officer,
    book => put_work(edit book, "ann", "more", dredging(none), :work_added(wrong)),
  ) == rule
}

// ## A contact's log

// Returns the rule that's broken if Ann gives Morag this name and phone number, and logs this.
fn broken_by_correcting(
  name: Name,
  phone: Phone,
  entry: Correction,
  logged_for: Str = "morag",
) -> Text {
  broken_by("ann", :admin, book => {
    book.contacts.put("morag", Contact { ..morag, name })
    book.reaches.put("morag", reach(phone))
    book.contact_log.put((logged_for, "next"), entry)
  })
}

test "every correction of a contact is logged" {
  rule = "every correction of a contact is logged"
  for later in [Contact { ..morag, name: "Iain" }, Contact { ..morag, organization: "Lights" }] {
    expect broken_by("ann", :admin, book => book.contacts.put("morag", later)) == rule
  }

  expect broken_by("ann", :admin, book => book.reaches.put("morag", reach("999"))) == rule
  entry = Correction { has_new_phone: true, logged: stamp_of("ann") }
  expect broken_by_correcting("Morag", "999", entry, logged_for: "iain") == rule
}

test "a contact's log only grows, by signed entries that say just what changed" {
  rule = "a contact's log only grows, by signed entries that say just what changed"
  (logged, phone) = (stamp_of("ann"), "01632 960 001")
  fair = Correction { name_was: "Morag", has_new_phone: true, logged }
  expect broken_by_correcting("Iain", "999", fair) == ""
  expect broken_by_correcting("Iain", phone, fair) == rule
  expect broken_by_correcting("Morag", "999", fair) == rule
  expect broken_by_correcting("Morag", phone, Correction { logged }) == rule
  for wrong in [
    Correction { ..fair, name_was: none },
    Correction { ..fair, name_was: "Morag, {phone}" },
    Correction { ..fair, organization_was: Text(phone) },
    Correction { ..fair, has_new_phone: false },
    Correction { ..fair, logged: stamp_of("bo") },
  ] {
    expect broken_by_correcting("Iain", "999", wrong) == rule
  }

  var before = sample_book()
  before.contact_log.insert(("morag", "first"), fair)
  expect broken_in(before, "ann", :admin, book => book.contact_log.remove(("morag", "first")))
    == rule
  expect broken_in(before, "ann", :admin, book => {
    book.reaches.put("morag", reach("999"))
    book.contact_log.put(("morag", "first"), Correction { has_new_phone: true, logged })
  }) == rule
}

// ## Checks and requests

test "a check is only put off by asking or hearing" {
  rule = "a work's standing is what its entry says, from that day"
  stamp = stamp_of("ann")
  expect broken_by_editing("ann", "dredging", work => work.since = march(20)) == rule
  expect broken_by_editing("ann", "dredging", work => work.standing = :asked) == rule
  expect broken_by_logging(
    "ann",
    "dredging",
    :asked(:phone),
    "",
    work => work.ask("morag", by("ann", march(21))),
  ) == rule
  expect broken_by_logging(
    "ann",
    "dredging",
    :heard(:no_change),
    "",
    work => work.ask("morag", stamp),
  ) == rule
  expect broken_by_logging("ann", "buoy", :reopened, "It's back.", work => {
    work.reopen(stamp)
    work.standing = :heard
  }) == rule

  late = Work {
    ..Work("notice", dredging(none).details, march(19), stamp),
    standing: each(Standing.all),
  }

  expect broken_by(
    "ann",
    :officer,
    book => put_work(edit book, "ann", "more", late, :work_added(march(19))),
  ) == if late.standing is :in_doubt { "" } else { rule }
}

test "a handover can't go by some other day, to leave more or fewer dates behind" {
  other_day = each(9, 31)
  broken = broken_by_logging(
    "ann",
    each("dredging", "piling"),
    :changed_hands("Morag", "Iain"),
    "",
    work => {
      work.correct(WorkDetails { ..work.details, contact_id: "iain" }, by("ann", march(other_day)))
    },
  )

  expect broken == "a work's standing is what its entry says, from that day"
}

test "naming a second contact can't restart the wait" {
  expect broken_by_logging("ann", "dredging", :second_changed(none, "Iain"), "", work => {
    (work.details.second_id, work.since) = (some("iain"), march(20))
  }) == "a work's standing is what its entry says, from that day"
}

// The sample, with Iain as the dredging's second contact.
fn seconded_book() -> State {
  var book = sample_book()
  book.contacts.insert("priya", Contact { ..morag, name: "Priya" })
  _ = book.works.update("dredging", work => { work.details.second_id = "iain" })
  book
}

// Returns the rule that's broken by a request about the dredging, after others on these days.
fn broken_by_asking(contact: Named?, earlier_days: [Int]) -> Text {
  var before = seconded_book()
  request = Entry { ..entry_by("ann", :asked(:phone)), work_id: "dredging" }
  for i, day in earlier_days {
    before.log.insert(("notice", "later {i}"), Entry { ..request, logged: by("ann", march(day)) })
  }

  broken_in(before, "ann", :officer, book => {
    _ = book.works.update("dredging", work => work.ask("morag", stamp_of("ann")))
    book.log.put(("notice", "next"), Entry { ..request, contact })
    if contact?.id == "morag" {
      book.destinations.put(("notice", "next"), destination("01632 960 001"))
    }
  })
}

test "a request names the work's own contact, or its second after two unanswered" {
  rule = "a request names the work's own contact, or its second after two unanswered"
  iain = Named { id: "iain", name: "Iain" }
  expect broken_by_asking(Named { id: "morag", name: "Morag" }, []) == ""
  expect broken_by_asking(iain, [5, 6]) == ""
  expect broken_by_asking(iain, [5, 5]) == rule
  expect broken_by_asking(Named { ..iain, name: "Morag" }, [5, 6]) == rule
  expect broken_by_asking(Named { id: "priya", name: "Priya" }, [5, 6]) == rule
  expect broken_by_asking(none, []) == rule
}

test "news of a work with two contacts is credited to the one that its entry names" {
  (morag_named, iain_named) =
    (Named { id: "morag", name: "Morag" }, Named { id: "iain", name: "Iain" })
  contact: Named? = each(
    none,
    some(morag_named),
    some(iain_named),
    some(Named { ..iain_named, name: "Morag" }),
    some(Named { id: "priya", name: "Priya" }),
  )
  (news, giver) = (each(News.new_date(march(30)), :finished(march(20))), each("morag", "iain"))
  broken = broken_in(seconded_book(), "ann", :officer, book => {
    _ = book.works.update(
      "dredging",
      work => work.hear(news, "Seen.", stamp_of("ann"), giver: Text(giver)),
    )
    entry = Entry { ..entry_by("ann", :heard(news)), work_id: "dredging", note: "Seen.", contact }
    book.log.put(("notice", "next"), entry)
  })

  is_fair = contact == if giver == "iain" { iain_named } else { morag_named }
  expect broken == if is_fair { "" } else { crediting }
}

// Returns the rule that's broken by asking Morag, who has no email address, and saving this with
// it.
fn broken_by_sending(channel: Channel, sent_to: Text?) -> Text {
  broken_by("ann", :officer, book => {
    _ = book.works.update("dredging", work => work.ask("morag", stamp_of("ann")))
    book.log.put(("notice", "next"), Entry {
      ..entry_by("ann", :asked(channel)),
      work_id: "dredging",
      contact: Named { id: "morag", name: "Morag" },
    })

    if sent_to is some(it) { book.destinations.put(("notice", "next"), destination(it)) }
  })
}

test "a request keeps the number or address that the book had for whoever was asked" {
  rule = "a request keeps the number or address that the book had for whoever was asked"
  expect broken_by_sending(:phone, "01632 960 001") == ""
  expect broken_by_sending(:phone, "01632960001") == rule
  expect broken_by_sending(:phone, none) == rule
  for channel in [Channel.email, :radio, :letter] {
    expect broken_by_sending(channel, none) == ""
    expect broken_by_sending(channel, "01632 960 001") == rule
  }
}

test "where a request went is only saved with its entry, and never changes" {
  var before = sample_book()
  request = Entry { ..entry_by("ann", :asked(:phone)), work_id: "dredging" }
  for id in ["older", "newer"] { before.log.insert(("notice", id), request) }
  before.destinations.insert(("notice", "newer"), destination("999"))

  rule = "where a request went is only saved with its entry, and never changes"
  expect broken_in(before, "ann", :admin, book => book.destinations.remove(("notice", "newer")))
    == rule
  for id in ["older", "newer", "next", "nothing"] {
    expect broken_in(before, "ann", :admin, book => {
      book.log.put(("notice", "next"), entry_by("ann"))
      book.destinations.put(("notice", id), destination("01632 960 001"))
    }) == rule
  }
}

// ## `State.invariants`

test "a work's notice and contact are in the book" {
  expect broken_by(
    "ann",
    :officer,
    book => put_work(
      edit book,
      "ann",
      "more",
      Work { ..dredging(none), since: march(20) },
      :work_added(none),
    ),
  ) == ""
  expect broken_by(
    "ann",
    :officer,
    book => put_work(
      edit book,
      "ann",
      "more",
      Work { ..dredging(none, "nobody"), since: march(20) },
      :work_added(none),
    ),
  ) == "a work's notice and contact are in the book"
}

test "a work's second contact is someone else in the book" {
  rule = "a work's second contact is someone else in the book"
  expect broken_by_naming("morag", :second_changed(none, "Morag")) == rule
  expect broken_by_naming("nobody", :second_changed(none, none)) == rule
}
