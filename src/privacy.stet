// Proves that no query of the book tells a reader how to reach a contact, and that where requests
// went shows only in a notice's log. Nothing calls this code.
import time { Date }
import extra/data_table { Query }
import server/backend { Now, ServerZone, User }
import server/private_rows { Private }
import server/store
import ./account
import ./book/contact { Reach }
import ./chasing { Pile }
import ./contacts
import ./notices
import ./register { Shelf }
import ./roles { Role }
import ./state { State }
import ./withdrawals

// Every query that a reader may use, with its arguments, apart from the round, which has a proof of
// its own below. Add a case for each new one.
pub type Question =
  | me
  | totals
  | contact_list
  | contact_file(id: Text)
  | notice_file(id: Text)
  | register(Shelf, Query)
  | desk
  | bulletin(first: Date, last: Date)

pub type Destinations = store.Table<(Text, Text), Private<Text>>

// Changing a contact's phone number, email address and notes, and where any requests went, makes no
// difference to a reader's reply, or to their refusal.
pub fn hidden_reach_changes_no_reply(
  edit db: State,
  user: User,
  now: Now,
  zone: ServerZone,
  question: Question,
  contact_id: Text,
  other: Private<Reach>,
  take destinations: Destinations,
) -> ProofOnly<Bool> fails nothing {
  claim result

  if user.role >= Role.officer.rank() { return proof_only(true) }
  before = copy db
  db.reaches.put(contact_id, other)
  db.destinations = destinations
  match question {
    :me => agree(before, db, book => account.me(user, book, now, zone))
    :totals => agree(before, db, book => chasing.totals(user, book, now, zone))
    :contact_list => agree(before, db, book => contacts.list(user, book, now, zone))
    :contact_file(id) => agree(before, db, book => contacts.file(user, book, now, zone, id))
    :notice_file(id) => agree(before, db, book => notices.file(user, book, now, zone, id))
    :register(shelf, query) =>
      agree(before, db, book => register.list(user, book, now, zone, shelf, query))
    :desk => agree(before, db, book => withdrawals.desk(user, book, now, zone))
    :bulletin(first, last) =>
      agree(before, db, book => withdrawals.bulletin(user, book, first, last))
  }
}

// The same for the round. In one proof with the others, the search would reach its limit.
pub fn hidden_reach_changes_no_round(
  edit db: State,
  user: User,
  now: Now,
  zone: ServerZone,
  pile: Pile,
  limit: Size,
  contact_id: Text,
  other: Private<Reach>,
  take destinations: Destinations,
) -> ProofOnly<Bool> fails nothing {
  claim result

  if user.role >= Role.officer.rank() { return proof_only(true) }
  before = copy db
  db.reaches.put(contact_id, other)
  db.destinations = destinations
  agree(before, db, book => chasing.round(user, book, now, zone, pile, limit))
}

// Whatever someone's role, where requests went makes no difference to any count or check.
pub fn destinations_change_no_check(
  edit db: State,
  user: User,
  now: Now,
  zone: ServerZone,
  question: Question,
  take destinations: Destinations,
) -> ProofOnly<Bool> fails nothing {
  claim result

  before = copy db
  db.destinations = destinations
  match question {
    :me => agree(before, db, book => account.me(user, book, now, zone))
    :totals => agree(before, db, book => chasing.totals(user, book, now, zone))
    :contact_list => agree(before, db, book => contacts.list(user, book, now, zone))
    :contact_file(id) => agree(before, db, book => contacts.file(user, book, now, zone, id))
    :notice_file(id) =>
      agree(before, db, book => copy notices.file(user, book, now, zone, id).notice)
    :register(shelf, query) =>
      agree(before, db, book => register.list(user, book, now, zone, shelf, query))
    :desk => agree(before, db, book => withdrawals.desk(user, book, now, zone))
    :bulletin(first, last) =>
      agree(before, db, book => withdrawals.bulletin(user, book, first, last))
  }
}

// Nor to any pile.
pub fn destinations_change_no_round(
  edit db: State,
  user: User,
  now: Now,
  zone: ServerZone,
  pile: Pile,
  limit: Size,
  take destinations: Destinations,
) -> ProofOnly<Bool> fails nothing {
  claim result

  before = copy db
  db.destinations = destinations
  agree(before, db, book => chasing.round(user, book, now, zone, pile, limit))
}

fn agree<T, E>(one: State, other: State, ask: fn(State) -> T fails E) -> ProofOnly<Bool>
    fails nothing {
  (first, second) = (outcome(() => ask(one)), outcome(() => ask(other)))
  proof_only(identical(first, second))
}

type Outcome<T, E> = replied(T) | refused(E)

fn outcome<T, E>(call: fn() -> T fails E) -> Outcome<T, E> {
  :replied(call() catch failure { return :refused(failure) })
}
