// Who may see and do what. Everyone who is signed in works for the same office and reads the same
// book, so this goes by role. Queries and mutations ask here, and don't test the user themselves.
import calls
import server/backend { ServerZone, Tx, User }
import server/private_rows { Private }
import ./book/blank { looks_blank }
import ./book/contact { Reach }
import ./book/log { Channel, Entry }
import ./book/stamp { Stamp }
import ./book/withdrawal
import ./book/work { Work }
import ./office
import ./roles { Role }
import ./state { State }

pub table Action | least_role: Role | refusal: Str {
  keep_book      | :officer         | "Only an officer or an editor can change the book."
  withdraw       | :editor          | "Only an editor can withdraw a notice."
  manage_people  | :admin           | "Only an admin can manage people."
}

pub fn may(rank: Int, action: Action) -> Bool { rank >= action.least_role.rank() }

// A mutation passes `tx.role`, which is the rank that `State.rules` goes by.
pub fn permit(rank: Int, action: Action) {
  if not may(rank, action) { fail calls.forbidden(action.refusal) }
}

// Refuses a user who may not do this, and otherwise gives what they sign the book with.
pub fn stamp(tx: Tx, zone: ServerZone, action: Action) -> Stamp {
  claim if succeeds { result.day == office.today(tx.now, zone) }

  permit(tx.role, action)
  Stamp(tx.user_id, tx.now, zone)
}

// Returns why this user may not withdraw a notice that has these works and this log, or none if
// they may. The screens ask this too, so they offer only what the server would allow.
pub fn withdrawal_refusal(user_id: Str, rank: Int, works: [Work], entries: [Entry]) -> Text? {
  claim (result is none)
    == (rank >= Role.editor.rank() and withdrawal.obstacle(works, entries, user_id) is none)

  if not may(rank, :withdraw) { return Action.withdraw.refusal }
  withdrawal.obstacle(works, entries, user_id)?.explanation()
}

// Contacts belong to the whole office, and not to whoever entered them.
const contacts_owner = "office"

pub fn make_private(reach: Reach) -> Private<Reach> { Private(contacts_owner, reach) }

pub fn reach_of(db: State, user: User, contact_id: Str) -> Reach? {
  stored = try db.reaches.get(contact_id)
  copy try look_inside(user, stored)
}

// The destination of the request with this key in the log, for someone who may see it.
pub fn destination_of(db: State, user: User, key: (Text, Text)) -> Text? {
  stored = try db.destinations.get(key)
  copy try look_inside(user, stored)
}

// This is the only way to get a saved Reach or destination out of its row, as main.stet claims.
pub fn look_inside<T>(user: User, stored: Private<T>) -> read T? {
  from stored

  claim if user.role < Role.officer.rank() { result is none }

  if not may(user.role, :keep_book) { return none }
  stored.read(private_rows.read_as(contacts_owner))
}

// What the book has now for asking this contact in this way, which a request would keep as its
// destination. It stays private, so this needs no user.
pub fn number_or_address(db: State, contact_id: Str, channel: Channel) -> Private<Text>? {
  spec book = db.reaches.row(contact_id)?.read(private_rows.read_as(contacts_owner))
  spec picked = result?.read(private_rows.read_as(contacts_owner))
  claim if channel is :phone and book is some(it) and not looks_blank(it.phone) {
    picked == it.phone
  } else if channel is :email and book?.email is some(address) {
    picked == "{address}"
  } else {
    result is none
  }

  stored = try db.reaches.get(contact_id)
  reach = try stored.read(private_rows.read_as(contacts_owner))
  match channel {
    :phone if not looks_blank(reach.phone) => Private(contacts_owner, Text(reach.phone))
    :email => Private(contacts_owner, Text("{try reach.email}"))
    :phone | :radio | :letter => none
  }
}
