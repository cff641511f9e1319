// Who may see and do what. Everyone who is signed in works for the same office and reads the same
// book, so this goes by role. Queries and mutations ask here, and don't test the user themselves.
import calls
import server/backend { User }
import server/private_rows { Private }
import ./book/contact { Reach }
import ./roles { Role }

pub table Action | least_role: Role | refusal: Str {
  keep_book      | :officer         | "Only an officer or an editor can change the book."
  withdraw       | :editor          | "Only an editor can withdraw a notice."
  manage_people  | :admin           | "Only an admin can manage people."
}

pub fn may(rank: Int, action: Action) -> Bool { rank >= action.least_role.rank() }

// A mutation passes `tx.role`, which is the rank that `State.rules` goes by.
pub fn permit(rank: Int, action: Action) {
  if not may(rank, action) { fail calls.forbidden(action.refusal) }
}

// Contacts belong to the whole office, and not to whoever entered them.
const office = "office"

pub fn make_private(reach: Reach) -> Private<Reach> { Private(office, reach) }

// This is the only way to look inside a saved Reach, as main.stet claims.
pub fn reach(user: User, stored: Private<Reach>) -> read Reach? {
  from stored

  claim if user.role < Role.officer.rank() { result is none }

  if not may(user.role, :keep_book) { return none }
  stored.read(private_rows.read_as(office))
}
