// The people at harbors, contractors and lighthouse services who know how a work is going.
import email { Email }
import ./stamp { Stamp }

// A form shows the message that follows each `where`.
pub type Name = Text
  where not it.is_blank() and it.char_count() <= 100, "Enter a name of up to 100 characters."

pub type Phone = Text where it.char_count() <= 40, "Keep the phone number to 40 characters."
pub type Hints = Text where it.char_count() <= 500, "Keep the notes to 500 characters."

pub data Contact { name: Name, organization: Name }

// How to reach a contact. It's often a personal number, so it's kept in a private table.
pub data Reach { phone: Phone, email: Email?, hints: Hints }

// An entry in a contact's log. Readers see these, so it says only which parts of a Reach changed.
pub data Correction {
  name_was: Name? = none,
  organization_was: Name? = none,
  has_new_phone: Bool = false,
  has_new_email: Bool = false,
  has_new_hints: Bool = false,
  logged: Stamp,
}
