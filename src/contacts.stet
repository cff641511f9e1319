// The office's address book.
import calls
import email { Email }
import fields
import server/backend { Tx, User }
import ./access
import ./book/contact { Contact, Hints, Name, Phone, Reach }
import ./state { State }

// All that an officer enters about a contact.
pub data ContactForm { name: Name, organization: Name, phone: Phone, email: Email?, hints: Hints }

// `phone` and `email` are blank for someone who may not see them.
pub data ContactRow { key id: Text, name: Text, organization: Text, phone: Text, email: Text }
pub ContactRow is fields.Fields

export query list(user: User, db: State) -> List<ContactRow> {
  db.contacts.all().map(row => {
    (id, contact) = (row.key(), row.value())
    reach = access.reach_of(db, user, id)
    ContactRow {
      id,
      name: contact.name,
      organization: contact.organization,
      phone: reach?.phone else "",
      email: if reach?.email is some(address) { "{address}" } else { "" },
    }
  })
}

// Returns the new contact's id.
export mutation add(edit db: State, edit tx: Tx, entered: ContactForm) -> Text {
  access.permit(tx.role, :keep_book)
  id = tx.new_id()
  save(edit db, id, entered)
  id
}

fn save(edit db: State, id: Str, entered: ContactForm) {
  ContactForm { name, organization, phone, email: address, hints } = entered
  if phone.is_blank() and address is none {
    fail calls.invalid("Give a phone number or an email address.", field: "phone")
  }

  db.contacts.put(id, Contact { name, organization })
  db.reaches.put(id, access.make_private(Reach { phone, email: address, hints }))
}
