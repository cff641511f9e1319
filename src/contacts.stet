// The office's address book.
import calls { Edit }
import email { Email }
import fields
import server/backend { Now, ServerZone, Tx, User }
import ./access
import ./book/contact { Contact, Hints, Name, Phone, Reach }
import ./book/schedule
import ./cards { ContactCard, WorkCard }
import ./outlook { Outlook, Pace }
import ./state { State }

// ## Reading

// `phone` and `email` are blank for someone who may not see them.
pub data ContactRow {
  key id: Text,
  name: Text,
  organization: Text,
  phone: Text,
  email: Text,
  open_works: Int,
  pace: Pace,
}

pub ContactRow is fields.Fields

export query list(user: User, db: State, now: Now, zone: ServerZone) -> List<ContactRow> {
  outlook = Outlook(db, user, now, zone)
  db.contacts.all().to_list().map(((id, contact)) => {
    reach = access.reach_of(db, user, id)
    ContactRow {
      id,
      name: contact.name,
      organization: contact.organization,
      phone: reach?.phone else "",
      email: if reach?.email is some(address) { "{address}" } else { "" },
      open_works: db.works.count_by(it => it.open_for_contact, id),
      pace: outlook.pace(id),
    }
  })
}

pub data ContactFile {
  contact: ContactCard,
  form: ContactForm?,     // none for someone who may not see all of it
  works: List<WorkCard>,  // under notices in force, with the unfinished ones first

  // These include the works of withdrawn notices, and dates that stayed with them at a handover.
  dates_kept: Int,
  dates_missed: Int,
}

export query file(user: User, db: State, now: Now, zone: ServerZone, id: Text) -> ContactFile {
  outlook = Outlook(db, user, now, zone)
  contact = cards.contact_card(db, user, outlook, id)
  (works, dates_kept, dates_missed) = record_of(db, outlook, id)
  ContactFile { contact, form: form_of(db, user, id), works, dates_kept, dates_missed }
}

// Gives a contact's works, and how many dates they've kept and missed.
fn record_of(db: State, outlook: Outlook, id: Str) -> (List<WorkCard>, Int, Int) {
  var works = List<WorkCard>(), dates_kept = 0, dates_missed = 0
  for (work_id, work) in db.works.all_with_key(it => it.contact, id).to_list() {
    dates_kept += schedule.count_dates(work, id, :kept, outlook.today())
    dates_missed += schedule.count_dates(work, id, :missed, outlook.today())
    if work.details.contact_id == id and db.notice(work.notice_id).withdrawal is none {
      works.push(cards.work_card(db, outlook, work_id, work))
    }
  }

  works.sort_by(work => work.finish is not none)
  (works, dates_kept, dates_missed)
}

// ## Writing

// All that an officer enters about a contact.
pub data ContactForm { name: Name, organization: Name, phone: Phone, email: Email?, hints: Hints }

fn form_of(db: State, user: User, id: Str) -> ContactForm? {
  Contact { name, organization } = db.contact(id)
  Reach { phone, email: address, hints } = try access.reach_of(db, user, id)
  ContactForm { name, organization, phone, email: address, hints }
}

// Returns the new contact's id.
export mutation add(edit db: State, edit tx: Tx, entered: ContactForm) -> Text {
  access.permit(tx.role, :keep_book)
  id = tx.new_id()
  save(edit db, id, entered)
  id
}

export mutation correct(
  user: User,
  edit db: State,
  edit tx: Tx,
  id: Text,
  change: Edit<ContactForm>,
) -> ContactForm {
  access.permit(tx.role, :keep_book)
  saved = form_of(db, user, id) else fail calls.forbidden(access.Action.keep_book.refusal)
  entered = change.over(saved)
  save(edit db, id, entered)
  entered
}

fn save(edit db: State, id: Str, entered: ContactForm) {
  ContactForm { name, organization, phone, email: address, hints } = entered
  if phone.is_blank() and address is none {
    fail calls.invalid("Give a phone number or an email address.", field: "phone")
  }

  db.contacts.put(id, Contact { name, organization })
  db.reaches.put(id, access.make_private(Reach { phone, email: address, hints }))
}
