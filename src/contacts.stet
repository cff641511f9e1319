// The office's address book.
import calls { Edit }
import email { Email }
import fields
import time { Date }
import server/backend { Now, ServerZone, Tx, User }
import server/private_rows { Private }
import ./access
import ./account
import ./book/blank { check_can_be_seen, looks_blank }
import ./book/contact { Contact, Correction, Hints, Name, Phone, Reach }
import ./book/log { Replaced }
import ./book/schedule
import ./book/stamp { Stamp }
import ./cards { ContactCard, WorkCard }
import ./outlook { Outlook, Pace }
import ./state { State }

// ## Reading

// `phone` and `email` are blank for someone who may not see them.
pub data ContactRow {
  key id: Text,
  name: Text,
  organization: Text,
  phone: Text,
  email: Text,
  open_works: Int,
  pace: Pace,
}

pub ContactRow is fields.Fields

export query list(user: User, db: State, now: Now, zone: ServerZone) -> List<ContactRow> {
  outlook = Outlook(db, user, now, zone)
  db.contacts.all().to_list().map(((id, contact)) => {
    reach = access.reach_of(db, user, id)
    ContactRow {
      id,
      name: contact.name,
      organization: contact.organization,
      phone: reach?.phone else "",
      email: if reach?.email is some(address) { "{address}" } else { "" },
      open_works: db.works.count_by(it => it.open_for_contact, id),
      pace: outlook.pace(id),
    }
  })
}

// `changed` names the fields whose old values aren't kept.
pub data CorrectionLine {
  key id: Text,
  replaced: List<Replaced>,
  changed: List<Text>,
  by: Text,
  day: Date,
}

pub data ContactFile {
  contact: ContactCard,
  form: ContactForm?,          // none for someone who may not see all of it
  works: List<WorkCard>,       // under notices in force, with the unfinished ones first
  second_for: List<WorkCard>,  // just the unfinished ones

  // These include the works of withdrawn notices, and dates that stayed with them at a handover.
  dates_kept: Int,
  dates_missed: Int,
  log: List<CorrectionLine>,  // newest first
}

export query file(user: User, db: State, now: Now, zone: ServerZone, id: Text) -> ContactFile {
  outlook = Outlook(db, user, now, zone)
  contact = cards.contact_card(db, user, outlook, id)
  (works, dates_kept, dates_missed) = record_of(db, outlook, id)
  ContactFile {
    contact,
    form: form_of(db, user, id),
    works,
    second_for: second_for(db, outlook, id),
    dates_kept,
    dates_missed,
    log: log_of(db, id),
  }
}

fn second_for(db: State, outlook: Outlook, id: Str) -> List<WorkCard> {
  db.works
    .all_with_key(it => it.open_for_second, id)
    .to_list()
    .map(((work_id, work)) => cards.work_card(db, outlook, work_id, work))
}

fn log_of(db: State, id: Str) -> List<CorrectionLine> {
  db.contact_log.all().under(id).reversed().map(row => log_line(db, row.key().1, row.value()))
}

fn log_line(db: State, id: Str, entry: Correction) -> CorrectionLine {
  var replaced = List<Replaced>(), changed = List<Text>()
  if entry.name_was is some(was) { replaced.push(Replaced { field: "Name", was }) }
  if entry.organization_was is some(was) { replaced.push(Replaced { field: "Organization", was }) }
  if entry.has_new_phone { changed.push("Phone number") }
  if entry.has_new_email { changed.push("Email address") }
  if entry.has_new_hints { changed.push("Notes") }
  by = account.name_of(db, entry.logged.by)
  CorrectionLine { id, replaced, changed, by, day: entry.logged.day }
}

// Gives a contact's works, and how many dates they've kept and missed.
fn record_of(db: State, outlook: Outlook, id: Str) -> (List<WorkCard>, Int, Int) {
  var works = List<WorkCard>(), dates_kept = 0, dates_missed = 0
  for (work_id, work) in db.works.all_with_key(it => it.contact, id).to_list() {
    dates_kept += schedule.count_dates(work, id, :kept, outlook.today())
    dates_missed += schedule.count_dates(work, id, :missed, outlook.today())
    if work.details.contact_id == id and db.notice(work.notice_id).withdrawal is none {
      works.push(cards.work_card(db, outlook, work_id, work))
    }
  }

  works.sort_by(work => work.finish is not none)
  (works, dates_kept, dates_missed)
}

// ## Writing

// All that an officer enters about a contact.
pub data ContactForm { name: Name, organization: Name, phone: Phone, email: Email?, hints: Hints }

fn form_of(db: State, user: User, id: Str) -> ContactForm? {
  Contact { name, organization } = db.contact(id)
  Reach { phone, email: address, hints } = try access.reach_of(db, user, id)
  ContactForm { name, organization, phone, email: address, hints }
}

// Returns the new contact's id.
export mutation add(edit db: State, edit tx: Tx, entered: ContactForm) -> Text {
  access.permit(tx.role, :keep_book)
  check_form(entered, none)
  id = tx.new_id()
  (contact, reach) = rows_of(entered)
  db.contacts.insert(id, contact)
  db.reaches.insert(id, reach)
  id
}

export mutation correct(
  user: User,
  edit db: State,
  edit tx: Tx,
  zone: ServerZone,
  id: Text,
  change: Edit<ContactForm>,
) -> ContactForm {
  stamp = access.stamp(tx, zone, :keep_book)
  saved = form_of(db, user, id) else fail calls.forbidden(access.Action.keep_book.refusal)
  entered = change.over(saved)
  if entered == saved { return entered }

  check_form(entered, saved)
  (contact, reach) = rows_of(entered)
  db.contacts.put(id, contact)
  db.reaches.put(id, reach)
  db.contact_log.insert((id, tx.new_id()), differences(saved, entered, stamp))
  entered
}

fn differences(was: ContactForm, now: ContactForm, logged: Stamp) -> Correction {
  Correction {
    name_was: if was.name != now.name { was.name } else { none },
    organization_was: if was.organization != now.organization { was.organization } else { none },
    has_new_phone: was.phone != now.phone,
    has_new_email: was.email != now.email,
    has_new_hints: was.hints != now.hints,
    logged,
  }
}

fn check_form(entered: ContactForm, was: ContactForm?) {
  check_can_be_seen("name", entered.name, was: was?.name)
  check_can_be_seen("organization", entered.organization, was: was?.organization)

  // An older book may have a contact with only an invisible phone number, who can still be renamed.
  is_as_it_was = was is some(it) and it.phone == entered.phone and it.email == entered.email
  if looks_blank(entered.phone) and entered.email is none and not is_as_it_was {
    fail calls.invalid("Give a phone number or an email address.", field: "phone")
  }
}

fn rows_of(entered: ContactForm) -> (Contact, Private<Reach>) {
  ContactForm { name, organization, phone, email: address, hints } = entered
  (Contact { name, organization }, access.make_private(Reach { phone, email: address, hints }))
}
