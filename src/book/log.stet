// The log of all that has been done about a notice.
import time { Date }
import ./stamp { Note, Stamp }
import ./work { News }

pub type Channel = email | phone | radio | letter

// What a field held before it was corrected.
pub data Replaced { field: Text, was: Text }

// Takes each field's name, its old value and its new one.
pub fn replaced(fields: [(Str, Str, Str)]) -> List<Replaced> {
  claim every (field, was, now) in fields {
    if was != now { result.any(it => it.field == field and it.was == was) }
  }

  fields.filter(((_, was, now)) => was != now).map(((field, was, _)) => Replaced { field, was })
}

// `changed_hands` and `second_changed` have the contacts' names, as they were then. Older books
// have `handed_over` in the former's place, which is no longer written.
pub type Event =
  | notice_entered
  | notice_corrected(List<Replaced>)
  | work_added(expected: Date?)
  | work_corrected(List<Replaced>)
  | handed_over(to: Text)
  | asked(Channel)
  | heard(News)
  | date_struck(Date)
  | reopened
  | withdrawn
  | changed_hands(from: Text, to: Text)
  | second_changed(from: Text?, to: Text?)

// A contact, with the name that they had at the time.
pub data Named { id: Text, name: Text }

// `work_id` is none for an entry about the notice as a whole. `contact` is who was asked, or which
// of a work's two contacts gave the news. An older book's entries have none.
pub data Entry {
  work_id: Text? = none,
  event: Event,
  note: Note = "",
  logged: Stamp,
  contact: Named? = none,
}
