// The log of all that has been done about a notice.
import ./stamp { Note, Stamp }

pub type Event = notice_entered | notice_corrected

pub data Entry { event: Event, note: Note = "", logged: Stamp }
