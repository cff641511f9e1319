// The log of all that has been done about a notice.
import time { Date }
import ./stamp { Note, Stamp }
import ./work { News }

pub type Event = notice_entered | notice_corrected | work_added(expected: Date?) | heard(News)

// `work_id` is none for an entry about the notice as a whole.
pub data Entry { work_id: Text? = none, event: Event, note: Note = "", logged: Stamp }
