// How long a work's contacts have left the office without an answer. It isn't saved, but read from
// the log, so requests that an earlier release logged count too.
import time { Date }
import ./log { Entry, Event }

// `unanswered` is the number of different days on which anyone was asked. `last_asked` is the id of
// the contact to whom the last request went.
pub data Silence { unanswered: Size = 0, first_asked: Date? = none, last_asked: Text? = none }

pub fn Silence.calls_for_second(self) -> Bool { @unanswered >= 2 }

pub fn Silence.has_gone_quiet(self) -> Bool { @unanswered >= 4 }

pub fn ends_silence(event: Event) -> Bool {
  event is :work_added(_) | :heard(_) | :changed_hands(_, _) | :handed_over(_)
}

// Takes the requests about a work since its silence last ended, newest first.
pub fn Silence.of(requests: [Entry]) -> Silence {
  Silence {
    unanswered: Set.of(requests.map(request => request.logged.day)).size,
    first_asked: requests.last()?.logged.day,
    last_asked: requests.first()?.contact?.id,
  }
}
