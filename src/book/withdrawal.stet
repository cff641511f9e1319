// When a notice may be withdrawn, and by whom.
import ./log { Entry }
import ./notice { Notice }
import ./work { Work }

pub type Status = no_works | under_way | ready | withdrawn

// No date comes into this, so a notice can't become ready just because time has passed.
pub fn status(notice: Notice, works: [Work]) -> Status {
  claim (result is :ready)
    == (notice.withdrawal is none
      and works.size > 0
      and every work in works { work.confirmation is not none })

  if notice.withdrawal is not none { return :withdrawn }
  if works.is_empty() { return :no_works }
  if works.all(work => work.is_finished()) { :ready } else { :under_way }
}

// A correction is late while a confirmation that was logged before it still stands, since that was
// about the notice as it used to read. `entries` is the notice's log, oldest first.
pub fn late_corrections(entries: [Entry]) -> List<Entry> {
  for position in 0..entries.size {
    if is_standing_confirmation(entries, position) {
      return entries[position + 1..].filter(entry => entry.event is :notice_corrected(_))
    }
  }

  []
}

fn is_standing_confirmation(entries: [Entry], position: Int) -> Bool {
  require 0 <= position < entries.size

  entry = entries[position]
  entry.event is :heard(:finished(_))
    and not entries[position + 1..].any(it => it.event is :reopened and it.work_id == entry.work_id)
}

pub type Obstacle =
  | no_works
  | unfinished(title: Text)
  | own_confirmation(title: Text)
  | own_correction

// Returns what stops this editor from withdrawing a notice that has these works and this log.
pub fn obstacle(works: [Work], entries: [Entry], editor_id: Str) -> Obstacle? {
  claim (result is none)
    == (works.size > 0
      and every work in works { work.confirmation is some(it) and it.logged.by != editor_id }
      and every late in late_corrections(entries) { late.logged.by != editor_id })

  if works.is_empty() { return :no_works }
  if works.first_where(work => not work.is_finished()) is some(open) {
    return :unfinished(open.details.title)
  }

  if works.first_where(work => work.confirmation?.logged.by == editor_id) is some(own) {
    return :own_confirmation(own.details.title)
  }

  if late_corrections(entries).any(late => late.logged.by == editor_id) { return :own_correction }
  none
}

pub fn Obstacle.explanation(self) -> Text {
  match self {
    :no_works => "This notice has no works yet, so nothing has been confirmed finished."
    :unfinished(title) => "“{title}” hasn't been confirmed finished."
    :own_confirmation(title) =>
      "You logged the confirmation of “{title}”, so another editor has to withdraw this notice."
    :own_correction =>
      "You corrected this notice after a work was confirmed. Another editor has to withdraw it, "
        + "unless a colleague reopens the works that were confirmed before then and confirms them again."
  }
}
