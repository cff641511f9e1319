// When a notice may be withdrawn, and by whom.
import ./notice { Notice }
import ./work { Work }

pub type Status = no_works | under_way | ready | withdrawn

// No date comes into this, so a notice can't become ready just because time has passed.
pub fn status(notice: Notice, works: [Work]) -> Status {
  claim (result is :ready)
    == (notice.withdrawal is none
      and works.size > 0
      and every work in works { work.confirmation is not none })

  if notice.withdrawal is not none { return :withdrawn }
  if works.is_empty() { return :no_works }
  if works.all(work => work.is_finished()) { :ready } else { :under_way }
}

pub type Obstacle = no_works | unfinished(title: Text) | own_confirmation(title: Text)

// Returns what stops this editor from withdrawing a notice that has these works.
pub fn obstacle(works: [Work], editor_id: Str) -> Obstacle? {
  claim (result is none)
    == (works.size > 0
      and every work in works { work.confirmation is some(it) and it.logged.by != editor_id })

  if works.is_empty() { return :no_works }
  if works.first_where(work => not work.is_finished()) is some(open) {
    return :unfinished(open.details.title)
  }

  own = try works.first_where(work => work.confirmation?.logged.by == editor_id)
  :own_confirmation(own.details.title)
}

pub fn Obstacle.explanation(self) -> Text {
  match self {
    :no_works => "This notice has no works yet, so nothing has been confirmed finished."
    :unfinished(title) => "“{title}” hasn't been confirmed finished."
    :own_confirmation(title) =>
      "You logged the confirmation of “{title}”, so another editor has to withdraw this notice."
  }
}
