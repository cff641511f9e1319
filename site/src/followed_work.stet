// What becomes of a work while its form is open.
import calls
import ../../src/cards { WorkCard }
import ../../src/notices { LogLine }
import ./log_view { Log }

// `opened` is the work as it was shown when the form was opened.
pub helper followed_work(opened: WorkCard) {
  live latest = Server.notices.file(opened.notice_id)
  live file = calls.keep_previous(@latest)
  live found = @file.value?.notice.works.first_where(it => it.id == opened.id)
  pub live work: WorkCard = @found else opened

  // The entries about it since then, and its notice's corrections.
  pub live changes: List<LogLine> =
    (@file.value?.log else []).filter(line => is_later_change(line, opened))

  // The book may have been restored from a backup that lacks it.
  pub live is_gone: Bool =
    @latest.failure?.kind == :not_found or (@file.value is not none and @found is none)
}

// This goes by ids, which keep their order even if a restore has taken entries away.
fn is_later_change(line: LogLine, shown: WorkCard) -> Bool {
  (line.work_id == shown.id or line.event is :notice_corrected(_))
    and line.id > (shown.version.last else "")
}

pub view Meanwhile(followed: followed_work) {
  if followed.is_gone {
    <div class="meanwhile" role="status">
      <p>"This work is no longer in the book."</p>
      <p>"A backup may have been restored. Copy your text before you close this form."</p>
    </div>
  } else if not followed.changes.is_empty() {
    <div class="meanwhile" role="status">
      <p>"Logged since you opened this form:"</p>
      <Log lines={followed.changes}/>
    </div>
  }
}
