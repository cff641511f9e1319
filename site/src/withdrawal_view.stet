// Where a notice stands, and the button that withdraws it.
import calls
import icons { Icon }
import widgets/dialog
import widgets/toasts
import ../../src/cards { LateCorrection, NoticeCard }
import ../../src/withdrawals
import ./log_view { ReplacedFields }
import ./words

pub view WithdrawalBar(notice: NoticeCard) {
  live number = notice.details.number
  live decision = calls.deciding_on(notice.version)

  fn confirm_and_withdraw() {
    seen = copy @decision.seen
    question = "Withdraw {@number}?"
    detail = "Mariners will no longer be warned about {notice.details.place}. This can't be undone."
    if await dialog.confirm(question, detail: detail, accept: "Withdraw it") {
      done = "{@number} is withdrawn."
      await Server.withdrawals.withdraw(seen)
      toasts.show(done, kind: :success)
    }
  }

  <LateCorrections corrections={notice.late_corrections}/>
  <div class="verdict {notice.status.name}" role="status">
    <p>
      <strong>{headline(notice)}</strong>
      if notice.status is :ready and notice.refusal is some(reason) { <small>{reason}</small> }
    </p>
    if notice.status is :ready and notice.refusal is none {
      <button
        class="primary"
        aria-label="Withdraw {@number}"
        on.click={await confirm_and_withdraw()}
      >
        <Icon name={icons.stamp}/>"Withdraw"
      </button>
    }
  </div>
}

pub view LateCorrections(corrections: [LateCorrection]) {
  if not corrections.is_empty() {
    <div class="late-corrections">
      <strong>"Corrected since a work was confirmed"</strong>
      <ul>
        for i, correction in corrections key i {
          <li>
            <ReplacedFields fields={correction.replaced}/>
            <small class="muted">"{correction.by}, {words.date(correction.day)}"</small>
          </li>
        }
      </ul>
    </div>
  }
}

fn headline(notice: NoticeCard) -> Text {
  if notice.withdrawal is some(it) { return "Withdrawn by {it.by} on {words.date(it.day)}." }
  finished = notice.works.count(work => work.finish is not none)
  match notice.status {
    :no_works => "In force, with no works recorded."
    :ready => "Every work is confirmed finished."
    else =>
      "In force. {finished} of {notice.works.size.with_noun("work", "works")} confirmed finished."
  }
}
