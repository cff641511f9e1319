// The forms that enter a notice and correct one.
import editing { Draft }
import router
import time { Date }
import ../../src/book/notice { NoticeDetails }
import ../../src/notices
import ./controls { Field, FormButtons, FormDialog, LongField }

pub view NewNoticeDialog(today: Date, on.close) {
  var draft = Draft<NoticeDetails>.blank().preset((edit new) => new.issued_on.set(today))

  <FormDialog title="New notice" on.close={on.close()}>
    <form
      edits={edit @draft}
      key={1}
      on.submit={
        id = await Server.notices.add(form)
        form.reset()
        router.push("/notices/{id}")
      }
    >
      <NoticeFields notice={edit @draft}/>
      <FormButtons submit="Enter notice" on.cancel={on.close()}/>
    </form>
  </FormDialog>
}

pub view CorrectNoticeDialog(id: Str, details: NoticeDetails, on.close) {
  var draft = Draft.of(details)

  <FormDialog title="Correct {details.number}" on.close={on.close()}>
    <form
      edits={edit @draft}
      key={id}
      on.submit={
        await Server.notices.correct(id, form)
        await on.close()
      }
    >
      <NoticeFields notice={edit @draft}/>
      <FormButtons submit="Save" on.cancel={on.close()}/>
    </form>
  </FormDialog>
}

view NoticeFields(edit notice: Draft<NoticeDetails>) {
  <div class="field-pair">
    <Field label="Number" value={edit @notice.number} placeholder="412(T)/27" required autofocus/>
    <Field label="Issued on" type="date" value={edit @notice.issued_on} required/>
    <Field label="Place" value={edit @notice.place} placeholder="Oban Bay" required/>
    <Field label="Charts affected" value={edit @notice.charts} placeholder="1790, 2387"/>
  </div>
  <Field
    label="Subject"
    value={edit @notice.subject}
    placeholder="Dredging. Buoy withdrawn."
    required
  />
  <LongField label="Wording as published" value={edit @notice.wording}/>
}
