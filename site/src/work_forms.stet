// The forms that add a work to a notice and correct one.
import editing { Draft }
import text_search
import time { Date }
import widgets/combobox
import ../../src/book/work { Kind }
import ../../src/cards { WorkCard }
import ../../src/contacts
import ../../src/works { WorkForm }
import ./contact_forms { NewContactDialog }
import ./controls { Field, FormButtons, FormDialog }
import ./followed_work { Meanwhile, followed_work }
import ./words
import ./work_view { Unanswered, UnderNotice }

type ContactBox = own | second

// `adding_for` is the box whose "New contact" form is open. The others count the contacts who have
// been added from each box.
data NewContacts { adding_for: ContactBox? = none, from_own: Int = 0, from_second: Int = 0 }

pub view NewWorkDialog(notice_id: Str, on.close) {
  var draft = Draft<WorkForm>.blank()
  var new_contacts = NewContacts {}

  <FormDialog title="Add a work" on.close={on.close()}>
    <form
      edits={edit @draft}
      key={notice_id}
      on.submit={
        _ = await Server.works.add(notice_id, form)
        form.reset()
        await on.close()
      }
    >
      <WorkFields work={edit @draft} new_contacts={edit @new_contacts}/>
      <Field
        label="Expected to finish (blank if until further notice)"
        name="expected"
        type="date"
      />
      <FormButtons submit="Add work" on.cancel={on.close()}/>
    </form>
  </FormDialog>
  <NewContactFor new_contacts={edit @new_contacts} work={edit @draft}/>
}

pub view CorrectWorkDialog(opened: WorkCard, today: Date, on.close) {
  live followed = followed_work(opened)
  live work = @followed.work
  live details = @work.details
  var draft = Draft.of(WorkForm {
    title: @details.title,
    kind: @details.kind,
    contact_id: @details.contact_id,
    second_id: @details.second_id,
  })

  var new_contacts = NewContacts {}

  <FormDialog title="Correct or hand over" on.close={on.close()}>
    <form
      edits={edit @draft}
      key={@work.id}
      on.submit={
        await Server.works.correct(@work.id, form)
        await on.close()
      }
    >
      <UnderNotice work={@work}/>
      <Unanswered work={@work} today={today}/>
      <WorkFields work={edit @draft} new_contacts={edit @new_contacts}/>
      <p class="muted">
        "At a handover, dates that have passed or been replaced stay with the outgoing contact. "
        "The latest date goes with the work if it's today or later, and hasn't stayed with anyone. "
        "The second contact stays, unless the work is handed to them."
      </p>
      <Meanwhile followed={@followed}/>
      <FormButtons submit="Save" on.cancel={on.close()}/>
    </form>
  </FormDialog>
  <NewContactFor new_contacts={edit @new_contacts} work={edit @draft}/>
}

// Adds a contact to the book, and picks them in that box.
view NewContactFor(edit new_contacts: NewContacts, edit work: Draft<WorkForm>) {
  if @new_contacts.adding_for is some(box) {
    <NewContactDialog
      on.add={
        if box is :own {
          @work.contact_id.set(value)
          @new_contacts.from_own += 1
        } else {
          @work.second_id.set(value)
          @new_contacts.from_second += 1
        }

        @new_contacts.adding_for = none
      }
      on.close={@new_contacts.adding_for = none}
    />
  }
}

view WorkFields(edit work: Draft<WorkForm>, edit new_contacts: NewContacts) {
  live everyone = Server.contacts.list()
  live options = (@everyone else []).map(it => combobox.Option {
    value: it.id,
    label: "{it.name}, {it.organization}",
  })

  <div class="field-pair">
    <Field
      label="What is it?"
      value={edit @work.title}
      placeholder="Dredging off North Pier"
      required
      autofocus
    />
    <label>
      "Kind"
      <select value={edit @work.kind}>
        for kind in Kind.all { <option value={kind.name}>{words.kind(kind)}</option> }
      </select>
    </label>
  </div>

  // A box holds on to a search's words, so it starts over for each contact who is added from it.
  <div class="field-with-button">
    <ContactPicker
      key={@new_contacts.from_own}
      label="Who answers for it?"
      options={@options}
      contact_id={edit @work.contact_id}
    />
    <button type="button" class="link" on.click={@new_contacts.adding_for = :own}>
      "New contact"
    </button>
  </div>
  <div class="field-with-button">
    <ContactPicker
      key={@new_contacts.from_second}
      label="Second contact (blank if none)"
      options={@options}
      contact_id={edit @work.second_id}
    />
    <button type="button" class="link" on.click={@new_contacts.adding_for = :second}>
      "New second contact"
    </button>
  </div>
}

const most_suggestions = 50

view ContactPicker(label: Str, options: [combobox.Option], edit contact_id: Draft<Text?>) {
  var search = ""
  live matches = options.filter(option => text_search.contains(option.label, @search))

  <div>
    <label>
      {label}
      <combobox.SelectField
        value={edit @contact_id}
        options={@matches[..min(@matches.size, most_suggestions)]}
        saved={options.first_where(option => option.value == @contact_id.text())}
        placeholder="Search the contacts"
        on.search={@search = value}
      />
    </label>
  </div>
}
