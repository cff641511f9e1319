// The forms that add a contact and correct one.
import editing { Draft }
import ../../src/contacts { ContactForm }
import ./controls { Field, FormButtons, FormDialog, LongField }

// `on.add` is given the new contact's id.
pub view NewContactDialog(on.add: Text, on.close) {
  var draft = Draft<ContactForm>.blank()

  <FormDialog title="New contact" on.close={on.close()}>
    <form
      edits={edit @draft}
      key={1}
      on.submit={
        id = await Server.contacts.add(form)
        form.reset()
        await on.add(id)
      }
    >
      <ContactFields contact={edit @draft}/>
      <FormButtons submit="Add contact" on.cancel={on.close()}/>
    </form>
  </FormDialog>
}

pub view CorrectContactDialog(id: Str, saved: ContactForm, on.close) {
  var draft = Draft.of(saved)

  <FormDialog title="Correct {saved.name}" on.close={on.close()}>
    <form
      edits={edit @draft}
      key={id}
      on.submit={
        await Server.contacts.correct(id, form)
        await on.close()
      }
    >
      <ContactFields contact={edit @draft}/>
      <p class="muted">
        "A different person needs a new contact and a handover. "
        "This one keeps its missed dates, and all of its works will show the name that you save."
      </p>
      <FormButtons submit="Save" on.cancel={on.close()}/>
    </form>
  </FormDialog>
}

view ContactFields(edit contact: Draft<ContactForm>) {
  <div class="field-pair">
    <Field label="Name" value={edit @contact.name} required autofocus autocomplete="off"/>
    <Field label="Organization" value={edit @contact.organization} required autocomplete="off"/>
    <Field label="Phone" type="tel" value={edit @contact.phone} autocomplete="off"/>
    <Field label="Email" type="email" value={edit @contact.email} autocomplete="off"/>
  </div>
  <LongField label="Notes on reaching them" value={edit @contact.hints}/>
}
