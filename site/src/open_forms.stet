// The open form about a work, or about several that a contact is being asked about. It's kept here
// so that it outlasts its row, which a colleague's change can take off the list, and even its
// screen.
import ../../src/account { Me }
import ../../src/chasing { Call }
import ./request_form { RequestDialog }
import ./work_actions { OpenForm, WorkDialog }
import ./work_forms { NewWorkDialog }

pub type Opened = work(OpenForm) | new_work(notice_id: Text) | request(Call)

var opened: Opened? = none

pub fn open(form: Opened) { @opened = form }

// Each screen draws its own, since the page only keeps the typing in what goes with the address.
pub view OpenForms(me: Me) {
  task close_on_leaving {
    on_exit(() => { @opened = none })
    await until false
  }

  match @opened {
    some(:work(form)) => <WorkDialog opened={form} today={me.today} on.close={@opened = none}/>
    some(:new_work(id)) => <NewWorkDialog notice_id={id} on.close={@opened = none}/>
    some(:request(call)) => <RequestDialog
      opened={call}
      sender={me.name}
      today={me.today}
      on.close={@opened = none}
    />
    none => {}
  }
}
