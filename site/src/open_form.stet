// The open form about a work, or about several that a contact is being asked about. It's kept here
// so that it outlasts its row, which a colleague's change can take off the list, and even its
// screen.
import calls { Seen }
import ../../src/account { Me }
import ../../src/cards { WorkCard }
import ../../src/chasing { Call }
import ../../src/versions { Version }
import ./news_forms { NewsDialog, ReopenDialog }
import ./request_form { RequestDialog }
import ./work_forms { CorrectWorkDialog, NewWorkDialog }

// Each has what was shown when it was opened. `seen` is from the work's row, since only that knows
// whether a colleague had just changed it.
pub type OpenForm =
  | new_work(notice_id: Text)
  | correction(work: WorkCard)
  | news(work: WorkCard, seen: Seen<Version>)
  | reopening(work: WorkCard, seen: Seen<Version>)
  | request(Call)

var current: OpenForm? = none

pub fn open(form: OpenForm) { @current = form }

fn close() { @current = none }

// Each screen draws its own, since the page only keeps the typing in what goes with the address.
pub view OpenFormDialog(me: Me) {
  task close_on_leaving {
    on_exit(() => close())
    await until false
  }

  match @current {
    some(:new_work(id)) => <NewWorkDialog notice_id={id} on.close={close()}/>
    some(:correction(work)) => <CorrectWorkDialog
      opened={work}
      today={me.today}
      on.close={close()}
    />
    some(:news(work, seen)) => <NewsDialog
      opened={work}
      seen={seen}
      today={me.today}
      on.close={close()}
    />
    some(:reopening(work, seen)) => <ReopenDialog opened={work} seen={seen} on.close={close()}/>
    some(:request(call)) => <RequestDialog
      opened={call}
      sender={me.name}
      today={me.today}
      on.close={close()}
    />
    none => {}
  }
}
