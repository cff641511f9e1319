// What becomes of an open form when the book is restored from a backup.
import test_tabs { BrowserTab, css }
import server/scenarios { kill, main_host, start, wait }
import ./chasing { send_request }
import ./main { play }
import ./open_forms { open_each_screen }
import ./people { officer }
import ./works { add_dredging, add_work, work_card }
import ./notices { add_notice }
import ./contacts { add_contact }

with scenarios, test_tabs

// A copy of the stopped server's files.
data Backup { files: Map<Text, List<u8>> }

fn back_up() -> Backup {
  kill()
  files = main_host().edit_disk(disk => copy disk.files)
  start([])
  Backup { files }
}

fn Backup.restore(self) {
  kill()
  for path, contents in @files { main_host().write_file(path, contents) }
  start([])
  wait(30s)
}

test "news outlasts a restore, shows the work as it now is, and is stopped once" {
  play(() => {
    ann = officer("ann")
    id = add_dredging(ann, none)
    backup = back_up()
    send_request(ann, id)
    tab = open_each_screen(ann, id, pile: :awaiting_reply)
    tab.click("Log news of Dredging")
    tab.type("Note", "Still there.")
    expect tab.texts(css("dialog .unanswered")) == ["1 unanswered request since 1 Mar"]

    is_heard = each(true, false)
    if not is_heard { tab.set_network(:offline) }
    backup.restore()
    tab.set_network(:ok)
    if is_heard { expect tab.count(css("dialog .unanswered")) == 0 }
    tab.click("Log it")
    expect tab.has_text(css("dialog"), "changed since") and tab.value("Note") == "Still there."
    expect tab.count(css("dialog .unanswered")) == 0

    tab.click("Log it")
    log = ann.send(Server.notices.file(id)).log
    expect log.map(line => line.event) == [:heard(:no_change), :work_added(none), :notice_entered]
    expect log[0].note == "Still there."
  })
}

// What had been entered by the time of the backup.
type Entered = nothing | contact | notice | contact_and_notice

const gone = "This work is no longer in the book."

test "news keeps its text, and says so, if the restored book lacks its work" {
  set_time_limit(3m)
  play(() => {
    (ann, entered) = (officer("ann"), each(Entered.all))
    early_contact = if entered is :contact | :contact_and_notice {
      some(add_contact(ann, "Morag"))
    } else {
      none
    }

    early_notice = if entered is :notice | :contact_and_notice {
      some(add_notice(ann, "12"))
    } else {
      none
    }

    backup = back_up()
    id = early_notice else add_notice(ann, "12")
    _ = add_work(ann, id, "Dredging", early_contact else add_contact(ann, "Morag"), none)
    tab = open_each_screen(ann, id, pile: :coming_up)
    tab.click("Log news of Dredging")
    tab.type("Note", "Still there.")

    backup.restore()
    expect tab.is_visible(gone) and tab.value("Note") == "Still there."
    for _ in 0..2 { tab.click("Log it") }
    expect tab.is_visible("There's no such work in the book.")
      and tab.value("Note") == "Still there."
    tab.click("Cancel")
    expect tab.count(css("dialog")) == 0
  })
}
