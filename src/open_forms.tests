// What becomes of a work's form while colleagues change the work.
import test_tabs { css }
import server/scenarios { becomes_true }
import ./book/work { march }
import ./chasing { send_request }
import ./main { play }
import ./people { officer }
import ./works { add_dredging, pass_days }
import ./notices

with scenarios, test_tabs

test "half-written news outlasts a colleague's request, and is then logged without retyping" {
  play(() => {
    (ann, bo) = (officer("ann"), officer("bo"))
    id = add_dredging(ann, march(2))
    pass_days(2)
    tab = ann.open_tab("/")
    tab.click("Log news of Dredging")
    tab.click("New date")
    tab.type("Now expected to finish", "2027-03-20")
    tab.type("Note", "Waiting for a part.")
    send_request(bo, id)
    expect becomes_true(5s, () => tab.count(css(".work")) == 0)

    expect tab.count(css("dialog")) == 1 and tab.is_checked("New date")
    expect tab.value("Now expected to finish") == "2027-03-20"
      and tab.value("Note") == "Waiting for a part."
    expect tab.texts(css("dialog .log li > *")) == ["Asked by phone", "Dredging", "bo, 3 Mar 2027"]
    tab.click("Log it")
    expect tab.has_text(css("dialog"), "changed since")
    tab.click("Log it")

    log = ann.send(Server.notices.file(id)).log
    expect tab.count(css("dialog")) == 0 and log.size == 4
    expect log[0].event == :heard(:new_date(march(20))) and log[0].note == "Waiting for a part."
    expect log[1].event == :asked(:phone)
  })
}
