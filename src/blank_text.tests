// Text that isn't empty, but has nothing in it that can be seen.
import calls { Seen }
import test_tabs { css, role }
import server/scenarios
import ./book/work { march }
import ./main { play }
import ./people { officer }
import ./works { add_dredging, send_news, work_card }

with scenarios, test_tabs

test "a lone direction mark is refused as a number, as evidence and as a reason" {
  play(() => {
    (ann, mark) = (officer("ann"), "\u{200e}")
    id = add_dredging(ann, none)
    tab = ann.open_tab("/notices")
    tab.click("New notice")
    tab.type(role(:field, "Number"), mark)
    tab.type(role(:field, "Place"), "Oban")
    tab.type(role(:field, "Subject"), "Dredging.")
    tab.click("Enter notice")
    expect tab.texts(css(".field-error")) == ["This has only spaces and invisible characters."]

    seen = Seen.of(work_card(ann, id).version)
    expect ann.send(Server.works.log_news(seen, :finished(march(1)), mark)) fails e
      and e.message.contains("Say how you know")
    send_news(ann, id, :finished(march(1)))
    expect ann.send(Server.works.reopen(Seen.of(work_card(ann, id).version), mark)) fails e
      and e.message == "Say why it's being reopened."
  })
}
