// What becomes of an invitation when the admin who sent it is disabled or demoted.
import test_tabs { css }
import server/scenarios { TestClient, anonymous, checkpoint, kill, start }
import ./account { mailed_code, signed_in }
import ./main { play }
import ./people { invited }
import ./reset
import ./roles { Role }

with scenarios, test_tabs

// Returns the code in their link.
fn invite(by: TestClient, name: Str, role: Role) -> Text {
  since = checkpoint()
  by.send(Server.people.invite(name, "{name.lower_ascii()}@example.com", role))
  mailed_code(name, since)
}

fn join(code: Str) {
  anonymous().send(Server.reset.set_password(code, "a-password"))
}

fn names(admin: TestClient) -> List<Text> {
  admin.send(Server.people.list()).map(person => person.name).sorted()
}

test "an admin who is disabled or demoted loses their waiting invitations, for good" {
  play(() => {
    ((al, _), (bea, _)) = (invited("Al", :admin), invited("Bea", :admin))
    canceled = [invite(al, "Zed", :admin), invite(al, "Yan", :reader)]
    (xia, wyn) = (invite(al, "Xia", :officer), invite(bea, "Wyn", :officer))
    join(xia)
    tab = bea.open_tab("/people")
    (removal, restoration) = each(("Disable", "Enable"), ("Make editor", "Make admin"))
    tab.click("Change al@example.com")
    tab.click(removal)
    expect tab.texts(css("tbody b")) == ["Admin", "Al", "Bea", "Wyn", "Xia"]
    for code in canceled { expect join(code) fails e and e.code == "bad-link" }

    tab.click("Change al@example.com")
    tab.click(restoration)
    kill()
    start([])
    for code in canceled { expect join(code) fails e and e.code == "bad-link" }
    expect names(bea) == ["Admin", "Al", "Bea", "Wyn", "Xia"]

    join(wyn)
    join(invite(bea, "Zed", :officer))
    for name in ["Xia", "Wyn", "Zed"] {
      expect signed_in(name).send(Server.account.me()).name == name
    }
  })
}

test "an invitation belongs to whoever sent it last" {
  play(() => {
    ((al, al_id), (bea, _)) = (invited("Al", :admin), invited("Bea", :admin))
    role = each(Role.reader, :admin)
    _ = invite(al, "Zed", role)
    zed = invite(bea, "Zed", role)
    _ = invite(bea, "Yan", role)
    yan = invite(al, "Yan", role)
    bea.send(Server.people.set_disabled(al_id, true))
    join(zed)
    expect join(yan) fails e and e.code == "bad-link"
  })
}
