// What becomes of an invitation when the admin who sent it is disabled or demoted.
import test_tabs { BrowserTab, css }
import server/scenarios { TestClient, anonymous, checkpoint, kill, start, wait }
import ../account
import ../helpers/accounts { id_of, invited, mailed_code, signed_in }
import ../helpers/overlaps { race }
import ../main { play }
import ../people
import ../reset
import ../roles { Role }

with scenarios, test_tabs

// Returns the code in their link.
fn invite(by: TestClient, name: Str, role: Role) -> Text {
  since = checkpoint()
  by.send(Server.people.invite(name, "{name.lower_ascii()}@example.com", role))
  mailed_code(name, since)
}

// The same, for a link to reset their password.
fn ask_for_link(name: Str) -> Text {
  since = checkpoint()
  anonymous().send(Server.reset.send_link("{name}@example.com"))
  mailed_code(name, since)
}

fn join(code: Str) {
  anonymous().send(Server.reset.set_password(code, "a-password"))
}

fn names(admin: TestClient) -> List<Text> {
  admin.send(Server.people.list()).map(person => person.name).sorted()
}

// Each person whom People shows with a sender.
fn senders(tab: BrowserTab) -> List<Text> {
  tab.texts(css("tr:has(.sender) :is(b, .sender)")).chunks(2).map(pair => pair.join(": "))
}

test "an admin who is disabled or demoted loses their waiting invitations, for good" {
  play(() => {
    ((al, _), (bea, _)) = (invited("Al", :admin), invited("Bea", :admin))
    canceled = [invite(al, "Zed", :admin), invite(al, "Yan", :reader)]
    (xia, wyn) = (invite(al, "Xia", :officer), invite(bea, "Wyn", :officer))
    join(xia)
    tab = bea.open_tab("/people")
    expect senders(tab) == ["Wyn: Invited by Bea", "Yan: Invited by Al", "Zed: Invited by Al"]
    (removal, restoration) = each(("Disable", "Enable"), ("Make editor", "Make admin"))
    tab.click("Change al@example.com")
    tab.click(removal)
    expect tab.texts(css("tbody b")) == ["Admin", "Al", "Bea", "Wyn", "Xia"]
    for code in canceled { expect join(code) fails e and e.code == "bad-link" }

    tab.click("Change al@example.com")
    tab.click(restoration)
    kill()
    start([])
    for code in canceled { expect join(code) fails e and e.code == "bad-link" }
    expect names(bea) == ["Admin", "Al", "Bea", "Wyn", "Xia"]

    join(wyn)
    join(invite(bea, "Zed", :officer))
    for name in ["Xia", "Wyn", "Zed"] {
      expect signed_in(name).send(Server.account.me()).name == name
    }
  })
}

test "an invitation belongs to whoever sent it last" {
  play(() => {
    ((al, al_id), (bea, _)) = (invited("Al", :admin), invited("Bea", :admin))
    role = each(Role.reader, :admin)
    _ = invite(al, "Zed", role)
    zed = invite(bea, "Zed", role)
    _ = invite(bea, "Yan", role)
    yan = invite(al, "Yan", role)
    expect senders(bea.open_tab("/people")) == ["Yan: Invited by Al", "Zed: Invited by Bea"]
    bea.send(Server.people.set_disabled(al_id, true))
    join(zed)
    expect join(yan) fails e and e.code == "bad-link"
  })
}

test "a link to reset a password counts as the invitation, for someone who hasn't joined" {
  play(() => {
    ((al, al_id), (bea, _)) = (invited("Al", :admin), invited("Bea", :admin))
    _ = (invite(al, "Zed", :officer), invite(al, "Yan", :admin))
    wait(2h)
    (zed, yan) = (ask_for_link("zed"), ask_for_link("yan"))
    join(zed)
    bea.send(Server.people.set_disabled(al_id, true))
    expect join(yan) fails e and e.code == "bad-link"

    tab = bea.open_tab("/people")
    expect tab.texts(css("tbody b")) == ["Admin", "Al", "Bea", "Zed"] and senders(tab) == []
    expect signed_in("zed").send(Server.account.me()).role is :officer
  })
}

test "an invitation is canceled even if it has been disabled, or has been given another role" {
  play(() => {
    ((al, al_id), bea) = (invited("Al", :admin), signed_in("admin"))
    _ = invite(al, "Zed", :reader)
    zed = id_of(bea, "Zed")
    bea.send(each(Server.people.set_disabled(zed, true), Server.people.set_role(zed, :admin)))
    bea.send(Server.people.set_disabled(al_id, true))
    expect names(bea) == ["Admin", "Al"]
  })
}

// ## Any run of invitations and removals

// The first admin gives the roles and does the disabling.
type Sender = al | bea
type Guest = zed | yan

type Step =
  | invite(Sender, Guest, Role)
  | join(Guest)
  | cancel(Guest)
  | set_role(Sender, Role)
  | set_disabled(Sender, Bool)
  | restart

type Steps = List<Step> where it.size <= 8

// `waits_on` is the sender of a link that should still work.
data Link { code: Text, waits_on: Sender? }

test "just the links that wait on an admin who has stayed one let anybody join" (steps: Steps) {
  set_time_limit(3m)
  play(() => {
    first = signed_in("admin")
    ids = Sender.all.map(sender => invited(sender.name, :admin).1)
    var links = Map<Guest, Link>(), joined = Set<Guest>()
    var demoted = Set<Sender>(), disabled = Set<Sender>()
    opening: List<Step> = [:invite(:al, :zed, :admin), :invite(:bea, :yan, :reader)]
    for step in opening + steps + [:join(:zed), :join(:yan)] {
      match step {
        :invite(sender, guest, role) => {
          if demoted.has(sender) or disabled.has(sender) or joined.has(guest) { continue }
          code = invite(signed_in(sender.name), guest.name, role)
          links[guest] = Link { code, waits_on: sender }
        }
        :join(guest) => {
          if joined.has(guest) { continue }
          is_refused = join(links[guest].code) fails e and e.code == "bad-link"
          expect is_refused == (links[guest].waits_on is none)
          if not is_refused { _ = joined.add(guest) }
          links[guest].waits_on = none
        }
        :cancel(guest) => if links[guest].waits_on is not none {
          first.send(Server.people.uninvite(id_of(first, guest.name)))
          links[guest].waits_on = none
        }
        :set_role(sender, role) => {
          first.send(Server.people.set_role(ids[Int(sender)], role))
          _ = if role is :admin { demoted.swap_remove(sender) } else { demoted.add(sender) }
        }
        :set_disabled(sender, is_disabled) => {
          first.send(Server.people.set_disabled(ids[Int(sender)], is_disabled))
          _ = if is_disabled { disabled.add(sender) } else { disabled.swap_remove(sender) }
        }
        :restart => {
          kill()
          start([])
        }
      }

      for guest in links.keys() {
        if links[guest].waits_on is some(sender) and (demoted.has(sender) or disabled.has(sender)) {
          links[guest].waits_on = none
        }

        expect names(first).has(guest.name)
          == (joined.has(guest) or links[guest].waits_on is not none)
      }
    }
  })
}

test "an invitation that races with its sender's removal is refused or canceled" {
  play(() => {
    ((al, al_id), bea) = (invited("Al", :admin), signed_in("admin"))
    invitation = Server.people.invite("Zed", "zed@example.com", :admin)
    removal = each(Server.people.set_disabled(al_id, true), Server.people.set_role(al_id, :editor))
    _ = race(al, invitation, bea, removal)
    expect names(bea) == ["Admin", "Al"]
  })
}

test "someone who joins as their sender is disabled is either in for good or not at all" {
  play(() => {
    ((al, al_id), bea) = (invited("Al", :admin), signed_in("admin"))
    joining = Server.reset.set_password(invite(al, "Zed", :officer), "a-password")
    removal = Server.people.set_disabled(al_id, true)
    went = race(anonymous(), joining, bea, removal)
    expect went[1] and names(bea).has("Zed") == went[0]
  })
}
