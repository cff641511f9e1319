import test_tabs { css }
import server/scenarios { anonymous, checkpoint, start }
import ./account
import ./helpers/accounts { id_of, invited, mailed_code, officer, signed_in }
import ./helpers/sending { add_notice }
import ./main { play }
import ./notices
import ./people
import ./reset

test "an admin invites someone as an admin, demotes them, and disables them"
    with scenarios, test_tabs {
  play(() => {
    (office, since) = (signed_in("admin").open_tab("/account"), checkpoint())
    office.click("People")
    office.click("Invite someone")
    office.type("Their name", "ann")
    office.type("Their email", "ann@example.com")
    office.type("Their role", "Admin: also manages people, including you")
    office.click("Invite")
    anonymous().send(Server.reset.set_password(mailed_code("ann", since), "a-password"))

    ann = signed_in("ann")
    expect ann.send(Server.people.list()).size == 2
    office.click("Change ann@example.com")
    office.click("Make editor")
    expect ann.send(Server.people.list()) fails e and e.kind is :forbidden
    office.click("Change ann@example.com")
    office.click("Disable")
    expect ann.send(Server.people.list()) fails e and e.kind is :signed_out
    expect office.texts(css("tbody .badge")) == ["admin", "editor", "disabled"]
  })
}

test "nobody but an admin can invite someone, give a role or disable an account" with scenarios {
  play(() => {
    ((ann, ann_id), (_, bo_id)) = (invited("ann", each(:reader, :officer, :editor)), invited("bo"))
    expect ann.send(Server.people.invite("cy", "cy@example.com", :reader)) fails e
      and e.kind is :forbidden
    expect ann.send(Server.people.set_role(ann_id, :admin)) fails e and e.kind is :forbidden
    expect ann.send(Server.people.set_disabled(bo_id, true)) fails e and e.kind is :forbidden
  })
}

test "an admin can disable another, even the first, but not themselves" with scenarios {
  play(() => {
    ((ann, ann_id), first) = (invited("ann", :admin), signed_in("admin"))
    ann.send(Server.people.set_disabled(id_of(ann, "admin"), true))
    expect first.send(Server.people.list()) fails e and e.kind is :signed_out
    expect ann.send(Server.people.set_disabled(ann_id, true)) fails e and e.kind is :forbidden
  })
}

// The log has user ids, so changing a name would rewrite what it shows.
test "an admin can't rename or remove someone who has written in the log" with scenarios {
  play(() => {
    ((ann, ann_id), admin) = (invited("ann", :officer), signed_in("admin"))
    id = add_notice(ann, "12")
    is_disabled = each(false, true)
    admin.send(Server.people.set_disabled(ann_id, is_disabled))
    expect admin.send(Server.people.uninvite(ann_id)) fails _
    expect admin.send(Server.people.invite("bo", "ann@example.com", :officer)) fails _
    expect admin.send(Server.notices.file(id)).log.map(line => line.by) == ["ann"]
  })
}

test "someone who hasn't joined yet can be invited again under another name" with scenarios {
  play(() => {
    admin = signed_in("admin")
    for name in ["Anne", "Ann"] {
      admin.send(Server.people.invite(name, "ann@example.com", :officer))
    }

    expect admin.send(Server.people.list()).map(person => person.name) == ["Admin", "Ann"]
  })
}

// ## Admins from the settings

fn start_with_admin(name: Str) { start(["ADMIN_EMAIL={name}@example.com"]) }

test "each admin that the settings add has a name of their own, which lasts"
    with scenarios, test_tabs {
  play(() => {
    id = add_notice(officer("Ann"), "12")
    start_with_admin("second")
    start_with_admin(each("second", "admin"))
    admin = signed_in("second")
    expect admin.send(Server.people.invite("Zed", "ann@example.com", :officer)) fails _
    tab = admin.open_tab("/people")
    expect tab.texts(css("tbody b")) == ["Admin", "Admin 2", "Ann"]
    tab.visit("/notices/{id}")
    expect tab.texts(css(".log small")) == ["Ann, 1 Mar 2027"]
  })
}

// An invitation is under the name of that number, and in lower case if it says so.
type Nth = Int where 1 <= it <= 4
type Arrival = from_settings | invitation(Nth, is_lower_case: Bool) | canceled_invitation(Nth)
type Arrivals = List<Arrival> where it.size <= 6

fn nth_name(n: Int) -> Name {
  if n == 1 { "Admin" } else { "Admin {n}" }
}

test "an admin from the settings takes the first name that nobody has" (arrivals: Arrivals)
    with scenarios {
  set_time_limit(3m)
  play(() => {
    admin = signed_in("admin")
    var taken = Set.of([1])
    for i, arrival in arrivals + [Arrival.from_settings] {
      address = "person{i}@example.com"
      match arrival {
        :invitation(n, is_lower_case) => {
          name = if is_lower_case { nth_name(n).lower_ascii() } else { nth_name(n) }
          admin.send(Server.people.invite(name, address, :reader))
          _ = taken.add(n)
        }
        :canceled_invitation(n) => {
          admin.send(Server.people.invite(nth_name(n), address, :reader))
          admin.send(Server.people.uninvite(id_of(admin, "person{i}")))
        }
        :from_settings => {
          start_with_admin("person{i}")
          var n = 1
          while not taken.add(n) { n += 1 }
          expect signed_in("person{i}").send(Server.account.me()).name == nth_name(n)
        }
      }
    }
  })
}
