import calls { Edit, Seen }
import email { Email }
import server/access_test { Customer }
import server/scenarios { anonymous }
import server/two_worlds
import ./book/log { Channel }
import ./contacts { ContactForm }
import ./helpers/accounts { editor, invited, officer, reader, signed_in }
import ./helpers/calendar { march }
import ./helpers/samples { contact_form }
import ./helpers/sending {
  add_contact, add_dredging, add_work, request, send_hand_over, send_news, work_card,
}
import ./main { play }
import ./people
import ./works

// The whole office shares one book, so this is about roles. It finds each export by itself.
test "each route refuses the roles that may not use it" with scenarios {
  set_time_limit(5m)
  access_test.run(play, set_up_office, [:shared("/*")])
}

// These three play a scene twice, changing only a secret, and fail if any route then sends an
// outsider something different.
test "only an admin can tell what a colleague's email address is" with scenarios {
  set_time_limit(5m)
  two_worlds.run(play, worlds => {
    (admin, bo) = (signed_in("admin"), editor("bo"))
    _ = worlds.secretly_either(
      owner: admin,
      outsiders: [bo, anonymous()],
      () => admin.post_call(Server.people.invite("Ann", "ann@example.com", :reader)),
      () => admin.post_call(Server.people.invite("Ann", "amy@example.com", :reader)),
    )
  })
}

test "a reader can't tell how to reach a contact" with scenarios {
  set_time_limit(5m)
  two_worlds.run(play, worlds => {
    (ann, rae) = (officer("ann"), reader("rae"))
    _ = worlds.secretly_either(
      owner: ann,
      outsiders: [rae, anonymous()],
      () => ann.post_call(Server.contacts.add(contact_form("Morag", phone: "01632 960 111"))),
      () => ann.post_call(Server.contacts.add(contact_form("Morag", phone: "01632 960 222"))),
    )

    // An Edit says what was saved before, so a refusal could tell whether a guess was right.
    guess = contact_form("Morag", phone: "01632 960 111")
    id = copy rae.send(Server.contacts.list())[0].id
    _ = rae.post_call(Server.contacts.correct(id, Edit.of(guess, guess)))
  })
}

test "nor can a reader tell from what officers then do about that contact's works" with scenarios {
  set_time_limit(5m)
  two_worlds.run(play, worlds => {
    (ann, rae) = (officer("ann"), reader("rae"))
    notice_id = add_dredging(ann, march(1))
    work = work_card(ann, notice_id)
    (morag, first) = (work.details.contact_id, contact_form("Morag"))

    // A reader is told which fields changed, so both corrections change all three.
    was = ContactForm { ..first, email: Email.read("office@harbour.example"), hints: "Weekdays." }
    _ = ann.send(Server.contacts.correct(morag, Edit.of(first, was)))
    at_home = ContactForm { ..first, phone: "01632 960 111", hints: "Ring her at home." }
    by_mail = ContactForm { ..first, phone: "", email: Email.read("morag@harbour.example") }
    _ = worlds.secretly_either(
      owner: ann,
      outsiders: [rae, anonymous()],
      () => ann.post_call(Server.contacts.correct(morag, Edit.of(was, at_home))),
      () => ann.post_call(Server.contacts.correct(morag, Edit.of(was, by_mail))),
    )

    // A request keeps it, and any of these could show it in the log, which a reader sees.
    for channel in [Channel.phone, :email] { ann.send(request(ann, morag, [work.id], channel)) }

    send_news(ann, notice_id, :new_date(march(5)))
    for contact_id in [add_contact(ann, "Iain"), morag] {
      send_hand_over(ann, notice_id, contact_id)
    }

    _ = add_work(ann, notice_id, "Piling", morag, none)
    send_news(ann, notice_id, :finished(march(1)), position: 1)
    finished = Seen.of(work_card(rae, notice_id, position: 1).version)
    _ = rae.post_call(Server.works.reopen(finished, "It's back."))
  })
}

// What a reader may use comes after `except`, so a route that's added later is refused too. A
// query that's added here needs a case in privacy.stet.
const not_for_readers = """
  /_calls/* except /_calls/account/* /_calls/reset/* /_calls/session /_calls/sign_out
  /_calls/contacts/list /_calls/notices/file /_calls/chasing/totals /_calls/chasing/round
  /_calls/register/list /_calls/withdrawals/desk /_calls/withdrawals/bulletin /_calls/contacts/file
  """

const not_for_strangers = """
  /_calls/* except /_calls/account/sign_in /_calls/reset/* /_calls/session /_calls/sign_out
  """

// This is called twice, on one server.
fn set_up_office(name: Str) -> Customer {
  (admin, signed_out) = (signed_in("admin"), officer("old-{name}"))
  expect signed_out.post("/_calls/sign_out", "").status() == 204
  (leaver, leaver_id) = invited("left-{name}", :editor)
  admin.send(Server.people.set_disabled(leaver_id, true))
  Customer {
    people: [editor("editor-{name}"), officer(name)],
    staff: [admin],
    staff_only: ["/_calls/people/*"],
    refused: [
      (officer("other-{name}"), "/_calls/withdrawals/withdraw"),
      (reader("reader-{name}"), not_for_readers),
      (signed_out, not_for_strangers),
      (leaver, not_for_strangers),
    ],
  }
}
