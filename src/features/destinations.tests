// The number or address that a request went to, and who may read it.
import calls { Edit }
import email { Email }
import test_tabs { BrowserTab, css }
import server/scenarios { TestClient, kill, start, wait }
import ../book/log { Channel }
import ../contacts { ContactForm }
import ../helpers/accounts { editor, invited, reader, signed_in }
import ../helpers/book { Book, entered }
import ../helpers/calendar { march, pass_days }
import ../helpers/overlaps { press_around_change, race }
import ../helpers/pages { shown }
import ../helpers/sending {
  add_notice, add_work, correct_contact, request, send_hand_over, send_news, send_second,
  send_withdrawal,
}
import ../main { play }
import ../notices
import ../people

with scenarios, test_tabs

// The requests that someone reads on a notice's page, newest first.
fn requests(by: TestClient, notice_id: Str) -> List<Text> {
  shown(by, "/notices/{notice_id}", ".log strong").filter(entry => entry.starts_with("Asked"))
}

fn Book.requests(self) -> List<Text> { requests(@ann, @notice_id) }

const by_phone = "Asked Morag by phone, on 01632 960001"
const by_email = "Asked Morag by email, at old@harbour.example"

test "a request's entry gives the number or the address, and two on one day still count once" {
  play(() => {
    book = entered()
    pass_days(16)
    book.ask(book.morag, :email)
    book.ask(book.morag, :phone, by: book.bo)
    expect book.requests() == [by_phone, by_email]
    expect book.dredging().silence.unanswered == 1 and book.dredging().next_check == march(25)
  })
}

test "a corrected address only shows in later requests, and clears no count" {
  play(() => {
    book = entered()
    for days in [16, 8] {
      pass_days(days)
      book.ask(book.morag, :email)
    }

    pass_days(1)
    correct_contact(book.bo, book.morag, it => it.email = Email.read("m.bain@port.example"))
    expect book.dredging().silence.unanswered == 2 and book.dredging().next_check == march(29)
    pass_days(3)
    book.ask(book.morag, :email)
    wanted: List<Text> = ["Asked Morag by email, at m.bain@port.example", by_email, by_email]
    expect book.requests() == wanted
    kill()
    start([])
    expect book.requests() == wanted
  })
}

test "a request to a second contact has their number, in each work's entry" {
  play(() => {
    book = entered()
    send_second(book.ann, book.notice_id, book.iain)
    other_id = add_notice(book.ann, "13")
    _ = add_work(book.ann, other_id, "Buoy", book.iain, none)
    for days in [16, 8] {
      pass_days(days)
      book.ask(book.morag, :phone)
    }

    pass_days(4)
    tab = book.ann.open_tab("/")
    tab.click("Ask Iain for news")
    tab.click("By phone")
    tab.click("Log that I asked")
    expect book.requests() == ["Asked Iain by phone, on 01632 960002", by_phone, by_phone]
    expect requests(book.ann, other_id) == ["Asked Iain by phone, on 01632 960002"]
  })
}

test "a request by radio, by letter or to no address gives none, even once there is one" {
  play(() => {
    book = entered()
    for channel in [Channel.radio, :letter] { book.ask(book.morag, channel) }
    send_hand_over(book.ann, book.notice_id, book.iain)
    book.ask(book.iain, :email)
    wanted: List<Text> = ["Asked Iain by email", "Asked Morag by letter", "Asked Morag by radio"]
    expect book.requests() == wanted
    correct_contact(book.bo, book.iain, it => it.email = Email.read("iain@harbour.example"))
    expect book.requests() == wanted
  })
}

test "a number with nothing to see in it counts as none" {
  play(() => {
    (book, phone) = (entered(), each("", "  ", "\u{200e}"))
    correct_contact(book.bo, book.morag, it => it.phone = phone)
    book.ask(book.morag, :phone)
    expect book.requests() == ["Asked Morag by phone"]
  })
}

test "a number is kept exactly as it's written" {
  play(() => {
    (book, phone) = (entered(), " +44 (0)1632  960-001 <Ext. ７> ")
    correct_contact(book.bo, book.morag, it => it.phone = phone)
    book.ask(book.morag, :phone)
    expect book.ann.send(Server.notices.file(book.notice_id)).log[0].destination == phone
  })
}

test "an open news form shows where a colleague's request went" {
  play(() => {
    book = entered()
    tab = book.ann.open_tab("/notices/{book.notice_id}")
    tab.click("Log news of Dredging")
    book.ask(book.morag, :phone, by: book.bo)
    wait(5s)
    expect tab.texts(css("dialog .meanwhile strong")) == [by_phone]
  })
}

test "a withdrawn notice keeps the number, whatever becomes of the contact's" {
  play(() => {
    book = entered()
    pass_days(16)
    book.ask(book.morag, :phone)
    pass_days(1)
    send_news(book.ann, book.notice_id, :finished(march(18)))
    send_withdrawal(editor("ed"), book.notice_id)
    correct_contact(book.bo, book.morag, it => it.phone = "01632 960009")
    expect requests(editor("eve"), book.notice_id) == [by_phone]
  })
}

test "a reader reads the request, but is never sent its number or address" {
  play(() => {
    book = entered()
    for channel in [Channel.email, :phone] { book.ask(book.morag, channel) }
    tab = reader("rae").open_tab("/notices/{book.notice_id}")
    expect tab.texts(css(".log strong"))[..2] == ["Asked Morag by phone", "Asked Morag by email"]
    expect not tab.received_text().contains("960001") and not tab.received_text().contains("old@")
  })
}

test "an officer who becomes a reader can't read where their own request went" {
  play(() => {
    (book, (cy, id)) = (entered(), invited("cy", :officer))
    book.ask(book.morag, :phone, by: cy)
    expect requests(cy, book.notice_id) == [by_phone]
    signed_in("admin").send(Server.people.set_role(id, :reader))
    expect requests(signed_in("cy"), book.notice_id) == ["Asked Morag by phone"]
  })
}

test "a request that races with a correction has the old number on each work, or is refused" {
  play(() => {
    book = entered()
    ids = [book.dredging().id, add_work(book.ann, book.notice_id, "Piling", book.morag, none)]
    was = book.bo.send(Server.contacts.file(book.morag)).form else panic("Bo is an officer")
    now = ContactForm { ..was, name: "M. Bain", phone: "01632 960009" }
    asking = request(book.ann, book.morag, ids, :phone)
    correction = Server.contacts.correct(book.morag, Edit.of(was, now))
    went = race(book.ann, asking, book.bo, correction)
    expect went[1] and book.requests() == List.filled(if went[0] { 2 } else { 0 }, Text(by_phone))
  })
}

// ## A contact who is corrected under the form

// Opens Ann's request on each screen that has one, on March 17.
fn Book.open_request(self) -> BrowserTab {
  pass_days(16)
  tab = @ann.open_tab(each("/", "/contacts/{@morag}"))
  tab.click(css("button", text: "Ask for news"))
  tab
}

fn Book.readdress(self) {
  correct_contact(@bo, @morag, it => it.email = Email.read("new@port.example"))
  wait(5s)
}

test "a mail is drafted to the contact's present address" {
  play(() => {
    book = entered()
    tab = book.open_request()
    book.readdress()
    expect (tab.attribute("Open in my mail", "href") else "").starts_with(
      "mailto:new@port.example?"
    )
  })
}

test "a request is stopped once if its address has changed, and then logged with the new one" {
  play(() => {
    book = entered()
    tab = book.open_request()
    tab.click("By email")
    tab.type("Note", "Second try.")

    press_around_change(tab, "Log that I asked", "log_request", () => book.readdress())
    expect book.requests() == [] and tab.value("Note") == "Second try."
    expect tab.has_text(css("dialog .form-error"), "email address has changed")
    expect tab.texts(css("dialog .meanwhile")) == ["Morag's email address is now new@port.example"]

    tab.click("Log that I asked")
    expect book.requests() == ["Asked Morag by email, at new@port.example"]
    work = book.dredging()
    expect work.last_word?.note == "Second try."
    expect work.silence.unanswered == 1 and work.next_check == march(25)
  })
}

test "a request by phone isn't stopped by a new address" {
  play(() => {
    book = entered()
    tab = book.open_request()
    tab.click("By phone")
    book.readdress()
    tab.click("Log that I asked")
    expect book.requests() == [by_phone]
  })
}

test "the number is the one in the book when the request is logged, and not when its form opened" {
  play(() => {
    book = entered()
    tab = book.open_request()
    tab.click("By phone")
    correct_contact(book.bo, book.morag, it => it.phone = "01632 960009")
    tab.click("Log that I asked")
    expect book.requests() == []
    expect tab.has_text(css("dialog .form-error"), "phone number has changed")
    expect tab.texts(css("dialog .meanwhile")) == ["Morag's phone number is now 01632 960009"]
    tab.click("Log that I asked")
    expect book.requests() == ["Asked Morag by phone, on 01632 960009"]
  })
}

test "an address that's changed and changed back stops the press, since she may have used it" {
  play(() => {
    book = entered()
    tab = book.open_request()
    book.readdress()
    correct_contact(book.bo, book.morag, it => it.email = Email.read("old@harbour.example"))
    tab.click("Log that I asked")
    expect book.requests() == []
    tab.click("Log that I asked")
    expect book.requests() == [by_email]
  })
}

test "a finished work refuses a request first, and a new number then stops it once" {
  play(() => {
    book = entered()
    _ = add_work(book.ann, book.notice_id, "Buoy", book.morag, none)
    tab = book.open_request()
    tab.click("By phone")
    send_news(book.bo, book.notice_id, :finished(march(17)), position: 1)
    correct_contact(book.bo, book.morag, it => it.phone = "01632 960009")
    wait(5s)
    tab.click("Log that I asked")
    expect tab.texts(css("dialog .form-error")) == ["“Buoy” has already been confirmed finished."]

    tab.click("Buoy (12)")
    tab.click("Log that I asked")
    expect tab.texts(css("dialog .form-error")) == [
      "The phone number has changed since you opened this form, so nothing was logged. Check it, and press again.",
    ]
    expect book.requests() == []

    tab.click("Log that I asked")
    expect book.requests() == ["Asked Morag by phone, on 01632 960009"]
    expect book.dredging().standing is :asked and book.dredging().next_check == march(25)
  })
}

test "the form says that a number has been removed, until a way that needs none is picked" {
  play(() => {
    book = entered()
    tab = book.ann.open_tab("/contacts/{book.morag}")
    tab.click("Ask for news")
    tab.click("By phone")
    correct_contact(book.bo, book.morag, it => it.phone = "")
    wait(5s)
    expect tab.texts(css("dialog .meanwhile")) == ["Morag now has no phone number."]
    tab.click("By radio")
    expect tab.count(css("dialog .meanwhile")) == 0
    tab.click("Log that I asked")
    expect book.requests() == ["Asked Morag by radio"]
  })
}

test "the form follows the contact even once their works have left the list" {
  play(() => {
    book = entered()
    tab = book.open_request()
    send_news(book.bo, book.notice_id, :no_change)
    correct_contact(book.bo, book.morag, it => it.name = "Morag Bain")
    book.readdress()
    expect tab.texts(css("dialog h2, dialog .meanwhile"))
      == ["Ask Morag Bain for news", "Morag Bain's email address is now new@port.example"]
  })
}

// What Bo and Ann can do while her form is open. The number and the address come round again, and
// the address can be removed.
type Detail = phone | email | name | notes
type Move = correct(Detail) | choose(Channel) | press | go_offline
type Moves = List<Move> where it.size <= 8

fn next_of(values: [Str], value: Str) -> Text {
  Text(values[((values.find(value) else panic("it's one of them")) + 1) % values.size])
}

fn Detail.change(self, edit contact: ContactForm) {
  address = if contact.email is some(it) { Text("{it}") } else { "" }
  match self {
    :phone => contact.phone = next_of(["01632 960001", "01632 960009"], contact.phone)
    :email =>
      contact.email = Email.read(next_of(["old@harbour.example", "new@port.example", ""], address))
    :name => contact.name += "a"
    :notes => contact.hints += "a"
  }
}

test "a press is stopped just when its number or address has changed since she was last told" (
  moves: Moves,
) {
  set_time_limit(3m)
  play(() => {
    book = entered()
    tab = book.open_request()
    var channel = Channel.email, untold = Set<Channel>()
    for move in moves + [:press, :press] {
      match move {
        :correct(detail) => {
          correct_contact(book.bo, book.morag, it => detail.change(edit it))
          if detail is :phone { _ = untold.add(:phone) }
          if detail is :email { _ = untold.add(:email) }
          wait(5s)
        }
        :choose(way) => {
          tab.click("By {way.name}")
          channel = way
        }
        :go_offline => tab.set_network(:offline, optional: true)
        :press => {
          tab.set_network(:ok)
          tab.click("Log that I asked")
          is_stopped = untold.swap_remove(channel)
          expect book.requests().size == if is_stopped { 0 } else { 1 }
          if not is_stopped { return }

          // She's shown what her next press would log.
          now = book.bo.send(Server.contacts.file(book.morag)).form else panic("Bo is an officer")
          present = match (channel, now.email) {
            (:phone, _) => Text(now.phone)
            (_, some(address)) => "{address}"
            (_, none) => "has no email address"
          }

          expect tab.has_text(css("dialog .meanwhile"), present)
        }
      }
    }
  })
}
