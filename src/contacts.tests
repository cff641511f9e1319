import test_tabs { css, role }
import time { Date }
import server/scenarios
import ./helpers/accounts { editor, officer, reader }
import ./helpers/calendar { march, pass_days }
import ./helpers/overlaps { race_all }
import ./helpers/samples { contact_form }
import ./helpers/sending { add_contact, add_notice, add_work, send_news, send_withdrawal }
import ./main { play }

with scenarios, test_tabs

test "an officer adds a contact, who needs a phone number or an email address" {
  play(() => {
    tab = officer("ann").open_tab("/contacts")
    expect tab.is_visible("There are no contacts yet.")
    tab.click("New contact")
    tab.type(role(:field, "Name"), "Morag Bain")
    tab.type(role(:field, "Organization"), "Oban Harbour")
    tab.click("Add contact")
    expect tab.is_visible("Give a phone number or an email address.")
    tab.type("Email", "morag@harbour.example")
    tab.click("Add contact")
    expect tab.texts(css("tbody a, .two-lines small"))
      == ["Morag Bain", "Oban Harbour", "morag@harbour.example"]
  })
}

test "a reader sees who the contacts are, but can't reach them, add one or correct one" {
  play(() => {
    id = add_contact(officer("ann"), "Morag Bain")
    rae = reader("rae")
    tab = rae.open_tab("/contacts")
    expect tab.texts(css("tbody a, .two-lines small")) == ["Morag Bain", "Port Ellen Harbour"]
    expect not tab.is_visible("New contact") and not tab.received_text().contains("960 001")
    tab.click("Morag Bain")
    expect tab.count(css("main button")) == 0 and not tab.received_text().contains("960 001")
    change = Edit.of(contact_form("Morag Bain"), contact_form("Morag"))
    expect rae.send(Server.contacts.correct(id, change)) fails e and e.kind is :forbidden
    expect add_contact(rae, "Iain Gow") fails e
      and e.message == "Only an officer or an editor can change the book."
  })
}

test "a correction doesn't overwrite a colleague's until the officer says so" {
  play(() => {
    (ann, bo) = (officer("ann"), officer("bo"))
    address = "/contacts/{add_contact(ann, "Morag")}"
    (first, second) = (ann.open_tab(address), bo.open_tab(address))
    for (tab, phone) in [(first, "111"), (second, "222")] {
      tab.click("Correct contact")
      tab.type("Phone", phone)
    }

    first.click("Save")
    second.click("Save")
    expect second.has_text(css("dialog"), "This changed to “111” while you were editing")
    second.click("Keep mine")
    second.click("Save")
    expect second.texts(css(".reach li")) == ["222"]
  })
}

test "a correction is logged on the contact's page, with no phone number for a reader" {
  play(() => {
    ann = officer("ann")
    id = ann.send(Server.contacts.add(contact_form("Morag", phone: "01632 960001")))
    tab = ann.open_tab("/contacts/{id}")
    tab.click("Correct contact")
    tab.type(role(:field, "Name"), "Iain")
    tab.type("Phone", "01632 960002")
    tab.click("Save")
    entry: List<Text> = [
      "Contact corrected",
      "Name was “Morag”",
      "Phone number changed",
      "ann, 1 Mar 2027",
    ]
    expect tab.texts(css(".log li > *")) == entry

    onlooker = reader("rae").open_tab("/contacts/{id}")
    expect onlooker.texts(css(".log li > *")) == entry
      and not onlooker.received_text().contains("01632 96")

    tab.click("Correct contact")
    expect tab.has_text(css("dialog"), "A different person needs a new contact and a handover.")
    tab.click("Save")
    expect tab.count(css("dialog")) == 0 and tab.texts(css(".log li > *")) == entry
  })
}

test "of two corrections at the same moment, one is saved, and only that one is logged" {
  play(() => {
    (officers, names) = ([officer("ann"), officer("bo")], ["Iain", "Mo"])
    id = add_contact(officers[0], "Morag")
    attempts = names.map(
      name => Server.contacts.correct(id, Edit.of(contact_form("Morag"), contact_form(name)))
    )
    went = race_all(officers, attempts)
    file = officers[0].send(Server.contacts.file(id))
    expect went.count(it => it) == 1 and file.log.size == 1
    expect (file.contact.name == "Iain") == (file.log[0].by == "ann")
  })
}

// Each says which of a contact's five fields one save changes.
type Saves = List<[Bool; 5]> where it.size <= 4

test "a contact's page has just what each save changed, newest first" (saves: Saves) {
  set_time_limit(3m)
  play(() => {
    ann = officer("ann")
    id = add_contact(ann, "Morag")
    var was = contact_form("Morag"), wanted = List<Text>()
    for i, changes in saves {
      var now = copy was
      if changes[0] { now.name = "Name {i}" }
      if changes[1] { now.organization = "Harbour {i}" }
      if changes[2] { now.phone = "secret {i}" }
      if changes[3] { now.email = Email.read("secret{i}@harbour.example") }
      if changes[4] { now.hints = "A secret, {i}." }
      _ = ann.send(Server.contacts.correct(id, Edit.of(was, now)))

      lines: List<Text> = [
        "Name was “{was.name}”", "Organization was “{was.organization}”", "Phone number changed",
        "Email address changed", "Notes changed",
      ]
      var entry = List<Text>()
      for field, line in lines {
        if changes[field] { entry.push(line) }
      }

      if not entry.is_empty() {
        entry.insert(0, "Contact corrected")
        entry.push("ann, {i + 1} Mar 2027")
      }

      (was, wanted) = (now, entry + wanted)
      pass_days(1)
    }

    tab = reader("rae").open_tab("/contacts/{id}")
    expect tab.texts(css(".log li > *")) == wanted and not tab.received_text().contains("secret")
  })
}

test "a missed date sets the pace until its notice is withdrawn, and stays on the record" {
  play(() => {
    ann = officer("ann")
    (morag, oban, mull) = (add_contact(ann, "Morag"), add_notice(ann, "12"), add_notice(ann, "13"))
    _ = add_work(ann, oban, "Dredging", morag, Date.of(2027, 2, 1))
    _ = add_work(ann, oban, "Survey", morag, march(9))
    _ = add_work(ann, mull, "Piling", morag, march(9))
    send_news(ann, oban, :finished(march(1)))
    send_news(ann, oban, :finished(march(1)), position: 1)
    send_news(ann, mull, :new_date(march(10)))
    tab = ann.open_tab("/contacts")
    expect tab.is_visible("Every 4 days, after 2 missed dates")
      and tab.texts(css("td:last-child")) == ["1"]
    tab.click("Morag")
    expect tab.texts(css(".work h3")) == ["Piling", "Dredging", "Survey"]
    tab.click("Ask for news")
    expect tab.texts(css("dialog label:has([type=checkbox])")) == ["Piling (13)"]
    tab.click("Cancel")

    send_withdrawal(editor("ed"), oban)
    tab.reload()
    expect tab.is_visible("Every 8 days, after 1 missed date")
      and tab.texts(css(".work h3")) == ["Piling"]
    expect tab.texts(css(".stats dt, .stats dd")) == ["Dates kept", "1", "Dates missed", "2"]
    tab.click("Ask for news")
    tab.click("Log that I asked")
    expect tab.is_visible("Asked today, no reply")
  })
}
