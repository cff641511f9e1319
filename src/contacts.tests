import test_tabs { css, role }
import server/scenarios { TestClient }
import ./main { play }
import ./people { officer, reader }

with scenarios, test_tabs

pub fn contact_form(name: Name, phone: Phone = "+44 1632 960 001") -> ContactForm {
  ContactForm { name, organization: "Port Ellen Harbour", phone, email: none, hints: "" }
}

pub fn add_contact(by: TestClient, name: Name) -> Text {
  by.send(Server.contacts.add(contact_form(name)))
}

test "an officer adds a contact, who needs a phone number or an email address" {
  play(() => {
    tab = officer("ann").open_tab("/contacts")
    expect tab.is_visible("There are no contacts yet.")
    tab.click("New contact")
    tab.type(role(:field, "Name"), "Morag Bain")
    tab.type(role(:field, "Organization"), "Oban Harbour")
    tab.click("Add contact")
    expect tab.is_visible("Give a phone number or an email address.")
    tab.type("Email", "morag@harbour.example")
    tab.click("Add contact")
    expect tab.texts(css("tbody td")) == ["Morag Bain", "Oban Harbour", "", "morag@harbour.example"]
  })
}

test "a reader sees who the contacts are, but can't reach them or add one" {
  play(() => {
    _ = add_contact(officer("ann"), "Morag Bain")
    rae = reader("rae")
    tab = rae.open_tab("/contacts")
    expect tab.texts(css("tbody td")) == ["Morag Bain", "Port Ellen Harbour"]
    expect not tab.is_visible("New contact") and not tab.received_text().contains("960 001")
    expect add_contact(rae, "Iain Gow") fails e
      and e.message == "Only an officer or an editor can change the book."
  })
}
