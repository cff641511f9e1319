// Adding a contact from one of the boxes in a work's form.
import test_tabs { BrowserTab, css, role }
import server/scenarios
import ../contacts
import ../helpers/accounts { officer }
import ../helpers/pages { open_correction, pick }
import ../helpers/sending { add_contact, add_dredging, work_card }
import ../main { play }

with scenarios, test_tabs

table Box | label: Str                       | button: Str {
  own     | "Who answers for it?"            | "New contact"
  second  | "Second contact (blank if none)" | "New second contact"
}

fn Box.add_contact(self, tab: BrowserTab, name: Str, organization: Str) {
  tab.click(@button)
  tab.type("Name", name)
  tab.type("Organization", organization)
  tab.type("Phone", "01632 960003")
  tab.click("Add contact")
}

test "contacts who are added after a search that found nobody are picked" {
  play(() => {
    ann = officer("ann")
    id = add_dredging(ann, none)
    tab = ann.open_tab("/notices/{id}")
    tab.click("Add a work")
    tab.type("What is it?", "Survey")
    tab.type(Box.own.label, "Priya Raman")
    expect tab.is_visible("No matches")
    Box.own.add_contact(tab, "Priya Raman", "Seabed Surveys")
    expect tab.value(Box.own.label) == "Priya Raman, Seabed Surveys"

    tab.type(Box.second.label, "Iain")
    Box.second.add_contact(tab, "Iain", "Lights")
    tab.click("Add work")
    work = work_card(ann, id, position: 1)
    expect work.details.title == "Survey"
    expect work.contact_name == "Priya Raman" and work.second?.name == "Iain"
  })
}

test "canceling a new contact leaves the box as it was" {
  play(() => {
    ann = officer("ann")
    id = add_dredging(ann, none)
    tab = ann.open_tab("/notices/{id}")
    tab.click("Add a work")
    tab.type("What is it?", "Survey")
    pick(tab, Box.own.label, "Morag")
    tab.click(Box.own.button)
    tab.type("Name", "Priya")
    tab.click(css("dialog[aria-label='New contact'] button", text: "Cancel"))
    expect tab.value(Box.own.label) == "Morag, Port Ellen Harbour"

    tab.click("Add work")
    work = work_card(ann, id, position: 1)
    expect work.details.title == "Survey" and work.contact_name == "Morag"
    expect ann.send(Server.contacts.list()).size == 1
  })
}

test "a box's list never covers a button that adds a contact" {
  play(() => {
    ann = officer("ann")
    id = add_dredging(ann, none)
    for number in 0..12 {
      _ = add_contact(ann, "Morag {number} {"of the Isles ".repeat(6)}")
    }

    tab = ann.open_tab("/notices/{id}")
    (width, height) = each((1280, 800), (390, 600))
    tab.resize(width, height)
    tab.click("Add a work")
    for box in Box.all {
      for search in ["Priya", "Morag"] {
        tab.type(box.label, search)
        list = tab.bounding_box(css(":popover-open:has(.combobox-empty, [role=option])"))
        expect Box.all.all(it => not list.overlaps(tab.bounding_box(it.button)))
      }
    }
  })
}

// What can be done to a box before its button is pressed. `add_namesake` adds someone whose label
// is the same as the new contact's will be.
type Use =
  | search_in_vain
  | search
  | type_whole_label
  | pick
  | clear
  | search_and_leave
  | be_refused
  | add_namesake

fn Use.happen(self, tab: BrowserTab, box: Box) {
  match self {
    :search_in_vain => tab.type(box.label, "Nobody")
    :search => tab.type(box.label, "Ia")
    :type_whole_label => tab.type(box.label, "Iain, Port Ellen Harbour")
    :pick => {
      tab.type(box.label, "Ia")
      tab.click(role(:option, "Iain, Port Ellen Harbour"))
    }
    :clear => tab.type(box.label, "")
    :search_and_leave => {
      tab.type(box.label, "Nobody")
      tab.focus("What is it?")
    }
    :be_refused => {
      tab.type(box.label, "Nobody")
      tab.press("enter")
      expect tab.is_visible("Choose one of the options.")
    }
    :add_namesake => box.add_contact(tab, "Priya", "Surveys")
  }
}

test "a new contact is the one who's saved, whatever their box held, in either form" {
  set_time_limit(5m)
  play(() => {
    (ann, box, is_new_work) = (officer("ann"), each(Box.all), each(true, false))
    id = add_dredging(ann, none)
    _ = add_contact(ann, "Iain")
    tab = ann.open_tab("/notices/{id}")
    if is_new_work {
      tab.click("Add a work")
      tab.type("What is it?", "Survey")
      if box is :second { Use.pick.happen(tab, :own) }
    } else {
      open_correction(tab)
    }

    each(Use.all).happen(tab, box)
    box.add_contact(tab, "Priya", "Surveys")
    expect tab.value(box.label) == "Priya, Surveys"
    tab.click(if is_new_work { "Add work" } else { "Save" })

    saved = work_card(ann, id, position: if is_new_work { 1 } else { 0 }).details
    newest = ann.send(Server.contacts.list()).map(contact => contact.id).max()
    expect newest == if box is :own { some(saved.contact_id) } else { saved.second_id }
  })
}
