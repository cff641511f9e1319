// Adding a contact from one of the boxes in a work's form.
import test_tabs { BrowserTab, css, role }
import server/scenarios
import ./contacts { add_contact }
import ./main { play }
import ./people { officer }
import ./works { add_dredging, work_card }

with scenarios, test_tabs

table Box | label: Str                       | button: Str {
  own     | "Who answers for it?"            | "New contact"
  second  | "Second contact (blank if none)" | "New second contact"
}

fn Box.add_contact(self, tab: BrowserTab, name: Str, organization: Str) {
  tab.click(@button)
  tab.type("Name", name)
  tab.type("Organization", organization)
  tab.type("Phone", "01632 960003")
  tab.click("Add contact")
}

test "contacts who are added after a search that found nobody are picked" {
  play(() => {
    ann = officer("ann")
    id = add_dredging(ann, none)
    tab = ann.open_tab("/notices/{id}")
    tab.click("Add a work")
    tab.type("What is it?", "Survey")
    tab.type(Box.own.label, "Priya Raman")
    expect tab.is_visible("No matches")
    Box.own.add_contact(tab, "Priya Raman", "Seabed Surveys")
    expect tab.value(Box.own.label) == "Priya Raman, Seabed Surveys"

    tab.type(Box.second.label, "Iain")
    Box.second.add_contact(tab, "Iain", "Lights")
    tab.click("Add work")
    work = work_card(ann, id, position: 1)
    expect work.details.title == "Survey"
    expect work.contact_name == "Priya Raman" and work.second?.name == "Iain"
  })
}

test "a box's list never covers a button that adds a contact" {
  play(() => {
    ann = officer("ann")
    id = add_dredging(ann, none)
    for number in 0..12 { _ = add_contact(ann, "Morag {number}") }
    tab = ann.open_tab("/notices/{id}")
    (width, height) = each((1280, 800), (390, 600))
    tab.resize(width, height)
    tab.click("Add a work")
    for box in Box.all {
      for search in ["Priya", "Morag"] {
        tab.type(box.label, search)
        list = tab.bounding_box(css(":popover-open:has(.combobox-empty, [role=option])"))
        expect Box.all.all(it => not list.overlaps(tab.bounding_box(it.button)))
      }
    }
  })
}
