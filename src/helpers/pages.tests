// Opening a screen or a form, and reading it back.
import test_tabs { BrowserTab, css, role }
import time { Date }
import server/scenarios { TestClient }
import ../chasing { Pile }
import ./sending { work_card }

// What someone reads in these elements of a screen that they've just opened.
pub fn shown(by: TestClient, address: Href, selector: Str) -> List<Text> {
  tab = by.open_tab(address)
  texts = tab.texts(css(selector))
  tab.close()
  texts
}

// Opens each screen that has a work's buttons.
pub fn open_each_screen(ann: TestClient, id: Str, pile: Pile = :due) -> BrowserTab {
  morag = work_card(ann, id).details.contact_id
  ann.open_tab(each("/?pile={pile.name}", "/notices/{id}", "/contacts/{morag}"))
}

pub fn tabs_of(tab: BrowserTab) -> List<Text> { tab.texts(css("[role=tab]")) }

// The items of the draft in a request's form.
pub fn drafted_items(tab: BrowserTab) -> List<Text> {
  tab.click("By email")
  tab.click("Copy")
  (tab.copied() else "").lines().filter(line => line.starts_with("- ")).map(line => Text(line))
}

// ## Dredging's forms

pub fn open_correction(tab: BrowserTab) {
  tab.click("More about Dredging")
  tab.click("Correct or hand over…")
}

pub fn start_new_date(tab: BrowserTab, date: Date) {
  tab.click("Log news of Dredging")
  tab.click("New date")
  tab.type("Now expected to finish", "{date}")
}

// Picks a contact in one of the boxes of a work's form.
pub fn pick(tab: BrowserTab, box: Str, name: Str) {
  tab.type(box, name)
  tab.click(role(:option, "{name}, Port Ellen Harbour"))
}
