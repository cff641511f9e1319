// Opening a screen or a form, and reading it back.
import test_tabs { BrowserTab, css }
import server/scenarios { TestClient }
import ../chasing { Pile }
import ./sending { work_card }

// Opens each screen that has a work's buttons.
pub fn open_each_screen(ann: TestClient, id: Str, pile: Pile = :due) -> BrowserTab {
  morag = work_card(ann, id).details.contact_id
  ann.open_tab(each("/?pile={pile.name}", "/notices/{id}", "/contacts/{morag}"))
}

pub fn tabs_of(tab: BrowserTab) -> List<Text> { tab.texts(css("[role=tab]")) }

// The items of the draft in a request's form.
pub fn drafted_items(tab: BrowserTab) -> List<Text> {
  tab.click("By email")
  tab.click("Copy")
  (tab.copied() else "").lines().filter(line => line.starts_with("- ")).map(line => Text(line))
}
