import test_tabs { css, role }
import server/scenarios { TestClient, move_clock }
import ./book/work { march }
import ./contacts { add_contact }
import ./main { play }
import ./notices { add_notice }
import ./people { officer }

with scenarios, test_tabs

pub fn add_work(
  by: TestClient,
  notice_id: Str,
  title: Title,
  contact_id: Str,
  expected: Date?,
) -> Text {
  by.send(Server.works.add(notice_id, WorkForm { title, contact_id: Text(contact_id) }, expected))
}

pub fn pass_days(days: Int) { move_clock(24h * days) }

test "an officer adds a work for a contact in the book, and another for a new one" {
  play(() => {
    ann = officer("ann")
    _ = add_contact(ann, "Morag")
    tab = ann.open_tab("/notices/{add_notice(ann, "12")}")
    tab.click("Add a work")
    tab.type("What is it?", "Dredging")
    tab.type("Expected to finish (blank if until further notice)", "2027-03-10")
    tab.click("Add work")
    expect tab.is_visible("Choose the contact who answers for this work.")
    tab.type("Who answers for it?", "mor")
    tab.click(role(:option, "Morag, Port Ellen Harbour"))
    tab.click("Add work")

    tab.click("Add a work")
    tab.type("What is it?", "Buoy missing")
    tab.click("New contact")
    tab.type("Name", "Iain")
    tab.type("Organization", "Lights")
    tab.type("Phone", "01632 960 002")
    tab.click("Add contact")
    expect tab.value("Who answers for it?") == "Iain, Lights"
    tab.click("Add work")

    expect tab.texts(css(".work h3")) == ["Dredging", "Buoy missing"]
    expect tab.texts(css(".trail li")) == ["10 Mar expected", "No finish date given"]
    expect tab.texts(css(".check")) == ["Next check 11 Mar", "Next check 17 Mar"]
  })
}

test "a date that passes halves the interval on all of that contact's works, and on nobody else's" {
  play(() => {
    ann = officer("ann")
    (morag, iain) = (add_contact(ann, "Morag"), add_contact(ann, "Iain"))
    (oban, mull) = (add_notice(ann, "12"), add_notice(ann, "13"))
    _ = add_work(ann, oban, "Dredging", morag, march(3))
    _ = add_work(ann, mull, "Piling", morag, none)
    _ = add_work(ann, mull, "Buoy", iain, none)
    pass_days(2)
    tab = ann.open_tab("/notices/{mull}")
    expect tab.texts(css(".check")) == ["Next check 17 Mar", "Next check 17 Mar"]

    pass_days(1)
    tab.reload()
    expect tab.texts(css(".check")) == ["Next check 9 Mar", "Next check 17 Mar"]
    expect tab.texts(css(".pace .current")) == ["8", "16"]
    expect tab.texts(css(".pace small")) == ["Every 8 days, after 1 missed date", "Every 16 days"]
    tab.visit("/notices/{oban}")
    expect tab.texts(css(".trail li")) == ["3 Mar missed"] and tab.is_visible("Check due today")
  })
}

test "a work needs a notice and a contact that are in the book" {
  play(() => {
    ann = officer("ann")
    (morag, oban) = (add_contact(ann, "Morag"), add_notice(ann, "12"))
    expect add_work(ann, "nowhere", "Dredging", morag, none) fails e and e.kind is :not_found
    expect add_work(ann, oban, "Dredging", "nobody", none) fails e and e.message.contains("Choose")
  })
}
