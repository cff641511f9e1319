import test_tabs { BrowserTab, css }
import server/scenarios { TestClient, wait }
import ./helpers/accounts { editor, officer }
import ./helpers/calendar { march }
import ./helpers/samples { full_width, notice_details }
import ./helpers/sending { add_contact, add_notice, add_work, send_news, send_withdrawal }
import ./main { play }

with scenarios, test_tabs

// Enters one notice of each status.
fn fill_book(ann: TestClient) {
  morag = add_contact(ann, "Morag")
  (gone, ready) = (add_notice(ann, "8", "Tiree"), add_notice(ann, "9", "Coll"))
  busy = add_notice(ann, "10", "Mull")
  _ = add_notice(ann, "11", "Jura")
  for id in [gone, ready, busy] {
    _ = add_work(ann, id, "Dredging", morag, march(2))
    send_news(ann, id, :finished(march(1)))
  }

  _ = add_work(ann, busy, "Piling", morag, none)
  _ = add_work(ann, busy, "Buoy", morag, march(5))
  send_withdrawal(editor("ed"), gone)
}

fn numbers(tab: BrowserTab) -> List<Text> { tab.texts(css("tbody a")) }

test "the register gives each notice's status and its earliest check" {
  play(() => {
    ann = officer("ann")
    fill_book(ann)
    tab = ann.open_tab("/notices")
    expect numbers(tab) == ["11", "10", "9"]
    expect tab.texts(css("tbody .badge")) == ["No works", "1 of 3 finished", "Ready to withdraw"]
    expect tab.texts(css("tbody td:last-child")) == ["", "6 Mar", ""]

    tab.click("Withdrawn")
    expect numbers(tab) == ["8"] and tab.texts(css("tbody td:last-child")) == ["1 Mar 2027"]
  })
}

test "the register is searched, filtered and sorted" {
  play(() => {
    ann = officer("ann")
    fill_book(ann)
    tab = ann.open_tab("/notices")
    tab.click("Number")
    expect numbers(tab) == ["9", "10", "11"]
    tab.click("Place")
    expect numbers(tab) == ["9", "11", "10"]
    tab.click("Next check")
    expect numbers(tab)[0] == "10"
    tab.type("Search", "dredg MULL")
    wait(1s)
    expect numbers(tab) == ["10"]
    tab.visit("/notices?filter=status:ready")
    expect numbers(tab) == ["9"]
  })
}

test "the round points out a notice that nobody is being chased about" {
  play(() => {
    ann = officer("ann")
    fill_book(ann)
    tab = ann.open_tab("/")
    tab.click("1 notice in force has no works, so nobody is being chased about it.")
    expect numbers(tab) == ["11"]
  })
}

test "a number that's refused as being in the book already can be found as it was typed" {
  play(() => {
    ann = officer("ann")
    _ = (add_notice(ann, "12 (T)/27"), add_notice(ann, "13 (T)/27"))
    expect add_notice(ann, "12(T)/27") fails e and e.message.contains("already")
    tab = ann.open_tab("/notices")
    tab.type("Search", "12(T)/27")
    wait(1s)
    expect numbers(tab) == ["12 (T)/27"]
  })
}

test "a number in full-width characters is taken, and finds the ordinary one" {
  play(() => {
    ann = officer("ann")
    _ = (add_notice(ann, "12(T)/27"), add_notice(ann, "13(T)/27"))
    tab = ann.open_tab("/notices")
    for typed in ["１２（Ｔ）\u{ff0f}２７", "１２(T)/27"] {
      expect add_notice(ann, typed) fails e and e.message.contains("already")
      tab.type("Search", typed)
      wait(1s)
      expect numbers(tab) == ["12(T)/27"]
    }
  })
}

// For each part of a number, what comes before it, and whether it's in full-width characters.
type Gap = nothing | space | no_break_space | soft_hyphen
type Spelling = [(Gap, Bool); 4]

fn spelled(parts: [Str], spelling: Spelling) -> Text {
  var number = ""
  for i, plain in parts {
    (gap, is_wide) = spelling[i]
    part = if is_wide { full_width(plain) } else { Text(plain) }
    number.add(match gap {
      :nothing => part
      :space => " {part}"
      :no_break_space => "\u{a0}{part}"
      :soft_hyphen => "\u{ad}{part}"
    })
  }

  number
}

test "any spelling of a number finds any other, and no other number" (
  saved: Spelling,
  typed: Spelling,
) {
  words = Query { search: spelled(["12", "(t)", "/", "27"], typed) }.search_words()
  for (first_part, is_found) in [("12", true), ("13", false)] {
    notice = Notice { details: notice_details(spelled([first_part, "(T)", "/", "27"], saved)) }
    expect words.all(word => mentions(notice, [], word)) == is_found
  }
}

test "a search for the longest place goes by all of it, and a longer paste is no error" {
  play(() => {
    (ann, stem) = (officer("ann"), "𠮷".repeat(119))
    _ = (add_notice(ann, "12", "{stem}東"), add_notice(ann, "13", "{stem}西"))
    tab = ann.open_tab("/notices")
    tab.type("Search", "{stem}西 ".repeat(each(1, 3)))
    wait(1s)
    expect numbers(tab) == ["13"]
  })
}
