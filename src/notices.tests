import test_tabs { css, role }
import server/scenarios
import ./chasing
import ./helpers/accounts { officer, reader }
import ./helpers/overlaps { race_all }
import ./helpers/samples { notice_details }
import ./helpers/sending { add_dredging, add_notice, send_news }
import ./main { play }

with scenarios, test_tabs

test "an officer enters a notice, another corrects it, and the log has both" {
  play(() => {
    tab = officer("ann").open_tab("/notices")
    tab.click("New notice")
    tab.type(role(:field, "Number"), "12(T)/27")
    tab.type(role(:field, "Place"), "Oban")
    tab.type(role(:field, "Subject"), "Dredging.")
    tab.type("Charts affected", "1790")
    tab.click("Enter notice")
    expect tab.is_visible("Issued 1 Mar 2027 · Charts affected: 1790")

    other = officer("bo").open_tab(tab.address())
    other.click("Correct notice")
    other.type("Place", "Oban Bay")
    other.click("Save")
    expect other.texts(css("h1")) == ["12(T)/27 Oban Bay"]
    expect other.texts(css(".log strong")) == ["Notice corrected", "Notice entered"]
    expect other.texts(css(".log .was")) == ["Place was “Oban”"]
    expect other.texts(css(".log small")) == ["bo, 1 Mar 2027", "ann, 1 Mar 2027"]
  })
}

test "a number can't be used twice, however it's spaced" {
  play(() => {
    ann = officer("ann")
    (_, second) = (add_notice(ann, "12(T)/27"), add_notice(ann, "13(T)/27"))
    refusal = "That number is in the book already, for Oban Bay."
    expect add_notice(ann, " 12 (t)/27") fails e and e.message == refusal
    renumbering = Edit.of(notice_details("13(T)/27"), notice_details("12(T)/27"))
    expect ann.send(Server.notices.correct(second, renumbering)) fails e and e.message == refusal
    respacing = Edit.of(notice_details("13(T)/27"), notice_details("13 (T)/27"))
    expect ann.send(Server.notices.correct(second, respacing)).number == "13 (T)/27"
  })
}

test "a number that's pasted with another kind of space is still the same number" {
  play(() => {
    ann = officer("ann")
    _ = add_notice(ann, "12 (T)/27")
    for space in ["\u{a0}", "\u{202f}", "\u{2009}", "\u{3000}", "\u{200b}", "\t"] {
      expect add_notice(ann, "12{space}(T)/27") fails e and e.message.contains("already")
    }
  })
}

test "a number that's pasted with an invisible mark is still the same number" {
  play(() => {
    ann = officer("ann")
    _ = add_notice(ann, "12(T)/27")
    for pasted in ["12(T)/27\u{200e}", "\u{202a}12(T)/27\u{202c}", "12\u{ad}(T)/27"] {
      expect add_notice(ann, pasted) fails e and e.message.contains("already")
    }
  })
}

test "of two officers who enter a number at the same moment, one gets it" {
  play(() => {
    (officers, numbers) = ([officer("ann"), officer("bo")], ["12(T)/27", "12 (t)/27"])
    attempts = numbers.map(number => Server.notices.add(notice_details(number)))
    went = race_all(officers, attempts)
    expect went.count(it => it) == 1
    expect officers[0].send(Server.chasing.totals()).notices_without_works == 1
  })
}

test "a reader can read a notice, but not correct it" {
  play(() => {
    (id, rae) = (add_notice(officer("ann"), "12"), reader("rae"))
    tab = rae.open_tab("/notices/{id}")
    expect tab.is_visible("Notice entered") and not tab.is_visible("Correct notice")
    change = Edit.of(notice_details("12"), notice_details("13"))
    expect rae.send(Server.notices.correct(id, change)) fails e and e.kind is :forbidden
  })
}

test "a long log shows its newest entries, and the rest when asked" {
  play(() => {
    ann = officer("ann")
    id = add_dredging(ann, none)
    for _ in 0..11 { send_news(ann, id, :no_change) }
    tab = ann.open_tab("/notices/{id}")
    expect tab.count(css(".log li")) == 12 and not tab.is_visible("Notice entered")
    tab.click("Show all 13 entries")
    expect tab.is_visible("Notice entered")
  })
}
