// README.md's example, step by step. Change the two together.
import test_tabs { css, open_tab, role }
import server/scenarios { checkpoint }
import ../helpers/accounts { mailed_code, sign_in_by_form }
import ../main { play }

test "a new office gets from an empty book to a withdrawn notice" with scenarios, test_tabs {
  play(() => {
    tab = open_tab("/")
    sign_in_by_form(tab, "admin", "a-password")

    tab.click("Notices")
    tab.click("New notice")
    for (field, text) in [("Number", "12"), ("Place", "Oban Bay"), ("Subject", "Dredging")] {
      tab.type(role(:field, field), text)
    }

    tab.click("Enter notice")

    tab.click("Add a work")
    tab.type("What is it?", "Dredging")
    tab.click("New contact")
    tab.type("Name", "Morag")
    tab.type("Organization", "Oban Harbour")
    tab.type("Phone", "01632 960001")
    tab.click("Add contact")
    tab.click("Add work")

    tab.click("To chase")
    tab.click("Coming up 1")
    expect tab.is_visible("Next check 17 Mar")
    tab.click("Ask Morag for news")
    tab.click("Log that I asked")

    tab.click("Awaiting a reply 1")
    tab.click("Log news of Dredging")
    tab.click("Finished")
    tab.type("How do you know?", "Morag saw it sail")
    tab.click("Log it")
    tab.click("To withdraw 1")
    expect tab.has_text(css(".verdict"), "another editor has to withdraw this notice")

    since = checkpoint()
    tab.click("People")
    tab.click("Invite someone")
    tab.type("Their name", "Ed")
    tab.type("Their email", "ed@example.com")
    tab.type("Their role", "Editor: also withdraws notices")
    tab.click("Invite")

    tab.click("Sign out")
    tab.visit("/reset#{mailed_code("ed", since)}")
    tab.type("Password", "another-long-password")
    tab.click("Set password")
    tab.click("Sign in with it")
    sign_in_by_form(tab, "ed", "another-long-password")

    tab.click("To withdraw 1")
    tab.click("Withdraw 12")
    tab.click("Withdraw it")
    expect tab.texts(css("aside li a, aside li small")) == ["12 Oban Bay", "Ed, 1 Mar"]
  })
}
