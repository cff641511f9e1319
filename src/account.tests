import test_tabs { open_tab }
import server/scenarios
import ./helpers/accounts { invited, reader, sign_in_by_form }
import ./helpers/calendar { pass_days }
import ./main { play }

test "signing in takes the right password, which its owner can change" with scenarios, test_tabs {
  play(() => {
    (_, tab) = (invited("ann"), open_tab("/"))
    sign_in_by_form(tab, "ann", "a-wrong-one")
    expect tab.is_visible("Those details don't match an account.")
    sign_in_by_form(tab, "ann", "a-password")
    tab.visit("/account")
    tab.type("Current password", "a-password")
    tab.type("New password", "another-password")
    tab.click("Change password")
    expect tab.is_visible("Your password has been changed.")
  })
}

test "a sign-in ends after 30 days, however often it's used" with scenarios {
  play(() => {
    ann = reader("ann")
    for _ in 0..29 {
      pass_days(1)
      expect ann.send(Server.account.me()).name == "ann"
    }

    pass_days(1)
    expect ann.send(Server.account.me()) fails e and e.kind is :signed_out
  })
}
