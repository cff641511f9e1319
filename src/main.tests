// Scenes run the real main on a simulated network, disk and clock.
import test_tabs { css, open_tab }
import server/scenarios { anonymous }
import ./account
import ./helpers/busy_office { busy_office }
import ./helpers/accounts { signed_in }  // so that stet eval has it

// Starts the server and runs a scene.
pub fn play(scene: fn()) { play_in("UTC0", scene) }

pub fn play_in(time_zone: Str, scene: fn()) {
  settings: [Str] = [
    "TZ={time_zone}",
    "ADMIN_EMAIL=admin@example.com",
    "ADMIN_PASSWORD=a-password",
    "SMTP={scenarios.mail_relay_address("smtp")}",
    "MAIL_FROM=app@example.com",
    "SITE_URL=https://app.example",
  ]

  scenarios.run(main, settings: settings, scene)
}

test "the server starts with no settings and no data" with scenarios {
  scenarios.run(main, () => {
    expect anonymous().get("/healthz").status() == 200
    expect anonymous().send(Server.account.me()) fails e and e.kind is :signed_out
  })
}

test "every screen opens for every role, and none for a visitor" with scenarios, test_tabs {
  play(() => {
    office = busy_office()
    screens = [
      ("/", "To chase"),
      ("/withdrawals", "To withdraw"),
      ("/notices", "Notices"),
      ("/notices/{office.notice_id}", "212(T)/27 Oban Bay"),
      ("/contacts", "Contacts"),
      ("/contacts/{office.contact_id}", "Morag Bain"),
    ]

    for (address, heading) in screens {
      for person in [office.officer, office.editor, office.reader] {
        tab = person.open_tab(address)
        expect tab.texts(css("h1")) == [heading]

        // A keyboard can only bring up the tooltip of something that takes the focus.
        expect tab.count(css("[data-tip]:not(a, button, [tabindex='0'])")) == 0
        tab.close()
      }

      visitor = open_tab(address)
      expect visitor.is_visible("Sign in to the book")
        and not visitor.received_text().contains("Oban")
      visitor.close()
    }
  })
}
