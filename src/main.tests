// Scenes run the real main on a simulated network, disk and clock.
import server/scenarios { anonymous }
import ./account { signed_in }        // so that stet eval has it
import ./busy_office { busy_office }  // so that stet eval has it

// Starts the server and runs a scene.
pub fn play(scene: fn()) { play_in("UTC0", scene) }

pub fn play_in(time_zone: Str, scene: fn()) {
  settings: [Str] = [
    "TZ={time_zone}",
    "ADMIN_EMAIL=admin@example.com",
    "ADMIN_PASSWORD=a-password",
    "SMTP={scenarios.mail_relay_address("smtp")}",
    "MAIL_FROM=app@example.com",
    "SITE_URL=https://app.example",
  ]

  scenarios.run(main, settings: settings, scene)
}

test "the server starts with no settings and no data" with scenarios {
  scenarios.run(main, () => {
    expect anonymous().get("/healthz").status() == 200
    expect anonymous().send(Server.account.me()) fails e and e.kind is :signed_out
  })
}
