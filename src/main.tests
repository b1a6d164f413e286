// Scenes run the real main on a simulated network, disk and clock.
import server/scenarios
import ./account
import ./support/accounts { signed_in }

// Starts the server and runs a scene.
pub fn play(scene: fn()) {
  settings: [Str] = [
    "ADMIN_NAME=Ann",
    "ADMIN_EMAIL=ann@example.com",
    "ADMIN_PASSWORD=a-password",
    "SMTP={scenarios.mail_relay_address("smtp")}",
    "MAIL_FROM=app@example.com",
    "SITE_URL=https://app.example",
  ]

  scenarios.run(main, settings: settings, scene)
}

test "the first admin is called Admin if they're given no name" with scenarios {
  settings: [Str] = ["ADMIN_EMAIL=ann@example.com", "ADMIN_PASSWORD=a-password"]
  scenarios.run(main, settings: settings, () => {
    expect signed_in("ann").send(Server.account.me()).name == "Admin"
  })
}
