// Scenes run the real main on a simulated network, disk and clock.
import server/scenarios

// Starts the server and runs a scene.
pub fn with_server(scene: fn()) {
  settings: [Str] = [
    "SMTP={scenarios.mail_relay_address("smtp")}",
    "MAIL_FROM=app@example.com",
    "SITE_URL=https://app.example",
  ]

  scenarios.run(main, settings: settings, scene)
}

// With no mail settings at all, a test's server would print its mail, as `stet run` does.
pub fn with_mailless_server(scene: fn()) {
  scenarios.run(main, settings: ["SITE_URL=https://app.example"], scene)
}
