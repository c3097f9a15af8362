// Scenes run the real main on a simulated network, disk and clock.
import server/scenarios

// Starts the server and runs a scene.
pub fn with_server(scene: fn()) { with_server_on([], scene) }

fn with_server_on(files: [(Str, [u8])], scene: fn()) {
  settings: [Str] = [
    "SMTP={scenarios.mail_relay_address("smtp")}",
    "MAIL_FROM=app@example.com",
    "SITE_URL=https://app.example",
  ]

  scenarios.run(main, settings: settings, files: files, scene)
}

// With no mail settings at all, a test's server would print its mail, as `stet run` does.
pub fn with_mailless_server(scene: fn()) {
  scenarios.run(main, settings: ["SITE_URL=https://app.example"], scene)
}

// Starts on what the first release saved, which has rows that today's server wouldn't save. Ann is
// Cy's parent, and has set his password to "set-by-ann". She beat him at Uno on 0027-01-08, which
// he marked 2, and on 2027-01-08, which he hasn't marked.
pub fn with_first_releases_data(scene: fn()) {
  with_server_on(
    [("data/state.0", state_0), ("data/state.1", state_1), ("data/state.end", state_end)],
    scene,
  )
}

const state_0: [u8] = embed "../test/first_release/state.0"
const state_1: [u8] = embed "../test/first_release/state.1"
const state_end: [u8] = embed "../test/first_release/state.end"
