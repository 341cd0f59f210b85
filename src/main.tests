// Scenes run the real main on a simulated network, disk and clock. items.tests has examples.
import server/scenarios
import ./account { joined }  // so that stet eval has it
import ./schedule { utc }

// Starts the server and runs a scene. Put any settings that the server needs here, as in "LIMIT=5".
pub fn play(scene: fn()) {
  settings: [Str] = [
    "ADMIN_EMAIL=admin@example.com",
    "ADMIN_PASSWORD=a-password",
    "SMTP={scenarios.mail_relay_address("smtp")}",
    "MAIL_FROM=app@example.com",
    "SITE_URL=https://app.example",
  ]

  scenarios.run(main, settings: settings, scene)
}

// Gives everyone a new day's allowance. It restarts the server, since a day passes much faster
// without one.
pub fn next_day() {
  scenarios.kill()
  scenarios.wait(24h)
  scenarios.start([])
}

// Moves the running server's clock to a time in UTC, such as "2027-03-05 23:00". It takes up to 2
// seconds to notice what's then due.
pub fn set_clock(shown: Str) { scenarios.move_clock(time_until(shown)) }

pub fn time_until(shown: Str) -> Duration {
  Duration.from_ms(utc(shown).ms() - scenarios.checkpoint().at)
}

// The same, but it waits for the server to notice.
pub fn skip_to(shown: Str) {
  set_clock(shown)
  scenarios.wait(3s)
}
