// Scenes run the real server on a simulated network, disk and clock.
import server/scenarios
import ./account { joined }  // so that stet eval has it
import ./known_luck
import ./turns { choose_today, started }  // so that stet eval has it

// Starts the server and runs a scene.
pub fn play(scene: fn()) {
  settings: [Str] = [
    "ADMIN_EMAIL=admin@example.com",
    "ADMIN_PASSWORD=a-password",
    "SMTP={scenarios.mail_relay_address("smtp")}",
    "MAIL_FROM=app@example.com",
    "SITE_URL=https://app.example",
  ]

  scenarios.run(known_luck.main, settings: settings, scene)
}
