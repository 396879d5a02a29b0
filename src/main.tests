// Scenes run the real main on a simulated network, disk and clock.
// Their shared helpers are in these files:
// - account.tests and people.tests sign people up, and sign them in.
// - town.tests sets up a race, changes it and reads it back.
// - quiz_tab.tests presses and reads a voter's quiz screen.
// - spacing.tests draws the same words with different spacing.
import server/scenarios
import ./account { joined }  // so that stet eval has it

// Starts the server and runs a scene. Put any settings that the server needs here, as in "LIMIT=5".
pub fn play(scene: fn()) {
  settings: [Str] = [
    "ADMIN_EMAIL=admin@example.com",
    "ADMIN_PASSWORD=a-password",
    "SMTP={scenarios.mail_relay_address("smtp")}",
    "MAIL_FROM=app@example.com",
    "SITE_URL=https://app.example",
  ]

  scenarios.run(main, settings: settings, scene)
}
