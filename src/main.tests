// Scenes run the real main on a simulated network, disk and clock. helpers/ has their usual steps.
import server/scenarios
import ./helpers/accounts { joined }  // so that stet eval has it

// Starts the server and runs a scene.
pub fn play(scene: fn()) { play_on([], scene) }

// Runs a scene on a disk that has these files.
pub fn play_on(files: [(Str, [u8])], is_started: Bool = true, scene: fn()) {
  settings: [Str] = [
    "ADMIN_EMAIL=admin@example.com",
    "ADMIN_PASSWORD=a-password",
    "SMTP={scenarios.mail_relay_address("smtp")}",
    "MAIL_FROM=app@example.com",
    "SITE_URL=https://app.example",
  ]

  scenarios.run(main, autostart: is_started, settings: settings, files: files, scene)
}
