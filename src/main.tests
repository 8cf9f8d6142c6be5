// Scenes run the real main on a simulated network, disk and clock.
import server/scenarios
import ./scenes/accounts { signed_in }
import ./sizes { SizeDetails }

// Starts the server and runs a scene. Put any settings that the server needs here, as in "LIMIT=5".
pub fn play(scene: fn()) {
  settings: [Str] = [
    "ADMIN_EMAIL=admin@example.com",
    "ADMIN_PASSWORD=a-password",
    "SMTP={scenarios.mail_relay_address("smtp")}",
    "MAIL_FROM=app@example.com",
    "SITE_URL=https://app.example",
  ]

  scenarios.run(main, settings: settings, scene)
}

// Runs a scene on a server whose list has the sizes 3, 4, 5 and 6.
pub fn play_with_sizes(scene: fn()) {
  play(() => {
    admin = signed_in("admin")
    for label in ["3", "4", "5", "6"] { admin.send(Server.sizes.add(SizeDetails { label })) }
    scene()
  })
}
