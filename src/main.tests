// Scenes run the real main on a simulated network, disk and clock.
import server/scenarios { kill, start }
import ./account { signed_in }
import ./planning
import ./team { team_with_example }

// Starts the server and runs a scene.
pub fn play(scene: fn()) {
  settings: [Str] = [
    "ADMIN_EMAIL=admin@example.com",
    "ADMIN_PASSWORD=a-password",
    "SMTP={scenarios.mail_relay_address("smtp")}",
    "MAIL_FROM=app@example.com",
    "SITE_URL=https://app.example",
  ]

  scenarios.run(main, settings: settings, scene)
}

test "a whole plan is still there after the server is killed" with scenarios {
  play(() => {
    entered = team_with_example().plan()
    kill()
    start([])
    expect signed_in("admin").send(Server.planning.current()) == entered
  })
}
