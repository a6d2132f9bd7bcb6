// Scenes run the real server on a simulated network, disk and clock.
import server/scenarios
import ./account { joined }
import ./known_luck
import ./turns { outlook_of, started }

// Starts the server and runs a scene.
pub fn play(scene: fn()) {
  scenarios.run(known_luck.main, settings: scene_settings(), scene)
}

fn scene_settings() -> List<Text> {
  [
    "ADMIN_EMAIL=admin@example.com",
    "ADMIN_PASSWORD=a-password",
    "SMTP={scenarios.mail_relay_address("smtp")}",
    "MAIL_FROM=app@example.com",
    "SITE_URL=https://app.example",
  ]
}

test "the real server deals each race its own weather" with scenarios {
  scenarios.run(main, settings: scene_settings(), () => {
    ann = joined("ann")
    seasons = List.filled_by(3, _ => {
      code = started([ann], wild_count: 1)
      expect outlook_of(ann, code).days.count(it => it.weather is not none) == 6
      ann.send(Server.turns.give_up(code))
      outlook_of(ann, code).days.map(it => it.weather)
    })

    expect seasons.all(days => days.count(it => it is some(:wet)) == 9)
    expect Set.of(seasons).size == 3
  })
}
