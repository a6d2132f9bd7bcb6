// Scenes run the real server on a simulated network, disk and clock.
import server/scenarios
import ./account { joined }
import ./known_luck
import ./races
import ./scenes { look, outlook_of, started }

// Starts the server and runs a scene.
pub fn play(scene: fn()) {
  scenarios.run(known_luck.main, settings: scene_settings(), scene)
}

fn scene_settings() -> List<Text> {
  [
    "ADMIN_EMAIL=admin@example.com",
    "ADMIN_PASSWORD=a-password",
    "SMTP={scenarios.mail_relay_address("smtp")}",
    "MAIL_FROM=app@example.com",
    "SITE_URL=https://app.example",
  ]
}

test "the real server deals each race its own weather" with scenarios {
  scenarios.run(main, settings: scene_settings(), () => {
    ann = joined("ann")
    seasons = List.filled_by(3, _ => {
      code = started([ann], wild_count: 1)
      expect outlook_of(ann, code).days.count(it => it.weather is not none) == 6
      ann.send(Server.turns.give_up(code))
      outlook_of(ann, code).days.map(it => it.weather)
    })

    expect seasons.all(days => days.count(it => it is some(:wet)) == 9)
    expect Set.of(seasons).size == 3
  })
}

test "the real server deals each of a cup's races its own weather and glimpses" with scenarios {
  scenarios.run(main, settings: scene_settings(), () => {
    ann = joined("ann")
    code = started([ann], wild_count: 1, format: :cup_of_5)
    ann.send(Server.turns.give_up(code))
    count = look(ann, code).results.size
    seasons = List.filled_by(count, round => ann.send(Server.races.look_back(code, round)).days)
    expect count >= 3
    expect Set.of(seasons.map(days => days.map(it => it.weather))).size == count
    expect Set.of(seasons.map(days => days.map(it => it.glimpsed_by))).size == count
  })
}
