// Scenes run the real main on a simulated network, disk and clock.
import server/scenarios
import ./account { joined }  // so that stet eval has it
import ./season { Lot }

// In scenes, every week has the same weather. With two or three racers, each glimpses two days.
//
//     Day of the week   1    2    3    4    5    6    7
//     Weather           wet  dry  wet  dry  wet  dry  dry
//     Seat, of two      -    1    0    0    1    -    -
//     Seat, of three    1    1    0    2    0    2    -
data KnownLuck {}

KnownLuck is Luck {
  fn draw_week(self) -> List<Lot> {
    (rain, glimpses) = ([0, 3, 1, 4, 2, 5, 6], [4, 1, 0, 2, 3, 5, 6])
    List.filled_by(7, day => Lot { for_rain: rain[day], for_glimpse: glimpses[day] })
  }
}

fn serve_with_known_luck() -> u8 {
  with Luck = KnownLuck {} {
    serve() catch e { panic("the server failed: {e}") }
  }

  0
}

// Starts the server and runs a scene.
pub fn play(scene: fn()) {
  settings: [Str] = [
    "ADMIN_EMAIL=admin@example.com",
    "ADMIN_PASSWORD=a-password",
    "SMTP={scenarios.mail_relay_address("smtp")}",
    "MAIL_FROM=app@example.com",
    "SITE_URL=https://app.example",
  ]

  scenarios.run(serve_with_known_luck, settings: settings, scene)
}
