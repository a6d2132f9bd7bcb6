// The real server, with weather that a test can work out its answers from.
import ./main as serving
import ./season { Lot, Luck }

// In scenes, every week has the same weather. With two or three racers, each glimpses two days.
//
//     Day of the week   1    2    3    4    5    6    7
//     Weather           wet  dry  wet  dry  wet  dry  dry
//     Seat, of two      -    1    0    0    1    -    -
//     Seat, of three    1    1    0    2    0    2    -
//
// The other seasons are for tests of secrecy. In a race of two, the host glimpses the same days and
// weather in all of them, and their rival doesn't.
//
//     other_from_day_1  dry  wet  wet  dry  dry  wet  dry
//     other_from_day_5  wet  dry  wet  dry  dry  dry  wet
pub type Season = usual | other_from_day_1 | other_from_day_5

table rain_and_glimpses(season: Season) -> (List<Int>, List<Int>) {
  :usual            => ([0, 3, 1, 4, 2, 5, 6], [4, 1, 0, 2, 3, 5, 6])
  :other_from_day_1 => ([3, 0, 1, 4, 5, 2, 6], [1, 4, 0, 2, 5, 6, 3])
  :other_from_day_5 => ([0, 3, 1, 4, 6, 5, 2], [4, 5, 0, 2, 6, 1, 3])
}

data KnownLuck { season: Season }

KnownLuck is Luck {
  fn draw_week(self) -> List<Lot> {
    (rain, glimpses) = rain_and_glimpses(@season)
    List.filled_by(7, day => Lot { for_rain: rain[day], for_glimpse: glimpses[day] })
  }
}

// A scene keeps its tabs' clocks right, so to make them wrong we shift the server's.
data ShiftedClock { ahead_by: Duration }

ShiftedClock is Clock {
  fn now(self) -> Moment { Clock.now() + @ahead_by }
  fn monotonic(self) -> MonotonicTime { Clock.monotonic() }
  fn monotonic_micros(self) -> Int { Clock.monotonic_micros() }
}

// A scene gives fresh rate limits at each start only to a function that has this name.
pub fn main() {
  season = Season.from_name(Env.get("SEASON") else "usual") else panic("SEASON names a Season")
  ahead_ms = (Env.get("AHEAD_MS") else "0").to_int() else panic("AHEAD_MS is a number")
  with Luck = KnownLuck { season }, Clock = ShiftedClock { ahead_by: Duration.from_ms(ahead_ms) } {
    serving.serve()
  }
}
