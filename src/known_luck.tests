// The real server, with weather that a test can work out its answers from.
import ./main as serving
import ./season { Lot, Luck }

// In scenes, every week has the same weather. With two or three racers, each glimpses two days.
//
//     Day of the week   1    2    3    4    5    6    7
//     Weather           wet  dry  wet  dry  wet  dry  dry
//     Seat, of two      -    1    0    0    1    -    -
//     Seat, of three    1    1    0    2    0    2    -
data KnownLuck {}

KnownLuck is Luck {
  fn draw_week(self) -> List<Lot> {
    (rain, glimpses) = ([0, 3, 1, 4, 2, 5, 6], [4, 1, 0, 2, 3, 5, 6])
    List.filled_by(7, day => Lot { for_rain: rain[day], for_glimpse: glimpses[day] })
  }
}

// A scene gives fresh rate limits at each start only to a function that has this name.
pub fn main() {
  with Luck = KnownLuck {} { serving.serve() }
}
