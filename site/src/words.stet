// Wording that several views share. People count days and races from 1, and the code counts them
// from 0.
import ../../share/courses { Format }

pub fn day_name(day: Int) -> Text { "day {day + 1}" }
pub fn steps(count: Int) -> Text { count.with_noun("step", "steps") }
pub fn days(count: Int) -> Text { count.with_noun("day", "days") }

pub fn race_name(round: Int, format: Format) -> Text { "Race {round + 1} of {format.race_count}" }

// A change of position, as in "+4", "−1" or "0".
pub fn signed(change: Int) -> Text {
  if change > 0 { "+{change}" } else if change < 0 { "−{-change}" } else { "0" }
}

pub table ordinal(place: Int) -> Str {
  1    => "1st"
  2    => "2nd"
  3    => "3rd"
  4    => "4th"
  5    => "5th"
  else => "6th"
}

// A tab's title, which tells someone who is looking elsewhere that they're wanted.
pub fn title(is_my_move: Bool) -> Str {
  if is_my_move { "Your move! · Wake Me When It Rains" } else { "Wake Me When It Rains" }
}
