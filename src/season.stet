// Dealing a season: which days are wet, and who glimpses each one.
import clock
import ../share/courses { Course, Format, days_per_week, glimpses_per_week, wet_days_per_week }
import ../share/moves { Weather }

// A day has room for just one racer's seat, so no two racers can glimpse the same one.
pub data Day { weather: Weather, glimpsed_by: Int? }

// The luck of one day. Over a week, each field takes every value from 0 to 6 once.
pub data Lot { for_rain: Int, for_glimpse: Int }

// This is a port so that tests can play under weather that they know.
pub port Luck {
  draw_week() -> List<Lot>
}

pub data FairLuck {}

pub FairLuck is Luck {
  fn draw_week(self) -> List<Lot> {
    (rain, glimpses) = (shuffled_week(), shuffled_week())
    List.filled_by(days_per_week, day => Lot { for_rain: rain[day], for_glimpse: glimpses[day] })
  }
}

// This draws from the system, since a seeded generator's past would give away its future.
fn shuffled_week() -> List<Int> {
  var order = List.filled_by(days_per_week, day => Int(day))
  for day in 1..days_per_week { order.swap(day, clock.random_id(day + 1)) }
  order
}

// Lots are drawn before the race is looked up, so this draws enough for any course.
pub fn draw_lots() -> List<Lot> {
  most_weeks = Course.all.map(it => it.weeks).max() else panic("there are courses")
  var lots = List<Lot>()
  for _ in 0..most_weeks { lots.append(Luck.draw_week()) }
  lots
}

// Likewise, this draws a season for each race of the longest cup.
pub fn draw_seasons() -> List<List<Lot>> {
  most_races = Format.all.map(it => it.race_count).max() else panic("there are formats")
  List.filled_by(most_races, _ => draw_lots())
}

pub fn deal(lots: [Lot], course: Course, racer_count: Int) -> List<Day> {
  require racer_count > 0

  glimpse_count = racer_count * glimpses_per_week(racer_count)
  lots[..course.weeks * days_per_week].map(lot => Day {
    weather: if lot.for_rain < wet_days_per_week { :wet } else { :dry },
    glimpsed_by: if lot.for_glimpse < glimpse_count { lot.for_glimpse % racer_count } else { none },
  })
}
