// What a host chooses when they open a race.

// `finish` is how many steps it takes to win, and `weeks` is how long the season lasts.
pub table Course | title: Str     | finish: Int | weeks: Int {
  pebble         | "The Pebble"   | 14          | 3
  log            | "The Log"      | 20          | 4
  old_wall       | "The Old Wall" | 30          | 6
}

// `limit` is how long people have for each choice.
pub table Pace | title: Str   | suits: Str         | limit: Duration {
  brisk        | "1 minute"   | "Playing together" | 1m
  unhurried    | "10 minutes" | "Dipping in"       | 10m
  by_post      | "24 hours"   | "Over some days"   | 24h
}

pub table Format | title: Str | noun: Str | race_count: Int {
  one_race       | "One race" | "race"    | 1
  cup_of_3       | "Cup of 3" | "cup"     | 3
  cup_of_5       | "Cup of 5" | "cup"     | 5
}

pub fn Format.is_cup(self) -> Bool { self is not :one_race }

pub const min_racers = 2
pub const max_racers = 6

pub const days_per_week = 7
pub const wet_days_per_week = 3

// How many days of each week every racer sees in advance.
pub fn glimpses_per_week(racer_count: Int) -> Int {
  if racer_count <= 3 { 2 } else { 1 }
}
