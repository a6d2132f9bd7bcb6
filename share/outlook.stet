// What one racer knows about a game, and what can be worked out from that. Days are counted from 0.
import ./moves { Choice, Deed, SleepDays, Weather }

// Each field is none unless this racer knows it.
pub data KnownDay { weather: Weather?, glimpsed_by: Int? }

// `deeds` has one for each day that has passed. `is_committed` says that today is spoken for,
// whether by a choice that has just been made or by a sleep that's going on.
pub data Lane { deeds: List<Deed>, is_committed: Bool }

// `plan` is what this racer has committed to, from today on.
pub data Outlook {
  seat: Int,
  finish: Int,
  today: Size,
  is_over: Bool,
  days: List<KnownDay>,
  lanes: List<Lane>,
  plan: List<Deed>,
}

pub fn Outlook.weather_on(self, day: Int) -> Weather {
  @days[day].weather else panic("everyone knows the weather of a day that has passed")
}

// Where a racer stood once this many days had passed.
pub fn Outlook.position_after(self, seat: Int, day_count: Size) -> Size {
  weather = List.filled_by(day_count, day => @weather_on(day))
  moves.position_after(@lanes[seat].deeds[..day_count], weather)
}

pub fn Outlook.position(self, seat: Int) -> Size { @position_after(seat, @today) }

pub fn Outlook.is_my_turn(self) -> Bool { not @is_over and @plan.is_empty() }

// The day whose weather would settle this choice, if it were made today.
pub fn Outlook.day_of(self, choice: Choice) -> Int { @today + choice.days_asleep() }

pub fn Outlook.has_time_for(self, choice: Choice) -> Bool { @day_of(choice) < @days.size }

// The day whose weather will settle what this racer has committed to.
pub fn Outlook.settling_day(self) -> Int? {
  if @plan.is_empty() { none } else { @today + @plan.size - 1 }
}

// How things looked on an earlier day, once everyone had chosen.
pub fn Outlook.as_of(self, day: Size) -> Outlook {
  require day < @today

  own_deeds = @lanes[@seat].deeds[day..] + @plan
  last = own_deeds.find_where(deed => deed is not :sleep) else panic("every sleep has an end")
  Outlook {
    seat: @seat,
    finish: @finish,
    today: day,
    is_over: false,
    days: List.filled_by(@days.size, number => {
      known = @days[number]
      if known.glimpsed_by == @seat { return known }
      KnownDay { weather: if number < day { known.weather } else { none }, glimpsed_by: none }
    }),
    lanes: @lanes.map(lane => Lane { deeds: lane.deeds[..day], is_committed: true }),
    plan: own_deeds[..last + 1],
  }
}

// How far a racer moved on a day that has passed.
pub fn Outlook.change_on(self, seat: Int, day: Size) -> Int {
  Int(@position_after(seat, day + 1)) - @position_after(seat, day)
}

// A sleep, and whether its own racer had glimpsed the day that it would end on.
pub data Bet { days: SleepDays, waking_day: Int, is_glimpsed: Bool }

// The sleep that a racer chose on a day that has passed. It's none while the race is running, and
// for a rival's sleep that never ended, whose length is a secret for good.
pub fn Outlook.bet_made_on(self, seat: Int, day: Size) -> Bet? {
  if not @is_over { return none }
  deeds = if seat == @seat { @lanes[seat].deeds + @plan } else { @lanes[seat].deeds }
  waking_day = day + try deeds[day..].find_where(deed => deed is not :sleep)
  :wake(days) = deeds[waking_day] else return none
  if waking_day - days != day { return none }
  Bet { days, waking_day, is_glimpsed: @days[waking_day].glimpsed_by == seat }
}
