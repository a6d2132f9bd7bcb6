// How a tardigrade moves. The server decides with these, and the page previews with them.

pub type Weather = wet | dry

pub const longest_sleep = 4
pub type SleepDays = Int where 1 <= it <= longest_sleep, "A sleep lasts from one to four days."

// What someone who is awake decides on.
pub type Choice = walk | sleep(days: SleepDays)

pub const choices: List<Choice> = [:walk, :sleep(1), :sleep(2), :sleep(3), :sleep(4)]

// What a tardigrade does on one day.
pub type Deed = walk | sleep | wake(days_slept: SleepDays)

// A choice is settled by the weather this many days after it's made.
pub table Choice.days_asleep(self) -> Int {
  :walk        => 0
  :sleep(days) => days
}

pub table Choice.last_deed(self) -> Deed {
  :walk        => :walk
  :sleep(days) => :wake(days)
}

// What a choice commits someone to, day by day, starting on the day that they make it.
pub fn Choice.deeds(self) -> List<Deed> {
  claim if self is :sleep(days) {
    result.size == days + 1
      and result[days] == :wake(days)
      and every day in 0..days { result[day] == :sleep }
  } else {
    result == [:walk]
  }

  var deeds = List.filled(@days_asleep(), Deed.sleep)
  deeds.push(@last_deed())
  deeds
}

// Where a tardigrade is at the end of a day, counted in steps from the start.
pub fn moved(position: Size, deed: Deed, weather: Weather) -> Size {
  claim match (deed, weather) {
    (:sleep, _) => result == position
    (:walk, :wet) => result == position + 1
    (:wake(days), :wet) => result == position + 2 * days
    (_, :dry) => result == max(0, position - 1)
  }

  // Nobody is put behind the start, or loses more than a step in a day, or loses any in the rain.
  claim result >= 0 and result >= position - 1 and (weather is :dry or result >= position)

  match deed {
    :sleep => position
    _ if weather is :dry => if position > 0 { position - 1 } else { 0 }
    :walk => position + 1
    :wake(days_slept) => position + 2 * days_slept
  }
}

// Where the spec puts a tardigrade once it has lived these days. This doesn't call `moved`, so that
// one slip can't change both.
pub spec fn steps_from_start(deeds: [Deed], weather: [Weather]) -> Int {
  if deeds.is_empty() or deeds.size != weather.size { return 0 }
  last = deeds.size - 1
  before = steps_from_start(deeds[..last], weather[..last])
  match (deeds[last], weather[last]) {
    (:sleep, _) => before
    (:walk, :wet) => before + 1
    (:wake(days), :wet) => before + 2 * days
    (_, :dry) => max(0, before - 1)
  }
}

// Where a tardigrade is after these days, each of which has one of its deeds.
pub fn position_after(deeds: [Deed], weather: [Weather]) -> Size {
  require deeds.size == weather.size
  claim result == steps_from_start(deeds, weather)

  // Nobody gets anywhere without rain.
  claim weather.has(:wet) or result == 0

  var position: Size = 0
  for day, deed in deeds { position = moved(position, deed, weather[day]) }
  position
}

// Ranks racers by their positions. Those who are level share a place, so two firsts are followed by
// a third.
pub fn places(positions: [Int]) -> List<Int> {
  claim result.size == positions.size
  claim every seat, position in positions {
    (result[seat] == 1) == positions.all(other => other <= position)
  }

  claim every seat, position in positions {
    result[seat] == 1 + positions.count(other => other > position)
  }

  // Nobody is placed behind, or level with, someone whom they've beaten.
  claim every seat, position in positions {
    every rival, other in positions { (position > other) == (result[seat] < result[rival]) }
  }

  positions.map(position => 1 + positions.count(other => other > position))
}

expect places([4, 9, 0, 9]) == [3, 1, 4, 1]
expect Choice.sleep(2).deeds() == [:sleep, :sleep, :wake(2)]
expect position_after([], []) == 0
expect position_after([:walk, :walk, :walk], [:dry, :wet, :wet]) == 2
expect position_after([:walk, :walk, :walk], [:wet, :wet, :dry]) == 1
expect position_after(Choice.sleep(3).deeds(), [:dry, :dry, :dry, :wet]) == 6
expect position_after([:walk, :walk, :sleep, :wake(1)], [:wet, :wet, :wet, :dry]) == 1
