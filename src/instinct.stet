// Instinct plays for wild tardigrades, and for people who have left or run out of time. It's given
// only that racer's outlook, so it can't cheat.
import ../share/moves { Choice, choices }
import ../share/odds
import ../share/outlook { Outlook }

// Takes the choice that should gain the most steps a day, or the shortest if several would.
pub fn choice_for(seen: Outlook) -> Choice {
  claim result is :walk or seen.has_time_for(result)

  var best = Choice.walk
  for choice in choices {
    if seen.has_time_for(choice) and steps_a_day(seen, choice) > steps_a_day(seen, best) {
      best = choice
    }
  }

  best
}

// Steps past the finish don't count, so a racer who is close doesn't oversleep.
fn steps_a_day(seen: Outlook, choice: Choice) -> F64 {
  position = seen.position(seen.seat)
  gain = min(moves.moved(position, choice.last_deed(), :wet), seen.finish) - position
  loss = position - moves.moved(position, choice.last_deed(), :dry)
  chance = odds.for_day(seen.days, seen.day_of(choice))
  total = gain * chance.wet - loss * (chance.unknown - chance.wet)
  F64(total) / F64(chance.unknown * (choice.days_asleep() + 1))
}
