// Instinct plays for wild tardigrades, and for people who have left or run out of time. It's given
// only that racer's outlook, so it can't cheat.
import ../share/moves { Choice, choices }
import ../share/odds
import ../share/outlook { Outlook }
import ./game { Game }

// Makes one racer's choice.
pub fn choose_for(edit played: Game, seat: Int) {
  claim played.follows(old played)

  played.choose(seat, choice_for(played.outlook(seat))) catch _ {
    panic("instinct is only asked for a racer who is awake, and chooses what fits")
  }
}

// Chooses for these seats until the game is waiting only for others, or is over.
pub fn play(edit played: Game, seats: [Int]) {
  claim played.follows(old played)

  while seats.first_where(it => played.is_waiting_for(it)) is some(seat) {
    invariant played.follows(old played)

    choose_for(edit played, seat)
  }
}

// Takes the choice that should gain the most steps a day, or the shortest if several would.
fn choice_for(seen: Outlook) -> Choice {
  claim result is :walk or seen.has_time_for(result)

  var best = Choice.walk
  for choice in choices {
    if seen.has_time_for(choice) and steps_a_day(seen, choice) > steps_a_day(seen, best) {
      best = choice
    }
  }

  best
}

// Steps past the finish don't count, so a racer who is close doesn't oversleep.
fn steps_a_day(seen: Outlook, choice: Choice) -> F64 {
  position = seen.position(seen.seat)
  gain = min(moves.moved(position, choice.last_deed(), :wet), seen.finish) - position
  loss = position - moves.moved(position, choice.last_deed(), :dry)
  chance = odds.for_day(seen.days, seen.day_of(choice))
  total = gain * chance.wet - loss * (chance.unknown - chance.wet)
  F64(total) / F64(chance.unknown * (choice.days_asleep() + 1))
}
