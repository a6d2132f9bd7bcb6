// Instinct plays for wild tardigrades, and for people who have left or run out of time. It's given
// only that racer's outlook, so it can't cheat.
import ../share/moves { Choice, Deed, choices }
import ../share/odds
import ../share/outlook { Outlook }
import ./game { Game }
import ./race { Race }
import ./rules

// What instinct chooses for a racer on a day that the game has reached.
pub fn choice_on(played: Game, seat: Int, day: Size) -> Choice {
  choice_for(played.up_to(day).outlook(seat))
}

// Instinct goes only by what its racer knows.
pub proof fn cannot_cheat(one: Game, other: Game, seat: Int) {
  require not one.has_ended() and game.differ_only_in_secrets(one, other, seat)
  claim if choice_on(one, seat, one.today) returns choice
      and choice_on(other, seat, other.today) returns twin {
    choice == twin
  }

  if one.up_to(one.today) returns first and other.up_to(other.today) returns second {
    game.keeps_secrets(first, second, seat)
  }
}

// Whether each choice that this racer's diary has from this day on is the one that instinct makes.
pub fn has_played_since(played: Game, seat: Int, first_day: Size) -> Bool {
  every day in first_day..played.diary(seat).size {
    would_do(played, seat, day, played.diary(seat)[day])
  }
}

// A choice is known by its last deed.
fn would_do(played: Game, seat: Int, day: Int, deed: Deed) -> Bool {
  match deed {
    :sleep => true
    :walk => would_choose(played, seat, day, :walk)
    :wake(days_slept) => would_choose(played, seat, day - days_slept, :sleep(days_slept))
  }
}

fn would_choose(played: Game, seat: Int, day: Int, choice: Choice) -> Bool {
  0 <= day <= played.today and choice_on(played, seat, day) == choice
}

// Makes one racer's choice.
pub fn choose_for(edit played: Game, seat: Int) {
  claim played.follows(old played)
  claim (old played).diary(seat).size == old played.today
  claim played.diary(seat)
    == (old played).diary(seat) + choice_on(old played, seat, old played.today).deeds()
  claim every other: Int {
    other == seat or played.diary(other) == (old played).diary(other)
  }

  played.choose(seat, choice_on(played, seat, played.today)) catch _ {
    panic("instinct is only asked for a racer who is awake, and chooses what fits")
  }
}

// Makes today's choice for each person who hasn't.
pub fn choose_for_people(edit played: Game, saved: Race) {
  claim played.follows(old played)
  claim every seat, player in saved.players {
    played.diary(seat) == (old played).diary(seat)
      or (player is :person(_) and rules.has_one_choice_by_instinct(old played, played, seat))
  }

  overdue = copy played
  for seat, player in saved.players {
    invariant played.follows(overdue)
    invariant every other: Int {
      played.diary(other) == overdue.diary(other)
        or (0 <= other < seat
          and saved.players[other] is :person(_)
          and rules.has_one_choice_by_instinct(overdue, played, other))
    }

    if player is :person(_) and overdue.is_waiting_for(seat) {
      proof game.keeps_the_past(overdue, played, overdue.today)
      choose_for(edit played, seat)
    }
  }
}

// Plays for the wild racers, and for those who have left.
pub fn play_for_others(edit played: Game, saved: Race) {
  claim played.follows(old played)
  claim every seat, player in saved.players {
    if player is :person(_) {
      played.diary(seat) == (old played).diary(seat)
    } else {
      has_played_since(played, seat, (old played).diary(seat).size)
    }
  }

  claim every seat, player in saved.players {
    player is :person(_) or played.refusal_for(seat, :walk) is not none
  }

  play(edit played, saved.seats_without_people())
}

// Chooses for these seats until the game is waiting only for others, or is over.
pub fn play(edit played: Game, seats: [Int]) {
  claim played.follows(old played)
  claim every seat in seats { played.refusal_for(seat, :walk) is not none }
  claim every seat: Int {
    seats.has(seat) or played.diary(seat) == (old played).diary(seat)
  }

  claim every seat in seats {
    has_played_since(played, seat, (old played).diary(seat).size)
  }

  while seats.first_where(it => played.is_waiting_for(it)) is some(seat) {
    invariant played.follows(old played)
    invariant every other: Int {
      seats.has(other) or played.diary(other) == (old played).diary(other)
    }

    invariant every other in seats {
      has_played_since(played, other, (old played).diary(other).size)
    }

    spec earlier = played
    choose_for(edit played, seat)
    prove every other in seats {
      has_played_since(played, other, (old played).diary(other).size)
    } by {
      goes_on_playing(earlier, played, seat, other, (old played).diary(other).size)
    }
  }
}

proof fn keeps_its_choices(earlier: Game, later: Game, seat: Int, day: Int, choice: Choice) {
  require later.follows(earlier) and would_choose(earlier, seat, day, choice)
  claim would_choose(later, seat, day, choice)

  game.keeps_the_past(earlier, later, day)
}

proof fn goes_on_playing(earlier: Game, later: Game, chooser: Int, seat: Int, first_day: Size) {
  require later.follows(earlier) and has_played_since(earlier, seat, first_day)
  require if seat == chooser {
    earlier.diary(seat).size == earlier.today
      and later.diary(seat) == earlier.diary(seat) + choice_on(earlier, seat, earlier.today).deeds()
  } else {
    later.diary(seat) == earlier.diary(seat)
  }

  claim has_played_since(later, seat, first_day)

  prove every day: Int, choice: Choice {
    if would_choose(earlier, seat, day, choice) { would_choose(later, seat, day, choice) }
  } by {
    keeps_its_choices(earlier, later, seat, day, choice)
  }
}

// Takes the choice that should gain the most steps a day, or the shortest if several would.
fn choice_for(seen: Outlook) -> Choice {
  claim result is :walk or seen.has_time_for(result)

  var best = Choice.walk
  for choice in choices {
    if seen.has_time_for(choice) and steps_a_day(seen, choice) > steps_a_day(seen, best) {
      best = choice
    }
  }

  best
}

// Steps past the finish don't count, so a racer who is close doesn't oversleep.
fn steps_a_day(seen: Outlook, choice: Choice) -> F64 {
  position = seen.position(seen.seat)
  gain = min(moves.moved(position, choice.last_deed(), :wet), seen.finish) - position
  loss = position - moves.moved(position, choice.last_deed(), :dry)
  chance = odds.for_day(seen.days, seen.day_of(choice))
  total = gain * chance.wet - loss * (chance.unknown - chance.wet)
  F64(total) / F64(chance.unknown * (choice.days_asleep() + 1))
}
