import ../share/moves { Weather }

// Makes a game from a forecast such as "w.w", where w is wet and a dot is dry. In `glimpses`, a
// digit is the seat that sees that day.
pub fn game_of(forecast: Str, racer_count: Size = 2, finish: Int = 99, glimpses: Str = "") -> Game {
  days = List.filled_by(forecast.size, number => Day {
    weather: if forecast[number] == 'w' { :wet } else { :dry },
    glimpsed_by: glimpses.bytes.get(number)?.to_digit(10).map(it => Int(it)),
  })

  Game(finish, days, racer_count)
}

fn positions(played: Game) -> List<Int> {
  List.filled_by(played.racer_count(), seat => Int(played.outlook(0).position(seat)))
}

test "a day passes only when everyone who is awake has chosen" {
  var played = game_of("ww.....")
  played.choose(0, :walk)
  expect played.today == 0 and played.is_waiting_for(1) and not played.is_waiting_for(0)
  played.choose(1, :sleep(3))
  expect played.today == 1 and positions(played) == [1, 0]
  played.choose(0, :walk)
  expect played.today == 2 and positions(played) == [2, 0]
}

test "when everyone is asleep, the race skips to the day after the first of them wakes" {
  var played = game_of("..w.w..")
  played.choose(0, :sleep(4))
  played.choose(1, :sleep(2))
  expect played.today == 3 and positions(played) == [0, 4]
  played.choose(1, :sleep(2))
  expect played.today == 5 and positions(played) == [8, 4]
  played.choose(0, :walk)
  expect played.today == 6 and positions(played) == [7, 3]
}

test "a sleeper can't choose again, even on the day that they'll wake" {
  var played = game_of("wwwwwww")
  played.choose(0, :sleep(2))
  for _ in 0..3 {
    expect played.choose(0, :walk) fails :already_committed
    played.choose(1, :walk)
  }

  played.choose(0, :walk)
}

test "a sleep has to end within the season, whose last day ends the race" {
  var played = game_of("w.w")
  expect played.choose(0, :sleep(3)) fails :outlasts_season
  played.choose(0, :sleep(2))
  played.choose(1, :sleep(2))
  expect played.is_over() and positions(played) == [4, 4]
  expect played.places() == [1, 1]
  expect played.choose(0, :walk) fails :race_is_over
}

test "a skip stops on the day that someone reaches the finish, and the furthest wins" {
  var played = game_of("w.www..", racer_count: 3, finish: 4)
  played.choose(0, :sleep(4))
  played.choose(1, :sleep(2))
  played.choose(2, :walk)
  played.choose(2, :sleep(1))
  expect played.is_over() and played.today == 3 and positions(played) == [0, 4, 3]
  expect played.places() == [3, 1, 2]
}

fn forecast_in(seen: Outlook) -> Text {
  marks = seen.days.map(day => match day.weather {
    some(:wet) => "w"
    some(:dry) => "."
    none => "?"
  })

  marks.join("")
}

test "a racer knows the past and their own glimpses, until the race is over" {
  var played = game_of("w.w.ww.", finish: 4, glimpses: "---01-1")
  expect forecast_in(played.outlook(0)) == "???.???"
  expect forecast_in(played.outlook(1)) == "????w?."
  played.choose(0, :sleep(2))
  played.choose(1, :sleep(1))
  expect forecast_in(played.outlook(0)) == "w.?.???"
  expect played.outlook(0).days[4].glimpsed_by is none
  played.choose(1, :sleep(4))
  expect forecast_in(played.outlook(0)) == "w.w.ww." and played.outlook(0).days[4].glimpsed_by == 1
  expect played.outlook(0).lanes[1].deeds == [:sleep, :wake(1), :sleep]
}

test "a sleep that never ended looks the same after the race, however long it was" {
  outlooks = [Choice.sleep(2), :sleep(3), :sleep(4)].map(choice => {
    var played = game_of("ww.w.ww", finish: 2)
    played.choose(1, choice)
    for _ in 0..2 { played.choose(0, :walk) }
    played.outlook(0)
  })

  expect outlooks[0].is_over and outlooks.all(it => it == outlooks[0])
}

// ## Against a plain model
// This plays a day at a time, with a counter for each sleep, as people would on a table.

data Pawn { position: Int = 0, choice: Choice? = none, days_slept: Int = 0 }

fn live_a_day(edit pawn: Pawn, weather: Weather) {
  if pawn.choice is some(:sleep(days)) and pawn.days_slept < days {
    pawn.days_slept += 1
    return
  }

  gain = if pawn.days_slept == 0 { 1 } else { pawn.days_slept * 2 }
  pawn = Pawn { position: max(0, pawn.position + if weather is :wet { gain } else { -1 }) }
}

type Seat = Int where 0 <= it <= 2

test "a game matches the plain model" (weather: [Weather; 12], tries: List<(Seat, Choice)>) {
  var played = Game(9, weather.map(it => Day { weather: it, glimpsed_by: none }), 3)
  var pawns = List.filled(3, Pawn {}), day = 0, is_over = false
  for (seat, choice) in tries {
    if is_over or pawns[seat].choice is not none or day + choice.days_asleep() >= 12 {
      expect played.choose(seat, choice) fails _
      continue
    }

    played.choose(seat, choice)
    pawns[seat].choice = choice
    while not is_over and pawns.all(it => it.choice is not none) {
      for edit pawn in pawns { live_a_day(edit pawn, weather[day]) }
      day += 1
      is_over = day == 12 or pawns.any(it => it.position >= 9)
    }

    expect played.today == day and played.is_over() == is_over
    expect positions(played) == pawns.map(it => it.position)
  }
}

// ## Bets

data Made { seat: Seat, day: Size, days: Int }

test "the bets after a race are the sleeps that were chosen, but for rivals' that never ended" (
  season: [(Weather, Seat?); 12],
  wishes: [Choice; 36],
) {
  var played =
    Game(6, season.map(it => Day { weather: it.0, glimpsed_by: it.1.map(s => Int(s)) }), 3)
  var made = List<Made>()
  for wish in wishes {
    seat = [0, 1, 2].first_where(it => played.is_waiting_for(it)) else break
    expect every day in 0..played.today { played.outlook(seat).bet_made_on(seat, day) is none }
    choice = if played.today + wish.days_asleep() < 12 { wish } else { Choice.walk }
    if choice is :sleep(days) { made.push(Made { seat, day: played.today, days }) }
    played.choose(seat, choice)
  }

  expect played.is_over()
  for reader in 0..3 {
    for seat in 0..3 {
      for day in 0..played.today {
        told = made.first_where(it => {
          it.seat == seat and it.day == day and (seat == reader or day + it.days < played.today)
        })

        given = played.outlook(reader).bet_made_on(seat, day)
        expect given.map(it => (Int(it.days), it.waking_day, it.is_glimpsed))
          == told.map(it => (it.days, day + it.days, season[day + it.days].1 == it.seat))
      }
    }
  }
}
