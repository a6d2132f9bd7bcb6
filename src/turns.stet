// Starting a race, and playing it.
import calls { Seen }
import server/backend { After, Tx, User }
import server/private_rows { Private }
import ../share/courses { min_racers }
import ../share/moves { Choice }
import ./access { Place }
import ./game { Game, Refusal }
import ./instinct
import ./race { Race }
import ./rules
import ./season { Lot }
import ./state { State }

// `line_up` has the ids of the racers that the host was looking at.
export mutation start(_user: User, code: Text, line_up: Seen<List<Text>>) -> After<Start, ()> {
  After(Start { code, line_up, lots: season.draw_lots() })
}

data Start { code: Text, line_up: Seen<List<Text>>, lots: List<Lot> }

Start is backend.Change {
  fn save(self, user: User, edit db: State, edit tx: Tx) {
    gathered = access.race_to_arrange(db, user, @code)
    @line_up.check_unchanged(
      gathered.players.map(it => Text(it.id())),
      message: "Someone has just joined or left. Check the line-up, and start again.",
    )

    racer_count = gathered.players.size
    if racer_count < min_racers {
      fail calls.invalid("You need a rival. Invite a friend, or add a wild one.")
    }

    if db.games.has(@code) { panic("a race that's gathering has no game") }
    days = season.deal(@lots, gathered.course, racer_count)
    play_on(edit db, tx.now, @code, gathered, Game(gathered.course.finish, days, racer_count), none)
  }
}

// `day` is the one that the racer was looking at, so a late call can't choose for a later day.
export mutation choose(
  user: User,
  edit db: State,
  edit tx: Tx,
  code: Text,
  day: Int,
  choice: Choice,
) {
  place = access.place_to_play(db, user, code)
  if day != place.game.today {
    fail calls.invalid("The race has moved on since you chose, so that wasn't counted.")
  }

  if place.race.is_overdue(tx.now) {
    fail calls.invalid("Your time ran out, so instinct is choosing for you.")
  }

  var played = copy place.game
  played.choose(place.seat, choice) catch refusal { fail calls.invalid(explain(refusal)) }
  play_on(edit db, tx.now, code, place.race, played, day)
}

table explain(refusal: Refusal) -> Str {
  :race_is_over      => "That race is over."
  :already_committed => "You've already chosen, and a choice is final."
  :outlasts_season   => "The season would end before you woke. Choose a shorter sleep."
}

// Hands the user's tardigrade over to instinct, so that the others don't have to wait for them.
export mutation give_up(user: User, edit db: State, edit tx: Tx, code: Text) {
  Place { race: saved, seat, game: played } = access.place_to_play(db, user, code)
  var without_them = copy saved
  without_them.players[seat] = :left(user.id)
  prove if rules.has_nobody_twice(saved.players) { rules.has_nobody_twice(without_them.players) }
  play_on(edit db, tx.now, code, without_them, played, played.today)
}

// Has instinct make today's choice for everyone who hasn't. The next clock runs from now, and not
// from the deadline, so however long the server is down, nobody misses more than one choice.
pub fn run_out_of_time(edit db: State, edit tx: Tx, code: Str) {
  (saved, overdue) = access.overdue_game(db, code, tx.now) else return
  var played = copy overdue
  for seat in 0..overdue.racer_count() {
    invariant played.follows(overdue)

    if overdue.is_waiting_for(seat) { instinct.choose_for(edit played, seat) }
  }

  play_on(edit db, tx.now, code, saved, played, overdue.today)
}

// Plays until a person has a choice to make or the race is over, and saves the result. The clock
// starts again unless it's still `clock_day`, which is the day that it was running for.
fn play_on(
  edit db: State,
  now: Moment,
  code: Str,
  take saved: Race,
  take played: Game,
  clock_day: Int?,
) {
  instinct.play(edit played, saved.seats_without_people())
  if played.is_over() {
    saved.stage = :finished(at: now, places: played.places())
  } else if clock_day != played.today {
    saved.stage = :running(deadline: now + saved.pace.limit)
  }

  db.races.put(code, saved)
  db.games.put(code, Private(code, played))
}
