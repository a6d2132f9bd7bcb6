// Starting a race, and playing it.
import calls { CallError, Seen }
import server/backend { After, Tx, User }
import server/private_rows { Private }
import ../share/courses { min_racers }
import ../share/moves { Choice }
import ./access { Place }
import ./cup { Finish, Result }
import ./daily_limit
import ./game { Game, Refusal }
import ./instinct
import ./race { Race, Stage }
import ./rounds_spec
import ./rules
import ./season { Lot }
import ./state { State }

// `line_up` has the ids of the racers that the host was looking at.
export mutation start(_user: User, code: Text, line_up: Seen<List<Text>>) -> After<Start, ()> {
  After(Start { code, line_up, seasons: season.draw_seasons() })
}

data Start { code: Text, line_up: Seen<List<Text>>, seasons: List<List<Lot>> }

Start is backend.Change {
  fn save(self, user: User, edit db: State, edit tx: Tx) {
    gathered = access.race_to_arrange(db, user, @code)
    @line_up.check_unchanged(
      gathered.players.map(it => Text(it.id())),
      message: "Someone has just joined or left. Check the line-up, and start again.",
    )

    racer_count = gathered.players.size
    if racer_count < min_racers {
      fail calls.invalid("You need a rival. Invite a friend, or add a wild one.")
    }

    if db.games.has((@code, 0)) { panic("a race that's gathering has no game") }
    daily_limit.count_starts(edit db.starts, user.id, @code, gathered.format, tx.now)
    begin(edit db, user.id, tx.now, @code, gathered, deal_games(@seasons, gathered))
  }
}

// The clock's job can't draw lots, so a cup's later rounds are dealt now too, and wait unseen.
fn deal_games(seasons: [List<Lot>], gathered: Race) -> List<Game> {
  claim rounds_spec.are_new_games(result, gathered)

  (course, racer_count) = (gathered.course, gathered.players.size)
  seasons[..gathered.format.race_count].map(lots => {
    Game(course.finish, season.deal(lots, course, racer_count), racer_count)
  })
}

fn begin(edit db: State, user_id: Str, now: Moment, code: Str, gathered: Race, games: [Game]) {
  proved require db.races.row(code) is some(row) and identical(row, gathered)
  proved require gathered.stage is :gathering and db.games.row((code, 0)) is none
  proved require rounds_spec.are_new_games(games, gathered)
  claim every key: (Text, Int) {
    round = key.1
    identical(db.games.row(key), (old db).games.row(key))
      or (key.0 == code
        and 0 <= round < games.size
        and (old db).games.row(key) is none
        and rules.starts_on_its_course(old db, db, code, round)
        and rules.has_only_own_choices(old db, db, code, round, user_id, now)
        and rules.leaves_others_to_instinct(old db, db, code, round)
        and rules.waits_only_for_people(db, code, round)
        and rules.is_played_in_turn(old db, db, code, round))
  }

  for round in 1..games.size {
    invariant every dealt in 1..round {
      (old db).games.row((code, dealt)) is none
        and rules.game_in(db, code, dealt) is some(it)
        and identical(it, games[dealt])
    }

    invariant every key: (Text, Int) {
      (key.0 == code and 1 <= key.1 < round)
        or identical(db.games.row(key), (old db).games.row(key))
    }

    db.games.insert((code, round), Private(code, games[round]))
  }

  play_on(edit db, user_id, now, code, gathered, games[0], none)
  prove every round in 0..games.size {
    (old db).games.row((code, round)) is none
      and db.races.row(code) is some(row)
      and rules.game_in(db, code, round) is some(later)
      and if round <= row.round() {
        rounds_spec.is_played_on(gathered.players, games[round], later)
      } else {
        identical(later, games[round])
      }
  }
}

// `day` and `round` are those that the racer was looking at, so a late call can't choose for a
// later one.
export mutation choose(
  user: User,
  edit db: State,
  edit tx: Tx,
  code: Text,
  day: Int,
  choice: Choice,
  round: Int = 0,
) {
  // A choice that's due is accepted, and it's the one that's saved.
  claim if is_due(old db, user, tx.now, code, round, day, choice) { succeeds }
  claim if succeeds { (old db).races.row(code)?.round() == round }
  claim if succeeds and access.place_in(old db, user, code, round) returns some(place) {
    rules.game_in(db, code, round) is some(later)
      and later.diary(place.seat) == place.game.diary(place.seat) + choice.deeds()
  }

  place = access.place_to_play(db, user, code)
  if round != place.race.round() or place.race.stage is :in_break(_, _) {
    fail calls.invalid(explain(:race_is_over))
  }

  if day != place.game.today {
    fail calls.invalid("The race has moved on since you chose, so that wasn't counted.")
  }

  if place.race.is_overdue(tx.now) {
    fail calls.invalid("Your time ran out, so instinct is choosing for you.")
  }

  var played = copy place.game
  played.choose(place.seat, choice) catch refusal { fail calls.invalid(explain(refusal)) }
  play_on(edit db, user.id, tx.now, code, place.race, played, day)
}

// Whether the user is awake in this race on this day, with time left, and the choice fits the
// season.
spec fn is_due(
  db: State,
  user: User,
  now: Moment,
  code: Str,
  round: Int,
  day: Int,
  choice: Choice,
) -> Bool {
  saved = db.races.row(code) else return false
  played = rules.game_in(db, code, round) else return false
  :running(deadline) = saved.stage else return false
  now < deadline
    and round == saved.round()
    and day == played.today
    and rules.has_nobody_twice(saved.players)
    and any seat, player in saved.players {
      player == :person(user.id) and played.refusal_for(seat, choice) is none
    }
}

table explain(refusal: Refusal) -> Str {
  :race_is_over      => "That race is over."
  :already_committed => "You've already chosen, and a choice is final."
  :outlasts_season   => "The season would end before you woke. Choose a shorter sleep."
}

// Hands the user's tardigrade over to instinct, so that the others don't have to wait for them.
// In a cup, that's for all the rest of it.
export mutation give_up(user: User, edit db: State, edit tx: Tx, code: Text) {
  Place { race: saved, seat, game: played } = access.place_to_play(db, user, code)
  var without_them = copy saved
  without_them.players[seat] = :left(user.id)

  // For `State.rules`: their seat keeps its id, so nobody is seated twice, or after a removal.
  prove if rules.has_nobody_twice(saved.players) { rules.has_nobody_twice(without_them.players) }
  prove if rules.has_nobody_removed(saved) { rules.has_nobody_removed(without_them) }
  play_on(edit db, user.id, tx.now, code, without_them, played, played.today)
  prove rules.seats_nobody_removed(old db, db)
}

// `round` is the one that the break follows, so a late call can't count for a later break.
export mutation ready(user: User, edit db: State, edit tx: Tx, code: Text, round: Int) {
  claim if succeeds {
    (old db).races.row(code) is some(row) and row.stage is :in_break(_, _) and row.round() == round
  }

  Place { race: saved, seat, game: played } = access.place_to_play(db, user, code)
  :in_break(deadline, ready_seats) = saved.stage else fail break_is_over()
  if round != saved.round() { fail break_is_over() }
  if ready_seats.has(seat) { return }
  var with_them = copy saved
  with_them.stage = :in_break(deadline, ready_seats + [seat])
  prove rules.keeps_line_up(saved, with_them, user.id)
  play_on(edit db, user.id, tx.now, code, with_them, played, played.today)
  prove rules.keeps_started_races(old db, db, user.id)
}

fn break_is_over() -> CallError { calls.invalid("That break is over.") }

// Ends a break, or has instinct make today's choice for everyone who hasn't. The next clock runs
// from now, and not from the deadline, so however long the server is down, nobody misses more than
// one choice.
pub fn run_out_of_time(edit db: State, edit tx: Tx, code: Str) {
  (saved, overdue) = access.overdue_game(db, code, tx.now) else return
  var played = copy overdue
  if saved.stage is :running(_) { instinct.choose_for_people(edit played, saved) }
  prove rules.keeps_line_up(saved, saved, tx.user_id)
  play_on(edit db, tx.user_id, tx.now, code, saved, played, overdue.today)
  prove rules.keeps_started_races(old db, db, tx.user_id)
}

// Plays until it has to wait for a person, or the race or its cup is over, and saves the result.
// The clock starts again unless it's still `clock_day`, which is the day that it was running for.
//
// Every game is played here, so this is where most of `State.rules` is proved. `user_id` is who
// made the change, and is only for that proof.
fn play_on(
  edit db: State,
  user_id: Str,
  now: Moment,
  code: Str,
  take saved: Race,
  take played: Game,
  clock_day: Int?,
) {
  proved require is_ready_to_play_on(db, user_id, now, code, saved, played, clock_day)
  claim db.races.differs_only_at(old db.races, code)
  claim identical(db.starts, old db.starts)
  claim db.races.row(code) is some(row)
    and row.stage is not :gathering
    and identical(row, Race { ..old saved, stage: row.stage, results: row.results })
  claim every key: (Text, Int) {
    round = key.1
    identical(db.games.row(key), (old db).games.row(key))
      or (key.0 == code
        and (round == (old saved).round() or (old db).games.row(key) is not none)
        and rules.only_goes_on(old db, db, code, round)
        and rules.has_only_own_choices(old db, db, code, round, user_id, now)
        and rules.leaves_others_to_instinct(old db, db, code, round)
        and rules.waits_only_for_people(db, code, round)
        and rules.is_played_in_turn(old db, db, code, round))
  }

  claim if (old db).races.row(code) is some(was) and rules.keeps_line_up(was, old saved, user_id) {
    db.races.row(code) is some(row) and rules.keeps_line_up(was, row, user_id)
  }

  claim rules.has_fair_clock(old db, db, code, now)
  claim rules.has_true_stage(old db, db, code)
  claim rules.keeps_true_results(old db, db, code)
  claim if rules.ends_when_decided(old db, db, code) returns holds { holds }
  claim rules.waits_out_breaks(old db, db, code, user_id, now)
  claim rules.has_fair_break(old db, db, code, user_id, now)
  claim rules.cup_waits_only_for_people(old db, db, code)

  claim if (old saved).stage is :gathering and db.races.row(code) is some(row) {
    rounds_spec.has_games(old db, db, code, old saved, row, old played)
  }

  // It saves the game that it was given, with what people chose.
  claim if (old saved).stage is not :in_break(_, _) {
    rules.game_in(db, code, (old saved).round()) is some(later)
      and every seat, player in (old saved).players {
        player is not :person(_) or later.diary(seat) == (old played).diary(seat)
      }
  }

  if saved.stage is not :in_break(_, _) {
    play_rounds(edit db, now, code, edit saved, played, clock_day)
  } else if saved.is_everyone_ready() or saved.is_overdue(now) {
    next = access.next_game(db, code, saved)
    play_rounds(edit db, now, code, edit saved, next, none)
  }

  db.races.put(code, saved)
}

// Plays one round, or the rest of a cup if everyone has left.
fn play_rounds(
  edit db: State,
  now: Moment,
  code: Str,
  edit saved: Race,
  take played: Game,
  clock_day: Int?,
) {
  proved require saved.stage is :running(_) or clock_day is none
  claim identical(db.races, old db.races) and identical(db.starts, old db.starts)
  claim identical(saved, Race { ..old saved, stage: saved.stage, results: saved.results })
  claim rounds_spec.has_games(old db, db, code, old saved, saved, old played)
  claim rounds_spec.has_results(db, code, old saved, saved)
  claim rounds_spec.has_stage(db, now, code, old saved, saved, clock_day)
  claim not saved.is_everyone_ready()
  claim every round in (old saved).results.size..saved.results.size {
    if rules.is_last_just_if_decisive(saved, round) returns holds { holds }
  }

  play_round(edit db, now, code, edit saved, played, clock_day)
  while saved.is_everyone_ready() {
    invariant identical(db.races, old db.races) and identical(db.starts, old db.starts)
    invariant identical(saved, Race { ..old saved, stage: saved.stage, results: saved.results })
    invariant rounds_spec.has_games(old db, db, code, old saved, saved, old played)
    invariant rounds_spec.has_results(db, code, old saved, saved)
    invariant rounds_spec.has_stage(db, now, code, old saved, saved, clock_day)

    next = access.next_game(db, code, saved)
    play_round(edit db, now, code, edit saved, next, none)
  }
}

// Has instinct play on in the first round that has no result, and saves that game.
fn play_round(
  edit db: State,
  now: Moment,
  code: Str,
  edit saved: Race,
  take played: Game,
  clock_day: Int?,
) {
  proved require saved.stage is :running(_) or clock_day is none
  claim identical(db.races, old db.races) and identical(db.starts, old db.starts)
  claim identical(saved, Race { ..old saved, stage: saved.stage, results: saved.results })
  claim saved.round() == (old saved).results.size
  claim identical(saved.results[..saved.round()], (old saved).results[..])
  claim db.games.differs_only_at(old db.games, (code, saved.round()))
  claim rules.game_in(db, code, saved.round()) is some(later)
    and rounds_spec.is_played_on((old saved).players, old played, later)
  claim rounds_spec.has_results(db, code, old saved, saved)
  claim rounds_spec.has_stage(db, now, code, old saved, saved, clock_day)

  round = saved.results.size
  instinct.play_for_others(edit played, saved)
  if played.is_over() {
    saved = after_round(saved, played, now)
  } else if clock_day != played.today {
    saved.stage = :running(deadline: now + saved.pace.limit)
  }

  db.games.put((code, round), Private(code, played))
}

fn after_round(take saved: Race, played: Game, now: Moment) -> Race {
  finished = Stage.finished(at: now, places: played.places())
  if not saved.format.is_cup() { return Race { ..saved, stage: finished } }

  results = saved.results + [result_of(saved, played)]
  is_decided = cup.is_decided(results, saved.players.size, saved.format.race_count)
  next_break = Stage.in_break(deadline: now + saved.pace.limit, ready_seats: [])
  Race { ..saved, results, stage: if is_decided { finished } else { next_break } }
}

fn result_of(saved: Race, played: Game) -> Result {
  claim if played.has_ended() { rules.is_result_of(played, saved.players, result) }

  (places, steps) = (played.places(), played.positions())
  List.filled_by(saved.players.size, seat => Finish {
    place: places[seat],
    steps: steps[seat],
    had_left: saved.players[seat] is :left(_),
  })
}

// Either this is a new game, or it's the saved one with only such choices as people are allowed.
// In a break, only the user can have become ready.
spec fn is_ready_to_play_on(
  db: State,
  user_id: Str,
  now: Moment,
  code: Str,
  saved: Race,
  played: Game,
  clock_day: Int?,
) -> Bool {
  row = db.races.row(code) else return false
  if not identical(row.results, saved.results) { return false }
  if saved.stage is :in_break(_, _) { return rules.is_same_break(row.stage, saved, user_id) }
  if row.stage != saved.stage { return false }
  if db.games.row((code, saved.round())) is none {
    return saved.stage is :gathering
      and clock_day is none
      and every seat: Int { played.diary(seat).size == 0 }
  }

  earlier = rules.game_in(db, code, saved.round()) else return false
  :running(deadline) = saved.stage else return false
  clock_day == earlier.today
    and played.follows(earlier)
    and rules.are_own_choices(saved.players, earlier, played, user_id, now >= deadline)
    and every seat, player in saved.players {
      player is :person(_) or played.diary(seat) == earlier.diary(seat)
    }
}
