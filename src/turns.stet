// The calls that move a race on, and what its clock does when they don't come. Each checks that
// it's allowed, and then hands over to starting.stet or rounds.stet.
import calls { CallError, Seen }
import server/backend { After, Tx, User }
import ../share/courses { min_racers }
import ../share/moves { Choice }
import ./access { OwnGame }
import ./daily_limit
import ./game { Refusal }
import ./instinct
import ./rounds
import ./rules
import ./season { Lot }
import ./starting
import ./state { State }

// `line_up` has the ids of the racers that the host was looking at.
export mutation start(_user: User, code: Text, line_up: Seen<List<Text>>) -> After<Start, ()> {
  After(Start { code, line_up, seasons: season.draw_seasons() })
}

data Start { code: Text, line_up: Seen<List<Text>>, seasons: List<List<Lot>> }

Start is backend.Change {
  fn save(self, user: User, edit db: State, edit tx: Tx) {
    gathered = access.race_to_arrange(db, user, @code)
    @line_up.check_unchanged(
      gathered.players.map(it => Text(it.id())),
      message: "Someone has just joined or left. Check the line-up, and start again.",
    )

    racer_count = gathered.players.size
    if racer_count < min_racers {
      fail calls.invalid("You need a rival. Invite a friend, or add a wild one.")
    }

    if db.games.has((@code, 0)) { panic("a race that's gathering has no game") }
    daily_limit.count_starts(edit db.starts, user.id, @code, gathered.format, tx.now)
    games = starting.deal_games(@seasons, gathered)
    starting.begin(edit db, user.id, tx.now, @code, gathered, games)
  }
}

// `day` and `round` are those that the racer was looking at, so a late call can't choose for a
// later one.
export mutation choose(
  user: User,
  edit db: State,
  edit tx: Tx,
  code: Text,
  day: Int,
  choice: Choice,
  round: Int = 0,
) {
  // A choice that's due is accepted, and it's the one that's saved.
  claim if is_due(old db, user, tx.now, code, round, day, choice) { succeeds }
  claim if succeeds { (old db).races.row(code)?.round() == round }
  claim if succeeds and access.own_game(old db, user, code, round) returns some(own) {
    rules.game_in(db, code, round) is some(later)
      and later.diary(own.seat) == own.game.diary(own.seat) + choice.deeds()
  }

  own = access.game_to_play(db, user, code)
  if round != own.race.round() or own.race.stage is :in_break(_, _) {
    fail calls.invalid(explain(:race_is_over))
  }

  if day != own.game.today {
    fail calls.invalid("The race has moved on since you chose, so that wasn't counted.")
  }

  if own.race.is_overdue(tx.now) {
    fail calls.invalid("Your time ran out, so instinct is choosing for you.")
  }

  var played = copy own.game
  played.choose(own.seat, choice) catch refusal { fail calls.invalid(explain(refusal)) }
  rounds.save_game(edit db, user.id, tx.now, code, own.race, played, day)
}

// Whether the user is awake in this race on this day, with time left, and the choice fits the
// season.
spec fn is_due(
  db: State,
  user: User,
  now: Moment,
  code: Str,
  round: Int,
  day: Int,
  choice: Choice,
) -> Bool {
  saved = db.races.row(code) else return false
  played = rules.game_in(db, code, round) else return false
  :running(deadline) = saved.stage else return false
  now < deadline
    and round == saved.round()
    and day == played.today
    and rules.has_nobody_twice(saved.players)
    and any seat, player in saved.players {
      player == :person(user.id) and played.refusal_for(seat, choice) is none
    }
}

table explain(refusal: Refusal) -> Str {
  :race_is_over      => "That race is over."
  :already_committed => "You've already chosen, and a choice is final."
  :outlasts_season   => "The season would end before you woke. Choose a shorter sleep."
}

// Hands the user's tardigrade over to instinct, so that the others don't have to wait for them.
// In a cup, that's for all the rest of it.
export mutation give_up(user: User, edit db: State, edit tx: Tx, code: Text) {
  OwnGame { race: saved, seat, game: played } = access.game_to_play(db, user, code)
  var without_them = copy saved
  without_them.players[seat] = :left(user.id)

  // For `State.rules`: their seat keeps its id, so nobody is seated twice, or after a removal.
  prove if rules.has_nobody_twice(saved.players) { rules.has_nobody_twice(without_them.players) }
  prove if rules.has_nobody_removed(saved) { rules.has_nobody_removed(without_them) }
  if saved.stage is :in_break(_, _) {
    rounds.save_break(edit db, user.id, tx.now, code, without_them)
  } else {
    rounds.save_game(edit db, user.id, tx.now, code, without_them, played, played.today)
  }

  // Saving the race left its seats and its removals as they were just above.
  prove rules.seats_nobody_removed(old db, db)
}

// `round` is the one that the break follows, so a late call can't count for a later break.
export mutation ready(user: User, edit db: State, edit tx: Tx, code: Text, round: Int) {
  claim if succeeds {
    (old db).races.row(code) is some(row) and row.stage is :in_break(_, _) and row.round() == round
  }

  OwnGame { race: saved, seat, game: _ } = access.game_to_play(db, user, code)
  :in_break(deadline, ready_seats) = saved.stage else fail break_is_over()
  if round != saved.round() { fail break_is_over() }
  if ready_seats.has(seat) { return }
  var with_them = copy saved
  with_them.stage = :in_break(deadline, ready_seats + [seat])
  rounds.save_break(edit db, user.id, tx.now, code, with_them)
}

fn break_is_over() -> CallError { calls.invalid("That break is over.") }

// Ends a break, or has instinct make today's choice for everyone who hasn't. The next clock runs
// from now, and not from the deadline, so however long the server is down, nobody misses more than
// one choice.
pub fn run_out_of_time(edit db: State, edit tx: Tx, code: Str) {
  (saved, overdue) = access.overdue_game(db, code, tx.now) else return
  if saved.stage is :in_break(_, _) {
    rounds.save_break(edit db, tx.user_id, tx.now, code, saved)
  } else {
    var played = copy overdue
    instinct.choose_for_people(edit played, saved)
    rounds.save_game(edit db, tx.user_id, tx.now, code, saved, played, overdue.today)
  }
}
