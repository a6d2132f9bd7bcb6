// Playing a race on after something has happened in it, and saving where it gets to. Every game is
// played here, so this is where most of `State.rules` is proved.
import server/private_rows { Private }
import ../share/stage { Finish, Result, Stage }
import ./access
import ./cup
import ./game { Game }
import ./instinct
import ./race { Race }
import ./rounds_spec
import ./rules
import ./state { State }

// Saves a race that's starting or running, and its game with whatever people have just chosen. The
// clock starts again unless it's still `clock_day`, which is the day that it was running for.
//
// Here and below, `user_id` is who made the change, and is only for the proof.
pub fn save_game(
  edit db: State,
  user_id: Str,
  now: Moment,
  code: Str,
  take saved: Race,
  take played: Game,
  clock_day: Int?,
) {
  proved require rounds_spec.is_fair_play(db, user_id, now, code, saved, played, clock_day)
  claim rounds_spec.keeps_the_rules(old db, db, user_id, now, code, old saved)
  claim if (old saved).stage is :gathering and db.races.row(code) is some(row) {
    rounds_spec.has_games(old db, db, code, old saved, row, old played)
  }

  // It saves the game that it was given, with what people chose.
  claim rules.game_in(db, code, (old saved).round()) is some(later)
    and every seat, player in (old saved).players {
      player is not :person(_) or later.diary(seat) == (old played).diary(seat)
    }

  play_until_waiting(edit db, now, code, edit saved, played, clock_day)
  db.races.put(code, saved)
}

// Saves a cup that's in a break, and starts its next round if the break is over.
pub fn save_break(edit db: State, user_id: Str, now: Moment, code: Str, take saved: Race) {
  proved require rounds_spec.is_fair_break(db, user_id, code, saved)
  claim rounds_spec.keeps_the_rules(old db, db, user_id, now, code, old saved)

  if saved.is_everyone_ready() or saved.is_overdue(now) {
    next = access.next_game(db, code, saved)
    play_until_waiting(edit db, now, code, edit saved, next, none)
  }

  db.races.put(code, saved)
}

// Plays this round until it has to wait for a person. If everyone has left, no break waits either,
// so this goes on to the cup's end.
fn play_until_waiting(
  edit db: State,
  now: Moment,
  code: Str,
  edit saved: Race,
  take played: Game,
  clock_day: Int?,
) {
  proved require saved.stage is :running(_) or clock_day is none
  claim identical(db.races, old db.races) and identical(db.starts, old db.starts)
  claim identical(saved, Race { ..old saved, stage: saved.stage, results: saved.results })
  claim rounds_spec.has_games(old db, db, code, old saved, saved, old played)
  claim rounds_spec.has_results(db, code, old saved, saved)
  claim rounds_spec.has_stage(db, now, code, old saved, saved, clock_day)
  claim not saved.is_everyone_ready()
  claim every round in (old saved).results.size..saved.results.size {
    if rules.is_last_just_if_decisive(saved, round) returns holds { holds }
  }

  play_one_round(edit db, now, code, edit saved, played, clock_day)
  while saved.is_everyone_ready() {
    invariant identical(db.races, old db.races) and identical(db.starts, old db.starts)
    invariant identical(saved, Race { ..old saved, stage: saved.stage, results: saved.results })
    invariant rounds_spec.has_games(old db, db, code, old saved, saved, old played)
    invariant rounds_spec.has_results(db, code, old saved, saved)
    invariant rounds_spec.has_stage(db, now, code, old saved, saved, clock_day)

    next = access.next_game(db, code, saved)
    play_one_round(edit db, now, code, edit saved, next, none)
  }
}

// Has instinct play on in the first round that has no result, and saves that game.
fn play_one_round(
  edit db: State,
  now: Moment,
  code: Str,
  edit saved: Race,
  take played: Game,
  clock_day: Int?,
) {
  proved require saved.stage is :running(_) or clock_day is none
  claim identical(db.races, old db.races) and identical(db.starts, old db.starts)
  claim identical(saved, Race { ..old saved, stage: saved.stage, results: saved.results })
  claim saved.round() == (old saved).results.size
  claim identical(saved.results[..saved.round()], (old saved).results[..])
  claim db.games.differs_only_at(old db.games, (code, saved.round()))
  claim rules.game_in(db, code, saved.round()) is some(later)
    and rounds_spec.is_played_on((old saved).players, old played, later)
  claim rounds_spec.has_results(db, code, old saved, saved)
  claim rounds_spec.has_stage(db, now, code, old saved, saved, clock_day)

  round = saved.results.size
  instinct.play_for_others(edit played, saved)
  if played.is_over() {
    saved = after_round(saved, played, now)
  } else if clock_day != played.today {
    saved.stage = :running(deadline: now + saved.pace.limit)
  }

  db.games.put((code, round), Private(code, played))
}

fn after_round(take saved: Race, played: Game, now: Moment) -> Race {
  finished = Stage.finished(at: now, places: played.places())
  if not saved.format.is_cup() { return Race { ..saved, stage: finished } }

  results = saved.results + [result_of(saved, played)]
  is_decided = cup.is_decided(results, saved.players.size, saved.format.race_count)
  next_break = Stage.in_break(deadline: now + saved.pace.limit, ready_seats: [])
  Race { ..saved, results, stage: if is_decided { finished } else { next_break } }
}

fn result_of(saved: Race, played: Game) -> Result {
  claim if played.has_ended() { rules.is_result_of(played, saved.players, result) }

  (places, steps) = (played.places(), played.positions())
  List.filled_by(saved.players.size, seat => Finish {
    place: places[seat],
    steps: steps[seat],
    had_left: saved.players[seat] is :left(_),
  })
}
