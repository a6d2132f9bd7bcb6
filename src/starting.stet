// Starting a race: dealing its games, and saving them. turns.start checks first that it may start.
import server/private_rows { Private }
import ./game { Game }
import ./race { Race }
import ./rounds
import ./rounds_spec
import ./rules
import ./season { Lot }
import ./state { State }

// The clock's job can't draw lots, so a cup's later rounds are dealt now too, and wait unseen.
pub fn deal_games(seasons: [List<Lot>], gathered: Race) -> List<Game> {
  claim rounds_spec.are_new_games(result, gathered)

  (course, racer_count) = (gathered.course, gathered.players.size)
  seasons[..gathered.format.race_count].map(lots => {
    Game(course.finish, season.deal(lots, course, racer_count), racer_count)
  })
}

// Saves a race's games, and plays the first until it has to wait for a person.
pub fn begin(edit db: State, user_id: Str, now: Moment, code: Str, gathered: Race, games: [Game]) {
  proved require db.races.row(code) is some(row) and identical(row, gathered)
  proved require gathered.stage is :gathering and db.games.row((code, 0)) is none
  proved require rounds_spec.are_new_games(games, gathered)

  // For `State.rules`: it adds only this race's games, and each of them keeps the rules.
  claim every key: (Text, Int) {
    round = key.1
    identical(db.games.row(key), (old db).games.row(key))
      or (key.0 == code
        and 0 <= round < games.size
        and (old db).games.row(key) is none
        and rules.starts_on_its_course(old db, db, code, round)
        and rules.has_only_own_choices(old db, db, code, round, user_id, now)
        and rules.leaves_others_to_instinct(old db, db, code, round)
        and rules.waits_only_for_people(db, code, round)
        and rules.is_played_in_turn(old db, db, code, round))
  }

  for round in 1..games.size {
    invariant every dealt in 1..round {
      (old db).games.row((code, dealt)) is none
        and rules.game_in(db, code, dealt) is some(it)
        and identical(it, games[dealt])
    }

    invariant every key: (Text, Int) {
      (key.0 == code and 1 <= key.1 < round)
        or identical(db.games.row(key), (old db).games.row(key))
    }

    db.games.insert((code, round), Private(code, games[round]))
  }

  rounds.save_game(edit db, user_id, now, code, gathered, games[0], none)
}
