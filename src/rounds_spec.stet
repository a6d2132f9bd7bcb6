// What playing a race's rounds does to it. rounds.stet claims these, and `State.rules` is proved
// from them. `was` is the race beforehand, and `saved` is the race afterwards.
import ./cup
import ./game { Game }
import ./instinct
import ./race { Player, Race }
import ./rules
import ./state { State }

// ## What may be played on

pub spec fn are_new_games(games: [Game], gathered: Race) -> Bool {
  games.size == gathered.format.race_count and every dealt in games {
    dealt.fits(gathered.course)
      and dealt.racer_count() == gathered.players.size
      and every seat: Int { dealt.diary(seat).size == 0 }
  }
}

// Either this is a new game, or it's the saved one with only such choices as people are allowed.
pub spec fn is_fair_play(
  db: State,
  user_id: Str,
  now: Moment,
  code: Str,
  saved: Race,
  played: Game,
  clock_day: Int?,
) -> Bool {
  row = db.races.row(code) else return false
  if not identical(row.results, saved.results) { return false }
  if row.stage != saved.stage { return false }
  if db.games.row((code, saved.round())) is none {
    return saved.stage is :gathering
      and clock_day is none
      and every seat: Int { played.diary(seat).size == 0 }
  }

  earlier = rules.game_in(db, code, saved.round()) else return false
  :running(deadline) = saved.stage else return false
  clock_day == earlier.today
    and played.follows(earlier)
    and rules.are_own_choices(saved.players, earlier, played, user_id, now >= deadline)
    and every seat, player in saved.players {
      player is :person(_) or played.diary(seat) == earlier.diary(seat)
    }
}

// It's the saved break, in which only the user can have become ready.
pub spec fn is_fair_break(db: State, user_id: Str, code: Str, saved: Race) -> Bool {
  row = db.races.row(code) else return false
  identical(row.results, saved.results) and rules.is_same_break(row.stage, saved, user_id)
}

// ## What comes of it

// Only this race has changed, only by going on from `was`, and each rule about it is kept.
pub spec fn keeps_the_rules(
  before: State,
  after: State,
  user_id: Str,
  now: Moment,
  code: Str,
  was: Race,
) -> Bool {
  saved = after.races.row(code) else return false
  after.races.differs_only_at(before.races, code)
    and identical(after.starts, before.starts)
    and saved.stage is not :gathering
    and identical(saved, Race { ..was, stage: saved.stage, results: saved.results })
    and every key: (Text, Int) {
      round = key.1
      identical(after.games.row(key), before.games.row(key))
        or (key.0 == code
          and (round == was.round() or before.games.row(key) is not none)
          and rules.only_goes_on(before, after, code, round)
          and rules.has_only_own_choices(before, after, code, round, user_id, now)
          and rules.leaves_others_to_instinct(before, after, code, round)
          and rules.waits_only_for_people(after, code, round)
          and rules.is_played_in_turn(before, after, code, round))
    }
    and (if before.races.row(code) is some(row) and rules.keeps_line_up(row, was, user_id) {
      rules.keeps_line_up(row, saved, user_id)
    })
    and rules.has_fair_clock(before, after, code, now)
    and rules.has_true_stage(before, after, code)
    and rules.keeps_true_results(before, after, code)
    and (if rules.ends_when_decided(before, after, code) returns holds { holds })
    and rules.waits_out_breaks(before, after, code, user_id, now)
    and rules.has_fair_break(before, after, code, user_id, now)
    and rules.cup_waits_only_for_people(before, after, code)
}

// Instinct has chosen for everyone but the people, for as long as it could.
pub spec fn is_played_on(players: [Player], earlier: Game, later: Game) -> Bool {
  later.follows(earlier) and every seat, player in players {
    if player is :person(_) {
      later.diary(seat) == earlier.diary(seat)
    } else {
      instinct.has_played_since(later, seat, earlier.diary(seat).size)
        and later.refusal_for(seat, :walk) is not none
    }
  }
}

// The first round without a result went on from `played`, and any after it from their saved games.
pub spec fn has_games(
  before: State,
  after: State,
  code: Str,
  was: Race,
  saved: Race,
  played: Game,
) -> Bool {
  (first, last) = (was.results.size, saved.round())
  first <= last
    and (first == last or was.players.all(it => it is not :person(_)))
    and rules.game_in(after, code, first) is some(opener)
    and is_played_on(was.players, played, opener)
    and every round in first + 1..=last {
      rules.game_in(before, code, round) is some(earlier)
        and rules.game_in(after, code, round) is some(later)
        and is_played_on(was.players, earlier, later)
    }
    and every key: (Text, Int) {
      (key.0 == code and first <= key.1 <= last)
        or identical(after.games.row(key), before.games.row(key))
    }
}

// Each of a cup's rounds that ended has added its result, and only the last can have decided it.
pub spec fn has_results(db: State, code: Str, was: Race, saved: Race) -> Bool {
  was.results.size <= saved.results.size and every round, finishes in saved.results {
    if round < was.results.size {
      finishes == was.results[round]
    } else {
      rules.game_in(db, code, round) is some(played)
        and rules.is_result_of(played, was.players, finishes)
        and cup.has_ended(saved.results[..round + 1], was.players.size, was.format.race_count)
          == (round + 1 == saved.results.size and saved.stage is :finished(_, _))
    }
  }
}

// The stage is that of the last game played, with a new clock unless it's still on `clock_day`.
pub spec fn has_stage(
  db: State,
  now: Moment,
  code: Str,
  was: Race,
  saved: Race,
  clock_day: Int?,
) -> Bool {
  played = rules.game_in(db, code, saved.round()) else return false
  has_new_result = saved.results.size > was.results.size
  rules.matches_game(saved.stage, played) and match saved.stage {
    :gathering => false
    :running(_) if not has_new_result and clock_day == played.today => saved.stage == was.stage
    :running(deadline) => deadline == now + was.pace.limit
    :in_break(deadline, ready_seats) =>
      has_new_result and deadline == now + was.pace.limit and ready_seats.is_empty()
    :finished(_, _) => has_new_result or not was.format.is_cup()
  }
}
