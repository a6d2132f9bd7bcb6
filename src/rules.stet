// The tests behind `State.rules`, which names each one. They compare the State before a change with
// the State after it. `user_id` is who made the change, and is "" for the clock.
import server/private_rows { Private }
import ./game { Game }
import ./race { Player, Race }
import ./state { State }

// ## Races

pub fn keeps_hosts(before: State, after: State, user_id: Str) -> Bool {
  after.races.all_changes(before.races, (_, was, now) => {
    now is none or now?.host_id == (was?.host_id else user_id)
  })
}

pub fn is_arranged_by_host(before: State, after: State, user_id: Str) -> Bool {
  after.races.all_changes(before.races, (_, was, now) => {
    earlier = was else return true
    earlier.host_id == user_id or (now?.course == earlier.course and now?.pace == earlier.pace)
  })
}

// The host can also add wild racers, and remove anyone.
pub fn seats_are_own_choice(before: State, after: State, user_id: Str) -> Bool {
  after.races.all_changes(before.races, (_, was, now) => {
    is_host = was is none or was?.host_id == user_id
    (old_players, new_players) = (was?.players else [], now?.players else [])
    are_additions_fair = new_players.all(player => {
      old_players.has(player) or player.user_id() == user_id or (is_host and player is :wild(_))
    })

    are_removals_fair = old_players.all(player => {
      new_players.has(player) or player.user_id() == user_id or is_host
    })

    are_additions_fair and are_removals_fair
  })
}

pub fn seats_nobody_twice(before: State, after: State) -> Bool {
  after.races.all_new_values(before.races, it => it.players, players => has_nobody_twice(players))
}

pub spec fn is_nobody_seated_twice(db: State) -> Bool {
  every code: Text {
    if db.races.row(code) is some(saved) { has_nobody_twice(saved.players) }
  }
}

pub fn has_nobody_twice(players: [Player]) -> Bool {
  every seat, player in players {
    every other in 0..seat { players[other].id() != player.id() }
  }
}

// These numbers are the ones in NOTES.md, and not the constants that the lobby goes by.
pub fn starts_with_rivals(before: State, after: State) -> Bool {
  after.races.all_changes(before.races, (_, was, now) => {
    later = now else return true
    was_started = was is some(earlier) and earlier.stage is not :gathering
    was_started or later.stage is :gathering or 2 <= later.players.size <= 6
  })
}

// All that can happen to a seat is that its own racer leaves, and then only while the race is on.
pub fn keeps_started_races(before: State, after: State, user_id: Str) -> Bool {
  after.races.all_changes(before.races, (_, was, now) => {
    earlier = was else return true
    if earlier.stage is :gathering { return true }
    later = now else return false
    if earlier.stage is :finished(_, _) { return later == earlier }
    later.stage is not :gathering
      and later.course == earlier.course
      and later.pace == earlier.pace
      and later.players.size == earlier.players.size
      and every seat, player in earlier.players {
        later.players[seat] == player
          or (player == :person(user_id) and later.players[seat] == :left(user_id))
      }
  })
}

// ## Games

pub fn is_started_by_host(before: State, after: State, user_id: Str) -> Bool {
  after.games.all_changes(before.games, (code, was, _) => {
    was is not none or after.races.get(code)?.host_id == user_id
  })
}

pub fn starts_on_its_course(before: State, after: State) -> Bool {
  after.games.all_changes(before.games, (code, was, now) => {
    if was is not none { return true }
    (some(played), some(saved)) = (opened(code, now), after.races.get(code)) else return false
    played.fits(saved.course) and played.racer_count() == saved.players.size
  })
}

// Each started race has a game, and says of it just what's so.
pub fn stages_match_games(before: State, after: State) -> Bool {
  after.races.all_changes(before.races, (code, _, now) => {
    saved = now else return true
    saved.stage is :gathering or matches_game(saved, opened(code, after.games.get(code)))
  })
    and after.games.all_changes(before.games, (code, _, now) => {
      saved = after.races.get(code) else return false
      matches_game(saved, opened(code, now))
    })
}

fn matches_game(saved: Race, stored: Game?) -> Bool {
  played = stored else return false
  match saved.stage {
    :gathering => false
    :running(_) => not played.is_over()
    :finished(_, places) => played.is_over() and places == played.places()
  }
}

pub fn games_only_go_on(before: State, after: State) -> Bool {
  after.games.all_changes(before.games, (code, was, now) => {
    earlier = opened(code, was) else return true
    opened(code, now)?.follows(earlier) else false
  })
}

pub fn is_own_choice(before: State, after: State, user_id: Str, time: Moment) -> Bool {
  after.games.all_changes(before.games, (code, was, now) => {
    (some(later), some(saved)) = (opened(code, now), before.races.get(code)) else return false
    earlier = opened(code, was)
    every seat, player in saved.players {
      has_chosen = later.days_committed(seat) != (earlier?.days_committed(seat) else 0)
      if has_chosen and player is :person(id) {
        id == user_id or saved.is_overdue(time)
      } else {
        true
      }
    }
  })
}

// Either row can change without the other, so this tests both tables.
pub fn keeps_clocks(before: State, after: State, time: Moment) -> Bool {
  after.races.all_changes(before.races, (code, _, _) => has_fair_clock(before, after, code, time))
    and after.games.all_changes(
      before.games,
      (code, _, _) => has_fair_clock(before, after, code, time),
    )
}

fn has_fair_clock(before: State, after: State, code: Str, time: Moment) -> Bool {
  saved = after.races.get(code) else return true
  :running(deadline) = saved.stage else return true
  day_before = opened(code, before.games.get(code))?.today
  if day_before is not none and day_before == opened(code, after.games.get(code))?.today {
    before.races.get(code)?.stage == saved.stage
  } else {
    deadline == time + saved.pace.limit
  }
}

fn opened(code: Str, stored: Private<Game>?) -> Game? {
  row = try stored
  row.read(private_rows.read_as(code))
}

// ## Remarks

pub fn is_own_remark(before: State, after: State, user_id: Str) -> Bool {
  after.remarks.all_changes(before.remarks, ((code, _), _, now) => {
    remark = now else return true
    remark.author_id == user_id and after.races.get(code)?.seat_of(user_id) is not none
  })
}
