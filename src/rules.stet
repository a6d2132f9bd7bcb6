// The tests behind `State.rules`, which names each one. They compare the State before a change with
// the State after it. `user_id` is who made the change, and is "" for the clock.
import server/private_rows
import ../share/name_key
import ../share/stage { Finish, Stage }
import ./cup
import ./game { Game }
import ./instinct
import ./race { Player, Race }
import ./roles { Role }
import ./state { State }

// ## Names

// A name that's left as it was isn't tested, so older accounts keep theirs. An admin who is added
// from the settings names themselves.
pub fn gives_distinct_names(before: State, after: State, user_id: Str, role: Int) -> Bool {
  after.names.all_changes(before.names, (id, was, now) => {
    name = now else return true
    if was is none and name == "Admin" and id == user_id and role == Role.admin.rank() {
      return true
    }

    key = name_key.of(name)
    not is_nobodys_key(key) and after.names.count_by(it => it.alike, key) == 1
  })
}

// These are written out, and don't come from the list that joining goes by.
fn is_nobodys_key(key: Str) -> Bool {
  key is "" | "you" | "admin" | "sphagnum" | "lichen" | "sorrel" | "bracken" | "liverwort"
}

// ## Races

pub fn keeps_hosts(before: State, after: State, user_id: Str) -> Bool {
  after.races.all_changes(before.races, (_, was, now) => {
    now is none or now?.host_id == (was?.host_id else user_id)
  })
}

pub fn is_arranged_by_host(before: State, after: State, user_id: Str) -> Bool {
  after.races.all_changes(before.races, (_, was, now) => {
    earlier = was else return true
    earlier.host_id == user_id
      or (now?.course == earlier.course
        and now?.pace == earlier.pace
        and now?.format == earlier.format)
  })
}

// The host can also add wild racers, and remove anyone.
pub fn seats_are_own_choice(before: State, after: State, user_id: Str) -> Bool {
  after.races.all_changes(before.races, (_, was, now) => {
    is_host = was is none or was?.host_id == user_id
    (old_players, new_players) = (was?.players else [], now?.players else [])
    are_additions_fair = new_players.all(player => {
      old_players.has(player) or player.user_id() == user_id or (is_host and player is :wild(_))
    })

    are_removals_fair = old_players.all(player => {
      new_players.has(player) or player.user_id() == user_id or is_host
    })

    are_additions_fair and are_removals_fair
  })
}

// A race lists just the people whose seat someone else took away, and never forgets one.
pub fn remembers_removals(before: State, after: State, user_id: Str) -> Bool {
  after.races.all_changes(before.races, (_, was, now) => {
    later = now else return true
    earlier = was else return later.removed_ids.is_empty()
    keeps_earlier_ones = earlier.removed_ids.all(id => later.removed_ids.has(id))
    lists_new_ones = earlier.players.all(player => {
      :person(id) = player else return true
      id == user_id or later.seat_of(id) is not none or later.removed_ids.has(id)
    })

    lists_no_others = later.removed_ids.all(id => {
      earlier.removed_ids.has(id) or (id != user_id and earlier.players.has(:person(id)))
    })

    keeps_earlier_ones and lists_new_ones and lists_no_others
  })
}

// A proof starts from any rows at all, so this skips one that was already wrong. None can be saved,
// since a start tests each row as a new one.
pub fn seats_nobody_removed(before: State, after: State) -> Bool {
  after.races.all_changes(before.races, (_, was, now) => {
    later = now else return true
    has_nobody_removed(later) or (was is some(earlier) and not has_nobody_removed(earlier))
  })
}

pub fn has_nobody_removed(saved: Race) -> Bool {
  saved.removed_ids.all(id => saved.seat_of(id) is none)
}

pub fn seats_nobody_twice(before: State, after: State) -> Bool {
  after.races.all_new_values(before.races, it => it.players, players => has_nobody_twice(players))
}

pub spec fn is_nobody_seated_twice(db: State) -> Bool {
  every code: Text {
    if db.races.row(code) is some(saved) { has_nobody_twice(saved.players) }
  }
}

pub fn has_nobody_twice(players: [Player]) -> Bool {
  every seat, player in players {
    every other in 0..seat { players[other].id() != player.id() }
  }
}

// These numbers are the ones in NOTES.md, and not the constants that the lobby goes by.
pub fn starts_with_rivals(before: State, after: State) -> Bool {
  after.races.all_changes(before.races, (_, was, now) => {
    later = now else return true
    was_started = was is some(earlier) and earlier.stage is not :gathering
    was_started or later.stage is :gathering or 2 <= later.players.size <= 6
  })
}

// All that can happen to a seat is that its own racer leaves, and then only while the race is on.
pub fn keeps_started_races(before: State, after: State, user_id: Str) -> Bool {
  after.races.all_changes(before.races, (_, was, now) => {
    earlier = was else return true
    if earlier.stage is :gathering { return true }
    later = now else return false
    if earlier.stage is :finished(_, _) { return later == earlier }
    later.stage is not :gathering and keeps_line_up(earlier, later, user_id)
  })
}

pub fn keeps_line_up(earlier: Race, later: Race, user_id: Str) -> Bool {
  later.course == earlier.course
    and later.pace == earlier.pace
    and later.format == earlier.format
    and later.players.size == earlier.players.size
    and every seat, player in earlier.players {
      later.players[seat] == player
        or (player == :person(user_id) and later.players[seat] == :left(user_id))
    }
}

// ## Games
// Most of these test one game or one race, so that rounds.stet can claim them too.

// Tests each game that has changed, by its code and round.
pub inline fn all_changed_games(before: State, after: State, rule: fn(Str, Int) -> Bool) -> Bool {
  after.games.all_changes(before.games, ((code, round), _, _) => rule(code, round))
}

// Tests each race whose row or whose game has changed, since either can without the other.
pub inline fn all_changed_races(before: State, after: State, rule: fn(Str) -> Bool) -> Bool {
  after.races.all_changes(before.races, (code, _, _) => rule(code))
    and after.games.all_changes(before.games, ((code, _), _, _) => rule(code))
}

pub fn game_in(db: State, code: Str, round: Int) -> Game? {
  stored = try db.games.get((code, round))
  stored.read(private_rows.read_as(code))
}

pub fn is_started_by_host(
  before: State,
  after: State,
  code: Str,
  round: Int,
  user_id: Str,
) -> Bool {
  before.games.has((code, round)) or after.races.get(code)?.host_id == user_id
}

pub fn is_start_counted(
  before: State,
  after: State,
  code: Str,
  round: Int,
  user_id: Str,
  time: Moment,
) -> Bool {
  before.games.has((code, round)) or after.starts.get((user_id, code, round)) == time
}

// Only a real start is counted, it stays for 24 hours, and a host never has more than 200.
pub fn limits_starts(before: State, after: State, time: Moment) -> Bool {
  after.starts.all_changes(before.starts, ((host_id, code, round), was, now) => {
    if was is some(started_at) and time < started_at + 24h { return false }
    is_new_game = after.games.has((code, round)) and not before.games.has((code, round))
    now is none or (is_new_game and after.starts.count_under(host_id) <= 200)
  })
}

pub fn starts_on_its_course(before: State, after: State, code: Str, round: Int) -> Bool {
  if before.games.has((code, round)) { return true }
  (some(played), some(saved)) =
    (game_in(after, code, round), after.races.get(code)) else return false
  played.fits(saved.course) and played.racer_count() == saved.players.size
}

pub fn only_goes_on(before: State, after: State, code: Str, round: Int) -> Bool {
  earlier = game_in(before, code, round) else return true
  game_in(after, code, round)?.follows(earlier) else false
}

pub fn has_only_own_choices(
  before: State,
  after: State,
  code: Str,
  round: Int,
  user_id: Str,
  time: Moment,
) -> Bool {
  (some(later), some(saved)) = (game_in(after, code, round), after.races.get(code)) else return true
  earlier = game_in(before, code, round) else return has_no_choices_but(user_id, saved, later)
  is_overdue = before.races.get(code) is some(was)
    and was.round() == round
    and was.stage is :running(deadline)
    and time >= deadline
  are_own_choices(saved.players, earlier, later, user_id, is_overdue)
}

fn has_no_choices_but(user_id: Str, saved: Race, played: Game) -> Bool {
  every seat, player in saved.players {
    player is not :person(_) or player == :person(user_id) or played.diary(seat).is_empty()
  }
}

// Once a person's time has run out, they can be given instinct's choice for that one day.
pub fn are_own_choices(
  players: [Player],
  earlier: Game,
  later: Game,
  user_id: Str,
  is_overdue: Bool,
) -> Bool {
  every seat, player in players {
    player is not :person(_)
      or player == :person(user_id)
      or later.diary(seat) == earlier.diary(seat)
      or (is_overdue and has_one_choice_by_instinct(earlier, later, seat))
  }
}

pub fn has_one_choice_by_instinct(earlier: Game, later: Game, seat: Int) -> Bool {
  earlier.diary(seat).size == earlier.today
    and later.diary(seat)
      == earlier.diary(seat) + instinct.choice_on(earlier, seat, earlier.today).deeds()
}

pub fn leaves_others_to_instinct(before: State, after: State, code: Str, round: Int) -> Bool {
  (some(later), some(saved)) = (game_in(after, code, round), after.races.get(code)) else return true
  earlier = game_in(before, code, round)
  every seat, player in saved.players {
    first_new_day = if earlier is some(it) { it.diary(seat).size } else { 0 }
    player is :person(_) or instinct.has_played_since(later, seat, first_new_day)
  }
}

pub fn waits_only_for_people(db: State, code: Str, round: Int) -> Bool {
  (some(played), some(saved)) = (game_in(db, code, round), db.races.get(code)) else return true
  if round > saved.round() { return true }
  every seat, player in saved.players { player is :person(_) or not played.is_waiting_for(seat) }
}

pub fn has_fair_clock(before: State, after: State, code: Str, time: Moment) -> Bool {
  saved = after.races.get(code) else return true
  :running(deadline) = saved.stage else return true
  day_before = game_in(before, code, saved.round())?.today
  is_same_round = before.races.get(code)?.round() == saved.round()
  if is_same_round
      and day_before is not none
      and day_before == game_in(after, code, saved.round())?.today {
    before.races.get(code)?.stage == saved.stage
  } else {
    deadline == time + saved.pace.limit
  }
}

// A race that has started has a game, and says of it just what's so. No other race has one.
pub fn has_true_stage(before: State, after: State, code: Str) -> Bool {
  if after.races.get(code) is some(saved) and saved.stage is not :gathering {
    // A break says only that its game is over, which was tested as the break began.
    key: (Text, Int) = (code, saved.round())
    was_in_break = before.races.get(code) is some(was)
      and was.stage is :in_break(_, _)
      and was.round() == saved.round()
    if was_in_break and saved.stage is :in_break(_, _) {
      return after.games.get(key) == before.games.get(key)
    }

    return game_in(after, code, saved.round()) is some(played) and matches_game(saved.stage, played)
  }

  after.games.get((code, 0)) == before.games.get((code, 0))
}

pub fn matches_game(stage: Stage, played: Game) -> Bool {
  match stage {
    :gathering => false
    :running(_) => not played.is_over()
    :in_break(_, _) => played.is_over()
    :finished(_, places) => played.is_over() and places == played.places()
  }
}

// ## Cups
// If everyone has left, one change plays several rounds, so these allow for that.

fn finished_count(db: State, code: Str) -> Size { db.races.get(code)?.results.size else 0 }

// A game is dealt unplayed, and stays so until each round before it has its result.
pub fn is_played_in_turn(before: State, after: State, code: Str, round: Int) -> Bool {
  (some(played), some(saved)) =
    (game_in(after, code, round), after.races.get(code)) else return false
  if saved.stage is :gathering { return false }
  if round <= saved.round() { return round >= finished_count(before, code) }
  not before.games.has((code, round))
    and round < saved.format.race_count
    and every seat in 0..played.racer_count() { played.diary(seat).is_empty() }
}

// A round gets its result from its game once that's over, and then keeps it.
pub fn keeps_true_results(before: State, after: State, code: Str) -> Bool {
  saved = after.races.get(code) else return true
  earlier = before.races.get(code)?.results else []
  earlier.size <= saved.results.size and every round, finishes in saved.results {
    if round < earlier.size {
      finishes == earlier[round]
    } else {
      game_in(after, code, round) is some(played) and is_result_of(played, saved.players, finishes)
    }
  }
}

pub fn is_result_of(played: Game, players: [Player], finishes: [Finish]) -> Bool {
  played.is_over() and finishes.size == players.size and every seat, finish in finishes {
    played.places().get(seat) == finish.place
      and played.positions().get(seat) == finish.steps
      and finish.had_left == (players[seat] is :left(_))
  }
}

// A round stops running only by getting its result, and the first that decides the cup ends it.
pub fn ends_when_decided(before: State, after: State, code: Str) -> Bool {
  saved = after.races.get(code) else return true
  if not saved.format.is_cup() { return true }
  (old_count, new_count) = (finished_count(before, code), saved.results.size)
  if new_count == old_count {
    return match saved.stage {
      :gathering | :running(_) => true
      :in_break(_, _) => before.races.get(code)?.stage is some(:in_break(_, _))
      :finished(_, _) => before.races.get(code)?.stage is some(:finished(_, _))
    }
  }

  every round in old_count..new_count { is_last_just_if_decisive(saved, round) }
}

pub fn is_last_just_if_decisive(saved: Race, round: Int) -> Bool {
  is_last = round + 1 == saved.results.size and saved.stage is :finished(_, _)
  is_last == cup.is_decided(saved.results[..round + 1], saved.players.size, saved.format.race_count)
}

// The user's own change can be their Ready. Nobody is ready for a break that hasn't begun.
pub fn waits_out_breaks(
  before: State,
  after: State,
  code: Str,
  user_id: Str,
  time: Moment,
) -> Bool {
  saved = after.races.get(code) else return true
  next_round = finished_count(before, code)
  if saved.round() > next_round { return saved.players.all(it => it is not :person(_)) }
  some(:in_break(deadline, ready_seats)) = before.races.get(code)?.stage else return true
  saved.round() < next_round or time >= deadline or every seat, player in saved.players {
    player is not :person(_) or player == :person(user_id) or ready_seats.has(seat)
  }
}

// A break begins with a full clock and nobody ready. After that, people only add themselves.
pub fn has_fair_break(before: State, after: State, code: Str, user_id: Str, time: Moment) -> Bool {
  saved = after.races.get(code) else return true
  :in_break(deadline, ready_seats) = saved.stage else return true
  if before.races.get(code) is some(earlier) and earlier.results.size == saved.results.size {
    is_same_break(earlier.stage, saved, user_id)
  } else {
    deadline == time + saved.pace.limit and ready_seats.is_empty()
  }
}

pub fn is_same_break(earlier: Stage, saved: Race, user_id: Str) -> Bool {
  :in_break(old_deadline, were_ready) = earlier else return false
  :in_break(deadline, ready_seats) = saved.stage else return false
  deadline == old_deadline
    and were_ready.all(seat => ready_seats.has(seat))
    and ready_seats.all(seat => were_ready.has(seat) or saved.players.get(seat) == :person(user_id))
}

// A round that has just begun is tested here, in case its game wasn't touched.
pub fn cup_waits_only_for_people(before: State, after: State, code: Str) -> Bool {
  saved = after.races.get(code) else return true
  if saved.stage is :in_break(_, ready_seats) {
    return any seat, player in saved.players { player is :person(_) and not ready_seats.has(seat) }
  }

  saved.round() == (before.races.get(code)?.round() else 0)
    or waits_only_for_people(after, code, saved.round())
}

// ## Remarks

pub fn is_own_remark(before: State, after: State, user_id: Str) -> Bool {
  after.remarks.all_changes(before.remarks, ((code, _), _, now) => {
    remark = now else return true
    remark.author_id == user_id and after.races.get(code)?.seat_of(user_id) is not none
  })
}

// A remark goes only with its race, or to make room for the one that's 100 after it. No number is
// skipped, so there have been 100 since.
pub fn keeps_remarks(before: State, after: State) -> Bool {
  after.remarks.all_changes(before.remarks, ((code, number), was, now) => {
    if was is none { return number == 0 or before.remarks.has((code, number - 1)) }
    now is none and (not after.races.has(code) or after.remarks.has((code, number + 100)))
  })
}
