// The tests behind `State.rules`, which names each one. They compare the State before a change with
// the State after it. `user_id` is who made the change, and is "" for the clock.
import server/private_rows { Private }
import ./game { Game }
import ./race { Race }
import ./state { State }

// ## Races

pub fn keeps_hosts(before: State, after: State, user_id: Str) -> Bool {
  after.races.all_changes(before.races, (_, was, now) => {
    now is none or now?.host_id == (was?.host_id else user_id)
  })
}

// The host can also add wild racers, and remove anyone.
pub fn seats_are_own_choice(before: State, after: State, user_id: Str) -> Bool {
  after.races.all_changes(before.races, (_, was, now) => {
    is_host = was is none or was?.host_id == user_id
    (old_players, new_players) = (was?.players else [], now?.players else [])
    added = new_players.filter(player => not old_players.has(player))
    removed = old_players.filter(player => not new_players.has(player))
    added.all(player => player.user_id() == user_id or (is_host and player is :wild(_)))
      and removed.all(player => player.user_id() == user_id or is_host)
  })
}

pub fn seats_nobody_twice(before: State, after: State) -> Bool {
  after.races.all_new_values(before.races, it => ids_in(it), ids => Set.of(ids).size == ids.size)
}

pub fn keeps_started_races(before: State, after: State) -> Bool {
  after.races.all_changes(before.races, (_, was, now) => {
    earlier = was else return true
    if earlier.stage is :gathering { return true }
    later = now else return false
    later.stage is not :gathering
      and (earlier.stage is :running(_) or later.stage == earlier.stage)
      and ids_in(later) == ids_in(earlier)
  })
}

fn ids_in(saved: Race) -> List<Text> { saved.players.map(player => Text(player.id())) }

// ## Games

pub fn is_started_by_host(before: State, after: State, user_id: Str) -> Bool {
  after.games.all_changes(before.games, (code, was, _) => {
    was is not none or after.races.get(code)?.host_id == user_id
  })
}

pub fn games_only_go_on(before: State, after: State) -> Bool {
  after.games.all_changes(before.games, (code, was, now) => {
    earlier = opened(code, was) else return true
    opened(code, now)?.follows(earlier) else false
  })
}

pub fn is_own_choice(before: State, after: State, user_id: Str, time: Moment) -> Bool {
  after.games.all_changes(before.games, (code, was, now) => {
    (some(later), some(saved)) = (opened(code, now), before.races.get(code)) else return false
    earlier = opened(code, was)
    every seat, player in saved.players {
      has_chosen = later.days_committed(seat) != (earlier?.days_committed(seat) else 0)
      if has_chosen and player is :person(id) {
        id == user_id or saved.is_overdue(time)
      } else {
        true
      }
    }
  })
}

fn opened(code: Str, stored: Private<Game>?) -> Game? {
  row = try stored
  row.read(private_rows.read_as(code))
}

// ## Remarks

pub fn is_own_remark(before: State, after: State, user_id: Str) -> Bool {
  after.remarks.all_changes(before.remarks, ((code, _), _, now) => {
    remark = now else return true
    remark.author_id == user_id and after.races.get(code)?.seat_of(user_id) is not none
  })
}
