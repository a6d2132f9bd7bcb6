// A race as it's saved: who is in it, and how far along it is. Nothing here is a secret from its
// racers.
import ../share/courses { Course, Pace, max_racers }

// `left` is a person who has handed their tardigrade over to instinct, partway through a race.
pub type Player = person(id: Text) | left(id: Text) | wild(name: Text)

pub fn Player.user_id(self) -> Str? {
  match self {
    :person(id) | :left(id) => id
    :wild(_) => none
  }
}

// Tells a race's players apart.
pub fn Player.id(self) -> Str {
  match self {
    :person(id) | :left(id) | :wild(id) => id
  }
}

// `deadline` is when today's choices are due, and `places` has one for each seat.
pub type Stage = gathering | running(deadline: Moment) | finished(at: Moment, places: List<Int>)

// A racer's seat is their position in `players`.
pub data Race {
  host_id: Text,
  course: Course,
  pace: Pace,
  opened_at: Moment,
  players: List<Player>,
  stage: Stage = :gathering,
  rematch_of: Text? = none,  // an earlier race's code
} where players.size <= max_racers

pub fn Race.seat_of(self, user_id: Str) -> Int? {
  @players.find_where(player => player.user_id() == user_id)
}

pub fn Race.is_overdue(self, now: Moment) -> Bool {
  @stage is :running(deadline) and now >= deadline
}

pub fn Race.seats_without_people(self) -> List<Int> {
  List.filled_by(@players.size, seat => Int(seat)).filter(seat => @players[seat] is not :person(_))
}

// ## How a race may change
// `State.rules` asks these about every change, whichever mutation made it.

pub fn Race.has_nobody_twice(self) -> Bool {
  @players.all(player => @players.count(other => other.id() == player.id()) == 1)
}

// People join and leave by themselves. The host can also add wild racers, and remove anyone.
pub fn may_change_line_up(user_id: Str, host_id: Str, was: [Player], now: [Player]) -> Bool {
  is_host = user_id == host_id
  added = now.filter(player => not was.has(player))
  removed = was.filter(player => not now.has(player))
  added.all(player => player.user_id() == user_id or (is_host and player is :wild(_)))
    and removed.all(player => player.user_id() == user_id or is_host)
}

// Whether this race could have come from an earlier one that had started.
pub fn Race.follows(self, earlier: Race) -> Bool {
  @stage is not :gathering
    and (earlier.stage is :running(_) or @stage == earlier.stage)
    and @players.map(it => Text(it.id())) == earlier.players.map(it => Text(it.id()))
}

pub fn Race.lets_choose_for(self, player: Player, user_id: Str, now: Moment) -> Bool {
  if player is :person(id) { id == user_id or @is_overdue(now) } else { true }
}
