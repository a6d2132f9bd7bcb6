// A race as it's saved: who is in it, and how far along it is. Nothing here is a secret from its
// racers.
//
// A cup is saved as one Race too, so its races share a code, racers and chatter. The code calls
// each of them a round, counting from 0, and a single race has just round 0.
import ../share/courses { Course, Format, Pace, max_racers }
import ../share/stage { Placing, Result, Stage }
import ./cup { Score }

// `left` is a person who has handed their tardigrade over to instinct, partway through a race.
pub type Player = person(id: Text) | left(id: Text) | wild(name: Text)

pub const wild_names: List<Text> = ["Sphagnum", "Lichen", "Sorrel", "Bracken", "Liverwort"]

pub fn Player.user_id(self) -> Str? {
  match self {
    :person(id) | :left(id) => id
    :wild(_) => none
  }
}

// Tells a race's players apart.
pub fn Player.id(self) -> Str {
  match self {
    :person(id) | :left(id) | :wild(id) => id
  }
}

// A racer's seat is their position in `players`.
pub data Race {
  host_id: Text,
  course: Course,
  pace: Pace,
  opened_at: Moment,
  players: List<Player>,
  stage: Stage = :gathering,
  rematch_of: Text? = none,      // an earlier race's code
  removed_ids: List<Text> = [],  // the people whom the host has removed
  format: Format = :one_race,
  results: List<Result> = [],  // a cup's finished rounds
}
  where players.size <= max_racers
    and (results.is_empty() or (format.is_cup() and stage is not :gathering))
    and (stage is not :in_break(_, _) or not results.is_empty())

// The round that's running, or else the last that was played.
pub fn Race.round(self) -> Size {
  if @stage is :running(_) or @results.is_empty() { @results.size } else { @results.size - 1 }
}

// A cup's standings, by seat. A single race has none.
pub fn Race.standings(self) -> List<Score> {
  if @format.is_cup() { cup.standings(@results, @players.size) } else { [] }
}

// The standings as the latest round began.
pub fn Race.standings_before(self) -> List<Score> {
  if @format.is_cup() { cup.standings(@results[..@round()], @players.size) } else { [] }
}

// Each finished round's placings, by seat, whether this is a cup or a single race.
pub fn Race.placings(self) -> List<List<Placing>> {
  stage.placings(@stage, @results, seat => @players[seat] is :left(_))
}

// Where a racer came in the whole of a race or cup that's over.
pub fn Race.final_place(self, seat: Int) -> Int {
  if @format.is_cup() { @standings()[seat].place } else { @placings()[0][seat].place }
}

pub fn Race.seat_of(self, user_id: Str) -> Int? {
  // Access and the rules both call this, so only this claim would notice a mistake in it.
  claim if result is some(seat) {
    0 <= seat < @players.size
      and (@players[seat] == :person(user_id) or @players[seat] == :left(user_id))
  } else {
    not @players.has(:person(user_id)) and not @players.has(:left(user_id))
  }

  @players.find_where(player => player.user_id() == user_id)
}

pub fn Race.is_overdue(self, now: Moment) -> Bool {
  @stage is :running(deadline) | :in_break(deadline, _) and now >= deadline
}

pub fn Race.is_break_waiting_for(self, seat: Int) -> Bool {
  @stage.is_break_waiting_for(seat, @players[seat] is :person(_))
}

pub fn Race.is_everyone_ready(self) -> Bool {
  @stage is :in_break(_, _) and every seat in 0..@players.size { not @is_break_waiting_for(seat) }
}

pub fn Race.seats_without_people(self) -> List<Int> {
  List.filled_by(@players.size, seat => Int(seat)).filter(seat => @players[seat] is not :person(_))
}
