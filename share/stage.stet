// How far along a race or a cup is, and how its finished rounds came out. Stage and Finish are
// saved, and are sent to the page too.

pub type Stage =
  | gathering
  | running(deadline: Moment)                           // when today's choices are due
  | finished(at: Moment, places: List<Int>)             // each seat's place in the last round
  | in_break(deadline: Moment, ready_seats: List<Int>)  // between two of a cup's rounds

// `is_racing` is false for a wild racer, and for someone who has left. A break waits for neither.
pub fn Stage.is_break_waiting_for(self, seat: Int, is_racing: Bool) -> Bool {
  self is :in_break(_, ready_seats) and is_racing and not ready_seats.has(seat)
}

// How one racer ended a cup's round. `had_left` says that they had handed over to instinct by then.
pub data Finish { place: Int, steps: Int, had_left: Bool = false }

// A cup's finished round, which has one for each seat.
pub type Result = List<Finish>

// The part of a Finish that a single race has too.
pub data Placing { place: Int, had_left: Bool }

// Each finished round's placings, by seat. A cup saves them in its results, and a single race saves
// just its places, in its stage. Nobody can leave that once it's over, so `has_left` has the rest.
pub fn placings(stage: Stage, results: [Result], has_left: fn(Int) -> Bool) -> List<List<Placing>> {
  if results.is_empty() and stage is :finished(_, places) {
    only = List.filled_by(places.size, it => Placing { place: places[it], had_left: has_left(it) })
    return [only]
  }

  results.map(finishes => finishes.map(it => Placing { place: it.place, had_left: it.had_left }))
}
