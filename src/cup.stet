// Scoring a cup. Its standings aren't saved, but follow from the results of its finished races.
import ../share/stage { Finish, Result }

// One racer's line in the standings. `race_points` has one for each finished race.
pub data Score { place: Int, race_points: List<Int>, points: Int, steps: Int }

fn points_for(finishes: [Finish], seat: Int) -> Int {
  require 0 <= seat < finishes.size
  claim result == earned(finishes, seat)

  // No race costs a racer points, or gives more than beating every rival does.
  claim 0 <= result <= 2 * (finishes.size - 1)

  own = finishes[seat].place
  2 * finishes.count(it => it.place > own) + finishes.count(it => it.place == own) - 1
}

// Gives one for each seat.
pub fn standings(results: [Result], racer_count: Size) -> List<Score> {
  claim result.size == racer_count
  claim every seat, score in result {
    score.race_points == results.map(it => earned(it, seat))
      and score.points == total_earned(results, seat)
      and score.steps == results.sum(it => it.get(seat)?.steps else 0)
  }

  claim every score in result {
    score.place
      == 1 + result.count(other => {
        other.points > score.points or (other.points == score.points and other.steps > score.steps)
      })
  }

  totals = List.filled_by(racer_count, seat => {
    (results.sum(it => points_for(it, seat)), results.sum(it => it[seat].steps))
  })

  List.filled_by(racer_count, seat => Score {
    place: 1 + totals.count(other => other > totals[seat]),
    race_points: results.map(it => points_for(it, seat)),
    points: totals[seat].0,
    steps: totals[seat].1,
  })
}

// Whether a cup of `race_count` races ends with these results.
pub fn is_decided(results: [Result], racer_count: Size, race_count: Int) -> Bool {
  claim result == has_ended(results, racer_count, race_count)

  if results.size >= race_count { return true }
  within_reach = 2 * (racer_count - 1) * (race_count - results.size)
  scores = standings(results, racer_count)
  any leader, best in scores {
    every seat, score in scores { seat == leader or best.points - score.points > within_reach }
  }
}

// ## The rules, as README.md gives them

spec fn earned(finishes: [Finish], seat: Int) -> Int {
  own = finishes.get(seat) else return 0
  rivals = finishes[..seat] + finishes[seat + 1..]
  2 * rivals.count(it => own.place < it.place) + rivals.count(it => own.place == it.place)
}

spec fn total_earned(results: [Result], seat: Int) -> Int { results.sum(it => earned(it, seat)) }

pub spec fn has_ended(results: [Result], racer_count: Int, race_count: Int) -> Bool {
  races_left = race_count - results.size
  races_left <= 0 or any leader in 0..racer_count {
    every rival in 0..racer_count {
      lead = total_earned(results, leader) - total_earned(results, rival)
      rival == leader or lead > 2 * (racer_count - 1) * races_left
    }
  }
}
