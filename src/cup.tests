import ../share/moves

// Each race is given by its racers' final steps.
fn results_of(races: [List<Int>]) -> List<Result> {
  races.map(steps => {
    places = moves.places(steps)
    List.filled_by(steps.size, seat => Finish { place: places[seat], steps: steps[seat] })
  })
}

// Each seat's place, points and steps.
fn lines(races: [List<Int>]) -> List<(Int, Int, Int)> {
  standings(results_of(races), races[0].size).map(it => (it.place, it.points, it.steps))
}

fn ends(races: [List<Int>], race_count: Int) -> Bool {
  is_decided(results_of(races), races[0].size, race_count)
}

test "a race gives 2 points for each rival behind, and 1 for each who is level" {
  expect lines([[16, 14, 9]]) == [(1, 4, 16), (2, 2, 14), (3, 0, 9)]
  expect lines([[9, 16, 16]]) == [(3, 0, 9), (1, 3, 16), (1, 3, 16)]
  expect lines([[0, 0, 0, 0, 0, 0]]).all(it => it == (1, 5, 0))
}

test "standings go by points and then steps, and those level on both share a place" {
  expect lines([[16, 14, 9], [9, 16, 16], [16, 1, 14]]) == [(1, 8, 41), (3, 5, 31), (2, 5, 39)]
  expect lines([[16, 9], [16, 16], [9, 16]]) == [(1, 3, 41), (1, 3, 41)]
  expect lines([[16, 9], [16, 16], [1, 16]]) == [(2, 3, 33), (1, 3, 41)]
  expect lines([[15, 14], [15, 14], [0, 16]]) == [(1, 4, 30), (2, 2, 44)]
  expect standings([], 2).all(it => it == Score { place: 1, race_points: [], points: 0, steps: 0 })
}

test "a cup ends after its last race, or once nobody can even draw level with its leader" {
  expect ends([[16, 14, 9], [16, 9, 14]], 3)
  expect not ends([[16, 14, 9], [16, 14, 9]], 3)
  expect not ends([[16, 9], [16, 9]], 5) and ends([[16, 9], [16, 9], [16, 9]], 5)
  expect not ends([[16, 16, 1], [16, 16, 1]], 3) and ends([[9, 9], [9, 9], [9, 9]], 3)
  expect not is_decided([], 2, 3)
}

// With so few steps, racers are often level.
type Steps = Int where 0 <= it <= 2

test "ending early never changes who wins" (races: [[Steps; 6]; 5]) {
  for racer_count in 2..=6 {
    for race_count in [3, 5] {
      played = races[..race_count].map(steps => steps[..racer_count].map(it => Int(it)))
      winners = lines(played).map(it => it.0 == 1)
      for count in 1..=race_count {
        if ends(played[..count], race_count) {
          expect lines(played[..count]).map(it => it.0 == 1) == winners
        }
      }
    }
  }
}
