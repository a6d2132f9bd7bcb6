import ../share/courses { Course }
import ../share/odds { known_days }
import ./season { FairLuck, Luck }

fn first_choice(forecast: Str, finish: Int = 20) -> Choice {
  choice_for(Outlook {
    seat: 0,
    finish,
    today: 0,
    is_over: false,
    days: known_days(forecast),
    lanes: [outlook.Lane { deeds: [], is_committed: false }],
    plan: [],
  })
}

// With nothing to go on, the longest sleep pays best. Otherwise it wakes for rain that it has seen,
// and avoids a day that it knows is dry.
expect first_choice("???????") == :sleep(4)
expect first_choice("??w????") == :sleep(2)
expect first_choice("w??????") == :walk
expect first_choice("????.??") == :sleep(3)
expect first_choice("??w?w??") == :sleep(4)
expect first_choice("??w?w??", finish: 4) == :sleep(2)

test "instinct plays any race to its end, and most races reach the finish" with Luck = FairLuck {} {
  (course, racer_count) = (each(Course.pebble, :log, :old_wall), each(2, 4, 6))
  var finishes = 0
  for _ in 0..40 {
    var played =
      Game(course.finish, season.deal(season.draw_lots(), course, racer_count), racer_count)
    play(edit played, List.filled_by(racer_count, seat => Int(seat)))
    expect played.is_over()
    seen = played.outlook(0)
    if (any seat in 0..racer_count { seen.position(seat) >= course.finish }) { finishes += 1 }
  }

  expect finishes > 20
}
