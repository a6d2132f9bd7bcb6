with Luck = FairLuck {}

test "every week has three wet days, and the same number of glimpses for each racer" {
  (course, day_count) = each((Course.pebble, 21), (Course.log, 28), (Course.old_wall, 42))
  (racer_count, glimpses) = each((2, 2), (3, 2), (4, 1), (5, 1), (6, 1))
  days = deal(draw_lots(), course, racer_count)
  expect days.size == day_count
  for week in days.chunks(7) {
    expect week.count(it => it.weather is :wet) == 3
    expect week.count(it => it.glimpsed_by is not none) == racer_count * glimpses
    for seat in 0..racer_count { expect week.count(it => it.glimpsed_by == seat) == glimpses }
  }
}

// Each count should be near 3 in 7 of the 1,400 weeks, which is 600, give or take 19.
test "rain is as likely on any day of the week, and on anyone's glimpse" {
  var wet_by_day = [0; 7], wet_by_seat = [0; 6]
  for _ in 0..350 {
    for number, day in deal(draw_lots(), :log, 6) {
      if day.weather is :dry { continue }
      wet_by_day[number % 7] += 1
      if day.glimpsed_by is some(seat) { wet_by_seat[seat] += 1 }
    }
  }

  expect wet_by_day.all(count => 500 < count < 700)
  expect wet_by_seat.all(count => 500 < count < 700)
}
