// In a forecast, w is a day that's known to be wet, and a dot is one that's known to be dry.
pub fn known_days(forecast: Str) -> List<KnownDay> {
  forecast.bytes.map(mark => KnownDay {
    weather: match mark {
      'w' => some(:wet)
      '.' => some(:dry)
      else => none
    },
    glimpsed_by: none,
  })
}

fn percents(forecast: Str) -> List<Int> {
  List.filled_by(forecast.size, day => for_day(known_days(forecast), day).percent())
}

expect percents("???????") == [43, 43, 43, 43, 43, 43, 43]
expect percents("w.??.??") == [100, 0, 50, 50, 0, 50, 50]
expect percents("w...???") == [100, 0, 0, 0, 67, 67, 67]

// Counting settles the rest of a week, and says nothing about the next one.
expect percents("www?????????w?")[3..9] == [0, 0, 0, 0, 33, 33]
expect percents("....???")[4..] == [100, 100, 100]
