// A race that has started is kept for good, so this limits how fast one account can fill the disk.
import calls
import server/store
import ../share/courses { Format }

const max_daily_starts = 200

// Counts each of these races as started now, or refuses them all.
pub fn count_starts(
  edit starts: store.Table<(Text, Text, Int), Moment>,
  host_id: Str,
  code: Str,
  format: Format,
  now: Moment,
) {
  claim if succeeds {
    starts.count_under(host_id) <= 200
      and every round in 0..format.race_count { starts.row((host_id, code, round)) == now }
  }

  // Nothing else is added, and only what's 24 hours old goes.
  claim every key: (Text, Text, Int) {
    if (old starts).row(key) is some(started_at) and now < started_at + 24h {
      starts.row(key) == started_at
    } else {
      is_new = key.0 == host_id and key.1 == code and 0 <= key.2 < format.race_count
      is_new or starts.row(key) is none or starts.row(key) == (old starts).row(key)
    }
  }

  for key in starts.all().under(host_id).keys() {
    if starts.get(key) is some(started_at) and now >= started_at + 24h { starts.remove(key) }
  }

  if starts.count_under(host_id) + format.race_count > max_daily_starts {
    if format.is_cup() {
      fail calls.invalid("That cup would take you over {max_daily_starts} races in 24 hours.")
    }

    fail calls.invalid("You've started {max_daily_starts} races in 24 hours. Try again later.")
  }

  for round in 0..format.race_count { starts.insert((host_id, code, round), now) }
}
