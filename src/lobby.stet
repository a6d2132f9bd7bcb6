// Opening a race, and gathering its racers.
import calls
import clock
import server/backend { After, Tx, User }
import ../share/courses { Course, Pace }
import ../share/race_code
import ./access
import ./race { Race }
import ./state { State }

const max_hosted = 10

fn new_code() -> Text {
  var code = ""
  for _ in 0..race_code.length {
    code.push(race_code.alphabet[clock.random_id(race_code.alphabet.size)])
  }

  code
}

// Opens a race that has only its host in it, and returns its code.
export mutation host(_user: User, course: Course, pace: Pace) -> After<Opening, Text> {
  After(Opening { code: new_code(), course, pace })
}

data Opening { code: Text, course: Course, pace: Pace }

Opening is backend.Change {
  fn save(self, user: User, edit db: State, edit tx: Tx) -> Text {
    hosted = access.own_races(db, user)
      .count(((_, it)) => it.host_id == user.id and it.stage is not :finished)
    if hosted >= max_hosted {
      fail calls.invalid("You're hosting {max_hosted} races already. Finish one, or call one off.")
    }

    if db.races.has(@code) {
      fail calls.invalid("That race couldn't be opened. Try again.")
    }

    opened = Race {
      host_id: tx.user_id,
      course: @course,
      pace: @pace,
      opened_at: tx.now,
      players: [:person(tx.user_id)],
    }

    db.races.insert(@code, opened)
    @code
  }
}
