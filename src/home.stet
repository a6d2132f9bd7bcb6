// What someone sees first: the races that they're in, and how they've done.
import fields
import server/backend { User }
import ../share/courses { Course, Format }
import ./access
import ./account
import ./race { Race }
import ./races { Racer }
import ./state { State }

pub type Progress =
  | your_move(day: Int, deadline: Moment)
  | your_break(deadline: Moment)  // A cup is waiting for the user to be ready.
  | gathering
  | waiting(day: Int)
  | waiting_in_break
  | finished(at: Moment, place: Int)

pub data Summary {
  key code: Text,
  course: Course,
  format: Format,
  round: Int,
  racers: List<Racer>,
  progress: Progress,
}

const finished_shown = 8

// Gives all of the user's unfinished races, with the most urgent first, and then their latest
// results.
export query list(user: User, db: State) -> List<Summary> {
  all = access.own_races(db, user)
    .sorted_by(((_, it)) => -it.opened_at.ms())
    .map(((code, it)) => Summary {
      code,
      course: it.course,
      format: it.format,
      round: it.round(),
      racers: races.racers_of(db, user, it),
      progress: progress_of(db, user, code, it),
    })

  var sorted = all.sorted_by(it => urgency(it.progress))
  sorted.truncate(all.count(it => it.progress is not :finished(_, _)) + finished_shown)
  sorted
}

table urgency(progress: Progress) -> (Int, Int) {
  :your_move(_, deadline) => (0, deadline.ms())
  :your_break(deadline)   => (0, deadline.ms())
  :gathering              => (1, 0)
  :waiting(_)             => (2, 0)
  :waiting_in_break       => (2, 0)
  :finished(at, _)        => (3, -at.ms())
}

fn progress_of(db: State, user: User, code: Str, saved: Race) -> Progress {
  match saved.stage {
    :gathering => :gathering
    :running(deadline) => {
      seen = access.own_outlook(db, user, code, saved.round())
        else panic("a race that's running has a game")
      if seen.is_my_turn() { :your_move(seen.today, deadline) } else { :waiting(seen.today) }
    }
    :in_break(deadline, _) => {
      if saved.is_break_waiting_for(own_seat(saved, user)) {
        :your_break(deadline)
      } else {
        :waiting_in_break
      }
    }
    :finished(at, _) => :finished(at, saved.final_place(own_seat(saved, user)))
  }
}

fn own_seat(saved: Race, user: User) -> Int {
  saved.seat_of(user.id) else panic("the user is in each of their own races")
}

// `ahead` and `behind` count the races that the user finished ahead of this rival, or behind them.
pub data Rival { key id: Text, name: Text, races: Int = 0, ahead: Int = 0, behind: Int = 0 }

pub Rival is fields.Fields

pub data Record {
  races: Int = 0,
  wins: Int = 0,
  cups: Int = 0,
  cups_won: Int = 0,
  rivals: List<Rival> = [],
}

// Counts the user's finished races, even in a cup that's still on. The most frequent rival comes
// first, and wild ones are left out.
export query record(user: User, db: State) -> Record {
  var total = Record {}, rivals = Map<Text, Rival>()
  for (_, saved) in access.own_races(db, user) {
    own = own_seat(saved, user)
    for placings in saved.placings() {
      mine = placings[own]
      total.races += 1
      if mine.place == 1 and not mine.had_left { total.wins += 1 }
      for seat, player in saved.players {
        id = player.user_id() else continue
        if seat == own { continue }
        edit rival = rivals.get_or_insert(id, Rival { id, name: account.name_of(db, id) })
        rival.races += 1
        if mine.place < placings[seat].place { rival.ahead += 1 }
        if mine.place > placings[seat].place { rival.behind += 1 }
      }
    }

    if saved.format.is_cup() and saved.stage is :finished(_, _) {
      total.cups += 1
      if saved.final_place(own) == 1 and saved.players[own] is :person(_) { total.cups_won += 1 }
    }
  }

  total.rivals = rivals.values().sorted_by(it => (-it.races, it.name[..]))
  total
}
