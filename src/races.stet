// A race as it's shown to one person.
import calls
import server/backend { Now, User }
import ../share/courses { Course, Format, Pace }
import ../share/outlook { Outlook }
import ../share/stage { Result, Stage }
import ./access
import ./account
import ./cup { Score }
import ./race { Player, Race }
import ./state { State }

pub type Kind = person | left | wild
pub data Racer { key id: Text, seat: Int, name: Text, kind: Kind, is_host: Bool, is_me: Bool }

pub data RaceView {
  code: Text,
  course: Course,
  pace: Pace,
  format: Format,
  stage: Stage,
  standing: access.Involvement,  // Replies have always called it this. It isn't about `standings`.
  is_removed: Bool,
  racers: List<Racer>,
  outlook: Outlook?,      // This is none until the race starts.
  round: Int,             // This is the latest, which the outlook is of.
  results: List<Result>,  // These three are empty for a single race.
  standings: List<Score>,
  standings_before: List<Score>,  // These leave out the latest round.
}

pub fn racers_of(db: State, user: User, saved: Race) -> List<Racer> {
  List.filled_by(saved.players.size, seat => {
    player = saved.players[seat]
    Racer {
      id: player.id(),
      seat,
      name: if player is :wild(name) { name } else { account.name_of(db, player.id()) },
      kind: kind_of(player),
      is_host: player.user_id() == saved.host_id,
      is_me: player.user_id() == user.id,
    }
  })
}

table kind_of(player: Player) -> Kind {
  :person(_) => :person
  :left(_)   => :left
  :wild(_)   => :wild
}

export query look(user: User, db: State, code: Text) -> RaceView {
  claim if succeeds and db.races.row(code) is some(row) and row.format is not :one_race {
    identical(result.standings, cup.standings(row.results, row.players.size))
      and identical(
        result.standings_before,
        cup.standings(row.results[..result.round], row.players.size),
      )
  }

  saved = access.race_to_see(db, user, code)
  RaceView {
    code,
    course: saved.course,
    pace: saved.pace,
    format: saved.format,
    stage: saved.stage,
    standing: access.involvement_in(saved, user),
    is_removed: access.is_removed_from(saved, user),
    racers: racers_of(db, user, saved),
    outlook: access.own_outlook(db, user, code, saved.round()),
    round: saved.round(),
    results: saved.results,
    standings: saved.standings(),
    standings_before: saved.standings_before(),
  }
}

// One of a cup's earlier races.
export query look_back(user: User, db: State, code: Text, round: Int) -> Outlook {
  access.own_outlook(db, user, code, round) else fail calls.not_found()
}

// For counting down to a deadline on a device whose own clock may be wrong.
export query time(_user: User, now: Now) -> Moment { now }
