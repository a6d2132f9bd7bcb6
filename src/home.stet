// What someone sees first: the races that they're in.
import server/backend { User }
import ../share/courses { Course }
import ./access
import ./state { State }

pub data Summary { key code: Text, course: Course, opened_at: Moment }

// Gives the newest first.
export query races(user: User, db: State) -> List<Summary> {
  access.own_races(db, user)
    .map(((code, it)) => Summary { code, course: it.course, opened_at: it.opened_at })
    .sorted_by(it => -it.opened_at.ms())
}
