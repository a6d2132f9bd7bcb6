// Who may see and do what. Queries and mutations get their rows from these functions, and don't
// test the user themselves.
import server/backend { User }
import ./race { Race }
import ./state { State }

// The races that the user is in, by code.
pub fn own_races(db: State, user: User) -> List<(Text, Race)> {
  db.races.all_with_key(it => it.racer, user.id).to_list()
}
