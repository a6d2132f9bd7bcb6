// Opening a race, and gathering its racers.
import calls { CallError }
import clock
import server/backend { After, Request, Tx, User }
import ../share/courses { Course, Format, Pace, max_racers }
import ../share/race_code
import ./access
import ./account
import ./race { Player, Race, wild_names }
import ./rules
import ./state { database, State }

const max_hosted = 10

fn new_code() -> Text {
  var code = ""
  for _ in 0..race_code.length {
    code.push(race_code.alphabet[clock.random_id(race_code.alphabet.size)])
  }

  code
}

// Opens a race that has only its host in it, and returns its code.
export mutation host(
  _user: User,
  course: Course,
  pace: Pace,
  format: Format = :one_race,
) -> After<Opening, Text> {
  After(Opening { code: new_code(), course, pace, format })
}

data Opening { code: Text, course: Course, pace: Pace, format: Format }

Opening is backend.Change {
  fn save(self, user: User, edit db: State, edit tx: Tx) -> Text {
    open(edit db, user, @code, Race {
      host_id: tx.user_id,
      course: @course,
      pace: @pace,
      format: @format,
      opened_at: tx.now,
      players: [:person(tx.user_id)],
    })

    @code
  }
}

fn open(edit db: State, user: User, code: Str, take opened: Race) {
  if access.own_races(db, user).count(((_, it)) => access.is_hosting(it, user)) >= max_hosted {
    fail calls.invalid("You're hosting {max_hosted} races already. Finish one, or call one off.")
  }

  if db.races.has(code) {
    fail calls.invalid("That race couldn't be opened. Try again.")
  }

  db.races.insert(code, opened)
}

pub type Offer = join(host_name: Text) | race_again

// What `rematch` would do just now. This isn't part of `races.look`, since a query that takes `db`
// can't see which accounts are disabled.
export query rematch_offer(user: User, request: Request, code: Text) -> Offer {
  accounts = database.members()
  database.read(request, db => {
    (_, offered) = access.offered_rematch(db, accounts, user, code) else return Offer.race_again
    Offer.join(account.name_of(db, offered.host_id))
  })
}

// Joins the rematch that the user is offered after a finished race, or else opens one. Returns its
// code.
export mutation rematch(_user: User, code: Text) -> After<Rematch, Text> {
  After(Rematch { old_code: code, new_code: new_code() })
}

data Rematch { old_code: Text, new_code: Text }

Rematch is backend.Change {
  fn save(self, user: User, edit db: State, edit tx: Tx) -> Text {
    earlier = access.race_to_see(db, user, @old_code)
    if earlier.stage is not :finished(_, _) {
      fail calls.invalid("That {earlier.format.noun} isn't over yet.")
    }

    if access.offered_rematch(db, tx.members, user, @old_code) is some((code, _)) {
      take_seat(edit db, user, code)
      return code
    }

    var next = Race {
      host_id: tx.user_id,
      course: earlier.course,
      pace: earlier.pace,
      format: earlier.format,
      opened_at: tx.now,
      players: [:person(tx.user_id)],
      rematch_of: @old_code,
      removed_ids: [],  // A removal doesn't carry over.
      results: [],
    }

    for player in earlier.players {
      if player is :wild(_) { add_player(edit next, player) }
    }

    open(edit db, user, @new_code, next)
    @new_code
  }
}

fn no_room() -> CallError {
  calls.invalid("That race is full. There's only room for {max_racers}.")
}

fn add_player(edit gathering: Race, take player: Player) {
  claim if rules.has_nobody_twice(old gathering.players) {
    rules.has_nobody_twice(gathering.players)
  }

  if gathering.players.size >= max_racers { fail no_room() }
  if gathering.players.any(it => it.id() == player.id()) {
    panic("a person is seated only once, and a wild racer's name is nobody's id")
  }

  gathering.players.push(player)
}

fn check_is_not_host(gathering: Race, id: Str) {
  if id == gathering.host_id {
    fail calls.invalid("A race needs its host. You can call it off instead.")
  }
}

// Joining a second time changes nothing.
fn take_seat(edit db: State, user: User, code: Str) {
  var gathering = access.race_to_join(db, user, code)
  if access.is_removed_from(gathering, user) {
    fail calls.forbidden("The host has removed you from this race.")
  }

  if access.involvement_in(gathering, user) is not :outsider { return }
  add_player(edit gathering, :person(user.id))
  db.races.put(code, gathering)
}

export mutation join(user: User, edit db: State, code: Text) { take_seat(edit db, user, code) }

export mutation leave(user: User, edit db: State, code: Text) {
  var gathering = access.race_to_join(db, user, code)
  check_is_not_host(gathering, user.id)
  gathering.players.retain(player => player.user_id() != user.id)
  db.races.put(code, gathering)
}

export mutation add_wild(user: User, edit db: State, code: Text) {
  var gathering = access.race_to_arrange(db, user, code)
  name = wild_names.first_where(it => not gathering.players.has(:wild(it))) else fail no_room()
  add_player(edit gathering, :wild(name))
  db.races.put(code, gathering)
}

// A person can't come back after this. If they've just left by themselves, it changes nothing.
export mutation remove(user: User, edit db: State, code: Text, racer_id: Text) {
  var gathering = access.race_to_arrange(db, user, code)
  check_is_not_host(gathering, racer_id)
  if gathering.players.has(:person(racer_id)) { gathering.removed_ids.push(racer_id) }
  gathering.players.retain(player => player.id() != racer_id)
  db.races.put(code, gathering)
}

export mutation call_off(user: User, edit db: State, code: Text) {
  _ = access.race_to_arrange(db, user, code)
  db.races.remove(code)
  for key in db.remarks.all().under(code).keys() { db.remarks.remove(key) }
}
