// Who may see and do what. Queries and mutations get their rows from these functions, and don't
// test the user themselves.
import calls
import server/backend { User }
import server/members { Members }
import server/private_rows
import ../share/courses { max_racers }
import ../share/outlook { Outlook }
import ./game { Game }
import ./race { Race }
import ./state { Remark, State }

// What someone has to do with a race.
pub type Involvement = host | racer | outsider

pub fn involvement_in(saved: Race, user: User) -> Involvement {
  if saved.seat_of(user.id) is none { return :outsider }
  if saved.host_id == user.id { :host } else { :racer }
}

// Such a person is an outsider who can't join.
pub fn is_removed_from(saved: Race, user: User) -> Bool { saved.removed_ids.has(user.id) }

// A host has nothing more to do with a race once it's over, or once they've left it.
pub fn is_hosting(saved: Race, user: User) -> Bool {
  saved.host_id == user.id
    and saved.stage is not :finished(_, _)
    and saved.players.has(:person(user.id))
}

// The races that the user is in, by code.
pub fn own_races(db: State, user: User) -> List<(Text, Race)> {
  db.races.all_with_key(it => it.racer, user.id).to_list()
}

// A race's code lets anyone see it until it starts. After that, an outsider can't tell it exists.
pub fn race_to_see(db: State, user: User, code: Str) -> Race {
  claim if succeeds {
    result.stage is :gathering or result.seat_of(user.id) is not none
  }

  claim succeeds
    == (db.races.row(code) is some(row)
      and (row.stage is :gathering or row.seat_of(user.id) is not none))

  if db.races.get(code) is some(saved) {
    if saved.stage is :gathering or involvement_in(saved, user) is not :outsider { return saved }
  }

  fail calls.not_found("That race has started without you, was called off, or never existed.")
}

// Returns a race whose line-up can still change.
pub fn race_to_join(db: State, user: User, code: Str) -> Race {
  saved = race_to_see(db, user, code)
  if saved.stage is not :gathering { fail calls.invalid("That race has already started.") }
  saved
}

pub fn race_to_arrange(db: State, user: User, code: Str) -> Race {
  claim if succeeds { result.host_id == user.id and result.stage is :gathering }
  claim if succeeds { db.races.row(code) is some(row) and identical(row, result) }

  saved = race_to_join(db, user, code)
  if involvement_in(saved, user) is not :host { fail calls.forbidden("Only the host can do that.") }
  saved
}

// The rematch that the user is offered after one of their races, and its code. One that they're in
// comes first, and then the earliest.
pub fn offered_rematch(db: State, accounts: Members, user: User, code: Str) -> (Text, Race)? {
  _ = try db.races.get(code)?.seat_of(user.id)
  db.races
    .all_with_key(it => it.open_rematch, code)
    .to_list()
    .filter(((_, it)) => could_play_in(it, accounts, user))
    .min_by(((_, it)) => (involvement_in(it, user) is :outsider, it.opened_at.ms()))
}

// Only its host can start a race, so one whose host is disabled would never begin.
fn could_play_in(gathering: Race, accounts: Members, user: User) -> Bool {
  if accounts.get(gathering.host_id)?.disabled != false { return false }
  involvement_in(gathering, user) is not :outsider
    or (gathering.players.size < max_racers and not is_removed_from(gathering, user))
}

// ## Games

// A game that someone is in, with its race and their seat.
pub data OwnGame { race: Race, seat: Int, game: Game }

// Returns none unless this round of the race has started, with this user in it.
pub fn own_game(db: State, user: User, code: Str, round: Int) -> OwnGame? {
  claim if result is some(own) {
    db.races.row(code) is some(row) and row.players[own.seat].user_id() == user.id
  }

  saved = try db.races.get(code)
  seat = try saved.seat_of(user.id)
  if round > saved.round() { return none }
  stored = try db.games.get((code, round))
  OwnGame { race: saved, seat, game: try stored.read(private_rows.read_as(code)) }
}

// What the user knows of a race that they're in.
pub fn own_outlook(db: State, user: User, code: Str, round: Int) -> Outlook? {
  own = try own_game(db, user, code, round)
  own.game.outlook(own.seat)
}

// Returns the user's game in the latest round, if they still have a tardigrade to play there.
pub fn game_to_play(db: State, user: User, code: Str) -> OwnGame {
  claim if succeeds {
    db.races.row(code) is some(row)
      and identical(row, result.race)
      and row.players[result.seat] == :person(user.id)
  }

  round = race_to_see(db, user, code).round()
  own = own_game(db, user, code, round) else fail calls.invalid("That race hasn't started yet.")
  if own.race.stage is not :running(_) | :in_break(_, _) {
    fail calls.invalid("That race is over.")
  }

  if own.race.players[own.seat] is :left(_) { fail calls.forbidden("You've left that race.") }
  own
}

// Opens a game for the clock, which has no user.
pub fn overdue_game(db: State, code: Str, now: Moment) -> (Race, Game)? {
  claim if result is not none { db.races.row(code)?.is_overdue(now) == true }

  saved = try db.races.get(code)
  if not saved.is_overdue(now) { return none }
  stored = try db.games.get((code, saved.round()))
  (saved, try stored.read(private_rows.read_as(code)))
}

// Opens the game that a cup plays after its break.
pub fn next_game(db: State, code: Str, saved: Race) -> Game {
  stored = db.games.get((code, saved.results.size)) else panic("a cup starts with all of its games")
  stored.read(private_rows.read_as(code)) else panic("a race owns its games")
}

// ## Chatter

// A race's remarks, by number and oldest first. Having its code isn't enough to read them.
pub fn remarks(db: State, user: User, code: Str) -> List<(Int, Remark)> {
  claim if succeeds { db.races.row(code)?.seat_of(user.id) is not none }
  claim if succeeds {
    every found in result { db.remarks.row((code, found.0)) == found.1 }
  }

  if involvement_in(race_to_see(db, user, code), user) is :outsider {
    fail calls.forbidden("Only its racers can join a race's chatter.")
  }

  db.remarks.all().under(code).map(row => (row.key().1, row.value()))
}
