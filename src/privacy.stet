// Proves that no reply about a race depends on what's secret from the person who asked. Each proof
// saves two games under one code, makes the same call with each, and compares the replies, even if
// they're refusals. Nothing calls this code. Add a proof for each new export that opens a game.
import calls { CallError }
import error
import server/backend { Tx, User }
import server/private_rows { Private }
import ../share/moves { Choice }
import ./access
import ./game { Game }
import ./home
import ./races
import ./state { State }
import ./turns

// Two games that one round of a race might have.
pub data Twins { code: Text, round: Int, one: Game, other: Game }

// Whether this user mustn't be able to tell the twins apart. That's true of any two games, unless
// they're in that race and that round has begun. This doesn't call `seat_of` or `round`, so a slip
// there can't change the rule too.
spec fn look_alike(db: State, user: User, twins: Twins) -> Bool {
  saved = db.races.row(twins.code) else return true
  is_running = twins.round == saved.results.size and saved.stage is :running(_)
  if twins.round > 0 and twins.round >= saved.results.size and not is_running { return true }
  every seat, player in saved.players {
    is_mine = player == :person(user.id) or player == :left(user.id)
    not is_mine or game.differ_only_in_secrets(twins.one, twins.other, seat)
  }
}

pub fn look_keeps_secrets(db: State, user: User, twins: Twins, asked: Text) -> ProofOnly<Bool>
    fails nothing {
  proved require look_alike(db, user, twins)
  claim result

  (first, second) = worlds(db, user, twins)
  reply = outcome(() => races.look(user, first, asked))
  other_reply = outcome(() => races.look(user, second, asked))
  proof_only(identical(reply, other_reply))
}

pub fn look_back_keeps_secrets(
  db: State,
  user: User,
  twins: Twins,
  asked: Text,
  round: Int,
) -> ProofOnly<Bool> fails nothing {
  proved require look_alike(db, user, twins)
  claim result

  (first, second) = worlds(db, user, twins)
  reply = outcome(() => races.look_back(user, first, asked, round))
  other_reply = outcome(() => races.look_back(user, second, asked, round))
  proof_only(identical(reply, other_reply))
}

pub fn list_keeps_secrets(db: State, user: User, twins: Twins) -> ProofOnly<Bool> fails nothing {
  proved require look_alike(db, user, twins)
  claim result

  (first, second) = worlds(db, user, twins)

  // The list is made from the same rows, so only the outlooks could differ.
  prove identical(first.races, second.races) and identical(first.names, second.names)
  reply = outcome(() => home.list(user, first))
  other_reply = outcome(() => home.list(user, second))
  proof_only(identical(reply, other_reply))
}

// Whether a choice is accepted, and why not, gives nothing away. What it goes on to reveal, as days
// pass, is the game.
pub fn choose_keeps_secrets(
  db: State,
  tx: Tx,
  user: User,
  twins: Twins,
  asked: Text,
  day: Int,
  choice: Choice,
  round: Int,
) -> ProofOnly<Bool> fails nothing {
  proved require look_alike(db, user, twins)
  claim result

  (first, second) = worlds(db, user, twins)
  reply = tried(
    first,
    tx,
    (state, tx_copy) => turns.choose(user, edit state, edit tx_copy, asked, day, choice, round),
  )
  other_reply = tried(
    second,
    tx,
    (state, tx_copy) => turns.choose(user, edit state, edit tx_copy, asked, day, choice, round),
  )
  proof_only(identical(reply, other_reply))
}

pub fn give_up_keeps_secrets(
  db: State,
  tx: Tx,
  user: User,
  twins: Twins,
  asked: Text,
) -> ProofOnly<Bool> fails nothing {
  proved require look_alike(db, user, twins)
  claim result

  (first, second) = worlds(db, user, twins)
  reply = tried(first, tx, (state, tx_copy) => turns.give_up(user, edit state, edit tx_copy, asked))
  other_reply =
    tried(second, tx, (state, tx_copy) => turns.give_up(user, edit state, edit tx_copy, asked))
  proof_only(identical(reply, other_reply))
}

pub fn ready_keeps_secrets(
  db: State,
  tx: Tx,
  user: User,
  twins: Twins,
  asked: Text,
  round: Int,
) -> ProofOnly<Bool> fails nothing {
  proved require look_alike(db, user, twins)
  claim result

  (first, second) = worlds(db, user, twins)
  reply =
    tried(first, tx, (state, tx_copy) => turns.ready(user, edit state, edit tx_copy, asked, round))
  other_reply =
    tried(second, tx, (state, tx_copy) => turns.ready(user, edit state, edit tx_copy, asked, round))
  proof_only(identical(reply, other_reply))
}

spec fn have_same_outlooks(first: State, second: State, user: User) -> Bool {
  every asked: Text, round: Int {
    if access.own_outlook(first, user, asked, round) returns seen
        and access.own_outlook(second, user, asked, round) returns twin {
      identical(seen, twin)
    }
  }
}

// Returns the State with one twin saved, and the State with the other.
fn worlds(db: State, user: User, twins: Twins) -> (State, State) {
  proved require look_alike(db, user, twins)
  claim have_same_outlooks(result.0, result.1, user)
  claim every asked: Text, round: Int, choice: Choice {
    if access.own_game(result.0, user, asked, round) returns some(mine)
        and access.own_game(result.1, user, asked, round) returns some(twin) {
      mine.game.today == twin.game.today
        and mine.game.refusal_for(mine.seat, choice) == twin.game.refusal_for(twin.seat, choice)
    }
  }

  var first = copy db, second = copy db
  first.games.put((twins.code, twins.round), Private(twins.code, twins.one))
  second.games.put((twins.code, twins.round), Private(twins.code, twins.other))
  if db.races.get(twins.code) is some(saved)
      and twins.round <= saved.round()
      and saved.seat_of(user.id) is some(seat) {
    proof game.keeps_secrets(twins.one, twins.other, seat)
  }

  (first, second)
}

type Outcome<T> = replied(T) | refused(CallError) | failed(error.Error)

fn outcome<T>(call: fn() -> T fails CallError | error.Error) -> Outcome<T> {
  :replied(call() catch failure {
    return match failure {
      CallError(refusal) => :refused(refusal)
      error.Error(cause) => :failed(cause)
    }
  })
}

fn tried<T>(
  db: State,
  tx: Tx,
  mutation: fn(edit State, edit Tx) -> T fails CallError | error.Error,
) -> Outcome<T> {
  var db_copy = copy db, tx_copy = copy tx

  // allow(lost-edit): only the reply matters
  outcome(() => mutation(edit db_copy, edit tx_copy))
}
