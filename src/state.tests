// These tests break each rule in `State.rules` on purpose. The mutations never do, so nothing else
// would notice if a rule were weakened or removed.
import ./race { Player }

fn race_of(take players: List<Player>) -> Race {
  Race { host_id: "ann", course: :pebble, pace: :brisk, opened_at: Moment.epoch(), players }
}

// Ann is hosting a race, and Bo has joined it.
fn gathering() -> State {
  var sample = State {}
  sample.races.insert("R", race_of([:person("ann"), :person("bo")]))
  sample
}

// Returns whether the rules let `user_id` make this edit.
fn is_allowed(before: State, user_id: Str, role: Int = 0, make_edit: fn(edit State)) -> Bool {
  var after = copy before, tx = saved_state.fake_tx(user_id, Moment.epoch(), role)
  make_edit(edit after)
  saved_state.run_rules(before, after, edit tx)
  tx.broken_rule is none
}

test "only staff can set someone else's name" {
  expect is_allowed(State {}, "ann", db => db.names.put("ann", "Ann"))
  expect not is_allowed(State {}, "bo", db => db.names.put("ann", "Ann"))
  expect is_allowed(State {}, "bo", Role.staff.rank(), db => db.names.put("ann", "Ann"))
}

test "a race's host is whoever opened it" {
  expect is_allowed(State {}, "ann", db => db.races.put("R", race_of([:person("ann")])))
  expect not is_allowed(State {}, "bo", db => db.races.put("R", race_of([:person("bo")])))
  expect not is_allowed(gathering(), "bo", db => _ = db.races.update("R", it => it.host_id = "bo"))
}

fn may_seat(before: State, user_id: Str, players: List<Player>) -> Bool {
  is_allowed(before, user_id, db => _ = db.races.update("R", it => it.players = players))
}

test "people join by themselves, and only the host removes others" {
  (ann, bo, cy) = (Player.person("ann"), Player.person("bo"), Player.person("cy"))
  expect may_seat(gathering(), "cy", [ann, bo, cy])
  expect not may_seat(gathering(), each("ann", "bo"), [ann, bo, cy])

  expect may_seat(gathering(), each("ann", "bo"), [ann])
  expect not may_seat(gathering(), "cy", [ann])

  expect may_seat(gathering(), "ann", [ann, bo, :wild("Lichen")])
  expect not may_seat(gathering(), "bo", [ann, bo, :wild("Lichen")])

  expect is_allowed(gathering(), "ann", db => db.races.remove("R"))
  expect not is_allowed(gathering(), "bo", db => db.races.remove("R"))
}

test "nobody is in a race twice" {
  expect not may_seat(gathering(), "bo", [:person("ann"), :person("bo"), :person("bo")])
}
