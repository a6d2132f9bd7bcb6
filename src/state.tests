// These tests break each rule in `State.rules` on purpose. The mutations never do, so nothing else
// would notice if a rule were weakened or removed.
import ../share/moves { Choice }
import ../share/stage { Finish, Stage }
import ./game { game_of }
import ./instinct
import ./race { Player }

fn race_of(take players: List<Player>) -> Race {
  Race { host_id: "ann", course: :pebble, pace: :brisk, opened_at: Moment.epoch(), players }
}

// Ann is hosting a race, and Bo has joined it.
fn gathering() -> State {
  var sample = State {}
  sample.races.insert("R", race_of([:person("ann"), :person("bo")]))
  sample
}

// Returns the first rule that `user_id` would break by this edit. A test names the rule, so that
// another one can't stand in for it.
fn broken_by(before: State, user_id: Str, role: Int = 0, make_edit: fn(edit State)) -> Text? {
  var after = copy before, tx = saved_state.fake_tx(user_id, Moment.epoch(), role)
  make_edit(edit after)
  saved_state.run_rules(before, after, edit tx)
  tx.broken_rule.map(it => Text("{it.text()}"))
}

fn is_allowed(before: State, user_id: Str, role: Int = 0, make_edit: fn(edit State)) -> Bool {
  broken_by(before, user_id, role, make_edit) is none
}

fn edit_race(edit db: State, make_edit: fn(edit Race)) { _ = db.races.update("R", make_edit) }

test "only staff can set someone else's name" {
  rule = "only staff can set someone else's name"
  expect is_allowed(State {}, "ann", db => db.names.put("ann", "Ann"))
  expect broken_by(State {}, "bo", db => db.names.put("ann", "Ann")) == rule
  expect is_allowed(State {}, "bo", Role.staff.rank(), db => db.names.put("ann", "Ann"))
}

const name_rule = "nobody is given a name that could be taken for someone else's"

// These were saved before names had to differ.
fn two_sams() -> State {
  var sample = State {}
  for id in ["sam", "other"] { sample.names.insert(id, "Sam") }
  sample
}

test "nobody is given a name that could be taken for someone else's" {
  name = each("Sam", " s A m\u{200B}", "YOU", "Admin", "Liver wort", "\u{200F}")
  expect broken_by(two_sams(), "bo", db => db.names.put("bo", name)) == name_rule
  expect broken_by(two_sams(), "ann", Role.admin.rank(), db => db.names.put("bo", name))
    == name_rule
  expect is_allowed(two_sams(), "bo", db => db.names.put("bo", "Sam K"))

  both_at_once = broken_by(State {}, "ann", Role.staff.rank(), db => {
    for id in ["bo", "cy"] { db.names.put(id, "Kit") }
  })

  expect both_at_once == name_rule
}

test "older accounts keep names that are alike, and each admin from the settings is Admin" {
  expect is_allowed(two_sams(), "sam", db => db.names.put("sam", "Sam"))
  expect broken_by(two_sams(), "sam", db => db.names.put("sam", "SAM")) == name_rule

  var before = State {}
  before.names.insert("first", "Admin")
  expect is_allowed(before, "second", Role.admin.rank(), db => db.names.put("second", "Admin"))
}

test "a race's host is whoever opened it" {
  rule = "a race's host is whoever opened it"
  expect is_allowed(State {}, "ann", db => db.races.put("R", race_of([:person("ann")])))
  expect broken_by(State {}, "bo", db => db.races.put("R", race_of([:person("bo")]))) == rule
  expect broken_by(gathering(), "bo", db => edit_race(edit db, it => it.host_id = "bo")) == rule
}

const arranging_rule =
  "only its host calls a race off, or changes its course, its clock or its length"

test "only its host calls a race off, or changes its course, its clock or its length" {
  for (user_id, broken) in [
    ("ann", none),
    ("bo", some(arranging_rule)),
    ("cy", some(arranging_rule)),
  ] {
    expect broken_by(gathering(), user_id, db => db.races.remove("R")) == broken
    expect broken_by(gathering(), user_id, db => edit_race(edit db, it => it.course = :log))
      == broken
    expect broken_by(gathering(), user_id, db => edit_race(edit db, it => it.pace = :by_post))
      == broken
    expect broken_by(gathering(), user_id, db => edit_race(edit db, it => it.format = :cup_of_3))
      == broken
  }
}

// If someone else takes Bo's seat away, this lists him as removed, so that isn't what's refused.
fn broken_by_seating(before: State, user_id: Str, players: List<Player>) -> Text? {
  broken_by(before, user_id, db => edit_race(edit db, it => {
    it.players = players
    if user_id != "bo" and it.seat_of("bo") is none { it.removed_ids.push("bo") }
  }))
}

const seat_rule = "people join by themselves, and only the host removes others"

test "people join by themselves, and only the host removes others" {
  (ann, bo, cy) = (Player.person("ann"), Player.person("bo"), Player.person("cy"))
  expect broken_by_seating(gathering(), "cy", [ann, bo, cy]) is none
  expect broken_by_seating(gathering(), each("ann", "bo"), [ann, bo, cy]) == seat_rule

  expect broken_by_seating(gathering(), each("ann", "bo"), [ann]) is none
  expect broken_by_seating(gathering(), "cy", [ann]) == seat_rule

  expect broken_by_seating(gathering(), "ann", [ann, bo, :wild("Lichen")]) is none
  expect broken_by_seating(gathering(), "bo", [ann, bo, :wild("Lichen")]) == seat_rule

  expect is_allowed(gathering(), "ann", db => db.races.remove("R"))
  expect broken_by(gathering(), "bo", db => db.races.remove("R")) == arranging_rule
}

fn unseat_bo(edit db: State, removed_ids: List<Text>) {
  edit_race(edit db, it => {
    it.players.truncate(1)
    it.removed_ids = removed_ids
  })
}

test "a race remembers just whom its host has removed" {
  rule = "a race remembers just whom its host has removed"
  expect is_allowed(gathering(), "ann", db => unseat_bo(edit db, ["bo"]))
  expect broken_by(gathering(), "ann", db => unseat_bo(edit db, each([], ["bo", "cy"]))) == rule

  // Leaving isn't being removed, and a new race starts afresh.
  expect broken_by(gathering(), "bo", db => unseat_bo(edit db, ["bo"])) == rule
  inheriting = Race { ..race_of([:person("ann")]), removed_ids: ["bo"] }
  expect broken_by(State {}, "ann", db => db.races.put("R", inheriting)) == rule

  var without_bo = gathering()
  unseat_bo(edit without_bo, ["bo"])
  expect broken_by(without_bo, each("ann", "bo"), db => unseat_bo(edit db, [])) == rule
}

test "someone whom the host has removed isn't in that race" {
  var before = gathering()
  unseat_bo(edit before, ["bo"])
  expect is_allowed(before, "cy", db => edit_race(edit db, it => it.players.push(:person("cy"))))
  seat = each(Player.person("bo"), :left("bo"))
  expect broken_by(before, "bo", db => edit_race(edit db, it => it.players.push(seat)))
    == "someone whom the host has removed isn't in that race"
}

test "nobody is in a race twice" {
  expect broken_by_seating(gathering(), "bo", [:person("ann"), :person("bo"), :person("bo")])
    == "nobody is in a race twice"
}

// ## Races that have started

const forecast = "w.w.w..w.w.w..w.w.w.."

// Every change is made at the epoch, and the race's clock is 1 minute.
const new_day = Stage.running(Moment.epoch() + 1m)
const new_break = Stage.in_break(Moment.epoch() + 1m, [])
const ann_has_won = Stage.finished(Moment.epoch(), [1, 2])

fn set_stage(edit db: State, stage: Stage) { edit_race(edit db, it => it.stage = stage) }

// A new game counts as one of Ann's starts.
fn put_game(edit db: State, take played: Game, round: Int = 0) {
  if not db.games.has(("R", round)) { db.starts.put(("ann", "R", round), Moment.epoch()) }
  db.games.put(("R", round), Private("R", played))
}

// Saves a game, and gives its day a full clock.
fn begin_day(edit db: State, take played: Game) {
  set_stage(edit db, new_day)
  put_game(edit db, played)
}

fn game_after(choices: [(Int, Choice)], weather: Str = forecast) -> Game {
  var played = game_of(weather, finish: 14)
  for (seat, choice) in choices {
    played.choose(seat, choice) catch _ { panic("that's allowed") }
  }

  played
}

// Ann has chosen to sleep for three days, and Bo has a minute left to choose.
fn running() -> State {
  var sample = gathering()
  begin_day(edit sample, game_after([(0, :sleep(3))]))
  sample
}

// After day 5, Ann has 8 steps and Bo has 1. She will wake to 16 on day 10.
const to_the_finish: List<(Int, Choice)> = [
  (0, :sleep(4)), (1, :sleep(3)), (1, :walk), (0, :sleep(4)),
]

// The race waits for Bo, whose next sleep lets it run to the end.
fn nearly_finished() -> State {
  var sample = running()
  put_game(edit sample, game_after(to_the_finish))
  sample
}

// Saves that game with Bo's last sleep, and gives the race this stage and these results.
fn end_game(edit db: State, stage: Stage, results: List<List<Finish>> = [], round: Int = 0) {
  put_game(edit db, game_after(to_the_finish + [(1, :sleep(4))]), round: round)
  edit_race(edit db, it => it = Race { ..it, results, stage })
}

test "only its host starts a race" {
  expect is_allowed(gathering(), "ann", db => begin_day(edit db, game_after([])))
  expect broken_by(gathering(), "bo", db => begin_day(edit db, game_after([])))
    == "only its host starts a race"
}

const limit_rule = "nobody starts more than 200 races in 24 hours"

// Ann is about to start a race, and someone has started this many others.
fn after_starts(host_id: Str, count: Int, age: Duration) -> State {
  var sample = gathering()
  for number in 0..count {
    sample.starts.insert((host_id, "{number}", 0), Moment.epoch() - age)
  }

  sample
}

test "nobody starts more than 200 races in 24 hours" {
  for (host_id, count, broken) in [
    ("ann", 199, none),
    ("ann", 200, some(limit_rule)),
    ("anna", 200, none),
  ] {
    expect broken_by(
      after_starts(host_id, count, 1h),
      "ann",
      db => begin_day(edit db, game_after([])),
    ) == broken
  }
}

test "each start is counted, at its true time, and nothing else is" {
  for (key, time) in [(("ann", "R", 0), Moment.epoch() - 1ms), (("bo", "R", 0), Moment.epoch())] {
    miscounted = broken_by(gathering(), "ann", db => {
      begin_day(edit db, game_after([]))
      db.starts.remove(("ann", "R", 0))
      db.starts.put(key, time)
    })

    expect miscounted == limit_rule
  }

  expect broken_by(gathering(), "ann", db => db.starts.put(("ann", "R", 0), Moment.epoch()))
    == limit_rule
}

test "a start counts until it's 24 hours old" {
  (old_enough, too_new) = (after_starts("ann", 1, 24h), after_starts("ann", 1, 24h - 1ms))
  key: (Text, Text, Int) = ("ann", "0", 0)
  expect is_allowed(old_enough, "ann", db => db.starts.remove(key))
  expect broken_by(too_new, "ann", db => db.starts.remove(key)) == limit_rule
  expect broken_by(too_new, "ann", db => db.starts.put(key, Moment.epoch() - 24h)) == limit_rule
}

test "a game has its race's course and racers" {
  other = each(
    game_of(forecast, finish: 13),
    game_of(forecast[..14], finish: 14),
    game_of(forecast, racer_count: 3, finish: 14),
  )

  expect broken_by(gathering(), "ann", db => begin_day(edit db, other))
    == "a game has its race's course and racers"
}

const stage_rule = "a race is finished just when its game is over, with that game's places"

test "a race is finished just when its game is over, with that game's places" {
  expect is_allowed(nearly_finished(), "bo", db => end_game(edit db, ann_has_won))
  wrong = Stage.finished(Moment.epoch(), each([2, 1], [1, 1], [1]))
  expect broken_by(nearly_finished(), "bo", db => end_game(edit db, wrong)) == stage_rule

  // The places are right for the days so far, but the game is still on.
  early = Stage.finished(Moment.epoch(), [1, 1])
  expect broken_by(running(), each("ann", "cy", ""), db => set_stage(edit db, early)) == stage_rule

  // The game is over, and the race isn't.
  expect broken_by(nearly_finished(), "bo", db => end_game(edit db, new_day)) == stage_rule
}

const order_rule = "a cup's races run one at a time"

test "a race and its game start together" {
  // A race that's gathering has no round whose turn has come, even if it isn't a cup.
  expect broken_by(gathering(), "ann", db => put_game(edit db, game_after([]))) == order_rule
  expect broken_by(gathering(), each("ann", "bo"), db => set_stage(edit db, new_day)) == stage_rule
}

test "a race starts with two to six racers" {
  var alone = State {}
  alone.races.insert("R", race_of([:person("ann")]))
  expect broken_by(
    alone,
    "ann",
    db => begin_day(edit db, game_of(forecast, racer_count: 1, finish: 14)),
  ) == "a race starts with two to six racers"

  // Nor can the host remove their last rival as they start it.
  broken = broken_by(gathering(), "ann", db => {
    edit_race(edit db, it => it.players.truncate(1))
    begin_day(edit db, game_of(forecast, racer_count: 1, finish: 14))
  })

  expect broken == "a race starts with two to six racers"
  expect is_allowed(gathering(), "ann", db => begin_day(edit db, game_after([])))
}

const started_rule = "a race that has started keeps its racers and its result"

test "someone who has left can't come back, and nobody else takes over a seat" {
  (ann, bo) = (Player.person("ann"), Player.person("bo"))
  var without_bo = running()
  edit_race(edit without_bo, it => it.players[1] = :left("bo"))
  expect broken_by_seating(without_bo, "bo", [ann, bo]) == started_rule
  expect broken_by_seating(running(), "ann", [ann, :wild("bo")]) == started_rule

  // Nobody else could do these for him even in a lobby.
  expect broken_by_seating(without_bo, each("ann", ""), [ann, bo]) == seat_rule
  expect broken_by_seating(running(), "ann", [ann, :left("bo")]) == seat_rule
}

test "a race that has started keeps its racers and its result" {
  (ann, bo) = (Player.person("ann"), Player.person("bo"))
  expect broken_by_seating(running(), "bo", [ann, :left("bo")]) is none
  expect broken_by_seating(running(), "ann", [ann]) == started_rule
  expect broken_by_seating(running(), "ann", [bo, ann]) == started_rule
  expect broken_by_seating(running(), "cy", [ann, bo, :person("cy")]) == started_rule
  expect broken_by(running(), "ann", db => db.races.remove("R")) == started_rule
  expect broken_by(running(), "ann", db => set_stage(edit db, :gathering)) == started_rule
  expect broken_by(running(), "ann", db => edit_race(edit db, it => it.course = :log))
    == started_rule
  expect broken_by(running(), "ann", db => edit_race(edit db, it => it.pace = :by_post))
    == started_rule
  expect broken_by(running(), "ann", db => edit_race(edit db, it => it.format = :cup_of_3))
    == started_rule

  var finished = nearly_finished()
  end_game(edit finished, ann_has_won)
  other_result =
    each(Stage.finished(Moment.epoch(), [2, 1]), :finished(Moment.epoch() + 1m, [1, 2]))
  expect broken_by(finished, "ann", db => set_stage(edit db, other_result)) == started_rule

  // Leaving afterwards would change the record.
  expect broken_by_seating(finished, "bo", [ann, :left("bo")]) == started_rule
}

test "the weather never changes, and no choice is taken back" {
  rule = "the weather never changes, and no choice is taken back"
  for other in [
    game_after([]),
    game_after([(0, :sleep(2))]),
    game_after([(0, :sleep(4))]),
    game_after([(0, :sleep(3))], weather: "w.w.w..w.w.w..w.w.w.w"),
  ] {
    expect broken_by(running(), "ann", db => put_game(edit db, other)) == rule
  }

  expect broken_by(running(), "ann", db => db.games.remove(("R", 0))) == rule
}

// Ann has chosen, and Bo has ten seconds left.
fn short_of_time() -> State {
  var sample = running()
  set_stage(edit sample, :running(Moment.epoch() + 10s))
  sample
}

test "nobody moves a deadline" {
  deadline = Moment.epoch() + each(0s, 9s, 11s, 1m)
  expect broken_by(
    short_of_time(),
    each("ann", "bo", "cy", ""),
    db => set_stage(edit db, :running(deadline)),
  ) == "each day gets a full clock, which then never moves"
}

test "the first day and each new one get a full clock" {
  rule = "each day gets a full clock, which then never moves"
  (time_left, broken) = each<(Duration, Str?)>((1m, none), (10s, some(rule)), (61s, some(rule)))
  on_first_day = broken_by(gathering(), "ann", db => {
    put_game(edit db, game_after([]))
    set_stage(edit db, :running(Moment.epoch() + time_left))
  })

  on_next_day = broken_by(short_of_time(), "bo", db => {
    put_game(edit db, game_after([(0, :sleep(3)), (1, :walk)]))
    set_stage(edit db, :running(Moment.epoch() + time_left))
  })

  expect on_first_day == broken and on_next_day == broken
}

const own_choice_rule = "only instinct chooses for a person, and only once their time has run out"

// Nobody has glimpses here. On day 1, instinct takes the longest sleep.
fn game_after_bo(choices: [Choice]) -> Game {
  game_after([(0, Choice.sleep(3))] + choices.map(it => (1, it)))
}

test "nobody chooses for a person who has time left" {
  bo_chose = game_after_bo([each(Choice.walk, :sleep(4))])
  expect is_allowed(running(), "bo", db => begin_day(edit db, bo_chose))
  expect broken_by(running(), each("ann", "cy", ""), db => begin_day(edit db, bo_chose))
    == own_choice_rule
  expect broken_by(gathering(), "ann", db => begin_day(edit db, bo_chose)) == own_choice_rule
}

fn overdue(take played: Game) -> State {
  var sample = running()
  put_game(edit sample, played)
  set_stage(edit sample, :running(Moment.epoch()))
  sample
}

test "once a person's time has run out, only instinct chooses for them" {
  before = overdue(game_after_bo([]))
  expect is_allowed(before, "", db => begin_day(edit db, game_after_bo([:sleep(4)])))

  other = game_after_bo([each(Choice.walk, :sleep(1), :sleep(3))])
  expect broken_by(before, each("ann", "cy", ""), db => begin_day(edit db, other))
    == own_choice_rule
}

test "a deadline costs one choice, and only to those who had one to make" {
  // Bo is awake and Ann is asleep. Each choice is instinct's, but only the first was due.
  before = game_after([(0, :sleep(4)), (1, :walk)])
  var played = copy before
  instinct.choose_for(edit played, 1)
  expect is_allowed(overdue(before), "", db => begin_day(edit db, played))
  for seat in each([0], [0, 1]) { instinct.choose_for(edit played, seat) }
  expect broken_by(overdue(before), "", db => begin_day(edit db, played)) == own_choice_rule
}

test "only instinct plays for a wild racer, or for someone who has left" {
  var before = running()
  edit_race(edit before, it => it.players[1] = each(Player.left("bo"), :wild("Lichen")))
  expect is_allowed(before, "ann", db => begin_day(edit db, game_after_bo([:sleep(4)])))

  other = game_after_bo(each([Choice.walk], [:sleep(3)]))
  expect broken_by(before, each("ann", "bo", ""), db => begin_day(edit db, other))
    == "only instinct plays for a wild racer, or for someone who has left"
}

test "a game isn't saved waiting for a wild racer, or for someone who has left" {
  var before = running()
  put_game(edit before, game_after([]))
  edit_race(edit before, it => it.players[1] = each(Player.left("bo"), :wild("Lichen")))
  expect broken_by(before, "ann", db => begin_day(edit db, game_after_bo([])))
    == "a game isn't saved waiting for a wild racer, or for someone who has left"
}

// ## Cups

// The first race of a cup of 3 is waiting for Bo's last choice.
fn cup_in_first_race() -> State {
  var sample = nearly_finished()
  edit_race(edit sample, it => it.format = :cup_of_3)
  for round in 1..3 { put_game(edit sample, game_after([]), round: round) }
  sample
}

const anns_win: List<Finish> = [Finish { place: 1, steps: 16 }, Finish { place: 2, steps: 9 }]

fn cup_in_break(ready_seats: List<Int>, time_left: Duration = 10s) -> State {
  var sample = cup_in_first_race()
  end_game(edit sample, :in_break(Moment.epoch() + time_left, ready_seats), [anns_win])
  sample
}

fn cup_in_second_race() -> State {
  var sample = cup_in_break([])
  set_stage(edit sample, new_day)
  put_game(edit sample, game_after(to_the_finish), round: 1)
  sample
}

test "a cup's races run one at a time, and none starts after it has ended" {
  var ended = cup_in_second_race()
  end_game(edit ended, ann_has_won, [anns_win, anns_win], round: 1)
  for (before, round) in [(cup_in_first_race(), 1), (cup_in_break([]), 1), (copy ended, 2)] {
    expect broken_by(before, "bo", db => put_game(edit db, game_after([(1, :walk)]), round: round))
      == order_rule
  }

  expect broken_by(ended, "ann", db => set_stage(edit db, new_day)) == started_rule
}

test "a cup keeps its racers in a break" {
  (ann, bo, before) = (Player.person("ann"), Player.person("bo"), cup_in_break([]))
  expect broken_by_seating(before, "bo", [ann, :left("bo")]) is none
  expect broken_by_seating(before, "ann", [bo, ann]) == started_rule
  expect broken_by_seating(before, "cy", [ann, bo, :person("cy")]) == started_rule
}

test "a cup's results are those of its finished races" {
  rule = "a cup's results are those of its finished races"
  expect is_allowed(cup_in_first_race(), "bo", db => end_game(edit db, new_break, [anns_win]))
  wrong = each<List<List<Finish>>>(
    [anns_win, anns_win],
    [[anns_win[0], Finish { place: 1, steps: 9 }]],
    [[anns_win[0], Finish { place: 2, steps: 10 }]],
    [[anns_win[0], Finish { place: 2, steps: 9, had_left: true }]],
  )

  expect broken_by(cup_in_first_race(), "bo", db => end_game(edit db, new_break, wrong)) == rule
  expect broken_by(cup_in_second_race(), "bo", db => edit_race(edit db, it => it.results = wrong))
    == rule
}

test "a cup ends just when it's decided, and no race ends without a result" {
  rule = "a cup ends just when it's decided"
  (first, second) = (cup_in_first_race(), cup_in_second_race())
  expect is_allowed(
    second,
    "bo",
    db => end_game(edit db, ann_has_won, [anns_win, anns_win], round: 1),
  )
  expect broken_by(second, "bo", db => end_game(edit db, new_break, [anns_win, anns_win], round: 1))
    == rule
  expect broken_by(first, "bo", db => end_game(edit db, ann_has_won, [anns_win])) == rule
  expect broken_by(first, "bo", db => end_game(edit db, ann_has_won)) == rule
  expect broken_by(second, "bo", db => set_stage(edit db, new_break)) == rule
}

test "no break ends before everyone still racing is ready or its time is up" {
  rule = "no break ends before everyone still racing is ready or its time is up"
  expect is_allowed(cup_in_break([0]), "bo", db => set_stage(edit db, new_day))
  expect is_allowed(cup_in_break([], time_left: 0s), "", db => set_stage(edit db, new_day))
  for (before, user_id) in [
    (cup_in_break([0]), "ann"),
    (cup_in_break([]), "bo"),
    (cup_in_break([0], time_left: 1ms), ""),
  ] {
    expect broken_by(before, user_id, db => set_stage(edit db, new_day)) == rule
  }

  expect broken_by(cup_in_first_race(), "bo", db => end_game(edit db, new_day, [anns_win])) == rule
}

test "a break gets a full clock, and each Ready is its racer's own and final" {
  rule = "a break gets a full clock, and each Ready is its racer's own and final"
  soon = Moment.epoch() + 10s
  for stage in [Stage.in_break(soon, []), :in_break(Moment.epoch() + 1m, [1])] {
    expect broken_by(cup_in_first_race(), "bo", db => end_game(edit db, stage, [anns_win])) == rule
  }

  expect is_allowed(cup_in_break([]), "bo", db => set_stage(edit db, :in_break(soon, [1])))
  expect broken_by(cup_in_break([]), "ann", db => set_stage(edit db, :in_break(soon, [1]))) == rule
  expect broken_by(cup_in_break([1]), "bo", db => set_stage(edit db, :in_break(soon, []))) == rule
  expect broken_by(cup_in_break([]), "ann", db => set_stage(edit db, new_break)) == rule
}

test "a cup isn't saved waiting for a wild racer, or for someone who has left" {
  starts_next_race = each(false, true)
  broken = broken_by(cup_in_break([0]), "bo", db => {
    edit_race(edit db, it => it.players[1] = :left("bo"))
    if starts_next_race { set_stage(edit db, new_day) }
  })

  expect broken == "a cup isn't saved waiting for a wild racer, or for someone who has left"
}

// ## Remarks

fn broken_by_remark(user_id: Str, author_id: Str) -> Text? {
  broken_by(running(), user_id, db => db.remarks.put(("R", 0), Remark { author_id, text: "Hi" }))
}

test "only a racer speaks in a race, and only as themselves" {
  rule = "only a racer speaks in a race, and only as themselves"
  expect broken_by_remark("bo", "bo") is none
  expect broken_by_remark("bo", "ann") == rule
  expect broken_by_remark("cy", "cy") == rule
}

test "nobody replaces a remark, or removes one of the latest 100" {
  rule = "nobody replaces a remark, or removes one of the latest 100"
  var before = running()
  before.remarks.put(("R", 0), Remark { author_id: "ann", text: "Day 4 is wet." })
  reply = Remark { author_id: "bo", text: "Liar!" }
  expect broken_by(before, "bo", db => db.remarks.put(("R", 0), reply)) == rule
  expect broken_by(before, each("ann", "bo", "cy"), db => db.remarks.remove(("R", 0))) == rule

  // Skipping numbers doesn't make a remark old.
  for (count, number, broken) in [(1, 100, some(rule)), (99, 99, some(rule)), (100, 100, none)] {
    for earlier in 1..count { before.remarks.put(("R", earlier), reply) }
    making_room = broken_by(before, "bo", db => {
      db.remarks.put(("R", number), reply)
      db.remarks.remove(("R", 0))
    })

    expect making_room == broken
  }
}
