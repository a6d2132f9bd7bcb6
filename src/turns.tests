// known_luck.tests has the weather that these scenes are played in.
import tasks
import server/scenarios { TestClient, anonymous, kill, move_clock, start, wait }
import ../share/courses { Format }
import ./account { joined, signed_in }
import ./lobby
import ./main { play }
import ./people
import ./races
import ./scenes {
  choose_today, get_ready, id_in, line_up, look, outlook_of, race_to, started, wait_until,
}

with scenarios

test "two friends race to the finish, after which nobody can choose" {
  play(() => {
    (ann, bo) = (joined("ann"), joined("bo"))
    code = started([ann, bo])
    race_to([ann, bo], code, [16, 9])
    seen = outlook_of(bo, code)
    expect seen.is_over and seen.today == 10 and seen.position(0) == 16 and seen.position(1) == 9
    expect look(bo, code).stage is :finished(_, [1, 2])
    expect choose_today(ann, code, :walk) fails e and e.message == "That race is over."
  })
}

test "only the host starts a race, once, with the rivals that they saw" {
  play(() => {
    (ann, bo) = (joined("ann"), joined("bo"))
    code = ann.send(Server.lobby.host(:log, :brisk))
    alone = Server.turns.start(code, line_up(ann, code))
    expect ann.send(alone) fails e and e.message.contains("You need a rival.")
    bo.send(Server.lobby.join(code))
    expect ann.send(alone) fails e and e.message.contains("Someone has just joined or left.")
    expect bo.send(Server.turns.choose(code, 0, :walk)) fails e
      and e.message == "That race hasn't started yet."

    together = Server.turns.start(code, line_up(ann, code))
    expect bo.send(together) fails e and e.message == "Only the host can do that."
    ann.send(together)
    for call in [
      together,
      Server.lobby.add_wild(code),
      Server.lobby.remove(code, id_in(bo, code)),
      Server.lobby.call_off(code),
      Server.lobby.leave(code),
    ] {
      expect ann.send(call) fails e and e.message == "That race has already started."
    }
  })
}

test "a stranger can't see, join or play a race that has started" {
  play(() => {
    (ann, stranger) = (joined("ann"), joined("mal"))
    code = started([ann], wild_count: 1)
    expect look(stranger, code) fails e and e.kind is :not_found
    expect stranger.send(Server.lobby.join(code)) fails e and e.kind is :not_found
    expect stranger.send(Server.turns.choose(code, 0, :walk)) fails e and e.kind is :not_found
    expect stranger.send(Server.turns.give_up(code)) fails e and e.kind is :not_found
    expect anonymous().send(Server.races.look(code)) fails e and e.kind is :signed_out
  })
}

test "a sleep can't be changed or shortened, even after a restart" {
  play(() => {
    (ann, bo) = (joined("ann"), joined("bo"))
    code = started([ann, bo])
    choose_today(ann, code, :sleep(4))
    expect choose_today(ann, code, :sleep(1)) fails e and e.message.contains("a choice is final")
    choose_today(bo, code, :walk)
    kill()
    start([])
    expect choose_today(ann, code, :walk) fails e and e.message.contains("a choice is final")
    expect outlook_of(ann, code).plan == [:sleep, :sleep, :sleep, :wake(4)]
  })
}

test "a choice that was made for another day isn't counted" {
  play(() => {
    (ann, bo) = (joined("ann"), joined("bo"))
    code = started([ann, bo])
    for racer in [copy ann, bo] { choose_today(racer, code, :walk) }
    expect ann.send(Server.turns.choose(code, each(0, 2, -1), :walk)) fails e
      and e.message.contains("The race has moved on")
    expect outlook_of(ann, code).is_my_turn()
  })
}

test "when everyone chooses at once, and twice over, each choice counts once" {
  play(() => {
    simulate(only: [], () => {
      people = ["ann", "bo", "cy"].map(name => joined(name))
      code = started(people)
      walking = Server.turns.choose(code, 0, :walk)
      replies = tasks.map_index(6, i => people[i % 3].post_call(walking))
      expect replies.count(it => it.status() == 200) == 3
      seen = outlook_of(people[0], code)
      expect seen.today == 1 and seen.lanes.all(it => it.deeds == [:walk] and not it.is_committed)
    })
  })
}

test "a wild tardigrade plays while its rival sleeps" {
  play(() => {
    ann = joined("ann")
    code = started([ann], wild_count: 1)
    choose_today(ann, code, :sleep(4))
    seen = outlook_of(ann, code)

    // It has glimpsed the rain on day 5.
    expect seen.today == 5 and seen.lanes[1].deeds[4] == :wake(4) and seen.lanes[1].is_committed
  })
}

// ## The clock, and leaving

test "when time runs out, instinct chooses only for those who haven't" {
  play(() => {
    (ann, bo) = (joined("ann"), joined("bo"))
    code = started([ann, bo], pace: :brisk)
    wait(30s)
    choose_today(ann, code, :walk)
    wait(28s)
    expect outlook_of(bo, code).is_my_turn() and outlook_of(bo, code).today == 0

    // Ann's choice didn't restart the clock, but the new day does.
    wait(3s)
    expect outlook_of(bo, code).plan == [:sleep, :sleep, :sleep, :wake(4)]
    expect outlook_of(ann, code).lanes[0].deeds == [:walk]
    wait(57s)
    expect outlook_of(ann, code).is_my_turn() and outlook_of(ann, code).today == 1
  })
}

test "a long outage costs one choice, and not the race" {
  play(() => {
    (ann, bo) = (joined("ann"), joined("bo"))
    code = started([ann, bo], pace: :brisk)
    choose_today(ann, code, :walk)
    kill()
    wait(3h)
    start([])
    wait(2s)
    expect outlook_of(ann, code).is_my_turn() and outlook_of(ann, code).today == 1
  })
}

test "a choice that comes after the deadline isn't counted" {
  play(() => {
    (ann, bo) = (joined("ann"), joined("bo"))
    code = started([ann, bo], pace: :brisk)
    move_clock(61s)
    expect ann.send(Server.turns.choose(code, 0, :walk)) fails e
      and (e.message.contains("Your time ran out") or e.message.contains("has moved on"))
    wait(1m)
    expect outlook_of(ann, code).lanes[0].deeds[0] == :sleep
  })
}

test "a race that everyone forgets plays itself out" {
  play(() => {
    ann = joined("ann")
    code = started([ann, joined("bo")], pace: :brisk)
    wait(21m)
    expect outlook_of(ann, code).is_over
  })
}

test "someone who gives up keeps their sleep, can watch, and holds nobody up" {
  play(() => {
    (ann, bo) = (joined("ann"), joined("bo"))
    code = started([ann, bo])
    choose_today(bo, code, :sleep(1))
    bo.send(Server.turns.give_up(code))
    expect choose_today(bo, code, :walk) fails e and e.message == "You've left that race."

    choose_today(ann, code, :sleep(4))
    expect outlook_of(bo, code).today == 5
    expect outlook_of(bo, code).lanes[1].deeds[..2] == [:sleep, :wake(1)]

    ann.send(Server.turns.give_up(code))
    expect outlook_of(ann, code).is_over
  })
}

test "a choice is saved once, even if the server crashes or its disk fails" {
  play(() => {
    (ann, bo) = (joined("ann"), joined("bo"))
    code = started([ann, bo], pace: :by_post)
    choose_today(bo, code, :sleep(4))
    same_call = ann.with_header("idempotency-key", "first-choice")
    _ = simulate(() => same_call.post_call(Server.turns.choose(code, 0, :sleep(2))))
    same_call.send(Server.turns.choose(code, 0, :sleep(2)))
    seen = outlook_of(ann, code)
    expect seen.today == 3 and seen.position(0) == 4 and seen.is_my_turn()
  })
}

test "a race waits out a disabled racer's clock, as it does anyone's" {
  play(() => {
    (ann, bo, admin) = (joined("ann"), joined("bo"), signed_in("admin"))
    code = started([ann, copy bo], pace: :brisk)
    admin.send(Server.people.set_disabled(id_in(ann, code), true))
    choose_today(bo, code, :walk)
    wait(58s)
    expect outlook_of(bo, code).today == 0
    wait(4s)
    expect outlook_of(bo, code).today == 1
  })
}

// ## The daily limit

const over_the_limit = "You've started 200 races in 24 hours. Try again later."

// Starts a race that's gathering, and returns the reason if that's refused.
fn refusal_to_start(host: TestClient, code: Str) -> Text? {
  host.send(Server.turns.start(code, line_up(host, code))) catch refusal { return refusal.message }
  none
}

fn lobby_with_a_wild_one(host: TestClient, format: Format = :one_race) -> Text {
  code = host.send(Server.lobby.host(:pebble, :by_post, format))
  host.send(Server.lobby.add_wild(code))
  code
}

// Starts and finishes this many races, each a rematch of the one before.
fn play_alone(host: TestClient, count: Int) {
  var code = lobby_with_a_wild_one(host)
  for number in 0..count {
    if number > 0 { code = host.send(Server.lobby.rematch(code)) }
    expect refusal_to_start(host, code) is none
    host.send(Server.turns.give_up(code))
  }
}

test "a host starts at most 200 races in any 24 hours" {
  set_time_limit(2m)
  play(() => {
    (ann, bo) = (joined("ann"), joined("bo"))
    play_alone(ann, 1)
    nine = ann.send(Server.races.time())
    wait(1h)
    play_alone(ann, 199)

    (code, next) = (lobby_with_a_wild_one(ann), lobby_with_a_wild_one(ann))
    lobby_before = look(ann, code)
    expect refusal_to_start(ann, code) == over_the_limit
    kill()
    start([])
    expect refusal_to_start(ann, code) == over_the_limit
    expect look(ann, code) == lobby_before
    race_to([bo, ann], started([copy bo, copy ann]), [16, 9])

    wait_until(ann, nine + 23h + 59m)
    expect refusal_to_start(ann, code) == over_the_limit
    wait_until(ann, nine + 24h)
    expect refusal_to_start(ann, code) is none
    expect refusal_to_start(ann, next) == over_the_limit
    wait_until(ann, nine + 24h + 59m)
    expect refusal_to_start(ann, next) == over_the_limit
    wait_until(ann, nine + 25h + 1s)
    expect refusal_to_start(ann, next) is none
  })
}

test "a start stops counting at the moment that it's 24 hours old" {
  var db = State {}
  for number in 0..200 {
    count_starts(edit db.starts, "ann", "{number}", :one_race, Moment.epoch())
  }

  expect count_starts(edit db.starts, "ann", "R", :one_race, Moment.epoch() + 24h - 1ms) fails _
  count_starts(edit db.starts, "ann", "R", :one_race, Moment.epoch() + 24h)
  expect db.starts.size() == 1
}

test "of three starts that are sent at once with one left, one is made" {
  set_time_limit(2m)
  play(() => {
    ann = joined("ann")
    play_alone(ann, 199)
    codes = List.filled_by(3, _ => lobby_with_a_wild_one(ann))
    refusals = tasks.map_index(3, i => refusal_to_start(ann, codes[i]))
    expect refusals.count(it => it is none) == 1 and refusals.count(it => it == over_the_limit) == 2
  })
}

const cup_over_the_limit = "That cup would take you over 200 races in 24 hours."

test "a cup counts as all of its races when it starts, and never again" {
  set_time_limit(2m)
  play(() => {
    ann = joined("ann")
    play_alone(ann, 196)
    (long, short) = (lobby_with_a_wild_one(ann, :cup_of_5), lobby_with_a_wild_one(ann, :cup_of_3))
    lobby_before = look(ann, long)
    expect refusal_to_start(ann, long) == cup_over_the_limit
    expect look(ann, long) == lobby_before

    expect refusal_to_start(ann, short) is none
    expect refusal_to_start(ann, lobby_with_a_wild_one(ann)) is none
    expect refusal_to_start(ann, lobby_with_a_wild_one(ann)) == over_the_limit
    expect refusal_to_start(ann, long) == cup_over_the_limit

    // The wild one gets 16 each time, so the cup runs to its last race.
    for round in 0..3 {
      expect look(ann, short).round == round
      race_to([copy ann], short, [16])
      if round < 2 { get_ready([copy ann], short) }
    }
  })
}

test "a cup that just fits is counted, and all of its starts lapse together" {
  var db = State {}
  for number in 0..40 {
    count_starts(edit db.starts, "ann", "{number}", :cup_of_5, Moment.epoch() + 1s * number)
  }

  expect count_starts(edit db.starts, "ann", "R", :one_race, Moment.epoch() + 1h) fails _
  count_starts(edit db.starts, "ann", "R", :cup_of_5, Moment.epoch() + 24h)
  expect db.starts.size() == 200
}

test "a cup that its host has left still counts toward their 200" {
  set_time_limit(2m)
  play(() => {
    (cy, bo) = (joined("cy"), joined("bo"))
    cups = List.filled_by(10, _ => started([copy cy, copy bo], pace: :by_post, format: :cup_of_3))
    cy.send(Server.turns.give_up(cups[0]))
    play_alone(cy, 170)
    expect refusal_to_start(cy, lobby_with_a_wild_one(cy)) == over_the_limit
  })
}
