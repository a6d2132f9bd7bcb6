// Nobody starts more than 200 races in any 24 hours.
import tasks
import server/scenarios { TestClient, kill, start, wait }
import ./account { joined }
import ./lobby
import ./main { play }
import ./races
import ./scenes { get_ready, line_up, look, race_to, started, wait_until }
import ./state { State }
import ./turns

with scenarios

const over_the_limit = "You've started 200 races in 24 hours. Try again later."

// Starts a race that's gathering, and returns the reason if that's refused.
fn refusal_to_start(host: TestClient, code: Str) -> Text? {
  host.send(Server.turns.start(code, line_up(host, code))) catch refusal { return refusal.message }
  none
}

fn lobby_with_a_wild_one(host: TestClient, format: Format = :one_race) -> Text {
  code = host.send(Server.lobby.host(:pebble, :by_post, format))
  host.send(Server.lobby.add_wild(code))
  code
}

// Starts and finishes this many races, each a rematch of the one before.
fn play_alone(host: TestClient, count: Int) {
  var code = lobby_with_a_wild_one(host)
  for number in 0..count {
    if number > 0 { code = host.send(Server.lobby.rematch(code)) }
    expect refusal_to_start(host, code) is none
    host.send(Server.turns.give_up(code))
  }
}

test "a host starts at most 200 races in any 24 hours" {
  set_time_limit(2m)
  play(() => {
    (ann, bo) = (joined("ann"), joined("bo"))
    play_alone(ann, 1)
    nine = ann.send(Server.races.time())
    wait(1h)
    play_alone(ann, 199)

    (code, next) = (lobby_with_a_wild_one(ann), lobby_with_a_wild_one(ann))
    lobby_before = look(ann, code)
    expect refusal_to_start(ann, code) == over_the_limit
    kill()
    start([])
    expect refusal_to_start(ann, code) == over_the_limit
    expect look(ann, code) == lobby_before
    race_to([bo, ann], started([copy bo, copy ann]), [16, 9])

    wait_until(ann, nine + 23h + 59m)
    expect refusal_to_start(ann, code) == over_the_limit
    wait_until(ann, nine + 24h)
    expect refusal_to_start(ann, code) is none
    expect refusal_to_start(ann, next) == over_the_limit
    wait_until(ann, nine + 24h + 59m)
    expect refusal_to_start(ann, next) == over_the_limit
    wait_until(ann, nine + 25h + 1s)
    expect refusal_to_start(ann, next) is none
  })
}

test "a start stops counting at the moment that it's 24 hours old" {
  var db = State {}
  for number in 0..200 {
    count_starts(edit db.starts, "ann", "{number}", :one_race, Moment.epoch())
  }

  expect count_starts(edit db.starts, "ann", "R", :one_race, Moment.epoch() + 24h - 1ms) fails _
  count_starts(edit db.starts, "ann", "R", :one_race, Moment.epoch() + 24h)
  expect db.starts.size() == 1
}

test "of three starts that are sent at once with one left, one is made" {
  set_time_limit(2m)
  play(() => {
    ann = joined("ann")
    play_alone(ann, 199)
    codes = List.filled_by(3, _ => lobby_with_a_wild_one(ann))
    refusals = tasks.map_index(3, i => refusal_to_start(ann, codes[i]))
    expect refusals.count(it => it is none) == 1 and refusals.count(it => it == over_the_limit) == 2
  })
}

const cup_over_the_limit = "That cup would take you over 200 races in 24 hours."

test "a cup counts as all of its races when it starts, and never again" {
  set_time_limit(2m)
  play(() => {
    ann = joined("ann")
    play_alone(ann, 196)
    (long, short) = (lobby_with_a_wild_one(ann, :cup_of_5), lobby_with_a_wild_one(ann, :cup_of_3))
    lobby_before = look(ann, long)
    expect refusal_to_start(ann, long) == cup_over_the_limit
    expect look(ann, long) == lobby_before

    expect refusal_to_start(ann, short) is none
    expect refusal_to_start(ann, lobby_with_a_wild_one(ann)) is none
    expect refusal_to_start(ann, lobby_with_a_wild_one(ann)) == over_the_limit
    expect refusal_to_start(ann, long) == cup_over_the_limit

    // The wild one gets 16 each time, so the cup runs to its last race.
    for round in 0..3 {
      expect look(ann, short).round == round
      race_to([copy ann], short, [16])
      if round < 2 { get_ready([copy ann], short) }
    }
  })
}

test "a cup that just fits is counted, and all of its starts lapse together" {
  var db = State {}
  for number in 0..40 {
    count_starts(edit db.starts, "ann", "{number}", :cup_of_5, Moment.epoch() + 1s * number)
  }

  expect count_starts(edit db.starts, "ann", "R", :one_race, Moment.epoch() + 1h) fails _
  count_starts(edit db.starts, "ann", "R", :cup_of_5, Moment.epoch() + 24h)
  expect db.starts.size() == 200
}

test "a cup that its host has left still counts toward their 200" {
  set_time_limit(2m)
  play(() => {
    (cy, bo) = (joined("cy"), joined("bo"))
    cups = List.filled_by(10, _ => started([copy cy, copy bo], pace: :by_post, format: :cup_of_3))
    cy.send(Server.turns.give_up(cups[0]))
    play_alone(cy, 170)
    expect refusal_to_start(cy, lobby_with_a_wild_one(cy)) == over_the_limit
  })
}
