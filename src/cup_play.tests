// These play cups on the server. known_luck.tests has the weather.
import tasks
import server/scenarios { TestClient, kill, start, wait }
import ../share/moves { Choice }
import ./account { joined }
import ./chatter
import ./lobby
import ./main { play }
import ./races
import ./scenes {
  choose_today, get_ready, look, outlook_of, play_races, race_to, started, wait_until,
}
import ./turns

with scenarios

// Each seat's place, points and steps.
fn lines(client: TestClient, code: Str) -> List<(Int, Int, Int)> {
  look(client, code).standings.map(it => (it.place, it.points, it.steps))
}

test "a cup's standings change only as each of its races ends" {
  play(() => {
    people = ["ann", "bo", "cy"].map(name => joined(name))
    code = started(people, format: :cup_of_3)
    race_to(people, code, [16, 14, 9])
    after_one = lines(people[1], code)
    expect after_one == [(1, 4, 16), (2, 2, 14), (3, 0, 9)]

    get_ready(people, code)
    seen = outlook_of(people[1], code)
    expect seen.today == 0 and seen.position(0) == 0 and seen.is_my_turn()
    for (seat, choice) in [
      (0, Choice.sleep(2)), (1, :sleep(4)), (2, :sleep(4)), (0, :walk),
      (0, :sleep(3)), (1, :sleep(4)), (2, :sleep(4)), (0, :sleep(3)),
    ] {
      expect lines(people[1], code) == after_one
      choose_today(people[seat], code, choice)
    }

    expect lines(people[1], code).map(it => it.1) == [4, 5, 3]
    get_ready(people, code)
    race_to(people, code, [16, 1, 14])
    expect lines(people[1], code) == [(1, 8, 41), (3, 5, 31), (2, 5, 39)]
    expect look(people[1], code).stage is :finished(_, _)
  })
}

test "a cup ends early only if its leader can't be caught, and then no race starts" {
  (second_race, ends) = each<(List<Int>, Bool)>(([16, 9, 14], true), ([16, 14, 9], false))
  play(() => {
    people = ["ann", "bo", "cy"].map(name => joined(name))
    code = started(people, format: :cup_of_3)
    play_races(people, code, [[16, 14, 9], second_race])
    after_two = look(people[0], code)
    if ends {
      expect after_two.stage is :finished(_, _)
      expect lines(people[0], code) == [(1, 8, 32), (2, 2, 23), (2, 2, 23)]
      expect get_ready(people, code) fails _
      wait(24h)
      expect look(people[0], code) == after_two
    } else {
      expect after_two.standings.map(it => it.points) == [8, 4, 0]
      get_ready(people, code)
      expect look(people[0], code).round == 2
    }
  })
}

test "a cup of 5 ends after three straight wins" {
  play(() => {
    people = [joined("ann"), joined("bo")]
    code = started(people, format: :cup_of_5)
    play_races(people, code, [[16, 9], [16, 9], [16, 9]])
    expect look(people[0], code).stage is :finished(_, _)
    expect lines(people[0], code) == [(1, 6, 48), (2, 0, 27)]
  })
}

// ## Breaks

test "a break lasts its full time, and late calls count for nothing" {
  play(() => {
    (ann, bo) = (joined("ann"), joined("bo"))
    code = started([ann, bo], format: :cup_of_3)
    race_to([ann, bo], code, [16, 16])
    :in_break(deadline, []) = look(ann, code).stage else panic("it's the break")
    expect 10m - 1s < deadline - ann.send(Server.races.time()) <= 10m
    expect choose_today(bo, code, :walk) fails e and e.message == "That race is over."

    get_ready([ann, ann], code)
    kill()
    start([])
    wait_until(ann, deadline - 1s)
    expect look(bo, code).stage == :in_break(deadline, [0])
    wait(1100ms)
    expect look(bo, code).stage is :running(due) and deadline + 10m <= due < deadline + 10m + 1s
    expect bo.send(Server.turns.choose(code, 0, :walk, 0)) fails e
      and e.message == "That race is over."
    expect get_ready([bo], code) fails e and e.message == "That break is over."

    race_to([ann, bo], code, [16, 16])
    get_ready([ann], code)
    expect bo.send(Server.turns.ready(code, 0)) fails e and e.message == "That break is over."
    :in_break(old_deadline, [0]) = look(ann, code).stage else panic("it's the second break")

    wait(1m)
    get_ready([bo], code)
    third = look(ann, code)
    expect third.round == 2 and third.stage is :running(_)
    wait_until(ann, old_deadline + 30s)
    expect look(ann, code) == third
  })
}

test "when everyone is ready at once, and twice over, one race starts" {
  set_time_limit(2m)
  play(() => {
    people = ["ann", "bo", "cy"].map(name => joined(name))
    code = started(people, format: :cup_of_5)
    race_to(people, code, [16, 16, 16])
    simulate(only: [], () => {
      _ = tasks.map_index(6, i => people[i % 3].post_call(Server.turns.ready(code, 0)))
    })

    race = look(people[0], code)
    expect race.round == 1 and race.stage is :running(_) and race.results.size == 1
  })
}

test "the last Ready starts one race, even if the server crashes or its disk fails" {
  set_time_limit(2m)
  play(() => {
    ann = joined("ann")
    code = started([ann], wild_count: 1, pace: :by_post, format: :cup_of_3)
    race_to([ann], code, [16])
    same_call = ann.with_header("idempotency-key", "ready")
    _ = simulate(() => same_call.post_call(Server.turns.ready(code, 0)))
    same_call.send(Server.turns.ready(code, 0))
    expect look(ann, code).round == 1 and lines(ann, code) == [(1, 1, 16), (1, 1, 16)]
  })
}

test "a long outage ends one break, and a cup that everyone forgets plays itself out" {
  play(() => {
    (ann, bo) = (joined("ann"), joined("bo"))
    code = started([ann, bo], pace: :brisk, format: :cup_of_3)
    race_to([ann, bo], code, [16, 16])
    kill()
    wait(3h)
    start([])
    wait(55s)
    expect look(ann, code).round == 1 and outlook_of(ann, code).today == 0
    wait(45m)
    expect look(ann, code).stage is :finished(_, _)
  })
}

// ## Leaving

test "someone who leaves in a break holds nobody up, and instinct scores for them" {
  play(() => {
    (ann, bo) = (joined("ann"), joined("bo"))
    code = started([ann, bo], format: :cup_of_3)
    race_to([ann, bo], code, [9, 16])
    get_ready([ann], code)
    bo.send(Server.turns.give_up(code))
    expect look(ann, code).round == 1
    expect choose_today(bo, code, :walk) fails e and e.message == "You've left that race."

    race_to([ann], code, [1])
    expect look(bo, code).stage is :finished(_, _) and lines(bo, code) == [(2, 0, 10), (1, 4, 32)]
  })
}

test "a host who leaves has left the whole cup, and its break still waits for the others" {
  play(() => {
    (ann, bo) = (joined("ann"), joined("bo"))
    code = started([ann, bo], format: :cup_of_5)
    race_to([ann, bo], code, [16, 16])
    stage = look(bo, code).stage
    ann.send(Server.turns.give_up(code))
    expect look(bo, code).stage == stage
    expect get_ready([ann], code) fails e and e.kind is :forbidden

    bo.send(Server.turns.give_up(code))
    expect look(bo, code).stage is :finished(_, _)
  })
}

test "if everyone has left, the rest of the cup is played at once" {
  play(() => {
    ann = joined("ann")
    code = started([ann], wild_count: 5, format: :cup_of_5)
    ann.send(Server.turns.give_up(code))
    race = look(ann, code)
    expect race.stage is :finished(_, _) and race.results.size >= 3
    expect race.standings.sum(it => it.points) == 30 * race.results.size
  })
}

// ## Secrets

test "a racer can look back at a cup's earlier races, but not ahead" {
  play(() => {
    people = ["ann", "bo", "cy"].map(name => joined(name))
    (ann, code) = (copy people[0], started(people, format: :cup_of_3))
    race_to(people, code, [16, 14, 9])
    first = outlook_of(ann, code)
    expect ann.send(Server.races.look_back(code, 1)) fails e and e.kind is :not_found

    get_ready(people, code)
    expect ann.send(Server.races.look_back(code, 0)) == first
    expect first.days.all(it => it.weather is not none)
    expect first.lanes[2].deeds[8..] == [:sleep, :sleep]
    expect outlook_of(ann, code).days.count(it => it.weather is not none) == 6
    expect ann.send(Server.races.look_back(code, each(2, 3, -1))) fails e and e.kind is :not_found
  })
}

fn expect_kept_out(stranger: TestClient, code: Str) {
  expect stranger.send(Server.lobby.join(code)) fails e and e.kind is :not_found
  expect stranger.send(Server.lobby.rematch(code)) fails e and e.kind is :not_found
  expect look(stranger, code) fails e and e.kind is :not_found
  expect stranger.send(Server.chatter.list(code)) fails e and e.kind is :not_found
  for round in 0..3 {
    expect stranger.send(Server.turns.ready(code, round)) fails e and e.kind is :not_found
    expect stranger.send(Server.races.look_back(code, round)) fails e and e.kind is :not_found
  }
}

test "a stranger with the link is kept out in a race, in a break and afterwards" {
  play(() => {
    (people, di) = ([joined("ann"), joined("bo")], joined("di"))
    code = started(people, format: :cup_of_3)
    for round in 0..2 {
      if round > 0 { get_ready(people, code) }
      expect_kept_out(di, code)
      race_to(people, code, [16, 9])
      expect_kept_out(di, code)
    }
  })
}
