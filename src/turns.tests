// known_luck.tests has the weather that these scenes are played in.
import tasks
import server/scenarios { anonymous, kill, move_clock, start, wait }
import ./account { joined, signed_in }
import ./lobby
import ./main { play }
import ./people
import ./races
import ./scenes { choose_today, id_in, line_up, look, outlook_of, race_to, started }

with scenarios

test "two friends race to the finish, after which nobody can choose" {
  play(() => {
    (ann, bo) = (joined("ann"), joined("bo"))
    code = started([ann, bo])
    race_to([ann, bo], code, [16, 9])
    seen = outlook_of(bo, code)
    expect seen.is_over and seen.today == 10 and seen.position(0) == 16 and seen.position(1) == 9
    expect look(bo, code).stage is :finished(_, [1, 2])
    expect choose_today(ann, code, :walk) fails e and e.message == "That race is over."
  })
}

test "only the host starts a race, once, with the rivals that they saw" {
  play(() => {
    (ann, bo) = (joined("ann"), joined("bo"))
    code = ann.send(Server.lobby.host(:log, :brisk))
    alone = Server.turns.start(code, line_up(ann, code))
    expect ann.send(alone) fails e and e.message.contains("You need a rival.")
    bo.send(Server.lobby.join(code))
    expect ann.send(alone) fails e and e.message.contains("Someone has just joined or left.")
    expect bo.send(Server.turns.choose(code, 0, :walk)) fails e
      and e.message == "That race hasn't started yet."

    together = Server.turns.start(code, line_up(ann, code))
    expect bo.send(together) fails e and e.message == "Only the host can do that."
    ann.send(together)
    for call in [
      together,
      Server.lobby.add_wild(code),
      Server.lobby.remove(code, id_in(bo, code)),
      Server.lobby.call_off(code),
      Server.lobby.leave(code),
    ] {
      expect ann.send(call) fails e and e.message == "That race has already started."
    }
  })
}

test "a stranger can't see, join or play a race that has started" {
  play(() => {
    (ann, stranger) = (joined("ann"), joined("mal"))
    code = started([ann], wild_count: 1)
    expect look(stranger, code) fails e and e.kind is :not_found
    expect stranger.send(Server.lobby.join(code)) fails e and e.kind is :not_found
    expect stranger.send(Server.turns.choose(code, 0, :walk)) fails e and e.kind is :not_found
    expect stranger.send(Server.turns.give_up(code)) fails e and e.kind is :not_found
    expect anonymous().send(Server.races.look(code)) fails e and e.kind is :signed_out
  })
}

test "a sleep can't be changed or shortened, even after a restart" {
  play(() => {
    (ann, bo) = (joined("ann"), joined("bo"))
    code = started([ann, bo])
    choose_today(ann, code, :sleep(4))
    expect choose_today(ann, code, :sleep(1)) fails e and e.message.contains("a choice is final")
    choose_today(bo, code, :walk)
    kill()
    start([])
    expect choose_today(ann, code, :walk) fails e and e.message.contains("a choice is final")
    expect outlook_of(ann, code).plan == [:sleep, :sleep, :sleep, :wake(4)]
  })
}

test "a choice that was made for another day isn't counted" {
  play(() => {
    (ann, bo) = (joined("ann"), joined("bo"))
    code = started([ann, bo])
    for racer in [copy ann, bo] { choose_today(racer, code, :walk) }
    expect ann.send(Server.turns.choose(code, each(0, 2, -1), :walk)) fails e
      and e.message.contains("The race has moved on")
    expect outlook_of(ann, code).is_my_turn()
  })
}

test "when everyone chooses at once, and twice over, each choice counts once" {
  play(() => {
    simulate(only: [], () => {
      people = ["ann", "bo", "cy"].map(name => joined(name))
      code = started(people)
      walking = Server.turns.choose(code, 0, :walk)
      replies = tasks.map_index(6, i => people[i % 3].post_call(walking))
      expect replies.count(it => it.status() == 200) == 3
      seen = outlook_of(people[0], code)
      expect seen.today == 1 and seen.lanes.all(it => it.deeds == [:walk] and not it.is_committed)
    })
  })
}

test "a wild tardigrade plays while its rival sleeps" {
  play(() => {
    ann = joined("ann")
    code = started([ann], wild_count: 1)
    choose_today(ann, code, :sleep(4))
    seen = outlook_of(ann, code)

    // It has glimpsed the rain on day 5.
    expect seen.today == 5 and seen.lanes[1].deeds[4] == :wake(4) and seen.lanes[1].is_committed
  })
}

// ## The clock, and leaving

test "when time runs out, instinct chooses only for those who haven't" {
  play(() => {
    (ann, bo) = (joined("ann"), joined("bo"))
    code = started([ann, bo], pace: :brisk)
    wait(30s)
    choose_today(ann, code, :walk)
    wait(28s)
    expect outlook_of(bo, code).is_my_turn() and outlook_of(bo, code).today == 0

    // Ann's choice didn't restart the clock, but the new day does.
    wait(3s)
    expect outlook_of(bo, code).plan == [:sleep, :sleep, :sleep, :wake(4)]
    expect outlook_of(ann, code).lanes[0].deeds == [:walk]
    wait(57s)
    expect outlook_of(ann, code).is_my_turn() and outlook_of(ann, code).today == 1
  })
}

test "a long outage costs one choice, and not the race" {
  play(() => {
    (ann, bo) = (joined("ann"), joined("bo"))
    code = started([ann, bo], pace: :brisk)
    choose_today(ann, code, :walk)
    kill()
    wait(3h)
    start([])
    wait(2s)
    expect outlook_of(ann, code).is_my_turn() and outlook_of(ann, code).today == 1
  })
}

test "a choice that comes after the deadline isn't counted" {
  play(() => {
    (ann, bo) = (joined("ann"), joined("bo"))
    code = started([ann, bo], pace: :brisk)
    move_clock(61s)
    expect ann.send(Server.turns.choose(code, 0, :walk)) fails e
      and (e.message.contains("Your time ran out") or e.message.contains("has moved on"))
    wait(1m)
    expect outlook_of(ann, code).lanes[0].deeds[0] == :sleep
  })
}

test "a race that everyone forgets plays itself out" {
  play(() => {
    ann = joined("ann")
    code = started([ann, joined("bo")], pace: :brisk)
    wait(21m)
    expect outlook_of(ann, code).is_over
  })
}

test "someone who gives up keeps their sleep, can watch, and holds nobody up" {
  play(() => {
    (ann, bo) = (joined("ann"), joined("bo"))
    code = started([ann, bo])
    choose_today(bo, code, :sleep(1))
    bo.send(Server.turns.give_up(code))
    expect choose_today(bo, code, :walk) fails e and e.message == "You've left that race."

    choose_today(ann, code, :sleep(4))
    expect outlook_of(bo, code).today == 5
    expect outlook_of(bo, code).lanes[1].deeds[..2] == [:sleep, :wake(1)]

    ann.send(Server.turns.give_up(code))
    expect outlook_of(ann, code).is_over
  })
}

test "a choice is saved once, even if the server crashes or its disk fails" {
  play(() => {
    (ann, bo) = (joined("ann"), joined("bo"))
    code = started([ann, bo], pace: :by_post)
    choose_today(bo, code, :sleep(4))
    same_call = ann.with_header("idempotency-key", "first-choice")
    _ = simulate(() => same_call.post_call(Server.turns.choose(code, 0, :sleep(2))))
    same_call.send(Server.turns.choose(code, 0, :sleep(2)))
    seen = outlook_of(ann, code)
    expect seen.today == 3 and seen.position(0) == 4 and seen.is_my_turn()
  })
}

test "a race waits out a disabled racer's clock, as it does anyone's" {
  play(() => {
    (ann, bo, admin) = (joined("ann"), joined("bo"), signed_in("admin"))
    code = started([ann, copy bo], pace: :brisk)
    admin.send(Server.people.set_disabled(id_in(ann, code), true))
    choose_today(bo, code, :walk)
    wait(58s)
    expect outlook_of(bo, code).today == 0
    wait(4s)
    expect outlook_of(bo, code).today == 1
  })
}
