import server/access_test { Customer }
import server/request_search
import server/scenarios { TestClient, anonymous, start }
import server/two_worlds
import ./account { joined, signed_in }
import ./known_luck { Season }
import ./main { play }
import ./people { invited }
import ./lobby
import ./chatter
import ./home
import ./races
import ./scenes {
  choose_today, finished, get_ready, outlook_of, race_to, race_to_the_last_choice, started,
}
import ./turns

// This fails if a user can see or change what's another's, or use what's only for staff. It finds
// each export by itself. What the app is meant to share is listed here.
test "each route keeps users apart" with scenarios {
  set_time_limit(5m)
  access_test.run(play, set_up_users, [
    :shared("/_calls/account/join"),
    :shared("/_calls/reset/*"),
    // A race's code is its invitation.
    :shared_input("/_calls/races/look", "code"),
    :shared_input("/_calls/lobby/join", "code"),
    :shared_input("/_calls/lobby/leave", "code"),
  ])
}

// The test above lets a `:shared` route send anything. This one plays a scene twice, changing only
// a secret, and fails if any route then sends an outsider something different. Copy it for each
// thing that your app hides, such as a private title or a bid.
test "only staff can tell what a member's email address is" with scenarios {
  set_time_limit(5m)
  two_worlds.run(play, worlds => {
    (admin, (bo, _)) = (signed_in("admin"), invited("bo"))
    _ = worlds.secretly_either(
      owner: admin,
      outsiders: [bo, anonymous()],
      () => admin.post_call(Server.people.invite("Ann", "ann@example.com", :member)),
      () => admin.post_call(Server.people.invite("Ann", "amy@example.com", :member)),
    )
  })
}

test "a rival can't tell how long a sleep is, while it lasts" with scenarios {
  set_time_limit(5m)
  two_worlds.run(
    play,
    worlds => {
      (ann, bo, admin) = (joined("ann"), joined("bo"), signed_in("admin"))
      code = started([copy ann, copy bo], pace: :by_post)
      _ = worlds.secretly_either(
        owner: bo,
        outsiders: [copy ann, admin, anonymous()],
        () => bo.post_call(Server.turns.choose(code, 0, :sleep(3))),
        () => bo.post_call(Server.turns.choose(code, 0, :sleep(4))),
      )

      // This stops on the day that Bo wakes in the first world. One more choice would rightly
      // show that, so the calls that make one are left out below.
      for _ in 0..3 { choose_today(ann, code, :walk) }
    },
    except: ["POST /_calls/turns/choose", "POST /_calls/turns/give_up"],
  )
}

test "a rival can't tell a walk from a sleep until the day has passed" with scenarios {
  set_time_limit(5m)
  two_worlds.run(play, worlds => {
    (ann, bo, cy) = (joined("ann"), joined("bo"), joined("cy"))
    code = started([copy ann, copy bo, cy], pace: :by_post)
    _ = worlds.secretly_either(
      owner: bo,
      outsiders: [copy ann],
      () => bo.post_call(Server.turns.choose(code, 0, :walk)),
      () => bo.post_call(Server.turns.choose(code, 0, :sleep(2))),
    )

    choose_today(ann, code, :sleep(1))
  })
}

test "a rival can't tell how long a sleep was to be, if the race ended first" with scenarios {
  set_time_limit(5m)
  two_worlds.run(play, worlds => {
    (ann, bo, admin) = (joined("ann"), joined("bo"), signed_in("admin"))
    code = started([copy ann, copy bo], pace: :by_post)
    race_to_the_last_choice([ann, bo], code, [16, 9])
    _ = worlds.secretly_either(
      owner: bo,
      outsiders: [copy ann, admin, anonymous()],
      () => bo.post_call(Server.turns.choose(code, 8, :sleep(2))),
      () => bo.post_call(Server.turns.choose(code, 8, :sleep(4))),
    )

    expect outlook_of(ann, code).is_over
  })
}

test "nor can they tell that by looking back from a cup's next race" with scenarios {
  set_time_limit(5m)
  two_worlds.run(play, worlds => {
    (ann, bo) = (joined("ann"), joined("bo"))
    code = started([copy ann, copy bo], pace: :by_post, format: :cup_of_3)
    race_to_the_last_choice([ann, bo], code, [16, 9])
    _ = worlds.secretly_either(
      owner: bo,
      outsiders: [copy ann],
      () => bo.post_call(Server.turns.choose(code, 8, :sleep(2))),
      () => bo.post_call(Server.turns.choose(code, 8, :sleep(4))),
    )

    get_ready([copy ann, copy bo], code)
    expect ann.send(Server.races.look_back(code, 0)).is_over
  })
}

// The race waits for Bo at the end, so nothing that the host then sends can make a day pass.
test "even the host can't tell two seasons apart, before or after days have passed" with scenarios {
  set_time_limit(5m)
  (other, days_passed) = each((Season.other_from_day_1, 0), (Season.other_from_day_5, 4))
  two_worlds.run(play, worlds => {
    (ann, bo, admin) = (joined("ann"), joined("bo"), signed_in("admin"))
    _ = worlds.secretly_either(
      owner: bo,
      outsiders: [copy ann, admin, anonymous()],
      () => restart_with(:usual),
      () => restart_with(other),
    )

    code = started([copy ann, copy bo], pace: :by_post)
    for _ in 0..days_passed {
      for racer in [copy ann, copy bo] { choose_today(racer, code, :walk) }
    }

    // So she's awake at the end of one scene, and asleep at the end of the other.
    if days_passed > 0 { choose_today(ann, code, :sleep(2)) }
    expect outlook_of(ann, code).today == days_passed
  })
}

// Here the host's next choice would make days pass, so an export that tried one on a copy of the
// State would show their weather. Making it for real rightly does, so those calls are left out.
test "the last to choose can't tell two seasons apart until they commit" with scenarios {
  set_time_limit(5m)
  two_worlds.run(
    play,
    worlds => {
      (ann, bo) = (joined("ann"), joined("bo"))
      _ = worlds.secretly_either(
        owner: bo,
        outsiders: [copy ann],
        () => restart_with(:usual),
        () => restart_with(:other_from_day_1),
      )

      code = started([copy ann, copy bo], pace: :by_post)
      choose_today(bo, code, :sleep(4))
      _ = started([copy ann], wild_count: 1, pace: :by_post)
    },
    except: ["POST /_calls/turns/choose", "POST /_calls/turns/give_up"],
  )
}

fn restart_with(season: Season) -> scenarios.Reply {
  start(["SEASON={season.name}"])
  anonymous().get("/healthz")
}

// This sends generated requests, moves the clock and restarts the server. It fails on any 500,
// which is what a broken rule gives.
test "no request breaks a rule" (seed: request_search.Seed) with scenarios {
  set_time_limit(5m)
  request_search.run(play, seed, set_up_users)
}

// List what a lower role may use after `except`, so that a route that's added later is refused too.
const only_for_admins = """
  /_calls/people/* except /_calls/people/list /_calls/people/invite /_calls/people/withdraw
  /_calls/people/set_disabled
  """

// This is called for each of two users, on one server. If the test can't make an export work, it
// prints a line to add here, and a release waits for that.
fn set_up_users(name: Str) -> Customer {
  (user, signed_out, admin) = (joined(name), joined("old-{name}"), signed_in("admin"))
  expect signed_out.post("/_calls/sign_out", "").status() == 204
  ((clerk, _), (leaver, leaver_id)) =
    (invited("clerk-{name}", :staff), invited("left-{name}", :staff))
  friend = joined("friend-{name}")
  joined("spare-{name}").send(Server.account.change_password("a-password", "another-password"))
  set_up_races(name, user, friend, leaver)
  Customer {
    people: [user, friend],
    staff: [copy admin, copy clerk],  // They may see every user's data.
    staff_only: ["/_calls/people/*"],
    refused: [(signed_out, "/_calls/account/my_name"), (clerk, only_for_admins)],
    leavers: [(leaver, admin.new_call(Server.people.set_disabled(leaver_id, true)))],
  }
}

fn set_up_races(name: Str, host: TestClient, friend: TestClient, leaver: TestClient) {
  _ = host.send(Server.lobby.rematch(finished([copy host, copy friend])))

  running = started([copy host, copy friend, copy leaver], pace: :by_post)
  choose_today(friend, running, :sleep(2))

  in_break = started([copy host, copy friend], pace: :by_post, format: :cup_of_3)
  race_to([copy host, copy friend], in_break, [16, 16])
  get_ready([copy friend], in_break)
  _ = host.send(Server.races.look_back(in_break, 0))

  gathering = host.send(Server.lobby.host(:log, :unhurried))
  friend.send(Server.lobby.join(gathering))
  friend.send(Server.lobby.leave(gathering))
  friend.send(Server.lobby.join(gathering))
  host.send(Server.lobby.add_wild(gathering))
  host.send(Server.lobby.remove(gathering, "Sphagnum"))
  for race in host.send(Server.home.list()) {
    host.send(Server.chatter.say(race.code, "Rain is coming, says {name}."))
  }
}
