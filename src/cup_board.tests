// These read back what a cup's screen shows. known_luck.tests has the weather.
import test_tabs { css, role }
import server/scenarios { becomes_true, kill, start, wait }
import ../share/courses { Format }
import ./account { joined }
import ./chatter
import ./lobby
import ./main { play }
import ./scenes { get_ready, line_up, outlook_of, play_races, race_to, standings, started, timers }
import ./turns

with scenarios, test_tabs

test "the standings have each race's points, and the cup's winner is announced" {
  play(() => {
    people = ["ann", "bo", "cy"].map(name => joined(name))
    code = started(people, format: :cup_of_3)
    play_races(people, code, [[16, 14, 9], [9, 16, 16]])
    tab = people[1].open_tab("/races/{code}")
    expect tab.is_visible("Race 2 of 3") and tab.is_visible("bo and cy share race 2!")
    expect tab.texts(css(".standings th")) == ["Place", "Racer", "1", "2", "3", "Points", "Steps"]
    expect standings(tab) == ["1st bo 2 3 – 5 30", "2nd ann 4 0 – 4 25", "3rd cy 0 3 – 3 25"]
    expect tab.count(css(".champions")) == 0

    get_ready(people, code)
    race_to(people, code, [16, 1, 14])
    expect becomes_true(12s, () => tab.is_visible("ann wins the cup!"))
    expect standings(tab) == ["1st ann 4 0 4 8 41", "2nd cy 0 3 2 5 39", "3rd bo 2 3 0 5 31"]
    expect tab.count(css(".champions svg")) == 1 and not tab.has_text(css("main"), "catch up")
    expect tab.is_visible("Race again") and not tab.is_visible(role(:button, "Ready"))
    expect not tab.is_visible("Leave the cup")
    expect people[0].open_tab("/races/{code}").is_visible("You win the cup!")
  })
}

test "racers who are level on points both win, unless steps part them" {
  (anns_steps, announcement) = each((9, "ann and bo win the cup!"), (1, "bo wins the cup!"))
  play(() => {
    people = [joined("ann"), joined("bo")]
    code = started(people, format: :cup_of_3)
    play_races(people, code, [[16, 9], [16, 16], [anns_steps, 16]])
    expect people[0].open_tab("/races/{code}").is_visible(announcement)
  })
}

test "a cup that ends early says why, and after which race, even to someone who is looking back" {
  (format, race_count) = each((Format.cup_of_3, 2), (Format.cup_of_5, 3))
  play(() => {
    people = [joined("ann"), joined("bo")]
    code = started(people, format: format)
    play_races(people, code, List<List<Int>>.filled(race_count, [14, 16]))
    tab = people[0].open_tab("/races/{code}")
    reason = "Nobody could catch up, so the cup ended after race {race_count}."
    expect tab.texts(css(".champions :is(h2, p)")) == ["bo wins the cup!", reason]
    tab.click("Race 1")
    expect tab.is_visible("bo wins race 1!") and tab.is_visible(reason)
  })
}

test "a break shows the result, the time left and who is ready, and then screens move on" {
  set_time_limit(2m)
  play(() => {
    people = [joined("ann"), joined("bo")]
    code = started(people, format: :cup_of_3)
    race_to(people, code, [16, 16])
    first = people[0].open_tab("/races/{code}")
    expect first.is_visible("Waiting for ann and bo.") and not first.is_visible("Race again")
    first.click("Ready")
    expect first.is_visible("You're ready") and not first.is_visible(role(:button, "Ready"))
    first.close()

    kill()
    start([])
    wait(9m + 50s)
    (ann, bo) = (people[0].open_tab("/races/{code}"), people[1].open_tab("/races/{code}"))
    expect ann.title() == "Wake Me When It Rains" and bo.title().starts_with("Your move!")
    bo.type("Say something", "One mom")
    expect becomes_true(10s, () => timers(bo) == ["0:01"])
    expect bo.texts(css(".readiness")) == ["Ready: ann. Waiting for bo."]
    expect bo.texts(css(".places .steps")) == ["16 steps", "16 steps"]
    wait(3s)
    for tab in [copy ann, copy bo] {
      expect tab.is_visible("Race 2 of 3") and tab.is_visible("Day 1 of 21")
    }

    expect bo.value("Say something") == "One mom"
    bo.click("Walk")
    bo.click("Take the step")
    expect outlook_of(people[1], code).plan == [:walk]
  })
}

test "leaving in a break is leaving the cup, and the race that's over keeps its story" {
  play(() => {
    people = [joined("ann"), joined("bo")]
    code = started(people, format: :cup_of_3)
    race_to(people, code, [9, 16])
    tab = people[1].open_tab("/races/{code}")
    tab.click("Leave the cup")
    tab.click("Leave")
    expect tab.is_visible("You've left this cup, so instinct is playing for you.")
    expect tab.is_visible("Waiting for ann.") and not tab.is_visible(role(:button, "Ready"))
    expect tab.is_visible("You win race 1!") and tab.texts(css(".tag")) == ["you"]

    get_ready(people[..1], code)
    race_to(people, code, [1])
    tab.reload()
    expect tab.is_visible("bo wins race 2!") and tab.is_visible("bo wins the cup!")
    expect tab.texts(css(".tag")) == ["left"]
  })
}

test "a racer reads the lobby's chatter and replays race 1, until race 3 calls them back" {
  play(() => {
    people = ["ann", "bo", "cy"].map(name => joined(name))
    code = people[0].send(Server.lobby.host(:pebble, :unhurried, :cup_of_3))
    for guest in people[1..] { guest.send(Server.lobby.join(code)) }
    people[2].send(Server.chatter.say(code, "Good luck!"))
    people[0].send(Server.turns.start(code, line_up(people[0], code)))
    race_to(people, code, [16, 14, 9])
    get_ready(people, code)

    tab = people[0].open_tab("/races/{code}")
    expect tab.is_visible("Race 2 of 3") and tab.texts(css(".remarks p")) == ["cy Good luck!"]
    tab.click("Race 1")
    expect tab.is_visible("Race 1 of 3") and tab.is_visible("You win race 1!")
    expect tab.count(css(".day.wet")) == 9 and tab.count(css(".day.dry")) == 12
    expect tab.count(css("[role=timer]")) == 1
      and tab.count(css(".return-notice [role=timer]")) == 1
    expect not tab.is_visible("Race again")
    tab.click("Watch it again")
    expect tab.texts(css(".score b")) == ["0", "0", "0"]
    wait(9s)
    expect tab.texts(css(".score b")) == ["16", "14", "9"]

    tab.click("Race 2")
    expect tab.is_visible("Your move") and tab.count(css(".day.wet, .day.dry")) == 6
    tab.click("Race 1")
    race_to(people, code, [9, 16, 16])
    get_ready(people, code)
    expect becomes_true(2s, () => tab.is_visible("Race 3 of 3"))
    expect tab.is_visible("Your move")
  })
}

test "six racers and five races fit a phone" {
  set_time_limit(2m)
  play(() => {
    people = ["Ann", "Bo", "Cy", "Dimitri", "Eve", "Flo"].map(
      name => joined(name.lower_ascii(), called: name)
    )
    code = started(people, format: :cup_of_5)

    // Each race has another winner, so every column has a 10 in it.
    play_races(people, code, List.filled_by(5, round => List.filled_by(6, seat => if seat == round {
      16
    } else {
      14
    })))

    tab = people[0].open_tab("/races/{code}")
    expect standings(tab)[4..] == ["1st Eve 4 4 4 4 10 26 72", "6th Flo 4 4 4 4 4 20 70"]
    for width in [320, 375, 560, 1000] {
      tab.resize(width, 740)
      expect not tab.overflows_horizontally(
        css("html, [role=tablist], .standings, .standings div, th, td")
      )
      expect tab.bounding_box(css("th", text: "Racer")).width >= 64.0
    }
  })
}

test "a phone sets each race's points clearly apart" {
  set_time_limit(2m)
  play(() => {
    people = ["ann", "bo", "cy", "di", "eve", "flo"].map(name => joined(name))
    code = started(people, format: :cup_of_5)
    play_races(people, code, [
      [16, 14, 9, 9, 1, 1],
      [9, 16, 16, 14, 14, 1],
      [1, 16, 14, 14, 9, 1],
      [16, 1, 9, 14, 14, 14],
      [16, 9, 14, 1, 14, 14],
    ])

    tab = people[0].open_tab("/races/{code}")
    expect standings(tab)[0] == "1st ann 10 2 1 10 10 33 58"
    tab.resize(390, 740)
    numbers = tab.bounding_boxes(css(".standings .points"))[..5]

    // Each gap is at least as wide as the "10".
    for i in 1..5 {
      expect numbers[i].x - (numbers[i - 1].x + numbers[i - 1].width) >= numbers[0].width
    }

    tab.resize(320, 740)
    expect not tab.overflows_horizontally(css("html, .standings, .standings div, th, td"))
  })
}

test "pressing things at random never breaks a cup's screen" {
  set_time_limit(5m)
  play(() => {
    ann = joined("ann")
    code = started([ann], wild_count: 1, format: :cup_of_5)
    play_races([ann], code, [[16], [16]])
    ann.open_tab("/races/{code}").run_random_steps(60)
  })
}
