// These read back what the race's screen shows. known_luck.tests has the weather.
import test_tabs { BrowserTab, css, open_tab }
import server/scenarios { becomes_true, start, wait }
import ../share/moves { Choice }
import ./account { join_by_form, joined }
import ./lobby
import ./main { play }
import ./scenes { choose_today, outlook_of, race_to, started, timers }

with scenarios, test_tabs

fn scores(tab: BrowserTab) -> List<Text> { tab.texts(css(".score b")) }
fn statuses(tab: BrowserTab) -> List<Text> { tab.texts(css(".doing")) }

test "the race begins on everyone's screen when the host starts it" {
  play(() => {
    host = joined("ann")
    address = "/races/{host.send(Server.lobby.host(:pebble, :brisk))}"
    (ann, bo) = (host.open_tab(address), joined("bo").open_tab(address))
    expect ann.is_disabled("Start the race")
    bo.click("Join the race")
    wait(2s)
    ann.click("Start the race")
    expect becomes_true(1s, () => bo.is_visible("Day 1 of 21"))
    expect scores(bo) == ["0", "0"] and statuses(bo) == ["Choosing…", "Choosing…"]
    wait(20500ms)
    expect timers(bo) == ["0:40"]
  })
}

test "README.md's first race goes as it says" {
  play(() => {
    tab = open_tab("/")
    join_by_form(tab, "Ann")
    for button in ["The Pebble", "Open the race", "Add a wild one", "Start the race"] {
      tab.click(button)
      wait(1s)
    }

    expect tab.is_visible("Day 1 of 21") and tab.texts(css(".lane strong")) == ["Ann", "Sphagnum"]
    tab.click("Sleep 2 days")
    tab.click("Curl up for 2 days")
    expect becomes_true(5s, () => tab.is_visible("Your move"))
    expect tab.is_visible("Day 4 of 21") and scores(tab)[0] == "4"
  })
}

test "the track shows where everyone is, and only your own waking day" {
  play(() => {
    (ann, bo, cy) = (joined("ann"), joined("bo"), joined("cy"))
    code = started([ann, bo, cy])
    choose_today(ann, code, :sleep(4))
    choose_today(bo, code, :sleep(2))
    choose_today(cy, code, :sleep(1))
    choose_today(cy, code, :walk)
    choose_today(cy, code, :walk)

    tab = bo.open_tab("/races/{code}")
    expect tab.is_visible("Day 4 of 21") and tab.is_visible("Yesterday was wet.")
    expect tab.texts(css(".lane strong")) == ["ann", "bo", "cy"]
    expect scores(tab) == ["0", "4", "1"] and tab.texts(css(".change")) == ["+4", "+1"]
    expect statuses(tab) == ["Has slept 3 days", "Choosing…", "Has chosen"]
    expect tab.attribute(css(".lane.seat-1 .pawn"), "style")?.contains("left: 28.57") == true
    expect tab.count(css(".curled")) == 1 and tab.count(css(".lane.seat-0 .curled")) == 1
    expect statuses(ann.open_tab("/races/{code}"))[0] == "Wakes on day 5"
  })
}

fn almanac(tab: BrowserTab) -> List<Text> { tab.texts(css(".day .sr-only")) }

test "the almanac shows your own glimpses, and the odds that follow from them" {
  play(() => {
    (ann, bo) = (joined("ann"), joined("bo"))
    code = started([ann, bo])
    expect almanac(ann.open_tab("/races/{code}"))[1..5] == [
      "Day 2: 40% chance of rain",
      "Day 3: wet, glimpsed by you",
      "Day 4: dry, glimpsed by you",
      "Day 5: 40% chance of rain",
    ]

    for racer in [ann, copy bo] { choose_today(racer, code, :walk) }
    days = almanac(bo.open_tab("/races/{code}"))
    expect days.size == 21
      and days[..3] == ["Day 1: wet", "Day 2: dry, glimpsed by you", "Day 3: 25% chance of rain"]
    expect days[7] == "Day 8: 40% chance of rain"
  })
}

test "the sky and the almanac's squares are drawn for the right weather" {
  play(() => {
    (ann, bo) = (joined("ann"), joined("bo"))
    code = started([ann, bo])
    for racer in [copy ann, bo] { choose_today(racer, code, :sleep(1)) }
    tab = ann.open_tab("/races/{code}")
    expect tab.count(css(".sky.dry")) == 1 and tab.count(css(".rain")) == 0
    expect tab.texts(css(".day.wet .date")) == ["1", "3", "10", "17"]
    expect tab.texts(css(".day.dry .date")) == ["2", "4", "11", "18"]
    expect tab.texts(css(".day .odds"))[..4] == ["33%", "33%", "33%", "40%"]
    expect tab.count(css(".day .eye.seat-0")) == 6 and tab.count(css(".day .eye")) == 6

    // The app's own icon is the rain cloud.
    rain_cloud = tab.attribute(css(".brand path"), "d")
    expect tab.attribute(css(".day:nth-child(1) > svg path"), "d") == rain_cloud
    expect tab.attribute(css(".day:nth-child(2) > svg path"), "d") != rain_cloud
  })
}

test "a racer who has chosen is told just whom the race is waiting for" {
  play(() => {
    people = ["ann", "bo", "cy", "di"].map(name => joined(name))
    code = started(people, wild_count: 1)
    for seat in [0, 2] { choose_today(people[seat], code, :walk) }
    tab = people[0].open_tab("/races/{code}")
    expect tab.is_visible("You're walking today") and tab.is_visible("Waiting for bo and di.")
  })
}

test "a racer weighs their choices, commits to one, and waits" {
  play(() => {
    (ann, bo) = (joined("ann"), joined("bo"))
    code = started([ann, bo])
    for racer in [copy ann, copy bo] { choose_today(racer, code, :walk) }
    tab = ann.open_tab("/races/{code}")
    expect tab.texts(css(".gain")) == ["+1", "+2", "+4", "+6", "+8"]
    expect tab.texts(css(".when"))[..3] == ["Today", "Wake on day 3", "Wake on day 4"]
    expect tab.texts(css(".chance"))
      == ["25% wet", "Surely wet", "Surely dry", "25% wet", "25% wet"]
    expect tab.attribute(css("#bet-0 .gauge i"), "style")?.contains("width: 25%") == true
    expect tab.is_disabled("Pick a move")

    tab.click("Sleep 1 day")
    expect tab.is_visible("It will rain on day 3, so you'll be at step 3.")
    tab.click("Sleep 2 days")
    expect tab.is_visible("It won't rain on day 4, so you'll be at the start.")
    tab.click("Sleep 3 days")
    expect tab.is_visible("If it rains on day 5 you'll be at step 7, and if not, at the start.")
    expect tab.texts(css(".day.bet .date")) == ["5"]
    expect tab.texts(css(".day[aria-current] .date")) == ["2"]

    tab.click("Curl up for 3 days")
    expect tab.is_visible("Curled up until day 5") and tab.is_visible("Waiting for bo.")
    expect tab.has_text(css(".hope"), "25% wet, with 6 steps stored up.")
    expect not tab.is_visible("Walk")
  })
}

test "a choice that could reach the finish says so" {
  play(() => {
    people = [joined("ann"), joined("bo")]
    code = started(people)
    for racer in people { choose_today(racer, code, :sleep(4)) }
    tab = people[0].open_tab("/races/{code}")
    expect tab.is_visible("Day 6 of 21") and scores(tab)[0] == "8"
    tab.click("Sleep 4 days")
    expect tab.is_visible("It will rain on day 10, so you'll be at the finish.")
    tab.click("Sleep 3 days")
    expect tab.is_visible("If it rains on day 9 you'll be at the finish, and if not, at step 7.")
  })
}

test "a choice counts once, whatever the network does" {
  play(() => {
    (ann, bo) = (joined("ann"), joined("bo"))
    code = started([ann, bo])
    choose_today(bo, code, :sleep(4))
    tab = ann.open_tab("/races/{code}")
    tab.click("Walk")
    tab.set_network(each(:lost_request(1), :lost_reply(1), :repeat(5s)))
    tab.click("Take the step")
    wait(45s)
    expect tab.is_visible("Day 2 of 21") and scores(tab) == ["1", "0"]
    expect tab.is_disabled("Pick a move")
  })
}

test "a choice from a screen that's behind is refused, with the reason" {
  play(() => {
    (ann, bo) = (joined("ann"), joined("bo"))
    code = started([ann, bo])
    tab = ann.open_tab("/races/{code}")
    tab.click("Sleep 4 days")
    tab.set_network(:late_request(3s))
    tab.click("Curl up for 4 days")
    for racer in [ann, bo] { choose_today(racer, code, :walk) }
    expect becomes_true(10s, () => tab.has_text(css("body"), "The race has moved on"))
    wait(10s)
    expect tab.is_visible("Day 2 of 21") and tab.is_visible("Your move")
  })
}

test "near the season's end, a sleep that wouldn't fit can't be picked" {
  play(() => {
    (ann, bo) = (joined("ann"), joined("bo"))
    code = started([ann, bo])
    for _ in 0..18 {
      for racer in [copy ann, copy bo] { choose_today(racer, code, :walk) }
    }

    tab = ann.open_tab("/races/{code}")
    expect tab.is_enabled("Sleep 2 days") and tab.is_disabled("Sleep 3 days")
    expect choose_today(ann, code, :sleep(3)) fails e and e.message.contains("The season would end")
  })
}

test "days that are skipped play out one at a time, and the story tells of each" {
  play(() => {
    (ann, bo) = (joined("ann"), joined("bo"))
    code = started([ann, bo])
    choose_today(ann, code, :sleep(3))
    for choice in [Choice.sleep(1), :walk, :walk, :sleep(4)] { choose_today(bo, code, choice) }
    tab = ann.open_tab("/races/{code}")
    tab.click("Sleep 3 days")
    tab.click("Curl up for 3 days")
    expect tab.is_visible("The days go by…") and tab.is_visible("Day 5 of 21")
    expect becomes_true(1s, () => tab.is_visible("Day 6 of 21"))
    expect statuses(tab) == ["Wakes on day 8", "Has slept 1 day"] and scores(tab) == ["0", "0"]
    expect almanac(tab)[5..8]
      == ["Day 6: 0% chance of rain", "Day 7: 0% chance of rain", "Day 8: 40% chance of rain"]
    tab.click("Skip ahead")
    expect tab.is_visible("Day 9 of 21") and scores(tab) == ["6", "0"]
    expect tab.texts(css(".story .when"))[..3] == ["Day 8, wet", "Day 7, dry", "Day 6, dry"]
    expect tab.texts(css(".story p")) == [
      "You woke after 3 days and gained 6 steps.",
      "Everyone slept.",
      "Everyone slept.",
      "You curled up.",
      "bo curled up.",
      "You woke after 3 days and stayed at the start.",
      "bo walked and slipped back a step.",
      "bo walked and gained 1 step.",
      "bo woke after 1 day and stayed at the start.",
      "You curled up.",
      "bo curled up.",
    ]
  })
}

test "a finished race shows its places and its secrets, and can be watched again" {
  play(() => {
    (ann, bo) = (joined("ann"), joined("bo"))
    code = started([bo, ann])
    race_to([ann, bo], code, [16, 9])
    expect ann.open_tab("/races/{code}").is_visible("You win!")

    tab = bo.open_tab("/races/{code}")
    expect tab.is_visible("ann wins!") and tab.is_visible("The dewdrop was reached on day 10.")
    expect tab.texts(css(".places .name")) == ["ann", "bo"]
    expect tab.texts(css(".places .place")) == ["1st", "2nd"]
    expect tab.texts(css(".places .steps")) == ["16 steps", "9 steps"]
    expect almanac(tab)[18..20] == ["Day 19: wet, glimpsed by ann", "Day 20: dry"]
    expect not tab.is_visible("Leave the race")

    tab.click("Watch it again")
    expect tab.is_visible("Day 1 of 21") and scores(tab) == ["0", "0"]
    wait(9s)
    expect tab.is_visible("Finished on day 10") and scores(tab) == ["9", "16"]
  })
}

test "racers who are level when the season ends share the win" {
  play(() => {
    (ann, bo) = (joined("ann"), joined("bo"))
    code = started([ann, bo])
    for _ in 0..21 {
      for racer in [copy ann, copy bo] { choose_today(racer, code, :walk) }
    }

    tab = bo.open_tab("/races/{code}")
    expect tab.is_visible("ann and bo share the win!") and tab.is_visible("Finished on day 21")
    expect tab.has_text(css(".reason"), "The season ended before anyone reached the dewdrop")
    expect tab.texts(css(".places .place")) == ["1st", "1st"]
  })
}

test "a racer is asked before they leave, and the others see that they have" {
  play(() => {
    (ann, bo) = (joined("ann"), joined("bo"))
    code = started([ann, bo])
    tab = bo.open_tab("/races/{code}")
    tab.click("Leave the race")
    tab.click("Leave")
    expect tab.is_visible("You've left this race, so instinct is playing for you.")
    expect ann.open_tab("/races/{code}").texts(css(".tag")) == ["you", "left"]
  })
}

test "pressing things at random never breaks the race's screen" {
  set_time_limit(5m)
  play(() => {
    ann = joined("ann")
    ann.open_tab("/races/{started([ann], wild_count: each(1, 5))}").run_random_steps(60)
  })
}

// ## A device whose clock is wrong

fn make_devices_slow(lag: Duration) { start(["AHEAD_MS={lag.ms()}"]) }

test "a phone that's 90 seconds slow still shows the time that's really left" {
  play(() => {
    make_devices_slow(90s)
    (ann, bo) = (joined("ann"), joined("bo"))
    tab = ann.open_tab("/races/{started([ann, bo], pace: :brisk)}")
    wait(50500ms)
    expect timers(tab) == ["0:10"]
  })
}

test "the countdown ends when instinct takes over, however wrong the device's clock is" {
  play(() => {
    make_devices_slow(each(-25h, -90s, -5s, 0s, 5s, 1h))
    (ann, bo) = (joined("ann"), joined("bo"))
    code = started([ann, bo], pace: :brisk)
    choose_today(bo, code, :walk)
    tab = ann.open_tab("/races/{code}")
    expect becomes_true(1m, () => timers(tab) == ["0:01"])
    expect outlook_of(ann, code).today == 0
    wait(3s)
    expect outlook_of(ann, code).today == 1
  })
}

test "the countdown recovers if the two clocks move apart during a day" {
  play(() => {
    (ann, bo) = (joined("ann"), joined("bo"))
    tab = ann.open_tab("/races/{started([ann, bo], pace: :by_post)}")
    wait(5s)
    make_devices_slow(1h)
    wait(30s)
    expect timers(tab) == ["22 h 59 min"]
  })
}

// ## How each racer ended

test "the winner is awake at the end, and a rival who is well short is asleep at the end" {
  play(() => {
    (ann, bo) = (joined("ann"), joined("bo"))
    code = started([ann, bo])
    race_to([ann, bo], code, [16, 9])
    tab = bo.open_tab("/races/{code}")
    expect tab.is_visible("Finished on day 10") and scores(tab) == ["16", "9"]
    expect statuses(tab) == ["Awake at the end", "Asleep at the end"]
  })
}

test "however a race ends, each racer is said to be just awake or asleep on its last day" {
  play(() => {
    ann = joined("ann")
    code = started([ann], wild_count: each(1, 5))
    choice = each(Choice.walk, :sleep(2), :sleep(4))
    while outlook_of(ann, code).is_my_turn() {
      fits = outlook_of(ann, code).has_time_for(choice)
      choose_today(ann, code, if fits { choice } else { :walk })
    }

    labels = statuses(ann.open_tab("/races/{code}"))
    for seat, lane in outlook_of(ann, code).lanes {
      state = if lane.deeds.last() == :sleep { "Asleep" } else { "Awake" }
      expect labels[seat] == "{state} at the end"
    }
  })
}
