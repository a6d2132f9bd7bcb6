// Nothing on a screen gives a result away before it appears. known_luck.tests has the weather.
import test_tabs { BrowserTab, css, role }
import server/scenarios { TestClient, becomes_true, wait }
import ../share/courses { Format }
import ../share/moves { Choice }
import ./account { joined }
import ./lobby
import ./main { play }
import ./scenes {
  choose_today, get_ready, is_in_view, look, play_races, race_to, race_to_the_last_choice,
  standings, started, timers,
}
import ./turns

with scenarios, test_tabs

// Starts a cup, plays these races and begins the next. Returns the cup's code.
fn cup_after(people: [TestClient], earlier: [List<Int>], format: Format = :cup_of_3) -> Text {
  code = started(people, format: format)
  play_races(people, code, earlier)
  if not earlier.is_empty() { get_ready(people, code) }
  code
}

// Plays a race that Ann or Bo wins by 16 to 14, and returns his screen as its last days go by.
fn watching_the_last_days(people: [TestClient], code: Str, bo_wins: Bool = true) -> BrowserTab {
  (steps, loser) = if bo_wins { ([14, 16], 0) } else { ([16, 14], 1) }
  race_to_the_last_choice(people, code, steps)
  tab = people[1].open_tab("/races/{code}")
  choose_today(people[loser], code, :sleep(1))
  expect becomes_true(1s, () => tab.is_visible("The days go by…"))
  tab
}

// ## As the last days go by

test "a single race holds back its result and its rematch, and has no button to leave meanwhile" {
  play(() => {
    people = [joined("ann"), joined("bo")]
    code = started(people)
    race_to_the_last_choice(people, code, [14, 16])
    tab = people[1].open_tab("/races/{code}")
    expect tab.is_visible("Leave the race")

    choose_today(people[0], code, :sleep(1))
    expect becomes_true(1s, () => tab.is_visible("The days go by…"))
    while tab.is_visible("The days go by…") {
      expect not ["Leave the race", "Race again", "You win!"].any(it => tab.is_visible(it))
      expect timers(tab).is_empty() and tab.count(css(".standings, [role=tab]")) == 0
      wait(200ms)
    }

    expect tab.is_visible("You win!") and tab.is_visible("Race again")
    expect tab.count(css(".standings, [role=tab]")) == 0
  })
}

test "someone who leaves a single race just too late is told so, as they wouldn't be in a cup" {
  play(() => {
    people = [joined("ann"), joined("bo")]
    code = started(people)
    race_to_the_last_choice(people, code, [14, 16])
    tab = people[1].open_tab("/races/{code}")
    tab.click("Leave the race")
    tab.set_network(:late_request(300ms))
    tab.click("Leave")
    choose_today(people[0], code, :sleep(1))
    expect becomes_true(1s, () => tab.has_text(css("body"), "That race is over."))
    expect becomes_true(5s, () => tab.is_visible("You win!"))
  })
}

test "the standings leave a race out until its result appears, and keep it through a replay" {
  skips = each(false, true)
  play(() => {
    people = [joined("ann"), joined("bo")]
    tab = watching_the_last_days(people, started(people, format: :cup_of_3))
    while tab.is_visible("The days go by…") {
      expect standings(tab) == ["1st ann – – – 0 0", "1st bo – – – 0 0"]
      if skips { tab.click("Skip ahead") } else { wait(200ms) }
    }

    after: List<Text> = ["1st bo 2 – – 2 16", "2nd ann 0 – – 0 14"]
    expect tab.is_visible("You win race 1!") and standings(tab) == after
    tab.click("Watch it again")
    for _ in 0..10 {
      expect tab.is_visible("The days go by…") and standings(tab) == after
      wait(810ms)
    }

    expect tab.is_visible("You win race 1!") and standings(tab) == after
  })
}

test "the break and the title's call appear by themselves, with the result" {
  play(() => {
    people = [joined("ann"), joined("bo")]
    tab = watching_the_last_days(people, cup_after(people, [[14, 16]]), bo_wins: false)
    while tab.is_visible("The days go by…") {
      expect tab.title() == "Wake Me When It Rains"
      wait(200ms)
    }

    expect tab.is_visible("ann wins race 2!") and tab.is_visible(role(:button, "Ready"))
    expect tab.title().starts_with("Your move!") and tab.is_visible("Leave the cup")
  })
}

// ## On an earlier race's tab

test "a cup's screen doesn't say who won race 2 until its racer goes back to it" {
  set_time_limit(2m)
  (bo_wins, ann_goes_on) = (each(true, false), each(true, false))
  play(() => {
    (ann, bo) = (joined("ann"), joined("bo"))
    code = cup_after([ann, bo], [[14, 16]])
    tab = watching_the_last_days([ann, bo], code, bo_wins: bo_wins)
    expect tab.title() == "Wake Me When It Rains" and not tab.is_visible("Leave the cup")

    tab.click("Race 1")
    if ann_goes_on and bo_wins { _ = ann.send(Server.lobby.rematch(code)) }
    if ann_goes_on and not bo_wins { get_ready([ann], code) }
    wait(5s)
    expect tab.is_visible("Race 2 has finished.") and tab.title() == "Wake Me When It Rains"
    expect standings(tab) == ["1st bo 2 – – 2 16", "2nd ann 0 – – 0 14"]
    expect tab.texts(css("#move button")) == ["Watch it again"]
    expect tab.count(css("[role=timer]")) == 0

    tab.click("Back to race 2")
    expect not tab.is_visible("Race 2 has finished.")
    if bo_wins {
      expect tab.is_visible("You win the cup!") and standings(tab)[0] == "1st bo 2 2 – 4 32"
      expect tab.is_visible(if ann_goes_on { "Join ann's rematch" } else { "Race again" })
    } else {
      expect standings(tab) == ["1st ann 0 2 – 2 30", "1st bo 2 0 – 2 30"]
      expect tab.is_visible("Race 3 starts in") and tab.is_visible(role(:button, "Ready"))
      expect tab.title().starts_with("Your move!") and tab.is_visible("Leave the cup")
    }
  })
}

test "going back to an earlier race as the last days go by doesn't give the cup away" {
  play(() => {
    people = [joined("ann"), joined("bo")]
    tab = watching_the_last_days(people, cup_after(people, [[16, 14], [16, 16]]))
    before: List<Text> = ["1st ann 2 1 – 3 32", "2nd bo 0 1 – 1 30"]
    expect standings(tab) == before and tab.count(css(".champions")) == 0
    tab.click("Race 1")
    wait(5s)
    expect tab.is_visible("ann wins race 1!")
    expect standings(tab) == before and tab.count(css(".champions")) == 0

    for (race, headline) in [("Race 3", "You win race 3!"), ("Race 1", "ann wins race 1!")] {
      tab.click(race)
      expect tab.is_visible(headline) and tab.is_visible("ann and bo win the cup!")
      expect standings(tab) == ["1st ann 2 1 0 3 46", "1st bo 0 1 2 3 46"]
    }
  })
}

test "on a phone, going back from the page's end brings the cup's winner into view" {
  play(() => {
    people = [joined("ann"), joined("bo")]
    tab = watching_the_last_days(people, cup_after(people, [[14, 16]]))
    tab.click("Race 1")
    tab.resize(390, 740)
    tab.scroll_by(css(".shell > header"), 0.0, 5000.0)
    expect is_in_view(tab, css("strong", text: "Race 2 has finished."))
    tab.click("Back to race 2")
    expect is_in_view(tab, css(".champions")) and is_in_view(tab, "Race again")
  })
}

test "a screen that's reloaded has no days to play, so it holds nothing back" {
  play(() => {
    people = [joined("ann"), joined("bo")]
    tab = watching_the_last_days(people, cup_after(people, [[14, 16]]))
    tab.click("Race 1")
    expect tab.is_visible("Race 2 has finished.")
    tab.reload()
    expect tab.is_visible("Race 2 of 3") and tab.is_visible("You win the cup!")
    expect standings(tab)[0] == "1st bo 2 2 – 4 32"
    expect not tab.is_visible("The days go by…") and not tab.is_visible("Race 2 has finished.")
    expect not tab.is_visible("Back to race 2")
  })
}

test "a screen holds a result back for the whole break, and moves on when the next race starts" {
  set_time_limit(2m)
  play(() => {
    people = [joined("ann"), joined("bo")]
    tab = watching_the_last_days(people, cup_after(people, [[14, 16]]), bo_wins: false)
    tab.click("Race 1")
    tab.type("Say something", "One mom")
    wait(9m + 50s)
    expect tab.is_visible("Race 2 has finished.")

    expect becomes_true(12s, () => tab.is_visible("Race 3 of 3"))
    expect not tab.is_visible("Race 2 has finished.") and tab.title().starts_with("Your move!")
    expect tab.is_visible("Walk") and tab.is_visible("Leave the cup")
    expect standings(tab) == ["1st ann 0 2 – 2 30", "1st bo 2 0 – 2 30"]
    expect tab.value("Say something") == "One mom"
  })
}

test "a screen that's already looking back has no days to play, so it holds nothing back" {
  (viewer, first, second, after) = each<(Int, List<Int>, List<Int>, List<Text>)>(
    (0, [16, 14], [9, 16], ["1st bo 0 2 – 2 30", "2nd ann 2 0 – 2 25"]),
    (1, [14, 16], [16, 14], ["1st ann 0 2 – 2 30", "1st bo 2 0 – 2 30"]),
    (1, [14, 16], [14, 16], ["1st bo 2 2 – 4 32", "2nd ann 0 0 – 0 28"]),
  )

  wins_the_cup = first == second
  play(() => {
    people = [joined("ann"), joined("bo")]
    code = cup_after(people, [first])
    tab = people[viewer].open_tab("/races/{code}")
    tab.click("Race 1")
    race_to(people, code, second)
    button = role(:button, if wins_the_cup { "Race again" } else { "Ready" })
    expect becomes_true(1s, () => standings(tab) == after and tab.is_visible(button))
    expect tab.is_visible("You win the cup!") == wins_the_cup
    expect tab.title().starts_with("Your move!") == not wins_the_cup
    expect not tab.is_visible("Back to race 2")
  })
}

// ## However the race turns out

type Meanwhile =
  | nothing
  | rival_goes_on
  | rival_leaves
  | viewer_is_asked_to_leave
  | viewer_leaves_late

// Plays a cup's next race, and returns all that Bo's screen says while it holds the result back.
// The race is the same up to its last day, on which he beats Ann or draws level with her.
fn seen_before_the_result(
  people: [TestClient],
  code: Str,
  bo_wins: Bool,
  meanwhile: Meanwhile,
) -> List<Text> {
  (ann, bo) = (people[0], people[1])
  round = look(bo, code).round
  for choice in [Choice.sleep(2), :sleep(4)] {
    for racer in people { choose_today(racer, code, choice) }
  }

  choose_today(bo, code, :sleep(1))
  tab = bo.open_tab("/races/{code}")
  if meanwhile is :viewer_is_asked_to_leave | :viewer_leaves_late { tab.click("Leave the cup") }
  if meanwhile is :viewer_leaves_late {
    tab.set_network(:late_request(300ms))
    tab.click("Leave")
  }

  choose_today(ann, code, if bo_wins { :sleep(2) } else { :sleep(1) })
  expect becomes_true(1s, () => tab.has_text(css("#move"), "The days go by…"))
  var seen = all_that_shows(tab)

  // Ann's calls are refused in one cup or the other.
  match meanwhile {
    :rival_goes_on => {
      _ = ann.post_call(Server.turns.ready(code, round))
      _ = ann.post_call(Server.lobby.rematch(code))
    }
    :rival_leaves => _ = ann.post_call(Server.turns.give_up(code))
    else => {}
  }

  expect becomes_true(1s, () => tab.is_visible("Day 10 of 21"))
  seen += all_that_shows(tab)
  for earlier in 0..round {
    tab.click("Race {earlier + 1}")
    wait(5s)
    seen += all_that_shows(tab)
    tab.click("Watch it again")
    seen += all_that_shows(tab)
  }

  tab.close()
  seen
}

// The screen's first line is its address.
fn all_that_shows(tab: BrowserTab) -> List<Text> {
  [tab.title()] + tab.screen().lines()[1..].map(it => Text(it))
}

test "until a result appears, a cup's screen is the same however the race turns out" {
  set_time_limit(10m)
  meanwhile = Meanwhile.all[each(0..Meanwhile.all.size)]

  // The race decides whether the cup ends early, or who wins it, or else just who leads.
  (format, earlier) = each<(Format, List<List<Int>>)>(
    (:cup_of_3, [[14, 16]]),
    (:cup_of_5, [[14, 16], [14, 16]]),
    (:cup_of_3, [[16, 14], [14, 16]]),
    (:cup_of_3, []),
  )

  play(() => {
    people = [joined("ann"), joined("bo")]
    screens = [true, false].map(bo_wins => {
      seen_before_the_result(people, cup_after(people, earlier, format), bo_wins, meanwhile)
    })

    expect screens[0] == screens[1]
    expect not screens[0].any(it => it.contains("Your move!"))
  })
}
