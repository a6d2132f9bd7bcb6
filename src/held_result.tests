// Nothing on a cup's screen gives a race's result away before it appears. known_luck.tests has the
// weather.
import test_tabs { BrowserTab, css, role }
import server/scenarios { TestClient, becomes_true, wait }
import ../share/courses { Format }
import ../share/moves { Choice }
import ./account { joined }
import ./lobby
import ./main { play }
import ./scenes {
  choose_today, get_ready, is_in_view, look, play_races, race_to_the_last_choice, standings,
  started,
}
import ./turns

with scenarios, test_tabs

// Bo wins race 1 of 3. This returns the cup's code, and his screen as race 2's last days go by.
fn watching_race_two(ann: TestClient, bo: TestClient, bo_wins: Bool) -> (Text, BrowserTab) {
  code = started([copy ann, copy bo], format: :cup_of_3)
  play_races([copy ann, copy bo], code, [[14, 16]])
  get_ready([copy ann, copy bo], code)
  (winner, loser) = if bo_wins { (bo, ann) } else { (ann, bo) }
  race_to_the_last_choice([winner, loser], code, [16, 14])
  tab = bo.open_tab("/races/{code}")
  choose_today(loser, code, :sleep(1))
  expect becomes_true(1s, () => tab.is_visible("The days go by…"))
  (code, tab)
}

test "a cup's screen doesn't say who won race 2 until its racer goes back to it" {
  set_time_limit(2m)
  (bo_wins, ann_goes_on) = (each(true, false), each(true, false))
  play(() => {
    (ann, bo) = (joined("ann"), joined("bo"))
    (code, tab) = watching_race_two(ann, bo, bo_wins)
    expect tab.title() == "Wake Me When It Rains" and not tab.is_visible("Leave the cup")

    tab.click("Race 1")
    if ann_goes_on and bo_wins { _ = ann.send(Server.lobby.rematch(code)) }
    if ann_goes_on and not bo_wins { get_ready([ann], code) }
    wait(5s)
    expect tab.is_visible("Race 2 has finished.") and tab.title() == "Wake Me When It Rains"
    expect standings(tab) == ["1st bo 2 – – 2 16", "2nd ann 0 – – 0 14"]
    expect tab.texts(css("#move button")) == ["Watch it again"]
    expect tab.count(css("[role=timer]")) == 0

    tab.click("Back to race 2")
    expect not tab.is_visible("Race 2 has finished.")
    if bo_wins {
      expect tab.is_visible("You win the cup!") and standings(tab)[0] == "1st bo 2 2 – 4 32"
      expect tab.is_visible(if ann_goes_on { "Join ann's rematch" } else { "Race again" })
    } else {
      expect standings(tab) == ["1st ann 0 2 – 2 30", "1st bo 2 0 – 2 30"]
      expect tab.is_visible("Race 3 starts in") and tab.is_visible(role(:button, "Ready"))
      expect tab.title().starts_with("Your move!") and tab.is_visible("Leave the cup")
    }
  })
}

test "a screen that was already looking back offers the break or the rematch at once" {
  bo_wins = each(true, false)
  play(() => {
    people = [joined("ann"), joined("bo")]
    code = started(people, format: :cup_of_3)
    play_races(people, code, [[14, 16]])
    get_ready(people, code)
    tab = people[1].open_tab("/races/{code}")
    tab.click("Race 1")
    play_races(people, code, [if bo_wins { [14, 16] } else { [16, 14] }])
    button = role(:button, if bo_wins { "Race again" } else { "Ready" })
    expect becomes_true(1s, () => tab.is_visible(button))
    expect tab.is_visible("You win the cup!") == bo_wins and not tab.is_visible("Back to race 2")
    expect tab.title().starts_with("Your move!") == not bo_wins
  })
}

type Meanwhile =
  | nothing
  | rival_goes_on
  | rival_leaves
  | viewer_is_asked_to_leave
  | viewer_leaves_late

// Plays a cup's next race, and returns all that Bo's screen says while it holds the result back.
// The race is the same up to its last day, on which he beats Ann or draws level with her.
fn seen_before_the_result(
  people: [TestClient],
  code: Str,
  bo_wins: Bool,
  meanwhile: Meanwhile,
) -> List<Text> {
  (ann, bo) = (people[0], people[1])
  round = look(bo, code).round
  for choice in [Choice.sleep(2), :sleep(4)] {
    for racer in people { choose_today(racer, code, choice) }
  }

  choose_today(bo, code, :sleep(1))
  tab = bo.open_tab("/races/{code}")
  if meanwhile is :viewer_is_asked_to_leave | :viewer_leaves_late { tab.click("Leave the cup") }
  if meanwhile is :viewer_leaves_late {
    tab.set_network(:late_request(300ms))
    tab.click("Leave")
  }

  choose_today(ann, code, if bo_wins { :sleep(2) } else { :sleep(1) })
  expect becomes_true(1s, () => tab.has_text(css("#move"), "The days go by…"))
  var seen = all_that_shows(tab)

  // Ann's calls are refused in one cup or the other.
  match meanwhile {
    :rival_goes_on => {
      _ = ann.post_call(Server.turns.ready(code, round))
      _ = ann.post_call(Server.lobby.rematch(code))
    }
    :rival_leaves => _ = ann.post_call(Server.turns.give_up(code))
    else => {}
  }

  expect becomes_true(1s, () => tab.is_visible("Day 10 of 21"))
  seen += all_that_shows(tab)
  for earlier in 0..round {
    tab.click("Race {earlier + 1}")
    wait(5s)
    seen += all_that_shows(tab)
    tab.click("Watch it again")
    seen += all_that_shows(tab)
  }

  tab.close()
  seen
}

// The screen's first line is its address.
fn all_that_shows(tab: BrowserTab) -> List<Text> {
  [tab.title()] + tab.screen().lines()[1..].map(it => Text(it))
}

test "until a result appears, a cup's screen is the same however the race turns out" {
  set_time_limit(10m)
  meanwhile = Meanwhile.all[each(0..Meanwhile.all.size)]

  // The race decides whether the cup ends early, or who wins it, or else just who leads.
  (format, earlier) = each<(Format, List<List<Int>>)>(
    (:cup_of_3, [[14, 16]]),
    (:cup_of_5, [[14, 16], [14, 16]]),
    (:cup_of_3, [[16, 14], [14, 16]]),
    (:cup_of_3, []),
  )

  play(() => {
    people = [joined("ann"), joined("bo")]
    screens = [true, false].map(bo_wins => {
      code = started(people, format: format)
      play_races(people, code, earlier)
      if not earlier.is_empty() { get_ready(people, code) }
      seen_before_the_result(people, code, bo_wins, meanwhile)
    })

    expect screens[0] == screens[1]
    expect not screens[0].any(it => it.contains("Your move!"))
  })
}

test "on a phone, going back from the page's end brings the cup's winner into view" {
  play(() => {
    (_, tab) = watching_race_two(joined("ann"), joined("bo"), true)
    tab.click("Race 1")
    tab.resize(390, 740)
    tab.scroll_by(css(".shell > header"), 0.0, 5000.0)
    expect is_in_view(tab, css("strong", text: "Race 2 has finished."))
    tab.click("Back to race 2")
    expect is_in_view(tab, css(".champions")) and is_in_view(tab, "Race again")
  })
}

test "the break and the title's call appear by themselves, with the result" {
  play(() => {
    (_, tab) = watching_race_two(joined("ann"), joined("bo"), false)
    while tab.is_visible("The days go by…") {
      expect tab.title() == "Wake Me When It Rains"
      wait(200ms)
    }

    expect tab.is_visible("ann wins race 2!") and tab.is_visible(role(:button, "Ready"))
    expect tab.title().starts_with("Your move!") and tab.is_visible("Leave the cup")
  })
}
