// A cup's screen calls a racer back from an earlier race when the latest one needs them.
// known_luck.tests has the weather.
import test_tabs { BrowserTab, css, role }
import server/scenarios { TestClient, becomes_true, wait }
import ../share/moves { Choice }
import ./account { joined }
import ./home
import ./main { play }
import ./scenes {
  choose_today, get_ready, is_in_view, outlook_of, play_races, race_to, started, timers,
}
import ./turns

with scenarios, test_tabs

const your_move = "It's your move in race 2."

// Returns Ann, Bo and Cy on day 1 of a cup's second race, and its code.
fn in_race_two() -> (List<TestClient>, Text) {
  people = ["ann", "bo", "cy"].map(name => joined(name))
  code = started(people, pace: :brisk, format: :cup_of_3)
  race_to(people, code, [16, 14, 9])
  get_ready(people, code)
  (people, code)
}

test "a racer who is looking back is told that it's their move, and goes back to make it" {
  play(() => {
    (people, code) = in_race_two()
    tab = people[0].open_tab("/races/{code}")
    wait(20s)
    expect not tab.is_visible(your_move)
    tab.click("Race 1")
    wait(500ms)
    expect tab.is_visible("You win race 1!") and tab.is_visible(your_move)
    expect timers(tab) == ["0:40"]

    tab.click("Back to race 2")
    expect tab.is_visible("Race 2 of 3") and not tab.is_visible(your_move)
    tab.click("Walk")
    tab.click("Take the step")
    expect outlook_of(people[0], code).plan == [:walk]
  })
}

test "on a phone, the call to move stays in view, and its button brings the choices into view" {
  play(() => {
    (people, code) = in_race_two()
    tab = people[0].open_tab("/races/{code}")
    tab.click("Race 1")
    for width in [320, 390] {
      tab.resize(width, 740)
      for distance in [-5000.0, 500.0, 500.0, 5000.0] {
        tab.scroll_by(css(".shell > header"), 0.0, distance)
        expect is_in_view(tab, css("strong", text: your_move))
        expect is_in_view(tab, css("[role=timer]")) and is_in_view(tab, "Back to race 2")
        expect not tab.overflows_horizontally(css("html"))
      }

      // At the page's end, it covers nothing.
      footer = tab.bounding_box(css("main footer"))
      expect is_in_view(tab, css("main footer"))
      expect footer.y + footer.height <= tab.bounding_box(css("strong", text: your_move)).y
    }

    tab.click("Back to race 2")
    expect is_in_view(tab, "Walk") and is_in_view(tab, "Sleep 4 days")
  })
}

test "the call to move comes by itself when a sleeper wakes, with a fresh clock" {
  play(() => {
    (people, code) = in_race_two()
    choose_today(people[0], code, :sleep(2))
    tab = people[0].open_tab("/races/{code}")
    tab.click("Race 1")
    wait(30s)
    expect not tab.is_visible(your_move) and timers(tab).is_empty()

    for rival in people[1..] { choose_today(rival, code, :sleep(4)) }
    expect outlook_of(people[0], code).today == 3
    expect becomes_true(1s, () => tab.is_visible(your_move) and timers(tab) == ["1:00"])
  })
}

test "a racer gets ready from an earlier race's tab, and each earlier tab then calls them back" {
  play(() => {
    people = [joined("ann"), joined("bo")]
    code = started(people, format: :cup_of_3)
    play_races(people, code, [[14, 16], [16, 14]])
    get_ready(people[1..], code)
    tab = people[0].open_tab("/races/{code}")
    tab.click("Race 1")
    expect tab.is_visible("bo wins race 1!") and tab.is_visible("Race 3 starts in")
    tab.click(role(:button, "Ready"))
    expect tab.is_visible("Race 3 of 3") and tab.is_visible("Walk")

    for earlier in ["Race 1", "Race 2"] {
      tab.click(earlier)
      expect tab.is_visible("It's your move in race 3.") and not tab.is_visible("Walk")
      tab.click("Back to race 3")
      expect tab.is_visible("Race 3 of 3") and tab.is_visible("Walk")
    }
  })
}

test "someone who has left a cup is never called back to move" {
  play(() => {
    (people, code) = in_race_two()
    tab = people[0].open_tab("/races/{code}")
    tab.click("Race 1")
    tab.click("Leave the cup")
    tab.click("Leave")
    for _ in 0..6 {
      expect not tab.is_visible(your_move) and not tab.is_visible("Back to race 2")
      for rival in people[1..] { choose_today(rival, code, :walk) }
      wait(1s)
    }
  })
}

type Step =
  | press_tab(Round)
  | watch_again
  | choose(Choice)
  | rivals_choose(Choice)
  | run_out_of_time
  | play_until_a_break
  | leave

type Round = Int where 0 <= it <= 2
type Steps = List<Step> where it.size <= 10

// A step that isn't possible just now is refused or has no button, and so changes nothing.
fn take_step(step: Step, tab: BrowserTab, people: [TestClient], code: Str) {
  match step {
    :press_tab(round) => press_if_shown(tab, role(:tab, "Race {round + 1}"))
    :watch_again => press_if_shown(tab, "Watch it again")
    :choose(choice) => choose_if_awake(people[..1], code, choice)
    :rivals_choose(choice) => choose_if_awake(people[1..], code, choice)
    :run_out_of_time => wait(1m)
    :play_until_a_break => for _ in 0..21 { choose_if_awake(people, code, :walk) }
    :leave => _ = people[0].post_call(Server.turns.give_up(code))
  }
}

fn press_if_shown(tab: BrowserTab, target: Str) {
  if tab.is_visible(target) { tab.click(target) }
}

fn choose_if_awake(people: [TestClient], code: Str, choice: Choice) {
  for person in people {
    seen = outlook_of(person, code)
    if seen.is_my_turn() and seen.has_time_for(choice) { choose_today(person, code, choice) }
  }
}

test "whatever a racer is looking at, they're offered their move just while it's awaited" (
  steps: Steps,
) {
  set_time_limit(5m)
  play(() => {
    (people, code) = in_race_two()
    tab = people[0].open_tab("/races/{code}")
    for step in [Step.press_tab(0)] + steps {
      take_step(step, tab, people, code)
      wait(1s)
      is_looking_back = tab.is_visible(css("[role=tab][aria-selected=false]:last-child"))
      if not is_looking_back { press_if_shown(tab, "Skip ahead") }

      [race] = people[0].send(Server.home.list()) else panic("she's in one cup")
      is_called = tab.is_visible("It's your move in race {race.round + 1}.")
      expect (is_called or tab.is_visible("Your move")) == (race.progress is :your_move(_, _))
      if race.progress is :your_move(_, _) { expect timers(tab).size == 1 }
    }
  })
}
