// These read back the bets in a race's story. known_luck.tests has the weather.
import test_tabs { BrowserTab, css }
import server/scenarios { TestClient, becomes_true, wait }
import ../share/moves { Choice }
import ./account { joined }
import ./main { play }
import ./scenes { choose_today, get_ready, outlook_of, race_to, race_to_the_last_choice, started }
import ./turns

with scenarios, test_tabs

fn ann_and_bo() -> List<TestClient> { [joined("ann", called: "Ann"), joined("bo", called: "Bo")] }

fn lines_on(tab: BrowserTab, day: Int) -> List<Text> {
  tab.texts(css(".story li:nth-last-child({day}) p"))
}

// Each "curled up" line after its day, oldest first.
fn sleeps(tab: BrowserTab) -> List<Text> {
  var found = List<Text>()
  for day in 1..=tab.count(css(".story li")) {
    for line in lines_on(tab, day) {
      if line.contains("curled up") { found.push("{day}: {line}") }
    }
  }

  found
}

// In the usual race, Ann sleeps 2, 4 and 1, and Bo sleeps 4 and 4.
const usual_steps: List<Int> = [14, 16]

fn usual_bets(ann: Str, bo: Str) -> List<Text> {
  [
    "1: {ann} curled up for 2 days, betting on day 3 (glimpsed).",
    "1: {bo} curled up for 4 days, betting on day 5 (glimpsed).",
    "4: {ann} curled up for 4 days, betting on day 8.",
    "6: {bo} curled up for 4 days, betting on day 10.",
    "9: {ann} curled up for 1 day, betting on day 10 (glimpsed).",
  ]
}

test "a finished race's story gives each bet, and says if its own racer had glimpsed the day" {
  play(() => {
    people = ann_and_bo()
    code = started(people)
    race_to(people, code, usual_steps)
    (ann, bo) = (people[0].open_tab("/races/{code}"), people[1].open_tab("/races/{code}"))
    expect sleeps(ann) == usual_bets("You", "Bo") and sleeps(bo) == usual_bets("Ann", "You")
    expect lines_on(ann, 7) == ["Everyone slept."]
  })
}

test "the bets appear with the result, and a replay has them a day at a time" {
  play(() => {
    people = ann_and_bo()
    code = started(people)
    race_to_the_last_choice(people, code, usual_steps)
    tab = people[0].open_tab("/races/{code}")
    expect tab.is_visible("Day 9 of 21") and lines_on(tab, 1) == ["You curled up.", "Bo curled up."]
    tab.click("Sleep 1 day")
    tab.click("Curl up for 1 day")
    expect tab.is_visible("The days go by…") and not tab.has_text(css(".story"), "betting")
    expect becomes_true(3s, () => tab.is_visible("Bo wins!"))
    expect sleeps(tab) == usual_bets("You", "Bo")

    tab.click("Watch it again")
    expect tab.count(css(".story li")) == 0
    wait(1s)
    expect tab.count(css(".story li")) == 1 and sleeps(tab) == usual_bets("You", "Bo")[..2]
  })
}

test "a glimpse of a dry day counts too, and the lines for waking and walking have no bet" {
  play(() => {
    people = ann_and_bo()
    code = started(people)
    for choice in [Choice.sleep(4), :sleep(4)] {
      choose_today(people[0], code, choice)
      while outlook_of(people[1], code).is_my_turn()
          and not outlook_of(people[0], code).is_my_turn() {
        is_first = outlook_of(people[1], code).today == 0
        choose_today(people[1], code, if is_first { :sleep(1) } else { :walk })
      }
    }

    tab = people[0].open_tab("/races/{code}")
    expect tab.texts(css(".score b")) == ["16", "1"]
    expect lines_on(tab, 1) == [
      "You curled up for 4 days, betting on day 5.",
      "Bo curled up for 1 day, betting on day 2 (glimpsed).",
    ]
    expect lines_on(tab, 2) == ["Bo woke after 1 day and stayed at the start."]
    expect lines_on(tab, 3) == ["Bo walked and gained 1 step."]
  })
}

test "instinct's bets are given, for someone who has left and for a wild racer" {
  is_wild = each(false, true)
  play(() => {
    people = ann_and_bo()
    code = if is_wild { started(people[..1], wild_count: 1) } else { started(people) }
    if not is_wild { people[1].send(Server.turns.give_up(code)) }
    race_to(people, code, [1])
    tab = people[0].open_tab("/races/{code}")
    name = if is_wild { "Sphagnum" } else { "Bo" }
    expect tab.texts(css(".score b")) == ["1", "16"]
    expect sleeps(tab) == [
      "1: {name} curled up for 4 days, betting on day 5 (glimpsed).",
      "6: {name} curled up for 4 days, betting on day 10.",
    ]
  })
}

test "a sleep that never ended gives its bet only to its sleeper, even in a replay" {
  play(() => {
    people = ann_and_bo()
    code = started(people)
    race_to(people, code, [16, 9])
    endings: List<List<Text>> = [
      ["6: You curled up for 4 days, betting on day 10 (glimpsed).", "9: Bo curled up."],
      [
        "6: Ann curled up for 4 days, betting on day 10 (glimpsed).",
        "9: You curled up for 3 days, betting on day 12 (glimpsed).",
      ],
    ]

    for seat, last_sleeps in endings {
      tab = people[seat].open_tab("/races/{code}")
      expect sleeps(tab)[3..] == last_sleeps
      tab.click("Watch it again")
      expect becomes_true(9s, () => tab.count(css(".story li")) == 9)
      expect sleeps(tab)[3..] == last_sleeps
    }
  })
}

test "a cup's race has its bets from its break on, while the next race has none" {
  play(() => {
    people = ann_and_bo()
    code = started(people, format: :cup_of_3)
    race_to(people, code, usual_steps)
    tab = people[0].open_tab("/races/{code}")
    expect sleeps(tab) == usual_bets("You", "Bo")
    tab.click("Watch it again")

    get_ready(people, code)
    choose_today(people[0], code, :sleep(2))
    choose_today(people[1], code, :sleep(4))
    expect becomes_true(5s, () => tab.is_visible("Day 4 of 21") and tab.is_visible("Your move"))
    expect tab.is_visible("Race 2 of 3")
      and sleeps(tab) == ["1: You curled up.", "1: Bo curled up."]
    tab.click("Race 1")
    expect sleeps(tab) == usual_bets("You", "Bo")
  })
}
