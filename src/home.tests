import test_tabs { BrowserTab, css }
import server/scenarios { TestClient, becomes_true }
import ../share/courses { Pace }
import ./account { joined }
import ./lobby
import ./main { play }
import ./scenes { choose_today, get_ready, outlook_of, play_races, race_to, started }
import ./turns

with scenarios

test "races that need you come first, and then the rest, and then results" with test_tabs {
  play(() => {
    (ann, bo, cy) = (joined("ann"), joined("bo"), joined("cy"))
    _ = started([ann, cy], pace: :brisk)
    _ = started([ann, bo, cy], pace: :by_post)
    asleep = started([bo, ann])
    choose_today(ann, asleep, :sleep(3))
    choose_today(bo, asleep, :walk)
    _ = ann.send(Server.lobby.host(:old_wall, :brisk))
    race_to([cy, ann], started([cy, ann]), [16, 9])
    _ = started([bo, cy])

    tab = ann.open_tab("/")
    expect tab.texts(css(".races .badge"))
      == ["Your move", "Your move", "Gathering", "Waiting", "2nd"]
    expect tab.texts(css(".races strong"))
      == ["Against cy", "Against bo and cy", "No rivals yet", "Against bo", "Against cy"]
    expect tab.texts(css(".races small"))[1..4]
      == ["The Pebble, day 1", "The Old Wall", "The Pebble, day 2"]
  })
}

test "a record counts wins and head-to-heads, but not a win after leaving" with test_tabs {
  play(() => {
    (ann, bo, cy) = (joined("ann"), joined("bo"), joined("cy"))
    for _ in 0..2 { race_to([ann, bo], started([ann, bo]), [16, 9]) }
    race_to([bo, ann], started([ann, bo]), [16, 9])
    _ = started([ann, bo])

    // Instinct wins this one for Ann, while Cy walks.
    abandoned = started([ann, cy])
    ann.send(Server.turns.give_up(abandoned))
    while not outlook_of(cy, abandoned).is_over { choose_today(cy, abandoned, :walk) }

    tab = ann.open_tab("/")
    expect tab.texts(css(".stats dd")) == ["4", "2", "0", "0"]
    expect tab.texts(css("tbody td")) == ["bo", "3", "2", "1", "cy", "1", "1", "0"]
  })
}

test "only the latest eight results are listed, but all of them count" {
  play(() => {
    ann = joined("ann")
    codes = List.filled_by(9, _ => started([ann], wild_count: 1))
    for code in codes.reversed() { ann.send(Server.turns.give_up(code)) }
    expect ann.send(Server.home.list()).map(it => it.code) == codes[..8]
    expect ann.send(Server.home.record()) == Record { races: 9, wins: 0, rivals: [] }
  })
}

test "a hidden tab's title says when it's your move" with test_tabs {
  play(() => {
    (ann, bo) = (joined("ann"), joined("bo"))
    code = started([ann, bo])
    choose_today(ann, code, :walk)
    tab = ann.open_tab(each("/", "/races/{code}"))
    tab.hide()
    expect tab.title() == "Wake Me When It Rains"
    choose_today(bo, code, :walk)
    expect becomes_true(12s, () => tab.title().starts_with("Your move!"))
  })
}

// ## Cups

// Races finished and won, and then cups finished and won.
fn totals(client: TestClient) -> List<Int> {
  record = client.send(Server.home.record())
  [record.races, record.wins, record.cups, record.cups_won]
}

test "a finished cup is one row, and it and each of its races count in the record" with test_tabs {
  play(() => {
    people = ["ann", "bo", "cy"].map(name => joined(name))
    play_races(people, started(people, format: :cup_of_3), [[16, 14, 9], [9, 16, 16], [16, 1, 14]])
    expect totals(people[0]) == [3, 2, 1, 1]

    tab = people[1].open_tab("/")
    expect tab.texts(css(".races .badge")) == ["3rd"]
    expect tab.has_text(css(".races small"), "Cup of 3 · The Pebble")
    expect tab.texts(css(".stats dt")) == ["Races finished", "Wins", "Cups finished", "Cups won"]
    expect tab.texts(css(".stats dd")) == ["3", "1", "1", "0"]
    expect tab.texts(css("tbody td")) == ["ann", "3", "1", "2", "cy", "3", "1", "1"]
  })
}

test "a cup is won by everyone who is first in its standings, whoever won its last race" {
  (anns_steps, anns_place) = each((9, 1), (1, 2))
  play(() => {
    people = [joined("ann"), joined("bo")]
    play_races(people, started(people, format: :cup_of_3), [[16, 9], [16, 16], [anns_steps, 16]])
    expect totals(people[0]) == [3, 2, 1, if anns_place == 1 { 1 } else { 0 }]
    expect totals(people[1]) == [3, 2, 1, 1]
    expect people[0].send(Server.home.list())[0].progress is :finished(_, place)
      and place == anns_place
  })
}

test "a race won before leaving stays a win, but a later one and the cup aren't" {
  play(() => {
    (ann, bo) = (joined("ann"), joined("bo"))
    code = started([ann, bo], format: :cup_of_3)
    race_to([ann, bo], code, [9, 16])
    expect totals(bo) == [1, 1, 0, 0]
    get_ready([ann], code)
    bo.send(Server.turns.give_up(code))
    race_to([ann], code, [1])
    expect totals(bo) == [2, 1, 1, 0] and totals(ann) == [2, 0, 1, 0]
  })
}

test "a break that's waiting for you sorts with your moves, and shows in the title" with test_tabs {
  play(() => {
    (ann, bo) = (joined("ann"), joined("bo"))
    code = started([ann, bo], format: :cup_of_3)
    race_to([ann, bo], code, [16, 16])
    get_ready([ann], code)
    bo.send(Server.lobby.join(ann.send(Server.lobby.host(:log, :brisk, :cup_of_5))))

    (anns, bos) = (ann.open_tab("/"), bo.open_tab("/"))
    expect anns.texts(css(".races .badge")) == ["Gathering", "Waiting"]
    expect bos.texts(css(".races .badge")) == ["Ready?", "Gathering"]
    expect bos.texts(css(".races small"))
      == ["Race 1 of 3 · The Pebble, on a break", "Cup of 5 · The Log"]
    expect anns.title() == "Wake Me When It Rains" and bos.title().starts_with("Your move!")

    for pace in [Pace.brisk, :by_post] { _ = started([ann, bo], pace: pace) }
    bos.reload()
    expect bos.texts(css(".races .badge")) == ["Your move", "Ready?", "Your move", "Gathering"]
    get_ready([bo], code)
    expect becomes_true(2s, () => bos.is_visible("Race 2 of 3 · The Pebble, day 1"))
  })
}

// ## The record's columns

// The gaps between the right edges of the three columns of numbers, where their figures are.
fn gaps_between_numbers(tab: BrowserTab) -> List<F64> {
  edges = ["Races", "Ahead", "Behind"].map(label => {
    heading = tab.bounding_box(css("th", text: label))
    heading.x + heading.width
  })

  [edges[1] - edges[0], edges[2] - edges[1]]
}

test "on a wide screen, Behind is beside Races and Ahead" with test_tabs {
  play(() => {
    (ann, bo) = (joined("ann"), joined("bo"))
    race_to([ann, bo], started([ann, bo]), [16, 9])
    tab = ann.open_tab("/")
    tab.resize(1280, 800)
    expect gaps_between_numbers(tab)[1] <= 80.0
  })
}

test "the three numbers stay together, and a name has room, whatever the screen and the name"
    with test_tabs {
  set_time_limit(2m)
  name = each("bo", "W".repeat(100))
  play(() => {
    (ann, bo) = (joined("ann"), joined("bo", called: name))
    race_to([ann, bo], started([ann, bo]), [16, 9])
    tab = ann.open_tab("/")
    for width in [320, 375, 390, 700, 950, 1000, 1920] {
      tab.resize(width, 800)
      expect gaps_between_numbers(tab).all(gap => 48.0 <= gap <= 80.0)
      expect tab.bounding_box(css("th", text: "Rival")).width >= 80.0

      // The narrowest phones scroll the table sideways.
      (last, table) = (tab.bounding_box(css("th", text: "Behind")), tab.bounding_box(css(".stats")))
      expect width < 375 or last.x + last.width <= table.x + table.width + 1.0
    }
  })
}
