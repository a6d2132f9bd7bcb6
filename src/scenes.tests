// The helpers that scenes share, for playing races and reading their screens. The steps given here
// are what the choices come to in the weather of known_luck.tests.
import calls { Seen }
import test_tabs { BrowserTab, css }
import server/scenarios { TestClient, wait }
import ../share/courses { Format, Pace }
import ../share/moves { Choice }
import ../share/outlook { Outlook }
import ./lobby
import ./races { RaceView }
import ./turns

// ## Asking the server

pub fn look(client: TestClient, code: Str) -> RaceView { client.send(Server.races.look(code)) }

pub fn outlook_of(client: TestClient, code: Str) -> Outlook {
  look(client, code).outlook else panic("the race hasn't started")
}

pub fn line_up(client: TestClient, code: Str) -> Seen<List<Text>> {
  Seen.of(look(client, code).racers.map(it => it.id))
}

pub fn names_in(client: TestClient, code: Str) -> List<Text> {
  look(client, code).racers.map(it => it.name)
}

// This person's own id, from a race that they're in.
pub fn id_in(client: TestClient, code: Str) -> Text {
  me = look(client, code).racers.first_where(it => it.is_me)
  copy me?.id else panic("they're in that race")
}

pub fn wait_until(client: TestClient, time: Moment) {
  wait(time - client.send(Server.races.time()))
}

// ## Playing

// Starts a race over the Pebble, which the first of these people hosts, and returns its code.
pub fn started(
  people: [TestClient],
  wild_count: Int = 0,
  pace: Pace = :unhurried,
  format: Format = :one_race,
) -> Text {
  host = people[0]
  code = host.send(Server.lobby.host(:pebble, pace, format))
  for guest in people[1..] { guest.send(Server.lobby.join(code)) }
  for _ in 0..wild_count { host.send(Server.lobby.add_wild(code)) }
  host.send(Server.turns.start(code, line_up(host, code)))
  code
}

// Returns the code of a race that instinct has finished, after all of these people left it.
pub fn finished(people: [TestClient], wild_count: Int = 0, pace: Pace = :unhurried) -> Text {
  code = started(people, wild_count: wild_count, pace: pace)
  for person in people { person.send(Server.turns.give_up(code)) }
  code
}

pub fn choose_today(client: TestClient, code: Str, choice: Choice) {
  race = look(client, code)
  today = race.outlook?.today else panic("the race hasn't started")
  client.send(Server.turns.choose(code, today, choice, race.round))
}

// The choices that get a racer this many steps by day 10, when 16 or 14 ends the race.
fn plan_for(steps: Int) -> List<Choice> {
  match steps {
    16 => [:sleep(4), :sleep(4)]
    14 => [:sleep(2), :sleep(4), :sleep(1)]
    9 => [:sleep(2), :walk, :sleep(3), :sleep(3)]  // The race ends during this last sleep.
    1 => List.filled(10, Choice.walk)
    else => panic("there's no plan for that many steps")
  }
}

data Move { day: Int, person: Int, choice: Choice }

// Everyone's planned choices, in the order that they fall due.
fn moves_for(steps: [Int]) -> List<Move> {
  var planned = List<Move>()
  for person, target in steps {
    var day = 0
    for choice in plan_for(target) {
      planned.push(Move { day, person, choice })
      day += choice.deeds().size
    }
  }

  planned.sorted_by(it => it.day)
}

fn make_moves(people: [TestClient], code: Str, planned: [Move]) {
  round = look(people[0], code).round
  for it in planned {
    people[it.person].send(Server.turns.choose(code, it.day, it.choice, round))
  }
}

// Plays the race that's running, so that each of these people ends with their number of steps.
pub fn race_to(people: [TestClient], code: Str, steps: [Int]) {
  make_moves(people, code, moves_for(steps))
}

// The same, but it stops before the last choice. Against 16 steps, that's made on day 9, and is a
// sleep of 1 for 14 steps, or of 3 for 9.
pub fn race_to_the_last_choice(people: [TestClient], code: Str, steps: [Int]) {
  planned = moves_for(steps)
  make_moves(people, code, planned[..planned.size - 1])
}

pub fn get_ready(people: [TestClient], code: Str) {
  round = look(people[0], code).round
  for person in people { person.send(Server.turns.ready(code, round)) }
}

// Plays a cup's races one after another, and stops as the last of these ends.
pub fn play_races(people: [TestClient], code: Str, all_steps: [List<Int>]) {
  for number, steps in all_steps {
    if number > 0 { get_ready(people, code) }
    race_to(people, code, steps)
  }
}

// ## Reading a screen

pub fn timers(tab: BrowserTab) -> List<Text> { tab.texts(css("[role=timer]")) }

// Each row of a cup's standings, as in "1st bo 2 – – 2 16".
pub fn standings(tab: BrowserTab) -> List<Text> {
  cells = tab.texts(css(".standings td"))
  cells.chunks(tab.count(css(".standings th"))).map(row => row.join(" "))
}

// Whether all of it shows in a window that's 740 pixels high.
pub fn is_in_view(tab: BrowserTab, target: Str) -> Bool {
  box = tab.bounding_box(target)
  header = tab.bounding_box(css(".shell > header"))
  box.y >= header.y + header.height and box.y + box.height <= 740.0
}
