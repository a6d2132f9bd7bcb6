// People choose their own names, which then appear on their rivals' screens.
import test_tabs { BrowserTab, css }
import unicode
import server/scenarios
import ../share/moves { Choice }
import ./account { joined, signed_in }
import ./main { play }
import ./turns { choose_today, line_up, outlook_of, started }
import ./lobby
import ./chatter

with scenarios, test_tabs

test "a rival's long name doesn't push your waking day off a phone's screen" {
  play(() => {
    (ann, bo) = (joined("ann"), joined("bo", called: "Z{"z".repeat(99)}"))
    code = started([ann, bo])
    choose_today(ann, code, :sleep(2))
    tab = ann.open_tab("/races/{code}")
    tab.resize(360, 740)
    heading = tab.bounding_box(css("h2", text: "Curled up until day 3"))
    expect heading.x + heading.width <= 360
  })
}

// Takes Ann through every screen that can show her rival's name, and checks each one.
fn on_every_screen(name: Str, check: fn(BrowserTab)) {
  (ann, bo) = (joined("ann"), joined("bo", called: name))
  code = bo.send(Server.lobby.host(:pebble, :by_post))
  bo.send(Server.chatter.say(code, "3 is wet."))
  (tab, address) = (ann.open_tab("/races/{code}"), "/races/{code}")
  check(tab)

  ann.send(Server.lobby.join(code))
  tab.visit(address)
  check(tab)

  bo.send(Server.turns.start(code, line_up(bo, code)))
  choose_today(ann, code, :sleep(1))
  choose_today(bo, code, :walk)
  tab.visit(address)
  check(tab)

  // Bo wins, and asks for a rematch.
  for choice in [Choice.sleep(3), :sleep(4)] {
    choose_today(bo, code, choice)
    while outlook_of(ann, code).is_my_turn() and not outlook_of(bo, code).is_my_turn() {
      choose_today(ann, code, :walk)
    }
  }

  _ = bo.send(Server.lobby.rematch(code))
  for path in [address, "/"] {
    tab.visit(path)
    check(tab)
  }

  check(signed_in("admin").open_tab("/people"))
}

test "any name fits on every screen" {
  set_time_limit(2m)
  name = each("W".repeat(100), "Maria Fernanda de los Angeles Gutierrez-Villanueva")
  play(() => {
    on_every_screen(name, tab => {
      expect tab.has_text(css("main"), name)
      for width in [320, 1280] {
        tab.resize(width, 740)
        expect not tab.overflows_horizontally(css("html, main, .card"))
      }
    })
  })
}

// ## Writing that runs from right to left

test "a name in Arabic stays in front of what its owner said" {
  play(() => {
    (ann, bo) = (joined("ann"), joined("bo", called: "مريم"))
    code = started([ann, bo])
    bo.send(Server.chatter.say(code, "3 is wet."))
    tab = ann.open_tab("/races/{code}")
    expect tab.bounding_box(css(".remarks b")).x == tab.bounding_box(css(".remarks p")).x
  })
}

// What a browser lays out as part of the sentence itself. It leaves out whatever is isolated, which
// is drawn as one block, but an isolate ends with its paragraph.
fn outside_isolates(line: Str) -> Text {
  var outside = "", depth = 0
  for letter in line.chars {
    match letter {
      '\u{2066}'..='\u{2068}' => depth += 1
      '\u{2069}' => depth = max(0, depth - 1)
      '\u{2029}' => depth = 0
      else => if depth == 0 { outside.push_char(letter) }
    }
  }

  expect depth == 0
  outside
}

fn runs_left_to_right(line: Str) -> Bool {
  every letter in outside_isolates(line).chars {
    letter is not '\u{202A}'..='\u{202E}' | '\u{200F}'
      and unicode.script(letter) is :latin | :common | :inherited
  }
}

test "no name changes the order of the words around it, on any screen" {
  set_time_limit(2m)
  name = each("Bo مريم", "Bo יעל", "Bo\u{202E}", "\u{2067}Bo", "Bo\u{2069}יעל", "Bo\u{2029}יעל")
  play(() => {
    on_every_screen(name, tab => {
      expect tab.has_text(css("main"), "Bo")
      for line in tab.screen().lines() { expect runs_left_to_right(line) }
    })
  })
}
