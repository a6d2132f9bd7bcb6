// People choose their own names, which then appear on their rivals' screens.
import tasks
import test_tabs { BrowserTab, css, open_tab }
import unicode
import server/scenarios { Checkpoint, anonymous, checkpoint, wait }
import ../share/moves { Choice }
import ./account { NewName, joined, mailed_code, signed_in }
import ./main { play }
import ./lobby
import ./chatter
import ./people { invited }
import ./scenes { choose_today, get_ready, line_up, outlook_of, race_to, started }
import ./turns

with scenarios, test_tabs

test "a rival's long name doesn't push your waking day off a phone's screen" {
  play(() => {
    (ann, bo) = (joined("ann"), joined("bo", called: "Z{"z".repeat(99)}"))
    code = started([ann, bo])
    choose_today(ann, code, :sleep(2))
    tab = ann.open_tab("/races/{code}")
    tab.resize(360, 740)
    heading = tab.bounding_box(css("h2", text: "Curled up until day 3"))
    expect heading.x + heading.width <= 360
  })
}

// Takes Ann through every screen that can show her rival's name, and checks each one.
fn on_every_screen(name: Str, check: fn(BrowserTab)) {
  (ann, bo) = (joined("ann"), joined("bo", called: name))
  code = bo.send(Server.lobby.host(:pebble, :by_post))
  bo.send(Server.chatter.say(code, "3 is wet."))
  (tab, address) = (ann.open_tab("/races/{code}"), "/races/{code}")
  check(tab)

  ann.send(Server.lobby.join(code))
  tab.visit(address)
  check(tab)

  bo.send(Server.turns.start(code, line_up(bo, code)))
  choose_today(ann, code, :sleep(1))
  choose_today(bo, code, :walk)
  tab.visit(address)
  check(tab)

  // Bo wins, and asks for a rematch.
  for choice in [Choice.sleep(3), :sleep(4)] {
    choose_today(bo, code, choice)
    while outlook_of(ann, code).is_my_turn() and not outlook_of(bo, code).is_my_turn() {
      choose_today(ann, code, :walk)
    }
  }

  _ = bo.send(Server.lobby.rematch(code))
  for path in [address, "/"] {
    tab.visit(path)
    check(tab)
  }

  // He wins a cup, whose break shows him first as awaited and then as ready.
  cup = started([ann, bo], format: :cup_of_3)
  race_to([ann, bo], cup, [9, 16])
  tab.visit("/races/{cup}")
  check(tab)

  get_ready([bo], cup)
  tab.visit("/races/{cup}")
  check(tab)

  get_ready([ann], cup)
  race_to([ann, bo], cup, [9, 16])
  tab.visit("/races/{cup}")
  check(tab)

  // She's asked whether to remove him from a race of her own.
  own = ann.send(Server.lobby.host(:pebble, :by_post))
  bo.send(Server.lobby.join(own))
  tab.visit("/races/{own}")
  tab.click(css(".taken button"))
  expect tab.is_visible("They won't be able to join this race again.")
  check(tab)

  check(signed_in("admin").open_tab("/people"))
}

test "any name fits on every screen" {
  set_time_limit(2m)
  name = each("W".repeat(100), "Maria Fernanda de los Angeles Gutierrez-Villanueva")
  play(() => {
    on_every_screen(name, tab => {
      expect tab.has_text(css("main"), name)
      for width in [320, 1280] {
        tab.resize(width, 740)
        expect not tab.overflows_horizontally(css("html, main, .card, dialog"))
      }
    })
  })
}

// ## Writing that runs from right to left

test "a name in Arabic stays in front of what its owner said" {
  play(() => {
    (ann, bo) = (joined("ann"), joined("bo", called: "مريم"))
    code = started([ann, bo])
    bo.send(Server.chatter.say(code, "3 is wet."))
    tab = ann.open_tab("/races/{code}")
    expect tab.bounding_box(css(".remarks b")).x == tab.bounding_box(css(".remarks p")).x
  })
}

// What a browser lays out as part of the sentence itself. It leaves out whatever is isolated, which
// is drawn as one block, but an isolate ends with its paragraph.
fn outside_isolates(line: Str) -> Text {
  var outside = "", depth = 0
  for letter in line.chars {
    match letter {
      '\u{2066}'..='\u{2068}' => depth += 1
      '\u{2069}' => depth = max(0, depth - 1)
      '\u{2029}' => depth = 0
      else => if depth == 0 { outside.push_char(letter) }
    }
  }

  expect depth == 0
  outside
}

fn runs_left_to_right(line: Str) -> Bool {
  every letter in outside_isolates(line).chars {
    letter is not '\u{202A}'..='\u{202E}' | '\u{200F}'
      and unicode.script(letter) is :latin | :common | :inherited
  }
}

test "no name changes the order of the words around it, on any screen" {
  set_time_limit(2m)
  name = each("Bo مريم", "Bo יעל", "Bo\u{202E}", "\u{2067}Bo", "Bo\u{2069}יעל", "Bo\u{2029}יעל")
  play(() => {
    on_every_screen(name, tab => {
      expect tab.has_text(css("main"), "Bo")
      for line in tab.screen().lines() { expect runs_left_to_right(line) }
    })
  })
}

// ## Names that are alike

const taken = "That name is taken. Try adding an initial."

fn joining(address: Str, name: NewName, code: Text? = none) -> Text? {
  anonymous()
      .send(Server.account.join(name, "{address}@example.com", "a-password", code)) catch refusal {
    return refusal.message
  }

  none
}

fn has_no_mail(since: Checkpoint) -> Bool {
  wait(1m)
  since.outgoing_calls("MAIL").is_empty()
}

test "nobody joins as a second Sam, or as You, Admin or a wild tardigrade" {
  play(() => {
    (_, since) = (joined("sam", called: "Sam"), checkpoint())
    name = each("Sam", "sam", " S a m ", "Sam\u{200B}", "you", "ADMIN", "Lichen")
    for address in ["other", "sam"] { expect joining(address, name) == taken }
    expect has_no_mail(since)
    for (address, free) in [("k", "Sam K"), ("e", "Samé")] {
      expect joined(address, called: free).send(Server.account.my_name()) == free
    }
  })
}

test "a name that shows as nothing is refused as an empty one is" {
  play(() => {
    (tab, since) = (open_tab("/"), checkpoint())
    ask_for_code(tab, "bo", each(" ", "\u{200F}"))
    expect tab.is_visible("Enter a name of up to 100 characters.") and has_no_mail(since)
  })
}

fn ask_for_code(tab: BrowserTab, address: Str, name: Str) {
  tab.click("Create an account")
  tab.type("Email", "{address}@example.com")
  tab.type("Name", name)
  tab.type("Password", "a-password")
  tab.click("Join")
}

test "asking for a code doesn't reserve a name" {
  play(() => {
    (tab, since) = (open_tab("/"), checkpoint())
    ask_for_code(tab, "first", "Kit")
    code = mailed_code("first", since)
    expect joined("second", called: "Kit").send(Server.account.my_name()) == "Kit"

    tab.type("Code", code)
    tab.click("Join")
    expect tab.is_visible(taken) and tab.value("Name") == "Kit"
    expect emails() == ["admin@example.com", "second@example.com"]

    tab.type("Name", "Kit B")
    tab.click("Join")
    expect signed_in("first").send(Server.account.my_name()) == "Kit B"
  })
}

fn emails() -> List<Text> {
  signed_in("admin").send(Server.people.list()).map(it => it.email).sorted()
}

test "an invitation holds its name, even once the account is disabled" {
  play(() => {
    admin = signed_in("admin")
    for _ in 0..2 {
      since = checkpoint()
      admin.send(Server.people.invite("Lee", "lee@example.com", :member))
      _ = mailed_code("lee", since)
    }

    lee = admin.send(Server.people.list()).first_where(it => it.name == "Lee") else panic("invited")
    for is_disabled in [false, true] {
      admin.send(Server.people.set_disabled(lee.id, is_disabled))
      since = checkpoint()
      expect admin.send(Server.people.invite("LEE", "other@example.com", :member)) fails e
        and e.message == taken
      expect joining("other", "lee") == taken and has_no_mail(since)
    }

    expect emails() == ["admin@example.com", "lee@example.com"]
  })
}

test "someone who is invited again can be renamed, and a withdrawn invitation frees its name" {
  play(() => {
    (admin, _) = (signed_in("admin"), joined("sam"))
    for name in ["lee", "Lee"] {
      admin.send(Server.people.invite(name, "lee@example.com", :member))
    }

    tab = admin.open_tab("/people")
    tab.type("Their name", "Sam")
    tab.type("Their email", "lee@example.com")
    tab.click("Invite")
    expect tab.is_visible(taken) and tab.value("Their name") == "Sam"
    expect joining("other", "lee") == taken

    tab.click("Delete lee@example.com")
    expect joined("other", called: "Lee").send(Server.account.my_name()) == "Lee"
  })
}

test "the form says that a name is taken at that field, and keeps what was typed" {
  play(() => {
    (_, tab) = (joined("sam"), open_tab("/"))
    ask_for_code(tab, "bo", "S am")
    expect tab.is_visible(taken) and tab.attribute("Name", "aria-invalid") == "true"
    expect ["Email", "Name", "Password"].map(it => tab.value(it))
      == ["bo@example.com", "S am", "a-password"]
    expect not tab.is_visible("Code")
  })
}

test "a refusal says nothing about the account that has the name" {
  play(() => {
    (_, (_, gone)) = (joined("sam"), invited("gone", :staff))
    admin = signed_in("admin")
    admin.send(Server.people.set_disabled(gone, true))
    admin.send(Server.people.invite("lee", "lee@example.com", :member))
    replies = ["sam", "gone", "lee", "you"].flat_map(name => [name, "other"].map(address => {
      reply = anonymous()
        .post_call(Server.account.join(name, "{address}@example.com", "a-password", none))
      (reply.status(), reply.body)
    }))

    expect Set.of(replies).size == 1 and replies[0].1.contains(taken)
  })
}

test "a blank code doesn't get a mail sent for a name that's taken" {
  play(() => {
    (_, since) = (joined("sam"), checkpoint())
    expect joining("other", "Sam", each("", " ")) is not none and has_no_mail(since)
  })
}

test "someone whose joining is sent twice isn't told that their own name is taken" {
  play(() => {
    since = checkpoint()
    expect joining("sam", "Sam") is none
    code = mailed_code("sam", since)
    expect joining("sam", "Sam", code) is none
    expect joining("sam", "Sam", code) != taken
  })
}

test "of three people who enter their codes for one name at once, one joins" {
  play(() => {
    (addresses, since) = (["kit", "kit2", "kit3"], checkpoint())
    for address in addresses { expect joining(address, "Kit") is none }
    codes = addresses.map(it => mailed_code(it, since))
    refusals = tasks.map_index(3, i => joining(addresses[i], "Kit", codes[i]))
    expect refusals.count(it => it is none) == 1 and refusals.count(it => it == taken) == 2
    expect emails().size == 2
  })
}

test "the server refuses a name that shows as nothing, whatever the page lets through" {
  play(() => {
    for (client, path) in [(anonymous(), "account/join"), (signed_in("admin"), "people/invite")] {
      rest = if path == "account/join" { `"password":"a-password"` } else { `"role":"member"` }
      reply = client.with_header("idempotency-key", "k1")
        .post("/_calls/{path}", `{"name":"\u200f ","email":"bo@example.com",` + rest + "}")
      expect reply.contains("Enter a name of up to 100 characters.")
    }
  })
}
