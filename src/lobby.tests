import tasks
import test_tabs { css, open_tab }
import server/scenarios { anonymous, becomes_true, kill, start, wait }
import ./account { join_by_form, joined }
import ./main { play }
import ./home
import ./chatter
import ./scenes { id_in, line_up, names_in, race_to }
import ./turns

with scenarios

test "a race is opened once, even if the call is sent again after the server is killed" {
  play(() => {
    ann = joined("ann")
    same_call = ann.with_header("idempotency-key", "k1")
    code = same_call.send(Server.lobby.host(:log, :brisk))
    kill()
    start([])
    expect same_call.send(Server.lobby.host(:log, :brisk)) == code
    expect ann.send(Server.home.list()).size == 1
    expect anonymous().send(Server.lobby.host(:log, :brisk)) fails e and e.kind is :signed_out
  })
}

test "people join and leave, and the host adds and removes racers" {
  play(() => {
    (ann, bo, cy) = (joined("ann"), joined("bo"), joined("cy"))
    code = ann.send(Server.lobby.host(:log, :brisk))
    for guest in [copy bo, copy cy, copy bo] { guest.send(Server.lobby.join(code)) }
    for _ in 0..2 { ann.send(Server.lobby.add_wild(code)) }
    expect names_in(bo, code) == ["ann", "bo", "cy", "Sphagnum", "Lichen"]

    bo.send(Server.lobby.leave(code))
    ann.send(Server.lobby.remove(code, "Sphagnum"))
    ann.send(Server.lobby.remove(code, id_in(cy, code)))
    expect names_in(ann, code) == ["ann", "Lichen"]
    expect bo.send(Server.home.list()).is_empty() and cy.send(Server.home.list()).is_empty()

    ann.send(Server.lobby.call_off(code))
    expect bo.send(Server.lobby.join(code)) fails e and e.kind is :not_found
  })
}

test "only the host arranges a race, and the host can't leave it" {
  play(() => {
    (ann, bo, outsider) = (joined("ann"), joined("bo"), joined("cy"))
    code = ann.send(Server.lobby.host(:log, :brisk))
    bo.send(Server.lobby.join(code))
    host_id = id_in(ann, code)
    for other in [bo, outsider] {
      for call in [
        Server.lobby.add_wild(code),
        Server.lobby.remove(code, host_id),
        Server.lobby.call_off(code),
      ] {
        expect other.send(call) fails e and e.message == "Only the host can do that."
      }
    }

    for call in [Server.lobby.leave(code), Server.lobby.remove(code, host_id)] {
      expect ann.send(call) fails e and e.message.contains("A race needs its host.")
    }
  })
}

test "of three people who reach for the last seat at once, one gets it" {
  play(() => {
    ann = joined("ann")
    guests = ["bo", "cy", "di"].map(name => joined(name))
    code = ann.send(Server.lobby.host(:log, :brisk))
    for _ in 0..4 { ann.send(Server.lobby.add_wild(code)) }
    replies = tasks.map_index(guests.size, i => guests[i].post_call(Server.lobby.join(code)))
    expect replies.count(it => it.status() == 200) == 1
    expect replies.count(it => it.contains("That race is full.")) == 2
    expect ann.send(Server.lobby.add_wild(code)) fails e and e.message.contains("is full")
  })
}

// ## Through the page

test "a host opens a race, and a friend finds it by its code and joins" with test_tabs {
  play(() => {
    (ann, bo) = (joined("ann").open_tab("/"), joined("bo").open_tab("/"))
    expect ann.is_visible("You aren't in any races yet.")
    ann.click("The Pebble")
    ann.click("24 hours")
    ann.click("Open the race")
    expect ann.is_visible("14 steps in a 3-week season, with 24 hours for each choice")
    ann.click("Copy the link")
    expect ann.copied()?.ends_with(ann.address()) == true

    bo.type("Race code", "moss")
    bo.click("Find it")
    expect bo.is_visible("A code has eight letters and digits, like WH9J-22Z8.")
    bo.type("Race code", ann.texts(css(".code"))[0].lower_ascii())
    bo.click("Find it")
    expect bo.is_visible("ann's race over The Pebble") and bo.is_visible("One race")
    bo.click("Join the race")
    ann.click("Add a wild one")
    expect becomes_true(2s, () => bo.texts(css(".seats strong")) == ["ann", "bo", "Sphagnum"])
    expect bo.texts(css(".seats small")) == ["Host", "You", "Wild"]
    expect bo.count(css(".free")) == 3 and not bo.is_visible("Remove Sphagnum")
  })
}

test "a friend finds a race by a link that has gained a tail, but not by its query" with test_tabs {
  play(() => {
    code = joined("ann").send(Server.lobby.host(:pebble, :brisk))
    bo = joined("bo").open_tab("/")
    bo.type("Race code", "https://moss.example/races/?code={code}")
    bo.click("Find it")
    expect bo.is_visible("A code has eight letters and digits, like WH9J-22Z8.")
    bo.type("Race code", "https://moss.example/races/{code}/?from=/races/ABCDEFGH#top")
    bo.click("Find it")
    expect bo.address() == "/races/{code}" and bo.is_visible("ann's race over The Pebble")
  })
}

test "a host opens a cup, and a friend is told so before joining" with test_tabs {
  (title, race_count) = each(("Cup of 3", 3), ("Cup of 5", 5))
  play(() => {
    ann = joined("ann").open_tab("/")
    ann.click(title)
    ann.click("Open the race")
    bo = joined("bo").open_tab(ann.address())
    expect bo.is_visible("ann's cup over The Log") and bo.is_visible(title)
    bo.click("How to play")
    expect bo.is_visible("Play for a cup") and bo.is_visible("Rest between races")
    bo.click("Got it")
    bo.click("Join the cup")
    wait(2s)
    ann.click("Start the cup")
    expect becomes_true(2s, () => bo.is_visible("Race 1 of {race_count}"))
  })
}

test "a friend is told that a race is full, and can join once a seat is free" with test_tabs {
  play(() => {
    host = joined("ann")
    code = host.send(Server.lobby.host(:pebble, :unhurried))
    for _ in 0..5 { host.send(Server.lobby.add_wild(code)) }
    (ann, bo) = (host.open_tab("/races/{code}"), joined("bo").open_tab("/races/{code}"))
    expect bo.is_visible("This race is full") and not bo.is_visible("Join the race")
    ann.click("Remove Lichen")
    expect becomes_true(2s, () => bo.is_visible("Join the race"))
    wait(1s)
    bo.click("Join the race")
    expect bo.is_visible("You're in")
  })
}

test "a friend who is waiting is told when the host calls the race off" with test_tabs {
  play(() => {
    host = joined("ann")
    address = "/races/{host.send(Server.lobby.host(:log, :brisk))}"
    (ann, bo) = (host.open_tab(address), joined("bo").open_tab(address))
    bo.click("Join the race")
    wait(1s)
    ann.click("Call off")
    ann.click("Call it off")
    expect ann.is_visible("You aren't in any races yet.")
    expect becomes_true(2s, () => bo.has_text(css("h1"), "was called off"))
  })
}

test "a visitor who follows a link reads the rules, signs up and lands in that race"
    with test_tabs {
  play(() => {
    code = joined("ann").send(Server.lobby.host(:log, :brisk))
    tab = open_tab("/races/{code}")
    expect tab.is_visible("Wake in the rain") and not tab.has_text(css("body"), "ann's race")
    join_by_form(tab, "bo")
    tab.click("Join the race")
    expect tab.is_visible("You're in")
    tab.click("How to play")
    expect tab.is_visible("Wake in the rain")
  })
}

test "How to play opens at its top on a phone" with test_tabs {
  play(() => {
    tab = joined("ann").open_tab("/")
    tab.resize(375, 740)
    tab.click("How to play")
    expect tab.bounding_box(css("dialog h2")).y > 0.0
  })
}

// ## Removals

const removed = "The host has removed you from this race."

test "someone who is removed stays out of that race, and only that one" with test_tabs {
  play(() => {
    (ann, bo, cy) = (joined("ann"), joined("bo"), joined("cy"))
    code = ann.send(Server.lobby.host(:pebble, :by_post))
    for guest in [copy bo, copy cy] { guest.send(Server.lobby.join(code)) }
    cy.send(Server.lobby.leave(code))
    cy.send(Server.lobby.join(code))

    (anns, bos) = (ann.open_tab("/races/{code}"), bo.open_tab("/races/{code}"))
    anns.click("Remove bo")
    anns.click("Cancel")
    expect names_in(ann, code) == ["ann", "bo", "cy"]
    anns.click("Remove bo")
    anns.click("Remove")
    expect becomes_true(2s, () => bos.is_visible(removed))
    expect not bos.is_visible("Join the race") and not bos.is_visible("Moss chatter")

    expect bo.send(Server.lobby.join(code)) fails e and e.message == removed
    kill()
    start([])
    expect bo.send(Server.lobby.join(code)) fails e and e.message == removed
    expect bo.send(Server.chatter.say(code, "I'm back.")) fails e and e.kind is :forbidden

    ann.send(Server.turns.start(code, line_up(ann, code)))
    race_to([ann, cy], code, [16, 9])
    rematch = ann.send(Server.lobby.rematch(code))
    bo.send(Server.lobby.join(rematch))
    expect names_in(ann, rematch) == ["ann", "bo"]
  })
}

test "a wild tardigrade is removed without a question, and can be added again" with test_tabs {
  play(() => {
    ann = joined("ann")
    tab = ann.open_tab("/races/{ann.send(Server.lobby.host(:log, :brisk))}")
    for _ in 0..2 {
      tab.click("Add a wild one")
      tab.click("Remove Sphagnum")
      expect tab.texts(css(".seats strong")) == ["ann"]
    }
  })
}

test "someone who is removed isn't promised a seat in a full race" with test_tabs {
  play(() => {
    (ann, bo) = (joined("ann"), joined("bo"))
    code = ann.send(Server.lobby.host(:log, :brisk))
    bo.send(Server.lobby.join(code))
    ann.send(Server.lobby.remove(code, id_in(bo, code)))
    for _ in 0..5 { ann.send(Server.lobby.add_wild(code)) }
    expect bo.open_tab("/races/{code}").is_visible(removed)
    expect bo.send(Server.lobby.join(code)) fails e and e.message == removed
  })
}

test "someone who leaves before the host's removal arrives may come back" {
  play(() => {
    (ann, bo) = (joined("ann"), joined("bo"))
    code = ann.send(Server.lobby.host(:log, :brisk))
    bo.send(Server.lobby.join(code))
    removing = Server.lobby.remove(code, id_in(bo, code))
    bo.send(Server.lobby.leave(code))
    ann.send(removing)
    bo.send(Server.lobby.join(code))
    expect names_in(ann, code) == ["ann", "bo"]
  })
}

test "joining again just as the host removes you doesn't keep your seat" {
  play(() => {
    (ann, bo) = (joined("ann"), joined("bo"))
    code = ann.send(Server.lobby.host(:log, :brisk))
    bo.send(Server.lobby.join(code))
    removing = Server.lobby.remove(code, id_in(bo, code))
    host_turn = each(0..3)
    _ = tasks.map_index(3, i => {
      if i == host_turn { ann.post_call(removing) } else { bo.post_call(Server.lobby.join(code)) }
    })

    expect names_in(ann, code) == ["ann"]
  })
}
