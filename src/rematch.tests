// Rematches: what one keeps of its race, which one a racer is offered, and where the button leads.
import tasks
import test_tabs { BrowserTab, css }
import server/scenarios { TestClient, becomes_true, wait }
import ./account { joined, signed_in }
import ./lobby { Offer }
import ./main { play }
import ./people
import ./races
import ./scenes { finished, get_ready, id_in, line_up, look, names_in, race_to, started }
import ./turns

with scenarios, test_tabs

test "a rematch keeps the course and the clock, and is offered to the others" {
  play(() => {
    people = [joined("ann"), joined("bo")]
    code = finished(people, pace: :by_post)
    (ann, bo) = (people[0].open_tab("/races/{code}"), people[1].open_tab("/races/{code}"))
    bo.click("Race again")
    wait(2s)
    ann.click("Join bo's rematch")
    expect ann.is_visible("14 steps in a 3-week season, with 24 hours for each choice")
    expect ann.texts(css(".seats small")) == ["Host", "You"]
  })
}

test "a rematch waits for the cup's end, and is a cup of the same length" {
  play(() => {
    people = ["ann", "bo", "cy"].map(name => joined(name))
    (bo, code) = (copy people[1], started(people, format: :cup_of_3))
    race_to(people, code, [16, 14, 9])
    expect bo.send(Server.lobby.rematch(code)) fails e and e.message == "That cup isn't over yet."
    get_ready(people, code)
    race_to(people, code, [16, 9, 14])

    next = look(bo, bo.send(Server.lobby.rematch(code)))
    expect next.format is :cup_of_3 and next.stage is :gathering and next.results.is_empty()
    expect next.racers.map(it => it.name) == ["bo"]
    for seat in [0, 2] { people[seat].send(Server.lobby.join(next.code)) }
    expect look(bo, next.code).racers.size == 3
  })
}

test "two racers who ask for a rematch at once end up in the same one" {
  play(() => {
    people = [joined("ann"), joined("bo")]
    code = started(people, wild_count: 1)
    expect people[0].send(Server.lobby.rematch(code)) fails e
      and e.message == "That race isn't over yet."
    for racer in people { racer.send(Server.turns.give_up(code)) }
    expect joined("mal").send(Server.lobby.rematch(code)) fails e and e.kind is :not_found

    codes = tasks.map_index(2, i => people[i].send(Server.lobby.rematch(code)))
    expect codes[0] == codes[1]
    expect names_in(people[0], codes[0]).sorted() == ["Sphagnum", "ann", "bo"]
  })
}

// ## Which one is offered

// This also waits until a button that has moved can be pressed.
fn expect_button(tab: BrowserTab, label: Str) {
  expect becomes_true(3s, () => tab.texts(css(".rematch")) == [label])
  wait(1s)
}

test "a racer who is left out of a full rematch opens another, and the earlier is offered first" {
  set_time_limit(2m)
  play(() => {
    [ann, bo, cy] = ["ann", "bo", "cy"].map(name => joined(name)) else panic("there are three")
    code = finished([copy ann, copy bo, copy cy], wild_count: 3)
    (bos, cys) = (bo.open_tab("/races/{code}"), cy.open_tab("/races/{code}"))
    anns_rematch = ann.send(Server.lobby.rematch(code))
    for tab in [copy bos, copy cys] { expect_button(tab, "Join ann's rematch") }

    for _ in 0..2 { ann.send(Server.lobby.add_wild(anns_rematch)) }
    for tab in [copy bos, copy cys] { expect_button(tab, "Race again") }
    bos.click("Race again")
    expect bos.texts(css(".seats strong")) == ["bo", "Sphagnum", "Lichen", "Sorrel"]
    expect bos.is_visible("You, the host")
    bos_rematch = bos.address()
    expect_button(cys, "Join bo's rematch")

    ann.send(Server.lobby.remove(anns_rematch, "Lichen"))
    expect_button(cys, "Join ann's rematch")
    bos.visit("/races/{code}")
    bos.click("Join bo's rematch")
    expect bos.address() == bos_rematch
    cys.click("Join ann's rematch")
    expect cys.address() == "/races/{anns_rematch}" and cys.is_visible("You're in")
  })
}

test "a racer who is removed from a rematch opens their own, and stays out of the first" {
  joins_by_link = each(false, true)
  play(() => {
    (ann, bo, cy) = (joined("ann"), joined("bo"), joined("cy"))
    code = finished([ann, bo, cy])
    anns_rematch = ann.send(Server.lobby.rematch(code))
    if joins_by_link {
      bo.send(Server.lobby.join(anns_rematch))
    } else {
      expect bo.send(Server.lobby.rematch(code)) == anns_rematch
    }

    ann.send(Server.lobby.remove(anns_rematch, id_in(bo, code)))
    (bos, cys) = (bo.open_tab("/races/{code}"), cy.open_tab("/races/{code}"))
    bos.click("Race again")
    expect bos.texts(css(".seats small")) == ["You, the host"]
    cys.click("Join ann's rematch")
    expect cys.is_visible("You're in") and names_in(ann, anns_rematch) == ["ann", "cy"]
    bos.visit("/races/{anns_rematch}")
    expect bos.is_visible("The host has removed you from this race.")
  })
}

test "a rematch isn't offered while its host is disabled" {
  set_time_limit(2m)
  (had_joined, is_enabled_again) = (each(false, true), each(false, true))
  play(() => {
    (ann, bo, admin) = (joined("ann"), joined("bo"), signed_in("admin"))
    code = finished([copy ann, copy bo])
    (ann_id, anns_rematch) = (id_in(ann, code), ann.send(Server.lobby.rematch(code)))
    if had_joined { bo.send(Server.lobby.join(anns_rematch)) }
    tab = bo.open_tab("/races/{code}")
    admin.send(Server.people.set_disabled(ann_id, true))
    expect_button(tab, "Race again")

    if is_enabled_again {
      admin.send(Server.people.set_disabled(ann_id, false))
      expect_button(tab, "Join ann's rematch")
    }

    tab.click(css(".rematch"))
    expect (tab.address() == "/races/{anns_rematch}") == is_enabled_again
    expect tab.is_visible("You, the host") == not is_enabled_again
  })
}

test "what holds when the button is pressed decides, and not what it said" {
  play(() => {
    (ann, bo) = (joined("ann"), joined("bo"))
    code = finished([copy ann, copy bo], wild_count: 4)
    anns_rematch = ann.send(Server.lobby.rematch(code))
    tab = bo.open_tab("/races/{code}")
    tab.set_network(:late_request(1s))
    tab.click("Join ann's rematch")
    ann.send(Server.lobby.add_wild(anns_rematch))
    expect becomes_true(5s, () => tab.is_visible("You, the host"))
  })
}

test "of three racers who reach for a rematch's last seat at once, two share another" {
  play(() => {
    racers = ["ann", "bo", "cy", "di"].map(name => joined(name))
    code = finished(racers, wild_count: 2)
    first = racers[0].send(Server.lobby.rematch(code))
    for _ in 0..2 { racers[0].send(Server.lobby.add_wild(first)) }
    codes = tasks.map_index(3, i => racers[i + 1].send(Server.lobby.rematch(code)))
    expect codes.count(it => it == first) == 1 and Set.of(codes).size == 2
  })
}

test "a stranger isn't told of a rematch, but its link works as any other does" {
  play(() => {
    (ann, mal) = (joined("ann"), joined("mal"))
    code = finished([copy ann], wild_count: 1)
    anns_rematch = ann.send(Server.lobby.rematch(code))
    expect mal.send(Server.lobby.rematch_offer(code)) is :race_again
    signed_in("admin").send(Server.people.set_disabled(id_in(ann, code), true))
    mal.send(Server.lobby.join(anns_rematch))
    expect look(mal, anns_rematch).standing is :racer
  })
}

// ## Any run of events

type Racer = ann | bo | cy | di
type Lobby = Int where 0 <= it <= 2  // the rematches, in the order that they were opened

type Event =
  | press(Racer)
  | join_by_link(Racer, Lobby)
  | leave(Racer, Lobby)
  | remove(Racer, Lobby)
  | fill(Lobby)
  | make_room(Lobby)
  | start(Lobby)
  | call_off(Lobby)
  | disable(Racer)
  | enable(Racer)

type Events = List<Event> where it.size <= 14

// `rematches` has each one's code and host, oldest first.
data Friends {
  clients: List<TestClient>,
  admin: TestClient,
  code: Text,
  ids: List<Text>,
  rematches: List<(Text, Racer)> = [],
  disabled: List<Racer> = [],
}

// The rematch that NOTES.md says this racer is offered.
fn Friends.offer_for(self, racer: Racer) -> (Text, Racer)? {
  var joinable = List<(Text, Racer)>()
  for (code, host) in @rematches {
    seen = @clients[Int(racer)].send(Server.races.look(code)) catch _ { continue }
    if seen.stage is not :gathering or @disabled.has(host) { continue }
    if seen.racers.any(it => it.is_me) { return (code, host) }
    if seen.racers.size < 6 and not seen.is_removed { joinable.push((code, host)) }
  }

  joinable.first()
}

fn Friends.press(edit self, racer: Racer) {
  if @disabled.has(racer) { return }
  offer = @offer_for(racer)
  label = @clients[Int(racer)].send(Server.lobby.rematch_offer(@code))
  expect label == if offer is some((_, host)) { Offer.join(host.name) } else { Offer.race_again }
  code = @clients[Int(racer)].send(Server.lobby.rematch(@code))
  if offer is some((offered, _)) {
    expect code == offered
  } else {
    expect not @rematches.any(it => it.0 == code)
    @rematches.push((code, racer))
  }

  // They're never left without a seat, in a race that someone can start.
  seen = @clients[Int(racer)].send(Server.races.look(code))
  expect seen.stage is :gathering and seen.racers.any(it => it.is_me) and not seen.is_removed
  expect not seen.racers.any(it => it.is_host and @disabled.any(host => host.name == it.name))
}

// Any call but a press may be refused, and then changes nothing.
fn Friends.arrange(self, event: Event, lobby: Lobby) {
  (code, host) = @rematches.get(lobby) else return

  hosts = @clients[Int(host)]
  match event {
    :join_by_link(racer, _) => _ = @clients[Int(racer)].post_call(Server.lobby.join(code))
    :leave(racer, _) => _ = @clients[Int(racer)].post_call(Server.lobby.leave(code))
    :remove(racer, _) => _ = hosts.post_call(Server.lobby.remove(code, @ids[Int(racer)]))
    :fill(_) => for _ in 0..5 { _ = hosts.post_call(Server.lobby.add_wild(code)) }
    :make_room(_) => _ = hosts.post_call(Server.lobby.remove(code, "Sphagnum"))
    :start(_) => {
      racers = line_up(hosts, code) catch _ { return }
      _ = hosts.post_call(Server.turns.start(code, racers))
    }
    else => _ = hosts.post_call(Server.lobby.call_off(code))
  }
}

fn Friends.apply(edit self, event: Event) {
  wait(1s)
  match event {
    :press(racer) => @press(racer)
    :disable(racer) => {
      @admin.send(Server.people.set_disabled(@ids[Int(racer)], true))
      @disabled.push(racer)
    }
    :enable(racer) => if @disabled.has(racer) {
      @admin.send(Server.people.set_disabled(@ids[Int(racer)], false))
      @disabled.retain(it => it != racer)
      @clients[Int(racer)] = signed_in(racer.name)
    }
    :join_by_link(_, lobby) | :leave(_, lobby) | :remove(_, lobby) => @arrange(event, lobby)
    :fill(lobby) | :make_room(lobby) | :start(lobby) | :call_off(lobby) => @arrange(event, lobby)
  }
}

test "whatever becomes of the rematches, the button leads to one that can be played" (
  events: Events,
) {
  set_time_limit(5m)
  play(() => {
    clients = Racer.all.map(it => joined(it.name))
    code = finished(clients)
    ids = clients.map(it => id_in(it, code))
    var friends = Friends { clients, admin: signed_in("admin"), code, ids }

    // This leaves two rematches that Cy and Di could join.
    opening: List<Event> = [:press(:ann), :fill(0), :press(:bo), :make_room(0)]
    for event in opening + events + Racer.all.map(it => Event.press(it)) { friends.apply(event) }
  })
}
