// Nobody hosts more than ten unfinished races at once.
import server/scenarios
import ../share/courses { Format }
import ./account { joined }
import ./lobby
import ./main { play }
import ./scenes { finished, line_up, look, outlook_of, race_to, started }
import ./turns

with scenarios

const too_many = "You're hosting 10 races already. Finish one, or call one off."

test "nobody hosts more than ten unfinished races" {
  play(() => {
    ann = joined("ann")
    for _ in 0..10 { _ = ann.send(Server.lobby.host(:log, :brisk)) }
    expect ann.send(Server.lobby.host(:log, :brisk)) fails e and e.message == too_many
  })
}

test "a cup in a break is one of its host's ten unfinished races" {
  play(() => {
    bo = joined("bo")
    code = started([bo], wild_count: 1, format: :cup_of_3)
    race_to([bo], code, [16])
    lobbies = List.filled_by(9, _ => bo.send(Server.lobby.host(:log, :brisk)))
    expect bo.send(Server.lobby.host(:log, :brisk)) fails e and e.message.contains("10 races")
    bo.send(each(Server.turns.give_up(code), Server.lobby.call_off(lobbies[0])))
    expect bo.send(Server.lobby.host(:log, :brisk)) succeeds
  })
}

test "a cup that its host has left isn't one of their ten" {
  play(() => {
    (cy, bo) = (joined("cy"), joined("bo"))
    cups = List.filled_by(10, _ => started([copy cy, copy bo], pace: :by_post, format: :cup_of_3))
    expect cy.send(Server.lobby.host(:pebble, :by_post)) fails e and e.message == too_many

    cy.send(Server.turns.give_up(cups[0]))
    expect outlook_of(bo, cups[0]).is_my_turn()
    expect cy.send(Server.lobby.host(:pebble, :by_post)) succeeds
    expect cy.send(Server.lobby.host(:pebble, :by_post)) fails e and e.message == too_many
  })
}

// ## Any run of events

type Turn = begin | play_a_race | get_ready | cy_leaves | bo_leaves
type Turns = List<Turn> where it.size <= 6

test "a race is one of its host's ten just while they could call it off or play it out" (
  format: Format,
  is_cys: Bool,
  turns: Turns,
) {
  set_time_limit(5m)
  play(() => {
    (cy, bo) = (joined("cy"), joined("bo"))
    earlier = finished([copy cy], wild_count: 1)
    for _ in 0..9 { _ = cy.send(Server.lobby.host(:log, :brisk)) }
    (host, guest) = if is_cys { (copy cy, copy bo) } else { (copy bo, copy cy) }
    code = host.send(Server.lobby.host(:pebble, :by_post, format))
    guest.send(Server.lobby.join(code))

    // A call that's out of turn is refused, and changes nothing.
    for turn in turns {
      match turn {
        :begin => _ = host.post_call(Server.turns.start(code, line_up(host, code)))
        :play_a_race => for day in 0..21 {
          for person in [copy cy, copy bo] {
            _ = person.post_call(Server.turns.choose(code, day, :walk, look(cy, code).round))
          }
        }
        :get_ready => for person in [copy cy, copy bo] {
          _ = person.post_call(Server.turns.ready(code, look(cy, code).round))
        }
        :cy_leaves => _ = cy.post_call(Server.turns.give_up(code))
        :bo_leaves => _ = bo.post_call(Server.turns.give_up(code))
      }
    }

    // Cy is refused only if there's something that he can do about it, and doing that is enough.
    opening = each(Server.lobby.host(:log, :brisk), Server.lobby.rematch(earlier))
    is_refused = cy.post_call(opening).status() != 200
    ways_out = [Server.lobby.call_off(code), Server.turns.give_up(code)]
    got_out = ways_out.any(it => cy.post_call(it).status() == 200)
    expect is_refused == (is_cys and got_out)
    if is_refused { expect cy.send(opening) succeeds }
  })
}
