import test_tabs { css }
import server/scenarios { anonymous, kill, start }
import ./account { joined }
import ./main { play }
import ./home

with scenarios

test "a race is opened once, even if the call is sent again after the server is killed" {
  play(() => {
    ann = joined("ann")
    same_call = ann.with_header("idempotency-key", "k1")
    code = same_call.send(Server.lobby.host(:log, :brisk))
    kill()
    start([])
    expect same_call.send(Server.lobby.host(:log, :brisk)) == code
    expect ann.send(Server.home.races()).size == 1
    expect anonymous().send(Server.lobby.host(:log, :brisk)) fails e and e.kind is :signed_out
  })
}

test "nobody hosts more than ten unfinished races" {
  play(() => {
    ann = joined("ann")
    for _ in 0..10 { _ = ann.send(Server.lobby.host(:log, :brisk)) }
    expect ann.send(Server.lobby.host(:log, :brisk)) fails e
      and e.message == "You're hosting 10 races already. Finish one, or call one off."
  })
}

test "a host's new race is listed" with test_tabs {
  play(() => {
    tab = joined("ann").open_tab("/")
    expect tab.is_visible("You aren't in any races yet.")
    tab.click("The Pebble")
    tab.click("Open the race")
    expect tab.texts(css(".races strong")) == ["The Pebble"]
  })
}
