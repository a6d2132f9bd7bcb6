// These read back what the race's screen shows. known_luck.tests has the weather.
import test_tabs { BrowserTab, css }
import server/scenarios { becomes_true, wait }
import ./account { joined }
import ./lobby
import ./main { play }
import ./turns { choose_today, started }

with scenarios, test_tabs

fn scores(tab: BrowserTab) -> List<Text> { tab.texts(css(".score b")) }
fn statuses(tab: BrowserTab) -> List<Text> { tab.texts(css(".doing")) }

test "the race begins on everyone's screen when the host starts it" {
  play(() => {
    host = joined("ann")
    address = "/races/{host.send(Server.lobby.host(:pebble, :brisk))}"
    (ann, bo) = (host.open_tab(address), joined("bo").open_tab(address))
    expect ann.is_disabled("Start the race")
    bo.click("Join the race")
    wait(2s)
    ann.click("Start the race")
    expect becomes_true(1s, () => bo.is_visible("Day 1 of 21"))
    expect scores(bo) == ["0", "0"] and statuses(bo) == ["Choosing…", "Choosing…"]
    wait(20500ms)
    expect bo.texts(css("[role=timer]")) == ["0:40"]
  })
}

test "the track shows where everyone is, and only your own waking day" {
  play(() => {
    (ann, bo, cy) = (joined("ann"), joined("bo"), joined("cy"))
    code = started([ann, bo, cy])
    choose_today(ann, code, :sleep(4))
    choose_today(bo, code, :sleep(2))
    choose_today(cy, code, :sleep(1))
    choose_today(cy, code, :walk)
    choose_today(cy, code, :walk)

    tab = bo.open_tab("/races/{code}")
    expect tab.is_visible("Day 4 of 21") and tab.is_visible("Yesterday was wet.")
    expect tab.texts(css(".lane strong")) == ["ann", "bo", "cy"]
    expect scores(tab) == ["0", "4", "1"] and tab.texts(css(".change")) == ["+4", "+1"]
    expect statuses(tab) == ["Has slept 3 days", "Choosing…", "Has chosen"]
    expect tab.attribute(css(".lane.seat-1 .pawn"), "style")?.contains("left: 28%") == true
    expect tab.count(css(".curled")) == 1 and tab.count(css(".lane.seat-0 .curled")) == 1
    expect statuses(ann.open_tab("/races/{code}"))[0] == "Wakes on day 5"
  })
}
