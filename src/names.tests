// People choose their own names, which then appear on their rivals' screens.
import test_tabs { css }
import server/scenarios
import ./account { joined }
import ./main { play }
import ./turns { choose_today, started }

with scenarios, test_tabs

test "a rival's long name doesn't push your waking day off a phone's screen" {
  play(() => {
    (ann, bo) = (joined("ann"), joined("bo", called: "Z{"z".repeat(99)}"))
    code = started([ann, bo])
    choose_today(ann, code, :sleep(2))
    tab = ann.open_tab("/races/{code}")
    tab.resize(360, 740)
    heading = tab.bounding_box(css("h2", text: "Curled up until day 3"))
    expect heading.x + heading.width <= 360
  })
}
