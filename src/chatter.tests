import test_tabs { css }
import server/scenarios { becomes_true, stored_rows }
import ./account { joined }
import ./lobby
import ./main { play }
import ./scenes { started }

with scenarios

test "racers hear each other, and only in their own race" with test_tabs {
  play(() => {
    (ann, bo) = (joined("ann"), joined("bo"))
    (code, other) = (started([ann, bo]), started([ann, bo]))
    ann.send(Server.chatter.say(other, "Wrong race."))
    (anns, bos) = (ann.open_tab("/races/{code}"), bo.open_tab("/races/{code}"))
    anns.type("Say something", "Day 4 is wet.")
    anns.click("Send")
    bos.type("Say something", " ")
    bos.click("Send")
    expect bos.is_visible("Say something, in up to 200 characters.")
    bos.type("Say something", "Liar!")
    bos.click("Send")
    expect becomes_true(
      1s,
      () => anns.texts(css(".remarks p")) == ["ann Day 4 is wet.", "bo Liar!"],
    )
    expect anns.texts(css(".remarks .seat-1")) == ["bo"] and anns.value("Say something") == ""
  })
}

test "a race's code isn't enough to read or write its chatter, which goes when the race does" {
  play(() => {
    (ann, bo) = (joined("ann"), joined("bo"))
    code = ann.send(Server.lobby.host(:log, :brisk))
    ann.send(Server.chatter.say(code, "Anyone there?"))
    expect bo.send(Server.chatter.list(code)) fails e and e.kind is :forbidden
    expect bo.send(Server.chatter.say(code, "Boo")) fails e and e.kind is :forbidden
    expect stored_rows("remarks").size == 1
    ann.send(Server.lobby.call_off(code))
    expect stored_rows("remarks").is_empty()
  })
}

test "a race keeps its latest hundred remarks" {
  play(() => {
    ann = joined("ann")
    code = started([ann], wild_count: 1)
    for number in 1..=102 { ann.send(Server.chatter.say(code, "{number}")) }
    said = ann.send(Server.chatter.list(code))
    expect said.size == 100 and said[0].text == "3" and said[99].text == "102"
  })
}
