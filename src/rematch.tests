// Which rematch a racer is offered, and where its button leads.
import test_tabs { BrowserTab, css }
import server/scenarios { TestClient, becomes_true, wait }
import ./account { joined, signed_in }
import ./lobby
import ./main { play }
import ./people
import ./races
import ./turns { started }

with scenarios, test_tabs

// Returns the code of a race that these people have finished.
fn finished(racers: [TestClient], wild_count: Int = 0) -> Text {
  code = started(racers, wild_count: wild_count)
  for racer in racers { racer.send(Server.turns.give_up(code)) }
  code
}

fn id_in(client: TestClient, code: Str) -> Text {
  me = client.send(Server.races.look(code)).racers.first_where(it => it.is_me)
  copy me?.id else panic("they're in that race")
}

// This also waits until a button that has moved can be pressed.
fn expect_button(tab: BrowserTab, label: Str) {
  expect becomes_true(3s, () => tab.texts(css(".rematch")) == [label])
  wait(1s)
}

test "a racer who is left out of a full rematch opens another, and the earlier is offered first" {
  set_time_limit(2m)
  play(() => {
    [ann, bo, cy] = ["ann", "bo", "cy"].map(name => joined(name)) else panic("there are three")
    code = finished([copy ann, copy bo, copy cy], wild_count: 3)
    (bos, cys) = (bo.open_tab("/races/{code}"), cy.open_tab("/races/{code}"))
    anns_rematch = ann.send(Server.lobby.rematch(code))
    for tab in [copy bos, copy cys] { expect_button(tab, "Join ann's rematch") }

    for _ in 0..2 { ann.send(Server.lobby.add_wild(anns_rematch)) }
    for tab in [copy bos, copy cys] { expect_button(tab, "Race again") }
    bos.click("Race again")
    expect bos.texts(css(".seats strong")) == ["bo", "Sphagnum", "Lichen", "Sorrel"]
    expect bos.is_visible("You, the host")
    bos_rematch = bos.address()
    expect_button(cys, "Join bo's rematch")

    ann.send(Server.lobby.remove(anns_rematch, "Lichen"))
    expect_button(cys, "Join ann's rematch")
    bos.visit("/races/{code}")
    bos.click("Join bo's rematch")
    expect bos.address() == bos_rematch
    cys.click("Join ann's rematch")
    expect cys.address() == "/races/{anns_rematch}" and cys.is_visible("You're in")
  })
}

test "a racer who is removed from a rematch opens their own, and stays out of the first" {
  play(() => {
    (ann, bo) = (joined("ann"), joined("bo"))
    code = finished([copy ann, copy bo])
    anns_rematch = ann.send(Server.lobby.rematch(code))
    expect bo.send(Server.lobby.rematch(code)) == anns_rematch
    ann.send(Server.lobby.remove(anns_rematch, id_in(bo, code)))

    tab = bo.open_tab("/races/{code}")
    tab.click("Race again")
    expect tab.texts(css(".seats small")) == ["You, the host"]
    tab.visit("/races/{anns_rematch}")
    expect tab.is_visible("The host has removed you from this race.")
  })
}

test "a rematch isn't offered while its host is disabled" {
  set_time_limit(2m)
  (had_joined, is_enabled_again) = (each(false, true), each(false, true))
  play(() => {
    (ann, bo, admin) = (joined("ann"), joined("bo"), signed_in("admin"))
    code = finished([copy ann, copy bo])
    (ann_id, anns_rematch) = (id_in(ann, code), ann.send(Server.lobby.rematch(code)))
    if had_joined { bo.send(Server.lobby.join(anns_rematch)) }
    tab = bo.open_tab("/races/{code}")
    admin.send(Server.people.set_disabled(ann_id, true))
    expect_button(tab, "Race again")

    if is_enabled_again {
      admin.send(Server.people.set_disabled(ann_id, false))
      expect_button(tab, "Join ann's rematch")
    }

    tab.click(css(".rematch"))
    expect (tab.address() == "/races/{anns_rematch}") == is_enabled_again
    expect tab.is_visible("You, the host") == not is_enabled_again
  })
}
