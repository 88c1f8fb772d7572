// Working through a breakdown on the page.
import test_tabs { BrowserTab, css }
import server/scenarios { becomes_true, wait }
import ./attempts
import ./breakdowns
import ./fixes
import ./helpers/any_plant { AnyPlant }
import ./helpers/plant { set_up }
import ./main { play }

with scenarios, test_tabs

fn remaining(tab: BrowserTab) -> List<Text> { tab.texts(css(".remaining h3")) }

test "a technician works down the list until the line runs" {
  set_time_limit(2m)
  play(() => {
    plant = set_up()
    tab = plant.ann.open_tab("/breakdowns/{plant.start()}")
    tab.click("Try Clear chute")
    expect tab.texts(css(".in-hand .step-name, .in-hand h3"))
      == ["Cut power", "Remove guard", "Clear chute"]
    expect remaining(tab) == ["Wipe sensor", "Reset drive", "Tighten belt"]
    tab.click(css(".in-hand li:nth-child(1) button"))
    expect tab.is_disabled("Didn't work") and tab.is_disabled("It worked")
    tab.click(css(".in-hand li:nth-child(2) button"))
    wait(11m)
    tab.click("Didn't work")
    expect remaining(tab) == ["Tighten belt", "Wipe sensor", "Reset drive"]
      and tab.is_visible("3 left")
    expect tab.texts(css(".first dd")) == ["50%", "3", "16.7%"]

    tab.click("Try Tighten belt")
    wait(3m)
    tab.click("It worked")
    expect tab.texts(css(".clock span")) == ["Fixed after", "14 min"]
    expect tab.texts(css(".tried .step-name, .tried h3"))
      == ["Cut power", "Remove guard", "Clear chute", "Cut power", "Remove guard", "Tighten belt"]
    expect tab.has_text(css(".badge.danger"), "Didn't work for ann on Mar 1, 2027, 9:11")
    expect tab.has_text(css(".badge.success"), "Worked for ann on Mar 1, 2027, 9:14")

    tab.click("Carton jam")
    expect tab.texts(css(".fix h3"))
      == ["Wipe sensor", "Tighten belt", "Reset drive", "Clear chute"]
    expect tab.texts(css(".fix:nth-child(2) dd")) == ["67%", "13", "5.1%"]
    expect tab.texts(css(".fix:nth-child(4) dd")) == ["33%", "11", "3.0%"]
    expect tab.has_text(css(".fix:nth-child(4) .record"), "Worked 0 of 1 time ·")
  })
}

test "two technicians see each other on a fix, and the slower is told that it counts once" {
  play(() => {
    plant = set_up()
    address = "/breakdowns/{plant.start()}"
    (ann, bo) = (plant.ann.open_tab(address), plant.bo.open_tab(address))
    ann.click("Try Wipe sensor")
    expect becomes_true(5s, () => bo.texts(css(".first .trying")) == ["ann is on it"])
    expect bo.count(css(".trying")) == 1 and ann.count(css(".trying")) == 0
    bo.click("Try Wipe sensor")

    bo.set_network(:late_request(2s))
    bo.click("Didn't work")
    ann.click("Didn't work")
    expect becomes_true(
      10s,
      () => bo.is_visible("ann had already recorded that, so it counts once."),
    )
    expect plant.record_of(plant.wipe) == (0, 1)
    expect ann.texts(css(".log span")).last() == "Recorded it too, and it counts once: Wipe sensor"
  })
}

test "an attempt is recorded once, whatever the network does" {
  play(() => {
    plant = set_up()
    id = plant.start()
    tab = plant.ann.open_tab("/breakdowns/{id}")
    tab.click("Try Reset drive")
    tab.set_network(each(:lost_request(1), :lost_reply(1), :repeat(5s)))
    tab.click("Didn't work")
    wait(45s)
    expect plant.record_of(plant.reset) == (0, 1) and plant.look(id).log.size == 2
    expect tab.texts(css(".tried h3")) == ["Reset drive"]
  })
}

test "someone who has a fix in hand is told if it's retired, and can put it down" {
  play(() => {
    plant = set_up()
    tab = plant.bo.open_tab("/breakdowns/{plant.start()}")
    tab.click("Try Wipe sensor")
    plant.lee.send(Server.fixes.set_retired(plant.wipe, true))
    expect becomes_true(5s, () => tab.has_text(css(".in-hand"), "has been retired"))
    tab.click("Put it down")
    expect tab.count(css(".in-hand")) == 0
    expect remaining(tab) == ["Clear chute", "Reset drive", "Tighten belt"]
  })
}

test "a fix can't be picked up from a screen that hasn't seen it fail" {
  play(() => {
    plant = set_up()
    id = plant.start()
    _ = plant.ann.send(Server.attempts.record(id, plant.wipe, false))
    expect plant.bo.send(Server.hands.pick_up(id, plant.wipe)) fails e
      and e.message.contains("just tried")
  })
}

test "someone who has a fix in hand is warned when a colleague puts the power back on" {
  play(() => {
    plant = set_up()
    id = plant.start()
    tab = plant.ann.open_tab("/breakdowns/{id}")
    tab.click("Try Clear chute")
    expect tab.count(css(".alert")) == 0
    plant.tick_both(plant.ann, id)
    plant.bo.send(Server.ticks.untick(id, plant.power))
    warning = "“Cut power” has been undone. Keep clear until it's back in place."
    expect becomes_true(5s, () => tab.texts(css(".in-hand .alert")) == [warning])
    expect tab.is_enabled("Didn't work")

    plant.bo.send(Server.ticks.untick(id, plant.guard))
    both =
      "“Cut power” and “Remove guard” have been undone. Keep clear until they're back in place."
    expect becomes_true(5s, () => tab.texts(css(".in-hand .alert")) == [both])
  })
}

test "a slip of the finger is taken back from its notice" {
  play(() => {
    plant = set_up()
    tab = plant.ann.open_tab("/breakdowns/{plant.start()}")
    tab.click("Try Reset drive")
    tab.click("Didn't work")
    tab.click(css(".toast button", text: "Take back"))
    expect plant.record_of(plant.reset) == (0, 0)
      and tab.texts(css(".in-hand h3")) == ["Reset drive"]
  })
}

test "a breakdown that was fixed another way asks for that fix, which starts with no record" {
  play(() => {
    plant = set_up()
    id = plant.start()
    plant.ann.send(Server.breakdowns.close(id, false))
    tab = plant.ann.open_tab("/breakdowns/{id}")
    tab.click("Post a fix")
    tab.type("The fix", "Turn the air on")
    tab.type("Minutes of work", "1")
    tab.click("Post")
    tab.click("Carton jam")
    expect tab.texts(css(".first h3, .first dd")) == ["Turn the air on", "50%", "1", "50.0%"]
  })
}

test "a screen that has lost the server says that it may be out of date, and then catches up" {
  play(() => {
    plant = set_up()
    id = plant.start()
    plant.tick_both(plant.ann, id)
    tab = plant.ann.open_tab("/breakdowns/{id}")
    tab.set_network(:offline)
    wait(1s)
    plant.bo.send(Server.ticks.untick(id, plant.guard))
    wait(45s)
    expect tab.has_text(css(".alert"), "out of date")
    tab.set_network(:ok)
    expect becomes_true(1m, () => tab.count(css(".step-list .in-place")) == 1)
    expect tab.count(css(".alert")) == 0
  })
}
