import tasks
import test_tabs { css }
import server/scenarios { anonymous, becomes_true, wait }
import ./attempts
import ./faults { FaultDetails }
import ./helpers/plant { set_up }
import ./log
import ./main { play }
import ./situation

with scenarios

test "technicians who report a fault at the same time get one breakdown" {
  play(() => {
    plant = set_up()
    crew = [copy plant.ann, copy plant.bo, copy plant.lee]
    ids = tasks.map_index(crew.size, i => crew[i].send(Server.breakdowns.start(plant.jam_fault)))
    expect ids.all(id => id == ids[0]) and plant.bo.send(Server.breakdowns.stopped()).size == 1

    plant.bo.send(Server.breakdowns.close(ids[0], true))
    expect plant.ann.send(Server.breakdowns.close(ids[0], false)) fails e
      and e.message.contains("already ended")
    expect plant.ann.send(Server.breakdowns.start(plant.jam_fault)) != ids[0]
  })
}

test "a fault isn't retired during a breakdown, and has none afterward" {
  play(() => {
    plant = set_up()
    id = plant.ann.send(Server.breakdowns.start(plant.jam_fault))
    retire = Server.faults.set_retired(plant.jam_fault, true)
    expect plant.lee.send(retire) fails e and e.message.contains("going on")
    plant.ann.send(Server.breakdowns.close(id, true))
    plant.lee.send(retire)
    expect plant.ann.send(Server.breakdowns.start(plant.jam_fault)) fails e
      and e.message.contains("retired")
  })
}

test "a visitor can't see a breakdown or write in its log" {
  play(() => {
    plant = set_up()
    id = plant.ann.send(Server.breakdowns.start(plant.jam_fault))
    expect anonymous().send(Server.situation.of(id)) fails e and e.kind is :signed_out
    expect anonymous().send(Server.log.add_note(id, "Hi")) fails e and e.kind is :signed_out
    expect plant.bo.send(Server.log.add_note("gone", "Hi")) fails e and e.kind is :not_found
  })
}

// ## Through the page

test "a breakdown shows on everyone's board, with its time, until it's closed" with test_tabs {
  play(() => {
    plant = set_up()
    (ann, board) = (plant.ann.open_tab("/faults/{plant.jam_fault}"), plant.bo.open_tab("/"))
    ann.click("Start a breakdown")
    expect ann.texts(css(".fix h3"))
      == ["Wipe sensor", "Clear chute", "Reset drive", "Tighten belt"]
    wait(65m + 20s)
    expect board.texts(css(".down strong, .down .muted, .down .minutes"))
      == ["Carton jam", "Reported by ann", "1 h 05 min"]

    ann.type("Note", "The air was off.")
    ann.click("Add note")
    ann.click("Close as")
    ann.click("Fixed another way")
    ann.click("Close it")
    wait(10m)
    expect ann.texts(css(".clock span")) == ["Fixed another way after", "1 h 05 min"]
    expect ann.texts(css(".log span"))
      == ["Started the breakdown", "The air was off.", "Closed it as fixed another way"]
    expect ann.count(css(".fix")) == 0 and not board.is_visible("Stopped now")
  })
}

test "the log and the tried fixes say on which day each thing happened" with test_tabs {
  play(() => {
    plant = set_up()
    id = plant.start()
    _ = plant.ann.send(Server.attempts.record(id, plant.reset, false))
    wait(72h)
    plant.bo.send(Server.log.add_note(id, "Still waiting for the part."))
    tab = plant.lee.open_tab("/breakdowns/{id}")
    expect tab.texts(css(".log small"))[1..]
      == ["Mar 1, 2027, 9:00 AM · ann", "Mar 4, 2027, 9:00 AM · bo"]
    expect tab.has_text(css(".tried .badge"), "Mar 1, 2027, 9:00 AM")
  })
}

test "the board has the longest stop first" with test_tabs {
  play(() => {
    plant = set_up()
    leak = plant.lee.send(Server.faults.add(FaultDetails { machine: "Oven", title: "Leak" }))
    fire = plant.lee.send(Server.faults.add(FaultDetails { machine: "Oven", title: "Fire" }))
    for fault in [leak, copy plant.jam_fault, fire] {
      _ = plant.ann.send(Server.breakdowns.start(fault))
      wait(1m)
    }

    expect plant.bo.open_tab("/").texts(css(".down strong")) == ["Leak", "Carton jam", "Fire"]
  })
}

test "a fix that's posted during a breakdown joins everyone's list" with test_tabs {
  play(() => {
    plant = set_up()
    id = plant.ann.send(Server.breakdowns.start(plant.jam_fault))
    (ann, bo) =
      (plant.ann.open_tab("/breakdowns/{id}"), plant.bo.open_tab("/faults/{plant.jam_fault}"))
    bo.click("Join the breakdown")
    bo.click("Post a fix")
    bo.type("The fix", "Turn the air on")
    bo.type("Minutes of work", "1")
    bo.click("Post")
    expect becomes_true(5s, () => ann.texts(css(".first h3")) == ["Turn the air on"])
  })
}

test "a fix that's being typed can still be posted after a colleague ends the breakdown"
    with test_tabs {
  play(() => {
    plant = set_up()
    id = plant.start()
    tab = plant.bo.open_tab("/breakdowns/{id}")
    tab.click("Post a fix")
    tab.click("Cut power")
    tab.type("The fix", "Turn the air on")
    tab.type("Minutes of work", "1")
    plant.ann.send(Server.breakdowns.close(id, false))
    wait(5s)
    tab.click("Post")
    tab.click("Carton jam")
    expect tab.texts(css(".first .step-name, .first h3")) == ["Cut power", "Turn the air on"]
  })
}
