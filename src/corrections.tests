import tasks
import test_tabs { css }
import server/scenarios { wait }
import ./attempts
import ./breakdowns
import ./faults
import ./hands
import ./helpers/any_plant { AnyPlant }
import ./helpers/plant { set_up }
import ./main { play }
import ./ticks

with scenarios

test "a failure that's taken back leaves no mark on the fix's record" with test_tabs {
  play(() => {
    plant = set_up()
    id = plant.start()
    _ = plant.ann.send(Server.attempts.record(id, plant.wipe, false))
    tab = plant.bo.open_tab("/breakdowns/{id}")
    tab.click("Take back Wipe sensor")
    expect plant.record_of(plant.wipe) == (0, 0) and plant.order(id)[0] == "Wipe sensor 5"
    expect tab.texts(css(".log span")).last() == "Took back the result: Wipe sensor"
    tab.click("Try Wipe sensor")
    tab.click("It worked")
    expect plant.record_of(plant.wipe) == (1, 0)
  })
}

test "a fix that didn't hold loses its success, and nothing is taken to be in place"
    with test_tabs {
  play(() => {
    plant = set_up()
    id = plant.start()
    plant.tick_both(plant.ann, id)
    _ = plant.ann.send(Server.attempts.record(id, plant.clear, false))
    _ = plant.ann.send(Server.attempts.record(id, plant.belt, true))
    wait(59m)
    tab = plant.bo.open_tab("/breakdowns/{id}")
    expect not tab.is_visible("Take back")
    tab.click("It didn't hold")
    tab.click("Reopen it")
    expect plant.record_of(plant.belt) == (0, 0) and plant.record_of(plant.clear) == (0, 1)
    expect plant.in_place(id).is_empty()
    expect plant.order(id) == ["Wipe sensor 8", "Reset drive 12", "Tighten belt 13"]
    expect tab.texts(css(".clock span")) == ["Down for", "59 min"]

    tab.click("Close as")
    tab.click("False alarm")
    tab.click("Close it")
    expect plant.look(id).end?.outcome == :false_alarm
  })
}

test "after a reopening, no fix is recorded until its safety steps are ticked afresh"
    with test_tabs {
  play(() => {
    plant = set_up()
    id = plant.start()
    plant.tick_both(plant.ann, id)
    plant.ann.send(Server.hands.pick_up(id, plant.belt))
    if each(false, true) { plant.ann.send(Server.ticks.untick(id, plant.power)) }
    _ = plant.ann.send(Server.attempts.record(id, plant.belt, true))
    plant.ann.send(Server.corrections.reopen(id, 0))
    for fix in [copy plant.clear, copy plant.belt] {
      expect plant.bo.send(Server.attempts.record(id, fix, false, 1)) fails e
        and e.message.contains("“Cut power”")
    }

    tab = plant.bo.open_tab("/breakdowns/{id}")
    tab.click("Try Clear chute")
    tab.click(css(".in-hand li:nth-child(1) button"))
    expect tab.is_disabled("Didn't work")
    tab.click(css(".in-hand li:nth-child(2) button"))
    tab.click("Didn't work")
    expect plant.record_of(plant.clear) == (0, 1)
  })
}

test "a tick from before a reopening doesn't say that the power is cut after it" {
  play(() => {
    plant = set_up()
    id = plant.start()
    _ = plant.ann.send(Server.attempts.record(id, plant.reset, true))
    plant.ann.send(Server.corrections.reopen(id, 0))
    expect plant.bo.send(Server.ticks.tick(id, plant.power, 0)) fails e
      and e.message == "ann has reopened this breakdown. Check “Cut power”, and tick it again."
    expect plant.in_place(id).is_empty()
  })
}

test "after a reopening, a failure ticks its ordinary preparations again" {
  play(() => {
    plant = set_up()
    id = plant.start()
    plant.bo.send(Server.ticks.tick(id, plant.ladder, 0))
    _ = plant.ann.send(Server.attempts.record(id, plant.reset, true))
    plant.ann.send(Server.corrections.reopen(id, 0))
    expect plant.look(id).log[3..].map(line => line.text)
      == ["Reopened the breakdown", "Undone: Fetch ladder"]
    _ = plant.ann.send(Server.attempts.record(id, plant.wipe, false, 1))
    expect plant.in_place(id) == ["Fetch ladder"]
  })
}

test "a breakdown's record stands after an hour, another breakdown or the fault's retirement" {
  play(() => {
    plant = set_up()
    id = plant.start()
    _ = plant.ann.send(Server.attempts.record(id, plant.wipe, true))
    reason = each("over an hour ago", "another breakdown", "retired")
    match reason {
      "over an hour ago" => wait(61m)
      "another breakdown" => _ = plant.start()
      else => plant.lee.send(Server.faults.set_retired(plant.jam_fault, true))
    }

    expect not plant.look(id).may_reopen
    expect plant.lee.send(Server.corrections.reopen(id, 0)) fails e and e.message.contains(reason)
    expect plant.lee.send(Server.corrections.take_back(id, plant.wipe, 0)) fails e
      and e.message.contains("ended")
    expect plant.record_of(plant.wipe) == (1, 0)
  })
}

test "a press that arrives late doesn't undo a correction" {
  play(() => {
    plant = set_up()
    (id, stale) = (plant.start(), "just corrected")
    _ = plant.ann.send(Server.attempts.record(id, plant.wipe, true))
    plant.ann.send(Server.corrections.reopen(id, 0))
    expect plant.bo.send(Server.attempts.record(id, plant.wipe, true, 0)) fails e
      and e.message.contains(stale)
    expect plant.bo.send(Server.breakdowns.close(id, true, 0)) fails e and e.message.contains(stale)

    _ = plant.ann.send(Server.attempts.record(id, plant.wipe, false, 1))
    expect plant.bo.send(Server.corrections.take_back(id, plant.wipe, 0)) fails e
      and e.message.contains(stale)
    _ = plant.ann.send(Server.attempts.record(id, plant.reset, true, 1))
    expect plant.bo.send(Server.corrections.reopen(id, 0)) fails e and e.message.contains(stale)
    expect plant.record_of(plant.wipe) == (0, 1) and plant.record_of(plant.reset) == (1, 0)
  })
}

test "a reopening and a new report at the same time leave one breakdown going on" {
  play(() => {
    simulate(only: [], () => {
      plant = set_up()
      id = plant.start()
      _ = plant.ann.send(Server.attempts.record(id, plant.wipe, true))
      ids = tasks.map_index(2, i => {
        if i == 0 { return some(plant.start()) }
        plant.bo.send(Server.corrections.reopen(id, 0)) catch refusal {
          expect refusal.message.contains("another breakdown")
          return none
        }

        some(copy id)
      })

      // Either the report joins the reopened breakdown, or the old one keeps its success.
      is_reopened = ids[1] is not none
      expect plant.lee.send(Server.breakdowns.stopped()).map(it => some(copy it.id)) == [ids[0]]
      expect (ids[0] == id) == is_reopened
      expect plant.record_of(plant.wipe) == if is_reopened { (0, 0) } else { (1, 0) }
    })
  })
}
