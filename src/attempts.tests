import tasks
import test_tabs { css }
import server/scenarios { anonymous, becomes_true, kill, start }
import ./breakdowns
import ./corrections
import ./faults { FaultDetails }
import ./hands
import ./helpers/any_plant { AnyPlant }
import ./helpers/crews { three_breakdowns }
import ./helpers/lists { post }
import ./helpers/plant { set_up }
import ./helpers/tabs { alerts }
import ./main { play }
import ./preparations { PreparationDetails }

with scenarios

test "a failure leaves the list, and its preparations are then free for the rest" {
  play(() => {
    plant = set_up()
    _ = post(plant.bo, plant.jam_fault, "Dust rails", 10, [plant.ladder])
    id = plant.start()
    expect plant.order(id)
      == ["Wipe sensor 8", "Clear chute 11", "Reset drive 12", "Tighten belt 13", "Dust rails 13"]
    _ = plant.ann.send(Server.attempts.record(id, plant.wipe, false))
    expect plant.order(id)
      == ["Dust rails 10", "Clear chute 11", "Reset drive 12", "Tighten belt 13"]
  })
}

test "the next breakdown goes by what happened, and untried fixes keep a blank record" {
  play(() => {
    plant = set_up()
    id = plant.start()
    _ = plant.ann.send(Server.attempts.record(id, plant.wipe, false))
    _ = plant.ann.send(Server.attempts.record(id, plant.reset, true))
    expect plant.look(id).end?.outcome == :fixed
    expect plant.record_of(plant.wipe) == (0, 1) and plant.record_of(plant.reset) == (1, 0)
    expect plant.record_of(plant.clear) == (0, 0) and plant.record_of(plant.belt) == (0, 0)

    // A success comes every 18, 22, 24 and 26 minutes.
    expect plant.order(plant.start())
      == ["Reset drive 12", "Clear chute 11", "Wipe sensor 8", "Tighten belt 13"]
  })
}

test "an attempt that three people record at once counts once" {
  play(() => {
    simulate(only: [], () => {
      (plant, worked) = (set_up(), each(false, true))
      recording = Server.attempts.record(plant.start(), plant.reset, worked)
      crew = [copy plant.ann, copy plant.bo, copy plant.lee]
      replies = tasks.map_index(crew.size, i => crew[i].send(recording))
      expect replies.count(reply => reply is :counted) == 1
      expect plant.record_of(plant.reset) == if worked { (1, 0) } else { (0, 1) }
    })
  })
}

test "of two fixes that are recorded as working at once, just one gets the success" {
  play(() => {
    simulate(only: [], () => {
      plant = set_up()
      (id, crew) =
        (plant.start(), [(copy plant.ann, copy plant.wipe), (copy plant.bo, copy plant.reset)])
      successes = tasks.map_index(2, i => {
        _ = crew[i].0.send(Server.attempts.record(id, crew[i].1, true)) catch refusal {
          expect refusal.message.contains("already ended")
          return 0
        }

        1
      })

      expect successes.sum() == 1
      expect plant.record_of(plant.wipe) == (successes[0], 0)
      expect plant.record_of(plant.reset) == (successes[1], 0)
    })
  })
}

test "it still counts once after a restart, and a different result is refused" {
  play(() => {
    plant = set_up()
    id = plant.start()
    _ = plant.ann.send(Server.attempts.record(id, plant.wipe, false))
    kill()
    start([])
    expect plant.bo.send(Server.attempts.record(id, plant.wipe, false)) == :already_counted("ann")
    expect plant.bo.send(Server.attempts.record(id, plant.wipe, true)) fails e
      and e.message.starts_with("ann has recorded that this fix didn't work.")
    expect plant.record_of(plant.wipe) == (0, 1) and plant.in_place(id) == ["Fetch ladder"]
  })
}

test "a fix is only recorded once its safety steps are ticked, and recording never ticks one" {
  play(() => {
    plant = set_up()
    id = plant.start()
    recording = Server.attempts.record(id, plant.clear, false)
    expect plant.ann.send(recording) fails e and e.message.contains("“Cut power”")
    plant.ann.send(Server.ticks.tick(id, plant.power, 0))
    expect plant.ann.send(recording) fails e and e.message.contains("“Remove guard”")
    plant.ann.send(Server.ticks.tick(id, plant.guard, 0))

    // They put everything back, in order to test the fix.
    plant.ann.send(Server.hands.pick_up(id, plant.clear))
    plant.ann.send(Server.ticks.untick(id, plant.guard))
    plant.ann.send(Server.ticks.untick(id, plant.power))
    expect plant.ann.send(recording) is :counted and plant.in_place(id).is_empty()
  })
}

test "recording a fix doesn't overrule someone's undo" {
  play(() => {
    plant = set_up()
    id = plant.start()
    plant.bo.send(Server.ticks.tick(id, plant.ladder, 0))
    plant.bo.send(Server.ticks.untick(id, plant.ladder))
    _ = plant.ann.send(Server.attempts.record(id, plant.wipe, false))
    expect plant.in_place(id).is_empty()
  })
}

test "recording a fix doesn't tick a preparation that needs the power cut, once it's back on" {
  play(() => {
    plant = set_up()
    cover = PreparationDetails {
      name: "Lift cover",
      minutes: 2,
      is_safety_step: false,
      needs: [plant.power],
    }

    fix = post(plant.bo, plant.jam_fault, "Oil chain", 1, [
      plant.lee.send(Server.preparations.add(cover)),
    ])
    id = plant.start()
    plant.bo.send(Server.ticks.tick(id, plant.power, 0))
    plant.bo.send(Server.hands.pick_up(id, fix))
    plant.bo.send(Server.ticks.untick(id, plant.power))
    _ = plant.bo.send(Server.attempts.record(id, fix, false))
    expect plant.in_place(id).is_empty()
  })
}

test "nothing is recorded by a visitor, for another fault's fix, or after the end" {
  play(() => {
    plant = set_up()
    id = plant.start()
    leak = plant.lee.send(Server.faults.add(FaultDetails { machine: "Filler", title: "Leak" }))
    seal = post(plant.bo, leak, "New seal", 5, [])
    expect plant.bo.send(Server.attempts.record(id, seal, true)) fails e
      and e.message.contains("different fault")
    recording = Server.attempts.record(id, plant.reset, true)
    expect anonymous().send(recording) fails e and e.kind is :signed_out
    _ = plant.ann.send(Server.attempts.record(id, plant.wipe, true))
    expect plant.bo.send(recording) fails e and e.message.contains("already ended")
    expect plant.record_of(plant.reset) == (0, 0)
  })
}

// ## Steps that have been undone

test "an undone safety step counts for the fix that was in hand, and not for the next" {
  play(() => {
    crews = three_breakdowns()
    (ann, bo, jam) = (crews.ann, crews.bo, crews.jam)
    crews.tick_both(ann, jam)
    ann.send(Server.hands.pick_up(jam, crews.clear))
    for step in [copy crews.guard, copy crews.power] { ann.send(Server.ticks.untick(jam, step)) }
    expect ann.send(Server.attempts.record(jam, crews.clear, false)) is :counted
    ann.send(Server.corrections.take_back(jam, crews.clear, 0))
    expect ann.send(Server.attempts.record(jam, crews.clear, false, 1)) is :counted

    bo.send(Server.hands.pick_up(jam, crews.belt))
    recording = Server.attempts.record(jam, crews.belt, false, 1)
    expect bo.send(recording) fails e and e.message.contains("“Cut power”")
    crews.tick(bo, jam, crews.power)
    expect bo.send(recording) fails e and e.message.contains("“Remove guard”")
    crews.tick(bo, jam, crews.guard)
    expect bo.send(recording) is :counted
  })
}

test "it counts for a fix that had been tried, and only its last undoing matters" {
  play(() => {
    crews = three_breakdowns()
    (ann, jam) = (crews.ann, crews.jam)
    crews.tick_both(ann, jam)
    _ = ann.send(Server.attempts.record(jam, crews.clear, false))
    ann.send(Server.hands.pick_up(jam, crews.belt))
    ann.send(Server.ticks.untick(jam, crews.power))
    ann.send(Server.hands.put_down(jam))
    crews.tick(ann, jam, crews.power)
    ann.send(Server.ticks.untick(jam, crews.power))

    ann.send(Server.corrections.take_back(jam, crews.clear, 0))
    expect ann.send(Server.attempts.record(jam, crews.clear, false, 1)) is :counted
    expect ann.send(Server.attempts.record(jam, crews.belt, false, 1)) fails e
      and e.message.contains("“Cut power”")
  })
}

test "a step that another crew undoes still counts for the fix in hand" with test_tabs {
  play(() => {
    crews = three_breakdowns()
    crews.tick_both(crews.bo, crews.leak)
    bo = crews.bo.open_tab("/breakdowns/{crews.leak}")
    bo.click("Try Change hose")
    crews.tick(crews.ann, crews.jam, crews.power)
    crews.ann.send(Server.ticks.untick(crews.jam, crews.power))
    expect becomes_true(5s, () => alerts(bo).any(it => it.starts_with("ann has undone")))
    bo.click("Didn't work")
    expect bo.texts(css(".tried h3")) == ["Change hose"]
  })
}

test "it doesn't count for one that's picked up afterward, even if the other crew undoes it again" {
  play(() => {
    crews = three_breakdowns()
    crews.tick_both(crews.bo, crews.leak)
    crews.ann.send(Server.breakdowns.close(crews.jam, true))
    crews.bo.send(Server.hands.pick_up(crews.leak, crews.hose))
    crews.ann.send(Server.corrections.reopen(crews.jam, 0))
    crews.tick_both(crews.ann, crews.jam)
    for step in [copy crews.guard, copy crews.power] {
      crews.ann.send(Server.ticks.untick(crews.jam, step))
    }

    expect crews.bo.send(Server.attempts.record(crews.leak, crews.hose, false)) fails e
      and e.message.contains("“Cut power”")
  })
}

test "the screen asks for the steps that have to be ticked again" with test_tabs {
  play(() => {
    crews = three_breakdowns()
    crews.tick_both(crews.ann, crews.jam)
    for step in [copy crews.guard, copy crews.power] {
      crews.ann.send(Server.ticks.untick(crews.jam, step))
    }

    bo = crews.bo.open_tab("/breakdowns/{crews.jam}")
    bo.click("Try Tighten belt")
    expect bo.is_disabled("Didn't work") and bo.is_disabled("It worked")
    expect bo.is_visible("Tick “Cut power” and “Remove guard” again before you record this fix.")
    bo.click(css(".in-hand li:nth-child(1) button"))
    expect bo.is_disabled("Didn't work")
    expect bo.is_visible("Tick “Remove guard” again before you record this fix.")
    bo.click(css(".in-hand li:nth-child(2) button"))
    bo.click("Didn't work")
    expect bo.texts(css(".tried h3")) == ["Tighten belt"]
  })
}
