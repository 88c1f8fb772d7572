import calls { Edit }
import test_tabs { css }
import server/scenarios { becomes_true, wait }
import ./attempts
import ./breakdowns
import ./fixes
import ./helpers/any_plant { AnyPlant }
import ./helpers/lists { post }
import ./helpers/plant { set_up }
import ./main { play }
import ./preparations { PreparationDetails }

with scenarios

test "a preparation is free while it's in place, and only on its own breakdown" {
  play(() => {
    plant = set_up()
    id = plant.start()
    plant.tick_both(plant.ann, id)
    expect plant.order(id) == ["Clear chute 1", "Tighten belt 3", "Wipe sensor 8", "Reset drive 12"]
    plant.bo.send(Server.ticks.untick(id, plant.guard))
    expect plant.order(id) == ["Clear chute 7", "Wipe sensor 8", "Tighten belt 9", "Reset drive 12"]

    plant.bo.send(Server.breakdowns.close(id, false))
    expect plant.in_place(id).is_empty()
    expect plant.bo.send(Server.ticks.tick(id, plant.ladder, 0)) fails e
      and e.message.contains("ended")
    expect plant.order(plant.start())
      == ["Wipe sensor 8", "Clear chute 11", "Reset drive 12", "Tighten belt 13"]
  })
}

test "a step can't be ticked before what it needs, and a second tick changes nothing" {
  play(() => {
    plant = set_up()
    id = plant.start()
    expect plant.ann.send(Server.ticks.tick(id, plant.guard, 0)) fails e
      and e.message == "“Cut power” has to be in place first."
    plant.ann.send(Server.ticks.tick(id, plant.power, 0))
    plant.bo.send(Server.ticks.tick(id, plant.power, 0))
    expect plant.look(id).steps[0].in_place?.by == "ann" and plant.look(id).log.size == 2
  })
}

test "a preparation that becomes a safety step is only in place if a person ticked it" {
  play(() => {
    plant = set_up()
    dust = post(plant.bo, plant.jam_fault, "Dust rails", 1, [plant.ladder])
    id = plant.start()
    _ = plant.ann.send(Server.attempts.record(id, plant.wipe, false))
    expect plant.in_place(id) == ["Fetch ladder"] and plant.order(id)[0] == "Dust rails 1"

    // Undoing a tick that nobody made doesn't count as having made it.
    if each(false, true) { plant.bo.send(Server.ticks.untick(id, plant.ladder)) }
    plant.make_ladder_a_safety_step()
    expect plant.in_place(id).is_empty() and plant.order(id)[0] == "Dust rails 4"
    recording = Server.attempts.record(id, dust, false)
    expect plant.bo.send(recording) fails e and e.message.contains("“Fetch ladder”")

    plant.bo.send(Server.ticks.tick(id, plant.ladder, plant.look(id).steps[2].revision))
    expect plant.look(id).steps[2].in_place?.by == "bo" and plant.bo.send(recording) is :counted
  })
}

test "an attempt's tick is gone for good once it's a safety step, and the log says so" {
  play(() => {
    plant = set_up()
    id = plant.start()
    _ = plant.ann.send(Server.attempts.record(id, plant.wipe, false))
    plant.make_ladder_a_safety_step()
    expect plant.look(id).log.map(line => "{line.by}: {line.text}")[1..] == [
      "ann: Done: Fetch ladder",
      "ann: Didn't work: Wipe sensor",
      "lee: Not in place, as it's now a safety step and needs a tick: Fetch ladder",
    ]

    ladder = plant.lee.send(Server.preparations.list())[2].details
    change = Edit.of(ladder, PreparationDetails { ..ladder, is_safety_step: false })
    _ = plant.lee.send(Server.preparations.update(plant.ladder, change))
    expect plant.in_place(id).is_empty()
  })
}

test "a preparation that a person ticked stays in place when it becomes a safety step" {
  play(() => {
    plant = set_up()
    id = plant.start()
    plant.bo.send(Server.ticks.tick(id, plant.ladder, 0))
    _ = plant.ann.send(Server.attempts.record(id, plant.wipe, false))
    plant.make_ladder_a_safety_step()
    expect plant.look(id).steps[2].in_place?.by == "bo"
  })
}

test "what a step in place comes to need is listed above it, even if no fix has it" {
  play(() => {
    plant = set_up()
    id = plant.start()
    plant.bo.send(Server.ticks.tick(id, plant.ladder, 0))
    plant.ann.send(Server.fixes.set_retired(plant.wipe, true))
    rope = PreparationDetails { name: "Rope off", minutes: 2, is_safety_step: true }
    rope_id = plant.lee.send(Server.preparations.add(rope))
    plant.lee.send(Server.preparations.move(rope_id, plant.ladder))
    ladder = plant.lee.send(Server.preparations.list())[3].details
    change = Edit.of(ladder, PreparationDetails { ..ladder, needs: [rope_id] })
    _ = plant.lee.send(Server.preparations.update(plant.ladder, change))

    expect plant.warnings(id) == ["“Fetch ladder” is in place, but “Rope off” isn't."]
    expect plant.look(id).steps.map(step => step.name)
      == ["Cut power", "Remove guard", "Rope off", "Fetch ladder"]
  })
}

// ## Through the page

test "a fix in hand waits for a tick once its preparation has become a safety step" with test_tabs {
  play(() => {
    plant = set_up()
    _ = post(plant.bo, plant.jam_fault, "Dust rails", 1, [plant.ladder])
    id = plant.start()
    _ = plant.ann.send(Server.attempts.record(id, plant.wipe, false))
    tab = plant.ann.open_tab("/breakdowns/{id}")
    tab.click("Try Dust rails")
    plant.make_ladder_a_safety_step()
    expect becomes_true(5s, () => tab.is_disabled("It worked"))
    expect tab.count(css(".in-place")) == 0 and tab.count(css(".alert")) == 0
    tab.click(css(".in-hand li button"))
    expect tab.is_enabled("It worked")
  })
}

test "a tick reorders everyone's list, and an undo that leaves a guard off warns them"
    with test_tabs {
  play(() => {
    plant = set_up()
    address = "/breakdowns/{plant.start()}"
    (ann, bo) = (plant.ann.open_tab(address), plant.bo.open_tab(address))
    ann.click("Tick Cut power")
    ann.click("Tick Remove guard")
    wait(2m)
    expect bo.texts(css(".first .step-name, .first .minutes, .first h3, .first dd"))
      == ["Cut power", "in place", "Remove guard", "in place", "Clear chute", "50%", "1", "50.0%"]
    expect bo.texts(css(".step-list small"))
      == ["ann, 2 minutes ago", "ann, 2 minutes ago", "3 min"]
    expect bo.count(css(".alert")) == 0

    bo.click("Undo Cut power")
    expect becomes_true(
      5s,
      () => ann.is_visible("“Remove guard” is in place, but “Cut power” isn't."),
    )
    expect ann.texts(css(".log span"))[1..]
      == ["Done: Cut power", "Done: Remove guard", "Undone: Cut power"]
  })
}

test "a tick that's held up can't say that the power is cut after it's back on" with test_tabs {
  play(() => {
    plant = set_up()
    id = plant.start()
    ann = plant.ann.open_tab("/breakdowns/{id}")
    ann.set_network(:late_request(5s))
    ann.click("Tick Cut power")
    expect ann.count(css(".in-place")) == 0
    plant.bo.send(Server.ticks.tick(id, plant.power, 0))
    plant.bo.send(Server.ticks.untick(id, plant.power))
    ann.set_network(:ok)
    wait(10s)
    expect plant.in_place(id).is_empty() and ann.has_text(css("body"), "bo has undone “Cut power”.")
    ann.click("Tick Cut power")
    expect plant.in_place(id) == ["Cut power"]
  })
}

test "a phone has a link to what's in place, with a count" with test_tabs {
  play(() => {
    plant = set_up()
    id = plant.start()
    plant.tick_both(plant.ann, id)
    tab = plant.bo.open_tab("/breakdowns/{id}")
    tab.resize(390, 800)
    expect tab.is_visible("What's in place (2)") and not tab.overflows_horizontally(css("main"))
  })
}

test "a phone shows whether a step with a long word in its name is in place" with test_tabs {
  play(() => {
    plant = set_up()
    name = "Hauptschalterverriegelungsprüfung"
    lock = PreparationDetails { name, minutes: 2, is_safety_step: true }
    lock_id = plant.lee.send(Server.preparations.add(lock))
    _ = post(plant.bo, plant.jam_fault, "Swap fuse", 1, [lock_id])
    id = plant.start()
    plant.bo.send(Server.ticks.tick(id, lock_id, 0))
    tab = plant.bo.open_tab("/breakdowns/{id}")
    tab.resize(390, 800)
    expect not tab.overflows_horizontally(css("main"))
  })
}
