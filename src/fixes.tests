import test_tabs { css }
import server/scenarios { anonymous, becomes_true }
import ./attempts
import ./faults { FaultDetails }
import ./helpers/any_plant { AnyPlant }
import ./helpers/lists { post }
import ./helpers/plant { Plant, set_up }
import ./main { play }

with scenarios

const belt = FixDetails { title: "Tighten belt", minutes: 3 }

fn ranked(plant: Plant) -> List<ShownFix> {
  plant.bo.send(Server.fixes.for_fault(plant.jam_fault)).ranked
}

test "a fault's safety steps go before every fix, and each is charged once" {
  play(() => {
    plant = set_up()
    expect ranked(plant).map(fix => fix.minutes_from_here) == [8, 11, 12, 13]

    jam = plant.lee.send(Server.faults.one(plant.jam_fault)).details
    guarded = FaultDetails { ..jam, safety_steps: [plant.power] }
    _ = plant.lee.send(Server.faults.update(plant.jam_fault, Edit.of(jam, guarded)))
    expect ranked(plant).map(fix => fix.id) == [plant.clear, plant.wipe, plant.belt, plant.reset]
    expect ranked(plant).map(fix => fix.minutes_from_here) == [11, 12, 13, 16]
    expect ranked(plant).all(fix => fix.steps[0].name == "Cut power")
  })
}

test "a retired preparation stays on the fixes that have it" {
  play(() => {
    plant = set_up()
    plant.lee.send(Server.preparations.set_retired(plant.power, true))
    expect ranked(plant)[1].steps.map(step => step.name) == ["Cut power", "Remove guard"]
  })
}

test "only its author or a lead can change a fix, and only a lead can drop a safety step" {
  play(() => {
    plant = set_up()
    saved = FixDetails { ..belt, preparations: [plant.guard] }
    slower = FixDetails { ..saved, minutes: 9 }
    slow_down = Server.fixes.update(plant.belt, Edit.of(saved, slower))
    expect plant.bo.send(slow_down) fails e and e.message.contains("Only its author or a lead")
    expect plant.bo.send(Server.fixes.set_retired(plant.belt, true)) fails e
      and e.kind is :forbidden
    _ = plant.ann.send(slow_down)

    drop_guard = Server.fixes.update(plant.belt, Edit.of(slower, FixDetails {
      ..belt,
      preparations: [plant.power],
    }))

    expect plant.ann.send(drop_guard) fails e
      and e.message == "Only a lead can take the safety step “Remove guard” off a fix."
    _ = plant.lee.send(drop_guard)
    expect ranked(plant)[0].id == plant.belt and ranked(plant)[0].minutes_from_here == 7
  })
}

test "a fix needs a new name, listed preparations, a current fault and an account" {
  play(() => {
    plant = set_up()
    expect post(plant.bo, plant.jam_fault, "tighten BELT", 1, []) fails e
      and e.message.contains("already has")
    renamed = Edit.of(FixDetails { title: "Reset drive", minutes: 12 }, belt)
    expect plant.ann.send(Server.fixes.update(plant.reset, renamed)) fails e
      and e.message.contains("already has")
    expect post(plant.bo, plant.jam_fault, "Kick it", 1, ["gone"]) fails e
      and e.message.contains("isn't on the list")
    expect post(plant.bo, "gone", "Kick it", 1, []) fails e and e.kind is :not_found
    expect post(anonymous(), plant.jam_fault, "Kick it", 1, []) fails e and e.kind is :signed_out
    plant.lee.send(Server.faults.set_retired(plant.jam_fault, true))
    expect post(plant.bo, plant.jam_fault, "Kick it", 1, []) fails e
      and e.message.contains("retired")
  })
}

test "a fix can't be posted again with a second space in its name" {
  play(() => {
    plant = set_up()
    expect post(plant.bo, plant.jam_fault, "Clear  chute", 1, []) fails e
      and e.message.contains("already has")
  })
}

// A list of 55,000 would otherwise be saved, and sent to everyone who opens the fault.
test "a fix can't name a preparation twice" {
  play(() => {
    plant = set_up()
    expect post(plant.bo, plant.jam_fault, "Kick it", 1, [
      plant.guard,
      plant.ladder,
      plant.guard,
    ]) fails e and e.message == "Choose each preparation only once."
  })
}

test "only a lead can restore or edit a retired fix, whoever retired it" {
  play(() => {
    plant = set_up()
    id = plant.start()
    plant.tick_both(plant.ann, id)
    _ = plant.ann.send(Server.attempts.record(id, plant.belt, false))
    each(plant.lee, plant.ann).send(Server.fixes.set_retired(plant.belt, true))

    saved = FixDetails { ..belt, preparations: [plant.guard] }
    rename = Server.fixes.update(plant.belt, Edit.of(saved, FixDetails { ..saved, title: "Old" }))
    restore = Server.fixes.set_retired(plant.belt, false)
    refusal = "Only a lead can restore or edit a retired fix."
    expect plant.ann.send(restore) fails e and e.message == refusal
    expect plant.ann.send(rename) fails e and e.message == refusal
    expect post(plant.ann, plant.jam_fault, "Tighten belt", 3, []) fails e
      and e.message.contains("already has")

    // Retiring it again changes nothing, so that isn't refused.
    plant.ann.send(Server.fixes.set_retired(plant.belt, true))
    _ = plant.lee.send(Server.fixes.update(plant.belt, Edit.of(saved, saved)))
    plant.lee.send(restore)
    expect ranked(plant).size == 4 and plant.record_of(plant.belt) == (0, 1)
    expect plant.ann.send(rename).title == "Old"
  })
}

// ## Through the page

test "a fault's screen has each fix after its steps, with its figures" with test_tabs {
  play(() => {
    plant = set_up()
    tab = plant.bo.open_tab("/faults/{plant.jam_fault}")
    expect tab.texts(css(".fix .step-name, .fix h3")) == [
      "Fetch ladder", "Wipe sensor", "Cut power", "Remove guard", "Clear chute", "Reset drive",
      "Cut power", "Remove guard", "Tighten belt",
    ]
    expect tab.texts(css(".step .minutes")) == ["3 min", "4 min", "6 min", "4 min", "6 min"]
    expect tab.texts(css(".odds dd"))
      == ["50%", "8", "6.3%", "50%", "11", "4.5%", "50%", "12", "4.2%", "50%", "13", "3.8%"]
    expect tab.texts(css(".first .record")) == ["Not tried yet · 5 min of work · from ann"]
    expect tab.count(css(".fix-menu button")) == 0
  })
}

test "a technician posts a fix, edits it and retires it, and a lead restores it" with test_tabs {
  play(() => {
    plant = set_up()
    tab = plant.bo.open_tab("/faults/{plant.jam_fault}")
    tab.click("Post a fix")
    tab.click("Cut power")
    tab.type("The fix", "Reseat plug")
    tab.type("Minutes of work", "2")
    tab.click("Post")
    expect tab.texts(css(".first .step-name, .first h3")) == ["Cut power", "Reseat plug"]

    tab.click("Change Reseat plug")
    tab.click("Edit")
    tab.click("Cut power")
    tab.type("Minutes of work", "60")
    tab.click("Save")
    expect tab.is_visible("Only a lead can take the safety step “Cut power” off a fix.")
    tab.click("Cut power")
    tab.click("Save")
    expect tab.texts(css(".fix:last-child dd")) == ["50%", "64", "0.78%"]

    tab.click("Change Reseat plug")
    tab.click("Retire")
    expect tab.has_text(css("dialog"), "Only a lead can bring it back.")
    tab.click("Cancel")
    expect tab.count(css(".place")) == 5
    tab.click("Change Reseat plug")
    tab.click("Retire")
    tab.click("Retire it")
    expect tab.count(css(".place")) == 4
    tab.click("1 retired fix")
    expect tab.is_visible("Reseat plug") and not tab.is_visible("Change Reseat plug")

    lee = plant.lee.open_tab("/faults/{plant.jam_fault}")
    lee.click("1 retired fix")
    lee.click("Change Reseat plug")
    lee.click("Restore")
    expect becomes_true(5s, () => tab.is_visible("Change Reseat plug"))
    expect tab.count(css(".place")) == 5
  })
}
