// What a machine owes, as the list on its last breakdown shows it.
import calls { Edit }
import tasks
import test_tabs { css }
import server/scenarios
import ./attempts
import ./corrections
import ./faults { FaultDetails }
import ./helpers/any_plant { AnyPlant }
import ./helpers/lists { break_down, move_fault, post }
import ./helpers/packer { Packer, set_up_packer }
import ./main { play }
import ./preparations { PreparationDetails }
import ./put_backs
import ./ticks

with scenarios

test "a step stays owed through later breakdowns, until a person undoes it on any of them" {
  play(() => {
    packer = set_up_packer()
    packer.tick_both(packer.ann, packer.jam)
    packer.close(packer.ann, packer.jam)
    expect packer.to_put_back(packer.jam) == ["Refit guard", "Restore power"]

    leak = packer.start_leak()
    expect packer.to_put_back(packer.jam) == [] and packer.to_put_back(leak) == []
    packer.tick(packer.bo, leak, packer.power)

    // The guard isn't in place here, so its undo can only be a late one.
    for step in [copy packer.power, copy packer.guard] {
      packer.bo.send(Server.ticks.untick(leak, step))
    }

    packer.close(packer.bo, leak)
    expect packer.to_put_back(packer.jam) == [] and packer.to_put_back(leak) == ["Refit guard"]
  })
}

test "the list is on the last breakdown to end, even if that was the first to start" {
  play(() => {
    packer = set_up_packer()
    leak = packer.start_leak()
    packer.tick(packer.bo, leak, packer.power)
    packer.close(packer.bo, leak)
    packer.close(packer.ann, packer.jam)
    expect packer.to_put_back(leak) == [] and packer.to_put_back(packer.jam) == ["Restore power"]

    packer.bo.send(Server.corrections.reopen(leak, 0))
    packer.close(packer.bo, leak)
    expect packer.to_put_back(leak) == ["Restore power"] and packer.to_put_back(packer.jam) == []
  })
}

test "a success owes just the ordinary steps that a failure would have ticked" {
  play(() => {
    packer = set_up_packer()
    hatch = PreparationDetails {
      name: "Hatch",
      minutes: 1,
      is_safety_step: false,
      needs: [packer.ladder],
    }

    hatch_id = packer.lee.send(Server.preparations.add(hatch))
    climb = post(packer.ann, packer.jam_fault, "Climb in", 5, [hatch_id])
    was_undone = each(false, true)
    if was_undone {
      packer.tick(packer.ann, packer.jam, packer.ladder)
      packer.ann.send(Server.ticks.untick(packer.jam, packer.ladder))
    }

    worked = each(false, true)
    _ = packer.ann.send(Server.attempts.record(packer.jam, climb, worked))
    if not worked { packer.close(packer.ann, packer.jam) }
    expect packer.to_put_back(packer.jam).join(", ")
      == if was_undone { "" } else { "Undo Hatch, Undo Ladder" }
  })
}

test "a step stays owed when it loses its tick by becoming a safety step, and when it's retired" {
  play(() => {
    packer = set_up_packer()
    _ = packer.ann.send(Server.attempts.record(packer.jam, packer.wipe, false))
    ladder = packer.lee.send(Server.preparations.list())[3].details
    change = Edit.of(ladder, PreparationDetails { ..ladder, is_safety_step: true })
    _ = packer.lee.send(Server.preparations.update(packer.ladder, change))
    packer.lee.send(Server.preparations.set_retired(packer.ladder, true))
    expect packer.in_place(packer.jam) == []
    packer.close(packer.ann, packer.jam)
    expect packer.to_put_back(packer.jam) == ["Undo Ladder"]
  })
}

test "a put-back on an ended breakdown reaches the machine's open ones, and no other machine" {
  play(() => {
    packer = set_up_packer()
    (_, drip) = break_down(packer.lee, "Filler", "Drip")
    for id in [copy packer.jam, copy drip] { packer.tick(packer.ann, id, packer.power) }
    for id in [copy packer.jam, copy drip] { packer.close(packer.ann, id) }
    leak = packer.start_leak()
    packer.tick_both(packer.bo, leak)

    packer.ann.send(Server.put_backs.tick(packer.jam, packer.power))
    expect packer.in_place(leak) == ["Remove guard"]
    expect packer.log(packer.jam).last() == "ann: Put back: Restore power"
    expect packer.log(leak).last() == "ann: Undone from the breakdown “Jam”: Cut power"
    packer.close(packer.bo, leak)
    expect packer.to_put_back(leak) == ["Refit guard"]
    expect packer.to_put_back(drip) == ["Restore power"]
  })
}

test "a tick that's held up can't say that the power is cut after it has been put back" {
  play(() => {
    packer = set_up_packer()
    leak = packer.start_leak()
    held_up = Server.ticks.tick(packer.jam, packer.power, 0)
    packer.tick(packer.bo, leak, packer.power)
    packer.bo.send(Server.put_backs.tick(each(copy leak, copy packer.jam), packer.power))
    expect packer.ann.send(held_up) fails e and e.message.starts_with("bo has undone “Cut power”.")
  })
}

test "two people who tick one put-back at the same time both succeed, and it's logged once" {
  play(() => {
    simulate(only: [], () => {
      packer = set_up_packer()
      packer.tick_both(packer.ann, packer.jam)
      packer.close(packer.ann, packer.jam)
      crew = [copy packer.ann, copy packer.bo]
      _ = tasks.map_index(2, i => crew[i].send(Server.put_backs.tick(packer.jam, packer.guard)))
      expect packer.to_put_back(packer.jam) == ["Restore power"]
      expect packer.log(packer.jam).count(line => line.ends_with("Put back: Refit guard")) == 1
    })
  })
}

test "a fault can't move to another machine until its breakdown has ended and been put back"
    with test_tabs {
  play(() => {
    packer = set_up_packer()
    leak = packer.start_leak()
    packer.close(packer.ann, packer.jam)
    expect move_fault(packer.lee, packer.leak_fault, "Packer 2") fails e
      and e.message.contains("going on")
    move_fault(packer.lee, packer.leak_fault, "PACKER")

    packer.tick(packer.bo, leak, packer.power)
    packer.close(packer.bo, leak)
    tab = packer.lee.open_tab("/faults/{packer.leak_fault}")
    tab.click("Edit fault")
    tab.type("Machine", "Packer 2")
    tab.click("Save")
    expect tab.has_text(css(".field-error"), "when “Restore power” has been ticked.")
    packer.bo.send(Server.put_backs.tick(leak, packer.power))
    tab.click("Save")
    expect packer.look(leak).fault.details.machine == "Packer 2"
  })
}

test "a fault that left nothing stays too, and so does the list of what its machine owes" {
  play(() => {
    packer = set_up_packer()
    leak = packer.start_leak()
    packer.tick(packer.bo, leak, packer.power)
    for id in [copy leak, copy packer.jam] { packer.close(packer.bo, id) }
    expect move_fault(packer.lee, packer.jam_fault, "Packer 2") fails e
      and e.message.contains("owes a step")
    expect packer.to_put_back(packer.jam) == ["Restore power"] and packer.to_put_back(leak) == []
    expect packer.bo.send(Server.put_backs.unfinished()).map(it => it.id) == [packer.jam]
  })
}

test "a machine can't be split in two while someone is at work on another of its faults" {
  play(() => {
    packer = set_up_packer()
    packer.close(packer.ann, packer.jam)
    (drip_fault, drip) = break_down(packer.lee, "Filler", "Drip")
    packer.close(packer.lee, drip)

    // This one has never had a breakdown.
    details = FaultDetails { machine: "Packer", title: "Stall" }
    stall = packer.lee.send(Server.faults.add(details))
    leak = packer.start_leak()
    packer.tick_both(packer.bo, leak)
    expect move_fault(packer.lee, stall, "Case packer") fails e
      and e.message.starts_with("This machine has a breakdown going on, “Leak”.")
    expect packer.lee.send(Server.faults.one(stall)).details == details

    renamed = FaultDetails { ..details, title: "Slow stall" }
    _ = packer.lee.send(Server.faults.update(stall, Edit.of(details, renamed)))
    move_fault(packer.lee, stall, "PACKER")
    move_fault(packer.lee, drip_fault, "Packer")

    packer.close(packer.bo, leak)
    for (step, words) in [
      (copy packer.guard, "Refit guard"),
      (copy packer.power, "Restore power"),
    ] {
      expect move_fault(packer.lee, stall, "Case packer") fails e
        and e.message.starts_with("This machine still owes a step")
        and e.message.ends_with("when “{words}” has been ticked.")
      packer.bo.send(Server.put_backs.tick(leak, step))
    }

    for id in [copy stall, copy packer.leak_fault] { move_fault(packer.lee, id, "Case packer") }
    expect packer.look(leak).fault.details.machine == "Case packer"
  })
}
