// Two crews on one machine.
import calls { Edit }
import tasks
import test_tabs { BrowserTab, css }
import server/scenarios { becomes_true, wait }
import ./attempts
import ./breakdowns
import ./corrections
import ./helpers/any_plant { AnyPlant }
import ./helpers/crews { three_breakdowns }
import ./helpers/lists { break_down, post }
import ./helpers/packer { set_up_packer }
import ./helpers/tabs { alerts }
import ./main { play }
import ./preparations { PreparationDetails }
import ./ticks

with scenarios

fn minutes(tab: BrowserTab) -> Text { copy tab.texts(css(".first dd"))[1] }

test "an undo reaches the machine's other breakdown, and a tick doesn't" with test_tabs {
  play(() => {
    crews = three_breakdowns()
    ann = crews.ann.open_tab("/breakdowns/{crews.jam}")
    bo = crews.bo.open_tab("/breakdowns/{crews.leak}")
    ann.click("Tick Cut power")
    crews.tick(crews.ann, crews.drip, crews.power)
    wait(5s)
    expect minutes(bo) == "18"
    bo.click("Tick Cut power")
    bo.click("Tick Remove guard")
    expect minutes(bo) == "8"

    ann.click("Undo Cut power")
    expect becomes_true(5s, () => minutes(bo) == "12")
    expect bo.texts(css(".step-list .in-place .step-name")) == ["Remove guard"]
    expect crews.log(crews.leak).last() == "ann: Undone from the breakdown “Jam”: Cut power"
    expect alerts(bo) == [
      "ann has undone “Cut power” from the breakdown “Jam”, on this machine.",
      "“Remove guard” is in place, but “Cut power” isn't.",
    ]
    expect crews.in_place(crews.drip) == ["Cut power"] and crews.log(crews.drip).size == 2

    bo.click("Tick Cut power")
    expect alerts(bo) == [] and crews.in_place(crews.jam) == []
  })
}

test "an ending undoes the safety steps on the machine's other breakdown, for good" with test_tabs {
  play(() => {
    crews = three_breakdowns()
    crews.tick_both(crews.bo, crews.leak)
    ann = crews.ann.open_tab("/breakdowns/{crews.jam}")
    bo = crews.bo.open_tab("/breakdowns/{crews.leak}")
    ann.click("Close as")
    ann.click("False alarm")
    ann.click("Close it")
    expect crews.look(crews.jam).end?.outcome == :false_alarm
    if each(false, true) { crews.ann.send(Server.corrections.reopen(crews.jam, 0)) }

    wait(5s)
    expect crews.in_place(crews.leak) == [] and minutes(bo) == "18"
    expect crews.log(crews.leak)[3..] == [
      "ann: Undone by ending the breakdown “Jam”: Cut power",
      "ann: Undone by ending the breakdown “Jam”: Remove guard",
    ]
    expect alerts(bo) == [
      "ann has ended the breakdown “Jam”, so this machine may be started. “Cut power” and “Remove guard” are undone.",
    ]
    crews.tick(crews.bo, crews.leak, crews.power)
    expect crews.warnings(crews.leak) == [
      "ann has ended the breakdown “Jam”, so this machine may be started. “Remove guard” is undone.",
    ]
  })
}

test "two endings make a warning each, for the steps that each has undone" with test_tabs {
  play(() => {
    packer = set_up_packer()
    leak = packer.start_leak()
    packer.tick_both(packer.bo, leak)
    packer.close(packer.ann, packer.jam)
    packer.tick(packer.bo, leak, packer.power)
    packer.close(packer.lee, packer.lee.send(Server.breakdowns.start(packer.jam_fault)))
    bo = packer.bo.open_tab("/breakdowns/{leak}")
    ended = "has ended the breakdown “Jam”, so this machine may be started."
    anns: Text = "ann {ended} “Remove guard” is undone."
    expect alerts(bo) == ["lee {ended} “Cut power” is undone.", anns]
    bo.click("Tick Cut power")
    expect alerts(bo) == [anns]
  })
}

test "a warning follows its step's new name, and the log keeps the old one" with test_tabs {
  play(() => {
    packer = set_up_packer()
    leak = packer.start_leak()
    packer.tick(packer.ann, packer.jam, packer.power)
    packer.tick(packer.bo, leak, packer.power)
    packer.ann.send(Server.ticks.untick(packer.jam, packer.power))
    power = packer.lee.send(Server.preparations.list())[1].details
    renaming = Edit.of(power, PreparationDetails { ..power, name: "Lock out" })
    _ = packer.lee.send(Server.preparations.update(packer.power, renaming))

    bo = packer.bo.open_tab("/breakdowns/{leak}")
    expect alerts(bo) == ["ann has undone “Lock out” from the breakdown “Jam”, on this machine."]
    bo.click("Tick Lock out")
    expect alerts(bo) == []
      and packer.log(leak)[1..] == [
        "bo: Done: Cut power",
        "ann: Undone from the breakdown “Jam”: Cut power",
        "bo: Done: Lock out",
      ]
  })
}

test "a tick that's held up can't say that the power is cut after another crew has put it back on" {
  play(() => {
    crews = three_breakdowns()
    held_up = Server.ticks.tick(crews.leak, crews.power, 0)
    if each("undo", "ending") == "undo" {
      crews.tick(crews.ann, crews.jam, crews.power)
      crews.ann.send(Server.ticks.untick(crews.jam, crews.power))
    } else {
      crews.ann.send(Server.breakdowns.close(crews.jam, false))
    }

    expect crews.bo.send(held_up) fails e
      and e.message == "ann has undone “Cut power”. Check it, and tick it again."
    expect crews.log(crews.leak).size == 1 and crews.warnings(crews.leak) == []
    crews.tick(crews.bo, crews.leak, crews.power)
    expect crews.in_place(crews.leak) == ["Cut power"]
  })
}

test "a breakdown's screen links to the machine's other open breakdowns" with test_tabs {
  play(() => {
    crews = three_breakdowns()
    (tab, links) = (crews.bo.open_tab("/breakdowns/{crews.jam}"), css(".beside a"))
    expect tab.texts(links) == ["Leak"]
    tab.click("Leak")
    expect tab.address().ends_with(crews.leak) and tab.texts(links) == ["Jam"]
    crews.ann.send(Server.breakdowns.close(crews.jam, true))
    expect becomes_true(5s, () => tab.count(css(".beside")) == 0)
    expect crews.look(crews.drip).beside == []
  })
}

test "a fix that works undoes the safety steps of every other crew on the machine, and no more" {
  play(() => {
    crews = three_breakdowns()
    (fault, rattle) = break_down(crews.lee, " PACKER", "Rattle")
    kick = post(crews.ann, fault, "Kick it", 1, [])
    for id in [copy crews.jam, copy crews.leak, copy crews.drip] { crews.tick_both(crews.bo, id) }
    crews.tick(crews.bo, crews.leak, crews.ladder)
    _ = crews.ann.send(Server.attempts.record(rattle, kick, true))
    expect crews.in_place(crews.jam) == [] and crews.in_place(crews.leak) == ["Fetch ladder"]
    expect crews.in_place(crews.drip) == ["Cut power", "Remove guard"]

    // A warning outlasts later undoing, but not its own breakdown.
    warnings = crews.warnings(crews.leak)
    crews.lee.send(Server.breakdowns.close(crews.jam, true))
    expect warnings == [
      "ann has ended the breakdown “Rattle”, so this machine may be started. “Cut power” and “Remove guard” are undone.",
    ]
    expect crews.warnings(crews.leak) == warnings
    crews.bo.send(Server.breakdowns.close(crews.leak, true))
    expect crews.warnings(crews.leak) == []
    crews.bo.send(Server.corrections.reopen(crews.leak, 0))
    expect crews.warnings(crews.leak) == []
  })
}

test "an ordinary step is undone without a warning, and a failure doesn't put it back" {
  play(() => {
    crews = three_breakdowns()
    climb = post(crews.bo, crews.look(crews.leak).fault.id, "Climb up", 1, [crews.ladder])
    was_in_place = each(false, true)
    if was_in_place { crews.tick(crews.bo, crews.leak, crews.ladder) }
    crews.tick(crews.ann, crews.jam, crews.ladder)
    crews.ann.send(Server.ticks.untick(crews.jam, crews.ladder))
    expect crews.log(crews.leak).has("ann: Undone from the breakdown “Jam”: Fetch ladder")
      == was_in_place
    _ = crews.bo.send(Server.attempts.record(crews.leak, climb, false))
    expect crews.in_place(crews.leak) == [] and crews.warnings(crews.leak) == []
  })
}

test "an undo that comes twice leaves the other crew's fresh tick alone" {
  play(() => {
    crews = three_breakdowns()
    undo = Server.ticks.untick(crews.jam, crews.power)
    crews.tick(crews.ann, crews.jam, crews.power)
    crews.ann.send(undo)
    crews.tick(crews.bo, crews.leak, crews.power)
    crews.lee.send(undo)
    expect crews.in_place(crews.leak) == ["Cut power"]
  })
}

test "a tick and another crew's undo at the same time leave the step undone" {
  play(() => {
    simulate(only: [], () => {
      crews = three_breakdowns()
      crews.tick(crews.ann, crews.jam, crews.power)
      _ = tasks.map_index(2, i => {
        if i == 0 {
          return crews.ann.send(Server.ticks.untick(crews.jam, crews.power))
        }

        crews.bo.send(Server.ticks.tick(crews.leak, crews.power, 0)) catch refusal {
          expect refusal.message.contains("ann has undone")
        }
      })

      expect crews.in_place(crews.jam) == [] and crews.in_place(crews.leak) == []
    })
  })
}
