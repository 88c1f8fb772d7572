// Two crews on one machine.
import test_tabs { BrowserTab, css }
import server/scenarios { becomes_true, wait }
import ./breakdowns
import ./corrections
import ./crews { alerts, three_breakdowns }
import ./main { play }
import ./ticks

with scenarios

fn minutes(tab: BrowserTab) -> Text { copy tab.texts(css(".first dd"))[1] }

test "an undo reaches the machine's other breakdown, and a tick doesn't" with test_tabs {
  play(() => {
    crews = three_breakdowns()
    ann = crews.ann.open_tab("/breakdowns/{crews.jam}")
    bo = crews.bo.open_tab("/breakdowns/{crews.leak}")
    ann.click("Tick Cut power")
    crews.tick(crews.ann, crews.drip, crews.power)
    wait(5s)
    expect minutes(bo) == "18"
    bo.click("Tick Cut power")
    bo.click("Tick Remove guard")
    expect minutes(bo) == "8"

    ann.click("Undo Cut power")
    expect becomes_true(5s, () => minutes(bo) == "12")
    expect bo.texts(css(".step-list .in-place .step-name")) == ["Remove guard"]
    expect crews.log(crews.leak).last() == "ann: Undone from the breakdown “Jam”: Cut power"
    expect alerts(bo) == [
      "ann has undone “Cut power” from the breakdown “Jam”, on this machine.",
      "“Remove guard” is in place, but “Cut power” isn't.",
    ]
    expect crews.in_place(crews.drip) == ["Cut power"] and crews.log(crews.drip).size == 2

    bo.click("Tick Cut power")
    expect alerts(bo) == [] and crews.in_place(crews.jam) == []
  })
}

test "an ending undoes the safety steps on the machine's other breakdown, for good" with test_tabs {
  play(() => {
    crews = three_breakdowns()
    crews.open_up(crews.bo, crews.leak)
    ann = crews.ann.open_tab("/breakdowns/{crews.jam}")
    bo = crews.bo.open_tab("/breakdowns/{crews.leak}")
    ann.click("Close as")
    ann.click("False alarm")
    ann.click("Close it")
    expect crews.look(crews.jam).end?.outcome == :false_alarm
    if each(false, true) { crews.ann.send(Server.corrections.reopen(crews.jam, 0)) }

    wait(5s)
    expect crews.in_place(crews.leak) == [] and minutes(bo) == "18"
    expect crews.log(crews.leak)[3..] == [
      "ann: Undone by ending the breakdown “Jam”: Cut power",
      "ann: Undone by ending the breakdown “Jam”: Remove guard",
    ]
    expect alerts(bo) == [
      "ann has ended the breakdown “Jam”, so this machine may be started. “Cut power” is undone.",
      "ann has ended the breakdown “Jam”, so this machine may be started. “Remove guard” is undone.",
    ]
  })
}

test "a tick that's held up can't say that the power is cut after another crew has put it back on" {
  play(() => {
    crews = three_breakdowns()
    held_up = Server.ticks.tick(crews.leak, crews.power, 0)
    if each("undo", "ending") == "undo" {
      crews.tick(crews.ann, crews.jam, crews.power)
      crews.ann.send(Server.ticks.untick(crews.jam, crews.power))
    } else {
      crews.ann.send(Server.breakdowns.close(crews.jam, false))
    }

    expect crews.bo.send(held_up) fails e
      and e.message == "ann has undone “Cut power”. Check it, and tick it again."
    expect crews.log(crews.leak).size == 1 and crews.look(crews.leak).warnings == []
    crews.tick(crews.bo, crews.leak, crews.power)
    expect crews.in_place(crews.leak) == ["Cut power"]
  })
}
