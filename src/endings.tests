// Ending a breakdown while colleagues are at work on its machine.
import test_tabs { BrowserTab, css }
import server/scenarios { becomes_true, wait }
import ./crews { Crews, alerts, three_breakdowns }
import ./fixes
import ./hands
import ./main { play }

with scenarios

// Both steps are in place on the jam. Ann has "Clear chute" in hand, and Bo has "Tighten belt".
fn both_at_work() -> Crews {
  crews = three_breakdowns()
  crews.open_up(crews.ann, crews.jam)
  crews.ann.send(Server.hands.pick_up(crews.jam, crews.clear))
  crews.bo.send(Server.hands.pick_up(crews.jam, crews.belt))
  crews
}

// Each fix that the question shows, and who has it in hand.
fn asked_about(tab: BrowserTab) -> List<Text> { tab.texts(css("dialog h3, dialog .trying")) }

// The successes and failures of "Clear chute", and then of "Tighten belt".
fn records(crews: Crews) -> List<(Int, Int)> {
  posted = crews.lee.send(Server.fixes.for_fault(crews.look(crews.jam).fault.id))
  posted.ranked.map(fix => (fix.worked, fix.failed))
}

test "whoever ends a breakdown is asked about a colleague at work, who is then warned"
    with test_tabs {
  play(() => {
    crews = both_at_work()
    address = "/breakdowns/{crews.jam}"
    (ann, bo) = (crews.ann.open_tab(address), crews.bo.open_tab(address))
    before = crews.look(crews.jam)
    ann.click("It worked")
    expect asked_about(ann) == ["Tighten belt", "bo is on it, for “Jam”"]
    expect ann.texts(css("dialog .step-name, dialog h3"))
      == ["Cut power", "Remove guard", "Tighten belt"]
    ann.click("Cancel")
    expect crews.look(crews.jam) == before and ann.count(css("dialog")) == 0

    ann.click("It worked")
    ann.click("End it anyway")
    expect crews.look(crews.jam).end?.outcome == :fixed and records(crews) == [(1, 0), (0, 0)]
    expect crews.log(crews.jam)[3..]
      == ["ann: Was shown who still had a fix in hand: bo", "ann: Worked: Clear chute"]

    warning = "ann has ended this breakdown, and the machine may be started."
    expect becomes_true(5s, () => bo.is_visible(warning)) and alerts(ann) == []
    bo.reload()
    expect bo.is_visible(warning)
    bo.click("Put it down")
    expect alerts(bo) == [] and records(crews) == [(1, 0), (0, 0)]
  })
}

test "they're asked again if someone else picks up a fix while the question is open"
    with test_tabs {
  play(() => {
    crews = both_at_work()
    ann = crews.ann.open_tab("/breakdowns/{crews.jam}")
    before = crews.look(crews.jam)
    ann.click("It worked")
    crews.lee.send(Server.hands.pick_up(crews.leak, crews.hose))
    wait(5s)
    expect asked_about(ann) == ["Tighten belt", "bo is on it, for “Jam”"]
    ann.click("End it anyway")
    expect crews.look(crews.jam) == before
    expect asked_about(ann)
      == ["Tighten belt", "bo is on it, for “Jam”", "Change hose", "lee is on it, for “Leak”"]
    ann.click("End it anyway")
    expect crews.log(crews.jam)[3] == "ann: Was shown who still had a fix in hand: bo, lee"
  })
}

test "closing a breakdown asks about colleagues too, and reopening it ends their warning"
    with test_tabs {
  play(() => {
    crews = both_at_work()
    address = "/breakdowns/{crews.jam}"
    (ann, bo) = (crews.ann.open_tab(address), crews.bo.open_tab(address))
    ann.click("Close as")
    ann.click(each("Fixed another way", "False alarm"))
    ann.click("Close it")
    expect asked_about(ann) == ["Tighten belt", "bo is on it, for “Jam”"]
    expect crews.look(crews.jam).end is none
    ann.click("End it anyway")
    expect becomes_true(5s, () => bo.has_text(css(".alert"), "ann has ended this breakdown"))
    expect alerts(ann) == [] and records(crews) == [(0, 0), (0, 0)]

    ann.click("It didn't hold")
    ann.click("Reopen it")
    expect becomes_true(5s, () => alerts(bo) == [])
    expect bo.texts(css(".in-hand h3")) == ["Tighten belt"]
  })
}

test "there's no question about a colleague who has the same fix in hand" with test_tabs {
  play(() => {
    crews = both_at_work()
    crews.bo.send(Server.hands.pick_up(crews.jam, crews.clear))
    crews.lee.send(Server.hands.pick_up(crews.drip, crews.seal))
    address = "/breakdowns/{crews.jam}"
    (ann, bo) = (crews.ann.open_tab(address), crews.bo.open_tab(address))
    bo.set_network(:late_request(2s))
    bo.click("It worked")
    ann.click("It worked")
    expect crews.look(crews.jam).end?.outcome == :fixed
    expect becomes_true(
      10s,
      () => bo.is_visible("ann had already recorded that, so it counts once."),
    )
    expect records(crews) == [(1, 0), (0, 0)] and alerts(bo) == []
  })
}
