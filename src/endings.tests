// Ending a breakdown while colleagues are at work on its machine.
import tasks
import test_tabs { BrowserTab, css }
import server/scenarios { becomes_true, wait }
import ./attempts
import ./breakdowns
import ./corrections
import ./fixes
import ./hands
import ./helpers/any_plant { AnyPlant }
import ./helpers/crews { Crews, three_breakdowns }
import ./helpers/lists { post }
import ./helpers/tabs { alerts }
import ./main { play }

with scenarios

// Both steps are in place on the jam. Ann has "Clear chute" in hand, and Bo has "Tighten belt".
fn both_at_work() -> Crews {
  crews = three_breakdowns()
  crews.tick_both(crews.ann, crews.jam)
  crews.ann.send(Server.hands.pick_up(crews.jam, crews.clear))
  crews.bo.send(Server.hands.pick_up(crews.jam, crews.belt))
  crews
}

// Each fix that the question shows, and who has it in hand.
fn asked_about(tab: BrowserTab) -> List<Text> { tab.texts(css("dialog h3, dialog .trying")) }

// The successes and failures of "Clear chute", and then of "Tighten belt".
fn records(crews: Crews) -> List<(Int, Int)> {
  posted = crews.lee.send(Server.fixes.for_fault(crews.look(crews.jam).fault.id))
  posted.ranked.sorted_by(fix => fix.details.minutes).map(fix => (fix.worked, fix.failed))
}

test "whoever ends a breakdown is asked about a colleague at work, who is then warned"
    with test_tabs {
  play(() => {
    crews = both_at_work()
    address = "/breakdowns/{crews.jam}"
    (ann, bo) = (crews.ann.open_tab(address), crews.bo.open_tab(address))
    before = crews.look(crews.jam)
    ann.click("It worked")
    expect asked_about(ann) == ["Tighten belt", "bo is on it, for “Jam”"]
    expect ann.texts(css("dialog .step-name, dialog h3"))
      == ["Cut power", "Remove guard", "Tighten belt"]
    expect ann.count(css("dialog .in-place")) == 0  // That could stop being true while it's open.
    ann.click("Cancel")
    expect crews.look(crews.jam) == before and ann.count(css("dialog")) == 0

    ann.click("It worked")
    ann.click("End it anyway")
    expect crews.look(crews.jam).end?.outcome == :fixed and records(crews) == [(1, 0), (0, 0)]
    expect crews.log(crews.jam)[3..]
      == ["ann: Was shown who still had a fix in hand: bo", "ann: Worked: Clear chute"]

    warning = "ann has ended this breakdown, and the machine may be started."
    expect becomes_true(5s, () => bo.is_visible(warning)) and alerts(ann) == []
    bo.reload()
    expect bo.is_visible(warning)
    bo.click("Put it down")
    expect alerts(bo) == [] and records(crews) == [(1, 0), (0, 0)]
  })
}

test "they're asked again if someone else picks up a fix while the question is open"
    with test_tabs {
  play(() => {
    crews = both_at_work()
    ann = crews.ann.open_tab("/breakdowns/{crews.jam}")
    before = crews.look(crews.jam)
    ann.click("It worked")
    crews.lee.send(Server.hands.pick_up(crews.leak, crews.hose))
    wait(5s)
    expect asked_about(ann) == ["Tighten belt", "bo is on it, for “Jam”"]
    ann.click("End it anyway")
    expect crews.look(crews.jam) == before
    expect asked_about(ann)
      == ["Tighten belt", "bo is on it, for “Jam”", "Change hose", "lee is on it, for “Leak”"]
    ann.click("End it anyway")
    expect crews.log(crews.jam)[3] == "ann: Was shown who still had a fix in hand: bo, lee"
  })
}

test "closing a breakdown asks about colleagues too, and reopening it ends their warning"
    with test_tabs {
  play(() => {
    crews = both_at_work()
    address = "/breakdowns/{crews.jam}"
    (ann, bo) = (crews.ann.open_tab(address), crews.bo.open_tab(address))
    ann.click("Close as")
    ann.click(each("Fixed another way", "False alarm"))
    ann.click("Close it")
    expect asked_about(ann) == ["Tighten belt", "bo is on it, for “Jam”"]
    expect crews.look(crews.jam).end is none
    ann.click("End it anyway")
    expect becomes_true(5s, () => bo.has_text(css(".alert"), "ann has ended this breakdown"))
    expect alerts(ann) == [] and records(crews) == [(0, 0), (0, 0)]

    ann.click("It didn't hold")
    ann.click("Reopen it")
    expect becomes_true(5s, () => alerts(bo) == [])
    expect bo.texts(css(".in-hand h3")) == ["Tighten belt"]
  })
}

test "there's no question about a colleague who has the same fix in hand" with test_tabs {
  play(() => {
    crews = both_at_work()
    crews.bo.send(Server.hands.pick_up(crews.jam, crews.clear))
    crews.lee.send(Server.hands.pick_up(crews.drip, crews.seal))
    address = "/breakdowns/{crews.jam}"
    (ann, bo) = (crews.ann.open_tab(address), crews.bo.open_tab(address))
    bo.set_network(:late_request(2s))
    bo.click("It worked")
    ann.click("It worked")
    expect crews.look(crews.jam).end?.outcome == :fixed
    expect becomes_true(
      10s,
      () => bo.is_visible("ann had already recorded that, so it counts once."),
    )
    expect records(crews) == [(1, 0), (0, 0)] and alerts(bo) == []
  })
}

fn shown_to_ann(crews: Crews) -> List<Hand> {
  crews.ann.send(Server.endings.colleagues(crews.jam, none)).map(it => it.hand)
}

test "a confirmation covers a colleague who has since put the fix down, but not another fix" {
  play(() => {
    crews = both_at_work()
    closing = Server.breakdowns.close(crews.jam, true, 0, shown_to_ann(crews))
    crews.bo.send(Server.hands.pick_up(crews.jam, crews.clear))
    expect crews.ann.send(closing) fails e and e.message == "bo has a fix in hand on this machine."
    crews.bo.send(Server.hands.put_down(crews.jam))
    crews.ann.send(closing)
    expect crews.log(crews.jam)[3] == "ann: Was shown who still had a fix in hand: bo"
  })
}

test "a retired fix is still in hand, and a failed one only if that's taken back" {
  play(() => {
    crews = both_at_work()
    crews.lee.send(Server.fixes.set_retired(crews.belt, true))
    expect shown_to_ann(crews).size == 1
    _ = crews.bo.send(Server.attempts.record(crews.jam, crews.belt, false))
    expect shown_to_ann(crews) == []
    crews.lee.send(Server.corrections.take_back(crews.jam, crews.belt, 0))
    expect shown_to_ann(crews).size == 1
  })
}

test "the log only names real people, once each, whatever a caller says that they were shown" {
  play(() => {
    crews = both_at_work()
    hand = copy shown_to_ann(crews)[0]
    shown = List.filled(1_000, hand) + [Hand { ..hand, user_id: "nobody" }]
    crews.ann.send(Server.breakdowns.close(crews.jam, true, 0, shown))
    expect crews.log(crews.jam)[3] == "ann: Was shown who still had a fix in hand: bo"
  })
}

test "someone at work on the machine's other breakdown is warned on both screens" with test_tabs {
  play(() => {
    crews = three_breakdowns()
    crews.tick(crews.bo, crews.leak, crews.power)
    crews.bo.send(Server.hands.pick_up(crews.leak, crews.hose))
    crews.ann.send(Server.breakdowns.close(crews.jam, true, 0, shown_to_ann(crews)))
    bo = crews.bo.open_tab("/breakdowns/{crews.jam}")
    expect bo.is_visible("ann has ended this breakdown, and the machine may be started.")
    bo.click("Leak")
    expect alerts(bo)[0].starts_with("ann has ended the breakdown “Jam”")
    bo.click("Put it down")
    bo.back()
    expect becomes_true(5s, () => alerts(bo) == [])
  })
}

test "an ending warns a colleague on their own breakdown, until they put that fix down"
    with test_tabs {
  play(() => {
    crews = three_breakdowns()
    tighten = post(crews.bo, crews.look(crews.leak).fault.id, "Tighten clip", 1, [])
    crews.bo.send(Server.hands.pick_up(crews.leak, crews.hose))
    bo = crews.bo.open_tab("/breakdowns/{crews.leak}")
    crews.ann.send(Server.breakdowns.close(crews.jam, true, 0, shown_to_ann(crews)))
    warning = "ann has ended the breakdown “Jam”, so this machine may be started."
    expect becomes_true(5s, () => bo.is_visible(warning)) and bo.is_focused(css(".interrupted"))
    expect crews.look(crews.leak).interruption is none

    // A press that comes twice isn't a putting down.
    crews.bo.send(Server.hands.pick_up(crews.leak, crews.hose))
    bo.reload()
    expect bo.is_visible(warning) and bo.is_focused(css(".interrupted"))

    if each("down", "another") == "down" {
      bo.click("Put it down")
    } else {
      crews.bo.send(Server.hands.pick_up(crews.leak, tighten))
    }

    crews.bo.send(Server.hands.pick_up(crews.leak, crews.hose))
    expect becomes_true(
      5s,
      () => bo.texts(css(".in-hand h3")) == ["Change hose"] and alerts(bo) == [],
    )
    bo.visit("/breakdowns/{crews.jam}")
    expect alerts(bo) == []

    // Another ending is another warning.
    crews.ann.send(Server.corrections.reopen(crews.jam, 0))
    crews.ann.send(Server.breakdowns.close(crews.jam, true, 1, shown_to_ann(crews)))
    bo.visit("/breakdowns/{crews.leak}")
    expect bo.is_visible(warning)
  })
}

test "one ending gives the other crew one red box at the top, and one on the fix in hand"
    with test_tabs {
  play(() => {
    crews = three_breakdowns()
    crews.tick_both(crews.bo, crews.leak)
    crews.bo.send(Server.hands.pick_up(crews.leak, crews.hose))
    crews.ann.send(Server.breakdowns.close(crews.jam, true, 0, shown_to_ann(crews)))
    bo = crews.bo.open_tab("/breakdowns/{crews.leak}")
    (ended, undone) = (
      "ann has ended the breakdown “Jam”, so this machine may be started.",
      "“Cut power” and “Remove guard” are undone.",
    )

    expect bo.count(css(".alert.danger")) == 2 and bo.count(css(".in-hand .alert.danger")) == 1
    expect bo.texts(css(".interrupted .words > *"))
      == [ended, undone, "Get clear of it now. You still have a fix in hand."]

    // The steps are still undone, whatever becomes of the fix or the ending.
    if each("down", "reopen") == "down" {
      bo.click("Put it down")
    } else {
      crews.ann.send(Server.corrections.reopen(crews.jam, 0))
    }

    expect becomes_true(5s, () => bo.texts(css("main > .alert")) == ["{ended} {undone}"])
  })
}

test "the question gives way to the warning if the colleague ends the breakdown first"
    with test_tabs {
  play(() => {
    crews = both_at_work()
    address = "/breakdowns/{crews.jam}"
    (ann, bo) = (crews.ann.open_tab(address), crews.bo.open_tab(address))
    for tab in [copy ann, copy bo] { tab.click("It worked") }
    bo.click("End it anyway")
    expect becomes_true(5s, () => ann.is_focused(css(".interrupted")))
    expect ann.count(css("dialog")) == 0 and records(crews) == [(0, 0), (1, 0)]
  })
}

test "of an ending and a picking up at the same time, just one is saved" {
  play(() => {
    simulate(only: [], () => {
      crews = three_breakdowns()
      is_saved = tasks.map_index(2, i => {
        if i == 0 {
          crews.ann.send(Server.breakdowns.close(crews.jam, true)) catch refusal {
            expect refusal.code == refusals.ask_first
            return false
          }
        } else {
          crews.bo.send(Server.hands.pick_up(crews.jam, crews.belt)) catch refusal {
            expect refusal.message.contains("already ended")
            return false
          }
        }

        true
      })

      expect is_saved[0] != is_saved[1]
      expect (crews.look(crews.jam).end is not none) == is_saved[0]
    })
  })
}
