// A fix that needs steps put back first.
import tasks
import test_tabs { BrowserTab, css }
import server/scenarios { becomes_true }
import ./attempts
import ./fixes { FixDetails }
import ./hands
import ./helpers/any_plant { AnyPlant }
import ./helpers/lists { break_down }
import ./helpers/packer { set_up_packer }
import ./helpers/tabs { alerts }
import ./main { play }
import ./ticks

with scenarios

// Each remaining fix's title, and then its minutes.
fn order(tab: BrowserTab) -> Text {
  tab.texts(css(".fix h3, .odds > :nth-child(2) > dd")).join(" ")
}

test "a live fix is charged for its put-backs, on everyone's screen but the fault's"
    with test_tabs {
  play(() => {
    packer = set_up_packer()
    bo = packer.bo.open_tab("/breakdowns/{packer.jam}")
    expect order(bo) == "Re-home servo 5 Clear chute 12 Wipe sensor 13"
    packer.tick_both(packer.ann, packer.jam)
    expect becomes_true(5s, () => order(bo) == "Clear chute 2 Wipe sensor 13 Re-home servo 15")
    expect bo.texts(css(".fix:nth-child(3) .step-name, .fix:nth-child(3) h3"))
      == ["Barrier", "Refit guard", "Restore power", "Re-home servo"]
    expect bo.texts(css(".put-back .minutes")) == ["7 min", "3 min"]

    bo.click("Jam")
    expect order(bo) == "Re-home servo 5 Clear chute 12 Wipe sensor 13"
    expect bo.count(css(".put-back")) == 0
    expect bo.texts(css(".first .needs")) == ["Live fix. Needs “Cut power” put back."]
  })
}

test "a live fix's result is refused until each of its put-backs is ticked" with test_tabs {
  play(() => {
    packer = set_up_packer()
    (ann, jam) = (packer.ann.open_tab("/breakdowns/{packer.jam}"), copy packer.jam)
    result = Server.attempts.record(jam, packer.servo, each(false, true))
    packer.tick_both(packer.ann, jam)
    ann.click("Try Re-home servo")
    ann.click(css(".in-hand li:first-child button[aria-label='Tick Barrier']"))
    expect ann.texts(css(".in-hand .step-name, .in-hand h3"))
      == ["Barrier", "Refit guard", "Restore power", "Re-home servo"]
    expect packer.ann.send(result) fails e
      and alerts(ann) == [e.message]
      and e.message == "Tick “Refit guard” before you record this fix."
    expect ann.is_disabled("Didn't work") and ann.is_disabled("It worked")

    ann.click("Tick Refit guard")
    expect packer.in_place(jam) == ["Barrier", "Cut power"]
    expect packer.order(jam) == ["Re-home servo 7", "Clear chute 8", "Wipe sensor 13"]
    expect packer.ann.send(result) fails e
      and alerts(ann) == [e.message]
      and e.message == "Tick “Restore power” before you record this fix."

    ann.click("Tick Restore power")
    ann.click("Didn't work")
    expect packer.log(jam)[4..] == [
      "ann: Put back: Refit guard",
      "ann: Put back: Restore power",
      "ann: Didn't work: Re-home servo",
    ]
    expect packer.order(jam) == ["Clear chute 12", "Wipe sensor 13"]
    ann.click("Try Clear chute")
    expect ann.is_visible("Tick “Cut power” and “Remove guard” again before you record this fix.")

    // A colleague who agrees isn't making a new result.
    packer.tick_both(packer.ann, jam)
    expect packer.bo.send(Server.attempts.record(jam, packer.servo, false)) is :already_counted(_)
  })
}

test "a live fix waits for what another crew has in place, and says who needs it" with test_tabs {
  play(() => {
    packer = set_up_packer()
    (leak, (_, drip)) = (packer.start_leak(), break_down(packer.lee, "Filler", "Drip"))
    packer.tick(packer.lee, drip, packer.power)
    packer.tick_both(packer.bo, leak)
    packer.bo.send(Server.hands.pick_up(leak, packer.hose))
    ann = packer.ann.open_tab("/breakdowns/{packer.jam}")
    expect packer.in_place(packer.jam) == [] and order(ann).ends_with("Re-home servo 15")
    expect ann.texts(css(".put-back .step-name, .needed-by")) == [
      "Refit guard",
      "bo still needs “Remove guard”",
      "Restore power",
      "bo still needs “Cut power”",
    ]

    ann.click("Try Re-home servo")
    expect ann.count(css(".in-hand .needed-by")) == 2
    bo = packer.bo.open_tab("/breakdowns/{leak}")
    ann.click("Tick Restore power")
    expect packer.in_place(leak) == ["Remove guard"] and packer.in_place(drip) == ["Cut power"]
    warning = "ann has undone “Cut power” from the breakdown “Jam”, on this machine."
    expect becomes_true(5s, () => alerts(bo).has(warning))
    expect packer.order(packer.jam) == ["Clear chute 12", "Re-home servo 12", "Wipe sensor 13"]
  })
}

test "a put-back names neither the viewer, nor anyone whose fix is tried or doesn't need the step" {
  play(() => {
    packer = set_up_packer()
    leak = packer.start_leak()
    packer.tick_both(packer.bo, leak)
    packer.bo.send(Server.hands.pick_up(leak, packer.hose))
    packer.bo.send(Server.hands.pick_up(packer.jam, packer.clear))
    packer.lee.send(Server.hands.pick_up(packer.jam, packer.clear))
    packer.ann.send(Server.hands.pick_up(packer.jam, packer.wipe))
    expect packer.look(packer.jam).remaining[2].fix.put_backs.map(it => it.needed_by.join(", "))
      == ["bo", "bo"]

    packer.bo.send(Server.hands.put_down(packer.jam))
    _ = packer.bo.send(Server.attempts.record(leak, packer.hose, false))
    expect packer.look(packer.jam).remaining[2].fix.put_backs.all(it => it.needed_by.is_empty())
  })
}

test "a put-back is charged once, however many ways a fix needs it" {
  play(() => {
    packer = set_up_packer()
    details = FixDetails { title: "Jog", minutes: 1, needs_put_back: [packer.power, packer.guard] }
    _ = packer.ann.send(Server.fixes.post(packer.jam_fault, details))
    for id in [copy packer.jam, packer.start_leak()] { packer.tick_both(packer.bo, id) }
    expect packer.order(packer.jam)[1] == "Jog 11"
  })
}

test "a live result and another crew's power cut at the same time are taken one after the other" {
  play(() => {
    simulate(only: [], () => {
      packer = set_up_packer()
      leak = packer.start_leak()
      packer.tick(packer.ann, packer.jam, packer.barrier)
      is_saved = tasks.map_index(2, i => {
        if i == 0 {
          _ = packer.ann.send(
            Server.attempts.record(packer.jam, packer.servo, true)
          ) catch refusal {
            expect refusal.message.contains("“Restore power”")
            return false
          }
        } else {
          packer.bo.send(Server.ticks.tick(leak, packer.power, 0)) catch refusal {
            expect refusal.message.contains("ann has undone")
            return false
          }
        }

        true
      })

      expect is_saved[0] != is_saved[1]
    })
  })
}
