// A put-back that was ticked by mistake.
import test_tabs { BrowserTab, css }
import server/scenarios { becomes_true, wait }
import ./attempts
import ./main { play }
import ./packer { Packer, set_up_packer }
import ./put_backs
import ./ticks

with scenarios, test_tabs

// "Clear chute" has worked, with the power cut and the guard off.
fn after_the_repair() -> Packer {
  packer = set_up_packer()
  packer.tick_both(packer.ann, packer.jam)
  wait(20m)
  _ = packer.ann.send(Server.attempts.record(packer.jam, packer.clear, true))
  packer
}

fn put_both_back(packer: Packer) {
  for step in [copy packer.guard, copy packer.power] {
    packer.bo.send(Server.put_backs.tick(packer.jam, step))
  }
}

fn card(tab: BrowserTab) -> Text {
  tab.texts(css(".put-back-card header > *, .put-back-card .step-name, .put-back-card small"))
    .join(", ")
}

fn in_hand(tab: BrowserTab) -> Text {
  tab.texts(css(".in-hand .put-backs .step-name, .in-hand .put-backs small")).join(", ")
}

test "a ticked put-back keeps its row for an hour, and then goes without a reload" {
  play(() => {
    packer = after_the_repair()
    bo = packer.bo.open_tab("/breakdowns/{packer.jam}")
    bo.click("Tick Refit guard")
    wait(30m)
    expect card(bo)
      == "Still to put back, 3 min in all, Refit guard, Done by bo, Restore power, 3 min"
    packer.ann.send(Server.put_backs.tick(packer.jam, packer.power))
    wait(29m)
    expect card(bo) == "Just put back, Refit guard, Done by bo, Restore power, Done by ann"
    wait(2m)
    expect card(bo) == "Just put back, Restore power, Done by ann"
    wait(30m)
    expect card(bo) == ""
  })
}

test "a ticked put-back stays on the fix in hand, and is in everyone's sight without one" {
  play(() => {
    packer = set_up_packer()
    packer.tick_both(packer.ann, packer.jam)
    packer.tick(packer.ann, packer.jam, packer.barrier)
    ann = packer.ann.open_tab("/breakdowns/{packer.jam}")
    ann.click("Try Re-home servo")
    ann.click("Tick Refit guard")
    expect in_hand(ann) == "Refit guard, Done by ann, Restore power, 3 min" and card(ann) == ""
    bo = packer.bo.open_tab("/breakdowns/{packer.jam}")
    expect card(bo) == "Just put back, Refit guard, Done by ann"
    bo.click("Try Wipe sensor")
    expect card(bo) == "Just put back, Refit guard, Done by ann" and in_hand(bo) == ""

    ann.click("Tick Restore power")
    ann.click("Didn't work")
    expect card(ann) == "Just put back, Refit guard, Done by ann, Restore power, Done by ann"
  })
}

test "a put-back stops showing as done once its step is owed again, and an undo never does" {
  play(() => {
    packer = after_the_repair()
    put_both_back(packer)
    leak = packer.start_leak()
    packer.tick(packer.bo, leak, packer.power)
    expect packer.done(packer.jam) == ["Refit guard"]
    packer.bo.send(Server.ticks.untick(leak, packer.power))
    expect packer.done(packer.jam) == ["Refit guard"] and packer.done(leak) == []
  })
}
