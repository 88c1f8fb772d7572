// Someone who still has a fix in hand from a breakdown that has ended, and so may be inside.
import test_tabs { css }
import server/scenarios { becomes_true, wait }
import ./attempts
import ./breakdowns
import ./corrections
import ./endings
import ./hands
import ./helpers/any_plant { AnyPlant }
import ./helpers/lists { break_down, post }
import ./helpers/packer { Packer, set_up_packer }
import ./helpers/tabs { alerts }
import ./helpers/users { id_of, signed_in }
import ./main { play }
import ./people
import ./put_backs
import ./situation

with scenarios, test_tabs

// "Clear chute" has worked with both steps in place, while Bo had "Tighten belt" in hand. This
// returns that fix's id too.
fn after_the_first_ending() -> (Packer, Text) {
  packer = set_up_packer()
  belt = post(packer.ann, packer.jam_fault, "Tighten belt", 5, [packer.guard])
  packer.tick_both(packer.ann, packer.jam)
  packer.bo.send(Server.hands.pick_up(packer.jam, belt))
  succeed(packer, packer.jam, packer.clear)
  (packer, belt)
}

// Ann records a success, whoever is still at work.
fn succeed(packer: Packer, breakdown: Str, fix: Text) {
  shown = packer.ann.send(Server.endings.colleagues(breakdown, fix)).map(it => it.hand)
  _ = packer.ann.send(Server.attempts.record(breakdown, fix, true, 0, shown))
}

// Whom Ann would be asked about if she closed it.
fn at_work(packer: Packer, breakdown: Str) -> List<Text> {
  packer.ann.send(Server.endings.colleagues(breakdown, none))
    .map(it => "{it.name}: {it.fix.details.title}")
}

// Each put-back on its list, and whom that names.
fn named(packer: Packer, breakdown: Str) -> List<Text> {
  packer.look(breakdown).put_back_list.map(it => ([copy it.words] + it.needed_by).join(", "))
}

// Ann starts another breakdown of the fault, and ticks both steps.
fn open_up_again(packer: Packer, fault: Str) -> Text {
  id = packer.ann.send(Server.breakdowns.start(fault))
  packer.tick_both(packer.ann, id)
  id
}

test "a second ending asks about someone who is still warned of the first, and names them" {
  play(() => {
    (packer, _) = after_the_first_ending()
    again = open_up_again(packer, packer.jam_fault)
    ann = packer.ann.open_tab("/breakdowns/{again}")
    ann.click(each("Try Clear chute", "Try Tighten belt"))
    before = packer.look(again)
    ann.click("It worked")
    expect ann.texts(css("dialog h3, dialog .trying")) == ["Tighten belt", "bo is on it, for “Jam”"]
    ann.click("Cancel")
    expect packer.look(again) == before
    ann.click("It worked")
    ann.click("End it anyway")
    expect packer.log(again).has("ann: Was shown who still had a fix in hand: bo")
    expect ann.texts(css(".needed-by"))
      == ["bo still needs “Remove guard”", "bo still needs “Cut power”"]

    bo = packer.bo.open_tab("/breakdowns/{again}")
    expect bo.is_visible("ann has ended this breakdown, and the machine may be started.")
    bo.click("Put it down")
    expect alerts(bo) == [] and named(packer, again) == ["Refit guard", "Restore power"]
  })
}

test "so does an ending of another fault of that machine, but not of another machine" {
  play(() => {
    (packer, _) = after_the_first_ending()
    (leak, (_, drip)) = (packer.start_leak(), break_down(packer.lee, "Filler", "Drip"))
    expect at_work(packer, leak) == ["bo: Tighten belt"] and at_work(packer, drip) == []
    expect packer.lee.send(Server.breakdowns.close(leak, true)) fails e
      and e.message == "bo has a fix in hand on this machine."
    packer.lee.send(Server.breakdowns.close(drip, true))

    // His own breakdown tells him of the latest ending.
    bo = packer.bo.open_tab("/breakdowns/{packer.jam}")
    wait(1m)
    packer.close(packer.lee, leak)
    warning = "lee has ended the breakdown “Leak”, so this machine may be started."
    expect becomes_true(5s, () => bo.is_visible(warning))
    bo.click("Put it down")
    expect alerts(bo) == []
  })
}

test "nobody is asked about them once those steps are all put back, or the fix is put down" {
  play(() => {
    (packer, _) = after_the_first_ending()
    meanwhile = each("guard", "both", "both, and one taken back", "down")
    if meanwhile == "down" {
      packer.bo.send(Server.hands.put_down(packer.jam))
    } else {
      packer.ann.send(Server.put_backs.tick(packer.jam, packer.guard))
    }

    if meanwhile.starts_with("both") {
      packer.ann.send(Server.put_backs.tick(packer.jam, packer.power))
    }

    if meanwhile.ends_with("taken back") {
      tick_id = packer.look(packer.jam).put_back_list[1].done?.tick_id else panic("it isn't done")
      packer.ann.send(Server.put_backs.take_back(packer.jam, packer.power, tick_id))
    }

    again = open_up_again(packer, packer.jam_fault)
    is_at_work = meanwhile is "guard" | "both, and one taken back"
    expect at_work(packer, again).size == if is_at_work { 1 } else { 0 }
    succeed(packer, again, packer.clear)
    expect named(packer, again).join("; ")
      == if is_at_work {
        "Refit guard, bo; Restore power, bo"
      } else {
        "Refit guard; Restore power"
      }

    warning = packer.bo.send(Server.situation.of(packer.jam)).interruption
    expect (warning is none) == (meanwhile == "down")
  })
}

test "they still count after a later ending that didn't warn them" {
  play(() => {
    (packer, _) = after_the_first_ending()
    again = open_up_again(packer, packer.jam_fault)
    if each("his own", "reopened") == "his own" {
      packer.close(packer.bo, again)
    } else {
      packer.close(packer.ann, again)
      packer.ann.send(Server.corrections.reopen(again, 0))
    }

    expect at_work(packer, packer.start_leak()) == ["bo: Tighten belt"]
  })
}

test "an ending leaves whatever its machine owes, even if none of that was ticked there" {
  play(() => {
    packer = set_up_packer()
    packer.tick_both(packer.ann, packer.jam)
    packer.close(packer.ann, packer.jam)
    leak = packer.start_leak()
    packer.bo.send(Server.hands.pick_up(leak, packer.hose))
    packer.close(packer.ann, leak)
    again = packer.ann.send(Server.breakdowns.start(packer.jam_fault))
    expect at_work(packer, again) == ["bo: Change hose"]
  })
}

test "someone who is warned of an ending is asked about, and warned, even if their own fix works" {
  play(() => {
    packer = set_up_packer()
    leak = packer.start_leak()
    packer.tick_both(packer.bo, leak)
    packer.bo.send(Server.hands.pick_up(leak, packer.hose))
    packer.close(packer.ann, packer.jam)
    expect at_work(packer, leak) == ["bo: Change hose"]
    expect packer.ann.send(Server.attempts.record(leak, packer.hose, true)) fails e
      and e.message == "bo has a fix in hand on this machine."
    wait(1m)
    succeed(packer, leak, packer.hose)
    expect named(packer, leak) == ["Refit guard, bo", "Restore power, bo"]
    expect packer.bo.open_tab("/breakdowns/{leak}")
      .is_visible("ann has ended this breakdown, and the machine may be started.")
  })
}

test "someone with a fix in hand on two breakdowns is asked about for each, and named once" {
  play(() => {
    packer = set_up_packer()
    leak = packer.start_leak()
    packer.tick_both(packer.ann, packer.jam)
    packer.bo.send(Server.hands.pick_up(packer.jam, packer.clear))
    packer.bo.send(Server.hands.pick_up(leak, packer.hose))
    expect at_work(packer, packer.jam) == ["bo: Clear chute", "bo: Change hose"]
    packer.close(packer.ann, packer.jam)
    expect packer.log(packer.jam).has("ann: Was shown who still had a fix in hand: bo")
    expect at_work(packer, leak) == ["bo: Change hose", "bo: Clear chute"]
    packer.close(packer.ann, leak)
    expect named(packer, leak) == ["Refit guard, bo", "Restore power, bo"]

    bo = packer.bo.open_tab("/breakdowns/{leak}")
    bo.click("Put it down")
    expect alerts(bo) == [] and named(packer, leak) == ["Refit guard", "Restore power"]
    bo.visit("/breakdowns/{packer.jam}")
    expect alerts(bo) == []
  })
}

test "someone who is disabled still counts as at work, and is warned once they're back" {
  play(() => {
    packer = set_up_packer()
    (leak, bo_id) = (packer.start_leak(), id_of(packer.lee, "bo"))
    packer.tick_both(packer.bo, packer.jam)
    packer.bo.send(Server.hands.pick_up(packer.jam, packer.clear))
    packer.lee.send(Server.people.set_disabled(bo_id, true))
    expect packer.bo.send(Server.situation.of(packer.jam)) fails e and e.kind is :signed_out
    expect at_work(packer, packer.jam) == ["bo: Clear chute"]
    for id in [copy packer.jam, copy leak] { packer.close(packer.ann, id) }
    expect named(packer, leak) == ["Refit guard, bo", "Restore power, bo"]

    packer.lee.send(Server.people.set_disabled(bo_id, false))
    bo = signed_in("bo").open_tab("/breakdowns/{packer.jam}")
    expect bo.texts(css(".interrupted .words > *")) == [
      "ann has ended the breakdown “Leak”, so this machine may be started.",
      "Get clear of it now. You still have a fix in hand.",
    ]
  })
}

test "picking up a fix on another of the machine's breakdowns ends the warning" {
  play(() => {
    (packer, _) = after_the_first_ending()
    clamp = post(packer.ann, packer.leak_fault, "Tighten clamp", 3, [])
    bo = packer.bo.open_tab("/breakdowns/{packer.jam}")
    expect bo.has_text(css(".interrupted"), "Get clear of it now")
    leak = packer.start_leak()
    packer.bo.send(Server.hands.pick_up(leak, clamp))
    expect becomes_true(5s, () => alerts(bo) == [])
    bo.reload()
    expect alerts(bo) == []
    _ = packer.bo.send(Server.attempts.record(leak, clamp, true))
    expect named(packer, leak) == ["Refit guard", "Restore power"]
  })
}

test "picking up a fix on another machine puts down the one from the ended breakdown, for good" {
  play(() => {
    (packer, _) = after_the_first_ending()
    (drip_fault, drip) = break_down(packer.lee, "Filler", "Drip")
    packer.bo.send(Server.hands.pick_up(drip, post(packer.ann, drip_fault, "Replace seal", 3, [])))
    expect alerts(packer.bo.open_tab("/breakdowns/{packer.jam}")) == []
    expect named(packer, packer.jam) == ["Refit guard", "Restore power"]
    packer.ann.send(Server.corrections.reopen(packer.jam, 0))
    expect packer.look(packer.jam).remaining.all(it => it.others_trying.is_empty())
  })
}

test "picking up a fix leaves the ones in hand on other open breakdowns" {
  play(() => {
    packer = set_up_packer()
    (leak, (drip_fault, drip)) = (packer.start_leak(), break_down(packer.lee, "Filler", "Drip"))
    packer.bo.send(Server.hands.pick_up(leak, packer.hose))
    packer.bo.send(Server.hands.pick_up(drip, post(packer.ann, drip_fault, "Replace seal", 3, [])))
    held = [copy leak, copy drip].filter_map(
      id => packer.bo.send(Server.situation.of(id)).in_hand?.fix.details.title
    )
    expect held == ["Change hose", "Replace seal"]
    expect at_work(packer, packer.jam) == ["bo: Change hose"]
  })
}
