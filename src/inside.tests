// Someone who still has a fix in hand from a breakdown that has ended, and so may be inside.
import test_tabs { css }
import server/scenarios { becomes_true }
import ./attempts
import ./corrections
import ./crews { alerts, break_down }
import ./endings
import ./hands
import ./main { play }
import ./packer { Packer, set_up_packer }
import ./plant { post }
import ./situation

with scenarios, test_tabs

// "Clear chute" has worked with both steps in place, while Bo had "Tighten belt" in hand. This
// returns that fix's id too.
fn after_the_first_ending() -> (Packer, Text) {
  packer = set_up_packer()
  belt = post(packer.ann, packer.jam_fault, "Tighten belt", 5, [packer.guard])
  packer.tick_both(packer.ann, packer.jam)
  packer.bo.send(Server.hands.pick_up(packer.jam, belt))
  succeed(packer, packer.jam, packer.clear)
  (packer, belt)
}

// Ann records a success, whoever is still at work.
fn succeed(packer: Packer, breakdown: Str, fix: Text) {
  shown = packer.ann.send(Server.endings.colleagues(breakdown, fix)).map(it => it.hand)
  _ = packer.ann.send(Server.attempts.record(breakdown, fix, true, 0, shown))
}

// Whom Ann would be asked about if she closed it.
fn at_work(packer: Packer, breakdown: Str) -> List<Text> {
  packer.ann.send(Server.endings.colleagues(breakdown, none))
    .map(it => "{it.name}: {it.fix.details.title}")
}

// Each put-back on its list, and whom that names.
fn named(packer: Packer, breakdown: Str) -> List<Text> {
  packer.look(breakdown).put_back_list.map(it => ([copy it.words] + it.needed_by).join(", "))
}

test "picking up a fix on another of the machine's breakdowns ends the warning" {
  play(() => {
    (packer, _) = after_the_first_ending()
    clamp = post(packer.ann, packer.leak_fault, "Tighten clamp", 3, [])
    bo = packer.bo.open_tab("/breakdowns/{packer.jam}")
    expect bo.has_text(css(".interrupted"), "Get clear of it now")
    leak = packer.start_leak()
    packer.bo.send(Server.hands.pick_up(leak, clamp))
    expect becomes_true(5s, () => alerts(bo) == [])
    bo.reload()
    expect alerts(bo) == []
    _ = packer.bo.send(Server.attempts.record(leak, clamp, true))
    expect named(packer, leak) == ["Refit guard", "Restore power"]
  })
}

test "picking up a fix on another machine puts down the one from the ended breakdown, for good" {
  play(() => {
    (packer, _) = after_the_first_ending()
    (drip_fault, drip) = break_down(packer.lee, "Filler", "Drip")
    packer.bo.send(Server.hands.pick_up(drip, post(packer.ann, drip_fault, "Replace seal", 3, [])))
    expect alerts(packer.bo.open_tab("/breakdowns/{packer.jam}")) == []
    expect named(packer, packer.jam) == ["Refit guard", "Restore power"]
    packer.ann.send(Server.corrections.reopen(packer.jam, 0))
    expect packer.look(packer.jam).remaining.all(it => it.others_trying.is_empty())
  })
}

test "picking up a fix leaves the ones in hand on other open breakdowns" {
  play(() => {
    packer = set_up_packer()
    (leak, (drip_fault, drip)) = (packer.start_leak(), break_down(packer.lee, "Filler", "Drip"))
    packer.bo.send(Server.hands.pick_up(leak, packer.hose))
    packer.bo.send(Server.hands.pick_up(drip, post(packer.ann, drip_fault, "Replace seal", 3, [])))
    held = [copy leak, copy drip].filter_map(
      id => packer.bo.send(Server.situation.of(id)).in_hand?.fix.details.title
    )
    expect held == ["Change hose", "Replace seal"]
    expect at_work(packer, packer.jam) == ["bo: Change hose"]
  })
}
