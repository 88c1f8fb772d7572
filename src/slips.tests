// A put-back that was ticked by mistake.
import tasks
import test_tabs { BrowserTab, css }
import server/scenarios { TestClient, becomes_true, kill, start, wait }
import ./attempts
import ./breakdowns
import ./corrections
import ./hands
import ./helpers/any_plant { AnyPlant }
import ./helpers/lists { break_down, move_fault, post }
import ./helpers/packer { Packer, set_up_packer }
import ./helpers/tabs { alerts }
import ./history
import ./main { play }
import ./put_backs
import ./ticks

with scenarios, test_tabs

// "Clear chute" has worked, with the power cut and the guard off.
fn after_the_repair(took: Duration = 0s) -> Packer {
  packer = set_up_packer()
  packer.tick_both(packer.ann, packer.jam)
  wait(took)
  _ = packer.ann.send(Server.attempts.record(packer.jam, packer.clear, true))
  packer
}

fn put_both_back(packer: Packer, breakdown: Str) {
  for step in [copy packer.guard, copy packer.power] {
    packer.bo.send(Server.put_backs.tick(breakdown, step))
  }
}

// The id that a "Take back" button on that breakdown's screen would send.
fn tick_id(packer: Packer, breakdown: Str, step: Str) -> Text {
  packer.look(breakdown).put_back_list.first_where(it => it.id == step)?.done?.tick_id
    else panic("it isn't shown as done")
}

fn take_back(packer: Packer, who: TestClient, breakdown: Str, step: Str) {
  who.send(Server.put_backs.take_back(breakdown, step, tick_id(packer, breakdown, step)))
}

// Why a press for this tick on Jam is refused. It has to change nothing.
fn refusal(packer: Packer, step: Str, id: Str) -> Text {
  before = (packer.log(packer.jam), packer.lee.send(Server.put_backs.unfinished()))
  packer.ann.send(Server.put_backs.take_back(packer.jam, step, id)) catch e {
    expect (packer.log(packer.jam), packer.lee.send(Server.put_backs.unfinished())) == before
    return e.message
  }

  "It was accepted."
}

fn on_the_board(packer: Packer) -> List<Text> {
  packer.lee.send(Server.put_backs.unfinished())
    .map(it => "{it.machine}, {it.title}, {it.steps} in {it.minutes} min")
}

fn card(tab: BrowserTab) -> Text {
  tab.texts(css(".put-back-card header > *, .put-back-card .step-name, .put-back-card small"))
    .join(", ")
}

fn left_over(tab: BrowserTab) -> Text { tab.texts(css(".left-over")).join(", ") }

fn in_hand(tab: BrowserTab) -> Text {
  tab.texts(css(".in-hand .put-backs .step-name, .in-hand .put-backs small")).join(", ")
}

test "a ticked put-back keeps its row for an hour, and then goes without a reload" {
  set_time_limit(3m)
  play(() => {
    packer = after_the_repair()
    bo = packer.bo.open_tab("/breakdowns/{packer.jam}")
    bo.click("Tick Refit guard")
    wait(30m)
    expect card(bo)
      == "Still to put back, 3 min in all, Refit guard, Done by bo, Restore power, 3 min"
    packer.ann.send(Server.put_backs.tick(packer.jam, packer.power))
    wait(29m)
    expect card(bo) == "Just put back, Refit guard, Done by bo, Restore power, Done by ann"
    wait(2m)
    expect card(bo) == "Just put back, Restore power, Done by ann"
    wait(30m)
    expect card(bo) == ""
  })
}

test "a ticked put-back stays on the fix in hand, and is in everyone's sight without one" {
  play(() => {
    packer = set_up_packer()
    packer.tick_both(packer.ann, packer.jam)
    packer.tick(packer.ann, packer.jam, packer.barrier)
    ann = packer.ann.open_tab("/breakdowns/{packer.jam}")
    ann.click("Try Re-home servo")
    ann.click("Tick Refit guard")
    expect in_hand(ann) == "Refit guard, Done by ann, Restore power, 3 min" and card(ann) == ""
    bo = packer.bo.open_tab("/breakdowns/{packer.jam}")
    expect card(bo) == "Just put back, Refit guard, Done by ann"
    bo.click("Try Wipe sensor")
    expect card(bo) == "Just put back, Refit guard, Done by ann" and in_hand(bo) == ""

    ann.click("Tick Restore power")
    ann.click("Didn't work")
    expect card(ann) == "Just put back, Refit guard, Done by ann, Restore power, Done by ann"
  })
}

test "a put-back that's taken back is to tick again on everyone's screen, and the record stands" {
  play(() => {
    packer = after_the_repair(took: 20m)
    downtime = packer.lee.send(Server.history.last_30_days()).downtime
    wait(5m)
    bo = packer.bo.open_tab("/breakdowns/{packer.jam}")
    bo.click("Tick Refit guard")
    ann = packer.ann.open_tab("/breakdowns/{packer.jam}")
    expect card(ann)
      == "Still to put back, 3 min in all, Refit guard, Done by bo, Restore power, 3 min"
    ann.click("Take back Refit guard")
    owed = "Still to put back, 10 min in all, Refit guard, 7 min, Restore power, 3 min"
    expect becomes_true(5s, () => card(bo) == owed) and bo.is_visible("Tick Refit guard")
    expect packer.log(packer.jam)[4..]
      == ["bo: Put back: Refit guard", "ann: Took back the put-back: Refit guard"]
    expect bo.has_text(css(".tried .record"), "Worked 1 of 1 time")
    expect bo.texts(css(".clock .minutes")) == ["20 min"]
    expect packer.lee.send(Server.history.last_30_days()).downtime == downtime
  })
}

test "taking one back returns its machine to the Board, and changes no other step or machine" {
  play(() => {
    packer = after_the_repair()
    (filler_fault, drip) = break_down(packer.lee, "Filler", "Drip")
    _ = post(packer.ann, filler_fault, "Replace seal", 3, [packer.guard])
    packer.tick_both(packer.ann, drip)
    packer.close(packer.ann, drip)
    for id in [copy packer.jam, copy drip] { put_both_back(packer, id) }
    (lee, bo) = (packer.lee.open_tab("/"), packer.bo.open_tab("/breakdowns/{packer.jam}"))
    expect not lee.is_visible("Still to put back")
    expect card(bo) == "Just put back, Refit guard, Done by bo, Restore power, Done by bo"

    bo.click("Take back Refit guard")
    tile: List<Text> = ["Packer", "Jam", "1 step, 7 min in all"]
    expect becomes_true(5s, () => lee.texts(css(".unfinished .tile > *")) == tile)
    expect card(bo)
      == "Still to put back, 7 min in all, Refit guard, 7 min, Restore power, Done by bo"
    expect packer.to_put_back(drip) == [] and packer.done(drip) == ["Refit guard", "Restore power"]
  })
}

test "a put-back can be taken back for an hour, even after a restart" {
  play(() => {
    packer = after_the_repair()
    put_both_back(packer, packer.jam)
    guard_tick = tick_id(packer, packer.jam, packer.guard)
    kill()
    start([])
    wait(59m)
    take_back(packer, packer.lee, packer.jam, packer.power)
    wait(2m)
    expect card(packer.lee.open_tab("/breakdowns/{packer.jam}"))
      == "Still to put back, 3 min in all, Restore power, 3 min"
    expect refusal(packer, packer.guard, guard_tick)
      == "“Refit guard” was ticked over an hour ago, so it can't be taken back."
  })
}

test "two people who take back one put-back at the same time make one line in the log" {
  play(() => {
    simulate(only: [], () => {
      packer = after_the_repair()
      packer.bo.send(Server.put_backs.tick(packer.jam, packer.guard))
      press = Server.put_backs.take_back(
        packer.jam,
        packer.guard,
        tick_id(packer, packer.jam, packer.guard),
      )
      crew = [copy packer.ann, copy packer.lee]
      answers = tasks.map_index(2, i => {
        crew[i].send(press) catch e { return e.message }
        "Saved"
      })

      expect answers.sorted()
        == ["Saved", "“Refit guard” is owed again already, so there's nothing to take back."]
      expect packer.to_put_back(packer.jam) == ["Refit guard", "Restore power"]
      expect packer.log(packer.jam).count(line => line.contains("Took back")) == 1
    })
  })
}

test "a press that was meant for an earlier tick is refused, and a fresh one works" {
  play(() => {
    packer = after_the_repair()
    packer.bo.send(Server.put_backs.tick(packer.jam, packer.guard))
    first_tick = tick_id(packer, packer.jam, packer.guard)
    take_back(packer, packer.ann, packer.jam, packer.guard)
    packer.bo.send(Server.put_backs.tick(packer.jam, packer.guard))
    expect refusal(packer, packer.guard, first_tick)
      == "“Refit guard” has been owed again since that tick, so it can't be taken back."
    expect packer.to_put_back(packer.jam) == ["Restore power"]
    take_back(packer, packer.ann, packer.jam, packer.guard)
    expect packer.to_put_back(packer.jam) == ["Refit guard", "Restore power"]
  })
}

test "a live fix is charged for a put-back that's taken back, and its result waits for that" {
  play(() => {
    packer = after_the_repair()
    packer.ann.send(Server.corrections.reopen(packer.jam, 0))
    expect packer.order(packer.jam).has("Re-home servo 15")
    ann = packer.ann.open_tab("/breakdowns/{packer.jam}")
    ann.click("Try Re-home servo")
    ann.click(css(".in-hand button[aria-label='Tick Barrier']"))
    for words in ["Refit guard", "Restore power"] { ann.click("Tick {words}") }
    expect packer.order(packer.jam).has("Re-home servo 4")

    packer.bo.open_tab("/breakdowns/{packer.jam}").click("Take back Refit guard")
    expect packer.order(packer.jam).has("Re-home servo 11")
    expect becomes_true(5s, () => in_hand(ann) == "Refit guard, 7 min, Restore power, Done by ann")
    expect packer.ann.send(Server.attempts.record(packer.jam, packer.servo, false, 1)) fails e
      and e.message == "Tick “Refit guard” before you record this fix."
      and alerts(ann) == [e.message]
    wait(2s)  // She has just pressed this very spot.
    ann.click("Tick Refit guard")
    ann.click("Didn't work")
    expect ann.has_text(css(".tried .record"), "Worked 0 of 1 time")
  })
}

test "the offer ends for good once the step is owed again, and a step's own undo has none" {
  play(() => {
    packer = after_the_repair()
    put_both_back(packer, packer.jam)
    power_tick = tick_id(packer, packer.jam, packer.power)
    leak = packer.start_leak()
    packer.tick(packer.bo, leak, packer.power)
    expect packer.done(packer.jam) == ["Refit guard"]
    expect refusal(packer, packer.power, power_tick).contains("is owed again already")
    packer.bo.send(Server.ticks.untick(leak, packer.power))
    expect packer.done(packer.jam) == ["Refit guard"] and packer.done(leak) == []
    expect refusal(packer, packer.power, power_tick).contains("has been owed again since")
  })
}

test "the offer ends when a result makes the step owed again, without anyone's tick" {
  play(() => {
    packer = set_up_packer()
    packer.tick(packer.ann, packer.jam, packer.ladder)
    packer.ann.send(Server.put_backs.tick(packer.jam, packer.ladder))
    ladder_tick = tick_id(packer, packer.jam, packer.ladder)
    climb = post(packer.bo, packer.leak_fault, "Climb up", 5, [packer.ladder])
    leak = packer.start_leak()
    _ = packer.bo.send(Server.attempts.record(leak, climb, each(false, true)))
    expect packer.done(packer.jam) == []
    packer.bo.send(Server.put_backs.tick(leak, packer.ladder))
    expect packer.done(packer.jam) == [] and packer.done(leak) == ["Undo Ladder"]
    expect refusal(packer, packer.ladder, ladder_tick).contains("has been owed again since")
  })
}

test "taking back a late put-back makes its step owed by the crew that had it, but not in place" {
  play(() => {
    packer = set_up_packer()
    packer.close(packer.ann, packer.jam)
    leak = packer.start_leak()
    packer.tick(packer.bo, leak, packer.power)
    packer.ann.send(Server.put_backs.tick(packer.jam, packer.power))
    take_back(packer, packer.bo, packer.jam, packer.power)
    expect packer.in_place(leak) == [] and packer.warnings(leak).size == 1

    packer.close(packer.bo, leak)
    for id in [copy packer.leak_fault, copy packer.jam_fault] {
      expect move_fault(packer.lee, id, "Filler") fails e and e.message.contains("owes a step")
    }

    expect on_the_board(packer) == ["Packer, Leak, 1 in 3 min"]
  })
}

test "a put-back that's taken back names the colleague that it did before" {
  play(() => {
    packer = set_up_packer()
    leak = packer.start_leak()
    packer.tick_both(packer.bo, leak)
    packer.bo.send(Server.hands.pick_up(leak, packer.hose))
    for id in [copy leak, copy packer.jam] { packer.close(packer.ann, id) }
    before = packer.look(packer.jam).put_back_list
    put_both_back(packer, packer.jam)
    for step in [copy packer.guard, copy packer.power] {
      take_back(packer, packer.ann, packer.jam, step)
    }

    expect packer.look(packer.jam).put_back_list == before and before[0].needed_by == ["bo"]
  })
}

test "a fault that moves after a put-back never makes its new machine owe the step" {
  play(() => {
    packer = set_up_packer()
    leak = packer.start_leak()
    packer.tick_both(packer.bo, leak)
    for id in [copy leak, copy packer.jam] { packer.close(packer.bo, id) }
    put_both_back(packer, packer.jam)
    guard_tick = tick_id(packer, packer.jam, packer.guard)

    move_fault(packer.lee, packer.jam_fault, "Filler")
    expect packer.done(packer.jam) == []
    expect refusal(packer, packer.guard, guard_tick).starts_with("This fault has moved")

    move_fault(packer.lee, packer.jam_fault, "PACKER")
    move_fault(packer.lee, packer.leak_fault, "Filler")
    take_back(packer, packer.ann, packer.jam, packer.guard)
    expect on_the_board(packer) == ["PACKER, Jam, 1 in 7 min"]
  })
}

test "an open breakdown names what's owed from earlier, until each step is in place again" {
  play(() => {
    packer = after_the_repair()
    leak = packer.start_leak()
    bo = packer.bo.open_tab("/breakdowns/{leak}")
    expect left_over(bo) == "Not yet put back from earlier: “Refit guard” and “Restore power”."
    expect alerts(bo) == [] and bo.count(css(".left-over button")) == 0
    expect packer.order(leak) == ["Change hose 18"] and packer.look(packer.jam).left_over == []
    bo.click("Tick Cut power")
    expect left_over(bo) == "Not yet put back from earlier: “Refit guard”."
    bo.click("Tick Remove guard")
    expect left_over(bo) == ""
  })
}

test "that line leaves out a step that another crew has in place, but not another machine's" {
  play(() => {
    packer = after_the_repair()
    (leak, (_, drip)) = (packer.start_leak(), break_down(packer.lee, "Filler", "Drip"))
    packer.tick_both(packer.lee, drip)
    packer.tick(
      packer.ann,
      packer.ann.send(Server.breakdowns.start(packer.jam_fault)),
      packer.power,
    )
    expect packer.look(leak).left_over.map(it => it.words) == ["Refit guard"]
    expect packer.look(drip).left_over == []
  })
}

test "a put-back that's taken back on an earlier breakdown reaches the one that's going on" {
  play(() => {
    packer = after_the_repair()
    put_both_back(packer, packer.jam)
    leak = packer.start_leak()
    bo = packer.bo.open_tab("/breakdowns/{leak}")
    expect left_over(bo) == "" and card(bo) == ""
    ann = packer.ann.open_tab("/breakdowns/{packer.jam}")
    ann.click("Take back Refit guard")
    expect becomes_true(5s, () => left_over(bo) == "Not yet put back from earlier: “Refit guard”.")
    expect card(ann) == "Just put back, Restore power, Done by bo" and on_the_board(packer) == []

    packer.close(packer.bo, leak)
    expect becomes_true(5s, () => card(bo) == "Still to put back, 7 min in all, Refit guard, 7 min")
    ann.click("Board")
    ann.click(css(".unfinished a"))
    expect ann.address().ends_with(leak) and left_over(bo) == ""
  })
}
