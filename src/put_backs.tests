// Putting a machine back after the repair, on the page.
import test_tabs { BrowserTab, css }
import server/scenarios { becomes_true, kill, start, wait }
import ./attempts
import ./corrections
import ./hands
import ./helpers/any_plant { AnyPlant }
import ./helpers/packer { set_up_packer }
import ./helpers/tabs { alerts }
import ./history
import ./main { play }

with scenarios, test_tabs

fn listed(tab: BrowserTab) -> List<Text> {
  tab.texts(css(".after-repair .badge, .after-repair .step-name"))
}

fn on_the_board(tab: BrowserTab) -> List<Text> { tab.texts(css(".unfinished .tile > *")) }

test "after a fix has worked, its breakdown and the Board say what's still to put back" {
  set_time_limit(2m)
  play(() => {
    packer = set_up_packer()
    packer.tick_both(packer.ann, packer.jam)
    wait(20m)
    _ = packer.ann.send(Server.attempts.record(packer.jam, packer.wipe, true))
    ann = packer.ann.open_tab("/breakdowns/{packer.jam}")
    expect listed(ann) == ["10 min in all", "Undo Ladder", "Refit guard", "Restore power"]
    expect ann.texts(css(".put-backs small")) == ["0 min", "7 min", "3 min"]
    expect ann.count(css(".in-place")) == 0 and ann.texts(css(".clock .minutes")) == ["20 min"]
    ann.click("Board")
    expect ann.is_visible("Still to put back")
    expect on_the_board(ann) == ["Packer", "Jam", "3 steps, 10 min in all"]
    ann.close()

    downtime = packer.lee.send(Server.history.last_30_days()).downtime
    wait(48h)
    kill()
    start([])
    (lee, bo) = (packer.lee.open_tab("/"), packer.bo.open_tab("/"))
    expect on_the_board(lee) == ["Packer", "Jam", "3 steps, 10 min in all"]
    bo.click(css(".unfinished a"))
    bo.click("Tick Undo Ladder")
    bo.click("Tick Refit guard")
    expect listed(bo) == ["3 min in all", "Undo Ladder", "Refit guard", "Restore power"]
    expect bo.texts(css(".put-backs small")) == ["Done by bo", "Done by bo", "3 min"]
    bo.click("Tick Restore power")
    expect listed(bo) == [] and becomes_true(5s, () => not lee.is_visible("Still to put back"))
    expect packer.log(packer.jam)[4..]
      == ["bo: Put back: Undo Ladder", "bo: Put back: Refit guard", "bo: Put back: Restore power"]
    expect bo.texts(css(".clock .minutes")) == ["20 min"]
    expect packer.lee.send(Server.history.last_30_days()).downtime == downtime
  })
}

test "there's no list until the machine's last breakdown has ended, and then only on that" {
  play(() => {
    packer = set_up_packer()
    leak = packer.start_leak()
    packer.tick_both(packer.bo, leak)
    packer.close(packer.ann, packer.jam)
    (ann, bo) = (packer.ann.open_tab("/breakdowns/{packer.jam}"), packer.bo.open_tab("/"))
    expect packer.in_place(leak) == [] and listed(ann) == [] and on_the_board(bo) == []
    expect alerts(packer.bo.open_tab("/breakdowns/{leak}")) == [
      "ann has ended the breakdown “Jam”, so this machine may be started. “Cut power” and “Remove guard” are undone.",
    ]

    packer.close(packer.bo, leak)
    expect becomes_true(5s, () => on_the_board(bo) == ["Packer", "Leak", "2 steps, 10 min in all"])
    bo.click(css(".unfinished a"))
    expect bo.address().ends_with(leak)
    expect listed(bo) == ["10 min in all", "Refit guard", "Restore power"] and listed(ann) == []
  })
}

test "a reopening takes the machine off the Board's list, and what wasn't put back stays owed" {
  play(() => {
    packer = set_up_packer()
    packer.tick_both(packer.ann, packer.jam)
    _ = packer.ann.send(Server.attempts.record(packer.jam, packer.clear, true))
    ann = packer.ann.open_tab("/breakdowns/{packer.jam}")
    ann.click("Tick Refit guard")
    packer.ann.send(Server.corrections.reopen(packer.jam, 0))
    expect packer.in_place(packer.jam) == [] and becomes_true(5s, () => listed(ann) == [])
    expect on_the_board(packer.bo.open_tab("/")) == []
    expect packer.order(packer.jam) == ["Re-home servo 8", "Clear chute 12", "Wipe sensor 13"]

    packer.close(packer.ann, packer.jam)
    expect becomes_true(5s, () => listed(ann) == ["3 min in all", "Refit guard", "Restore power"])
    expect ann.texts(css(".put-backs small")) == ["Done by ann", "3 min"]
  })
}

test "the list names a colleague who was at work when it ended, until they put their fix down" {
  play(() => {
    packer = set_up_packer()
    leak = packer.start_leak()
    packer.tick_both(packer.bo, leak)
    packer.bo.send(Server.hands.pick_up(leak, packer.hose))
    packer.ann.send(Server.hands.pick_up(leak, packer.hose))
    endings = each([copy leak, copy packer.jam], [copy packer.jam, copy leak])
    for id in endings { packer.close(packer.ann, id) }
    lee = packer.lee.open_tab("/breakdowns/{endings[1]}")
    expect lee.texts(css(".needed-by"))
      == ["bo still needs “Remove guard”", "bo still needs “Cut power”"]
    packer.bo.send(Server.hands.put_down(leak))
    expect becomes_true(5s, () => lee.count(css(".needed-by")) == 0) and listed(lee).size == 3
  })
}
