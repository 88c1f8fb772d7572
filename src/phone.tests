import calls { Edit }
import test_tabs { css }
import server/scenarios
import ./attempts
import ./breakdowns
import ./endings
import ./faults { FaultDetails }
import ./fixes { FixDetails }
import ./hands
import ./helpers/any_plant { AnyPlant }
import ./helpers/lists { break_down }
import ./helpers/packer { set_up_packer }
import ./helpers/plant { set_up }
import ./helpers/users { invited }
import ./log
import ./main { play }
import ./preparations { PreparationDetails }
import ./ticks

// The longest that a name can be, with nowhere to break it.
fn word(letter: Str) -> Text { letter.repeat(100) }

test "every screen fits a phone, whatever people have typed" with scenarios, test_tabs {
  set_time_limit(2m)
  play(() => {
    ((lee, _), text) = (invited("l".repeat(60), :lead), "w".repeat(1_000))
    step = PreparationDetails {
      name: word("a"),
      minutes: 9,
      is_safety_step: true,
      instructions: text,
      put_back: word("z"),
    }

    first = lee.send(Server.preparations.add(step))
    second = lee.send(Server.preparations.add(PreparationDetails {
      ..step,
      name: word("b"),
      needs: [first],
    }))

    details = FaultDetails {
      machine: word("c"),
      title: word("d"),
      symptoms: text,
      safety_steps: [second],
    }

    fault = lee.send(Server.faults.add(details))
    fixes = ["e", "f", "g"].map(letter => {
      lee.send(Server.fixes.post(fault, FixDetails {
        title: word(letter),
        minutes: 9,
        instructions: text,
      }))
    })

    lee.send(Server.breakdowns.close(lee.send(Server.breakdowns.start(fault)), false))
    id = lee.send(Server.breakdowns.start(fault))
    for step_id in [copy first, copy second] { lee.send(Server.ticks.tick(id, step_id, 0)) }
    _ = lee.send(Server.attempts.record(id, fixes[0], false))
    lee.send(Server.hands.pick_up(id, fixes[1]))
    (mo, _) = invited("m".repeat(60))
    mo.send(Server.hands.pick_up(id, fixes[2]))
    (other_fault, beside) = break_down(lee, word("c"), word("h"))
    live_fixes = ["i", "j"].map(letter => {
      live_fix = FixDetails { title: word(letter), minutes: 9, needs_put_back: [first] }
      lee.send(Server.fixes.post(other_fault, live_fix))
    })

    lee.send(Server.hands.pick_up(beside, live_fixes[0]))
    lee.send(Server.ticks.tick(beside, first, 0))
    lee.send(Server.ticks.untick(beside, first))
    lee.send(Server.log.add_note(id, text))

    tab = lee.open_tab("/")
    tab.resize(390, 800)
    screens: List<Text> = [
      "/",
      "/faults/{fault}",
      "/breakdowns/{id}",
      "/breakdowns/{beside}",
      "/faults/{other_fault}",
      "/preparations",
      "/history",
      "/people",
    ]
    too_wide = screens.filter(address => {
      tab.visit(address)
      tab.overflows_horizontally(css("main"))
    })

    expect too_wide == []

    tab.visit("/breakdowns/{id}")
    tab.click("It worked")
    expect not tab.overflows_horizontally(css("dialog"))
    shown = mo.send(Server.endings.colleagues(id, none)).map(it => it.hand)
    mo.send(Server.breakdowns.close(id, true, 0, shown))
    expect scenarios.becomes_true(5s, () => tab.count(css(".interrupted")) == 1)
    expect not tab.overflows_horizontally(css("main"))
    tab.visit("/breakdowns/{beside}")
    expect tab.count(css(".interrupted")) == 1 and not tab.overflows_horizontally(css("main"))
    expect tab.count(css(".left-over")) == 1

    lee.send(Server.breakdowns.close(beside, true))
    for address in ["/breakdowns/{beside}", "/"] {
      tab.visit(address)
      expect tab.is_visible("Still to put back") and not tab.overflows_horizontally(css("main"))
    }
  })
}

test "a notice leaves the bottom bar clear" with scenarios, test_tabs {
  set_time_limit(2m)
  play(() => {
    plant = set_up()
    tab = plant.ann.open_tab("/breakdowns/{plant.start()}")
    tab.resize(each(390, 768), 800)
    tab.click("Try Reset drive")
    tab.click("Didn't work")
    bar = tab.bounding_box(css(".shell nav:not(main *)"))
    expect bar.y > 700.0 and not tab.bounding_box(css(".toast")).overlaps(bar)

    tab.click("Tick Remove guard")
    expect tab.has_text(css("#notices"), "has to be in place first")
    expect not tab.bounding_box(css("#notices")).overlaps(bar)
  })
}

test "ticking a put-back moves no row, on the fix in hand or after a repair"
    with scenarios, test_tabs {
  set_time_limit(2m)
  play(() => {
    packer = set_up_packer()
    guard = packer.lee.send(Server.preparations.list())[2].details
    wordy = PreparationDetails { ..guard, put_back: "Refit the guard and its two bolts" }
    _ = packer.lee.send(Server.preparations.update(packer.guard, Edit.of(guard, wordy)))
    packer.tick_both(packer.ann, packer.jam)
    packer.bo.send(Server.hands.pick_up(packer.jam, packer.clear))
    (mo, _) = invited("m".repeat(60))
    mo.send(Server.hands.pick_up(packer.jam, packer.servo))
    if each(false, true) { packer.close(mo, packer.jam) }

    tab = mo.open_tab("/breakdowns/{packer.jam}")
    tab.resize(390, 1_600)
    rows = tab.bounding_boxes(css(".put-backs > li"))
    for words in [wordy.put_back_words(), "Restore power"] {
      tab.click("Tick {words}")
      expect tab.is_visible("Take back {words}") and not tab.overflows_horizontally(css("main"))
      expect tab.bounding_boxes(css(".put-backs > li")) == rows and rows.size == 2
    }
  })
}
