// A colleague's ending or undo has to be seen at once by whoever has a fix in hand.
import test_tabs { BrowserTab, css }
import server/scenarios { becomes_true, wait }
import ./breakdowns
import ./corrections
import ./hands
import ./helpers/any_plant { AnyPlant }
import ./helpers/lists { post }
import ./helpers/packer { Packer, set_up_packer }
import ./helpers/tabs { alerts, open_breakdown }
import ./log
import ./main { play }
import ./put_backs
import ./ticks

with scenarios, test_tabs

const get_clear = "Get clear of it now"

// The log is long enough that nothing above it shows from its foot.
fn open_with_long_log(packer: Packer, breakdown: Str, width: Int) -> BrowserTab {
  packer.lee.send(Server.log.add_note(breakdown, "It rattles.\n".repeat(60)))
  open_breakdown(packer.bo, breakdown, width)
}

// Whether a whole warning with these words is in the window, clear of the bar that a phone has
// along the bottom. While a dialog or a menu is open, only one that's above it counts.
fn can_read(tab: BrowserTab, words: Str) -> Bool {
  is_covered = tab.count(css("dialog, [role=menu]")) > 0
  selector = if is_covered { ":popover-open .alert" } else { ".alert" }
  warning = css(selector, showing: words)
  tab.count(warning) > 0
    and tab.bounding_boxes(warning).any(box => box.y >= 0.0 and box.y + box.height <= 730.0)
}

fn scrolled(tab: BrowserTab) -> F64 { -tab.bounding_box(css("html")).y }

test "an ending shows over an open form, which keeps its typing, and stays when that closes" {
  set_time_limit(2m)
  play(() => {
    packer = set_up_packer()
    packer.tick_both(packer.bo, packer.jam)
    packer.bo.send(Server.hands.pick_up(packer.jam, packer.clear))
    bo = open_with_long_log(packer, packer.jam, each(390, 768))
    bo.click("Log")
    bo.click("Post a fix")
    bo.type("The fix", "Half a thought")
    packer.close(packer.ann, packer.jam)
    expect becomes_true(5s, () => can_read(bo, get_clear))
    expect bo.value("The fix") == "Half a thought"
    bo.click("Cancel")
    expect bo.count(css("dialog, :popover-open .alert")) == 0 and can_read(bo, get_clear)
  })
}

test "each of another crew's undos and endings comes into view, and nothing else moves the screen" {
  set_time_limit(2m)
  play(() => {
    packer = set_up_packer()
    leak = packer.start_leak()
    packer.tick_both(packer.ann, packer.jam)
    packer.tick_both(packer.bo, leak)
    packer.bo.send(Server.hands.pick_up(leak, packer.hose))
    bo = open_with_long_log(packer, leak, 390)
    for event in ["undo", "ending", "second ending"] {
      packer.tick_both(packer.bo, leak)
      wait(5s)
      bo.click("Log")
      match event {
        "undo" => packer.ann.send(Server.ticks.untick(packer.jam, packer.power))
        else => packer.close(packer.ann, packer.ann.send(Server.breakdowns.start(packer.jam_fault)))
      }

      words = if event == "undo" { "ann has undone “Cut power”" } else { get_clear }
      expect (event, becomes_true(5s, () => can_read(bo, words))) == (event, true)
      bo.click("Log")
      at = scrolled(bo)
      packer.lee.send(Server.log.add_note(leak, "On my way."))
      wait(5s)
      expect scrolled(bo) == at and not can_read(bo, words)
    }
  })
}

test "a warning above a form can be put away, and the next one comes back, while he types on" {
  set_time_limit(2m)
  play(() => {
    packer = set_up_packer()
    packer.tick_both(packer.bo, packer.jam)
    packer.bo.send(Server.hands.pick_up(packer.jam, packer.clear))
    bo = open_with_long_log(packer, packer.jam, 390)
    bo.click("Post a fix")
    bo.type("The fix", "Ha")
    packer.ann.send(Server.ticks.untick(packer.jam, packer.power))
    expect becomes_true(5s, () => can_read(bo, "“Cut power” has been undone."))
    bo.press("m")
    bo.click("I've read it")
    expect bo.value("The fix") == "Ham" and not can_read(bo, "“Cut power”")
    packer.close(packer.ann, packer.jam)
    expect becomes_true(5s, () => can_read(bo, get_clear))
    bo.type("Minutes of work", "3")
    bo.click("Post")
    expect bo.count(css("dialog")) == 0 and can_read(bo, get_clear)
  })
}

test "on a touch screen, a warning above a form takes the focus, which puts the keyboard away" {
  set_time_limit(2m)
  play(() => {
    packer = set_up_packer()
    packer.bo.send(Server.hands.pick_up(packer.jam, packer.clear))
    test_tabs.open_blank_tab(browser: "phone").add_touch_screen()
    bo = packer.bo.open_tab("/breakdowns/{packer.jam}", browser: "phone")
    bo.click("Post a fix")
    bo.type("The fix", "Half a thought")
    packer.close(packer.ann, packer.jam)
    expect becomes_true(5s, () => bo.is_focused(css(".above-dialog")))
    expect can_read(bo, get_clear) and bo.value("The fix") == "Half a thought"
  })
}

test "an undo comes into view after a reload, or if his screen missed the tick before it" {
  set_time_limit(2m)
  play(() => {
    packer = set_up_packer()
    packer.tick_both(packer.bo, packer.jam)
    packer.bo.send(Server.hands.pick_up(packer.jam, packer.clear))
    packer.ann.send(Server.ticks.untick(packer.jam, packer.power))
    (bo, words) = (open_with_long_log(packer, packer.jam, 390), "“Cut power” has been undone.")
    expect can_read(bo, words)
    bo.click("Log")
    bo.set_network(:offline)
    packer.tick(packer.ann, packer.jam, packer.power)
    packer.ann.send(Server.ticks.untick(packer.jam, packer.power))
    bo.set_network(:ok)
    expect becomes_true(30s, () => can_read(bo, words))

    // Someone who is typing a note may not have looked up yet.
    packer.tick(packer.ann, packer.jam, packer.power)
    bo.type("Note", "It")
    packer.ann.send(Server.ticks.untick(packer.jam, packer.power))
    wait(1s)
    for key in ["space", "a"] { bo.press(key) }
    wait(1s)
    expect can_read(bo, words) and bo.value("Note") == "It"
  })
}

test "his own undo doesn't move his screen, and nor does a colleague's if he has no fix in hand" {
  set_time_limit(2m)
  play(() => {
    packer = set_up_packer()
    packer.tick_both(packer.bo, packer.jam)
    is_his_own = each(true, false)
    if is_his_own {
      packer.bo.send(Server.hands.pick_up(packer.jam, packer.clear))
    }

    bo = open_with_long_log(packer, packer.jam, 390)
    bo.click("Log")
    who = if is_his_own { copy packer.bo } else { copy packer.ann }
    who.send(Server.ticks.untick(packer.jam, packer.power))
    wait(5s)
    expect bo.has_text(css(".alert"), "“Cut power” isn't") and not can_read(bo, "“Cut power”")
  })
}

test "an undo on his own breakdown comes into view just if a step in place needs that one" {
  set_time_limit(2m)
  play(() => {
    packer = set_up_packer()
    leak = packer.start_leak()
    clamp = post(packer.ann, packer.leak_fault, "Tighten clamp", 3, [])
    packer.tick_both(packer.bo, leak)
    packer.bo.send(Server.hands.pick_up(leak, clamp))
    bo = open_with_long_log(packer, leak, 390)
    bo.click("Log")
    (at, step) = (scrolled(bo), each(copy packer.power, copy packer.guard))
    packer.ann.send(Server.ticks.untick(leak, step))
    wait(5s)
    if step == packer.power {
      warning = "“Remove guard” is in place, but “Cut power” isn't."
      expect alerts(bo) == [warning] and can_read(bo, warning)
    } else {
      expect alerts(bo) == [] and scrolled(bo) == at and at > 0.0
    }
  })
}

test "a form has just the new warning above it, even as an earlier one goes from the top" {
  set_time_limit(2m)
  play(() => {
    packer = set_up_packer()
    leak = packer.start_leak()
    clamp = post(packer.ann, packer.leak_fault, "Tighten clamp", 3, [])
    for id in [copy packer.jam, copy leak] { packer.tick(packer.ann, id, packer.barrier) }
    packer.ann.send(Server.ticks.untick(packer.jam, packer.barrier))
    packer.tick_both(packer.bo, leak)
    packer.bo.send(Server.hands.pick_up(leak, clamp))
    bo = open_with_long_log(packer, leak, 390)
    bo.click("Post a fix")
    packer.ann.send(Server.ticks.untick(leak, packer.power))
    warning = "“Remove guard” is in place, but “Cut power” isn't."
    expect becomes_true(5s, () => bo.texts(css(".above-dialog .alert")) == [warning])
    packer.tick(packer.ann, leak, packer.barrier)
    wait(5s)
    expect bo.texts(css(".above-dialog .alert")) == [warning]
    bo.click("Cancel")
    expect alerts(bo) == [warning] and can_read(bo, warning)
  })
}

type Deed = end | undo_guard | restore_power | undo_barrier

// `presses` are separated by commas.
table Doing | presses: Str                    | field: Str? {
  reading   | "Log"                           | none
  noting    | "Log"                           | "Note"
  posting   | "Log,Post a fix"                | "The fix"
  choosing  | "Close as"                      | none
  closing   | "Close as,False alarm"          | none
  ending    | "Close as,False alarm,Close it" | none
}

test "whatever a colleague does that warns him, and whatever he's doing, he can read it at once" {
  set_time_limit(5m)
  play(() => {
    packer = set_up_packer()
    leak = packer.start_leak()
    packer.bo.send(Server.hands.pick_up(leak, packer.hose))
    fence = post(packer.lee, packer.leak_fault, "Watch it run", 9, [packer.barrier])
    packer.lee.send(Server.hands.pick_up(leak, fence))
    (deed, from) = (each(Deed.all), each(copy packer.jam, copy leak))

    // His fix doesn't need the barrier, so only another crew's undoing of it is a warning.
    is_warned = not (deed is :undo_barrier and from == leak)
    bo = open_with_long_log(packer, leak, 390)
    for doing in Doing.all {
      for id in [copy packer.jam, copy leak] {
        packer.ann.send(Server.corrections.reopen(id, packer.look(id).corrections))
        packer.tick_both(packer.ann, id)
        packer.tick(packer.ann, id, packer.barrier)
      }

      wait(1s)
      for label in doing.presses.split(',') { bo.click(label) }
      if doing.field is some(field) { bo.type(field, "Half a thought") }
      words = deed.do(packer, from)
      wait(1s)
      expect (doing, can_read(bo, words)) == (doing, is_warned)
      if doing.field is some(field) { expect bo.value(field) == "Half a thought" }
      if bo.count(css("dialog")) > 0 { bo.click("Cancel") }
      if bo.count(css("[role=menu]")) > 0 { bo.click(css(".floating-backdrop")) }
      expect bo.count(css("dialog, [role=menu], .above-dialog")) == 0
      expect (doing, can_read(bo, words)) == (doing, is_warned)
    }
  })
}

// Ann does it on that breakdown. This returns some words of the warning.
fn Deed.do(self, packer: Packer, breakdown: Str) -> Str {
  match self {
    :end => packer.close(packer.ann, breakdown)
    :undo_guard => packer.ann.send(Server.ticks.untick(breakdown, packer.guard))
    :restore_power => packer.ann.send(Server.put_backs.tick(breakdown, packer.power))
    :undo_barrier => packer.ann.send(Server.ticks.untick(breakdown, packer.barrier))
  }

  match self {
    :end => get_clear
    :undo_guard => "“Remove guard”"
    :restore_power => "“Cut power”"
    :undo_barrier => "“Barrier”"
  }
}
