// A press can raise a warning or take one away, which slides another button under the finger.
import test_tabs { BoundingBox, BrowserTab, css }
import server/scenarios { wait }
import ./hands
import ./helpers/any_plant { AnyPlant }
import ./helpers/packer { Packer, set_up_packer }
import ./helpers/tabs { open_breakdown }
import ./main { play }
import ./put_backs

with scenarios, test_tabs

// Taps the middle of a place on the screen, whatever is there by now.
fn tap_at(tab: BrowserTab, spot: BoundingBox) {
  page = tab.bounding_box(css("html"))
  (x, y) = (spot.x + spot.width / 2.0, spot.y + spot.height / 2.0)
  tab.finger_down(css("html"), x - page.x, y - page.y)
  tab.finger_up()
}

// The page takes a quicker second tap for half of a double one, and drops it.
fn tap_twice(tab: BrowserTab, target: Str) {
  tab.hover(target)
  spot = tab.bounding_box(target)
  tap_at(tab, spot)
  wait(600ms)
  tap_at(tab, spot)
}

fn in_hand(label: Str) -> Text { css(".in-hand button[aria-label='{label}']") }

test "a second tap after undoing a step doesn't undo the next, or put the fix down" {
  set_time_limit(2m)
  play(() => {
    packer = set_up_packer()
    packer.tick_both(packer.ann, packer.jam)
    packer.ann.send(Server.hands.pick_up(packer.jam, packer.clear))
    tab = open_breakdown(packer.ann, packer.jam, each(390, 768, 1280))
    (undone, kept) = each(("Remove guard", "Cut power"), ("Cut power", "Remove guard"))
    tap_twice(tab, in_hand("Undo {undone}"))
    expect packer.in_place(packer.jam) == [kept]
    expect tab.texts(css(".in-hand .alert"))
      == ["“{undone}” has been undone. Keep clear until it's back in place."]
  })
}

test "a second tap after restoring the power doesn't tick the guard's put-back" {
  set_time_limit(2m)
  play(() => {
    packer = set_up_packer()
    packer.tick_both(packer.ann, packer.jam)
    packer.tick(packer.ann, packer.jam, packer.barrier)
    packer.ann.send(Server.hands.pick_up(packer.jam, packer.servo))
    tab = open_breakdown(packer.ann, packer.jam, each(390, 768, 1280))
    tap_twice(tab, in_hand("Tick Restore power"))
    expect packer.done(packer.jam) == ["Restore power"]
    expect packer.in_place(packer.jam) == ["Barrier", "Remove guard"]
  })
}

test "a tap on another spot works at once, and on the same spot after two seconds" {
  set_time_limit(2m)
  play(() => {
    packer = set_up_packer()
    packer.ann.send(Server.hands.pick_up(packer.jam, packer.clear))
    tab = open_breakdown(packer.ann, packer.jam, each(390, 768, 1280))
    for name in ["Cut power", "Remove guard"] {
      tap_at(tab, tab.bounding_box(in_hand("Tick {name}")))
      wait(600ms)
    }

    expect packer.in_place(packer.jam) == ["Cut power", "Remove guard"]
    spot = tab.bounding_box(in_hand("Undo Remove guard"))
    tap_at(tab, spot)
    wait(2_100ms)
    expect tab.bounding_box(in_hand("Undo Cut power")).overlaps(spot)
    tap_at(tab, spot)
    expect packer.in_place(packer.jam) == []
  })
}

test "the two seconds start again when a slow answer comes" {
  set_time_limit(2m)
  play(() => {
    packer = set_up_packer()
    packer.tick_both(packer.ann, packer.jam)
    packer.ann.send(Server.hands.pick_up(packer.jam, packer.clear))
    tab = open_breakdown(packer.ann, packer.jam, 390)
    spot = tab.bounding_box(in_hand("Undo Remove guard"))
    tab.set_network(:late_request(3s))
    tap_at(tab, spot)
    wait(4s)
    expect tab.bounding_box(in_hand("Undo Cut power")).overlaps(spot)
    tap_at(tab, spot)
    wait(5s)
    expect packer.in_place(packer.jam) == ["Cut power"]
  })
}

// Between them, these have every list of steps and of put-backs.
type Screen = fix_in_hand | live_fix_in_hand | no_fix | after_the_repair

test "whichever step or put-back is pressed, that spot does nothing for two seconds" {
  set_time_limit(5m)
  play(() => {
    packer = set_up_packer()
    packer.tick_both(packer.ann, packer.jam)
    match each(Screen.all) {
      :fix_in_hand => packer.ann.send(Server.hands.pick_up(packer.jam, packer.clear))
      :live_fix_in_hand => packer.ann.send(Server.hands.pick_up(packer.jam, packer.servo))
      :no_fix => packer.ann.send(Server.put_backs.tick(packer.jam, packer.guard))
      :after_the_repair => packer.close(packer.ann, packer.jam)
    }

    tab = open_breakdown(packer.ann, packer.jam, each(390, 768, 1280))

    // Each row is pressed there and back, unless the first press takes it away.
    for list in [
      ".in-hand .put-backs",
      ".in-hand > ol:first-of-type",
      ".put-back-card",
      "#in-place",
    ] {
      for row in reverse 1..=tab.count(css("{list} li")) {
        button = css("{list} li:nth-child({row}) button")
        for _ in 0..2 {
          if tab.count(button) == 1 { press_and_fumble(packer, tab, button) }
        }
      }
    }
  })
}

// The later taps are at two corners of the button, since a finger never lands just where it did.
fn press_and_fumble(packer: Packer, tab: BrowserTab, button: Str) {
  tab.hover(button)
  (label, spot) = (tab.name_of(button), tab.bounding_box(button))
  tap_at(tab, spot)
  before = what_ann_has(packer, tab)
  for (x, y) in [(spot.x, spot.y), (spot.x + spot.width, spot.y + spot.height)] {
    wait(900ms)
    tap_at(tab, BoundingBox { x: x - 1.0, y: y - 1.0, width: 2.0, height: 2.0 })
    expect (label, what_ann_has(packer, tab)) == (label, before)
  }

  wait(600ms)
}

fn what_ann_has(packer: Packer, tab: BrowserTab) -> List<Text> {
  packer.log(packer.jam) + tab.texts(css(".in-hand h3, dialog")) + [tab.address()]
}
