// A breakdown's warnings, and how a colleague's ending or undo is brought into view.
import icons { Icon }
import locale
import ../../src/alarms { Place }
import ../../src/offers { ShownFix }
import ../../src/situation { Situation }
import ./ending { Interrupted }
import ./parts { Warning }

pub view TopWarning(text: Str, id: HtmlName? = none) {
  <Warning id={id}><Icon name={icons.triangle_alert}/>{text}</Warning>
}

pub fn top_warning_id(index: Int) -> HtmlName { "warning-{index}" }

pub view UndoneSteps(fix: ShownFix, id: HtmlName? = none) {
  undone = fix.steps
    .filter(step => step.is_safety_step and step.was_ticked and step.in_place is none)
    .map(step => "“{step.name}”")

  if not undone.is_empty() {
    (has, it_is) = if undone.size == 1 { ("has", "it's") } else { ("have", "they're") }
    <Warning id={id}>
      "{locale.list(undone)} {has} been undone. Keep clear until {it_is} back in place."
    </Warning>
  }
}

// Each alarm's warning is scrolled to once. While a dialog or a menu may hide it, it's drawn above
// that.
pub view Alarms(now: Situation) {
  var seen: List<Text> = []
  var unread: List<Text> = []  // those that have come since that opened
  live places =
    Set.of(now.alarms.filter(it => @unread.has(it.id)).filter_map(it => it.place)).keys()

  task watch {
    restart on now.alarms

    fresh = now.alarms.filter(it => it.place is not none and not @seen.has(it.id))
    @seen = now.alarms.map(it => it.id)
    if fresh.first()?.place is some(place) { raise(fresh.map(it => it.id), place) }
  }

  action raise(ids: List<Text>, place: Place) {
    restart if running

    await next_draw()
    show(now, place)
    if not is_covered() { return }
    @unread += ids
    await next_draw()

    // A phone's keyboard would hide it, so this puts that away.
    if Window.matches_media("(pointer: coarse)") { Window.focus("above-dialog") }
    while is_covered() { await Window.wait_for_match(covers) }

    // Closing a dialog scrolls back to the button that opened it.
    show(now, @places.first() else place)
    @unread = []
  }

  if not @places.is_empty() {
    <AboveDialog now={now} places={@places} on.close={@unread = []}/>
  }
}

const covers = "dialog[open], [role=menu]"

fn is_covered() -> Bool { not Window.find(covers, "").is_empty() }

// This starts from the top, so that as many of the other warnings show as will fit.
fn show(now: Situation, place: Place) {
  id: HtmlName = match place {
    :interruption => "interrupted"
    :on_the_fix => "undone"
    :at_the_top(text) => top_warning_id(now.warnings.find(text) else return)
  }

  Window.scroll("html", 0, 0)
  Window.scroll_into_view(id)
  Window.focus(id)
}

view AboveDialog(now: Situation, places: [Place], on.close) {
  <div>
    <div
      id="above-dialog"
      class="above-dialog"
      popover="manual"
      tabindex="-1"
      on.mount={Window.show_above_modals(element)}
    >
      for i, place in places key i {
        match place {
          :interruption => if now.interruption is some(it) { <Interrupted interruption={it}/> }
          :on_the_fix => if now.in_hand is some(it) { <UndoneSteps fix={it.fix}/> }
          :at_the_top(text) => <TopWarning text={text}/>
        }
      }
      <button type="button" on.click={on.close()}>"I've read it"</button>
    </div>
  </div>
}
