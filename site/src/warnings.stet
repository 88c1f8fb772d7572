// Draws a breakdown's warnings, and brings an alarm's into view. src/warnings.stet decides them,
// and says what those words mean.
import icons { Icon }
import locale
import ../../src/hands
import ../../src/situation { Situation }
import ../../src/warnings { Interruption, Place }

// This takes the focus as it's brought into view. Someone who was typing may go on for a moment,
// and a space would scroll it away.
view Warning(children: view(), ...div) {
  <div
    class="alert danger warns"
    role="alert"
    tabindex="-1"
    on.keydown={if event.key == " " and event.target_is_self { event.prevent_default() }}
    ...
  >
    children()
  </div>
}

pub view Interrupted(interruption: Interruption, id: HtmlName? = none) {
  <Warning id={id} class="interrupted">
    <Icon name={icons.triangle_alert}/>
    <div class="words">
      if interruption.other_fault is some(fault) {
        <strong>
          "{interruption.by} has ended the breakdown “{fault}”, so this machine may be started."
        </strong>
      } else {
        <strong>
          "{interruption.by} has ended this breakdown, and the machine may be started."
        </strong>
      }
      if interruption.undone is some(steps) { <p>{steps}</p> }
      <p>"Get clear of it now. You still have a fix in hand."</p>
    </div>

    // On a breakdown that's going on, the fix in hand has this button.
    if not interruption.to_put_down.is_empty() {
      <button
        class="big"
        on.click={for it in copy interruption.to_put_down { await Server.hands.put_down(it) }}
      >
        "Put it down"
      </button>
    }
  </Warning>
}

pub view TopWarning(text: Str, id: HtmlName? = none) {
  <Warning id={id}><Icon name={icons.triangle_alert}/>{text}</Warning>
}

pub fn top_warning_id(position: Int) -> HtmlName { "warning-{position}" }

pub view UndoneSteps(names: [Text], id: HtmlName? = none) {
  undone = names.map(name => "“{name}”")

  if not undone.is_empty() {
    (has, it_is) = if undone.size == 1 { ("has", "it's") } else { ("have", "they're") }
    <Warning id={id}>
      "{locale.list(undone)} {has} been undone. Keep clear until {it_is} back in place."
    </Warning>
  }
}

// Each alarm's warning is scrolled to once. While a dialog or a menu may hide it, it's drawn above
// that.
pub view Alarms(now: Situation) {
  var seen: List<Text> = []
  var unread: List<Text> = []  // those that have come since that opened
  live places =
    Set.of(now.alarms.filter(it => @unread.has(it.id)).filter_map(it => it.place)).keys()

  task watch {
    restart on now.alarms

    fresh = now.alarms.filter(it => it.place is not none and not @seen.has(it.id))
    @seen = now.alarms.map(it => it.id)
    if fresh.first()?.place is some(place) { raise(fresh.map(it => it.id), place) }
  }

  action raise(ids: List<Text>, place: Place) {
    restart if running

    await next_draw()
    show(place)
    if not is_covered() { return }
    @unread += ids
    await next_draw()

    // A phone's keyboard would hide it, so this puts that away.
    if Window.matches_media("(pointer: coarse)") { Window.focus("above-dialog") }
    while is_covered() { await Window.wait_for_match(covers) }

    // Closing a dialog scrolls back to the button that opened it.
    show(@places.first() else place)
    @unread = []
  }

  if not @places.is_empty() {
    <AboveDialog now={now} places={@places} on.close={@unread = []}/>
  }
}

const covers = "dialog[open], [role=menu]"

fn is_covered() -> Bool { not Window.find(covers, "").is_empty() }

// This starts from the top, so that as many of the other warnings show as will fit.
fn show(place: Place) {
  id: HtmlName = match place {
    :interruption => "interrupted"
    :on_the_fix => "undone"
    :at_the_top(position) => top_warning_id(position)
  }

  Window.scroll("html", 0, 0)
  Window.scroll_into_view(id)
  Window.focus(id)
}

view AboveDialog(now: Situation, places: [Place], on.close) {
  <div>
    <div
      id="above-dialog"
      class="above-dialog"
      popover="manual"
      tabindex="-1"
      on.mount={Window.show_above_modals(element)}
    >
      for i, place in places key i {
        match place {
          :interruption => if now.interruption is some(it) { <Interrupted interruption={it}/> }
          :on_the_fix => <UndoneSteps names={now.undone_in_hand}/>
          :at_the_top(at) => if now.warnings.get(at) is some(text) { <TopWarning text={text}/> }
        }
      }
      <button type="button" on.click={on.close()}>"I've read it"</button>
    </div>
  </div>
}
