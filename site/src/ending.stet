// Ending a breakdown while colleagues are at work on its machine: the question, and their warning.
import icons { Icon }
import widgets/dialog
import widgets/toasts
import ../../share/refusals
import ../../src/alarms { Interruption }
import ../../src/attempts { Recorded }
import ../../src/breakdowns
import ../../src/endings { Colleague, Hand }
import ../../src/hands
import ./fix_card { FixCard }
import ./parts { Warning }

pub type Reason = worked(fix_id: Text) | closed(is_false_alarm: Bool)
pub data Ending { breakdown_id: Text, corrections_seen: Int, reason: Reason }

// This doesn't follow the server, so a confirmation only ever covers what the person has read.
pub data Question { ending: Ending, colleagues: List<Colleague>, is_repeat: Bool }

// Returns none once the breakdown has ended, and otherwise what has to be asked first.
pub fn try_to_end(ending: Ending, shown: [Hand] = []) -> Question? {
  loop {
    if await has_ended(ending, shown) { return none }
    fix_id: Text? = if ending.reason is :worked(id) { copy id } else { none }
    colleagues = await Server.endings.colleagues(ending.breakdown_id, fix_id)

    // It's only empty if they've put their fixes down since the refusal.
    if not colleagues.is_empty() {
      return Question { ending, colleagues, is_repeat: not shown.is_empty() }
    }
  }
}

fn has_ended(ending: Ending, shown: [Hand]) -> Bool {
  (id, seen) = (copy ending.breakdown_id, ending.corrections_seen)
  {
    match ending.reason {
      :worked(fix_id) => tell_if_second(await Server.attempts.record(id, fix_id, true, seen, shown))
      :closed(is_false_alarm) => await Server.breakdowns.close(id, is_false_alarm, seen, shown)
    }
  } catch refusal {
    if refusal.code == refusals.ask_first { return false }
    fail refusal
  }

  true
}

pub fn tell_if_second(recorded: Recorded) {
  if recorded is :already_counted(name) {
    toasts.show("{name} had already recorded that, so it counts once.")
  }
}

pub view EndAnyway(edit question: Question?) {
  asked = @question else return

  <dialog.AlertDialog
    class="form-dialog stack"
    aria-label="Someone is still at work on this machine"
    on.close={@question = none}
  >
    <h2>"Someone is still at work on this machine"</h2>
    if asked.is_repeat {
      <p class="alert danger" role="alert">
        "Nothing was saved, since a fix has been picked up meanwhile. Read the list again."
      </p>
    }
    <p>"They may be inside it. Make sure that they're clear before anyone starts it."</p>
    <ul class="fixes">
      for colleague in asked.colleagues {
        <FixCard fix={colleague.fix}>
          view remark() {
            <span class="badge danger trying">
              "{colleague.name} is on it, for “{colleague.fault}”"
            </span>
          }
        </FixCard>
      }
    </ul>
    <footer>
      <button on.click={@question = none}>"Cancel"</button>
      <button
        class="danger"
        on.click={@question = await try_to_end(asked.ending, asked.colleagues.map(it => it.hand))}
      >
        "End it anyway"
      </button>
    </footer>
  </dialog.AlertDialog>
}

pub view Interrupted(interruption: Interruption, id: HtmlName? = none) {
  <Warning id={id} class="interrupted">
    <Icon name={icons.triangle_alert}/>
    <div class="words">
      if interruption.other_fault is some(fault) {
        <strong>
          "{interruption.by} has ended the breakdown “{fault}”, so this machine may be started."
        </strong>
      } else {
        <strong>
          "{interruption.by} has ended this breakdown, and the machine may be started."
        </strong>
      }
      if interruption.undone is some(steps) { <p>{steps}</p> }
      <p>"Get clear of it now. You still have a fix in hand."</p>
    </div>

    // On a breakdown that's going on, the fix in hand has this button.
    if not interruption.to_put_down.is_empty() {
      <button
        class="big"
        on.click={for it in copy interruption.to_put_down { await Server.hands.put_down(it) }}
      >
        "Put it down"
      </button>
    }
  </Warning>
}
