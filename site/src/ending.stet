// Ending a breakdown, and the question that's asked first if colleagues are at work on its machine.
import widgets/dialog
import widgets/toasts
import ../../share/refusals
import ../../src/attempts { Recorded }
import ../../src/breakdowns
import ../../src/endings { Colleague, Hand }
import ./fix_card { FixCard }

pub type Reason = worked(fix_id: Text) | closed(is_false_alarm: Bool)
pub data EndRequest { breakdown_id: Text, corrections_seen: Int, reason: Reason }

// This doesn't follow the server, so a confirmation only ever covers what the person has read.
pub data Question { request: EndRequest, colleagues: List<Colleague>, is_repeat: Bool }

// Returns none once the breakdown has ended, and otherwise what has to be asked first.
pub fn try_to_end(request: EndRequest, shown: [Hand] = []) -> Question? {
  loop {
    if await has_ended(request, shown) { return none }
    fix_id: Text? = if request.reason is :worked(id) { copy id } else { none }
    colleagues = await Server.endings.colleagues(request.breakdown_id, fix_id)

    // It's only empty if they've put their fixes down since the refusal.
    if not colleagues.is_empty() {
      return Question { request, colleagues, is_repeat: not shown.is_empty() }
    }
  }
}

fn has_ended(request: EndRequest, shown: [Hand]) -> Bool {
  (id, seen) = (copy request.breakdown_id, request.corrections_seen)
  {
    match request.reason {
      :worked(fix_id) => tell_if_second(await Server.attempts.record(id, fix_id, true, seen, shown))
      :closed(is_false_alarm) => await Server.breakdowns.close(id, is_false_alarm, seen, shown)
    }
  } catch refusal {
    if refusal.code == refusals.ask_first { return false }
    fail refusal
  }

  true
}

pub fn tell_if_second(recorded: Recorded) {
  if recorded is :already_counted(name) {
    toasts.show("{name} had already recorded that, so it counts once.")
  }
}

pub view EndAnyway(edit question: Question?) {
  asked = @question else return

  <dialog.AlertDialog
    class="form-dialog stack"
    aria-label="Someone is still at work on this machine"
    on.close={@question = none}
  >
    <h2>"Someone is still at work on this machine"</h2>
    if asked.is_repeat {
      <p class="alert danger" role="alert">
        "Nothing was saved, since a fix has been picked up meanwhile. Read the list again."
      </p>
    }
    <p>"They may be inside it. Make sure that they're clear before anyone starts it."</p>
    <ul class="fixes">
      for colleague in asked.colleagues {
        <FixCard fix={colleague.fix}>
          view remark() {
            <span class="badge danger trying">
              "{colleague.name} is on it, for “{colleague.fault}”"
            </span>
          }
        </FixCard>
      }
    </ul>
    <footer>
      <button on.click={@question = none}>"Cancel"</button>
      <button
        class="danger"
        on.click={@question = await try_to_end(asked.request, asked.colleagues.map(it => it.hand))}
      >
        "End it anyway"
      </button>
    </footer>
  </dialog.AlertDialog>
}
