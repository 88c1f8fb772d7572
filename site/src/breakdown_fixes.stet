// A breakdown's fixes: the one in hand, those that remain, and those that have been tried.
import icons { Icon }
import locale
import widgets/toasts
import ../../src/attempts
import ../../src/corrections
import ../../src/hands
import ../../src/situation { Situation, Untried }
import ./ending { EndAnyway, EndRequest, Question, Reason, tell_if_second, try_to_end }
import ./fix_card { FixCard, FixSheet, HowTheOrderWorks }
import ./warnings { UndoneSteps }

// This stays where it is while ticks reorder the list, so a result can't land on the wrong fix.
pub view InHand(now: Situation, held: Untried) {
  live is_ready = now.to_tick.is_empty() and held.fix.put_backs.is_empty()
  live to_tick_again = held.fix.steps
    .filter(step => step.was_ticked and now.to_tick.has(step.id))
    .map(step => "“{step.name}”")

  var question: Question? = none

  task come_into_view {
    if now.interruption is none { Window.focus("in-hand") }
  }

  fn record_success() {
    reason = Reason.worked(held.fix.id)
    @question = await try_to_end(EndRequest {
      breakdown_id: now.id,
      corrections_seen: now.corrections,
      reason,
    })
  }

  <section
    id="in-hand"
    class="card stack in-hand"
    tabindex="-1"
    aria-label="The fix that you're trying"
  >
    <header class="row">
      <h2>"You're trying"</h2>
      <OthersTrying names={held.others_trying}/>
      <button class="ghost end" on.click={await Server.hands.put_down(now.id)}>
        "Put it down"
      </button>
    </header>
    if held.fix.is_retired {
      <p class="alert danger" role="alert">
        "This fix has been retired since you picked it up. Ask why before you go on."
      </p>
    }
    <UndoneSteps names={now.undone_in_hand} id="undone"/>
    <FixSheet breakdown_id={now.id} fix={held.fix} put_backs={now.put_backs_in_hand}/>
    <div class="results">
      <button
        class="big failed"
        disabled={not @is_ready}
        on.click={await record_failure(now, held.fix.id)}
      >
        <Icon name={icons.x}/>"Didn't work"
      </button>
      <button class="big worked" disabled={not @is_ready} on.click={await record_success()}>
        <Icon name={icons.check}/>"It worked"
      </button>
    </div>
    if not @to_tick_again.is_empty() {
      <p class="alert warning">
        "Tick {locale.list(@to_tick_again)} again before you record this fix."
      </p>
    } else if not now.to_tick.is_empty() {
      <small class="muted">"Tick the safety steps first."</small>
    } else if held.fix.put_backs.first() is some(put_back) {
      <p class="alert warning">"Tick “{put_back.words}” before you record this fix."</p>
    }
  </section>
  <EndAnyway question={edit @question}/>
}

fn record_failure(now: Situation, fix_id: Text) {
  (breakdown_id, corrections_seen) = (copy now.id, now.corrections)
  recorded = await Server.attempts.record(breakdown_id, fix_id, false, corrections_seen)
  tell_if_second(recorded)
  if recorded is :counted { offer_take_back(breakdown_id, fix_id, corrections_seen) }
}

// The fix has just moved to the foot of a long list, which is a long way to go after a slip.
action offer_take_back(breakdown_id: Text, fix_id: Text, corrections_seen: Int) {
  restart if running

  if await toasts.show_with_button("Recorded that it didn't work.", "Take back") {
    await Server.corrections.take_back(breakdown_id, fix_id, corrections_seen)
  }
}

view OthersTrying(names: [Text]) {
  if not names.is_empty() {
    <span class="badge primary trying">
      "{locale.list(names)} {if names.size == 1 { "is" } else { "are" }} on it"
    </span>
  }
}

pub view Remaining(now: Situation, on.post) {
  live waiting = now.remaining.filter(it => it.fix.id != now.in_hand?.fix.id)

  <section class="stack remaining">
    <header class="row">
      <h2>
        {if now.in_hand is none and now.tried.is_empty() { "Try first" } else { "Try next" }}
      </h2>
      <span class="badge">"{@waiting.size} left"</span>
      <button class="ghost end" on.click={on.post()}>
        <Icon name={icons.plus}/>"Post a fix"
      </button>
    </header>
    if @waiting.is_empty() {
      <p class="empty">
        "There are no more fixes to try. If you have an idea, post it, and it joins this list."
      </p>
    } else {
      <ol class="fixes">
        for i, it in @waiting key it.fix.id {
          <FixCard fix={it.fix} place={i + 1}>
            view remark() { <OthersTrying names={it.others_trying}/> }
            <button
              class="big"
              class.primary={i == 0 and now.in_hand is none}
              aria-label="Try {it.fix.details.title}"
              on.click={await Server.hands.pick_up(now.id, it.fix.id)}
            >
              "Try this"
            </button>
          </FixCard>
        }
      </ol>
      <HowTheOrderWorks/>
    }
  </section>
}

pub view AlreadyTried(now: Situation) {
  <section class="stack tried">
    <h2>"Tried"</h2>
    if now.tried.is_empty() { <p class="empty">"No attempt was recorded."</p> }
    <ol class="fixes">
      for it in now.tried key it.fix.id {
        <FixCard fix={it.fix}>
          view remark() {
            <span class="badge" class.success={it.worked} class.danger={not it.worked}>
              "{if it.worked { "Worked" } else { "Didn't work" }} for {it.by} on {locale.date_time(it.at)}"
            </span>
          }
          if now.end is none {
            <button
              class="ghost"
              aria-label="Take back {it.fix.details.title}"
              on.click={await Server.corrections.take_back(now.id, it.fix.id, now.corrections)}
            >
              <Icon name={icons.undo_2}/>
              "Take back"
            </button>
          }
        </FixCard>
      }
    </ol>
  </section>
}

// The best time to write a new fix down is just after it has worked.
pub view ShareWhatWorked(on.post) {
  <div class="card row">
    <p class="words">
      "None of the listed fixes did it. Post what did, so that it's on the list next time."
    </p>
    <button class="primary" on.click={on.post()}>"Post a fix"</button>
  </div>
}
