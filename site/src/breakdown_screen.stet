// One breakdown, which everyone who is working on it sees at once.
import icons { Icon }
import locale
import widgets/dialog
import widgets/menus
import ../../src/breakdowns
import ../../src/preparations { ListedPreparation }
import ../../src/situation { Situation }
import ./breakdown_log { BreakdownLog }
import ./downtime { RunningTime, length_text }
import ./fix_card { FixCard, HowTheOrderWorks }
import ./fix_forms { NewFix }
import ./layout { Shell }
import ./step_list { StepList }

view BreakdownScreen(id: Text) at "/breakdowns/{id}" in Shell {
  live now = await Server.situation.of(id)
  live listed = await Server.preparations.list()

  <title>{@now.fault.details.title}</title>
  <Banner now={@now}/>
  for warning in @now.warnings {
    <p class="alert danger" role="alert"><Icon name={icons.triangle_alert}/>{warning}</p>
  }
  <div class="workspace">
    <div class="stack">
      if @now.end is none { <Remaining now={@now} listed={@listed}/> }
    </div>
    <aside class="stack">
      if not @now.steps.is_empty() {
        <section class="card stack">
          <h2>"What's in place"</h2>
          <StepList breakdown_id={id} steps={@now.steps}/>
          <small class="muted">
            "A tick is a colleague's word. Check for yourself before you reach in."
          </small>
        </section>
      }
      <BreakdownLog id={id} lines={@now.log}/>
    </aside>
  </div>
}

view Banner(now: Situation) {
  <header class="banner" class.down={now.end is none}>
    <hgroup>
      <p class="machine">{now.fault.details.machine}</p>
      <h1><a href="/faults/{now.fault.id}">{now.fault.details.title}</a></h1>
      <p>"Stopped {locale.date_time(now.started_at)}"</p>
    </hgroup>
    <p class="clock">
      if now.end is some(end) {
        <span>
          match end.outcome {
            :fixed => "Fixed after"
            :fixed_another_way => "Fixed another way after"
            :false_alarm => "False alarm, closed after"
          }
        </span>
        <span class="minutes">{length_text(end.at - now.started_at)}</span>
      } else {
        <span>"Down for"</span>
        <RunningTime since={now.started_at}/>
      }
    </p>
    if now.end is none { <CloseMenu now={now}/> }
  </header>
}

view CloseMenu(now: Situation) {
  action close(is_false_alarm: Bool) {
    skip if running

    detail = "It ends for everyone, and none of the listed fixes gets the credit."
    if await dialog.confirm("Close this breakdown?", detail, accept: "Close it") {
      await Server.breakdowns.close(now.id, is_false_alarm)
    }
  }

  <menus.Menu aria-label="Close as">
    view label() { "Close as" <Icon name={icons.chevron_down}/> }
    <menus.MenuItem on.click={close(false)}>"Fixed another way"</menus.MenuItem>
    <menus.MenuItem on.click={close(true)}>"False alarm"</menus.MenuItem>
  </menus.Menu>
}

view Remaining(now: Situation, listed: [ListedPreparation]) {
  var is_posting = false

  <section class="stack remaining">
    <header class="row">
      <h2>"Try first"</h2>
      <button class="ghost end" on.click={@is_posting = true}>
        <Icon name={icons.plus}/>"Post a fix"
      </button>
    </header>
    if now.remaining.is_empty() {
      <p class="empty">
        "There are no fixes left to try. If you have an idea, post it, and it joins this list."
      </p>
    } else {
      <ol class="fixes">
        for i, fix in now.remaining { <FixCard fix={fix} place={i + 1}/> }
      </ol>
      <HowTheOrderWorks/>
    }
  </section>
  if @is_posting {
    <NewFix fault={now.fault} listed={listed} on.close={@is_posting = false}/>
  }
}
