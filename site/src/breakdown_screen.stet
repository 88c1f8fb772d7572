// One breakdown, which everyone who is working on it sees at once.
import icons { Icon }
import locale
import notices
import widgets/dialog
import widgets/menus
import ../../src/breakdowns
import ../../src/corrections
import ../../src/preparations
import ../../src/situation { Situation }
import ./breakdown_fixes { AlreadyTried, InHand, Remaining, ShareWhatWorked }
import ./breakdown_log { BreakdownLog }
import ./downtime { RunningTime, length_text }
import ./ending { EndAnyway, EndRequest, Question, try_to_end }
import ./fix_forms { NewFix }
import ./layout { Shell }
import ./put_back_list { LeftOver, PutBackCard }
import ./step_button { CoveredSpots }
import ./step_list { StepList }
import ./warnings { Alarms, Interrupted, TopWarning, top_warning_id }

view BreakdownScreen(id: Text) at "/breakdowns/{id}" in Shell {
  live now = await Server.situation.of(id)
  live listed = await Server.preparations.list()
  var is_posting = false

  <title>{@now.fault.details.title}</title>
  if @now.interruption is some(interruption) {
    <Interrupted interruption={interruption} id="interrupted"/>
  }
  <Banner now={@now}/>
  if @now.end is none and notices.all.any(notice => notice.kind is :out_of_date) {
    <p class="alert danger" role="alert">
      <Icon name={icons.wifi_off}/>
      "This screen is out of date. A step that it shows as in place may have been undone."
    </p>
  }
  for i, warning in @now.warnings key i { <TopWarning text={warning} id={top_warning_id(i)}/> }
  if not @now.beside.is_empty() {
    <nav class="row beside" aria-label="Other breakdowns of this machine">
      <strong>"Other open breakdowns of this machine:"</strong>
      for other in @now.beside { <a href="/breakdowns/{other.id}">{other.title}</a> }
    </nav>
  }
  if @now.end is none {
    <nav class="row jumps" aria-label="On this screen">
      if not @now.steps.is_empty() {
        <a class="button" href="#in-place">
          "What's in place ({@now.steps.count(it => it.in_place is not none)})"
        </a>
      }
      <a class="button" href="#log">"Log"</a>
    </nav>
  }
  <div class="workspace">
    <div class="stack">
      if @now.in_hand is some(held) { <InHand now={@now} held={held} key={held.fix.id}/> }
      if not @now.put_back_list.is_empty() {
        <PutBackCard breakdown_id={id} listed={@now.put_back_list}/>
      }
      // This is below the put-backs, so that it doesn't move them as it changes.
      if not @now.left_over.is_empty() { <LeftOver owed={@now.left_over}/> }
      if @now.end is none { <Remaining now={@now} on.post={@is_posting = true}/> }
      if @now.end?.outcome == :fixed_another_way and not @now.fault.is_retired {
        <ShareWhatWorked on.post={@is_posting = true}/>
      }
      if @now.end is not none or not @now.tried.is_empty() { <AlreadyTried now={@now}/> }
    </div>
    <aside class="stack">
      if not @now.steps.is_empty() {
        <section id="in-place" class="card stack">
          <h2>"What's in place"</h2>
          <StepList breakdown_id={id} steps={@now.steps}/>
          <small class="muted">
            "A tick is a colleague's word. Check for yourself before you reach in."
          </small>
        </section>
      }
      <BreakdownLog id={id} lines={@now.log}/>
    </aside>
  </div>
  <Alarms now={@now}/>
  <CoveredSpots/>

  // This is outside the parts that come and go, so that it stays when the breakdown ends.
  if @is_posting {
    <NewFix fault={@now.fault} listed={@listed} on.close={@is_posting = false}/>
  }
}

view Banner(now: Situation) {
  <header class="banner" class.down={now.end is none or now.interruption is not none}>
    <hgroup>
      <p class="machine">{now.fault.details.machine}</p>
      <h1><a href="/faults/{now.fault.id}">{now.fault.details.title}</a></h1>
      <p>"Stopped {locale.date_time(now.started_at)}"</p>
    </hgroup>
    <p class="clock">
      if now.end is some(end) {
        <span>
          match end.outcome {
            :fixed => "Fixed after"
            :fixed_another_way => "Fixed another way after"
            :false_alarm => "False alarm, closed after"
          }
        </span>
        <span class="minutes">{length_text(end.at - now.started_at)}</span>
      } else {
        <span>"Down for"</span>
        <RunningTime since={now.started_at}/>
      }
    </p>
    if now.end is none { <CloseMenu now={now}/> }
    if now.may_reopen { <ReopenButton now={now}/> }
  </header>
}

view CloseMenu(now: Situation) {
  var question: Question? = none

  action close(is_false_alarm: Bool) {
    skip if running

    closing = EndRequest {
      breakdown_id: now.id,
      corrections_seen: now.corrections,
      reason: :closed(is_false_alarm),
    }

    detail = "It ends for everyone, and none of the listed fixes gets the credit."
    if await dialog.confirm("Close this breakdown?", detail, accept: "Close it") {
      @question = await try_to_end(closing)
    }
  }

  <menus.Menu aria-label="Close as">
    view label() { "Close as" <Icon name={icons.chevron_down}/> }
    <menus.MenuItem on.click={close(false)}>"Fixed another way"</menus.MenuItem>
    <menus.MenuItem on.click={close(true)}>"False alarm"</menus.MenuItem>
  </menus.Menu>
  <EndAnyway question={edit @question}/>
}

view ReopenButton(now: Situation) {
  fn reopen() {
    corrections_seen = now.corrections
    detail = "If a fix seemed to work, it loses that success. Every preparation is unticked."
    if await dialog.confirm("Is the line still down?", detail, accept: "Reopen it") {
      await Server.corrections.reopen(now.id, corrections_seen)
    }
  }

  <button on.click={await reopen()}><Icon name={icons.undo_2}/>"It didn't hold"</button>
}
