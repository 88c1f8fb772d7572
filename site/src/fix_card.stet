// How a fix is shown. Every screen draws one through `FixCard` or `FixSheet`, which both put its
// steps first, and then its put-backs.
import icons { Icon }
import locale
import ../../src/offers { ShownFix }
import ../../src/put_backs { PutBack }
import ../../src/shown_steps { Step }
import ./parts { StepIcon }
import ./put_back_list { NeededBy, PutBackList }
import ./step_list { StepList }

// `place` is its position in the order, if it's in the running. `children` are its buttons.
pub view FixCard(fix: ShownFix, place: Int? = none, remark: view(), children: view()) {
  <li class="fix" class.first={place == 1}>
    if not fix.steps.is_empty() or not fix.put_backs.is_empty() {
      <ol class="steps" aria-label="Before this fix">
        for step in fix.steps { <StepChip step={step}/> }
        for put_back in fix.put_backs { <PutBackChip put_back={put_back}/> }
      </ol>
    }
    if place is some(number) { <span class="place">"{number}"</span> }
    <div class="words">
      <FixWords fix={fix}/>
      remark()
    </div>
    if place is not none { <Odds fix={fix}/> }
    <div class="row actions">children()</div>
  </li>
}

// The fix that someone is working on, with its steps in full, ready to tick. `put_backs` are its
// own, and those that it had until they were ticked.
pub view FixSheet(breakdown_id: Text, fix: ShownFix, put_backs: [PutBack]) {
  if not fix.steps.is_empty() {
    <StepList breakdown_id={breakdown_id} steps={fix.steps} with_instructions/>
  }
  if not put_backs.is_empty() {
    <PutBackList breakdown_id={breakdown_id} listed={put_backs}/>
  }
  <div class="words"><FixWords fix={fix}/></div>
}

view StepChip(step: Step) {
  <li class="step" class.safety={step.is_safety_step} class.in-place={step.in_place is not none}>
    <StepIcon is_safety_step={step.is_safety_step}/>
    <span class="step-name">{step.name}</span>
    <span class="minutes">
      if step.in_place is not none {
        <Icon name={icons.check}/> "in place"
      } else {
        "{step.minutes} min"
      }
    </span>
  </li>
}

view PutBackChip(put_back: PutBack) {
  <li class="step put-back" class.safety={put_back.is_safety_step}>
    <StepIcon is_safety_step={put_back.is_safety_step} is_put_back/>
    <span class="step-name">{put_back.words}</span>
    <span class="minutes">"{put_back.minutes} min"</span>
    <NeededBy put_back={put_back}/>
  </li>
}

view FixWords(fix: ShownFix) {
  <h3>{fix.details.title}</h3>
  if not fix.needs_put_back.is_empty() {
    <p class="needs">
      "Live fix. Needs {locale.list(fix.needs_put_back.map(name => "“{name}”"))} put back."
    </p>
  }
  if not fix.details.instructions.is_blank() { <p class="prose">{fix.details.instructions}</p> }
  <p class="muted record">
    "{record_of(fix)} · {fix.details.minutes} min of work · from {fix.author}"
  </p>
}

fn record_of(fix: ShownFix) -> Text {
  tries = fix.worked + fix.failed
  if tries == 0 {
    "Not tried yet"
  } else {
    "Worked {fix.worked} of {tries.with_noun("time", "times")}"
  }
}

view Odds(fix: ShownFix) {
  live per_minute = fix.percent_per_minute

  <dl class="odds">
    <div><dt>"chance"</dt><dd>"{fix.percent}%"</dd></div>
    <div><dt>"minutes"</dt><dd>"{fix.minutes_from_here}"</dd></div>
    <div class="score">
      <dt>"per minute"</dt>
      <dd>"{@per_minute.to_fixed(if @per_minute < 1.0 { 2 } else { 1 })}%"</dd>
    </div>
  </dl>
}

pub view HowTheOrderWorks() {
  <details class="muted how">
    <summary>"How the order is worked out"</summary>
    <p>
      "The fix with the best chance for each minute goes first. Its minutes are its working time and any preparations that aren't in place yet. During a breakdown, a live fix also takes the time to put back what's in its way."
    </p>
    <p>
      "A fix that hasn't been tried has a 50% chance, and each attempt moves that. One success makes it 67%, one failure makes it 33%, and 8 successes in 10 make it 75%."
    </p>
  </details>
}
