// Preparations to tick off on a breakdown.
import icons { Icon }
import widgets/relative_time { RelativeTime }
import ../../src/shown_steps { Step }
import ../../src/ticks
import ./parts { StepIcon }
import ./step_button { StepButton }

pub view StepList(breakdown_id: Text, steps: [Step], with_instructions: Bool = false) {
  <ol class="step-list">
    for step in steps {
      <StepRow breakdown_id={breakdown_id} step={step} with_instructions={with_instructions}/>
    }
  </ol>
}

// Ticking and undoing are separate buttons in separate places. If they were one, a colleague's undo
// could turn it into a tick just as it was pressed. A tick only shows once it has been saved.
view StepRow(breakdown_id: Text, step: Step, with_instructions: Bool) {
  <li class.in-place={step.in_place is not none}>
    if step.in_place is none {
      <StepButton
        class="plain tick"
        aria-label="Tick {step.name}"
        on.press={await Server.ticks.tick(breakdown_id, step.id, step.revision)}
      />
    } else {
      <span class="tick" role="img" aria-label="In place"><Icon name={icons.check}/></span>
    }
    <div class="words">
      <span class="title">
        <StepIcon is_safety_step={step.is_safety_step}/><span class="step-name">{step.name}</span>
      </span>
      if with_instructions and not step.instructions.is_blank() {
        <p class="prose">{step.instructions}</p>
      }
      <small class="muted">
        if step.in_place is some(placed) {
          "{placed.by}, "
          <RelativeTime at={placed.at} is_past/>
        } else {
          "{step.minutes} min"
        }
      </small>
    </div>
    if step.in_place is not none {
      <StepButton
        class="ghost small"
        aria-label="Undo {step.name}"
        on.press={await Server.ticks.untick(breakdown_id, step.id)}
      >
        "Undo"
      </StepButton>
    }
  </li>
}
