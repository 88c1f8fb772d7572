// Small pieces that several screens draw.
import editing { Draft }
import icons { Icon }
import widgets/dialog
import ../../src/preparations { ListedPreparation }

// A safety step is marked by a shape as well as a color.
pub view StepIcon(is_safety_step: Bool, is_put_back: Bool = false) {
  if is_put_back {
    <span
      class="step-icon"
      class.safety={is_safety_step}
      role="img"
      aria-label={if is_safety_step { "Puts back a safety step" } else { "Puts back a step" }}
    >
      <Icon name={icons.rotate_ccw}/>
    </span>
  } else if is_safety_step {
    <span class="step-icon safety" role="img" aria-label="Safety step">
      <Icon name={icons.triangle_alert}/>
    </span>
  } else {
    <span class="step-icon"><Icon name={icons.toolbox}/></span>
  }
}

// Every choice is on show, so that nobody has to think of a safety step in order to find it.
pub view PreparationPicker(
  legend: Str,
  hint: Str,
  choices: [ListedPreparation],
  edit chosen: Draft<List<Text>>,
  is_put_back: Bool = false,
) {
  live ticked = @chosen.value() else []
  live offered = choices.filter(choice => not choice.is_retired or @ticked.has(choice.id))

  if not @offered.is_empty() {
    <fieldset class="picker">
      <legend>{legend}</legend>
      <p class="muted">{hint}</p>
      for choice in @offered {
        (words, minutes) = if is_put_back {
          (copy choice.put_back_words, Int(choice.details.put_back_minutes))
        } else {
          (Text(choice.details.name), Int(choice.details.minutes))
        }

        <label>
          <input type="checkbox" aria-label={words} value={choice.id} checked={edit @chosen}/>
          <StepIcon is_safety_step={choice.details.is_safety_step} is_put_back={is_put_back}/>
          <span>{words}</span>
          <span class="muted end">"{minutes} min"</span>
        </label>
      }
    </fieldset>
  }
}

// A stray tap outside doesn't close this, since that would put away what has been typed.
pub view FormDialog(title: Str, on.close, children: view()) {
  <dialog.AlertDialog class="form-dialog" aria-label={title} on.close={on.close()}>
    <h2>{title}</h2>
    children()
  </dialog.AlertDialog>
}

pub view FormButtons(accept: Str, on.cancel) {
  <footer>
    <button type="button" on.click={on.cancel()}>"Cancel"</button>
    <button class="primary">{accept}</button>
  </footer>
}
