// Put-backs to tick off.
import locale
import ../../src/put_backs { PutBack }
import ./parts { StepIcon }

pub view AfterTheRepair(breakdown_id: Text, owed: [PutBack]) {
  <section class="card stack after-repair">
    <header class="row">
      <h2>"Still to put back"</h2>
      <span class="badge">"{owed.sum(it => it.minutes)} min in all"</span>
    </header>
    <PutBackList breakdown_id={breakdown_id} owed={owed}/>
  </section>
}

// A row goes once its tick has been saved.
pub view PutBackList(breakdown_id: Text, owed: [PutBack]) {
  <ol class="step-list put-backs" aria-label="To put back">
    for put_back in owed {
      <li>
        <button
          class="plain tick"
          aria-label="Tick {put_back.words}"
          on.click={await Server.put_backs.tick(breakdown_id, put_back.id)}
        ></button>
        <div class="words">
          <span class="title">
            <StepIcon is_safety_step={put_back.is_safety_step} is_put_back/>
            <span class="step-name">{put_back.words}</span>
          </span>
          <small class="muted">"{put_back.minutes} min"</small>
          <NeededBy put_back={put_back}/>
        </div>
      </li>
    }
  </ol>
}

// This names the step, since "needs it" beside "Refit guard" would read as the opposite.
pub view NeededBy(put_back: PutBack) {
  names = put_back.needed_by

  if not names.is_empty() {
    <span class="badge danger needed-by">
      "{locale.list(names)} still {if names.size == 1 { "needs" } else { "need" }} “{put_back.step_name}”"
    </span>
  }
}
