// Put-backs to tick off.
import locale
import ../../src/put_backs { PutBack }
import ./parts { StepIcon }

pub view AfterTheRepair(breakdown_id: Text, owed: [PutBack]) {
  <section class="card stack after-repair">
    <header class="row">
      <h2>"Still to put back"</h2>
      <span class="badge">"{owed.sum(it => it.minutes)} min in all"</span>
    </header>
    <PutBackList breakdown_id={breakdown_id} owed={owed}/>
  </section>
}

// A row goes once its tick has been saved.
pub view PutBackList(breakdown_id: Text, owed: [PutBack]) {
  <ol class="step-list put-backs" aria-label="To put back">
    for put_back in owed {
      <li>
        <button
          class="plain tick"
          aria-label="Tick {put_back.words}"
          on.click={await Server.put_backs.tick(breakdown_id, put_back.id)}
        ></button>
        <div class="words">
          <span class="title">
            <StepIcon is_safety_step={put_back.is_safety_step} is_put_back/>
            <span class="step-name">{put_back.words}</span>
          </span>
          <small class="muted">"{put_back.minutes} min"</small>
          <NeededBy names={put_back.needed_by}/>
        </div>
      </li>
    }
  </ol>
}

pub view NeededBy(names: [Text]) {
  if not names.is_empty() {
    <span class="badge danger needed-by">
      "{locale.list(names)} still {if names.size == 1 { "needs" } else { "need" }} it in place"
    </span>
  }
}
