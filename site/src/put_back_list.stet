// Put-backs to tick off, and those that have just been ticked.
import icons { Icon }
import locale
import ../../src/put_backs { PutBack }
import ./parts { StepIcon }
import ./step_button { StepButton }

// The list after a repair, or else just the put-backs that are done.
pub view PutBackCard(breakdown_id: Text, listed: [PutBack]) {
  live owed = listed.filter(it => it.done is none)

  <section class="card stack put-back-card" class.after-repair={not @owed.is_empty()}>
    <header class="row">
      if @owed.is_empty() {
        <h2>"Just put back"</h2>
      } else {
        <h2>"Still to put back"</h2>
        <span class="badge">"{@owed.sum(it => it.minutes)} min in all"</span>
      }
    </header>
    <PutBackList breakdown_id={breakdown_id} listed={listed}/>
  </section>
}

pub view LeftOver(owed: [PutBack]) {
  <p class="left-over">
    <Icon name={icons.rotate_ccw}/>
    <span>"Not yet put back from earlier: {locale.list(owed.map(it => "“{it.words}”"))}."</span>
  </p>
}

pub view PutBackList(breakdown_id: Text, listed: [PutBack]) {
  <ol class="step-list put-backs" aria-label="Put-backs">
    for put_back in listed {
      <PutBackRow breakdown_id={breakdown_id} put_back={put_back}/>
    }
  </ol>
}

// A row shows as done once its tick has been saved. Taking that back is a button in another place,
// so that a second tap can't do it.
view PutBackRow(breakdown_id: Text, put_back: PutBack) {
  live time_left = put_back.done?.time_left

  // Nothing is saved as the hour ends, so the screen has to ask.
  task expire {
    restart on @time_left

    if @time_left is some(time_left) {
      await sleep(time_left + 1s)
      Server.refresh()
    }
  }

  <li class.done={put_back.done is not none}>
    if put_back.done is none {
      <StepButton
        class="plain tick"
        aria-label="Tick {put_back.words}"
        on.press={await Server.put_backs.tick(breakdown_id, put_back.id)}
      />
    } else {
      <span class="tick" role="img" aria-label="Done"><Icon name={icons.check}/></span>
    }
    <div class="words">
      <span class="title">
        <StepIcon is_safety_step={put_back.is_safety_step} is_put_back/>
        <span class="step-name">{put_back.words}</span>
      </span>
      <small class="muted">
        if put_back.done is some(done) { "Done by {done.by}" } else { "{put_back.minutes} min" }
      </small>
      <NeededBy put_back={put_back}/>
    </div>
    if put_back.done is some(done) {
      <StepButton
        class="ghost small"
        aria-label="Take back {put_back.words}"
        on.press={await Server.put_backs.take_back(breakdown_id, put_back.id, done.tick_id)}
      >
        "Take back"
      </StepButton>
    }
  </li>
}

// This names the step, since "needs it" beside "Refit guard" would read as the opposite.
pub view NeededBy(put_back: PutBack) {
  names = put_back.needed_by

  if not names.is_empty() {
    <span class="badge danger needed-by">
      "{locale.list(names)} still {if names.size == 1 { "needs" } else { "need" }} “{put_back.step_name}”"
    </span>
  }
}
