// The steps that a result implies. A failure ticks them, and a success leaves them owed.
import server/backend { Tx }
import ./checklist { Preparation }
import ./state { State }
import ./ticks

// A fix that has been tried shows that its preparations were done. But only a person's tick says
// that a safety step is in place, or overrules someone's undo.
pub fn taken_as_done(db: State, breakdown_id: Text, steps: [Preparation]) -> List<Preparation> {
  claim every step in result { steps.has(step) and not step.details.is_safety_step }

  ticked = ticks.on(db, breakdown_id)
  var done = List<Preparation>()
  for step in steps {
    if step.details.is_safety_step { continue }
    is_untouched = ticked.get(step.id)?.source is none | some(:reopening)
    has_its_needs = checklist.steps_for(db.preparations, step.details.needs)
      .all(needed => ticks.is_in_place(ticked, needed) or checklist.has_id(done, needed.id))
    if is_untouched and has_its_needs { done.push(step) }
  }

  done
}

pub fn tick_ordinary_steps(edit db: State, edit tx: Tx, breakdown_id: Text, steps: [Preparation]) {
  claim every key: (Text, Text) {
    identical(db.ticks.row(key), (old db).ticks.row(key))
      or steps.any(it => it.id == key.1 and not it.details.is_safety_step)
  }

  for step in taken_as_done(db, breakdown_id, steps) {
    invariant every key: (Text, Text) {
      identical(db.ticks.row(key), (old db).ticks.row(key))
        or (db.ticks.row(key)?.source == :attempt and db.ticks.row(key)?.is_in_place == true)
    }

    ticks.put_in_place(edit db, edit tx, breakdown_id, step, :attempt)
  }
}
