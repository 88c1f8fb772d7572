// The plant's preparations, in the order in which they're done, and which of them a job takes.
import ./promises
import ./values { Description, Minutes, PutBackMinutes, Title }

pub data PreparationDetails {
  name: Title,
  minutes: Minutes,
  is_safety_step: Bool,
  instructions: Description = "",
  needs: List<Text> = [],  // The ids of the preparations that have to be in place first.
  put_back: Title? = none,
  put_back_minutes: PutBackMinutes = 0,
}

// The default isn't saved, so that it follows the step's name.
pub fn PreparationDetails.put_back_words(self) -> Text {
  if @put_back is some(words) { Text(words) } else { "Undo {@name}" }
}

// One that's retired is no longer offered, but stays on the fixes that have it.
pub data Preparation { key id: Text, details: PreparationDetails, is_retired: Bool = false }

// Since needs only point up the list, they can't form a circle.
pub type Checklist = List<Preparation> where is_in_order(it)

// Whether each preparation comes once, and after all that it needs.
pub fn is_in_order(steps: [Preparation]) -> Bool {
  claim result == (has_no_repeats(steps) and needs_come_first(steps))

  for i, step in steps {
    if has_id(steps[..i], step.id) { return false }
    if not step.details.needs.all(need => has_id(steps[..i], need)) { return false }
  }

  true
}

pub spec fn has_no_repeats(steps: [Preparation]) -> Bool {
  every i in 0..steps.size {
    every j in 0..i { steps[j].id != steps[i].id }
  }
}

pub spec fn needs_come_first(steps: [Preparation]) -> Bool {
  every i in 0..steps.size {
    every need in steps[i].details.needs {
      any j in 0..i { steps[j].id == need }
    }
  }
}

pub fn has_id(steps: [Preparation], id: Str) -> Bool { steps.any(step => step.id == id) }

pub fn has_all(steps: [Preparation], ids: [Text]) -> Bool { ids.all(id => has_id(steps, id)) }

pub fn is_once_each(ids: [Text]) -> Bool {
  claim result == ids.all_distinct(id => id)

  for i, id in ids {
    if ids[..i].has(id) { return false }
  }

  true
}

// Returns the wanted preparations, with whatever they need in turn, in the order to do them.
pub fn steps_for(checklist: Checklist, wanted: [Text]) -> List<Preparation> {
  // No step is left out, and nobody is sent to do one before what it needs, or twice.
  claim every listed in checklist {
    if wanted.has(listed.id) { result.has(listed) }
  }

  claim needs_come_first(result) and has_no_repeats(result)

  // Nobody is sent to do a step that the job doesn't call for.
  claim every step in result {
    checklist.has(step)
      and (wanted.has(step.id) or result.any(other => other.details.needs.has(step.id)))
  }

  // Going up the list reaches each preparation after all those that might need it.
  var steps = List<Preparation>()
  for at, listed in reverse checklist {
    invariant every step in steps {
      any k in at..checklist.size { checklist[k] == step }
    }

    invariant every i in 0..steps.size {
      every need in steps[i].details.needs {
        any j in 0..i { steps[j].id == need } or any k in 0..at { checklist[k].id == need }
      }
    }

    if wanted.has(listed.id) or steps.any(later => later.details.needs.has(listed.id)) {
      steps.insert(0, listed)
    }
  }

  steps
}

// Returns a safety step that a job would no longer take, even one that it only took indirectly.
pub fn lost_safety_step(checklist: Checklist, had: [Text], has: [Text]) -> Preparation? {
  claim (result is none) == (every step in steps_for(checklist, had) {
    if step.details.is_safety_step { has_id(steps_for(checklist, has), step.id) }
  })

  kept = steps_for(checklist, has)
  steps_for(checklist, had)
    .first_where(step => step.details.is_safety_step and not has_id(kept, step.id))
}

// Returns the ids of the named preparations and of all that need those, even indirectly.
pub fn to_be_back(checklist: Checklist, named: [Text]) -> List<Text> {
  claim result == promises.to_be_back(checklist, named)

  // Going down the list reaches each preparation after all that it needs.
  var ids = List<Text>()
  for done, listed in checklist {
    invariant ids == promises.to_be_back(checklist[..done], named)

    if named.has(listed.id) or listed.details.needs.any(need => ids.has(need)) {
      ids.push(listed.id)
    }
  }

  ids
}

// Returns a safety step that a job would no longer name, or no longer need put back at all.
pub fn lost_put_back(checklist: Checklist, had: [Text], has: [Text]) -> Preparation? {
  (before, after) = (to_be_back(checklist, had), to_be_back(checklist, has))
  checklist.first_where(step => {
    step.details.is_safety_step
      and ((had.has(step.id) and not has.has(step.id))
        or (before.has(step.id) and not after.has(step.id)))
  })
}
