// Putting back the steps that a machine owes.
import server/backend { Tx, User }
import ./access
import ./checklist { Preparation }
import ./log
import ./machines
import ./names
import ./owing
import ./state { State }
import ./ticks

// `id` is its step's.
pub data PutBack { key id: Text, words: Text, minutes: Int, is_safety_step: Bool }

// Like any undo, this always works, and changes nothing if the step is back already.
export mutation tick(edit db: State, edit tx: Tx, breakdown_id: Text, preparation_id: Text) {
  breakdown = access.breakdown(db, breakdown_id)
  preparation = access.preparation(db, preparation_id)
  if not owing.steps(db, breakdown_id).has(preparation_id) { return }

  log.add(edit db, edit tx, breakdown_id, :put_back(preparation.details.put_back_words()))
  if breakdown.end is none {
    ticks.undo_from(edit db, edit tx, breakdown_id, preparation, none)
  }

  ticks.undo_on_others(edit db, edit tx, breakdown_id, [preparation], is_ending: false)
  owing.settle(edit db, breakdown_id, preparation_id)
}

// The last breakdown of a machine that still owes some steps.
pub data Unfinished { key id: Text, machine: Text, title: Text, steps: Int, minutes: Int }

// The machines that owe a step and have no breakdown going on, by name.
export query unfinished(_: User, db: State) -> List<Unfinished> {
  fault_ids = Set.of(db.left.all().keys().map(key => key.0)).keys()
  owing_machines = Set.of(fault_ids.map(id => names.key(access.fault(db, id).details.machine)))
  owing_machines.keys().sorted().filter_map(machine => {
    id = try machines.last_to_end(db, machine)
    (fault, put_backs) = (machines.fault_of(db, id), owed(db, id))
    Unfinished {
      id,
      machine: fault.machine,
      title: fault.title,
      steps: put_backs.size,
      minutes: put_backs.sum(it => it.minutes),
    }
  })
}

// All that this breakdown's machine owes. What was done last is put back first.
pub fn owed(db: State, breakdown_id: Text) -> List<PutBack> {
  ids = owing.steps(db, breakdown_id)
  db.preparations.reversed().filter(step => ids.has(step.id)).map(step => put_back(step))
}

fn put_back(step: Preparation) -> PutBack {
  PutBack {
    id: step.id,
    words: step.details.put_back_words(),
    minutes: step.details.put_back_minutes,
    is_safety_step: step.details.is_safety_step,
  }
}
