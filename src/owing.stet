// What a machine owes: each step that's in place on one of its open breakdowns, and each that a
// breakdown has left. So whatever takes a tick away, other than a person's undo, has to `leave` it.
import ./checklist { Preparation }
import ./machines
import ./promises
import ./state { State }

// The steps that this breakdown's machine owes. What was done last is put back first.
pub fn steps(db: State, breakdown_id: Text) -> List<Preparation> {
  ids = step_ids(db, breakdown_id)
  db.preparations.filter(step => ids.has(step.id)).reversed()
}

pub fn step_ids(db: State, breakdown_id: Text) -> Set<Text> {
  claim every step_id: Text {
    result.has(step_id) == promises.owes(db, promises.machine_of(db, breakdown_id), step_id)
  }

  machine = machines.machine_of(db, breakdown_id)
  placed = machines.open_on(db, machine).flat_map(id => in_place(db, id))
  Set.of(placed + left_on(db, machine).map(key => key.1))
}

// Each fault of the machine, with each step that its breakdowns have left.
pub fn left_on(db: State, machine: Text) -> List<(Text, Text)> {
  claim every key: (Text, Text) {
    result.has(key)
      == (db.left.row(key) is not none and promises.machine_of_fault(db, key.0) == machine)
  }

  machines.faults_on(db, machine).flat_map(fault_id => db.left.keys_in(:under(fault_id)))
}

fn in_place(db: State, breakdown_id: Text) -> List<Text> {
  claim every step_id: Text {
    result.has(step_id) == (db.ticks.row((breakdown_id, step_id))?.is_in_place == true)
  }

  db.ticks.keys_in(:under(breakdown_id))
    .filter(key => db.ticks.get(key)?.is_in_place == true)
    .map(key => key.1)
}

pub fn leave(edit db: State, breakdown_id: Text, ids: [Text]) {
  breakdown = db.breakdowns.get(breakdown_id) else panic("a breakdown is never deleted")
  for step_id in ids { db.left.put((breakdown.fault_id, step_id), breakdown_id) }
}

// An ending takes ticks away from every open breakdown of its machine.
pub fn leave_all_in_place(edit db: State, breakdown_id: Text) {
  for id in machines.open_on(db, machines.machine_of(db, breakdown_id)) {
    leave(edit db, id, in_place(db, id))
  }
}

// A person has said that the step is back.
pub fn settle(edit db: State, breakdown_id: Text, step_id: Text) {
  for fault_id in machines.faults_on(db, machines.machine_of(db, breakdown_id)) {
    db.left.remove((fault_id, step_id))
  }
}
