// What a machine owes: each step that's in place on one of its open breakdowns, and each that a
// breakdown has left. So whatever takes a tick away, other than a person's undo, has to `leave` it.
import ./checklist { Preparation }
import ./machines
import ./promises
import ./rows { Left }
import ./state { State }
import ./ticks

// These steps, in the order of their put-backs. What was done last is put back first.
pub fn in_put_back_order(db: State, ids: Set<Text>) -> List<Preparation> {
  claim every step in result { db.preparations.has(step) and ids.has(step.id) }
  claim every step in db.preparations { checklist.has_id(result, step.id) == ids.has(step.id) }
  claim every later in 0..result.size {
    every earlier in 0..later {
      promises.is_listed_above(db, result[later].id, result[earlier].id)
    }
  }

  if ids.is_empty() { return [] }  // as for most fixes
  db.preparations.filter(step => ids.has(step.id)).reversed()
}

// The steps that this breakdown's machine owes.
pub fn steps(db: State, breakdown_id: Text) -> List<Preparation> {
  claim every step in result { db.preparations.has(step) }
  claim every step in db.preparations {
    checklist.has_id(result, step.id)
      == promises.owes(db, promises.machine_of(db, breakdown_id), step.id)
  }

  claim every later in 0..result.size {
    every earlier in 0..later {
      promises.is_listed_above(db, result[later].id, result[earlier].id)
    }
  }

  in_put_back_order(db, step_ids(db, breakdown_id))
}

pub fn step_ids(db: State, breakdown_id: Text) -> Set<Text> {
  claim every step_id: Text {
    result.has(step_id) == promises.owes(db, promises.machine_of(db, breakdown_id), step_id)
  }

  machine = machines.machine_of(db, breakdown_id)
  placed = machines.open_on(db, machine).flat_map(id => ticks.maybe_in_place_on(db, id))
  prove every step_id: Text {
    placed.has(step_id) == any id: Text {
      promises.machine_of(db, id) == machine
        and promises.tick_on(db, id, step_id)?.is_in_place == true
    }
  }

  left = left_on(db, machine).map(key => key.1)
  prove every step_id: Text {
    left.has(step_id) == any fault_id: Text {
      promises.machine_of_fault(db, fault_id) == machine
        and db.left.row((fault_id, step_id)) is not none
    }
  }

  Set.of(placed + left)
}

// Each fault of the machine, with each step that its breakdowns have left.
pub fn left_on(db: State, machine: Text) -> List<(Text, Text)> {
  claim every key: (Text, Text) {
    result.has(key)
      == (db.left.row(key) is not none and promises.machine_of_fault(db, key.0) == machine)
  }

  fault_ids = machines.faults_on(db, machine)
  keys = fault_ids.flat_map(fault_id => left_by(db, fault_id))
  prove every key: (Text, Text) {
    keys.has(key) == (fault_ids.has(key.0) and db.left.row(key) is not none)
  }

  keys
}

// The endings that have left a step which the machine still owes.
pub fn endings_on(db: State, machine: Text) -> List<Text> {
  claim every id: Text { result.has(id) == promises.has_left_a_step(db, machine, id) }

  Set.of(left_on(db, machine).flat_map(key => db.left.get(key)?.endings.keys() else [])).keys()
}

fn left_by(db: State, fault_id: Text) -> List<(Text, Text)> {
  claim every key: (Text, Text) {
    result.has(key) == (key.0 == fault_id and db.left.row(key) is not none)
  }

  db.left.keys_in(:under(fault_id))
}

// The breakdowns that have left the step on this machine, and then those that have it in place.
pub fn sources(db: State, machine: Text, step_id: Text) -> List<Text> {
  left = machines.faults_on(db, machine).filter_map(fault_id => db.left.get((fault_id, step_id)))
  left.flat_map(it => it.endings.keys() + [it.latest])
    + machines.open_on(db, machine).filter(id => db.ticks.get((id, step_id))?.is_in_place == true)
}

pub fn leave(edit db: State, breakdown_id: Text, ids: [Text]) {
  claim identical(db, State { ..old db, left: db.left })
  claim every key: (Text, Text) {
    (db.left.row(key) is not none)
      == ((old db).left.row(key) is not none
        or (db.breakdowns.row(breakdown_id)?.fault_id == key.0 and ids.has(key.1)))
  }

  claim every key: (Text, Text) {
    identical(db.left.row(key), (old db).left.row(key))
      or (db.breakdowns.row(breakdown_id)?.fault_id == key.0 and ids.has(key.1))
  }

  claim keeps_all(old db, db)
  claim every step_id in ids { remembers(db, breakdown_id, step_id) }

  breakdown = db.breakdowns.get(breakdown_id) else panic("a breakdown is never deleted")
  has_warned = breakdown.end?.interrupted.is_empty() == false
  for step_id in ids {
    key = (copy breakdown.fault_id, copy step_id)
    var endings = db.left.get(key)?.endings else Set()
    if has_warned { endings.add(breakdown_id) }
    db.left.put(key, Left { latest: breakdown_id, endings })
  }
}

// If the breakdown's ending warned anyone, it's among those that have left the step.
pub spec fn remembers(db: State, breakdown_id: Text, step_id: Text) -> Bool {
  if db.breakdowns.row(breakdown_id) is some(it) and it.end?.interrupted.is_empty() == false {
    db.left.row((it.fault_id, step_id))?.endings.has(breakdown_id) == true
  }
}

// A put-back has been taken back on this breakdown, and `sources` are those that owed the step.
pub fn leave_again(edit db: State, breakdown_id: Text, step_id: Text, sources: [Text]) {
  spec own_machine = promises.machine_of(old db, breakdown_id)
  claim identical(db, State { ..old db, left: db.left })
  claim promises.owes(db, own_machine, step_id)
  claim keeps_all(old db, db) and changes_only(old db, db, own_machine, step_id)

  // A fault that has moved since would carry the step to another machine.
  machine = machines.machine_of(db, breakdown_id)
  var ids = sources.filter(id => machines.machine_of(db, id) == machine)
  if ids.is_empty() { ids.push(breakdown_id) }
  prove every id in ids { promises.machine_of(old db, id) == own_machine }
  for done, id in ids {
    invariant identical(db, State { ..old db, left: db.left })
    invariant keeps_all(old db, db) and changes_only(old db, db, own_machine, step_id)
    invariant every earlier in ids[..done] {
      db.breakdowns.row(earlier) is some(it) and db.left.row((it.fault_id, step_id)) is not none
    }

    leave(edit db, id, [step_id])
  }

  prove db.breakdowns.row(ids[0]) is some(it) and db.left.row((it.fault_id, step_id)) is not none
}

pub spec fn changes_only(before: State, after: State, machine: Text?, step_id: Text) -> Bool {
  every key: (Text, Text) {
    identical(after.left.row(key), before.left.row(key))
      or (key.1 == step_id and promises.machine_of_fault(before, key.0) == machine)
  }
}

// An ending takes ticks away from every open breakdown of its machine.
pub fn leave_all_in_place(edit db: State, breakdown_id: Text) {
  claim identical(db, State { ..old db, left: db.left })
  claim has_left_all(old db, db, breakdown_id)

  for id in machines.open_on(db, machines.machine_of(db, breakdown_id)) {
    leave(edit db, id, ticks.maybe_in_place_on(db, id))
  }
}

pub spec fn has_left_all(before: State, after: State, breakdown_id: Text) -> Bool {
  keeps_all(before, after) and every key: (Text, Text) {
    if promises.tick_on(before, key.0, key.1)?.is_in_place == true
        and promises.machine_of(before, key.0) == promises.machine_of(before, breakdown_id) {
      before.breakdowns.row(key.0) is some(it) and after.left.row((it.fault_id, key.1)) is not none
    }
  }
}

pub spec fn keeps_all(before: State, after: State) -> Bool {
  every key: (Text, Text) {
    if before.left.row(key) is some(was) {
      after.left.row(key) is some(it) and was.endings.all(id => it.endings.has(id))
    }
  }
}

// A person has said that the step is back. It has been owed since any earlier put-back, so that
// mustn't be offered for taking back again.
pub fn settle(edit db: State, breakdown_id: Text, step_id: Text) {
  claim identical(db, State { ..old db, left: db.left, put_back_ticks: db.put_back_ticks })
  claim is_settled(old db, db, breakdown_id, step_id)
  claim every key: (Text, Text) {
    if key.1 == step_id and promises.machine_of(old db, breakdown_id) == key.0 {
      db.put_back_ticks.row(key) is none
    } else {
      identical(db.put_back_ticks.row(key), (old db).put_back_ticks.row(key))
    }
  }

  machine = machines.machine_of(db, breakdown_id)
  for fault_id in machines.faults_on(db, machine) { db.left.remove((fault_id, step_id)) }
  db.put_back_ticks.remove((machine, step_id))
}

// None of the machine's faults has left the step any longer, and no other row has changed.
pub spec fn is_settled(before: State, after: State, breakdown_id: Text, step_id: Text) -> Bool {
  every key: (Text, Text) {
    if key.1 == step_id
        and promises.machine_of_fault(before, key.0) == promises.machine_of(before, breakdown_id) {
      after.left.row(key) is none
    } else {
      identical(after.left.row(key), before.left.row(key))
    }
  }
}

// The step is settled, and the log says so.
pub spec fn is_put_back(before: State, after: State, breakdown_id: Text, step_id: Text) -> Bool {
  identical(after, State {
    ..before,
    ticks: after.ticks,
    log: after.log,
    left: after.left,
    put_back_ticks: after.put_back_ticks,
  })
    and is_settled(before, after, breakdown_id, step_id)
    and promises.says_it_is_back(before, after, promises.machine_of(before, breakdown_id), step_id)
}
