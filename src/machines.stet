// A machine may have several faults, and so several breakdowns at once.
import ./names
import ./promises
import ./rows { FaultDetails }
import ./state { State }

// The other breakdowns of this one's machine that are going on.
pub fn others_open(db: State, breakdown_id: Text) -> List<Text> {
  claim every id: Text { result.has(id) == promises.is_beside(db, breakdown_id, id) }

  open_on(db, machine_of(db, breakdown_id)).filter(id => id != breakdown_id)
}

pub fn faults_on(db: State, machine: Text) -> List<Text> {
  claim every id: Text {
    result.has(id) == (promises.machine_of_fault(db, id) == machine)
  }

  db.faults.all_with_key(it => it.machine, machine).keys()
}

pub fn open_on(db: State, machine: Text) -> List<Text> {
  claim every id: Text {
    result.has(id) == (promises.is_going_on(db, id) and promises.machine_of(db, id) == machine)
  }

  // Few breakdowns are open at once, so this is quicker than a search for each fault.
  fault_ids = Set.of(faults_on(db, machine))
  open = db.breakdowns.all_by(it => it.open).keys()
  prove every id: Text { open.has(id) == promises.is_going_on(db, id) }
  open.filter(id => db.breakdowns.get(id) is some(it) and fault_ids.has(it.fault_id))
}

// The breakdown that ended last on this machine, once none is going on there.
pub fn last_to_end(db: State, machine: Text) -> Text? {
  if not open_on(db, machine).is_empty() { return none }

  // A fault's breakdowns end in the order that they start.
  latest = faults_on(db, machine)
    .flat_map(id => db.breakdowns.all_with_key(it => it.fault, id).reversed().limit(1).to_list())
  copy latest.max_by(((_, breakdown)) => breakdown.end?.at.ms() else 0)?.0
}

pub fn machine_of(db: State, breakdown_id: Text) -> Text {
  claim promises.machine_of(db, breakdown_id) == result

  key(fault_of(db, breakdown_id))
}

pub fn key(fault: FaultDetails) -> Text {
  claim result == promises.name_key(fault.machine)

  names.key(fault.machine)
}

pub fn fault_of(db: State, breakdown_id: Text) -> FaultDetails {
  breakdown = db.breakdowns.get(breakdown_id) else panic("a breakdown is never deleted")
  db.faults.get(breakdown.fault_id)?.details else panic("a fault is never deleted")
}
