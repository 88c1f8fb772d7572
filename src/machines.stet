// A machine may have several faults, and so several breakdowns at once.
import ./names
import ./promises
import ./rows { FaultDetails }
import ./state { State }

// The other breakdowns that are going on on this one's machine.
pub fn others_open(db: State, breakdown_id: Text) -> List<Text> {
  claim every id: Text { result.has(id) == promises.is_beside(db, breakdown_id, id) }

  machine = names.key(fault_of(db, breakdown_id).machine)
  db.breakdowns
    .all_by(it => it.open)
    .keys()
    .filter(id => id != breakdown_id and names.key(fault_of(db, id).machine) == machine)
}

pub fn fault_of(db: State, breakdown_id: Text) -> FaultDetails {
  breakdown = db.breakdowns.get(breakdown_id) else panic("a breakdown is never deleted")
  db.faults.get(breakdown.fault_id)?.details else panic("a fault is never deleted")
}
