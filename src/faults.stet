// The known faults, which leads list.
import calls
import calls { Edit }
import server/backend { Staff, Tx, User }
import ./access
import ./clashes
import ./machines
import ./names
import ./preparations
import ./promises
import ./rows { Fault }
import ./state { State }

pub type FaultDetails = rows.FaultDetails

pub data ListedFault { key id: Text, details: FaultDetails, is_retired: Bool }

// Gives each machine's faults together.
export query list(_: User, db: State) -> List<ListedFault> {
  faults = db.faults.all().map(row => listed(row.key(), row.value()))
  faults.sorted_by(fault => name_key(fault.details))
}

export query one(_: User, db: State, id: Text) -> ListedFault { listed(id, access.fault(db, id)) }

pub fn listed(id: Str, fault: Fault) -> ListedFault {
  ListedFault { id, details: fault.details, is_retired: fault.is_retired }
}

export mutation add(_: Staff, edit db: State, edit tx: Tx, details: FaultDetails) -> Text {
  id = tx.new_id()
  check_details(db, id, Fault { details })
  db.faults.insert(id, Fault { details })
  id
}

export mutation update(
  _: Staff,
  edit db: State,
  id: Text,
  change: Edit<FaultDetails>,
) -> FaultDetails {
  fault = access.fault(db, id)
  details = change.over(fault.details)
  check_details(db, id, Fault { ..fault, details })
  if machines.key(details) != machines.key(fault.details) { check_may_move(db, id) }
  db.faults.put(id, Fault { ..fault, details })
  details
}

// Its ticks and what it has left would move with it, to a machine that was never taken apart.
fn check_may_move(db: State, id: Text) {
  claim succeeds == promises.is_done_with(db, id)

  if db.breakdowns.count_by(it => it.open, id) > 0 {
    fail calls.invalid(
      "This fault has a breakdown going on. Move it to another machine when that has ended.",
      field: "machine",
    )
  }

  if db.left.keys_in(:under(id)).first() is some((_, step_id)) {
    words = access.preparation(db, step_id).details.put_back_words()
    fail calls.invalid(
      "A breakdown of this fault left a step to put back. Move it to another machine when “{words}” has been ticked.",
      field: "machine",
    )
  }
}

export mutation set_retired(_: Staff, edit db: State, id: Text, is_retired: Bool) {
  fault = access.fault(db, id)
  if is_retired and db.breakdowns.count_by(it => it.open, id) > 0 {
    fail calls.invalid("This fault has a breakdown going on. Retire it when that has ended.")
  }

  db.faults.put(id, Fault { ..fault, is_retired })
}

fn name_key(details: FaultDetails) -> (Text, Text) {
  (names.key(details.machine), names.key(details.title))
}

fn check_details(db: State, id: Str, fault: Fault) {
  details = fault.details
  preparations.check_steps(db, details.safety_steps)
  clashes.check_fault(db, id, fault)

  // A fault that was listed twice would split its fixes and their records.
  for row in db.faults.all() {
    if row.key() != id and name_key(row.value().details) == name_key(details) {
      fail calls.invalid("That fault is already listed for this machine.", field: "title")
    }
  }
}
