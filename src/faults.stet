// The known faults, which leads list.
import calls
import calls { Edit }
import server/backend { Staff, Tx, User }
import ./access
import ./clashes
import ./machines
import ./names
import ./owing
import ./preparations
import ./promises
import ./rows { Fault }
import ./state { State }

pub type FaultDetails = rows.FaultDetails

pub data ListedFault { key id: Text, details: FaultDetails, is_retired: Bool }

// Gives each machine's faults together.
export query list(_: User, db: State) -> List<ListedFault> {
  faults = db.faults.all().map(row => listed(row.key(), row.value()))
  faults.sorted_by(fault => name_key(fault.details))
}

export query one(_: User, db: State, id: Text) -> ListedFault { listed(id, access.fault(db, id)) }

pub fn listed(id: Str, fault: Fault) -> ListedFault {
  ListedFault { id, details: fault.details, is_retired: fault.is_retired }
}

export mutation add(_: Staff, edit db: State, edit tx: Tx, details: FaultDetails) -> Text {
  id = tx.new_id()
  check_details(db, id, Fault { details })
  db.faults.insert(id, Fault { details })
  id
}

export mutation update(
  _: Staff,
  edit db: State,
  id: Text,
  change: Edit<FaultDetails>,
) -> FaultDetails {
  fault = access.fault(db, id)
  details = change.over(fault.details)
  check_details(db, id, Fault { ..fault, details })
  machine = machines.key(fault.details)
  if machines.key(details) != machine { check_at_rest(db, machine) }
  db.faults.put(id, Fault { ..fault, details })
  details
}

// A fault that left would count as on another machine, where nobody is at work and nothing is owed.
fn check_at_rest(db: State, machine: Text) {
  claim succeeds == promises.is_at_rest(db, machine)

  if machines.open_on(db, machine).first() is some(id) {
    title = machines.fault_of(db, id).title
    fail calls.invalid(
      "This machine has a breakdown going on, “{title}”. Move the fault when that has ended.",
      field: "machine",
    )
  }

  owed = owing.left_on(db, machine).map(key => key.1)
  if not owed.is_empty() {
    put_backs = owing.in_put_back_order(db, Set.of(owed))
    first = put_backs.first() else panic("a step is never deleted")
    fail calls.invalid(
      "This machine still owes a step that a breakdown left to put back. Move the fault when “{first.details.put_back_words()}” has been ticked.",
      field: "machine",
    )
  }
}

export mutation set_retired(_: Staff, edit db: State, id: Text, is_retired: Bool) {
  fault = access.fault(db, id)
  if is_retired and db.breakdowns.count_by(it => it.open, id) > 0 {
    fail calls.invalid("This fault has a breakdown going on. Retire it when that has ended.")
  }

  db.faults.put(id, Fault { ..fault, is_retired })
}

fn name_key(details: FaultDetails) -> (Text, Text) {
  (names.key(details.machine), names.key(details.title))
}

fn check_details(db: State, id: Str, fault: Fault) {
  details = fault.details
  preparations.check_steps(db, details.safety_steps)
  clashes.check_fault(db, id, fault)

  // A fault that was listed twice would split its fixes and their records.
  for row in db.faults.all() {
    if row.key() != id and name_key(row.value().details) == name_key(details) {
      fail calls.invalid("That fault is already listed for this machine.", field: "title")
    }
  }
}
