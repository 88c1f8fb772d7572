// The known faults, which leads list.
import calls
import unicode
import server/backend { Staff, Tx, User }
import ./state { Fault, State }

pub type FaultDetails = state.FaultDetails

pub data ListedFault { key id: Text, details: FaultDetails, is_retired: Bool }

// Gives each machine's faults together.
export query list(_: User, db: State) -> List<ListedFault> {
  faults = db.faults.all().map(row => {
    fault = row.value()
    ListedFault { id: row.key(), details: fault.details, is_retired: fault.is_retired }
  })

  faults.sorted_by(fault => name_key(fault.details))
}

export mutation add(_: Staff, edit db: State, edit tx: Tx, details: FaultDetails) -> Text {
  id = tx.new_id()
  check_is_unique(db, id, details)
  db.faults.insert(id, Fault { details })
  id
}

fn name_key(details: FaultDetails) -> (Text, Text) {
  (unicode.name_key(details.machine), unicode.name_key(details.title))
}

// A fault that was listed twice would split its fixes and their records.
fn check_is_unique(db: State, id: Str, details: FaultDetails) {
  for row in db.faults.all() {
    if row.key() != id and name_key(row.value().details) == name_key(details) {
      fail calls.invalid("That fault is already listed for this machine.", field: "title")
    }
  }
}
