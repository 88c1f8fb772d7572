// Who may see and do what. Everyone who is signed in was invited, and may read every row. What only
// a lead may do is in the exports that take `Staff`.
import calls
import ./state { Fault, State }

pub fn fault(db: State, id: Str) -> Fault {
  db.faults.get(id) else fail calls.not_found("There's no such fault.")
}
