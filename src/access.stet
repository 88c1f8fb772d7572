// Who may see and do what. Everyone who is signed in was invited, and may read every row. What only
// a lead may do is in the exports that take `Staff`.
import calls
import server/backend { Tx }
import ./checklist { Preparation }
import ./roles
import ./rows { Breakdown, Fault, Fix }
import ./state { State }

pub fn preparation(db: State, id: Str) -> Preparation {
  db.preparations.first_where(it => it.id == id)
    else fail calls.not_found("There's no such preparation.")
}

pub fn fault(db: State, id: Str) -> Fault {
  db.faults.get(id) else fail calls.not_found("There's no such fault.")
}

// A fault that can take a new fix or a new breakdown.
pub fn current_fault(db: State, id: Str) -> Fault {
  found = fault(db, id)
  if found.is_retired { fail calls.invalid("A lead has retired this fault.") }
  found
}

pub fn fix(db: State, id: Str) -> Fix {
  db.fixes.get(id) else fail calls.not_found("There's no such fix.")
}

pub fn fix_for(db: State, stoppage: Breakdown, id: Str) -> Fix {
  found = fix(db, id)
  if found.fault_id != stoppage.fault_id {
    fail calls.invalid("That fix is for a different fault.")
  }

  found
}

// The page asks this too, so it offers only what the server would allow.
pub fn may_change_fix(user_id: Str, rank: Int, saved: Fix) -> Bool {
  roles.is_lead(rank) or (saved.author_id == user_id and not saved.is_retired)
}

// An author may retire a fix that has just been retired, since that changes nothing.
pub fn fix_to_change(db: State, tx: Tx, id: Str, is_retiring: Bool = false) -> Fix {
  saved = fix(db, id)
  if may_change_fix(tx.user_id, tx.role, saved) { return saved }
  if saved.author_id != tx.user_id {
    fail calls.forbidden("Only its author or a lead can change a fix.")
  }

  if not is_retiring {
    fail calls.forbidden("Only a lead can restore or edit a retired fix.")
  }

  saved
}

pub fn check_keeps_safety_steps(db: State, tx: Tx, saved: Fix, changed: Fix) {
  if roles.is_lead(tx.role) { return }
  (had, has) = (saved.details.preparations, changed.details.preparations)
  if checklist.lost_safety_step(db.preparations, had, has) is some(step) {
    fail calls.forbidden("Only a lead can take the safety step “{step.details.name}” off a fix.")
  }

  (named, names) = (saved.details.needs_put_back, changed.details.needs_put_back)
  if checklist.lost_put_back(db.preparations, named, names) is some(step) {
    fail calls.forbidden(
      "Only a lead can take the safety step “{step.details.name}” off what a fix needs put back."
    )
  }
}

pub fn breakdown(db: State, id: Str) -> Breakdown {
  db.breakdowns.get(id) else fail calls.not_found("There's no such breakdown.")
}

// Anyone may work on a breakdown until it ends.
pub fn open_breakdown(db: State, id: Str) -> Breakdown {
  found = breakdown(db, id)
  if found.end is not none { fail calls.invalid("This breakdown has already ended.") }
  found
}
