// A current fix can't need a step both in place and put back, since nobody could then do it.
import calls
import ./checklist { Checklist, Preparation }
import ./rows { Fault, Fix }
import ./state { State }

// Returns a step that the fix needs both ways. Any other put-back needs one that it names, so if it
// takes that step, it takes the named one too.
pub fn step_of(listed: Checklist, fault: Fault, fix: Fix) -> Preparation? {
  claim (result is none) == can_be_done(listed, fault, fix)

  if fix.is_retired or fix.details.needs_put_back.is_empty() { return none }
  checklist.steps_for(listed, fix.preparations_for(fault))
    .first_where(step => fix.details.needs_put_back.has(step.id))
}

pub spec fn can_be_done(listed: Checklist, fault: Fault, fix: Fix) -> Bool {
  opaque
  fix.is_retired or every step in checklist.steps_for(listed, fix.preparations_for(fault)) {
    not fix.details.needs_put_back.has(step.id)
  }
}

pub spec fn is_clear(db: State, listed: Checklist, fix_id: Text) -> Bool {
  fix = db.fixes.row(fix_id) else return true
  fault = db.faults.row(fix.fault_id) else return true
  can_be_done(listed, fault, fix)
}

pub fn check_fix(listed: Checklist, fault: Fault, fix: Fix) {
  claim succeeds == can_be_done(listed, fault, fix)

  step = step_of(listed, fault, fix) else return
  fail calls.invalid(
    "“{fix.details.title}”, for “{fault.details.title}”, would need “{step.details.name}” both in place and put back."
  )
}

pub fn check_fault(db: State, fault_id: Text, fault: Fault) {
  claim succeeds == every id: Text {
    if db.fixes.row(id) is some(fix) and fix.fault_id == fault_id {
      can_be_done(db.preparations, fault, fix)
    }
  }

  for fix in db.fixes.all_with_key(it => it.fault, fault_id).values() {
    check_fix(db.preparations, fault, fix)
  }
}

pub fn check_preparations(db: State, listed: Checklist) {
  claim succeeds == every id: Text { is_clear(db, listed, id) }

  for fix in db.fixes.all().values() {
    fault = db.faults.get(fix.fault_id) else panic("a fault is never deleted")
    check_fix(listed, fault, fix)
  }
}
