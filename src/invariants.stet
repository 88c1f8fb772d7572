// What's true of all the saved rows. `State.invariants` makes these tests of each change, and of
// the rows that another release has saved.
import ./clashes
import ./state { State }

// No breakdown has a success unless it has ended as fixed, so one that's going on has none.
pub spec fn is_valid(db: State) -> Bool {
  every key: (Text, Text) {
    if db.attempts.row(key)?.worked == true { db.breakdowns.row(key.0)?.end?.outcome == :fixed }
  }
}

pub proof fn new_state_is_valid() { claim is_valid(State {}) }

pub fn success_ends_breakdown(before: State, after: State) -> Bool {
  after.attempts.all_changes(before.attempts, ((breakdown_id, _), _, new_attempt) => {
    new_attempt?.worked != true or after.breakdowns.get(breakdown_id)?.end?.outcome == :fixed
  })
}

// This is the other way to break that rule: the success stays as it is, and its breakdown changes.
pub fn no_success_is_left_behind(before: State, after: State) -> Bool {
  after.breakdowns.all_changes(before.breakdowns, (id, old_row, new_row) => {
    old_row?.end?.outcome != :fixed or new_row?.end?.outcome == :fixed or not has_success(after, id)
  })
}

pub fn one_breakdown_at_a_time(before: State, after: State) -> Bool {
  after.breakdowns.all_changes(before.breakdowns, (_, old_row, new_row) => {
    row = new_row else return true
    row.end is not none
      or (old_row is some(was) and was.end is none and was.fault_id == row.fault_id)
      or after.breakdowns.count_by(it => it.open, row.fault_id) <= 1
  })
}

fn has_success(db: State, breakdown_id: Text) -> Bool {
  claim result == any key: (Text, Text) {
    key.0 == breakdown_id and db.attempts.row(key)?.worked == true
  }

  db.attempts.keys_in(:under(breakdown_id)).any(key => db.attempts.get(key)?.worked == true)
}

// A fix's steps depend on its own row, its fault's, and the list of preparations.
pub fn no_fix_clashes(before: State, after: State) -> Bool {
  if after.preparations != before.preparations { return has_no_clash(after) }
  after.fixes.all_changes(before.fixes, (id, _, _) => can_be_done(after, id))
    and after.faults.all_changes(before.faults, (id, old_row, new_row) => {
      old_row?.details.safety_steps == new_row?.details.safety_steps or has_no_clash_on(after, id)
    })
}

fn has_no_clash(db: State) -> Bool {
  claim result == every id: Text { clashes.is_clear(db, db.preparations, id) }

  db.fixes.all().keys().all(id => can_be_done(db, id))
}

fn has_no_clash_on(db: State, fault_id: Text) -> Bool {
  claim result == every id: Text {
    db.fixes.row(id)?.fault_id != fault_id or clashes.is_clear(db, db.preparations, id)
  }

  db.fixes.all_with_key(it => it.fault, fault_id).keys().all(id => can_be_done(db, id))
}

fn can_be_done(db: State, fix_id: Text) -> Bool {
  claim result == clashes.is_clear(db, db.preparations, fix_id)

  fix = db.fixes.get(fix_id) else return true
  fault = db.faults.get(fix.fault_id) else return true
  clashes.step_of(db.preparations, fault, fix) is none
}
