// The fixes that technicians post.
import calls
import calls { Edit }
import server/backend { Tx, User }
import ./access
import ./clashes
import ./names
import ./offers { ShownFix }
import ./preparations
import ./promises
import ./rows { Fix }
import ./state { State }

pub type FixDetails = rows.FixDetails

// `ranked` is the order at the start of a breakdown, when nothing is in place.
pub data FaultFixes { ranked: List<ShownFix>, retired: List<ShownFix> }

export query for_fault(user: User, db: State, fault_id: Text) -> FaultFixes {
  claim succeeds == (db.faults.row(fault_id) is not none)
  claim if succeeds {
    every id: Text {
      result.ranked.any(it => it.id == id)
        == (db.fixes.row(id) is some(fix) and fix.fault_id == fault_id and not fix.is_retired)
    }
  }

  claim if succeeds { promises.is_best_first(result.ranked) }
  claim if succeeds {
    every it in result.ranked + result.retired {
      promises.shows_fix(db, it)
        and it.steps.all(step => step.in_place is none)
        and it.put_backs.is_empty()
    }
  }

  shown = offers.best_first(db, user, fault_id, Map())
  FaultFixes {
    ranked: shown.filter(fix => not fix.is_retired),
    retired: shown.filter(fix => fix.is_retired),
  }
}

export mutation post(edit db: State, edit tx: Tx, fault_id: Text, details: FixDetails) -> Text {
  _ = access.current_fault(db, fault_id)
  id = tx.new_id()
  fix = Fix { fault_id, author_id: tx.user_id, details }
  check_details(db, id, fix)
  db.fixes.insert(id, fix)
  id
}

export mutation update(
  edit db: State,
  edit tx: Tx,
  id: Text,
  change: Edit<FixDetails>,
) -> FixDetails {
  saved = access.fix_to_change(db, tx, id)
  fix = Fix { ..saved, details: change.over(saved.details) }
  check_details(db, id, fix)
  access.check_keeps_safety_steps(db, tx, saved, fix)
  db.fixes.put(id, fix)
  fix.details
}

export mutation set_retired(edit db: State, edit tx: Tx, id: Text, is_retired: Bool) {
  saved = access.fix_to_change(db, tx, id, is_retiring: is_retired)
  fix = Fix { ..saved, is_retired }
  clashes.check_fix(db.preparations, access.fault(db, fix.fault_id), fix)
  db.fixes.put(id, fix)
}

fn check_details(db: State, id: Str, fix: Fix) {
  preparations.check_steps(db, fix.details.preparations)
  preparations.check_steps(db, fix.details.needs_put_back)
  clashes.check_fix(db.preparations, access.fault(db, fix.fault_id), fix)

  // A fix that was posted twice would split its record.
  title = names.key(fix.details.title)
  for row in db.fixes.all_with_key(it => it.fault, fix.fault_id) {
    if row.key() != id and names.key(row.value().details.title) == title {
      fail calls.invalid("This fault already has a fix by that name.", field: "title")
    }
  }
}
