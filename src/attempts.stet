// What has been tried on a breakdown, which is also where each fix's record comes from.
import calls
import server/backend { Tx }
import ./access
import ./account
import ./checklist { Preparation }
import ./corrections
import ./endings { Hand }
import ./hands
import ./implied_steps
import ./log
import ./owing
import ./promises
import ./ranking { Record }
import ./rows { Attempt, Fix }
import ./state { State }
import ./ticks

// `already_counted` has the name of whoever recorded it first.
pub type Recorded = counted | already_counted(Text)

export mutation record(
  edit db: State,
  edit tx: Tx,
  breakdown_id: Text,
  fix_id: Text,
  worked: Bool,
  corrections_seen: Int = 0,
  shown: List<Hand> = [],
) -> Recorded {
  // Whoever comes second changes no fix's record, and whoever comes first is counted as they said.
  claim if (old db).attempts.row((breakdown_id, fix_id)) is not none {
    identical(db.attempts, (old db).attempts)
  }

  claim if succeeds { db.attempts.row((breakdown_id, fix_id))?.worked == worked }

  // The fixes that weren't tried get neither a success nor a failure.
  claim db.attempts.differs_only_at((old db).attempts, (breakdown_id, fix_id))

  // The board never comes to say that the power is cut just because a fix was recorded.
  claim every step in db.preparations {
    if step.details.is_safety_step {
      identical(db.ticks.row((breakdown_id, step.id)), (old db).ticks.row((breakdown_id, step.id)))
    }
  }

  // Nor does it pass any tick off as a person's. Elsewhere it can only undo steps, on its machine.
  claim every key: (Text, Text) {
    identical(db.ticks.row(key), (old db).ticks.row(key))
      or (key.0 == breakdown_id and db.ticks.row(key)?.source == :attempt)
      or (worked
        and promises.is_beside(old db, breakdown_id, key.0)
        and db.ticks.row(key)?.is_in_place == false)
  }

  spec is_informed = promises.has_been_shown(old db, breakdown_id, (old tx).user_id, fix_id, shown)

  // A proper attempt is always counted, and a colleague who agrees with it is never refused. But a
  // success waits until the caller has been shown everyone else who is at work on the machine.
  claim if is_proper(old db, breakdown_id, fix_id, corrections_seen) {
    match (old db).attempts.row((breakdown_id, fix_id)) {
      none => succeeds == (not worked or is_informed) and if succeeds { result is :counted }
      some(earlier) => if earlier.worked == worked { succeeds and result is not :counted }
    }
  }

  // No other call ends the breakdown.
  claim if not (worked and is_informed) { identical(db.breakdowns, (old db).breakdowns) }

  // The saved data's rules are too slow to prove without these limits on what changes.
  claim tx.user_id == (old tx).user_id
  claim db.breakdowns.differs_only_at((old db).breakdowns, breakdown_id)
  claim identical(db, State {
    ..old db,
    ticks: db.ticks,
    log: db.log,
    breakdowns: db.breakdowns,
    attempts: db.attempts,
    left: db.left,
    interruptions: db.interruptions,
  })

  claim hands.keeps_interruptions(old db, db) and owing.keeps_all(old db, db)
  claim every other: Text {
    promises.machine_of(db, other) == promises.machine_of(old db, other)
  }

  // A success is an ending like any other, and nothing else undoes a step.
  claim if succeeds and worked and result is :counted {
    promises.is_going_on(old db, breakdown_id)
      and endings.has_ended(old db, db, tx, breakdown_id, fix_id)
      and owing.has_left_all(old db, db, breakdown_id)
      and endings.has_left_what_is_owed(old db, db, breakdown_id)
  } else {
    identical(db.breakdowns, (old db).breakdowns) and every key: (Text, Text) {
      identical(db.ticks.row(key), (old db).ticks.row(key))
        or db.ticks.row(key)?.is_in_place == true
    }
  }

  // A result that was sent before a correction isn't counted after it.
  claim if (old db).breakdowns.row(breakdown_id)?.corrections != corrections_seen {
    identical(db.attempts, (old db).attempts)
  }

  fix = access.fix_for(db, access.breakdown(db, breakdown_id), fix_id)
  if db.attempts.get((breakdown_id, fix_id)) is some(earlier) {
    check_agrees(db, earlier, worked)
    if earlier.by != tx.user_id {
      log.add(edit db, edit tx, breakdown_id, :agreed(fix.details.title))
    }

    return :already_counted(account.name_of(db, earlier.by))
  }

  breakdown = access.open_breakdown(db, breakdown_id)
  corrections.check_none_since(breakdown, corrections_seen)
  if unticked_safety_step(db, breakdown_id, fix_id, fix) is some(step) {
    fail calls.invalid("Tick the safety step “{step.details.name}” before you record this fix.")
  }

  if first_put_back(db, breakdown_id, fix) is some(step) {
    fail calls.invalid("Tick “{step.details.put_back_words()}” before you record this fix.")
  }

  if worked {
    unticked = implied_steps.taken_as_done(db, breakdown_id, steps_of(db, fix))
    endings.end(edit db, edit tx, breakdown_id, breakdown, :fixed, fix_id, shown)
    owing.leave(edit db, breakdown_id, unticked.map(step => step.id))
    log.add(edit db, edit tx, breakdown_id, :worked(fix.details.title))
  } else {
    implied_steps.tick_ordinary_steps(edit db, edit tx, breakdown_id, steps_of(db, fix))
    log.add(edit db, edit tx, breakdown_id, :failed(fix.details.title))
  }

  db.attempts.insert((breakdown_id, fix_id), Attempt { worked, by: tx.user_id, at: tx.now })
  :counted
}

// It's for one of an open breakdown's fixes, from a screen that's up to date, and a person has
// ticked each of its safety steps for it. Its machine owes none of its put-backs.
spec fn is_proper(db: State, breakdown_id: Text, fix_id: Text, corrections_seen: Int) -> Bool {
  promises.is_as_seen(db, breakdown_id, corrections_seen)
    and db.fixes.row(fix_id) is some(fix)
    and fix.fault_id == db.breakdowns.row(breakdown_id)?.fault_id
    and promises.has_no_put_back(db, breakdown_id, fix)
    and every step in steps_of(db, fix) {
      if step.details.is_safety_step { promises.is_ticked_for(db, breakdown_id, step.id, fix_id) }
    }
}

fn check_agrees(db: State, earlier: Attempt, worked: Bool) {
  if earlier.worked == worked { return }
  name = account.name_of(db, earlier.by)
  fail calls.invalid(
    if earlier.worked {
      "{name} has recorded that this fix worked. If it didn't, reopen the breakdown."
    } else {
      "{name} has recorded that this fix didn't work. If it did, take that back first."
    }
  )
}

pub fn unticked_safety_step(db: State, breakdown_id: Text, fix_id: Text, fix: Fix) -> Preparation? {
  claim if succeeds {
    (result is none) == (every step in steps_of(db, fix) {
      if step.details.is_safety_step { promises.is_ticked_for(db, breakdown_id, step.id, fix_id) }
    })
  }

  steps_of(db, fix).first_where(step => {
    step.details.is_safety_step
      and not ticks.counts_for(db.ticks.get((breakdown_id, step.id)), fix_id)
  })
}

pub fn first_put_back(db: State, breakdown_id: Text, fix: Fix) -> Preparation? {
  claim if succeeds {
    (result is none) == promises.has_no_put_back(db, breakdown_id, fix)
  }

  if fix.details.needs_put_back.is_empty() { return none }
  ids = checklist.to_be_back(db.preparations, fix.details.needs_put_back)
  owing.steps(db, breakdown_id).first_where(step => ids.has(step.id))
}

pub fn steps_of(db: State, fix: Fix) -> List<Preparation> {
  // The saved data's rule relies on this too, so only this claim would notice a missing step.
  claim every step in db.preparations {
    if fix.details.preparations.has(step.id)
        or db.faults.row(fix.fault_id)?.details.safety_steps.has(step.id) == true {
      result.has(step)
    }
  }

  claim checklist.needs_come_first(result)
  claim every step in result {
    db.preparations.has(step)
      and (promises.asks_for(db, fix, step.id) or result.any(it => it.details.needs.has(step.id)))
  }

  fault = db.faults.get(fix.fault_id) else panic("a fault is never deleted")
  checklist.steps_for(db.preparations, fix.preparations_for(fault))
}

// This is counted from the attempts each time, so there's no total that could drift from them.
pub fn record_of(db: State, fix_id: Str) -> Record {
  claim result.worked == promises.attempts_at(db, fix_id, true)
  claim result.failed == promises.attempts_at(db, fix_id, false)

  Record {
    worked: u32(db.attempts.count_by(it => it.worked, fix_id)),
    failed: u32(db.attempts.count_by(it => it.failed, fix_id)),
  }
}
