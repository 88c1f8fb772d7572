// Putting right a result that was recorded by mistake, or a fix that didn't hold. Anyone on the
// crew may, since whoever recorded it may have gone home, and the log says who did.
import calls
import server/backend { Tx }
import ./access
import ./log
import ./promises
import ./rows { Breakdown }
import ./state { State }
import ./undoing

// After this, a line that stops again is a new breakdown, and the old one's record stands.
pub const time_to_reopen = 1h

// The fix goes back on the list, as if it hadn't been tried. Its preparations stay as they are.
export mutation take_back(
  edit db: State,
  edit tx: Tx,
  breakdown_id: Text,
  fix_id: Text,
  corrections_seen: Int,
) {
  claim db.attempts.differs_only_at((old db).attempts, (breakdown_id, fix_id))
  claim if succeeds { db.attempts.row((breakdown_id, fix_id)) is none }

  // A result can always be taken back while its breakdown goes on, unless the press is late.
  claim if (old db).attempts.row((breakdown_id, fix_id)) is not none
      and db.fixes.row(fix_id)?.fault_id == (old db).breakdowns.row(breakdown_id)?.fault_id {
    succeeds == promises.is_as_seen(old db, breakdown_id, corrections_seen)
  }

  breakdown = access.open_breakdown(db, breakdown_id)
  fix = access.fix_for(db, breakdown, fix_id)
  if not db.attempts.has((breakdown_id, fix_id)) { return }
  check_none_since(breakdown, corrections_seen)
  db.attempts.remove((breakdown_id, fix_id))
  db.breakdowns.put(breakdown_id, Breakdown { ..breakdown, corrections: breakdown.corrections + 1 })
  log.add(edit db, edit tx, breakdown_id, :taken_back(fix.details.title))
}

// The fix that seemed to work loses its success. The line may have run meanwhile, so every
// preparation has to be ticked afresh.
export mutation reopen(edit db: State, edit tx: Tx, id: Text, corrections_seen: Int) {
  // Its failures stand, and so do other breakdowns' attempts.
  claim every key: (Text, Text) {
    if key.0 != id or (old db).attempts.row(key)?.worked != true {
      identical(db.attempts.row(key), (old db).attempts.row(key))
    }
  }

  claim if succeeds { promises.is_going_on(db, id) }
  claim if (old db).breakdowns.row(id)?.corrections != corrections_seen {
    identical(db.breakdowns, (old db).breakdowns) and identical(db.ticks, (old db).ticks)
  }

  breakdown = access.breakdown(db, id)
  if breakdown.end is none { return }
  check_none_since(breakdown, corrections_seen)
  if why_not_reopen(db, id, breakdown, tx.now) is some(reason) { fail calls.invalid(reason) }

  db.breakdowns.put(id, Breakdown {
    ..breakdown,
    end: none,
    corrections: breakdown.corrections + 1,
  })

  remove_successes(edit db, id)
  log.add(edit db, edit tx, id, :reopened)
  undoing.clear_all(edit db, edit tx, id)
}

fn remove_successes(edit db: State, breakdown_id: Text) {
  claim every key: (Text, Text) {
    if key.0 == breakdown_id and (old db).attempts.row(key)?.worked == true {
      db.attempts.row(key) is none
    } else {
      identical(db.attempts.row(key), (old db).attempts.row(key))
    }
  }

  keys = db.attempts.keys_in(:under(breakdown_id))
  for done, key in keys {
    invariant every earlier in keys[..done] { db.attempts.row(earlier)?.worked != true }
    invariant every other: (Text, Text) {
      identical(db.attempts.row(other), (old db).attempts.row(other))
        or (db.attempts.row(other) is none
          and other.0 == breakdown_id
          and (old db).attempts.row(other)?.worked == true)
    }

    if db.attempts.get(key)?.worked == true { db.attempts.remove(key) }
  }
}

pub fn why_not_reopen(db: State, id: Str, breakdown: Breakdown, now: Moment) -> Str? {
  end = breakdown.end else return "This breakdown hasn't ended."
  if now - end.at > time_to_reopen {
    return "It ended over an hour ago, so start a new breakdown."
  }

  later = db.breakdowns.all_with_key(it => it.fault, breakdown.fault_id).after(Text(id)).count()
  if later > 0 or db.breakdowns.count_by(it => it.open, breakdown.fault_id) > 0 {
    return "This fault has had another breakdown since."
  }

  if db.faults.get(breakdown.fault_id)?.is_retired == true {
    return "A lead has retired this fault."
  }

  none
}

// A press that was held up on the way mustn't undo a correction that its sender never saw.
pub fn check_none_since(breakdown: Breakdown, corrections_seen: Int) {
  if breakdown.corrections != corrections_seen {
    fail calls.invalid("Someone has just corrected this breakdown. Look at its log, and try again.")
  }
}
