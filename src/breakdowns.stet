// Starting a breakdown and ending it.
import server/backend { Tx, User }
import ./access
import ./account
import ./corrections
import ./endings { Hand }
import ./log
import ./promises
import ./rows { Breakdown, Outcome }
import ./state { State }

pub data Stopped {
  key id: Text,
  fault_id: Text,
  machine: Text,
  title: Text,
  since: Moment,
  started_by: Text,
}

// The breakdowns that are going on, oldest first.
export query stopped(_: User, db: State) -> List<Stopped> {
  open = db.breakdowns.all_by(it => it.open).to_list()
  open.sorted_by(((_, breakdown)) => breakdown.started_at).map(((id, breakdown)) => {
    fault = db.faults.get(breakdown.fault_id) else panic("a fault is never deleted")
    Stopped {
      id,
      fault_id: breakdown.fault_id,
      machine: fault.details.machine,
      title: fault.details.title,
      since: breakdown.started_at,
      started_by: account.name_of(db, breakdown.started_by),
    }
  })
}

// Returns the breakdown's id. Whoever arrives second joins the first one's, or else the attempts
// that they both record would count twice.
export mutation start(edit db: State, edit tx: Tx, fault_id: Text) -> Text {
  claim if succeeds { is_going_on(db, result, fault_id) }
  claim if any id: Text { is_going_on(old db, id, fault_id) } {
    succeeds and identical(db.breakdowns, (old db).breakdowns)
  }

  claim if db.faults.row(fault_id)?.is_retired == false { succeeds }

  if db.breakdowns.find(it => it.open, fault_id) is some((open_id, _)) { return open_id }
  _ = access.current_fault(db, fault_id)
  id = tx.new_id()
  db.breakdowns.insert(id, Breakdown { fault_id, started_at: tx.now, started_by: tx.user_id })
  log.add(edit db, edit tx, id, :started)
  id
}

spec fn is_going_on(db: State, id: Text, fault_id: Text) -> Bool {
  db.breakdowns.row(id) is some(breakdown)
    and breakdown.fault_id == fault_id
    and breakdown.end is none
}

// Ends a breakdown that none of the listed fixes cured, so no fix gets the credit.
export mutation close(
  edit db: State,
  edit tx: Tx,
  id: Text,
  is_false_alarm: Bool,
  corrections_seen: Int = 0,
  shown: List<Hand> = [],
) {
  // The fixes that it never reached get neither a success nor a failure.
  claim identical(db.attempts, (old db).attempts)

  claim succeeds
    == (promises.is_as_seen(old db, id, corrections_seen)
      and promises.has_been_shown(old db, id, tx.user_id, none, shown))
  claim if succeeds {
    db.breakdowns.row(id)?.end?.outcome
      == if is_false_alarm { Outcome.false_alarm } else { Outcome.fixed_another_way }
  }

  breakdown = access.open_breakdown(db, id)
  corrections.check_none_since(breakdown, corrections_seen)
  outcome: Outcome = if is_false_alarm { :false_alarm } else { :fixed_another_way }
  endings.end(edit db, edit tx, id, breakdown, outcome, none, shown)
  log.add(edit db, edit tx, id, if is_false_alarm { :false_alarm } else { :fixed_another_way })
}
