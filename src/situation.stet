// All that a breakdown's screen shows. It's one query, so that the parts always agree.
import server/backend { User }
import ./access
import ./faults { ListedFault }
import ./log
import ./offers { ShownFix }
import ./rows { End }
import ./state { State }
import ./ticks { Step, Ticks }

pub data Situation {
  id: Text,
  fault: ListedFault,
  started_at: Moment,
  end: End?,
  steps: List<Step>,
  warnings: List<Text>,
  remaining: List<ShownFix>,  // best first
  log: List<log.Line>,
}

export query of(user: User, db: State, id: Text) -> Situation {
  breakdown = access.breakdown(db, id)

  // Once it has ended, the line may be running, so nothing can be taken to be in place.
  ticked: Ticks = if breakdown.end is none { ticks.on(db, id) } else { Map() }
  fixes = offers.best_first(db, user, breakdown.fault_id, ticked)
  remaining = fixes.filter(
    fix => breakdown.end is none and not fix.is_retired and not db.attempts.has((id, fix.id))
  )
  Situation {
    id,
    fault: faults.listed(breakdown.fault_id, access.fault(db, breakdown.fault_id)),
    started_at: breakdown.started_at,
    end: breakdown.end,
    steps: steps_that_matter(db, ticked, remaining),
    warnings: ticks.warnings(db, ticked),
    remaining,
    log: log.lines(db, id),
  }
}

// Those that have been ticked stay listed, so that they can be undone after their fix has failed.
fn steps_that_matter(db: State, ticked: Ticks, remaining: [ShownFix]) -> List<Step> {
  db.preparations
    .filter(
      it => ticked.has(it.id) or remaining.any(fix => fix.steps.any(step => step.id == it.id))
    )
    .map(it => ticks.step(db, ticked, it))
}
