// All that a breakdown's screen shows. It's one query, so that the parts always agree.
import server/backend { User }
import ./access
import ./faults { ListedFault }
import ./log
import ./offers { ShownFix }
import ./rows { End }
import ./state { State }

pub data Situation {
  id: Text,
  fault: ListedFault,
  started_at: Moment,
  end: End?,
  remaining: List<ShownFix>,  // best first
  log: List<log.Line>,
}

export query of(user: User, db: State, id: Text) -> Situation {
  breakdown = access.breakdown(db, id)
  fixes = offers.best_first(db, user, breakdown.fault_id, in_place: [])
  Situation {
    id,
    fault: faults.listed(breakdown.fault_id, access.fault(db, breakdown.fault_id)),
    started_at: breakdown.started_at,
    end: breakdown.end,
    remaining: fixes.filter(fix => breakdown.end is none and not fix.is_retired),
    log: log.lines(db, id),
  }
}
