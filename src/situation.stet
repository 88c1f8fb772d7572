// All that a breakdown's screen shows. It's one query, so that the parts always agree.
import server/backend { Now, User }
import ./access
import ./account
import ./checklist
import ./corrections
import ./faults { ListedFault }
import ./hands
import ./log
import ./offers { ShownFix }
import ./rows { End }
import ./state { State }
import ./ticks { Step, Ticks }

pub data Situation {
  id: Text,
  fault: ListedFault,
  started_at: Moment,
  end: End?,
  may_reopen: Bool,
  corrections: Int,
  steps: List<Step>,
  warnings: List<Text>,
  in_hand: Untried?,  // This is the user's own. It's also among the remaining, unless it's retired.
  remaining: List<Untried>,  // best first
  tried: List<Tried>,  // oldest first
  log: List<log.Line>,
}

pub data Untried { fix: ShownFix, others_trying: List<Text> }
pub data Tried { fix: ShownFix, worked: Bool, by: Text, at: Moment }

export query of(user: User, db: State, now: Now, id: Text) -> Situation {
  breakdown = access.breakdown(db, id)
  is_open = breakdown.end is none

  // Once it has ended, the line may be running, so nothing can be taken to be in place.
  ticked: Ticks = if is_open { ticks.on(db, id) } else { Map() }
  fixes = offers.best_first(db, user, breakdown.fault_id, ticked)
  untried = fixes
    .filter(fix => is_open and not db.attempts.has((id, fix.id)))
    .map(fix => Untried { fix, others_trying: hands.others_trying(db, id, fix.id, user.id) })
  remaining = untried.filter(it => not it.fix.is_retired)

  Situation {
    id,
    fault: faults.listed(breakdown.fault_id, access.fault(db, breakdown.fault_id)),
    started_at: breakdown.started_at,
    end: breakdown.end,
    may_reopen: corrections.why_not_reopen(db, id, breakdown, now) is none,
    corrections: breakdown.corrections,
    steps: if is_open { steps_that_matter(db, id, ticked, fixes) } else { [] },
    warnings: ticks.warnings(db, ticked),
    in_hand: untried.first_where(it => it.fix.id == db.hands.get((id, user.id))),
    remaining,
    tried: fixes.filter_map(fix => tried(db, id, fix)).sorted_by(it => it.at),
    log: log.lines(db, id),
  }
}

fn tried(db: State, breakdown_id: Text, fix: ShownFix) -> Tried? {
  attempt = try db.attempts.get((breakdown_id, fix.id))
  Tried { fix, worked: attempt.worked, by: account.name_of(db, attempt.by), at: attempt.at }
}

// A step stays listed after its fix has failed, so that it can be undone, or ticked afresh after a
// reopening.
fn steps_that_matter(
  db: State,
  breakdown_id: Text,
  ticked: Ticks,
  fixes: [ShownFix],
) -> List<Step> {
  wanted = fixes
    .filter(fix => not fix.is_retired or db.attempts.has((breakdown_id, fix.id)))
    .flat_map(fix => fix.steps.map(step => step.id))
  touched = ticked.keys().filter(id => ticks.has_been_in_place(ticked, id))
  ticks.as_steps(db, ticked, checklist.steps_for(db.preparations, touched + wanted))
}
