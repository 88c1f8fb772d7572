// A fault's fixes as the page gets them. Every query that sends a fix gets it from here, and so
// with its steps.
import server/backend { User }
import ./access
import ./account
import ./attempts
import ./checklist
import ./ranking { Candidate, Offer }
import ./rows { Fault, Fix, FixDetails }
import ./state { State }
import ./ticks { Step, Ticks }

pub data ShownFix {
  key id: Text,
  steps: List<Step>,
  details: FixDetails,
  author: Text,
  worked: Int,
  failed: Int,
  percent: Int,  // its chance of success
  minutes_from_here: Int,
  percent_per_minute: F64,
  is_retired: Bool,
  may_change: Bool,
}

pub fn best_first(db: State, user: User, fault_id: Str, ticked: Ticks) -> List<ShownFix> {
  fault = access.fault(db, fault_id)
  in_place = db.preparations.filter(it => ticks.is_in_place(ticked, it)).map(it => it.id)
  fixes = db.fixes.all_with_key(it => it.fault, fault_id).to_list()
  offers = fixes.map(((id, fix)) => offer(db, fault, id, fix, in_place))
  ranking.best_first(offers).map(it => shown(db, user, it, ticked))
}

fn offer(db: State, fault: Fault, id: Str, fix: Fix, in_place: [Text]) -> Offer {
  // Whatever its record, a fix comes with its fault's safety steps and with its own.
  claim every step in db.preparations {
    if fault.details.safety_steps.has(step.id) or fix.details.preparations.has(step.id) {
      result.steps.has(step)
    }
  }

  claim checklist.needs_come_first(result.steps)

  ranking.offer(db.preparations, in_place, Candidate {
    id,
    working_minutes: fix.details.minutes,
    preparations: fix.preparations_for(fault),
    record: attempts.record_of(db, id),
  })
}

fn shown(db: State, user: User, offered: Offer, ticked: Ticks) -> ShownFix {
  claim result.steps.map(step => step.id) == offered.steps.map(step => step.id)

  fix = db.fixes.get(offered.id) else panic("the offer was made from this row")
  chance = offered.record.chance()
  ShownFix {
    id: offered.id,
    steps: offered.steps.map(it => ticks.step(db, ticked, it)),
    details: fix.details,
    author: account.name_of(db, fix.author_id),
    worked: offered.record.worked,
    failed: offered.record.failed,
    percent: (200 * chance.good + chance.all) / (2 * chance.all),  // to the nearest
    minutes_from_here: offered.minutes,
    percent_per_minute: F64(100 * chance.good) / F64(chance.all * offered.minutes),
    is_retired: fix.is_retired,
    may_change: access.may_change_fix(user.id, user.role, fix),
  }
}
