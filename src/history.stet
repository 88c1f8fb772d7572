// The breakdowns that have ended, and where the time has gone.
import fields
import text_search
import time { Milliseconds }
import extra/data_table { Query, ServerPage }
import server/backend { Now, User }
import ./rows { Breakdown, Outcome }
import ./state { State }

pub data Past {
  key id: Text,
  fault_id: Text,
  fault: Text,
  machine: Text,
  started: Moment,
  outcome: Outcome,
  attempts: Int,
  downtime: Milliseconds,
}

pub Past is fields.Fields

export query list(_: User, db: State, query: Query) -> ServerPage<Past> {
  (words, fault_ids, outcomes) =
    (query.search_words(), query.filter_values("fault"), query.filter_values("outcome"))
  var found = ended(db, db.breakdowns.all().to_list())
  found.retain(it => words.all(word => text_search.contains("{it.machine} {it.fault}", word)))
  found.retain(it => fault_ids.is_empty() or fault_ids.has(it.fault_id))
  found.retain(it => outcomes.is_empty() or outcomes.has(it.outcome.name))

  order = query.order("-started")
  match order.field {
    "fault" => found.sort_by(it => text_search.fold(it.fault))
    "outcome" => found.sort_by(it => Int(it.outcome))
    "attempts" => found.sort_by(it => it.attempts)
    "downtime" => found.sort_by(it => it.downtime.ms())
    else => found.sort_by(it => it.started.ms())
  }

  if order.is_descending { found.reverse() }
  query.page_of(found)
}

pub data Summary {
  breakdowns: Int,
  downtime: Milliseconds,
  fixed_first_try: Int,
  costliest: List<FaultCost>,  // up to five, with the worst first
}

pub data FaultCost {
  key id: Text,
  fault: Text,
  machine: Text,
  breakdowns: Int,
  downtime: Milliseconds,
}

const thirty_days = 720h

// This goes by when a breakdown started, and leaves out false alarms.
export query last_30_days(_: User, db: State, now: Now) -> Summary {
  recent = db.breakdowns.all().to_list().filter(((_, it)) => now - it.started_at <= thirty_days)
  real = ended(db, recent).filter(it => it.outcome is not :false_alarm)
  Summary {
    breakdowns: real.size,
    downtime: Duration.from_ms(real.sum(it => it.downtime.ms())),
    fixed_first_try: real.count(it => it.outcome is :fixed and it.attempts == 1),
    costliest: costliest(real),
  }
}

fn costliest(breakdowns: [Past]) -> List<FaultCost> {
  var by_fault = Map<Text, FaultCost>()
  for it in breakdowns {
    blank = FaultCost {
      id: it.fault_id,
      fault: it.fault,
      machine: it.machine,
      breakdowns: 0,
      downtime: 0s,
    }

    edit cost = by_fault.get_or_insert(it.fault_id, blank)
    cost.breakdowns += 1
    cost.downtime += it.downtime
  }

  var costs = by_fault.values().sorted_by(cost => -cost.downtime.ms())
  costs.truncate(5)
  costs
}

fn ended(db: State, breakdowns: [(Text, Breakdown)]) -> List<Past> {
  breakdowns.filter_map(((id, breakdown)) => {
    end = try breakdown.end
    fault = db.faults.get(breakdown.fault_id) else panic("a fault is never deleted")
    Past {
      id,
      fault_id: breakdown.fault_id,
      fault: fault.details.title,
      machine: fault.details.machine,
      started: breakdown.started_at,
      outcome: end.outcome,
      attempts: db.attempts.count_under(id),
      downtime: end.at - breakdown.started_at,
    }
  })
}
