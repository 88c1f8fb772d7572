// All that a breakdown's screen shows. It's one query, so that the parts always agree.
import server/backend { Now, User }
import ./access
import ./account
import ./checklist
import ./corrections
import ./faults { ListedFault }
import ./hands
import ./log
import ./machines
import ./offers { ShownFix }
import ./promises
import ./put_backs { PutBack }
import ./rows { Breakdown, End }
import ./shown_steps { Step }
import ./state { State }
import ./ticks { Ticks }
import ./warnings { Alarm, Interruption }

pub data Situation {
  id: Text,
  fault: ListedFault,
  started_at: Moment,
  end: End?,
  may_reopen: Bool,
  corrections: Int,
  beside: List<Beside>,  // the machine's other open breakdowns
  steps: List<Step>,
  // src/warnings.stet says what these four are.
  warnings: List<Text>,
  interruption: Interruption?,
  undone_in_hand: List<Text>,
  alarms: List<Alarm>,
  to_tick: List<Text>,  // the ids of the safety steps that the fix in hand is waiting for
  in_hand: Untried?,  // This is the user's own. It's also among the remaining, unless it's retired.
  remaining: List<Untried>,  // best first
  tried: List<Tried>,  // oldest first
  put_backs_in_hand: List<PutBack>,  // those of the fix in hand, with the ones that are done
  // The other put-backs that are done, and all that the machine owes if this was the last to end.
  put_back_list: List<PutBack>,
  left_over: List<PutBack>,  // what's owed but in place on no breakdown, while this one goes on
  log: List<log.Line>,
}

pub data Beside { key id: Text, title: Text }

pub data Untried { fix: ShownFix, others_trying: List<Text> }
pub data Tried { fix: ShownFix, worked: Bool, by: Text, at: Moment }

export query of(user: User, db: State, now: Now, id: Text) -> Situation {
  claim succeeds == (db.breakdowns.row(id) is some(row) and db.faults.row(row.fault_id) is not none)

  // The remaining fixes are just the fault's untried, current ones, best first.
  claim if succeeds {
    every fix_id: Text {
      result.remaining.any(it => it.fix.id == fix_id) == promises.is_left_to_try(db, id, fix_id)
    }
  }

  claim if succeeds { promises.is_best_first(result.remaining.map(it => it.fix)) }

  // Each of the fault's fixes that has an attempt here is listed as tried, with its result.
  claim if succeeds {
    result.tried.all(it => db.attempts.row((id, it.fix.id))?.worked == it.worked)
      and every fix_id: Text {
        if db.attempts.row((id, fix_id)) is not none
            and db.fixes.row(fix_id)?.fault_id == db.breakdowns.row(id)?.fault_id {
          result.tried.any(it => it.fix.id == fix_id)
        }
      }
  }

  // Wherever a fix is, it has its own record, working time, steps and put-backs, as they stand
  // here.
  claim if succeeds {
    result.remaining.all(it => promises.shows_fix_on(db, id, it.fix))
      and result.tried.all(it => promises.shows_fix_on(db, id, it.fix))
      and if result.in_hand is some(it) { promises.shows_fix_on(db, id, it.fix) }
  }

  claim if succeeds {
    promises.is_checklist(db, result.steps) and every step in result.steps {
      promises.shows_tick(db, step, promises.tick_on(db, id, step.id))
    }
  }

  claim if succeeds {
    every other: Text {
      result.beside.any(it => it.id == other) == promises.is_beside(db, id, other)
    }
  }

  // If there's a list of what's still to put back, it's complete, and no breakdown is going on
  // there.
  claim if succeeds and result.put_back_list.any(it => it.done is none) {
    promises.is_all_owed(db, id, result.put_back_list.filter(it => it.done is none))
      and promises.has_none_going_on(db, id)
  }

  // Each put-back that can be taken back here is shown as done, in its place, and no other is.
  claim if succeeds {
    named = result.in_hand?.fix.details.needs_put_back else []
    ids = promises.to_be_back(db.preparations, named)
    promises.shows_offers(db, id, now, ids, result.put_backs_in_hand, result.put_back_list)
  }

  claim if succeeds and promises.is_going_on(db, id) {
    promises.is_all_left_over(db, id, result.left_over)
  }

  breakdown = access.breakdown(db, id)
  is_open = breakdown.end is none

  // Once it has ended, the line may be running, so nothing can be taken to be in place.
  ticked: Ticks = if is_open { ticks.on(db, id) } else { Map() }
  listed = put_backs.shown_on(db, user.id, id, now)
  owed: List<PutBack> = if is_open { listed.filter(it => it.done is none) } else { [] }
  proof owed_rows(db, id, now, listed)
  fixes = fixes_on(db, user, id, breakdown, ticked, owed)
  untried = fixes
    .filter(fix => is_open and not db.attempts.has((id, fix.id)))
    .map(fix => Untried { fix, others_trying: hands.others_trying(db, id, fix.id, user.id) })
  remaining = untried.filter(it => not it.fix.is_retired)
  in_hand = copy untried.first_where(it => it.fix.id == db.hands.get((id, user.id)))
  back_ids = checklist.to_be_back(db.preparations, in_hand?.fix.details.needs_put_back else [])
  (put_backs_in_hand, put_back_list) = in_hand_and_list(db, id, now, listed, back_ids)
  warned = warnings.on(db, id, user.id, ticked, in_hand?.fix)

  Situation {
    id,
    fault: faults.listed(breakdown.fault_id, access.fault(db, breakdown.fault_id)),
    started_at: breakdown.started_at,
    end: breakdown.end,
    may_reopen: corrections.why_not_reopen(db, id, breakdown, now) is none,
    corrections: breakdown.corrections,
    beside: machines.others_open(db, id)
      .map(other_id => Beside { id: other_id, title: machines.fault_of(db, other_id).title }),
    steps: if is_open { steps_that_matter(db, id, ticked, fixes) } else { [] },
    warnings: warned.at_the_top,
    interruption: warned.interruption,
    undone_in_hand: warned.on_the_fix,
    alarms: warned.alarms,
    to_tick: to_tick(ticked, in_hand),
    in_hand,
    remaining,
    tried: fixes.filter_map(fix => tried(db, id, fix)).sorted_by(it => it.at),
    put_backs_in_hand,
    put_back_list,
    left_over: if is_open { put_backs.left_over(db, id, owed) } else { [] },
    log: log.lines(db, id),
  }
}

fn fixes_on(
  db: State,
  user: User,
  id: Text,
  breakdown: Breakdown,
  ticked: Ticks,
  owed: [PutBack],
) -> List<ShownFix> {
  proved require db.breakdowns.row(id) == breakdown
  proved require every step_id: Text {
    identical(ticked.get(step_id), promises.tick_on(db, id, step_id))
  }

  proved require if breakdown.end is none {
    promises.is_all_owed(db, id, owed)
  } else {
    owed.is_empty()
  }

  claim succeeds == (db.faults.row(breakdown.fault_id) is not none)
  claim if succeeds {
    every fix_id: Text {
      result.any(it => it.id == fix_id) == (db.fixes.row(fix_id)?.fault_id == breakdown.fault_id)
    }
  }

  claim if succeeds { promises.is_best_first(result) }
  claim if succeeds {
    every it in result {
      promises.shows_fix_on(db, id, it) and db.fixes.row(it.id)?.is_retired == it.is_retired
    }
  }

  fixes = offers.best_first(db, user, breakdown.fault_id, ticked, owed)
  prove every it in fixes { promises.shows_put_backs(db, id, it) } by {
    own_put_backs(db, id, owed, it)
  }

  fixes
}

proof fn owed_rows(db: State, id: Text, now: Moment, listed: [PutBack]) {
  require promises.are_all_rows(db, id, now, listed)
  claim promises.is_all_owed(db, id, listed.filter(it => it.done is none))
}

proof fn own_put_backs(db: State, id: Text, owed: [PutBack], fix: ShownFix) {
  require if promises.is_going_on(db, id) {
    promises.is_all_owed(db, id, owed)
  } else {
    owed.is_empty()
  }

  require fix.put_backs == promises.put_backs_of(db, fix.details, owed)
  claim promises.shows_put_backs(db, id, fix)
}

// A put-back that's done stays in reach of someone who doesn't have it on their fix in hand.
fn in_hand_and_list(
  db: State,
  id: Text,
  now: Moment,
  listed: [PutBack],
  in_hand_ids: [Text],
) -> (List<PutBack>, List<PutBack>) {
  proved require promises.are_all_rows(db, id, now, listed)
  claim promises.shows_offers(db, id, now, in_hand_ids, result.0, result.1)
  claim if result.1.any(it => it.done is none) {
    promises.is_all_owed(db, id, result.1.filter(it => it.done is none))
      and promises.has_none_going_on(db, id)
  }

  in_hand = listed.filter(it => in_hand_ids.has(it.id))
  if machines.last_to_end(db, machines.machine_of(db, id)) == id {
    proof owed_rows(db, id, now, listed)
    return (in_hand, listed)
  }

  (in_hand, listed.filter(it => it.done is not none and not in_hand_ids.has(it.id)))
}

fn to_tick(ticked: Ticks, in_hand: Untried?) -> List<Text> {
  fix = in_hand?.fix else return []
  fix.steps
    .filter(step => step.is_safety_step and not ticks.counts_for(ticked.get(step.id), fix.id))
    .map(step => step.id)
}

fn tried(db: State, breakdown_id: Text, fix: ShownFix) -> Tried? {
  attempt = try db.attempts.get((breakdown_id, fix.id))
  Tried { fix, worked: attempt.worked, by: account.name_of(db, attempt.by), at: attempt.at }
}

// A step stays listed after its fix has failed, so that it can be undone, or ticked afresh after a
// reopening.
fn steps_that_matter(
  db: State,
  breakdown_id: Text,
  ticked: Ticks,
  fixes: [ShownFix],
) -> List<Step> {
  wanted = fixes
    .filter(fix => not fix.is_retired or db.attempts.has((breakdown_id, fix.id)))
    .flat_map(fix => fix.steps.map(step => step.id))
  touched = ticked.keys().filter(id => ticks.has_been_in_place(ticked, id))
  shown_steps.of(db, ticked, checklist.steps_for(db.preparations, touched + wanted))
}
