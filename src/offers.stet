// A fault's fixes as the page gets them. Every query that sends a fix gets it from here, and so
// with its steps.
import server/backend { User }
import ./access
import ./account
import ./attempts
import ./checklist { Preparation }
import ./owing
import ./promises
import ./put_backs { PutBack }
import ./ranking { Candidate, Offer }
import ./rows { Fault, Fix, FixDetails }
import ./shown_steps { Step }
import ./state { State }
import ./ticks { Ticks }

pub data ShownFix {
  key id: Text,
  steps: List<Step>,
  put_backs: List<PutBack>,
  details: FixDetails,
  needs_put_back: List<Text>,  // the names of the steps that it names, whether or not they're owed
  author: Text,
  worked: Int,
  failed: Int,
  percent: Int,  // its chance of success
  minutes_from_here: Int,
  percent_per_minute: F64,
  is_retired: Bool,
  may_change: Bool,
}

// `owed` is all that the machine owes, if the fixes are for a breakdown that's going on.
pub fn best_first(
  db: State,
  user: User,
  fault_id: Str,
  ticked: Ticks,
  owed: [PutBack] = [],
) -> List<ShownFix> {
  claim succeeds == (db.faults.row(fault_id) is not none)
  claim if succeeds {
    every id: Text {
      result.any(it => it.id == id) == (db.fixes.row(id)?.fault_id == fault_id)
    }
  }

  claim if succeeds { promises.is_best_first(result) }
  claim if succeeds {
    every it in result {
      promises.shows_fix(db, it)
        and it.put_backs == promises.put_backs_of(db, it.details, owed)
        and every step in it.steps { promises.shows_tick(db, step, ticked.get(step.id)) }
    }
  }

  fault = access.fault(db, fault_id)
  in_place = ticks.ids_in_place(db.preparations, ticked)
  fixes = db.fixes.all_with_key(it => it.fault, fault_id).to_list()
  offers = fixes.map(((id, fix)) => offer(db, fault, id, fix, in_place, owed))

  // What's true of the offers before the sort is still true after it.
  prove every it in offers { is_true_offer(db, in_place, owed, it) }
  prove offers.all_distinct(it => it.id)
  prove every id: Text {
    offers.any(it => it.id == id) == (db.fixes.row(id)?.fault_id == fault_id)
  }

  spec unsorted = offers
  ranked = ranking.best_first(offers)
  proof permutation_distinct(ranked, unsorted, it => it.id)
  proof permutation_has_same_items(ranked, unsorted)
  prove every it in ranked { is_true_offer(db, in_place, owed, it) }

  listed = ranked.map(it => shown(db, user, it, ticked, owed))
  prove every later in 0..listed.size {
    every earlier in 0..later { not promises.is_better_bet(listed[later], listed[earlier]) }
  } by {
    same_figures_same_order(ranked[later], ranked[earlier], listed[later], listed[earlier])
  }

  listed
}

spec fn has_figures_of(fix: ShownFix, offered: Offer) -> Bool {
  fix.worked == offered.record.worked
    and fix.failed == offered.record.failed
    and fix.minutes_from_here == offered.minutes
}

proof fn same_figures_same_order(a: Offer, b: Offer, shown_a: ShownFix, shown_b: ShownFix) {
  require has_figures_of(shown_a, a), has_figures_of(shown_b, b)
  claim promises.is_better_bet(shown_a, shown_b)
    == (ranking.does_more_per_minute(a, b)
      or (not ranking.does_more_per_minute(b, a) and a.minutes < b.minutes))
}

fn offer(db: State, fault: Fault, id: Text, fix: Fix, in_place: [Text], owed: [PutBack]) -> Offer {
  // Whatever its record, a fix comes with its fault's safety steps and with its own.
  claim every step in db.preparations {
    if fault.details.safety_steps.has(step.id) or fix.details.preparations.has(step.id) {
      result.steps.has(step)
    }
  }

  claim checklist.needs_come_first(result.steps)
  claim result.id == id
  claim if db.fixes.row(id) == fix and db.faults.row(fix.fault_id) == fault {
    is_true_offer(db, in_place, owed, result)
  }

  ranking.offer(db.preparations, in_place, Candidate {
    id,
    working_minutes: fix.details.minutes,
    preparations: fix.preparations_for(fault),
    record: attempts.record_of(db, id),
    put_back_minutes: put_backs_of(db, fix, owed).sum(it => it.minutes),
  })
}

fn put_backs_of(db: State, fix: Fix, owed: [PutBack]) -> List<PutBack> {
  claim identical(result[..], promises.put_backs_of(db, fix.details, owed))

  ids = checklist.to_be_back(db.preparations, fix.details.needs_put_back)
  owed.filter(it => ids.has(it.id))
}

// This carries what's known of each offer through the sort.
spec fn is_true_offer(db: State, in_place: [Text], owed: [PutBack], offered: Offer) -> Bool {
  opaque
  to_do = offered.steps.filter(step => not in_place.has(step.id))
  db.fixes.row(offered.id) is some(fix)
    and offered.record.worked == promises.attempts_at(db, offered.id, true)
    and offered.record.failed == promises.attempts_at(db, offered.id, false)
    and offered.minutes
      == fix.details.minutes
        + to_do.sum(step => step.details.minutes)
        + promises.put_backs_of(db, fix.details, owed).sum(it => it.minutes)
    and are_true_steps(db, fix, offered.steps)
}

spec fn are_true_steps(db: State, fix: Fix, steps: [Preparation]) -> Bool {
  opaque
  checklist.needs_come_first(steps)
    and checklist.has_no_repeats(steps)
    and every listed in db.preparations {
      if promises.asks_for(db, fix, listed.id) { steps.has(listed) }
    }
    and every step in steps {
      db.preparations.has(step)
        and (promises.asks_for(db, fix, step.id)
          or steps.any(other => other.details.needs.has(step.id)))
    }
}

proof fn same_steps(db: State, fix: Fix, offered: [Preparation], steps: [Step]) {
  require are_true_steps(db, fix, offered), promises.is_checklist(db, steps)
  require steps.size == offered.size, every i in 0..steps.size { steps[i].id == offered[i].id }
  claim promises.are_steps_of(db, fix, steps)
}

fn shown(db: State, user: User, offered: Offer, ticked: Ticks, owed: [PutBack]) -> ShownFix {
  claim result.steps.map(step => step.id) == offered.steps.map(step => step.id)
  claim result.put_backs == promises.put_backs_of(db, result.details, owed)
  claim result.id == offered.id and has_figures_of(result, offered)
  claim every step in result.steps { promises.shows_tick(db, step, ticked.get(step.id)) }
  claim if is_true_offer(db, ticks.ids_in_place(db.preparations, ticked), owed, offered) {
    promises.shows_fix(db, result)
  }

  fix = db.fixes.get(offered.id) else panic("the offer was made from this row")
  chance = offered.record.chance()
  steps = shown_steps.of(db, ticked, offered.steps)
  spec in_place = ticks.ids_in_place(db.preparations, ticked)
  prove if are_true_steps(db, fix, offered.steps) { promises.are_steps_of(db, fix, steps) } by {
    same_steps(db, fix, offered.steps, steps)
  }

  prove if are_true_steps(db, fix, offered.steps) {
    identical(
      offered.steps.filter(it => not in_place.has(it.id)),
      offered.steps.filter(it => not ticks.is_in_place(ticked, it)),
    )
  } by {
    filter_same(
      offered.steps,
      it => not in_place.has(it.id),
      it => not ticks.is_in_place(ticked, it),
    )
  }

  ShownFix {
    id: offered.id,
    steps,
    put_backs: put_backs_of(db, fix, owed),
    details: fix.details,
    needs_put_back: owing.in_put_back_order(db, Set.of(fix.details.needs_put_back))
      .map(step => Text(step.details.name)),
    author: account.name_of(db, fix.author_id),
    worked: offered.record.worked,
    failed: offered.record.failed,
    percent: (200 * chance.good + chance.all) / (2 * chance.all),  // to the nearest
    minutes_from_here: offered.minutes,
    percent_per_minute: F64(100 * chance.good) / F64(chance.all * offered.minutes),
    is_retired: fix.is_retired,
    may_change: access.may_change_fix(user.id, user.role, fix),
  }
}
