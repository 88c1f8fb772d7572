// What it means for a screen to be true to the saved rows. The queries' claims are written in these
// terms, which come from SPEC.md and NOTES.md, and call none of the code that they judge,
// apart from `names.key`.
import ./checklist { Preparation }
import ./names
import ./offers { ShownFix }
import ./put_backs { PutBack }
import ./rows { Event, Fix, FixDetails, Hand, PutBackTick, Tick }
import ./shown_steps { Step }
import ./state { State }

// ## One fix

// It has its own words, working time, record and steps, and is charged for just those steps that
// aren't shown as in place, and for the put-backs that it's shown with.
pub spec fn shows_fix(db: State, shown: ShownFix) -> Bool {
  opaque
  db.fixes.row(shown.id) is some(fix)
    and shown.details == fix.details
    and shown.is_retired == fix.is_retired
    and shown.worked == attempts_at(db, shown.id, true)
    and shown.failed == attempts_at(db, shown.id, false)
    and are_steps_of(db, fix, shown.steps)
    and shown.minutes_from_here
      == fix.details.minutes
        + minutes_to_prepare(shown.steps)
        + shown.put_backs.sum(it => it.minutes)
}

// This counts the attempts on every breakdown. One that never reached the fix has no row for it.
pub spec fn attempts_at(db: State, fix_id: Str, worked: Bool) -> Int {
  db.attempts.contents()
    .filter((key, attempt) => key.1 == fix_id and attempt.worked == worked)
    .size()
}

pub spec fn minutes_to_prepare(steps: [Step]) -> Int {
  steps.sum(step => if step.in_place is none { step.minutes } else { 0 })
}

// The fix's own steps, its fault's and all that those need are there, once each, and no others.
pub spec fn are_steps_of(db: State, fix: Fix, steps: [Step]) -> Bool {
  opaque
  has_all = every listed in db.preparations {
    if asks_for(db, fix, listed.id) { steps.any(step => step.id == listed.id) }
  }

  has_no_others = every step in steps {
    asks_for(db, fix, step.id) or any listed in db.preparations {
      listed.details.needs.has(step.id) and steps.any(other => other.id == listed.id)
    }
  }

  has_all and has_no_others and is_checklist(db, steps)
}

pub spec fn asks_for(db: State, fix: Fix, step_id: Text) -> Bool {
  fix.details.preparations.has(step_id)
    or db.faults.row(fix.fault_id)?.details.safety_steps.has(step_id) == true
}

// Each step is as the lead listed it, and comes once, after all that it needs.
pub spec fn is_checklist(db: State, steps: [Step]) -> Bool {
  opaque
  steps.all_distinct(step => step.id) and every i in 0..steps.size {
    any listed in db.preparations {
      describes(steps[i], listed) and every need in listed.details.needs {
        any j in 0..i { steps[j].id == need }
      }
    }
  }
}

pub spec fn describes(step: Step, listed: Preparation) -> Bool {
  step.id == listed.id
    and step.name == listed.details.name
    and step.instructions == listed.details.instructions
    and step.minutes == listed.details.minutes
    and step.is_safety_step == listed.details.is_safety_step
}

// ## What's in place

// A step is in place just while its latest tick says so, and for a safety step that has to be a
// person's tick. It's shown in the name of whoever made that tick.
pub spec fn shows_tick(db: State, step: Step, latest: Tick?) -> Bool {
  opaque
  is_by_person = latest?.source == :person
  is_in_place = latest?.is_in_place == true and (is_by_person or not step.is_safety_step)
  (step.in_place is not none) == is_in_place
    and step.was_ticked == is_by_person
    and step.revision == (latest?.revision else 0)
    and if step.in_place is some(placed) and latest is some(tick) {
      placed.by == (db.names.row(tick.by) else "") and placed.at == tick.at
    }
}

// Once a breakdown has ended, its ticks count for nothing.
pub spec fn tick_on(db: State, breakdown_id: Text, step_id: Text) -> Tick? {
  if is_going_on(db, breakdown_id) { db.ticks.row((breakdown_id, step_id)) } else { none }
}

pub spec fn is_going_on(db: State, breakdown_id: Text) -> Bool {
  db.breakdowns.row(breakdown_id) is some(breakdown) and breakdown.end is none
}

// It's going on, and has had no correction that the caller's screen didn't show.
pub spec fn is_as_seen(db: State, breakdown_id: Text, corrections_seen: Int) -> Bool {
  is_going_on(db, breakdown_id) and db.breakdowns.row(breakdown_id)?.corrections == corrections_seen
}

pub spec fn is_in_place(db: State, breakdown_id: Text, listed: Preparation) -> Bool {
  tick_on(db, breakdown_id, listed.id) is some(tick)
    and tick.is_in_place
    and (tick.source is :person or not listed.details.is_safety_step)
}

// These are just the fixes that are in someone's hand on the breakdown, or have been tried there.
pub spec fn are_under_way(db: State, breakdown_id: Text, fix_ids: Set<Text>) -> Bool {
  every fix_id: Text {
    fix_ids.has(fix_id)
      == (db.attempts.row((breakdown_id, fix_id)) is not none
        or any key: (Text, Text) { key.0 == breakdown_id and db.hands.row(key) == fix_id })
  }
}

// A person has ticked it, and it's either still in place or was undone with this fix under way.
pub spec fn is_ticked_for(db: State, breakdown_id: Text, step_id: Text, fix_id: Text) -> Bool {
  db.ticks.row((breakdown_id, step_id)) is some(tick)
    and tick.source is :person
    and (tick.is_in_place or tick.counts_for.has(fix_id))
}

pub spec fn shows_fix_on(db: State, breakdown_id: Text, shown: ShownFix) -> Bool {
  opaque
  shows_fix(db, shown)
    and shows_put_backs(db, breakdown_id, shown)
    and every step in shown.steps { shows_tick(db, step, tick_on(db, breakdown_id, step.id)) }
}

// ## One machine

// `other_id` is another breakdown of the same machine, and is going on.
pub spec fn is_beside(db: State, breakdown_id: Text, other_id: Text) -> Bool {
  other_id != breakdown_id
    and is_going_on(db, other_id)
    and machine_of(db, other_id) == machine_of(db, breakdown_id)
}

pub spec fn has_none_going_on(db: State, breakdown_id: Text) -> Bool {
  opaque
  every id: Text {
    not is_going_on(db, id) or machine_of(db, id) != machine_of(db, breakdown_id)
  }
}

pub spec fn is_untried(db: State, hand: Hand) -> Bool {
  db.hands.row((hand.breakdown_id, hand.user_id)) == hand.fix_id
    and db.attempts.row((hand.breakdown_id, hand.fix_id)) is none
}

// That breakdown's ending listed this fix, which has been in hand ever since. It has no result,
// unless that's the success whose own ending listed it.
pub spec fn is_warned_of(db: State, hand: Hand, ended_id: Text) -> Bool {
  key = (hand.breakdown_id, hand.user_id)
  is_listed_by(db, hand, ended_id)
    and db.hands.row(key) == hand.fix_id
    and db.interruptions.row(key)?.has(ended_id) != false
    and (is_untried(db, hand) or is_listed_by(db, hand, hand.breakdown_id))
}

spec fn is_listed_by(db: State, hand: Hand, ended_id: Text) -> Bool {
  db.breakdowns.row(ended_id)?.end is some(end) and end.interrupted.has(hand)
}

// They're still warned of an ending that left a step which the machine still owes.
pub spec fn may_be_inside(db: State, machine: Text?, hand: Hand) -> Bool {
  opaque
  any id: Text {
    has_left_a_step(db, machine, id) and is_warned_of(db, hand, id)
  }
}

pub spec fn has_left_a_step(db: State, machine: Text?, ended_id: Text) -> Bool {
  any key: (Text, Text) {
    machine_of_fault(db, key.0) == machine and db.left.row(key)?.endings.has(ended_id) == true
  }
}

// One of the user's colleagues may be inside since an earlier ending, whichever fix is recorded. Or
// they have another untried fix in hand on this breakdown, or any on one beside it.
pub spec fn is_at_work(
  db: State,
  breakdown_id: Text,
  user_id: Text,
  recorded: Text?,
  hand: Hand,
) -> Bool {
  is_on_it = is_untried(db, hand)
    and if hand.breakdown_id == breakdown_id {
      hand.fix_id != recorded
    } else {
      is_beside(db, breakdown_id, hand.breakdown_id)
    }

  hand.user_id != user_id and (is_on_it or may_be_inside(db, machine_of(db, breakdown_id), hand))
}

pub spec fn has_been_shown(
  db: State,
  breakdown_id: Text,
  user_id: Text,
  recorded: Text?,
  shown: [Hand],
) -> Bool {
  every hand: Hand {
    if is_at_work(db, breakdown_id, user_id, recorded, hand) { shown.has(hand) }
  }
}

pub spec fn machine_of(db: State, breakdown_id: Text) -> Text? {
  breakdown = try db.breakdowns.row(breakdown_id)
  machine_of_fault(db, breakdown.fault_id)
}

pub spec fn machine_of_fault(db: State, fault_id: Text) -> Text? {
  fault = try db.faults.row(fault_id)
  name_key(fault.details.machine)
}

// This has an answer for every name, so that a proof needn't show that `names.key` returns.
pub spec fn name_key(name: Text) -> Text {
  opaque
  if names.key(name) returns _ { names.key(name) } else { name }
}

// ## Putting back

// The step is in place on one of the machine's open breakdowns, or one of its faults' has left it.
pub spec fn owes(db: State, machine: Text?, step_id: Text) -> Bool {
  is_placed = any id: Text {
    machine_of(db, id) == machine and tick_on(db, id, step_id)?.is_in_place == true
  }

  is_placed or any fault_id: Text {
    machine_of_fault(db, fault_id) == machine and db.left.row((fault_id, step_id)) is not none
  }
}

// The change logs the step's undo or its put-back on this machine.
pub spec fn says_it_is_back(before: State, after: State, machine: Text?, step_id: Text) -> Bool {
  before.preparations.any(it => it.id == step_id and logs_undo(before, after, machine, it))
}

spec fn logs_undo(before: State, after: State, machine: Text?, listed: Preparation) -> Bool {
  any key: (Text, Text) {
    machine_of(before, key.0) == machine
      and after.log.row(key) != before.log.row(key)
      and after.log.row(key) is some(line)
      and says_back(line.event, listed)
  }
}

spec fn says_back(event: Event, listed: Preparation) -> Bool {
  event == :unticked(listed.details.name)
    or (event is :put_back(words) and are_its_words(listed, words))
}

// The machine has no breakdown going on, and owes no step.
pub spec fn is_at_rest(db: State, machine: Text?) -> Bool {
  (every id: Text { not is_going_on(db, id) or machine_of(db, id) != machine })
    and every step_id: Text { not owes(db, machine, step_id) }
}

// The ids of the steps that are named, or that need those, even indirectly.
pub spec fn to_be_back(listed: [Preparation], named: [Text]) -> [Text] {
  claim if named.is_empty() { result.is_empty() }
  claim every id in result { listed.any(it => it.id == id) }

  last = listed.last() else return []
  earlier = to_be_back(listed[..listed.size - 1], named)
  if named.has(last.id) or last.details.needs.any(need => earlier.has(need)) {
    earlier + [last.id]
  } else {
    earlier
  }
}

pub spec fn put_backs_of(db: State, fix: FixDetails, owed: [PutBack]) -> [PutBack] {
  owed.filter(it => to_be_back(db.preparations, fix.needs_put_back).has(it.id))
}

pub spec fn has_no_put_back(db: State, breakdown_id: Text, fix: Fix) -> Bool {
  every listed in db.preparations {
    if to_be_back(db.preparations, fix.details.needs_put_back).has(listed.id) {
      not owes(db, machine_of(db, breakdown_id), listed.id)
    }
  }
}

// While a breakdown goes on, a fix has just the owed steps that it needs back. After that, none.
pub spec fn shows_put_backs(db: State, breakdown_id: Text, shown: ShownFix) -> Bool {
  opaque
  if not is_going_on(db, breakdown_id) { return shown.put_backs.is_empty() }
  ids = to_be_back(db.preparations, shown.details.needs_put_back)
  are_put_backs(db, shown.put_backs) and every listed in db.preparations {
    shown.put_backs.any(it => it.id == listed.id)
      == (ids.has(listed.id) and owes(db, machine_of(db, breakdown_id), listed.id))
  }
}

pub spec fn is_all_owed(db: State, breakdown_id: Text, shown: [PutBack]) -> Bool {
  opaque
  are_put_backs(db, shown) and every listed in db.preparations {
    shown.any(it => it.id == listed.id) == owes(db, machine_of(db, breakdown_id), listed.id)
  }
}

// Each is as the lead listed it, and they come once each, in the reverse of the lead's order.
pub spec fn are_put_backs(db: State, shown: [PutBack]) -> Bool {
  shown.all(it => db.preparations.any(listed => puts_back(it, listed)))
    and every later in 0..shown.size {
      every earlier in 0..later { is_listed_above(db, shown[later].id, shown[earlier].id) }
    }
}

pub spec fn puts_back(shown: PutBack, listed: Preparation) -> Bool {
  shown.id == listed.id
    and shown.minutes == listed.details.put_back_minutes
    and are_its_words(listed, shown.words)
}

spec fn are_its_words(listed: Preparation, words: Text) -> Bool {
  if listed.details.put_back is some(own) {
    words == own
  } else {
    words == "Undo {listed.details.name}"
  }
}

pub spec fn is_listed_above(db: State, first_id: Text, second_id: Text) -> Bool {
  opaque
  any second in 0..db.preparations.size {
    any first in 0..second {
      db.preparations[first].id == first_id and db.preparations[second].id == second_id
    }
  }
}

// Nobody is sent to restore the power before a guard that's off has been refitted.
pub proof fn what_needs_a_step_goes_back_first(
  db: State,
  breakdown_id: Text,
  fix: ShownFix,
  list: [PutBack],
) {
  claim if shows_put_backs(db, breakdown_id, fix) {
    is_in_safe_order(db, breakdown_id, fix.put_backs)
  }

  claim if is_all_owed(db, breakdown_id, list) { is_in_safe_order(db, breakdown_id, list) }

  whatever_needs_it_goes_too(db.preparations, fix.details.needs_put_back)
}

spec fn is_in_safe_order(db: State, breakdown_id: Text, shown: [PutBack]) -> Bool {
  every at in 0..shown.size {
    every listed in db.preparations {
      if listed.details.needs.has(shown[at].id)
          and owes(db, machine_of(db, breakdown_id), listed.id) {
        shown[..at].any(it => it.id == listed.id)
      }
    }
  }
}

proof fn whatever_needs_it_goes_too(listed: [Preparation], named: [Text]) {
  require checklist.needs_come_first(listed), checklist.has_no_repeats(listed)
  claim every step in listed {
    to_be_back(listed, named).has(step.id)
      == (named.has(step.id) or step.details.needs.any(need => to_be_back(listed, named).has(need)))
  }

  if not listed.is_empty() { whatever_needs_it_goes_too(listed[..listed.size - 1], named) }
}

// ## Taking a put-back back

// The tick that this breakdown offers to take back. It's the step's latest on the machine, was made
// here within the hour, and the step isn't owed.
pub spec fn offer(db: State, breakdown_id: Text, step_id: Text, now: Moment) -> PutBackTick? {
  machine = try machine_of(db, breakdown_id)
  latest = try db.put_back_ticks.row((machine, step_id))
  stands = latest.breakdown_id == breakdown_id and now - latest.at <= 1h
  if stands and not owes(db, machine, step_id) { latest } else { none }
}

// They're in order, and each is either owed, or shown as done by whoever made the tick on offer.
pub spec fn are_rows(db: State, breakdown_id: Text, now: Moment, shown: [PutBack]) -> Bool {
  opaque
  are_put_backs(db, shown) and every it in shown { is_row(db, breakdown_id, now, it) }
}

pub spec fn is_row(db: State, breakdown_id: Text, now: Moment, shown: PutBack) -> Bool {
  done = shown.done else return owes(db, machine_of(db, breakdown_id), shown.id)
  offer(db, breakdown_id, shown.id, now) is some(tick)
    and done.tick_id == tick.id
    and done.by == (db.names.row(tick.by) else "")
}

pub spec fn has_row(db: State, breakdown_id: Text, step_id: Text, now: Moment) -> Bool {
  owes(db, machine_of(db, breakdown_id), step_id)
    or offer(db, breakdown_id, step_id, now) is not none
}

pub spec fn are_all_rows(db: State, breakdown_id: Text, now: Moment, shown: [PutBack]) -> Bool {
  opaque
  are_rows(db, breakdown_id, now, shown) and every listed in db.preparations {
    shown.any(it => it.id == listed.id) == has_row(db, breakdown_id, listed.id, now)
  }
}

// The fix in hand has just the rows for `in_hand_ids`, and every other offer is in the list.
pub spec fn shows_offers(
  db: State,
  breakdown_id: Text,
  now: Moment,
  in_hand_ids: [Text],
  in_hand: [PutBack],
  list: [PutBack],
) -> Bool {
  opaque
  are_rows(db, breakdown_id, now, in_hand)
    and are_rows(db, breakdown_id, now, list)
    and every listed in db.preparations {
      in_hand.any(it => it.id == listed.id)
          == (in_hand_ids.has(listed.id) and has_row(db, breakdown_id, listed.id, now))
        and if offer(db, breakdown_id, listed.id, now) is not none {
          in_hand_ids.has(listed.id) or list.any(it => it.id == listed.id)
        }
    }
}

// Just the owed steps that are in place on none of the machine's open breakdowns, in order.
pub spec fn is_all_left_over(db: State, breakdown_id: Text, shown: [PutBack]) -> Bool {
  opaque
  machine = machine_of(db, breakdown_id)
  are_put_backs(db, shown) and every listed in db.preparations {
    shown.any(it => it.id == listed.id)
      == (owes(db, machine, listed.id) and not any id: Text {
        machine_of(db, id) == machine and is_in_place(db, id, listed)
      })
  }
}

// ## The order

pub spec fn is_left_to_try(db: State, breakdown_id: Text, fix_id: Text) -> Bool {
  is_going_on(db, breakdown_id)
    and db.fixes.row(fix_id) is some(fix)
    and fix.fault_id == db.breakdowns.row(breakdown_id)?.fault_id
    and not fix.is_retired
    and db.attempts.row((breakdown_id, fix_id)) is none
}

// `a` has more success per minute than `b`, or else as much, and is quicker.
pub spec fn is_better_bet(a: ShownFix, b: ShownFix) -> Bool {
  opaque

  // The chance is (successes + 1) / (attempts + 2), and the divisions are multiplied out.
  score_a = (a.worked + 1) * ((b.worked + b.failed + 2) * b.minutes_from_here)
  score_b = (b.worked + 1) * ((a.worked + a.failed + 2) * a.minutes_from_here)
  score_a > score_b or (score_a == score_b and a.minutes_from_here < b.minutes_from_here)
}

// No fix comes twice, or after one that's a worse bet.
pub spec fn is_best_first(fixes: [ShownFix]) -> Bool {
  every later in 0..fixes.size {
    every earlier in 0..later {
      fixes[earlier].id != fixes[later].id and not is_better_bet(fixes[later], fixes[earlier])
    }
  }
}
