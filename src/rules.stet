// The tests that `State.rules` makes of every change. The mutations refuse first, in words that a
// person can act on, so these only stop one that has a bug.
//
// src/state.stet, this file and src/rules.tests have the rules in one order, under the same
// headings.
import server/saved_state { Tx }
import ./attempts
import ./checklist { Preparation }
import ./hands
import ./machines
import ./names
import ./owing
import ./promises
import ./roles
import ./rows { Event, Hand }
import ./state { State }

// ## People, faults, preparations and fixes

pub fn names_are_own(before: State, after: State, tx: Tx) -> Bool {
  roles.is_lead(tx.role) or after.names.all_changes(before.names, (id, _, _) => id == tx.user_id)
}

pub fn leads_keep_the_lists(before: State, after: State, tx: Tx) -> Bool {
  roles.is_lead(tx.role)
    or (after.preparations == before.preparations
      and after.faults.all_changes(before.faults, (_, _, _) => false))
}

pub fn nothing_is_deleted(before: State, after: State) -> Bool {
  after.faults.all_changes(before.faults, (_, _, fault) => fault is not none)
    and after.fixes.all_changes(before.fixes, (_, _, fix) => fix is not none)
    and after.breakdowns.all_changes(before.breakdowns, (_, _, breakdown) => breakdown is not none)
    and before.preparations.all(listed => checklist.has_id(after.preparations, listed.id))
}

// A step that wasn't on the list would be missing from the screen.
pub fn steps_are_listed(before: State, after: State) -> Bool {
  after.faults.all_new_values(
    before.faults,
    fault => fault.details.safety_steps,
    ids => checklist.has_all(after.preparations, ids),
  )
    and after.fixes.all_new_values(
      before.fixes,
      fix => fix.details.preparations,
      ids => checklist.has_all(after.preparations, ids),
    )
    and after.fixes.all_new_values(
      before.fixes,
      fix => fix.details.needs_put_back,
      ids => checklist.has_all(after.preparations, ids),
    )
}

// With the rule above, this means that no list of steps is longer than the plant's own.
pub fn steps_are_named_once(before: State, after: State) -> Bool {
  after.faults.all_new_values(
    before.faults,
    fault => fault.details.safety_steps,
    ids => checklist.is_once_each(ids),
  )
    and after.fixes.all_new_values(
      before.fixes,
      fix => fix.details.preparations,
      ids => checklist.is_once_each(ids),
    )
    and after.fixes.all_new_values(
      before.fixes,
      fix => fix.details.needs_put_back,
      ids => checklist.is_once_each(ids),
    )
    and after.preparations.all(step => {
      checklist.is_once_each(step.details.needs)
        or before.preparations.any(
          was => was.id == step.id and was.details.needs == step.details.needs
        )
    })
}

pub fn fixes_are_own(before: State, after: State, tx: Tx) -> Bool {
  after.fixes.all_changes(before.fixes, (_, old_fix, new_fix) => {
    was = old_fix else return new_fix?.author_id == tx.user_id
    (was.author_id == tx.user_id or roles.is_lead(tx.role))
      and new_fix?.author_id == was.author_id
      and new_fix?.fault_id == was.fault_id
  })
}

pub fn retired_fixes_stay(before: State, after: State, tx: Tx) -> Bool {
  roles.is_lead(tx.role) or after.fixes.all_old_rows(before.fixes, fix => not fix.is_retired)
}

pub fn safety_steps_stay(before: State, after: State, tx: Tx) -> Bool {
  roles.is_lead(tx.role) or after.fixes.all_changes(before.fixes, (_, old_fix, new_fix) => {
    (some(was), some(fix)) = (old_fix, new_fix) else return true
    was.details == fix.details
      or (checklist.lost_safety_step(
        after.preparations, was.details.preparations, fix.details.preparations,
      ) is none
        and checklist.lost_put_back(
          after.preparations, was.details.needs_put_back, fix.details.needs_put_back,
        ) is none)
  })
}

// ## Ticks and results

pub fn ticks_are_own(before: State, after: State, tx: Tx) -> Bool {
  after.ticks.all_changes(before.ticks, ((breakdown_id, _), _, new_tick) => {
    tick = new_tick else return false
    tick.by == tx.user_id
      and tick.at == tx.now
      and (not tick.is_in_place or is_open(before, breakdown_id))
  })
}

// So no other change can make a tick on the side, and pass it off as a person's.
pub fn people_tick_one_at_a_time(before: State, after: State) -> Bool {
  after.ticks.all_changes(before.ticks, (key, old_tick, new_tick) => {
    tick = new_tick else return true
    if tick.source is not :person { return true }
    if not tick.is_in_place { return old_tick?.source == :person }
    after.ticks.all_changes(before.ticks, (other, _, _) => other == key)
      and after.attempts.all_changes(before.attempts, (_, _, _) => false)
      and after.breakdowns.all_changes(before.breakdowns, (_, _, _) => false)
      and after.hands.all_changes(before.hands, (_, _, _) => false)
      and after.fixes.all_changes(before.fixes, (_, _, _) => false)
      and after.faults.all_changes(before.faults, (_, _, _) => false)
      and after.preparations == before.preparations
      and after.log.all_changes(before.log, (_, _, entry) => entry?.event is some(:ticked(_)))
  })
}

pub fn attempts_are_real(before: State, after: State, tx: Tx) -> Bool {
  after.attempts.all_changes(
    before.attempts,
    ((breakdown_id, fix_id), old_attempt, new_attempt) => {
      attempt = new_attempt else return true
      old_attempt is none
        and attempt.by == tx.user_id
        and is_open(before, breakdown_id)
        and before.fixes.get(fix_id)?.fault_id == before.breakdowns.get(breakdown_id)?.fault_id
    },
  )
}

pub fn safety_comes_first(before: State, after: State) -> Bool {
  after.attempts.all_changes(before.attempts, ((breakdown_id, fix_id), _, new_attempt) => {
    new_attempt is none
      or (before.fixes.get(fix_id) is some(fix)
        and attempts.unticked_safety_step(before, breakdown_id, fix_id, fix) is none)
  })
}

// The list is made as the step is undone, so no fix can join it afterward.
pub fn undone_steps_count_for_fixes_under_way(before: State, after: State) -> Bool {
  after.ticks.all_changes(before.ticks, ((id, _), old_tick, new_tick) => {
    (some(was), some(tick)) = (old_tick, new_tick) else return true
    if tick.is_in_place or tick.source is not :person { return true }
    if not was.is_in_place { return tick.counts_for == was.counts_for }
    are_under_way(after, id, tick.counts_for)
  })
}

fn are_under_way(db: State, breakdown_id: Text, fix_ids: Set<Text>) -> Bool {
  claim result == promises.are_under_way(db, breakdown_id, fix_ids)

  held = db.hands.keys_in(:under(breakdown_id)).filter_map(key => db.hands.get(key))
  fix_ids.all(fix_id => held.has(fix_id) or db.attempts.has((breakdown_id, fix_id)))
    and held.all(fix_id => fix_ids.has(fix_id))
    and db.attempts.keys_in(:under(breakdown_id)).all(key => fix_ids.has(key.1))
}

// ## A breakdown's record

// Otherwise its attempts could move to another fault, or its hour to reopen could be stretched.
pub fn breakdowns_are_real(before: State, after: State, tx: Tx) -> Bool {
  after.breakdowns.all_changes(before.breakdowns, (_, old_row, new_row) => {
    row = new_row else return true
    was = old_row
      else return row.started_by == tx.user_id and row.started_at == tx.now and row.end is none
    (row.fault_id, row.started_by, row.started_at) == (was.fault_id, was.started_by, was.started_at)
      and (row.end is none or row.end == was.end or row.end?.at == tx.now)
  })
}

// The hour is written out, so that a change to the one in corrections.stet can't pass unnoticed.
pub fn the_past_stands(before: State, after: State, tx: Tx) -> Bool {
  only_reopened = after.breakdowns.all_changes(before.breakdowns, (_, old_row, new_row) => {
    end = old_row?.end else return true
    new_row?.end is none and tx.now - end.at <= 1h
  })

  only_reopened
    and after.attempts.all_changes(before.attempts, ((breakdown_id, _), old_attempt, _) => {
      old_attempt is none or is_open(after, breakdown_id)
    })
}

// The line may have run meanwhile. The new revisions stop the ticks that are still on their way.
pub fn reopening_clears_ticks(before: State, after: State) -> Bool {
  after.breakdowns.all_changes(before.breakdowns, (id, old_row, new_row) => {
    old_row?.end is none or new_row?.end is not none or after.preparations.all(step => {
      after.ticks.get((id, step.id)) is some(tick)
        and not tick.is_in_place
        and tick.source is :reopening
        and tick.revision > (before.ticks.get((id, step.id))?.revision else 0)
    })
  })
}

// A press is known to be late by these two numbers, so no change may leave them behind.
pub fn late_presses_can_be_told(before: State, after: State) -> Bool {
  after.ticks.all_changes(before.ticks, (_, old_tick, new_tick) => {
    (new_tick?.revision else 0) > (old_tick?.revision else 0)
  })
    and after.attempts.all_changes(before.attempts, ((breakdown_id, _), old_attempt, _) => {
      old_attempt is none or corrections(after, breakdown_id) > corrections(before, breakdown_id)
    })
    and after.breakdowns.all_changes(before.breakdowns, (_, old_row, new_row) => {
      (some(was), some(row)) = (old_row, new_row) else return true
      row.corrections > was.corrections or (row.corrections == was.corrections and was.end is none)
    })
}

fn corrections(db: State, breakdown_id: Str) -> Int {
  db.breakdowns.get(breakdown_id)?.corrections else 0
}

pub fn log_only_grows(before: State, after: State, tx: Tx) -> Bool {
  after.log.all_changes(before.log, (_, old_entry, new_entry) => {
    old_entry is none and new_entry?.by == tx.user_id and new_entry?.at == tx.now
  })
}

// ## Crews on one machine

// An attempt's tick that goes because its step is now a safety step says nothing about the machine.
pub fn undoing_reaches_the_machine(before: State, after: State) -> Bool {
  after.ticks.all_changes(before.ticks, ((id, step_id), old_tick, new_tick) => {
    was = old_tick else return true
    if not was.is_in_place or new_tick?.is_in_place == true or not is_open(before, id) {
      return true
    }

    (was.source is :attempt
        and after.preparations.any(it => it.id == step_id and it.details.is_safety_step))
      or is_undone_on_machine(before, after, id, step_id)
  })
}

pub fn ending_undoes_safety_steps(before: State, after: State) -> Bool {
  after.breakdowns.all_changes(before.breakdowns, (id, old_row, new_row) => {
    old_row?.end is not none or new_row?.end is none or after.preparations.all(step => {
      not step.details.is_safety_step or is_undone_on_machine(before, after, id, step.id)
    })
  })
}

fn is_undone_on_machine(before: State, after: State, id: Text, step_id: Text) -> Bool {
  claim result == every other: Text {
    if promises.is_going_on(after, other)
        and promises.machine_of(after, other) == promises.machine_of(after, id) {
      is_newly_undone(before, after, other, step_id)
    }
  }

  open_on_its_machine(after, id).all(other => is_newly_undone(before, after, other, step_id))
}

// The new revision stops a tick that's still on its way.
fn is_newly_undone(before: State, after: State, breakdown_id: Text, step_id: Text) -> Bool {
  after.ticks.get((breakdown_id, step_id)) is some(tick)
    and not tick.is_in_place
    and tick.revision > (before.ticks.get((breakdown_id, step_id))?.revision else 0)
}

pub fn faults_only_leave_machines_at_rest(before: State, after: State) -> Bool {
  after.faults.all_changes(before.faults, (id, _, _) => {
    machine = machine_of_fault(before, id) else return true
    machine_of_fault(after, id) == machine or is_at_rest(before, machine)
  })
}

fn is_at_rest(db: State, machine: Text) -> Bool {
  claim result == promises.is_at_rest(db, machine)

  machines.open_on(db, machine).is_empty() and owing.left_on(db, machine).is_empty()
}

// ## Colleagues at work

// Their warnings come from this list, so an ending that overlooks someone can't be saved.
pub fn ending_accounts_for_colleagues(before: State, after: State, tx: Tx) -> Bool {
  after.breakdowns.all_changes(before.breakdowns, (id, old_row, new_row) => {
    (none, some(end)) = (old_row?.end, new_row?.end) else return true
    end.by == tx.user_id
      and leaves_nobody_out(before, after, id, tx.user_id, end.interrupted)
      and forgets_nobody_inside(before, id, tx.user_id, end.interrupted)
  })
}

// One half of those at work have an untried fix in hand on the machine's open breakdowns.
fn leaves_nobody_out(before: State, after: State, id: Text, user_id: Text, listed: [Hand]) -> Bool {
  claim result == every hand: Hand {
    if promises.is_going_on(before, hand.breakdown_id)
        and promises.machine_of(before, hand.breakdown_id) == promises.machine_of(before, id)
        and promises.is_untried(before, hand) {
      hand.user_id == user_id
        or after.attempts.row((hand.breakdown_id, hand.fix_id)) is not none
        or listed.has(hand)
    }
  }

  open = open_on_its_machine(before, id)
  held = open.flat_map(open_id => hands.untried(before, open_id))
  prove every hand: Hand {
    held.has(hand) == (open.has(hand.breakdown_id) and promises.is_untried(before, hand))
  }

  held.all(hand => {
    hand.user_id == user_id
      or after.attempts.has((hand.breakdown_id, hand.fix_id))
      or listed.has(hand)
  })
}

// The other half are still warned of an ending that left a step owed.
fn forgets_nobody_inside(db: State, id: Text, user_id: Text, listed: [Hand]) -> Bool {
  claim if promises.machine_of(db, id) is not none {
    result == every hand: Hand {
      if promises.may_be_inside(db, promises.machine_of(db, id), hand) {
        hand.user_id == user_id or listed.has(hand)
      }
    }
  }

  machine = machine_of(db, id) else return true
  hands.still_inside(db, machine).all(hand => hand.user_id == user_id or listed.has(hand))
}

// So nothing but putting a step back makes the machine forget who may be inside.
pub fn endings_leave_what_is_owed(before: State, after: State) -> Bool {
  after.left.all_changes(before.left, (_, old_row, new_row) => {
    (some(was), some(row)) = (old_row, new_row) else return true
    was.endings.all(id => row.endings.has(id))
  })
    and after.breakdowns.all_changes(before.breakdowns, (id, old_row, new_row) => {
      (some(was), some(end)) = (old_row, new_row?.end) else return true
      was.end is not none
        or end.interrupted.is_empty()
        or owing.step_ids(before, id).all(step_id => {
          after.left.get((was.fault_id, step_id))?.endings.has(id) == true
        })
    })
}

pub fn hands_are_own(before: State, after: State, tx: Tx) -> Bool {
  after.hands.all_changes(before.hands, ((_, user_id), _, _) => user_id == tx.user_id)
}

pub fn picking_up_puts_down_the_ended(before: State, after: State) -> Bool {
  after.hands.all_changes(before.hands, (key, old_fix, new_fix) => {
    new_fix is none or new_fix == old_fix or keeps_just_open_ones(before, after, key)
  })
}

fn keeps_just_open_ones(before: State, after: State, picked_up: (Text, Text)) -> Bool {
  claim result == every key: (Text, Text) {
    if key.1 == picked_up.1 and key != picked_up and before.hands.row(key) is not none {
      (after.hands.row(key) is not none) == promises.is_going_on(before, key.0)
    }
  }

  before.hands
    .all_with_key(it => it.user, picked_up.1)
    .keys()
    .all(key => key == picked_up or after.hands.has(key) == is_open(before, key.0))
}

pub fn interruptions_stay(before: State, after: State, tx: Tx) -> Bool {
  after.interruptions.all_changes(before.interruptions, ((_, user_id), old_row, new_row) => {
    was = old_row else return true
    user_id == tx.user_id or (new_row is some(ids) and was.all(id => ids.has(id)))
  })
}

// ## Putting back

// So no other change can drop what's owed on the side.
pub fn owed_steps_stay(before: State, after: State) -> Bool {
  is_only_an_undo(before, after) or drops_no_step(before, after)
}

fn is_only_an_undo(before: State, after: State) -> Bool {
  after.breakdowns.all_changes(before.breakdowns, (_, _, _) => false)
    and after.attempts.all_changes(before.attempts, (_, _, _) => false)
    and after.hands.all_changes(before.hands, (_, _, _) => false)
    and after.fixes.all_changes(before.fixes, (_, _, _) => false)
    and after.faults.all_changes(before.faults, (_, _, _) => false)
    and after.preparations == before.preparations
    and after.ticks.all_changes(before.ticks, (_, _, tick) => tick?.is_in_place != true)
}

// These are the ways for a step to stop being owed: its row goes, its tick does, or the breakdown
// that has the tick ends.
fn drops_no_step(before: State, after: State) -> Bool {
  after.left.all_changes(before.left, (_, _, row) => row is not none)
    and after.ticks.all_changes(before.ticks, (key, _, tick) => {
      tick?.is_in_place == true or not is_lost(before, after, key)
    })
    and after.breakdowns.all_changes(before.breakdowns, (id, _, _) => {
      is_open(after, id) or has_left_all(before, after, id)
    })
}

fn has_left_all(before: State, after: State, breakdown_id: Text) -> Bool {
  claim result
    == every key: (Text, Text) { key.0 != breakdown_id or not is_lost(before, after, key) }

  before.ticks.keys_in(:under(breakdown_id)).all(key => not is_lost(before, after, key))
}

// This tick was in place, and its fault hasn't been left owing the step.
fn is_lost(before: State, after: State, key: (Text, Text)) -> Bool {
  before.breakdowns.get(key.0) is some(breakdown)
    and breakdown.end is none
    and before.ticks.get(key)?.is_in_place == true
    and not after.left.has((breakdown.fault_id, key.1))
}

pub fn undos_are_logged(before: State, after: State) -> Bool {
  all_dropped_steps(before, after, (machine, step_id) => {
    before.preparations.any(step => step.id == step_id and logs_undo(before, after, machine, step))
  })
}

fn logs_undo(before: State, after: State, machine: Text?, step: Preparation) -> Bool {
  not after.log.all_changes(before.log, ((id, _), _, entry) => {
    line = entry else return true
    not says_back(line.event, step) or machine_of(before, id) != machine
  })
}

fn says_back(event: Event, step: Preparation) -> Bool {
  match event {
    :unticked(name) => name == step.details.name
    :put_back(words) => words == step.details.put_back_words()
    else => false
  }
}

// A put-back can't be taken back while its step is owed, so with this its offer never returns.
pub fn earlier_put_backs_go(before: State, after: State, tx: Tx) -> Bool {
  all_dropped_steps(before, after, (machine, step_id) => {
    name = machine else return true
    tick = after.put_back_ticks.get((name, step_id)) else return true
    tick.by == tx.user_id and tick.at == tx.now
  })
}

// Tests the machine and the id of each step whose row or tick has gone. The third way to drop one
// is an ending, which `owed_steps_stay` never allows.
fn all_dropped_steps(before: State, after: State, passes: fn(Text?, Text) -> Bool) -> Bool {
  after.left.all_changes(before.left, ((fault_id, step_id), _, row) => {
    row is not none or passes(machine_of_fault(before, fault_id), step_id)
  })
    and after.ticks.all_changes(before.ticks, (key, _, tick) => {
      tick?.is_in_place == true
        or not is_lost(before, after, key)
        or passes(machine_of(before, key.0), key.1)
    })
}

pub fn put_backs_come_first(before: State, after: State) -> Bool {
  after.attempts.all_changes(before.attempts, ((breakdown_id, fix_id), _, new_attempt) => {
    new_attempt is none
      or (before.fixes.get(fix_id) is some(fix)
        and attempts.first_put_back(before, breakdown_id, fix) is none)
  })
}

pub fn put_back_ticks_are_own(before: State, after: State, tx: Tx) -> Bool {
  after.put_back_ticks.all_changes(before.put_back_ticks, ((machine, _), _, new_tick) => {
    tick = new_tick else return true
    tick.by == tx.user_id and tick.at == tx.now and machine_of(before, tick.breakdown_id) == machine
  })
}

// ## Helpers for several of those

fn is_open(db: State, breakdown_id: Str) -> Bool {
  db.breakdowns.get(breakdown_id) is some(breakdown) and breakdown.end is none
}

// This includes the breakdown itself, if it's open.
fn open_on_its_machine(db: State, breakdown_id: Text) -> List<Text> {
  claim every id: Text {
    result.has(id)
      == (promises.is_going_on(db, id)
        and promises.machine_of(db, id) == promises.machine_of(db, breakdown_id))
  }

  machine = machine_of(db, breakdown_id)
  open = db.breakdowns.all_by(it => it.open).keys()
  prove every id: Text { open.has(id) == promises.is_going_on(db, id) }
  open.filter(id => machine_of(db, id) == machine)
}

fn machine_of(db: State, breakdown_id: Text) -> Text? {
  claim result == promises.machine_of(db, breakdown_id)

  breakdown = try db.breakdowns.get(breakdown_id)
  machine_of_fault(db, breakdown.fault_id)
}

fn machine_of_fault(db: State, fault_id: Text) -> Text? {
  claim result == promises.machine_of_fault(db, fault_id)

  fault = try db.faults.get(fault_id)
  names.key(fault.details.machine)
}
