// Putting back the steps that a machine owes.
import calls
import time { Milliseconds }
import server/backend { Tx, User }
import ./access
import ./account
import ./attempts
import ./checklist { Preparation }
import ./hands
import ./log
import ./machines
import ./owing
import ./promises
import ./rows { Hand, PutBackTick }
import ./state { State }
import ./ticks
import ./undoing
import ./values { PutBackMinutes }

const time_to_take_back = 1h

pub data PutBack {
  key id: Text,  // its step's
  step_name: Text,
  words: Text,
  minutes: PutBackMinutes,
  is_safety_step: Bool,
  needed_by: List<Text>,  // the colleagues whose fix in hand needs the step in place
  done: Done?,            // none while it's owed
}

// A tick that can still be taken back.
pub data Done { tick_id: Text, by: Text, time_left: Milliseconds }

// Like any undo, this always works, and changes nothing if the step is back already.
export mutation tick(edit db: State, edit tx: Tx, breakdown_id: Text, preparation_id: Text) {
  spec machine = promises.machine_of(old db, breakdown_id)
  claim succeeds
    == ((old db).breakdowns.row(breakdown_id) is not none
      and checklist.has_id((old db).preparations, preparation_id))
  claim if succeeds { not promises.owes(db, machine, preparation_id) }

  // No other step changes, and no other machine.
  claim every key: (Text, Text) {
    identical(db.ticks.row(key), (old db).ticks.row(key))
      or (key.1 == preparation_id and promises.machine_of(old db, key.0) == machine)
  }

  claim identical(db, old db) or owing.is_put_back(old db, db, breakdown_id, preparation_id)

  // It can then be taken back here, and no other offer has changed.
  claim if succeeds and promises.owes(old db, machine, preparation_id) {
    promises.offer(db, breakdown_id, preparation_id, tx.now) is some(it)
      and it.by == tx.user_id
      and it.at == tx.now
  }

  claim every key: (Text, Text) {
    identical(db.put_back_ticks.row(key), (old db).put_back_ticks.row(key))
      or (machine == key.0 and key.1 == preparation_id)
  }

  breakdown = access.breakdown(db, breakdown_id)
  preparation = access.preparation(db, preparation_id)
  if not owing.step_ids(db, breakdown_id).has(preparation_id) { return }

  key = (machines.machine_of(db, breakdown_id), copy preparation_id)
  sources = owing.sources(db, key.0, preparation_id)
  log.add(edit db, edit tx, breakdown_id, :put_back(preparation.details.put_back_words()))
  if breakdown.end is none {
    undoing.undo(edit db, edit tx, breakdown_id, preparation, :put_back_here)
  }

  undoing.undo_on_others(edit db, edit tx, breakdown_id, [preparation], is_ending: false)
  owing.settle(edit db, breakdown_id, preparation_id)
  id = tx.new_id()
  db.put_back_ticks.put(key, PutBackTick { id, breakdown_id, by: tx.user_id, at: tx.now, sources })
}

// The machine owes the step again, but it's only in place once someone ticks it. `tick_id` stops a
// press that was held up from taking back a later tick.
export mutation take_back(
  edit db: State,
  edit tx: Tx,
  breakdown_id: Text,
  preparation_id: Text,
  tick_id: Text,
) {
  spec own_machine = promises.machine_of(old db, breakdown_id)
  claim succeeds
    == (checklist.has_id((old db).preparations, preparation_id)
      and promises.offer(old db, breakdown_id, preparation_id, (old tx).now)?.id == tick_id)
  claim if fails { identical(db, old db) }
  claim if succeeds { promises.owes(db, own_machine, preparation_id) }

  // No result or downtime changes, and the board never comes to say that the power is cut.
  claim identical(db, State { ..old db, left: db.left, log: db.log })

  // No other step changes, and no other machine.
  claim owing.changes_only(old db, db, own_machine, preparation_id)

  claim log.has_only_grown(old db, db, tx)
  claim if succeeds {
    any key: (Text, Text) {
      key.0 == breakdown_id
        and (old db).log.row(key) is none
        and db.log.row(key)?.event is some(:put_back_taken_back(_))
    }
  }

  _ = access.breakdown(db, breakdown_id)
  words = access.preparation(db, preparation_id).details.put_back_words()
  machine = machines.machine_of(db, breakdown_id)
  latest = db.put_back_ticks.get((machine, preparation_id))
    else fail calls.invalid(why_not_latest(db, tick_id, words))
  if latest.id != tick_id or latest.breakdown_id != breakdown_id {
    fail calls.invalid(why_not_latest(db, tick_id, words))
  }

  if owing.step_ids(db, breakdown_id).has(preparation_id) {
    fail calls.invalid("“{words}” is owed again already, so there's nothing to take back.")
  }

  if tx.now - latest.at > time_to_take_back {
    fail calls.invalid("“{words}” was ticked over an hour ago, so it can't be taken back.")
  }

  log.add(edit db, edit tx, breakdown_id, :put_back_taken_back(words))
  owing.leave_again(edit db, breakdown_id, preparation_id, latest.sources)
}

// A tick that's still saved is under the machine that its breakdown was on at the time.
fn why_not_latest(db: State, tick_id: Text, words: Str) -> Text {
  if db.put_back_ticks.count_by(it => it.id, tick_id) > 0 {
    "This fault has moved to another machine since “{words}” was ticked, so that can't be taken back."
  } else {
    "“{words}” has been owed again since that tick, so it can't be taken back."
  }
}

// The last breakdown of a machine that still owes some steps.
pub data Unfinished { key id: Text, machine: Text, title: Text, steps: Int, minutes: Int }

// The machines that owe a step and have no breakdown going on, by name.
export query unfinished(_: User, db: State) -> List<Unfinished> {
  fault_ids = Set.of(db.left.all().keys().map(key => key.0)).keys()
  owing_machines = Set.of(fault_ids.map(id => machines.key(access.fault(db, id).details)))
  owing_machines.keys().sorted().filter_map(machine => {
    id = try machines.last_to_end(db, machine)
    (fault, steps) = (machines.fault_of(db, id), owing.steps(db, id))
    Unfinished {
      id,
      machine: fault.machine,
      title: fault.title,
      steps: steps.size,
      minutes: steps.sum(it => it.details.put_back_minutes),
    }
  })
}

// All that this breakdown's machine owes, and the put-backs that can be taken back here, as
// `user_id` is shown them.
pub fn shown_on(db: State, user_id: Str, breakdown_id: Text, now: Moment) -> List<PutBack> {
  claim promises.are_all_rows(db, breakdown_id, now, result)

  colleagues = at_work_or_warned(db, breakdown_id).filter(hand => hand.user_id != user_id)
  needs = colleagues.map(hand => (copy hand.user_id, steps_in_hand(db, hand)))
  (machine, owed) = (machines.machine_of(db, breakdown_id), owing.step_ids(db, breakdown_id))
  rows = owed_or_just_put_back(db, breakdown_id, machine, owed, now).map(step => PutBack {
    id: step.id,
    step_name: step.details.name,
    words: step.details.put_back_words(),
    minutes: step.details.put_back_minutes,
    is_safety_step: step.details.is_safety_step,
    needed_by: Set.of(needs.filter(it => it.1.has(step.id)).map(it => it.0))
      .map(id => account.name_of(db, id)),
    done: if owed.has(step.id) { none } else { done_on(db, breakdown_id, machine, step, now) },
  })

  prove every it in rows { promises.is_row(db, breakdown_id, now, it) }
  prove promises.are_put_backs(db, rows)
  rows
}

fn owed_or_just_put_back(
  db: State,
  breakdown_id: Text,
  machine: Text,
  owed: Set<Text>,
  now: Moment,
) -> List<Preparation> {
  proved require promises.machine_of(db, breakdown_id) == machine
  proved require every id: Text { owed.has(id) == promises.owes(db, machine, id) }
  claim every step in result {
    db.preparations.has(step) and promises.has_row(db, breakdown_id, step.id, now)
  }

  claim every step in db.preparations {
    checklist.has_id(result, step.id) == promises.has_row(db, breakdown_id, step.id, now)
  }

  claim every later in 0..result.size {
    every earlier in 0..later {
      promises.is_listed_above(db, result[later].id, result[earlier].id)
    }
  }

  var ids = Set<Text>()
  for at, step in db.preparations {
    invariant every id: Text {
      ids.has(id)
        == (checklist.has_id(db.preparations[..at], id)
          and promises.has_row(db, breakdown_id, id, now))
    }

    if owed.has(step.id) or done_on(db, breakdown_id, machine, step, now) is not none {
      ids.add(step.id)
    }
  }

  owing.in_put_back_order(db, ids)
}

// Those whose steps are in place on none of the machine's open breakdowns.
pub fn left_over(db: State, breakdown_id: Text, owed: [PutBack]) -> List<PutBack> {
  claim if promises.is_all_owed(db, breakdown_id, owed) {
    promises.is_all_left_over(db, breakdown_id, result)
  }

  open = machines.open_on(db, machines.machine_of(db, breakdown_id))
  placed = open.flat_map(id => ticks.shown_in_place_on(db, id))
  prove every step in db.preparations {
    placed.has(step.id) == any id: Text { open.has(id) and promises.is_in_place(db, id, step) }
  }

  placed_ids = Set.of(placed)
  owed.filter(it => not placed_ids.has(it.id))
}

// The step's latest put-back on the machine, if that was ticked here within the hour.
fn done_on(db: State, breakdown_id: Text, machine: Text, step: Preparation, now: Moment) -> Done? {
  proved require promises.machine_of(db, breakdown_id) == machine
  claim promises.owes(db, machine, step.id)
    or match promises.offer(db, breakdown_id, step.id, now) {
      some(tick) => result?.tick_id == tick.id and result?.by == (db.names.row(tick.by) else "")
      none => result is none
    }

  latest = try db.put_back_ticks.get((machine, step.id))
  age = now - latest.at
  if latest.breakdown_id != breakdown_id or age > time_to_take_back { return none }
  Done {
    tick_id: latest.id,
    by: account.name_of(db, latest.by),
    time_left: time_to_take_back - age,
  }
}

// Whom a put-back may name. Beside those at work, it's those whom this breakdown's ending warned,
// even once all is put back, so that no row changes its height as it's ticked.
fn at_work_or_warned(db: State, breakdown_id: Text) -> List<Hand> {
  machine = machines.machine_of(db, breakdown_id)
  hands.at_work(db, machine, machines.open_on(db, machine)) + hands.warned_of(db, breakdown_id)
}

fn steps_in_hand(db: State, hand: Hand) -> Set<Text> {
  fix = db.fixes.get(hand.fix_id) else panic("a fix is never deleted")
  Set.of(attempts.steps_of(db, fix).map(step => step.id))
}
