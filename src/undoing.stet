// Taking ticks away. Whatever the cause, that's done by `undo`.
import server/backend { Tx }
import ./checklist { Preparation }
import ./log
import ./machines
import ./owing
import ./promises
import ./rows { Elsewhere, Event, Tick }
import ./state { State }

pub type Cause =
  | unticked_here
  | put_back_here
  | elsewhere(Elsewhere)  // an undo, a put-back or an ending on another breakdown of the machine
  | reopening
  | made_a_safety_step

// Even a step that isn't in place gets a new revision, in case a tick is still on its way.
pub fn undo(edit db: State, edit tx: Tx, breakdown_id: Text, step: Preparation, cause: Cause) {
  claim identical(db, State { ..old db, ticks: db.ticks, log: db.log })
  claim log.has_only_grown(old db, db, tx)
  claim db.ticks.differs_only_at((old db).ticks, (breakdown_id, step.id))
  claim if cause is :reopening {
    is_cleared(db.ticks.row((breakdown_id, step.id)), (old db).ticks.row((breakdown_id, step.id)))
  } else {
    is_undone(old db, tx, (breakdown_id, step.id), db.ticks.row((breakdown_id, step.id)))
  }

  key = (copy breakdown_id, copy step.id)
  var tick = db.ticks.get(key)
    else Tick { is_in_place: false, by: tx.user_id, at: tx.now, revision: 0, source: :elsewhere }
  if tick.is_in_place and log_line(cause, step.details.name) is some(event) {
    log.add(edit db, edit tx, breakdown_id, event)
  }

  if cause is :reopening {
    // It's as if nothing had been ticked or undone.
    tick = Tick { ..tick, source: :reopening, undone_from: none, counts_for: Set() }
  } else if tick.is_in_place {
    tick.undone_from = if cause is :elsewhere(it) { it } else { none }
    tick.counts_for = fixes_under_way(db, breakdown_id)
  } else if tick.source is :reopening {
    // So that recording a failure doesn't take it as untouched, and tick it.
    tick.source = :elsewhere
  }

  revision = tick.revision + 1
  db.ticks.put(key, Tick { ..tick, is_in_place: false, by: tx.user_id, at: tx.now, revision })
}

// What the log says of a step that was in place.
fn log_line(cause: Cause, name: Text) -> Event? {
  match cause {
    :unticked_here | :reopening => :unticked(name)
    :put_back_here => none  // A put-back has its own line, whether or not its step was in place.
    :elsewhere(it) if it.is_ending => :undone_by_ending(name, it.fault)
    :elsewhere(it) => :undone_from(name, it.fault)
    :made_a_safety_step => :needs_tick(name)
  }
}

// The fixes that are in someone's hand, or have been tried.
fn fixes_under_way(db: State, breakdown_id: Text) -> Set<Text> {
  claim promises.are_under_way(db, breakdown_id, result)

  tried = db.attempts.keys_in(:under(breakdown_id)).map(key => key.1)
  held = db.hands.keys_in(:under(breakdown_id)).filter_map(key => db.hands.get(key))
  prove every fix_id: Text {
    tried.has(fix_id) == (db.attempts.row((breakdown_id, fix_id)) is not none)
  }

  prove every fix_id: Text {
    held.has(fix_id)
      == any key: (Text, Text) { key.0 == breakdown_id and db.hands.row(key) == fix_id }
  }

  Set.of(held + tried)
}

// `latest` is a fresh undo of the tick that `before` has under this key.
pub spec fn is_undone(before: State, tx: Tx, key: (Text, Text), latest: Tick?) -> Bool {
  earlier = before.ticks.row(key)
  latest is some(it)
    and not it.is_in_place
    and it.by == tx.user_id
    and it.at == tx.now
    and it.revision > (earlier?.revision else 0)
    and (it.source == :person) == (earlier?.source == :person)
    and if earlier is some(was) {
      if was.is_in_place {
        promises.are_under_way(before, key.0, it.counts_for)
      } else {
        identical(it.counts_for, was.counts_for)
      }
    }
}

spec fn is_cleared(latest: Tick?, earlier: Tick?) -> Bool {
  latest is some(it)
    and not it.is_in_place
    and it.source is :reopening
    and it.revision > (earlier?.revision else 0)
}

// Undoes these steps on the other open breakdowns of this one's machine.
pub fn undo_on_others(
  edit db: State,
  edit tx: Tx,
  breakdown_id: Text,
  steps: [Preparation],
  is_ending: Bool,
) {
  claim identical(db, State { ..old db, ticks: db.ticks, log: db.log })
  claim log.has_only_grown(old db, db, tx)
  claim every key: (Text, Text) {
    if promises.is_beside(old db, breakdown_id, key.0) and checklist.has_id(steps, key.1) {
      is_undone(old db, tx, key, db.ticks.row(key))
    } else {
      identical(db.ticks.row(key), (old db).ticks.row(key))
    }
  }

  elsewhere = Elsewhere {
    by: tx.user_id,
    fault: machines.fault_of(db, breakdown_id).title,
    is_ending,
  }

  others = machines.others_open(db, breakdown_id)
  for done, other_id in others {
    invariant every key: (Text, Text) {
      if others[..done].has(key.0) and checklist.has_id(steps, key.1) {
        is_undone(old db, tx, key, db.ticks.row(key))
      } else {
        identical(db.ticks.row(key), (old db).ticks.row(key))
      }
    }

    for at, step in steps {
      invariant every key: (Text, Text) {
        if (others[..done].has(key.0) and checklist.has_id(steps, key.1))
            or (key.0 == other_id and checklist.has_id(steps[..at], key.1)) {
          is_undone(old db, tx, key, db.ticks.row(key))
        } else {
          identical(db.ticks.row(key), (old db).ticks.row(key))
        }
      }

      undo(edit db, edit tx, other_id, step, :elsewhere(elsewhere))
    }
  }
}

// For a breakdown that has been reopened.
pub fn clear_all(edit db: State, edit tx: Tx, breakdown_id: Text) {
  spec before = db.ticks
  steps = copy db.preparations
  for done, step in steps {
    invariant every key: (Text, Text) {
      identical(db.ticks.row(key), before.row(key))
        or is_cleared(db.ticks.row(key), before.row(key))
    }

    invariant every earlier in steps[..done] {
      is_cleared(db.ticks.row((breakdown_id, earlier.id)), before.row((breakdown_id, earlier.id)))
    }

    undo(edit db, edit tx, breakdown_id, step, :reopening)
  }
}

// For a preparation that's now a safety step. People's own ticks stand.
pub fn drop_attempts_ticks(edit db: State, edit tx: Tx, step: Preparation) {
  for (breakdown_id, _) in db.breakdowns.all_by(it => it.open).to_list() {
    invariant owing.keeps_all(old db, db)
    invariant every other: (Text, Text) {
      identical(db.ticks.row(other), (old db).ticks.row(other))
        or (db.ticks.row(other)?.source == :attempt
          and db.breakdowns.row(other.0) is some(it)
          and db.left.row((it.fault_id, other.1)) is not none)
    }

    latest = db.ticks.get((breakdown_id, step.id)) else continue
    if latest.is_in_place and latest.source is :attempt {
      owing.leave(edit db, breakdown_id, [step.id])
      undo(edit db, edit tx, breakdown_id, step, :made_a_safety_step)
    }
  }
}
