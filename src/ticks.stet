// Which preparations are in place on a breakdown.
import calls
import server/backend { Tx }
import ./access
import ./account
import ./checklist { Checklist, Preparation }
import ./log
import ./machines
import ./owing
import ./promises
import ./rows { Elsewhere, Tick, TickSource }
import ./state { State }

pub type Ticks = Map<Text, Tick>  // by preparation

// A preparation as it stands on one breakdown.
pub data Step {
  key id: Text,
  name: Text,
  minutes: Int,
  instructions: Text,
  is_safety_step: Bool,
  revision: Int,     // This goes up whenever it's ticked, undone or cleared.
  was_ticked: Bool,  // A person has ticked it, though it may have been undone since.
  in_place: Placed?,
}

pub data Placed { by: Text, at: Moment }

// `seen_revision` stops a tick that was held up from saying that the power is cut, when someone has
// put it back on since.
export mutation tick(
  edit db: State,
  edit tx: Tx,
  breakdown_id: Text,
  preparation_id: Text,
  seen_revision: Int,
) {
  claim db.ticks.differs_only_at((old db).ticks, (breakdown_id, preparation_id))
  claim every listed in db.preparations {
    if listed.id == preparation_id {
      // It's refused just if it's late, or something that it needs isn't in place.
      succeeds
          == (promises.is_in_place(old db, breakdown_id, listed)
            or may_tick(old db, breakdown_id, listed, seen_revision))
        and if succeeds { promises.is_in_place(db, breakdown_id, listed) }
    }
  }

  _ = access.open_breakdown(db, breakdown_id)
  preparation = access.preparation(db, preparation_id)
  ticked = on(db, breakdown_id)
  if is_in_place(ticked, preparation) { return }
  if ticked.get(preparation_id) is some(latest) and latest.revision != seen_revision {
    fail calls.invalid(why_tick_again(db, latest, preparation))
  }

  if first_missing(db, ticked, preparation) is some(missing) {
    fail calls.invalid("“{missing.details.name}” has to be in place first.")
  }

  save(edit db, edit tx, breakdown_id, preparation, :person, is_in_place: true)
}

spec fn may_tick(db: State, breakdown_id: Text, listed: Preparation, seen_revision: Int) -> Bool {
  promises.is_going_on(db, breakdown_id)
    and (db.ticks.row((breakdown_id, listed.id))?.revision else seen_revision) == seen_revision
    and every needed in checklist.steps_for(db.preparations, listed.details.needs) {
      promises.is_in_place(db, breakdown_id, needed)
    }
}

fn why_tick_again(db: State, latest: Tick, preparation: Preparation) -> Text {
  (name, step_name) = (account.name_of(db, latest.by), preparation.details.name)
  if latest.source is :reopening {
    "{name} has reopened this breakdown. Check “{step_name}”, and tick it again."
  } else if latest.source is :attempt and preparation.details.is_safety_step {
    "“{step_name}” has become a safety step. Check it, and tick it again."
  } else {
    "{name} has undone “{step_name}”. Check it, and tick it again."
  }
}

// Nothing stands in the way of this, since the board mustn't go on saying that the power is cut
// when it isn't.
export mutation untick(edit db: State, edit tx: Tx, breakdown_id: Text, preparation_id: Text) {
  // No other step changes, and no other machine.
  claim every key: (Text, Text) {
    identical(db.ticks.row(key), (old db).ticks.row(key))
      or (key.1 == preparation_id
        and (key.0 == breakdown_id or promises.is_beside(db, breakdown_id, key.0)))
  }

  claim identical(db, old db) or owing.is_put_back(old db, db, breakdown_id, preparation_id)

  // It makes no offer to take it back.
  claim every key: (Text, Text) {
    identical(db.put_back_ticks.row(key), (old db).put_back_ticks.row(key))
      or (key.1 == preparation_id and db.put_back_ticks.row(key) is none)
  }

  claim succeeds
    == (db.breakdowns.row(breakdown_id) is some(breakdown)
      and breakdown.end is none
      and checklist.has_id(db.preparations, preparation_id))
  claim if succeeds {
    db.ticks.row((breakdown_id, preparation_id))?.is_in_place != true
  }

  _ = access.open_breakdown(db, breakdown_id)
  preparation = access.preparation(db, preparation_id)
  if db.ticks.get((breakdown_id, preparation_id)) is some(latest) and latest.is_in_place {
    save(edit db, edit tx, breakdown_id, preparation, latest.source, is_in_place: false)
    undo_on_others(edit db, edit tx, breakdown_id, [preparation], is_ending: false)
    owing.settle(edit db, breakdown_id, preparation_id)
  }
}

// Undoes these steps on the other open breakdowns of this one's machine.
pub fn undo_on_others(
  edit db: State,
  edit tx: Tx,
  breakdown_id: Text,
  steps: [Preparation],
  is_ending: Bool,
) {
  claim identical(db, State { ..old db, ticks: db.ticks, log: db.log })
  claim log.has_only_grown(old db, db, tx)
  claim every key: (Text, Text) {
    if promises.is_beside(old db, breakdown_id, key.0) and checklist.has_id(steps, key.1) {
      is_undone(old db, tx, key, db.ticks.row(key))
    } else {
      identical(db.ticks.row(key), (old db).ticks.row(key))
    }
  }

  cause = Elsewhere { by: tx.user_id, fault: machines.fault_of(db, breakdown_id).title, is_ending }
  others = machines.others_open(db, breakdown_id)
  for done, other_id in others {
    invariant every key: (Text, Text) {
      if others[..done].has(key.0) and checklist.has_id(steps, key.1) {
        is_undone(old db, tx, key, db.ticks.row(key))
      } else {
        identical(db.ticks.row(key), (old db).ticks.row(key))
      }
    }

    for at, step in steps {
      invariant every key: (Text, Text) {
        if (others[..done].has(key.0) and checklist.has_id(steps, key.1))
            or (key.0 == other_id and checklist.has_id(steps[..at], key.1)) {
          is_undone(old db, tx, key, db.ticks.row(key))
        } else {
          identical(db.ticks.row(key), (old db).ticks.row(key))
        }
      }

      undo_from(edit db, edit tx, other_id, step, cause)
    }
  }
}

// `latest` is a fresh undo of the tick that `before` has under this key.
pub spec fn is_undone(before: State, tx: Tx, key: (Text, Text), latest: Tick?) -> Bool {
  earlier = before.ticks.row(key)
  latest is some(it)
    and not it.is_in_place
    and it.by == tx.user_id
    and it.at == tx.now
    and it.revision > (earlier?.revision else 0)
    and (it.source == :person) == (earlier?.source == :person)
    and if earlier is some(was) {
      if was.is_in_place {
        promises.are_under_way(before, key.0, it.counts_for)
      } else {
        identical(it.counts_for, was.counts_for)
      }
    }
}

// Even a step that isn't in place gets a new revision, in case a tick is still on its way. If
// it's undone from this breakdown itself, that's for the caller to log.
pub fn undo_from(
  edit db: State,
  edit tx: Tx,
  breakdown_id: Text,
  step: Preparation,
  elsewhere: Elsewhere?,
) {
  claim identical(db, State { ..old db, ticks: db.ticks, log: db.log })
  claim log.has_only_grown(old db, db, tx)
  claim db.ticks.differs_only_at((old db).ticks, (breakdown_id, step.id))
  claim is_undone(old db, tx, (breakdown_id, step.id), db.ticks.row((breakdown_id, step.id)))

  key = (copy breakdown_id, copy step.id)
  var tick = db.ticks.get(key)
    else Tick { is_in_place: false, by: tx.user_id, at: tx.now, revision: 0, source: :elsewhere }
  if tick.is_in_place {
    tick.undone_from = elsewhere
    tick.counts_for = fixes_under_way(db, breakdown_id)
    if elsewhere is some(cause) {
      log.add(
        edit db,
        edit tx,
        breakdown_id,
        if cause.is_ending {
          :undone_by_ending(step.details.name, cause.fault)
        } else {
          :undone_from(step.details.name, cause.fault)
        },
      )
    }
  } else if tick.source is :reopening {
    tick.source = :elsewhere
  }

  revision = tick.revision + 1
  db.ticks.put(key, Tick { ..tick, is_in_place: false, by: tx.user_id, at: tx.now, revision })
}

// Even a step that was never ticked gets a new revision, in case a tick is still on its way.
pub fn clear_all(edit db: State, edit tx: Tx, breakdown_id: Text) {
  spec before = db.ticks
  steps = copy db.preparations
  for done, step in steps {
    invariant every key: (Text, Text) {
      identical(db.ticks.row(key), before.row(key))
        or is_cleared(db.ticks.row(key), before.row(key))
    }

    invariant every earlier in steps[..done] {
      is_cleared(db.ticks.row((breakdown_id, earlier.id)), before.row((breakdown_id, earlier.id)))
    }

    save(edit db, edit tx, breakdown_id, step, :reopening, is_in_place: false)
  }
}

spec fn is_cleared(latest: Tick?, earlier: Tick?) -> Bool {
  latest is some(it)
    and not it.is_in_place
    and it.source is :reopening
    and it.revision > (earlier?.revision else 0)
}

// A fix that has been tried shows that its preparations were done. But only a person's tick says
// that a safety step is in place, or overrules someone's undo.
pub fn taken_as_done(db: State, breakdown_id: Text, steps: [Preparation]) -> List<Preparation> {
  claim every step in result { steps.has(step) and not step.details.is_safety_step }

  ticked = on(db, breakdown_id)
  var done = List<Preparation>()
  for step in steps {
    if step.details.is_safety_step { continue }
    is_untouched = ticked.get(step.id)?.source is none | some(:reopening)
    has_its_needs = checklist.steps_for(db.preparations, step.details.needs)
      .all(needed => is_in_place(ticked, needed) or checklist.has_id(done, needed.id))
    if is_untouched and has_its_needs { done.push(step) }
  }

  done
}

pub fn tick_ordinary_steps(edit db: State, edit tx: Tx, breakdown_id: Text, steps: [Preparation]) {
  claim every key: (Text, Text) {
    identical(db.ticks.row(key), (old db).ticks.row(key))
      or steps.any(it => it.id == key.1 and not it.details.is_safety_step)
  }

  for step in taken_as_done(db, breakdown_id, steps) {
    invariant every key: (Text, Text) {
      identical(db.ticks.row(key), (old db).ticks.row(key))
        or (db.ticks.row(key)?.source == :attempt and db.ticks.row(key)?.is_in_place == true)
    }

    save(edit db, edit tx, breakdown_id, step, :attempt, is_in_place: true)
  }
}

// For a preparation that's now a safety step. People's own ticks stand.
pub fn drop_attempts_ticks(edit db: State, edit tx: Tx, preparation_id: Text, name: Text) {
  for (breakdown_id, _) in db.breakdowns.all_by(it => it.open).to_list() {
    invariant owing.keeps_all(old db, db)
    invariant every other: (Text, Text) {
      identical(db.ticks.row(other), (old db).ticks.row(other))
        or (db.ticks.row(other)?.source == :attempt
          and db.breakdowns.row(other.0) is some(it)
          and db.left.row((it.fault_id, other.1)) is not none)
    }

    key = (copy breakdown_id, copy preparation_id)
    latest = db.ticks.get(key) else continue
    if latest.is_in_place and latest.source is :attempt {
      owing.leave(edit db, breakdown_id, [preparation_id])
      put(edit db, tx, key, :attempt, is_in_place: false)
      log.add(edit db, edit tx, breakdown_id, :needs_tick(name))
    }
  }
}

fn save(
  edit db: State,
  edit tx: Tx,
  breakdown_id: Str,
  preparation: Preparation,
  source: TickSource,
  is_in_place: Bool,
) {
  key = (Text(breakdown_id), copy preparation.id)
  was_in_place = db.ticks.get(key)?.is_in_place == true
  put(edit db, tx, key, source, is_in_place)
  name = preparation.details.name
  if is_in_place {
    log.add(edit db, edit tx, breakdown_id, :ticked(name))
  } else if was_in_place {
    log.add(edit db, edit tx, breakdown_id, :unticked(name))
  }
}

fn put(edit db: State, tx: Tx, key: (Text, Text), source: TickSource, is_in_place: Bool) {
  revision = (db.ticks.get(key)?.revision else 0) + 1
  var tick = Tick { is_in_place, by: tx.user_id, at: tx.now, revision, source }
  if source is :person and not is_in_place { tick.counts_for = fixes_under_way(db, key.0) }
  db.ticks.put(key, tick)
}

// The fixes that are in someone's hand, or have been tried.
fn fixes_under_way(db: State, breakdown_id: Text) -> Set<Text> {
  claim promises.are_under_way(db, breakdown_id, result)

  tried = db.attempts.keys_in(:under(breakdown_id)).map(key => key.1)
  held = db.hands.keys_in(:under(breakdown_id)).filter_map(key => db.hands.get(key))
  prove every fix_id: Text {
    tried.has(fix_id) == (db.attempts.row((breakdown_id, fix_id)) is not none)
  }

  prove every fix_id: Text {
    held.has(fix_id)
      == any key: (Text, Text) { key.0 == breakdown_id and db.hands.row(key) == fix_id }
  }

  Set.of(held + tried)
}

// An undone tick still counts for some fixes, as the power has to go back on to test one.
pub fn counts_for(latest: Tick?, fix_id: Str) -> Bool {
  latest is some(tick)
    and tick.source is :person
    and (tick.is_in_place or tick.counts_for.has(fix_id))
}

pub fn on(db: State, breakdown_id: Text) -> Ticks {
  claim every id: Text { identical(result.get(id), db.ticks.row((breakdown_id, id))) }

  Map.of(db.ticks.all().under(breakdown_id).to_list(), ((key, tick)) => (copy key.1, copy tick))
}

// An attempt's tick never does for a safety step, even in rows that an earlier release saved.
pub fn is_in_place(ticks: Ticks, preparation: Preparation) -> Bool {
  latest = ticks.get(preparation.id) else return false
  latest.is_in_place and (latest.source is :person or not preparation.details.is_safety_step)
}

// Whether it has been in place since the breakdown started, or was last reopened.
pub fn has_been_in_place(ticks: Ticks, preparation_id: Str) -> Bool {
  ticks.get(preparation_id) is some(latest) and latest.source is :person | :attempt
}

// Returns something that this preparation needs, even indirectly, and that isn't in place.
pub fn first_missing(db: State, ticks: Ticks, preparation: Preparation) -> Preparation? {
  needed = checklist.steps_for(db.preparations, preparation.details.needs)
  needed.first_where(step => not is_in_place(ticks, step))
}

pub fn ids_in_place(listed: Checklist, ticks: Ticks) -> List<Text> {
  claim every it in listed { result.has(it.id) == is_in_place(ticks, it) }

  listed.filter(it => is_in_place(ticks, it)).map(it => it.id)
}

pub fn as_steps(db: State, ticks: Ticks, preparations: [Preparation]) -> List<Step> {
  claim result.size == preparations.size
  claim every i in 0..result.size {
    promises.describes(result[i], preparations[i])
      and (result[i].in_place is not none) == is_in_place(ticks, preparations[i])
  }

  claim every it in result { promises.shows_tick(db, it, ticks.get(it.id)) }
  claim promises.minutes_to_prepare(result)
    == preparations.filter(it => not is_in_place(ticks, it)).sum(it => it.details.minutes)
  claim if checklist.is_in_order(preparations) and preparations.all(it => db.preparations.has(it)) {
    promises.is_checklist(db, result)
  }

  preparations.map(it => step(db, ticks, it))
}

fn step(db: State, ticks: Ticks, preparation: Preparation) -> Step {
  claim promises.describes(result, preparation)
  claim promises.shows_tick(db, result, ticks.get(preparation.id))

  latest = ticks.get(preparation.id)
  Step {
    id: preparation.id,
    name: preparation.details.name,
    minutes: preparation.details.minutes,
    instructions: preparation.details.instructions,
    is_safety_step: preparation.details.is_safety_step,
    revision: latest?.revision else 0,
    was_ticked: latest?.source == :person,
    in_place: if latest is some(tick) and is_in_place(ticks, preparation) {
      Placed { by: account.name_of(db, tick.by), at: tick.at }
    } else {
      none
    },
  }
}
