// Ticking and unticking a step, and reading which are in place on a breakdown.
import calls
import server/backend { Tx }
import ./access
import ./account
import ./checklist { Checklist, Preparation }
import ./log
import ./owing
import ./promises
import ./rows { Tick, TickSource }
import ./state { State }
import ./undoing

pub type Ticks = Map<Text, Tick>  // by preparation

// `seen_revision` stops a tick that was held up from saying that the power is cut, when someone has
// put it back on since.
export mutation tick(
  edit db: State,
  edit tx: Tx,
  breakdown_id: Text,
  preparation_id: Text,
  seen_revision: Int,
) {
  claim db.ticks.differs_only_at((old db).ticks, (breakdown_id, preparation_id))
  claim every listed in db.preparations {
    if listed.id == preparation_id {
      // It's refused just if it's late, or something that it needs isn't in place.
      succeeds
          == (promises.is_in_place(old db, breakdown_id, listed)
            or may_tick(old db, breakdown_id, listed, seen_revision))
        and if succeeds { promises.is_in_place(db, breakdown_id, listed) }
    }
  }

  _ = access.open_breakdown(db, breakdown_id)
  preparation = access.preparation(db, preparation_id)
  ticked = on(db, breakdown_id)
  if is_in_place(ticked, preparation) { return }
  if ticked.get(preparation_id) is some(latest) and latest.revision != seen_revision {
    fail calls.invalid(why_tick_again(db, latest, preparation))
  }

  if first_missing(db, ticked, preparation) is some(missing) {
    fail calls.invalid("“{missing.details.name}” has to be in place first.")
  }

  put_in_place(edit db, edit tx, breakdown_id, preparation, :person)
}

spec fn may_tick(db: State, breakdown_id: Text, listed: Preparation, seen_revision: Int) -> Bool {
  promises.is_going_on(db, breakdown_id)
    and (db.ticks.row((breakdown_id, listed.id))?.revision else seen_revision) == seen_revision
    and every needed in checklist.steps_for(db.preparations, listed.details.needs) {
      promises.is_in_place(db, breakdown_id, needed)
    }
}

fn why_tick_again(db: State, latest: Tick, preparation: Preparation) -> Text {
  (name, step_name) = (account.name_of(db, latest.by), preparation.details.name)
  if latest.source is :reopening {
    "{name} has reopened this breakdown. Check “{step_name}”, and tick it again."
  } else if latest.source is :attempt and preparation.details.is_safety_step {
    "“{step_name}” has become a safety step. Check it, and tick it again."
  } else {
    "{name} has undone “{step_name}”. Check it, and tick it again."
  }
}

// Nothing stands in the way of this, since the board mustn't go on saying that the power is cut
// when it isn't.
export mutation untick(edit db: State, edit tx: Tx, breakdown_id: Text, preparation_id: Text) {
  // No other step changes, and no other machine.
  claim every key: (Text, Text) {
    identical(db.ticks.row(key), (old db).ticks.row(key))
      or (key.1 == preparation_id
        and (key.0 == breakdown_id or promises.is_beside(db, breakdown_id, key.0)))
  }

  claim identical(db, old db) or owing.is_put_back(old db, db, breakdown_id, preparation_id)

  // It makes no offer to take it back.
  claim every key: (Text, Text) {
    identical(db.put_back_ticks.row(key), (old db).put_back_ticks.row(key))
      or (key.1 == preparation_id and db.put_back_ticks.row(key) is none)
  }

  claim succeeds
    == (db.breakdowns.row(breakdown_id) is some(breakdown)
      and breakdown.end is none
      and checklist.has_id(db.preparations, preparation_id))
  claim if succeeds {
    db.ticks.row((breakdown_id, preparation_id))?.is_in_place != true
  }

  _ = access.open_breakdown(db, breakdown_id)
  preparation = access.preparation(db, preparation_id)
  if db.ticks.get((breakdown_id, preparation_id))?.is_in_place == true {
    undoing.undo(edit db, edit tx, breakdown_id, preparation, :unticked_here)
    undoing.undo_on_others(edit db, edit tx, breakdown_id, [preparation], is_ending: false)
    owing.settle(edit db, breakdown_id, preparation_id)
  }
}

pub fn put_in_place(
  edit db: State,
  edit tx: Tx,
  breakdown_id: Text,
  step: Preparation,
  source: TickSource,
) {
  key = (copy breakdown_id, copy step.id)
  revision = (db.ticks.get(key)?.revision else 0) + 1
  db.ticks.put(key, Tick { is_in_place: true, by: tx.user_id, at: tx.now, revision, source })
  log.add(edit db, edit tx, breakdown_id, :ticked(step.details.name))
}

// ## Reading the ticks

// An undone tick still counts for some fixes, as the power has to go back on to test one.
pub fn counts_for(latest: Tick?, fix_id: Str) -> Bool {
  latest is some(tick)
    and tick.source is :person
    and (tick.is_in_place or tick.counts_for.has(fix_id))
}

pub fn on(db: State, breakdown_id: Text) -> Ticks {
  claim every id: Text { identical(result.get(id), db.ticks.row((breakdown_id, id))) }

  Map.of(db.ticks.all().under(breakdown_id).to_list(), ((key, tick)) => (copy key.1, copy tick))
}

// An attempt's tick never does for a safety step, even in rows that an earlier release saved.
pub fn is_in_place(ticks: Ticks, preparation: Preparation) -> Bool {
  latest = ticks.get(preparation.id) else return false
  latest.is_in_place and (latest.source is :person or not preparation.details.is_safety_step)
}

// Whether it has been in place since the breakdown started, or was last reopened.
pub fn has_been_in_place(ticks: Ticks, preparation_id: Str) -> Bool {
  ticks.get(preparation_id) is some(latest) and latest.source is :person | :attempt
}

// Returns something that this preparation needs, even indirectly, and that isn't in place.
pub fn first_missing(db: State, ticks: Ticks, preparation: Preparation) -> Preparation? {
  needed = checklist.steps_for(db.preparations, preparation.details.needs)
  needed.first_where(step => not is_in_place(ticks, step))
}

pub fn ids_in_place(listed: Checklist, ticks: Ticks) -> List<Text> {
  claim every it in listed { result.has(it.id) == is_in_place(ticks, it) }

  listed.filter(it => is_in_place(ticks, it)).map(it => it.id)
}

// The steps that the board says are in place, so that someone may reach in.
pub fn shown_in_place_on(db: State, breakdown_id: Text) -> List<Text> {
  claim if promises.is_going_on(db, breakdown_id) {
    every step in db.preparations {
      result.has(step.id) == promises.is_in_place(db, breakdown_id, step)
    }
  }

  ids_in_place(db.preparations, on(db, breakdown_id))
}

// Those, and any safety step that has only an attempt's tick, as an earlier release could save.
// That can't be relied on, but may well have been done, so it has to be put back.
pub fn maybe_in_place_on(db: State, breakdown_id: Text) -> List<Text> {
  claim every step_id: Text {
    result.has(step_id) == (db.ticks.row((breakdown_id, step_id))?.is_in_place == true)
  }

  ticked = on(db, breakdown_id)
  ticked.keys().filter(id => ticked.get(id)?.is_in_place == true)
}
