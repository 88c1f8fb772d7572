// The one way in which a breakdown ends, whatever its outcome.
import server/backend { Tx }
import ./rows { Breakdown, End, Outcome }
import ./state { State }
import ./ticks

// The machine may now be started, so no crew can rely on its safety steps.
pub fn end(edit db: State, edit tx: Tx, id: Text, breakdown: Breakdown, outcome: Outcome) {
  safety_steps = db.preparations.filter(it => it.details.is_safety_step)
  ticks.undo_on_others(edit db, edit tx, id, safety_steps, is_ending: true)
  db.breakdowns.put(id, Breakdown { ..breakdown, end: End { outcome, at: tx.now } })
}
