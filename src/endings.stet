// The one way in which a breakdown ends, whatever its outcome. The machine may then be started, so
// whoever ends it has to know who is still at work there, and they have to be warned.
import calls
import server/backend { Tx, User }
import ../share/refusals
import ./access
import ./account
import ./hands
import ./log
import ./machines
import ./offers { ShownFix }
import ./promises
import ./rows { Breakdown, End, Outcome }
import ./state { State }
import ./ticks

pub type Hand = rows.Hand

// `fault` is the title of the one that they're working on.
pub data Colleague { key hand: Hand, name: Text, fault: Text, fix: ShownFix }

// Those whom the user has to be shown before ending this breakdown. The page doesn't refresh this,
// so it shows no step as in place.
export query colleagues(
  user: User,
  db: State,
  id: Text,
  fix_that_worked: Text?,
) -> List<Colleague> {
  _ = access.open_breakdown(db, id)
  held = at_work(db, id, user.id).filter(hand => hand.fix_id != fix_that_worked)
  fault_ids = Set.of(held.map(hand => access.fix(db, hand.fix_id).fault_id))
  fixes = fault_ids.keys().flat_map(fault_id => offers.best_first(db, user, fault_id, Map()))
  held.map(hand => Colleague {
    hand,
    name: account.name_of(db, hand.user_id),
    fault: machines.fault_of(db, hand.breakdown_id).title,
    fix: fixes.first_where(it => it.id == hand.fix_id)
      else panic("a fault's fixes are all offered"),
  })
}

// `shown` is what the caller has been shown, and has confirmed.
pub fn end(
  edit db: State,
  edit tx: Tx,
  id: Text,
  breakdown: Breakdown,
  outcome: Outcome,
  shown: [Hand],
) {
  interrupted = at_work(db, id, tx.user_id)
  if interrupted.first_where(hand => not shown.has(hand)) is some(hand) {
    name = account.name_of(db, hand.user_id)
    fail calls.invalid("{name} has a fix in hand on this machine.").with_code(refusals.ask_first)
  }

  names = Set.of(shown.map(hand => hand.user_id)).filter_map(user_id => db.names.get(user_id))
  if not names.is_empty() { log.add(edit db, edit tx, id, :was_shown(names)) }

  safety_steps = db.preparations.filter(it => it.details.is_safety_step)
  ticks.undo_on_others(edit db, edit tx, id, safety_steps, is_ending: true)
  ending = End { outcome, at: tx.now, by: tx.user_id, interrupted }
  db.breakdowns.put(id, Breakdown { ..breakdown, end: ending })
}

// The untried fixes that the user's colleagues have in hand, here and elsewhere on the machine.
fn at_work(db: State, id: Text, user_id: Text) -> List<Hand> {
  ([copy id] + machines.others_open(db, id))
    .flat_map(open_id => hands.untried(db, open_id))
    .filter(hand => hand.user_id != user_id)
}
