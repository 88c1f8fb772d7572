// The one way in which a breakdown ends, whatever its outcome. The machine may then be started, so
// whoever ends it has to know who is still at work there, and they have to be warned.
import calls
import server/backend { Tx, User }
import ../share/refusals
import ./access
import ./account
import ./hands
import ./log
import ./machines
import ./offers { ShownFix }
import ./owing
import ./promises
import ./rows { Breakdown, End, Outcome }
import ./state { State }
import ./undoing

pub type Hand = rows.Hand

// `fault` is the title of the one that they're working on.
pub data Colleague { key hand: Hand, name: Text, fault: Text, fix: ShownFix }

// Those whom the user has to be shown before ending this breakdown. The page doesn't refresh this,
// so it shows no step as in place, and no put-back.
export query colleagues(user: User, db: State, id: Text, recorded: Text?) -> List<Colleague> {
  claim if succeeds {
    every hand: Hand {
      result.map(it => it.hand).has(hand) == promises.is_at_work(db, id, user.id, recorded, hand)
    }
  }

  claim if succeeds {
    every it in result {
      it.fix.id == it.hand.fix_id and promises.shows_fix(db, it.fix) and it.fix.put_backs.is_empty()
    }
  }

  _ = access.open_breakdown(db, id)
  held = to_ask_about(db, id, user.id, recorded)
  fault_ids = Set.of(held.map(hand => access.fix(db, hand.fix_id).fault_id))
  fixes = fault_ids.keys().flat_map(fault_id => offers.best_first(db, user, fault_id, Map()))
  prove every it in fixes { promises.shows_fix(db, it) and it.put_backs.is_empty() }
  held.map(hand => Colleague {
    hand,
    name: account.name_of(db, hand.user_id),
    fault: machines.fault_of(db, hand.breakdown_id).title,
    fix: fixes.first_where(it => it.id == hand.fix_id)
      else panic("a fault's fixes are all offered"),
  })
}

// `recorded` is the fix that worked, if one did, and `shown` is what the caller has confirmed.
pub fn end(
  edit db: State,
  edit tx: Tx,
  id: Text,
  breakdown: Breakdown,
  outcome: Outcome,
  recorded: Text?,
  shown: [Hand],
) {
  proved require db.breakdowns.row(id) == breakdown
  claim succeeds == promises.has_been_shown(old db, id, tx.user_id, recorded, shown)
  claim if fails { identical(db, old db) }
  claim identical(db, State {
    ..old db,
    ticks: db.ticks,
    log: db.log,
    breakdowns: db.breakdowns,
    left: db.left,
    interruptions: db.interruptions,
  })

  claim db.breakdowns.differs_only_at((old db).breakdowns, id)
  claim log.has_only_grown(old db, db, tx)
  claim hands.keeps_interruptions(old db, db)
  claim if succeeds { owing.has_left_all(old db, db, id) }
  claim if succeeds { has_left_what_is_owed(old db, db, id) }
  claim every other: Text {
    promises.machine_of(db, other) == promises.machine_of(old db, other)
  }

  claim if succeeds {
    db.breakdowns.row(id) is some(row)
      and identical(row, Breakdown { ..breakdown, end: row.end })
      and row.end?.outcome == outcome
      and has_ended(old db, db, tx, id, recorded)
  }

  interrupted = to_ask_about(db, id, tx.user_id, recorded)
  if interrupted.first_where(hand => not shown.has(hand)) is some(hand) {
    name = account.name_of(db, hand.user_id)
    fail calls.invalid("{name} has a fix in hand on this machine.").with_code(refusals.ask_first)
  }

  names = Set.of(shown.map(hand => hand.user_id)).filter_map(user_id => db.names.get(user_id))
  if not names.is_empty() { log.add(edit db, edit tx, id, :was_shown(names)) }

  owed = owing.step_ids(db, id).keys()
  hands.interrupt(edit db, interrupted, id)
  owing.leave_all_in_place(edit db, id)
  safety_steps = db.preparations.filter(it => it.details.is_safety_step)
  undoing.undo_on_others(edit db, edit tx, id, safety_steps, is_ending: true)
  ending = End { outcome, at: tx.now, by: tx.user_id, interrupted }
  db.breakdowns.put(id, Breakdown { ..breakdown, end: ending })
  owing.leave(edit db, id, owed)
}

// What was owed from earlier counts too, since a guard that's off is off whoever ticked it.
pub spec fn has_left_what_is_owed(before: State, after: State, id: Text) -> Bool {
  every step_id: Text {
    if promises.owes(before, promises.machine_of(before, id), step_id) {
      owing.remembers(after, id, step_id)
    }
  }
}

// The caller has ended it, and just their colleagues at work are warned. Every safety step on the
// machine's other open breakdowns is undone, and no other tick has changed.
pub spec fn has_ended(before: State, after: State, tx: Tx, id: Text, recorded: Text?) -> Bool {
  after.breakdowns.row(id)?.end is some(it)
    and it.at == tx.now
    and it.by == tx.user_id
    and every hand: Hand {
      it.interrupted.has(hand) == promises.is_at_work(before, id, tx.user_id, recorded, hand)
    }
    and every key: (Text, Text) {
      if promises.is_beside(before, id, key.0)
          and before.preparations.any(step => step.id == key.1 and step.details.is_safety_step) {
        undoing.is_undone(before, tx, key, after.ticks.row(key))
      } else {
        identical(after.ticks.row(key), before.ticks.row(key))
      }
    }
}

// The colleagues at work, starting with this breakdown's. Recording a fix here says that it's over,
// so having that one in hand doesn't count.
fn to_ask_about(db: State, id: Text, user_id: Text, recorded: Text?) -> List<Hand> {
  claim every hand: Hand {
    result.has(hand) == promises.is_at_work(db, id, user_id, recorded, hand)
  }

  here = hands.untried(db, id).filter(hand => hand.fix_id != recorded)
  others = hands.at_work(db, machines.machine_of(db, id), machines.others_open(db, id))
  Set.of(here + others).keys().filter(hand => hand.user_id != user_id)
}
