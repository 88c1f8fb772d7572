// What a breakdown's screen warns someone of, and which of that it has to bring into view.
import ./account
import ./hands
import ./machines
import ./offers { ShownFix }
import ./rows { Elsewhere }
import ./state { State }
import ./ticks { Ticks }

pub data Warnings { at_the_top: List<Text>, interruption: Interruption?, alarms: List<Alarm> }

// A colleague ended a breakdown while the user had a fix in hand, and they haven't put it down.
pub data Interruption {
  by: Text,
  to_put_down: List<Text>,    // where they have it in hand, unless this breakdown is going on
  other_fault: Text? = none,  // if it wasn't this breakdown that ended
  undone: Text? = none,       // what that ending undid here, which `at_the_top` then leaves out
}

// A colleague's ending, or their undoing of a safety step. Another such has another id. `place` is
// where it warns the user, and is none if it doesn't, or they have no fix in hand.
pub data Alarm { id: Text, place: Place? }

pub type Place = interruption | on_the_fix | at_the_top(warning: Text)

pub fn on(db: State, id: Text, user_id: Text, ticked: Ticks, in_hand: ShownFix?) -> Warnings {
  claim if result.interruption is not none { result.alarms.any(it => it.place == :interruption) }

  ending = latest_ending(db, id, user_id)
  at_the_top = ticks.warnings(db, ticked, already_shown: ending?.cause)
  var alarms = undos(db, user_id, ticked, in_hand, ending, at_the_top)
  if ending is some(it) {
    alarms.insert(0, Alarm { id: "{it.id} {it.at.ms()}", place: :interruption })
  }

  Warnings {
    interruption: ending.map(it => interruption(db, id, user_id, ticked, it)),
    alarms,
    at_the_top,
  }
}

data Ending { id: Text, at: Moment, cause: Elsewhere }

// The latest that the user is warned of, out of this breakdown's own ending and those since they
// picked up the fix that they have in hand here.
fn latest_ending(db: State, id: Text, user_id: Text) -> Ending? {
  since = db.interruptions.get((id, user_id))?.keys() else []
  endings = ([copy id] + since)
    .filter(ended_id => hands.warned_of(db, ended_id).any(hand => {
      hand.user_id == user_id and (ended_id == id or hand.breakdown_id == id)
    }))
    .filter_map(ended_id => {
      end = try db.breakdowns.get(ended_id)?.end
      fault = machines.fault_of(db, ended_id).title
      Ending { id: ended_id, at: end.at, cause: Elsewhere { by: end.by, fault, is_ending: true } }
    })

  copy endings.max_by(it => it.at.ms())
}

fn interruption(db: State, id: Text, user_id: Text, ticked: Ticks, ending: Ending) -> Interruption {
  has_ended = db.breakdowns.get(id)?.end is not none
  Interruption {
    by: account.name_of(db, ending.cause.by),
    to_put_down: hands.warned_of(db, ending.id)
      .filter(hand => has_ended and hand.user_id == user_id)
      .map(hand => hand.breakdown_id),
    other_fault: if ending.id == id { none } else { ending.cause.fault },
    undone: ticks.undone_by(db, ticked, ending.cause),
  }
}

fn undos(
  db: State,
  user_id: Text,
  ticked: Ticks,
  in_hand: ShownFix?,
  ending: Ending?,
  warnings: [Text],
) -> List<Alarm> {
  db.preparations.filter(it => it.details.is_safety_step).filter_map(step => {
    tick = try ticked.get(step.id)
    if tick.is_in_place or tick.by == user_id { return none }
    place: Place? = match in_hand {
      none => none
      some(_) if ending is some(it) and tick.undone_from == it.cause => :interruption
      some(fix) if fix.steps.any(it => it.id == step.id and it.was_ticked) => :on_the_fix
      some(_) =>
        warnings.first_where(it => it.contains("“{step.details.name}”")).map(it => :at_the_top(it))
    }

    Alarm { id: "{step.id} {tick.revision}", place }
  })
}
