// What a breakdown's screen warns someone of. It's all decided here, and the page only draws it.
//
// A *warning* is a red box that stays for as long as its danger does. Everyone has the same ones at
// the top, and someone with a fix in hand may have another on that fix.
//
// The *interruption* is the warning that heads the screen of someone who had a fix in hand when a
// colleague ended a breakdown on that machine. It tells them to get clear.
//
// An *alarm* isn't drawn. It's a colleague's ending, or their undoing of a safety step, and has the
// page bring its warning into view once.
import ./account
import ./checklist { Preparation }
import ./hands
import ./machines
import ./offers { ShownFix }
import ./rows { Elsewhere, End }
import ./shown_steps { Step }
import ./state { State }
import ./ticks { Ticks }

pub data Warnings {
  interruption: Interruption?,
  at_the_top: List<Text>,
  on_the_fix: List<Text>,  // the names of its safety steps that have been undone
  alarms: List<Alarm>,     // the ending first
}

pub data Interruption {
  by: Text,
  to_put_down: List<Text>,    // where they have it in hand, unless this breakdown is going on
  other_fault: Text? = none,  // if it wasn't this breakdown that ended
  undone: Text? = none,       // what that ending undid here, which `at_the_top` then leaves out
}

// Another ending or undo has another id. `place` is where its warning is, and is none if it has
// none, or the user has no fix in hand.
pub data Alarm { id: Text, place: Place? }

pub type Place = interruption | on_the_fix | at_the_top(position: Size)

pub fn on(db: State, id: Text, user_id: Text, ticked: Ticks, in_hand: ShownFix?) -> Warnings {
  claim if result.interruption is not none { result.alarms.any(it => it.place == :interruption) }

  ending = interrupting_ending(db, id, user_id)
  var at_the_top = undone_elsewhere(db, ticked) + missing_needs(db, ticked)
  in_interruption: Danger? =
    at_the_top.find_where(it => it.is_from(ending)).map(position => at_the_top.remove(position))
  on_the_fix = (in_hand?.steps else []).filter(is_undone_safety_step)

  var alarms = colleagues_undos(db, user_id, ticked).map(((step_id, revision)) => Alarm {
    id: "{step_id} {revision}",
    place: if in_hand is none {
      none
    } else {
      place_of(step_id, in_interruption, on_the_fix, at_the_top)
    },
  })

  if ending is some(it) {
    alarms.insert(0, Alarm { id: "{it.breakdown_id} {it.end.at.ms()}", place: :interruption })
  }

  Warnings {
    interruption: ending.map(it => interruption(db, id, user_id, it, in_interruption)),
    at_the_top: at_the_top.map(it => it.sentence(db)),
    on_the_fix: on_the_fix.map(step => step.name),
    alarms,
  }
}

// ## What's wrong with the steps

type Danger =
  | undone_by_other_crew(cause: Elsewhere, step: Preparation)
  | undone_by_ending(cause: Elsewhere, steps: List<Preparation>)
  | need_missing(placed: Preparation, missing: Preparation)

// The safety steps that were undone from another breakdown, and haven't been ticked since. Those of
// one ending are one danger, which has the place of the first.
fn undone_elsewhere(db: State, ticked: Ticks) -> List<Danger> {
  undone = db.preparations
    .filter(step => step.details.is_safety_step)
    .filter_map(step => (try ticked.get(step.id)?.undone_from, step))
  var dangers = List<Danger>()
  for at, (cause, step) in undone {
    if not cause.is_ending {
      dangers.push(:undone_by_other_crew(cause, step))
    } else if not undone[..at].any(it => it.0 == cause) {
      dangers.push(:undone_by_ending(cause, undone.filter(it => it.0 == cause).map(it => it.1)))
    }
  }

  dangers
}

// Such as a guard that's off while the power is back on.
fn missing_needs(db: State, ticked: Ticks) -> List<Danger> {
  db.preparations
    .filter(step => ticks.is_in_place(ticked, step))
    .filter_map(step => Danger.need_missing(step, try ticks.first_missing(db, ticked, step)))
}

fn is_undone_safety_step(step: Step) -> Bool {
  step.is_safety_step and step.was_ticked and step.in_place is none
}

// ## The interruption

// `fault` is the title that the breakdown's fault has now.
data PastEnding { breakdown_id: Text, end: End, fault: Text }

// The latest that the user is warned of, out of this breakdown's own ending and those since they
// picked up the fix that they have in hand here.
fn interrupting_ending(db: State, id: Text, user_id: Text) -> PastEnding? {
  since = db.interruptions.get((id, user_id))?.keys() else []
  endings = ([copy id] + since)
    .filter(ended_id => hands.warned_of(db, ended_id).any(hand => {
      hand.user_id == user_id and (ended_id == id or hand.breakdown_id == id)
    }))
    .filter_map(ended_id => PastEnding {
      breakdown_id: ended_id,
      end: try db.breakdowns.get(ended_id)?.end,
      fault: machines.fault_of(db, ended_id).title,
    })

  copy endings.max_by(it => it.end.at.ms())
}

// A tick doesn't save which ending undid it, but only whose that was, and its fault's title at the
// time. So those are all that can be matched, and renaming the fault makes one ending look like
// two.
fn Danger.is_from(self, ending: PastEnding?) -> Bool {
  self is :undone_by_ending(cause, _)
    and cause.by == ending?.end.by
    and cause.fault == ending?.fault
}

fn interruption(
  db: State,
  id: Text,
  user_id: Text,
  ending: PastEnding,
  undone: Danger?,
) -> Interruption {
  has_ended = db.breakdowns.get(id)?.end is not none
  Interruption {
    by: account.name_of(db, ending.end.by),
    to_put_down: hands.warned_of(db, ending.breakdown_id)
      .filter(hand => has_ended and hand.user_id == user_id)
      .map(hand => hand.breakdown_id),
    other_fault: if ending.breakdown_id == id { none } else { ending.fault },
    undone: if undone is some(:undone_by_ending(_, steps)) { are_undone(steps) } else { none },
  }
}

// ## Alarms

// The id and the revision of each safety step that someone else was the last to undo.
fn colleagues_undos(db: State, user_id: Text, ticked: Ticks) -> List<(Text, Int)> {
  db.preparations.filter(step => step.details.is_safety_step).filter_map(step => {
    tick = try ticked.get(step.id)
    if tick.is_in_place or tick.by == user_id { return none }
    (copy step.id, tick.revision)
  })
}

// Several warnings may be about one undone step, and this picks the one to bring into view.
fn place_of(
  step_id: Text,
  in_interruption: Danger?,
  on_the_fix: [Step],
  at_the_top: [Danger],
) -> Place? {
  if in_interruption?.is_about(step_id) == true { return :interruption }
  if on_the_fix.any(step => step.id == step_id) { return :on_the_fix }
  :at_the_top(try at_the_top.find_where(it => it.is_about(step_id)))
}

fn Danger.is_about(self, undone_id: Text) -> Bool {
  match self {
    :undone_by_other_crew(_, step) | :need_missing(_, step) => step.id == undone_id
    :undone_by_ending(_, steps) => checklist.has_id(steps, undone_id)
  }
}

// ## The words

fn Danger.sentence(self, db: State) -> Text {
  match self {
    :undone_by_other_crew(cause, step) => {
      who = account.name_of(db, cause.by)
      "{who} has undone {quoted(step)} from the breakdown “{cause.fault}”, on this machine."
    }
    :undone_by_ending(cause, steps) => {
      (who, undone) = (account.name_of(db, cause.by), are_undone(steps))
      "{who} has ended the breakdown “{cause.fault}”, so this machine may be started. {undone}"
    }
    :need_missing(placed, missing) => "{quoted(placed)} is in place, but {quoted(missing)} isn't."
  }
}

fn are_undone(steps: [Preparation]) -> Text {
  var names = steps.map(quoted)
  last = names.pop() else panic("an ending is only a danger if it has undone a step")
  if names.is_empty() { "{last} is undone." } else { "{names.join(", ")} and {last} are undone." }
}

fn quoted(step: Preparation) -> Text { "“{step.details.name}”" }
