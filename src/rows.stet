// The rows of the saved tables.
import server/store
import ./names
import ./values { Description, Minutes, Note, Title }

pub data FaultDetails {
  machine: Title,
  title: Title,
  symptoms: Description = "",
  safety_steps: List<Text> = [],  // The ids of the preparations that go before each of its fixes.
}

pub data Fault { details: FaultDetails, is_retired: Bool = false }

pub data FaultIndexes { machine: store.Index<Text> }

pub FaultIndexes is store.Indexes<Text, Fault> {
  fn add_keys(edit self, _id: Text, fault: Fault) { @machine.add(names.key(fault.details.machine)) }
}

pub data FixDetails {
  title: Title,
  minutes: Minutes,  // This is the working time, without the preparations.
  preparations: List<Text> = [],
  instructions: Description = "",
  needs_put_back: List<Text> = [],  // The ids of the preparations that mustn't be in place for it.
}

pub data Fix { fault_id: Text, author_id: Text, details: FixDetails, is_retired: Bool = false }

pub fn Fix.preparations_for(self, fault: Fault) -> List<Text> {
  fault.details.safety_steps + @details.preparations
}

pub data FixIndexes { fault: store.Index<Text> }

pub FixIndexes is store.Indexes<Text, Fix> {
  fn add_keys(edit self, _id: Text, fix: Fix) { @fault.add(fix.fault_id) }
}

// `fixed` means that one of the listed fixes worked.
pub type Outcome = fixed | fixed_another_way | false_alarm

// A fix that someone has in hand.
pub data Hand { breakdown_id: Text, user_id: Text, fix_id: Text }

pub data HandIndexes { user: store.Index<Text> }

pub HandIndexes is store.Indexes<(Text, Text), Text> {
  fn add_keys(edit self, key: (Text, Text), _fix_id: Text) { @user.add(key.1) }
}

// The last two are empty if it ended before they were saved.
pub data End {
  outcome: Outcome,
  at: Moment,
  by: Text = "",
  interrupted: List<Hand> = [],  // the untried fixes that colleagues had in hand on its machine
}

pub data Breakdown {
  fault_id: Text,
  started_at: Moment,
  started_by: Text,
  end: End? = none,
  corrections: Int = 0,  // How often it has been reopened, or had an attempt taken back.
}

// Both are by fault. Since `open` is unique, the store refuses a fault's second open breakdown.
pub data BreakdownIndexes { fault: store.Index<Text>, open: store.Index<Text> }

pub BreakdownIndexes is store.Indexes<Text, Breakdown> {
  fn add_keys(edit self, _id: Text, breakdown: Breakdown) {
    @fault.add(breakdown.fault_id)
    if breakdown.end is none { @open.add_unique(breakdown.fault_id) }
  }
}

// A person ticked the preparation, or it was taken as done when an attempt was recorded, or a
// reopening has cleared it, or it was undone on another breakdown before it was ever in place here.
pub type TickSource = person | attempt | reopening | elsewhere

// Who undid a step from another breakdown of the machine, and what its fault was called then.
pub data Elsewhere { by: Text, fault: Text, is_ending: Bool }

// The latest word on one preparation on one breakdown. There's no row until it's ticked or cleared.
pub data Tick {
  is_in_place: Bool,
  by: Text,
  at: Moment,
  revision: Int,
  // An undo leaves this as it was. A row from before it was saved isn't taken for a person's.
  source: TickSource = :attempt,
  undone_from: Elsewhere? = none,
  counts_for: Set<Text> = Set(),  // the fixes that were in hand or tried when it was undone
}

// Which of a fault's breakdowns have left a step that's still owed. Of those before the latest,
// only the ones whose endings warned someone matter.
pub data Left { latest: Text, endings: Set<Text> }

pub Left is store.Row {
  version = 2

  // An earlier release only saved the latest.
  fn upgrade(take old: Text) -> Left { Left { latest: old, endings: Set.of([old]) } }
}

// `sources` has the breakdowns that had left the step, or had it in place.
pub data PutBackTick { id: Text, breakdown_id: Text, by: Text, at: Moment, sources: List<Text> }

pub data PutBackTickIndexes { id: store.Index<Text> }

pub PutBackTickIndexes is store.Indexes<(Text, Text), PutBackTick> {
  fn add_keys(edit self, _key: (Text, Text), tick: PutBackTick) { @id.add(tick.id) }
}

pub data Attempt { worked: Bool, by: Text, at: Moment }

// Both are by fix.
pub data AttemptIndexes { worked: store.Index<Text>, failed: store.Index<Text> }

pub AttemptIndexes is store.Indexes<(Text, Text), Attempt> {
  fn add_keys(edit self, key: (Text, Text), attempt: Attempt) {
    if attempt.worked { @worked.add(key.1) } else { @failed.add(key.1) }
  }
}

// An event keeps the name that each step, fix, fault or colleague had at the time.
pub type Event =
  | started
  | ticked(Text)
  | unticked(Text)
  | worked(Text)
  | failed(Text)
  | agreed(Text)
  | taken_back(Text)
  | reopened
  | fixed_another_way
  | false_alarm
  | note(Note)
  | needs_tick(Text)
  | undone_from(step: Text, fault: Text)
  | undone_by_ending(step: Text, fault: Text)
  | was_shown(List<Text>)
  | put_back(Text)
  | put_back_taken_back(Text)

pub data LogEntry { at: Moment, by: Text, event: Event }
