// A plain model of the board, written from SPEC.md and NOTES.md. It shares no code with the server,
// and model_comparison.tests runs the two side by side.

// There are few of everything, so that moves often meet, and fixes often tie.
pub type Person = ann | bo | lee  // Lee is the lead.
pub type Prep = power | guard | ladder | hatch
pub type Job = belt | reset | wipe | clear | oil
pub type Machine = packer | shouted_packer | filler  // The first two are spellings of one name.
pub type Preps = List<Prep> where it.size <= 2
pub type Short = Int where 1 <= it <= 12

pub data PrepPlan { minutes: Short, is_safety_step: Bool, needs: Preps, back_minutes: Short = 1 }
pub data FixPlan { minutes: Short, preps: Preps, back: Preps = [] }

pub type Move =
  | record(Job, Bool)
  | tick(Prep)
  | untick(Prep)
  | put_back(Prep)
  | take_back_put_back(Prep)
  | pick_up(Job)
  | put_down
  | take_back(Job)
  | close
  | end_anyway(Job?)  // A success or else a closing, confirmed if there's a question.
  | reopen
  | start
  | post(Job, FixPlan)
  | edit_fix(Job, FixPlan)
  | retire_fix(Job, Bool)
  | edit_prep(Prep, PrepPlan)
  | retire_prep(Prep)
  | set_safety_steps(Preps)
  | set_machine(Machine)
  | wait_35_minutes
  | restart

pub data PostedFix { author: Person, plan: FixPlan, is_retired: Bool = false }
data Placed { by: Person, is_by_hand: Bool }
data Undoer { who: Person, is_ending: Bool }

// A put-back that was ticked, and which breakdowns of the two faults had the step to put back.
data Slip { by: Person, minute: Int, is_filler: Bool, own: List<Int>, others: List<Int> }

// `held_on` is the number of a breakdown.
data Held { who: Person, job: Job, held_on: Int }
data Warned { held: Held, ended: Int, by: Person }

// This is forgotten when a breakdown starts or is reopened.
data Progress {
  placed: Map<Prep, Placed> = Map(),
  touched: Set<Prep> = Set(),
  ticked_by_hand: Set<Prep> = Set(),
  under_way: Map<Prep, List<Job>> = Map(),  // when it was last undone
  overruled: Set<Prep> = Set(),             // The other crew has undone it, in place here or not.
  taken_away: Map<Prep, Undoer> = Map(),    // It was in place, and hasn't been ticked since.
}

// A fault, and its latest breakdown.
pub type Line {
  number: Int = 0,  // This is even for one fault's breakdowns, and odd for the other's.
  machine: Machine = :packer,
  pub safety_steps: Preps = [],
  pub fixes: Map<Job, PostedFix> = Map(),  // oldest first
  earlier: List<(Job, Bool)> = [],         // the attempts on earlier breakdowns
  tried: List<(Job, Bool)> = [],
  hands: Map<Person, Job> = Map(),
  progress: Progress = Progress {},
  ended_at: Int? = none,
  was_reopened: Bool = false,
  // The breakdowns that have had it in place or ended with it owed, since anyone said that it's
  // back.
  owes: Map<Prep, List<Int>> = Map(),
  slips: Map<Prep, Slip> = Map(),  // Each was ticked on this breakdown, and not owed since.
  ending: Int = 0,                 // This is higher on the line that ended last.
}

pub type Model {
  pub preps: List<PrepPlan>,
  pub line: Line = Line {},
  other_line: Line = Line { number: 1 },
  warned: List<Warned> = [],  // oldest first
  minute: Int = 0,
}

pub fn Model.new(preps: [PrepPlan]) -> Model { Model { preps } }

pub fn Model.switch_lines(edit self) { (@line, @other_line) = (copy @other_line, copy @line) }

// Returns whether the move is accepted.
pub fn Model.apply(edit self, who: Person, move: Move) -> Bool {
  var changed = copy self
  if not changed.make(who, move) or changed.has_clash() { return false }
  changed.end_offers()
  self = changed
  true
}

fn Model.end_offers(edit self) {
  owed = [copy @line, copy @other_line].flat_map(
    line => line.owes.keys().map(prep => (line.machine is :filler, prep))
  )
  @line.slips.retain((prep, slip) => not owed.has((slip.is_filler, prep)))
  @other_line.slips.retain((prep, slip) => not owed.has((slip.is_filler, prep)))
}

fn Model.has_clash(self) -> Bool {
  [copy @line, copy @other_line].any(line => line.fixes.any((_, fix) => {
    steps = @with_needs(line.safety_steps + fix.plan.preps)
    not fix.is_retired and @needing(fix.plan.back).any(prep => steps.has(prep))
  }))
}

fn Model.make(edit self, who: Person, move: Move) -> Bool {
  if names_a_step_twice(move) { return false }
  match move {
    :record(job, true) if not @has_tried(job) and not @at_work(who, job).is_empty() => return false
    :record(job, worked) => return @record(who, job, worked)
    :end_anyway(_) if not @is_open() => return false
    :end_anyway(some(job)) => return @record(who, job, true)
    :end_anyway(none) => @end(who, @holding(who, none))
    :tick(prep) => return @tick(who, prep)
    :untick(_) | :take_back(_) | :close if not @is_open() => return false
    :untick(prep) => if @line.undo(prep) { @say_back(who, prep) }
    :take_back_put_back(prep) => {
      slip = @offer(prep) else return false
      is_others = not slip.others.is_empty() and @is_one_machine()
      if is_others { @other_line.owes[prep] = slip.others }
      if not slip.own.is_empty() {
        @line.owes[prep] = slip.own
      } else if not is_others {
        @line.leave(prep)
      }
    }
    :put_back(prep) => if @owes(prep) {
      @line.slips[prep] = Slip {
        by: who,
        minute: @minute,
        is_filler: @line.machine is :filler,
        own: @line.owes.get(prep) else [],
        others: (@other_line.owes.get(prep) else []).filter(_ => @is_one_machine()),
      }

      _ = @line.undo(prep)
      @line.progress.overruled.add(prep)
      @say_back(who, prep)
    }
    :pick_up(job) if not @is_open() or not @line.fixes.has(job) or @has_tried(job) => return false
    :pick_up(job) => if @line.hands.get(who) != job {
      if @other_line.ended_at is not none { _ = @other_line.hands.swap_remove(who) }
      kept: Int? = if @other_line.ended_at is none { @other_line.number } else { none }
      @warned.retain(it => it.held.who != who or it.held.held_on == kept)
      @line.hands[who] = job
    }
    :put_down => {
      _ = @line.hands.swap_remove(who)
      @warned.retain(it => it.held.who != who or it.held.held_on != @line.number)
    }
    :take_back(job) if not @line.fixes.has(job) => return false
    :take_back(job) => @line.tried.retain(it => it.0 != job)
    :close if not @at_work(who, none).is_empty() => return false
    :close => @end(who, [])
    :reopen | :start if @is_open() => {}
    :reopen if not @may_reopen() => return false
    :reopen => {
      @line.tried.retain(it => not it.1)
      @warned.retain(it => it.ended != @line.number)
      @line = Line { ..@line, progress: Progress {}, ended_at: none, was_reopened: true }
    }
    :start => {
      standing = @still_warned()
      @warned.retain(it => it.held.held_on != @line.number or standing.has(it))
      @line = Line {
        number: @line.number + 2,
        machine: @line.machine,
        safety_steps: @line.safety_steps,
        fixes: @line.fixes,
        earlier: @line.earlier + @line.tried,
        owes: @line.owes,
        ending: @line.ending,
      }
    }
    :post(job, _) if @line.fixes.has(job) => return false
    :post(job, plan) => @line.fixes[job] = PostedFix { author: who, plan }
    :edit_fix(job, _) | :retire_fix(job, _) if not @may_change(who, job) => return false
    :edit_fix(job, _) | :retire_fix(job, false) if who != :lee and @fix(job).is_retired =>
      return false
    :edit_fix(job, plan) => {
      kept = @with_needs(plan.preps)
      lost = @with_needs(@fix(job).plan.preps).filter(it => not kept.has(it))
      was_back = copy @fix(job).plan.back
      no_longer_back = was_back.filter(it => not plan.back.has(it))
        + @needing(was_back).filter(it => not @needing(plan.back).has(it))
      if who != :lee and (lost + no_longer_back).any(it => @is_safety_step(it)) { return false }
      @line.fixes[job] = PostedFix { ..@fix(job), plan }
    }
    :retire_fix(job, is_retired) => @line.fixes[job] = PostedFix { ..@fix(job), is_retired }
    :edit_prep(prep, plan) if plan.needs.any(need => Int(need) >= Int(prep)) => return false
    :edit_prep(prep, plan) => {
      @preps[Int(prep)] = plan
      if plan.is_safety_step {
        @line.progress.placed.retain((it, placed) => it != prep or placed.is_by_hand)
        @other_line.progress.placed.retain((it, placed) => it != prep or placed.is_by_hand)
      }
    }
    :set_safety_steps(preps) => @line.safety_steps = preps
    :set_machine(machine)
      if (machine is :filler) != (@line.machine is :filler)
        and (@is_open() or @has_company() or Prep.all.any(prep => @owes(prep))) => return false
    :set_machine(machine) => @line.machine = machine
    :wait_35_minutes => @minute += 35
    :retire_prep(_) | :restart => {}
  }

  true
}

fn names_a_step_twice(move: Move) -> Bool {
  preps = match move {
    :post(_, plan) | :edit_fix(_, plan) if Set.of(plan.back).size < plan.back.size => return true
    :post(_, plan) | :edit_fix(_, plan) => copy plan.preps
    :edit_prep(_, plan) => copy plan.needs
    :set_safety_steps(steps) => copy steps
    else => return false
  }

  Set.of(preps).size < preps.size
}

fn Model.tick(edit self, who: Person, prep: Prep) -> Bool {
  if not @is_open() { return false }
  if @placed_by(prep) is not none { return true }

  // A tick for a step that isn't on the screen can only be a late one.
  has_changed = @line.was_reopened or @line.progress.overruled.has(prep)
  if has_changed and not @listed_steps().has(prep) { return false }
  if not @has_its_needs(prep) { return false }
  @place(prep, Placed { by: who, is_by_hand: true })
  true
}

fn Model.record(edit self, who: Person, job: Job, worked: Bool) -> Bool {
  if @has_tried(job) { return @line.tried.has((job, worked)) }
  if not @is_open() or not @line.fixes.has(job) { return false }
  steps = @steps(job)
  if not @steps_to_tick(job).is_empty() or not @put_backs(job).is_empty() { return false }
  colleagues = @holding(who, job)
  @line.tried.push((job, worked))
  var failed = copy self
  for prep in steps {
    if @is_safety_step(prep) or @line.progress.touched.has(prep) { continue }
    if @line.progress.overruled.has(prep) { continue }
    if failed.has_its_needs(prep) { failed.place(prep, Placed { by: who, is_by_hand: false }) }
  }

  if worked {
    @line.owes = failed.line.owes
    @end(who, colleagues)
  } else {
    self = failed
  }

  true
}

pub fn Model.steps_to_tick(self, job: Job) -> List<Prep> {
  @steps(job).filter(prep => {
    counts = @placed_by(prep) is not none or @line.progress.under_way.get(prep)?.has(job) == true
    @is_safety_step(prep) and not (counts and @line.progress.ticked_by_hand.has(prep))
  })
}

fn Model.place(edit self, prep: Prep, placed: Placed) {
  @line.progress.placed[prep] = placed
  @line.progress.touched.add(prep)
  @line.leave(prep)
  _ = @line.progress.taken_away.swap_remove(prep)
  if placed.is_by_hand { @line.progress.ticked_by_hand.add(prep) }
}

fn Line.leave(edit self, prep: Prep) { @owes.get_or_insert(prep, []).push(@number) }

// Returns whether it was in place.
fn Line.undo(edit self, prep: Prep) -> Bool {
  if @progress.placed.swap_remove(prep) is none { return false }
  @progress.under_way[prep] = @hands.values() + @tried.map(it => it.0)
  true
}

fn Model.say_back(edit self, who: Person, prep: Prep) {
  _ = @line.owes.swap_remove(prep)
  if @is_one_machine() { _ = @other_line.owes.swap_remove(prep) }
  @undo_on_other_line(Undoer { who, is_ending: false }, prep)
}

fn Model.undo_on_other_line(edit self, undoer: Undoer, prep: Prep) {
  if not @has_company() { return }
  @other_line.progress.overruled.add(prep)
  if @other_line.undo(prep) { @other_line.progress.taken_away[prep] = undoer }
}

fn Model.end(edit self, who: Person, colleagues: [Held]) {
  @line.ended_at = @minute
  @line.ending = max(@line.ending, @other_line.ending) + 1
  for held in colleagues { @warned.push(Warned { held, ended: @line.number, by: who }) }
  for prep in Prep.all {
    if @owes(prep) { @line.leave(prep) }
    if @is_safety_step(prep) { @undo_on_other_line(Undoer { who, is_ending: true }, prep) }
  }
}

pub fn Model.at_work(self, who: Person, recorded: Job?) -> List<(Person, Job)> {
  @holding(who, recorded).map(it => (it.who, it.job))
}

// The colleagues who have an untried fix in hand on the machine's open breakdowns, or are still
// warned of an ending that has left a step owed.
fn Model.holding(self, who: Person, recorded: Job?) -> List<Held> {
  here = @line.untried().filter(it => @is_open() and it.job != recorded)
  beside = @other_line.untried().filter(_ => @has_company())
  leavers = @line.owes.values() + @other_line.owes.values().filter(_ => @is_one_machine())
  inside = @still_warned().filter(it => leavers.any(ids => ids.has(it.ended))).map(it => it.held)
  Set.of(here + beside + inside).keys().filter(it => it.who != who)
}

fn Line.untried(self) -> List<Held> {
  @hands
    .map((who, job) => Held { who, job, held_on: @number })
    .filter(held => not @tried.any(it => it.0 == held.job))
}

// A result ends a warning, unless its own ending warned them again.
fn Model.still_warned(self) -> List<Warned> {
  @warned.filter(warned => {
    (held, line) = (warned.held, @line_of(warned.held))
    line.number != held.held_on
      or line.untried().has(held)
      or @warned.any(it => it.held == held and it.ended == held.held_on)
  })
}

fn Model.line_of(self, held: Held) -> Line {
  if held.held_on % 2 == @line.number % 2 { copy @line } else { copy @other_line }
}

// Whether the other line's breakdown is going on, and on this machine.
pub fn Model.has_company(self) -> Bool { @other_line.ended_at is none and @is_one_machine() }

fn Model.is_one_machine(self) -> Bool {
  (@line.machine is :filler) == (@other_line.machine is :filler)
}

fn Model.owes(self, prep: Prep) -> Bool {
  @line.owes.has(prep) or (@is_one_machine() and @other_line.owes.has(prep))
}

fn Model.offer(self, prep: Prep) -> Slip? {
  slip = try @line.slips.get(prep)
  if @minute - slip.minute > 60 or slip.is_filler != (@line.machine is :filler) { return none }
  slip
}

pub fn Model.is_open(self) -> Bool { @line.ended_at is none }
pub fn Model.may_reopen(self) -> Bool { @line.ended_at is some(at) and @minute - at <= 60 }

fn Model.fix(self, job: Job) -> PostedFix { @line.fixes.get(job) else panic("not posted") }
fn Model.has_tried(self, job: Job) -> Bool { @line.tried.any(it => it.0 == job) }
fn Model.is_safety_step(self, prep: Prep) -> Bool { @preps[Int(prep)].is_safety_step }

fn Model.may_change(self, who: Person, job: Job) -> Bool {
  @line.fixes.has(job) and (who == :lee or who == @fix(job).author)
}

fn Model.placed_by(self, prep: Prep) -> Person? {
  if @is_open() { @line.progress.placed.get(prep)?.by } else { none }
}

fn Model.has_its_needs(self, prep: Prep) -> Bool {
  @with_needs(@preps[Int(prep)].needs).all(need => @placed_by(need) is not none)
}

pub fn Model.with_needs(self, wanted: [Prep]) -> List<Prep> {
  needed = wanted.flat_map(prep => @with_needs(@preps[Int(prep)].needs))
  Prep.all.filter(prep => wanted.has(prep) or needed.has(prep))
}

pub fn Model.steps(self, job: Job) -> List<Prep> {
  @with_needs(@line.safety_steps + @fix(job).plan.preps)
}

fn Model.needing(self, named: [Prep]) -> List<Prep> {
  Prep.all.filter(prep => @with_needs([prep]).any(need => named.has(need)))
}

pub fn Model.put_backs(self, job: Job) -> List<Prep> {
  @needing(@fix(job).plan.back).filter(prep => @is_open() and @owes(prep)).reversed()
}

fn Model.results(self, job: Job, worked: Bool) -> Int {
  (@line.earlier + @line.tried).count(it => it == (job, worked))
}

fn Model.minutes(self, job: Job) -> Int {
  to_do = @steps(job).filter(prep => @placed_by(prep) is none)
  @fix(job).plan.minutes
    + to_do.sum(prep => @preps[Int(prep)].minutes)
    + @put_backs(job).sum(prep => @preps[Int(prep)].back_minutes)
}

fn Model.best_first(self, jobs: [Job]) -> List<Job> {
  jobs.filter(job => not @fix(job).is_retired).sorted_by(job => {
    (worked, failed) = (@results(job, true), @results(job, false))
    minutes_per_success = 1_000_000 * @minutes(job) * (worked + failed + 2) / (worked + 1)
    (minutes_per_success, @minutes(job))
  })
}

fn Model.listed_steps(self) -> List<Prep> {
  if not @is_open() { return [] }
  jobs = @line.fixes.keys().filter(job => not @fix(job).is_retired or @has_tried(job))
  touched = Prep.all.filter(prep => @line.progress.touched.has(prep))
  @with_needs(touched + jobs.flat_map(job => @steps(job)))
}

// ## What the screens should show

pub fn Model.remaining(self) -> List<Text> {
  untried = @line.fixes.keys().filter(job => @is_open() and not @has_tried(job))
  @best_first(untried).map(job => @fix_text(job))
}

pub fn Model.already_tried(self) -> List<Text> {
  @line.tried.map(((job, worked)) => "{worked}: {@fix_text(job)}")
}

pub fn Model.checklist(self) -> List<Text> { @listed_steps().map(prep => @step_text(prep)) }

// How each warning begins. The ending that interrupted the viewer has a warning of its own.
pub fn Model.warnings(self, viewer: Person) -> List<Text> {
  if not @is_open() { return [] }
  var undoers = List<Undoer>()
  for prep in Prep.all.filter(prep => @is_safety_step(prep)) {
    undoer = @line.progress.taken_away.get(prep) else continue
    is_shown = undoers.has(undoer) or @interrupted_by(viewer) == undoer.who.name
    if not (undoer.is_ending and is_shown) { undoers.push(undoer) }
  }

  exposed = Prep.all.filter(prep => @placed_by(prep) is not none and not @has_its_needs(prep))
  undoers.map(it => Text(it.who.name)) + exposed.map(prep => "“{prep.name}”")
}

pub fn Model.interrupted_by(self, who: Person) -> Text? {
  here = @still_warned().filter(it => it.ended == @line.number or it.held.held_on == @line.number)
  Text((try here.last_where(it => it.held.who == who)).by.name)
}

// The colleagues whom this step's put-back names.
pub fn Model.needed_by(self, viewer: Person, prep: Prep) -> List<Text> {
  warned_here = @still_warned().filter(it => it.ended == @line.number).map(it => it.held)
  needing = (@holding(viewer, none) + warned_here).filter(held => {
    line = @line_of(held)
    @with_needs(line.safety_steps + (line.fixes.get(held.job)?.plan.preps else [])).has(prep)
  })

  Person.all.filter(who => who != viewer and needing.any(it => it.who == who)).map(it => it.name)
}

pub fn Model.put_back_list(self, viewer: Person) -> List<Text> {
  is_last = not @is_one_machine() or (not @has_company() and @line.ending > @other_line.ending)
  @rows(Prep.all.filter(prep => {
    if @owes(prep) { not @is_open() and is_last } else { not @to_be_back_for(viewer).has(prep) }
  }))
}

pub fn Model.put_backs_in_hand(self, viewer: Person) -> List<Text> {
  @rows(@to_be_back_for(viewer))
}

fn Model.to_be_back_for(self, viewer: Person) -> List<Prep> {
  job = @line.hands.get(viewer) else return []
  if @is_open() and not @has_tried(job) { @needing(@fix(job).plan.back) } else { [] }
}

fn Model.rows(self, preps: [Prep]) -> List<Text> {
  preps.reversed().filter_map(prep => {
    if @owes(prep) { return @put_back_text(prep) }
    "{@put_back_text(prep)} by {(try @offer(prep)).by.name}"
  })
}

pub fn Model.left_over(self) -> List<Text> {
  beside = Prep.all.filter(prep => @has_company() and @other_line.progress.placed.has(prep))
  @rows(Prep.all.filter(prep => {
    @is_open() and @owes(prep) and @placed_by(prep) is none and not beside.has(prep)
  }))
}

// A fault's own screen has nothing in place, and nothing owed.
pub fn Model.ranked(self) -> List<Text> {
  idle = Model {
    ..self,
    line: Line { ..@line, progress: Progress {}, owes: Map() },
    other_line: Line {},
  }

  idle.best_first(@line.fixes.keys()).map(job => idle.fix_text(job))
}

fn Model.fix_text(self, job: Job) -> Text {
  steps = (
    @steps(job).map(prep => @step_text(prep)) + @put_backs(job).map(prep => @put_back_text(prep))
  ).join(", ")
  record = "{@results(job, true)} to {@results(job, false)}"
  "{job.name}, {record}, {@fix(job).plan.minutes} of {@minutes(job)} min, after: {steps}"
}

fn Model.put_back_text(self, prep: Prep) -> Text {
  "Undo {prep.name} {@preps[Int(prep)].back_minutes}"
}

fn Model.step_text(self, prep: Prep) -> Text {
  was_ticked = @is_open() and @line.progress.ticked_by_hand.has(prep)
  "{prep.name} {@is_safety_step(prep)} {was_ticked} {@placed_by(prep)?.name else "-"}"
}
