// A crew does anything, in any order, on two faults of any plant. After each move, the server has
// to agree with model.tests about whether it's accepted, and about all that the screens show.
import calls { Edit }
import server/scenarios { TestClient, kill, start, wait }
import ./attempts
import ./breakdowns
import ./corrections
import ./endings
import ./faults { FaultDetails }
import ./fixes { FixDetails }
import ./hands
import ./helpers/users { invited, joined }
import ./main { play }
import ./model { FixPlan, Job, Machine, Model, Move, Person, Prep, PrepPlan, Preps }
import ./offers { ShownFix }
import ./preparations { PreparationDetails }
import ./put_backs { PutBack }
import ./shown_steps { Step }
import ./situation { Situation }
import ./ticks

// The last eleven stand for several moves, without which few runs would get as far as a record.
type Turn =
  | single(Move)
  | switch_lines
  | work_through(Job, Bool)
  | fix_and_reopen(Job)
  | flip_safety(Prep)
  | undo_under_others(Prep)
  | end_under(Person, Job)
  | end_beside(Person, Job)
  | end_twice(Person, Job, is_beside: Bool, meanwhile: Move)
  | test_run(Job, then: Job)
  | put_back_for(Job, opened: Prep)
  | move_when_done(Machine)
  | slip(Prep, is_beside: Bool, meanwhile: Move)

data Layout { preps: [PrepPlan; 4], safety_steps: Preps, fixes: [FixPlan; 4] }

type Ids {
  fault: Text,
  breakdown: Text,
  fixes: Map<Job, Text> = Map(),
  put_back_ticks: Map<Prep, Text> = Map(),
}

type Trial { crew: List<TestClient>, preps: List<Text>, ids: Ids, other_ids: Ids, model: Model }

test "the board agrees with a plain model, on any plant" (
  layout: Layout,
  turns: [(Person, Turn); 30],
) with scenarios {
  set_time_limit(5m)
  play(() => compare(layout, turns))
}

// This plant has long chains of steps, which a generated one often lacks.
test "the board agrees with a plain model, on a plant with a guard" (turns: [(Person, Turn); 30])
    with scenarios {
  set_time_limit(5m)
  layout = Layout {
    preps: [
      PrepPlan { minutes: 4, is_safety_step: true, needs: [], back_minutes: 3 },
      PrepPlan { minutes: 6, is_safety_step: true, needs: [:power], back_minutes: 7 },
      PrepPlan { minutes: 3, is_safety_step: false, needs: [] },
      PrepPlan { minutes: 2, is_safety_step: false, needs: [:guard, :ladder] },
    ],
    safety_steps: [],
    fixes: [
      FixPlan { minutes: 3, preps: [:guard] },
      FixPlan { minutes: 12, preps: [], back: [:power] },
      FixPlan { minutes: 5, preps: [:ladder], back: [:guard] },
      FixPlan { minutes: 1, preps: [:hatch] },
    ],
  }

  play(() => compare(layout, turns))
}

fn compare(layout: Layout, turns: [(Person, Turn)]) {
  var trial = set_up(layout)
  for (who, turn) in turns {
    match turn {
      :single(move) => trial.make(who, move)
      :switch_lines => trial.switch_lines()
      :work_through(job, worked) => trial.work_through(who, job, worked)
      :fix_and_reopen(job) => {
        trial.work_through(who, job, true)
        trial.make(who, :reopen)
      }
      :undo_under_others(prep) => {
        trial.put_in_place(who, prep)
        trial.switch_lines()
        trial.put_in_place(who, prep)
        trial.make(who, :untick(prep))
        trial.switch_lines()
      }
      :end_under(colleague, job) => {
        trial.make(colleague, :pick_up(job))
        trial.make(who, :close)
        trial.make(who, :end_anyway(none))
      }
      :end_beside(colleague, job) => {
        trial.make(colleague, :pick_up(job))
        trial.switch_lines()
        trial.make(who, :end_anyway(none))
        trial.switch_lines()
      }
      :end_twice(colleague, job, is_beside, meanwhile) => {
        trial.put_in_place(who, :guard)
        trial.make(colleague, :pick_up(job))
        trial.make(who, :end_anyway(none))
        trial.make(who, meanwhile)
        if is_beside { trial.switch_lines() }
        trial.put_in_place(who, :guard)
        trial.work_through(who, job, true)
        trial.make(who, :end_anyway(none))
      }
      :test_run(job, next) => {
        trial.put_in_place(who, :guard)
        trial.make(who, :pick_up(job))
        trial.make(who, :untick(:power))
        trial.make(who, :pick_up(next))
        for it in [next, job] { trial.make(who, :record(it, false)) }
      }
      :put_back_for(job, opened) => {
        trial.switch_lines()
        trial.put_in_place(who, opened)
        trial.switch_lines()
        trial.work_through(who, job, false)
        if not trial.model.line.fixes.has(job) { continue }
        for prep in trial.model.put_backs(job) {
          trial.make(who, :put_back(prep))
          trial.make(who, :record(job, false))
        }
      }
      :move_when_done(machine) => {
        for _ in 0..2 {
          trial.make(who, :end_anyway(none))
          trial.make(who, :set_machine(machine))
          trial.switch_lines()
        }

        for prep in Prep.all {
          trial.make(who, :put_back(prep))
          trial.make(who, :set_machine(machine))
        }

        for _ in 0..2 {
          trial.make(who, :start)
          trial.switch_lines()
        }
      }
      :slip(prep, is_beside, meanwhile) => {
        trial.put_in_place(who, prep)
        if is_beside { trial.switch_lines() }
        trial.make(who, :put_back(prep))
        if is_beside { trial.switch_lines() }
        trial.make(who, meanwhile)
        if is_beside { trial.switch_lines() }
        trial.make(who, :take_back_put_back(prep))
      }
      :flip_safety(prep) => {
        plan = copy trial.model.preps[Int(prep)]
        trial.make(who, :edit_prep(prep, PrepPlan {
          ..plan,
          is_safety_step: not plan.is_safety_step,
        }))
      }
    }
  }
}

fn set_up(layout: Layout) -> Trial {
  (lee, _) = invited("lee", :lead)
  plain = PrepPlan { minutes: 1, is_safety_step: false, needs: [] }
  var trial = Trial {
    preps: Prep.all.map(prep => lee.send(Server.preparations.add(prep_details([], prep, plain)))),
    ids: broken_down(lee, "Jam"),
    other_ids: broken_down(lee, "Leak"),
    crew: [joined("ann"), joined("bo"), lee],
    model: Model(Prep.all.map(_ => plain)),
  }

  for i, plan in layout.preps {
    needs = once_each(plan.needs).filter(need => Int(need) < i)
    trial.make(:lee, :edit_prep(Prep.all[i], PrepPlan { ..plan, needs }))
  }

  // A fix that clashed would be refused too.
  fixes = layout.fixes.map(plan => {
    steps = trial.model.with_needs(layout.safety_steps + plan.preps)
    back = once_each(plan.back).filter(prep => not steps.has(prep))
    FixPlan { ..plan, preps: once_each(plan.preps), back }
  })

  for i, plan in fixes[..2] { trial.make(:bo, :post(Job.all[i], plan)) }
  trial.switch_lines()
  trial.make(:lee, :set_safety_steps(once_each(layout.safety_steps)))
  for i, plan in fixes { trial.make(:ann, :post(Job.all[i], plan)) }
  trial
}

// A repeat would be refused, and leave the plant smaller. The turns still try them.
fn once_each(preps: Preps) -> Preps {
  if preps is [first, second] and first == second { [first] } else { copy preps }
}

fn broken_down(lee: TestClient, title: Str) -> Ids {
  fault = lee.send(Server.faults.add(FaultDetails { machine: "Packer", title }))
  Ids { breakdown: lee.send(Server.breakdowns.start(fault)), fault }
}

fn Trial.switch_lines(edit self) {
  (@ids, @other_ids) = (copy @other_ids, copy @ids)
  @model.switch_lines()
  @check_screens()
}

fn Trial.put_in_place(edit self, who: Person, prep: Prep) {
  if not @model.is_open() { @make(who, :start) }
  for step in @model.with_needs([prep]) { @make(who, :tick(step)) }
}

// This ticks only the safety steps, and leaves the rest to the attempt.
fn Trial.work_through(edit self, who: Person, job: Job, worked: Bool) {
  if not @model.is_open() { @make(who, :start) }
  if not @model.line.fixes.has(job) { return }
  for prep in @model.steps(job) {
    if @model.preps[Int(prep)].is_safety_step { @make(who, :tick(prep)) }
  }

  @make(who, :record(job, worked))
  if worked { @make(who, :end_anyway(job)) }
}

fn Trial.make(edit self, who: Person, move: Move) {
  var is_accepted = true
  @send(who, move) catch refusal {
    expect refusal.kind is :invalid | :forbidden | :not_found
    is_accepted = false
  }

  expect (move, is_accepted) == (move, @model.apply(who, move))
  @check_screens()
}

fn Trial.check_screens(self) {
  seen = @look()
  expect seen.remaining.map(it => fix_text(it.fix)) == @model.remaining()
  expect seen.tried.map(it => "{it.worked}: {fix_text(it.fix)}") == @model.already_tried()
  if seen.in_hand is some(held) {
    job = Job.from_name(held.fix.details.title) else panic("not a job")
    expect seen.to_tick == ids_of(@preps, @model.steps_to_tick(job))
  }

  expect seen.steps.map(step_text) == @model.checklist()
  expect seen.warnings.map(it => Text(it.cut(' ').0)) == @model.warnings(:ann)
  expect seen.put_back_list.map(put_back_text) == @model.put_back_list(:ann)
  expect seen.put_backs_in_hand.map(put_back_text) == @model.put_backs_in_hand(:ann)
  expect seen.left_over.map(put_back_text) == @model.left_over()
  for row in seen.put_back_list + seen.put_backs_in_hand + seen.left_over {
    prep = Prep.from_name(row.step_name) else panic("not a preparation")
    expect (prep, row.needed_by.sorted()) == (prep, @model.needed_by(:ann, prep))
  }

  on_the_board = @crew[0].send(Server.put_backs.unfinished()).first_where(it => it.id == seen.id)
  expect (on_the_board?.steps else 0) == seen.put_back_list.count(it => it.done is none)
  expect seen.beside.map(it => it.id)
    == [copy @other_ids.breakdown].filter(_ => @model.has_company())
  expect (seen.end is none, seen.may_reopen) == (@model.is_open(), @model.may_reopen())
  posted = @crew[0].send(Server.fixes.for_fault(@ids.fault))
  expect posted.ranked.map(fix_text) == @model.ranked()
  check_log(seen)
  @check_interruptions()
}

fn Trial.check_interruptions(self) {
  for person in Person.all {
    warning = @crew[Int(person)].send(Server.situation.of(@ids.breakdown)).interruption
    expect (person, warning?.by) == (person, @model.interrupted_by(person))
  }
}

// Someone who only reads the log has to come to the same view as someone who reads the lists.
fn check_log(seen: Situation) {
  for prep in Prep.all {
    placed = seen.steps.first_where(it => it.name == prep.name)?.in_place
    if seen.end is none {
      expect (prep, last_said(seen, "Done", prep.name)) == (prep, placed?.by)
    }
  }

  for job in Job.all {
    failure = seen.tried.first_where(it => it.fix.details.title == job.name and not it.worked)
    expect (job, last_said(seen, "Didn't work", job.name)) == (job, failure?.by)
  }
}

// Returns who wrote the log's last word on this step or fix, if that word is `what`.
fn last_said(seen: Situation, what: Str, name: Str) -> Text? {
  line = try seen.log.last_where(it => it.text.ends_with(name) and not it.text.contains("it too"))
  if line.text.starts_with(what) { copy line.by } else { none }
}

fn Trial.look(self) -> Situation { @crew[0].send(Server.situation.of(@ids.breakdown)) }

fn fix_text(fix: ShownFix) -> Text {
  steps = (fix.steps.map(step_text) + fix.put_backs.map(put_back_text)).join(", ")
  record = "{fix.worked} to {fix.failed}"
  "{fix.details.title}, {record}, {fix.details.minutes} of {fix.minutes_from_here} min, after: {steps}"
}

fn put_back_text(put_back: PutBack) -> Text {
  by = if put_back.done is some(done) { " by {done.by}" } else { "" }
  "{put_back.words} {put_back.minutes}{by}"
}

fn step_text(step: Step) -> Text {
  "{step.name} {step.is_safety_step} {step.was_ticked} {step.in_place?.by else "-"}"
}

// The lead makes the changes that only a lead may.
fn Trial.send(edit self, person: Person, move: Move) {
  who = copy @crew[Int(person)]
  (id, seen, lee) = (copy @ids.breakdown, @look(), copy @crew[Int(Person.lee)])
  match move {
    :record(job, worked) =>
      _ = who.send(Server.attempts.record(id, @fix_id(job), worked, seen.corrections))
    :tick(prep) => {
      revision = seen.steps.first_where(it => it.name == prep.name)?.revision else 0
      who.send(Server.ticks.tick(id, @preps[Int(prep)], revision))
    }
    :untick(prep) => who.send(Server.ticks.untick(id, @preps[Int(prep)]))
    :put_back(prep) => {
      who.send(Server.put_backs.tick(id, @preps[Int(prep)]))
      after = @look()
      row = (after.put_back_list + after.put_backs_in_hand).first_where(
        it => it.step_name == prep.name
      )
      if row?.done is some(done) { @ids.put_back_ticks[prep] = done.tick_id }
    }
    // This is sent from the last screen that had the button, however old that is.
    :take_back_put_back(prep) => {
      tick_id = @ids.put_back_ticks.get(prep) else "not ticked"
      who.send(Server.put_backs.take_back(id, @preps[Int(prep)], tick_id))
    }
    :pick_up(job) => who.send(Server.hands.pick_up(id, @fix_id(job)))
    :put_down => who.send(Server.hands.put_down(id))
    :take_back(job) => who.send(Server.corrections.take_back(id, @fix_id(job), seen.corrections))
    :close => who.send(Server.breakdowns.close(id, false, seen.corrections))
    :end_anyway(job) => {
      fix_id = job.map(it => @fix_id(it))
      asked = who.send(Server.endings.colleagues(id, fix_id))
      expect asked.map(it => "{it.name} {it.fix.details.title}").sorted()
        == @model.at_work(person, job).map(it => "{it.0.name} {it.1.name}").sorted()
      shown = asked.map(it => it.hand)
      match fix_id {
        some(worked) =>
          _ = who.send(Server.attempts.record(id, worked, true, seen.corrections, shown))
        none => who.send(Server.breakdowns.close(id, true, seen.corrections, shown))
      }
    }
    :reopen => who.send(Server.corrections.reopen(id, seen.corrections))
    :start => @ids.breakdown = who.send(Server.breakdowns.start(@ids.fault))
    :post(job, plan) =>
      @ids.fixes[job] = who.send(Server.fixes.post(@ids.fault, fix_details(@preps, job, plan)))
    :edit_fix(job, plan) => {
      was = fix_details(@preps, job, @model.line.fixes.get(job)?.plan else plan)
      _ = who.send(Server.fixes.update(@fix_id(job), Edit.of(was, fix_details(@preps, job, plan))))
    }
    :retire_fix(job, is_retired) => who.send(Server.fixes.set_retired(@fix_id(job), is_retired))
    :edit_prep(prep, plan) => {
      was = prep_details(@preps, prep, @model.preps[Int(prep)])
      change = Edit.of(was, prep_details(@preps, prep, plan))
      _ = lee.send(Server.preparations.update(@preps[Int(prep)], change))
    }
    :retire_prep(prep) => lee.send(Server.preparations.set_retired(@preps[Int(prep)], true))
    :set_safety_steps(preps) => {
      changed = FaultDetails { ..seen.fault.details, safety_steps: ids_of(@preps, preps) }
      _ = lee.send(Server.faults.update(@ids.fault, Edit.of(seen.fault.details, changed)))
    }
    :set_machine(machine) => {
      changed = FaultDetails { ..seen.fault.details, machine: machine_name(machine) }
      _ = lee.send(Server.faults.update(@ids.fault, Edit.of(seen.fault.details, changed)))
    }
    :wait_35_minutes => wait(35m)
    :restart => {
      kill()
      start([])
    }
  }
}

table machine_name(machine: Machine) -> Str {
  :packer         => "Packer"
  :shouted_packer => " PACK\u{ad}ER"
  :filler         => "Filler"
}

fn Trial.fix_id(self, job: Job) -> Text { @ids.fixes.get(job) else "not posted" }

fn ids_of(ids: [Text], preps: [Prep]) -> List<Text> { preps.map(prep => copy ids[Int(prep)]) }

fn fix_details(ids: [Text], job: Job, plan: FixPlan) -> FixDetails {
  FixDetails {
    title: job.name,
    minutes: plan.minutes,
    preparations: ids_of(ids, plan.preps),
    needs_put_back: ids_of(ids, plan.back),
  }
}

fn prep_details(ids: [Text], prep: Prep, plan: PrepPlan) -> PreparationDetails {
  PreparationDetails {
    name: prep.name,
    minutes: plan.minutes,
    is_safety_step: plan.is_safety_step,
    needs: ids_of(ids, plan.needs),
    put_back_minutes: plan.back_minutes,
  }
}
