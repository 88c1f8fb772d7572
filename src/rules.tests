// These tests break each rule on purpose. The mutations never do, so nothing else would notice if a
// rule were weakened or removed.
import server/saved_state
import ./helpers/steps { four_steps }
import ./roles { Role }
import ./rows {
  Attempt, Breakdown, End, Event, Fault, FaultDetails, Fix, FixDetails, Hand, Left, LogEntry,
  PutBackTick, Tick, TickSource,
}

const jam = Fault { details: FaultDetails { machine: "Packer", title: "Jam" } }

const anns_fix = Fix {
  fault_id: "jam",
  author_id: "ann",
  details: FixDetails { title: "Tighten", minutes: 5, preparations: ["belt", "ladder"] },
}

const quick_fix = Fix { ..anns_fix, details: FixDetails { title: "Quick", minutes: 1 } }
const stoppage = Breakdown { fault_id: "jam", started_at: Moment.epoch(), started_by: "ann" }
const anns_entry = LogEntry { at: Moment.epoch(), by: "ann", event: :started }

const anns_tick = Tick {
  is_in_place: true,
  by: "ann",
  at: Moment.epoch(),
  revision: 1,
  source: :person,
}

const undone = Tick { ..anns_tick, is_in_place: false, revision: 2 }
const fixed = End { outcome: :fixed, at: Moment.epoch(), by: "ann" }
const anns_failure = Attempt { worked: false, by: "ann", at: Moment.epoch() }
const anns_success = Attempt { ..anns_failure, worked: true }

fn left_by(id: Text) -> Left { Left { latest: id, endings: Set.of([id]) } }

fn plant() -> State {
  var db = State { preparations: four_steps() }
  db.faults.insert("jam", jam)
  db.fixes.insert("tighten", anns_fix)
  db.breakdowns.insert("today", stoppage)
  db.breakdowns.insert("ended", Breakdown { ..stoppage, end: fixed })
  db.log.insert(("today", "1"), anns_entry)
  long_ago = End { ..fixed, at: Moment.epoch() - 61m }
  db.breakdowns.insert("old", Breakdown { ..stoppage, fault_id: "leak", end: long_ago })
  db.breakdowns.insert("recent", Breakdown { ..stoppage, fault_id: "leak", end: fixed })
  db.attempts.insert(("old", "seal"), anns_failure)
  db.attempts.insert(("recent", "seal"), anns_success)
  db.faults.insert("leak", jam)
  db.fixes.insert("seal", Fix { ..quick_fix, fault_id: "leak" })
  db.fixes.insert("wipe", quick_fix)
  db.fixes.insert("kick", quick_fix)
  db.attempts.insert(("today", "kick"), anns_failure)
  db
}

// Returns the name of the rule that stops `user_id` from making this edit to the plant, or "".
fn broken_by(user_id: Str, role: Role = :technician, make_edit: fn(edit State)) -> Text {
  broken_from(plant(), user_id, role, make_edit)
}

fn broken_from(before: State, user_id: Str, role: Role, make_edit: fn(edit State)) -> Text {
  var after = copy before, tx = saved_state.fake_tx(user_id, Moment.epoch(), role.rank())
  make_edit(edit after)
  saved_state.run_rules(before, after, edit tx)
  if tx.broken_rule is some(rule) { "{rule.text()}" } else { "" }
}

// The power is cut on "today", and on a second breakdown that's on `machine`.
fn with_company(machine: Str) -> State {
  var db = plant()
  db.faults.put("leak", Fault { details: FaultDetails { ..jam.details, machine } })
  db.attempts.remove(("today", "kick"))
  db.breakdowns.put("beside", Breakdown { ..stoppage, fault_id: "leak" })
  for id in ["today", "beside"] { db.ticks.put((id, "power"), anns_tick) }
  db
}

fn broken_with_company(machine: Str, make_edit: fn(edit State)) -> Text {
  broken_from(with_company(machine), "ann", :technician, make_edit)
}

fn say(edit db: State, breakdown_id: Text, event: Event) {
  db.log.put((breakdown_id, "2"), LogEntry { ..anns_entry, event })
}

fn undo_power(edit db: State, tick: Tick = undone) {
  db.ticks.put(("today", "power"), tick)
  say(edit db, "today", :unticked("power"))
}

// An ending has to leave the power owed.
fn end_today(edit db: State, end: End) {
  db.breakdowns.put("today", Breakdown { ..stoppage, end })
  db.left.put(("jam", "power"), left_by("today"))
  db.left.put(("leak", "power"), left_by("beside"))
}

const cleared = Tick { ..anns_tick, is_in_place: false, by: "bo", source: :reopening }

fn count_correction(edit db: State, id: Text) {
  _ = db.breakdowns.update(id, breakdown => { breakdown.corrections += 1 })
}

fn reopen(edit db: State, id: Text) {
  _ = db.breakdowns.update(id, breakdown => { breakdown.end = none })
  count_correction(edit db, id)
  if db.attempts.get((id, "seal"))?.worked == true { db.attempts.remove((id, "seal")) }
  for step in four_steps() { db.ticks.put((id, step.id), cleared) }
}

// ## People, faults, preparations and fixes

test "only a lead can set someone else's name" {
  expect broken_by("ann", db => db.names.put("ann", "Ann")) == ""
  expect broken_by("lee", :lead, db => db.names.put("ann", "Ann")) == ""
  expect broken_by("bo", db => db.names.put("ann", "Ann")).contains("someone else's name")
}

test "only a lead lists faults, and nobody deletes one" {
  expect broken_by("lee", :lead, db => db.faults.put("new", jam)) == ""
  expect broken_by("ann", db => db.faults.put("new", jam)).contains("only a lead lists faults")
  expect broken_by("lee", :lead, db => db.faults.remove("jam")).contains("never deleted")
}

test "only a lead lists preparations, and nobody deletes one" {
  expect broken_by("lee", :lead, db => { db.preparations[0].details.minutes = 1 }) == ""
  expect broken_by("ann", db => { db.preparations[0].details.minutes = 1 }).contains("only a lead")
  expect broken_by("lee", :lead, db => db.preparations.truncate(3)).contains("never deleted")
}

fn set_steps(edit db: State, preparations: List<Text>) {
  _ = db.fixes.update("tighten", fix => { fix.details.preparations = preparations })
}

fn set_put_backs(edit db: State, ids: List<Text>) {
  _ = db.fixes.update("wipe", fix => { fix.details.needs_put_back = ids })
}

test "a fault or a fix only names listed preparations" {
  expect broken_by("ann", db => set_put_backs(edit db, ["gone"])).contains("only names listed")
  expect broken_by("ann", db => set_steps(edit db, ["belt", "gone"])).contains("only names listed")
  unknown = Fault { details: FaultDetails { ..jam.details, safety_steps: ["gone"] } }
  expect broken_by("lee", :lead, db => db.faults.put("jam", unknown)).contains("only names listed")
}

test "a fault, a fix or a preparation names each of its steps once" {
  ids: List<Text> = ["power", "ladder", "power"]
  broken = broken_by("lee", :lead, db => match each("fault", "fix", "live fix", "preparation") {
    "fault" => _ = db.faults.update("jam", fault => { fault.details.safety_steps = ids })
    "fix" => set_steps(edit db, ids)
    "live fix" => set_put_backs(edit db, ids)
    else => db.preparations[2].details.needs = ids
  })

  expect broken.contains("each of its steps once")
}

test "a fix stays its author's and its fault's, and only they or a lead can change it" {
  retired = Fix { ..anns_fix, is_retired: true }
  expect broken_by("ann", db => db.fixes.put(each("tighten", "new"), retired)) == ""
  expect broken_by("lee", :lead, db => db.fixes.put("tighten", retired)) == ""
  expect broken_by("bo", db => db.fixes.put(each("tighten", "new"), retired)).contains("author's")

  moved = each(Fix { ..anns_fix, author_id: "lee" }, Fix { ..anns_fix, fault_id: "other" })
  expect broken_by("lee", :lead, db => db.fixes.put("tighten", moved)).contains("author's")
  expect broken_by("ann", db => db.fixes.remove("tighten")).contains("never deleted")
}

test "only a lead changes a retired fix" {
  var before = plant()
  before.fixes.put("wipe", Fix { ..quick_fix, is_retired: true })
  changed = each(quick_fix, Fix { ..anns_fix, is_retired: true })
  expect broken_from(before, "lee", :lead, db => db.fixes.put("wipe", changed)) == ""
  expect broken_from(before, "ann", :technician, db => db.fixes.put("wipe", changed))
    .contains("a retired fix")
}

test "only a lead can take a safety step off a fix, even one that it has indirectly" {
  expect broken_by("ann", db => set_steps(edit db, ["guard"])) == ""
  expect broken_by("ann", db => set_steps(edit db, ["power", "ladder"])).contains("safety step")
  expect broken_by("lee", :lead, db => set_steps(edit db, [])) == ""
}

test "only a lead can take a safety step off what a fix needs put back" {
  var before = plant()
  set_put_backs(edit before, ["power", "ladder"])
  expect broken_from(before, "ann", :technician, db => set_put_backs(edit db, ["power"])) == ""
  expect broken_from(before, "ann", :technician, db => set_put_backs(edit db, ["guard", "ladder"]))
    .contains("safety step")
  expect broken_from(before, "lee", :lead, db => set_put_backs(edit db, [])) == ""
}

// ## Ticks and results

test "a step is only ticked during a breakdown, in one's own name" {
  expect broken_by("ann", db => db.ticks.put(("today", "power"), anns_tick)) == ""
  expect broken_by("bo", db => db.ticks.put(("today", "power"), anns_tick)).contains("only ticked")
  expect broken_by("ann", db => db.ticks.put(("ended", "power"), anns_tick)).contains("only ticked")
}

test "a tick is only a person's if they made it by itself" {
  source = each(TickSource.person, :attempt)
  broken = broken_by("ann", :lead, db => {
    db.ticks.put(("today", "ladder"), Tick { ..anns_tick, source })
    match each("tick", "attempt", "breakdown", "hand", "fix", "fault", "log", "preparation") {
      "tick" => db.ticks.put(("today", "power"), Tick { ..anns_tick, source: :attempt })
      "attempt" => db.attempts.put(("today", "wipe"), anns_failure)
      "breakdown" => db.breakdowns.put("new", Breakdown { ..stoppage, fault_id: "leak" })
      "hand" => db.hands.put(("today", "ann"), "wipe")
      "fix" => db.fixes.put("new", quick_fix)
      "fault" => db.faults.put("new", jam)
      "log" => db.log.put(("today", "2"), anns_entry)
      else => db.preparations[1].details.is_safety_step = true
    }
  })

  expect if source is :person { broken.contains("by itself") } else { broken == "" }
}

test "an undo doesn't turn into a person's tick" {
  expect broken_by("ann", db => db.ticks.put(("today", "power"), undone)).contains("by itself")
}

test "an attempt is recorded once, in one's own name, on an open breakdown of its fault" {
  rule = "an attempt is recorded once"
  expect broken_by("ann", db => db.attempts.put(("today", "wipe"), anns_failure)) == ""
  expect broken_by("bo", db => db.attempts.put(("today", "wipe"), anns_failure)).contains(rule)
  expect broken_by("ann", db => db.attempts.put(("ended", "wipe"), anns_failure)).contains(rule)
  expect broken_by("ann", db => db.attempts.put(("today", "seal"), anns_failure)).contains(rule)
  again = Attempt { ..anns_failure, by: "bo" }
  expect broken_by("bo", db => db.attempts.put(("today", "kick"), again)).contains(rule)
}

test "a fix's safety steps are ticked before it's recorded" {
  expect broken_by("ann", db => db.attempts.put(("today", "tighten"), anns_failure))
    .contains("safety steps are ticked")
}

test "only a person's tick lets a fix be recorded, and once it's undone, only a fix under way" {
  (source, under_way) = (each(TickSource.all), each("tighten", "wipe"))
  var before = plant(), tx = saved_state.fake_tx("ann", Moment.epoch())
  before.ticks.put(("today", "power"), anns_tick)
  before.ticks.put(("today", "guard"), Tick { ..undone, source, counts_for: Set.of([under_way]) })
  var after = copy before
  after.attempts.put(("today", "tighten"), anns_failure)
  saved_state.run_rules(before, after, edit tx)
  expect (tx.broken_rule is none) == (source is :person and under_way == "tighten")
}

test "an undone step counts for just the fixes that were in hand or tried at the time" {
  was_in_place = each(true, false)
  var before = plant()
  before.hands.put(("today", "bo"), "wipe")
  before.ticks.put(("today", "power"), Tick {
    ..anns_tick,
    is_in_place: was_in_place,
    counts_for: Set.of(["kick"]),
  })

  fixes = each("kick", "wipe", "kick wipe", "kick wipe tighten")
  counts_for = Set.of(fixes.split(' ').list().map(id => Text(id)))
  broken = broken_from(before, "ann", :technician, db => {
    undo_power(edit db, Tick { ..undone, counts_for })
  })

  is_right = fixes == if was_in_place { "kick wipe" } else { "kick" }
  expect if is_right { broken == "" } else { broken.contains("in hand or tried") }
}

// ## A breakdown's record

test "a breakdown keeps its fault, and says truly who started it, and when it started and ended" {
  (rule, later) = ("keeps its fault", Moment.epoch() + 1m)
  leak = Breakdown { ..stoppage, fault_id: "leak" }
  expect broken_by("ann", db => db.breakdowns.put("new", leak)) == ""
  by_bo = End { ..fixed, by: "bo" }
  expect broken_by("bo", db => db.breakdowns.put("today", Breakdown { ..stoppage, end: by_bo }))
    == ""
  expect broken_by("bo", db => db.breakdowns.put("new", leak)).contains(rule)
  expect broken_by("ann", db => db.breakdowns.put("today", leak)).contains(rule)

  untrue = each(
    Breakdown { ..stoppage, started_by: "bo" },
    Breakdown { ..stoppage, started_at: later },
    Breakdown { ..stoppage, end: End { ..fixed, at: later } },
  )
  expect broken_by("ann", db => db.breakdowns.put("today", untrue)).contains(rule)
  expect broken_by("ann", db => db.breakdowns.put("new", Breakdown { ..untrue, fault_id: "leak" }))
    .contains(rule)
}

fn take_back(edit db: State) {
  db.attempts.remove(("today", "kick"))
  count_correction(edit db, "today")
}

test "an ended breakdown's record only changes if it's reopened within an hour" {
  expect broken_by("bo", db => take_back(edit db)) == ""
  expect broken_by("bo", db => reopen(edit db, "recent")) == ""
  expect broken_by("bo", db => reopen(edit db, "old")).contains("within an hour")
  expect broken_by("bo", db => db.attempts.remove(("old", "seal"))).contains("within an hour")
}

test "reopening a breakdown takes away all of its ticks" {
  broken = broken_by("bo", db => {
    reopen(edit db, "recent")
    match each("left out", "still counts", "same revision") {
      "left out" => db.ticks.remove(("recent", "belt"))
      "still counts" => db.ticks.put(("recent", "belt"), Tick { ..cleared, source: :attempt })
      else => db.ticks.put(("recent", "belt"), Tick { ..cleared, revision: 0 })
    }
  })

  expect broken.contains("all of its ticks")
}

test "each tick, undo and correction is numbered" {
  broken = broken_by("ann", db => match each("tick", "take back", "reopen") {
    "tick" => db.ticks.put(("today", "power"), Tick { ..anns_tick, revision: 0 })
    "take back" => db.attempts.remove(("today", "kick"))
    else => {
      db.breakdowns.put("ended", stoppage)
      for step in four_steps() {
        db.ticks.put(("ended", step.id), Tick { ..cleared, by: "ann" })
      }
    }
  })

  expect broken.contains("is numbered")
}

test "a log is only added to, in the writer's own name, and its breakdown is never deleted" {
  expect broken_by("ann", db => db.log.put(("today", "2"), anns_entry)) == ""
  expect broken_by("bo", db => db.log.put(("today", "2"), anns_entry)).contains("a log is")
  expect broken_by("ann", db => db.log.remove(("today", "1"))).contains("a log is")
  reworded = LogEntry { ..anns_entry, event: :false_alarm }
  expect broken_by("ann", db => db.log.put(("today", "1"), reworded)).contains("a log is")
  expect broken_by("lee", :lead, db => db.breakdowns.remove("today")).contains("never deleted")
}

// ## Crews on one machine

test "a step that's undone is undone on every open breakdown of its machine" {
  expect broken_with_company("Filler", db => undo_power(edit db)) == ""
  expect broken_with_company("PACKER ", db => undo_power(edit db)).contains("every open breakdown")
  on_both = broken_with_company("PACKER ", db => {
    undo_power(edit db)
    db.ticks.put(("beside", "power"), undone)
  })

  expect on_both == ""
}

test "ending a breakdown leaves no safety step in place on its machine, or on its way there" {
  (machine, steps_undone) = (each("Filler", "PACKER "), each(0, 1, 2))
  broken = broken_with_company(machine, db => {
    end_today(edit db, fixed)
    if steps_undone > 0 { db.ticks.put(("beside", "power"), undone) }
    if steps_undone > 1 {
      db.ticks.put(("beside", "guard"), Tick { ..undone, source: :attempt })
    }
  })

  is_enough = machine == "Filler" or steps_undone == 2
  expect if is_enough { broken == "" } else { broken.contains("no safety step in place") }
}

test "no fault leaves a machine that has an open breakdown or owes a step" {
  (id, machine) = (each("jam", "leak"), each("Filler", "PACKER "))
  (is_open, has_left) = (each(false, true), each(false, true))
  var before = plant()
  if not is_open {
    before.breakdowns.put("today", Breakdown { ..stoppage, end: fixed })
  }

  if has_left { before.left.put(("leak", "power"), left_by("recent")) }
  moved = Fault { details: FaultDetails { ..jam.details, machine } }
  broken = broken_from(before, "lee", :lead, db => db.faults.put(id, moved))
  may_move = machine == "PACKER " or not (is_open or has_left)
  expect if may_move { broken == "" } else { broken.contains("no fault leaves") }
}

// ## Colleagues at work

test "an ending says who made it, and which colleagues were at work on the machine" {
  held = Hand { breakdown_id: each("today", "beside"), user_id: "bo", fix_id: "wipe" }
  var before = with_company("PACKER ")
  before.hands.put((held.breakdown_id, held.user_id), held.fix_id)
  before.hands.put(("today", "ann"), "tighten")
  before.hands.put(("today", "cy"), "kick")
  before.attempts.put(("today", "kick"), anns_failure)
  proper = End { ..fixed, interrupted: [held] }
  end = each(
    proper,
    fixed,
    End { ..proper, by: "bo" },
    End { ..proper, interrupted: [Hand { ..held, fix_id: "tighten" }] },
  )

  broken = broken_from(before, "ann", :technician, db => {
    end_today(edit db, end)
    db.ticks.put(("beside", "power"), Tick { ..undone, source: :elsewhere })
    db.ticks.put(("beside", "guard"), Tick { ..undone, source: :elsewhere })
  })

  expect if end == proper { broken == "" } else { broken.contains("colleagues were at work") }
}

test "an ending lists a colleague who is still warned of one that left a step owed" {
  held = Hand { breakdown_id: "ended", user_id: "bo", fix_id: "wipe" }
  (is_held, is_owed, is_listed) = (each(false, true), each(false, true), each(false, true))
  var before = plant()
  before.breakdowns.put("ended", Breakdown {
    ..stoppage,
    end: End { ..fixed, interrupted: [held] },
  })

  if is_held { before.hands.put(("ended", "bo"), "wipe") }
  if is_owed { before.left.put(("jam", "power"), left_by("ended")) }
  broken = broken_from(before, "ann", :technician, db => {
    end = End { ..fixed, interrupted: [held].filter(_ => is_listed) }
    db.breakdowns.put("today", Breakdown { ..stoppage, end })
    _ = db.left.update(("jam", "power"), row => { row.endings.add("today") })
  })

  is_enough = is_listed or not (is_held and is_owed)
  expect if is_enough { broken == "" } else { broken.contains("colleagues were at work") }
}

test "an ending that warns someone leaves all that its machine owes, until each step is back" {
  held = Hand { breakdown_id: "today", user_id: "bo", fix_id: "wipe" }
  var before = plant()
  before.left.put(("jam", "power"), left_by("ended"))
  ids = each("ended", "today", "ended today")
  broken = broken_from(before, "ann", :technician, db => {
    db.breakdowns.put("today", Breakdown { ..stoppage, end: End { ..fixed, interrupted: [held] } })
    endings = Set.of(ids.split(' ').list().map(id => Text(id)))
    db.left.put(("jam", "power"), Left { latest: "today", endings })
  })

  expect if ids == "ended today" { broken == "" } else { broken.contains("leaves all that") }
}

test "nobody picks up a fix for someone else" {
  expect broken_by("ann", db => db.hands.put(("today", "ann"), "wipe")) == ""
  expect broken_by("bo", db => db.hands.put(("today", "ann"), "wipe")).contains("someone else")
}

test "picking up a fix puts down just those that are held on breakdowns that have ended" {
  var before = with_company("Filler")
  for id in ["ended", "beside"] { before.hands.put((id, "ann"), "wipe") }
  before.hands.put(("ended", "bo"), "wipe")
  put_down = each("", "ended", "beside", "ended beside")
  broken = broken_from(before, "ann", :technician, db => {
    db.hands.put(("today", "ann"), "wipe")
    for id in put_down.split(' ') { db.hands.remove((id, "ann")) }
  })

  expect if put_down == "ended" { broken == "" } else { broken.contains("puts down just those") }
}

test "nobody clears someone else's warning of an ending" {
  var before = plant()
  before.interruptions.put(("today", "ann"), Set.of(["recent"]))
  (user, ids) = (each("ann", "bo"), each("old", "old recent"))
  broken = broken_from(before, user, :lead, db => {
    db.interruptions.put(("today", "ann"), Set.of(ids.split(' ').list().map(id => Text(id))))
  })

  expect if user == "ann" or ids != "old" {
    broken == ""
  } else {
    broken.contains("else's warning")
  }
}

// ## Putting back

test "a step stays owed when its tick is taken away, or its breakdown ends or is reopened" {
  rule = "stays owed, except by an undo"
  expect broken_with_company("Filler", db => db.ticks.put(("today", "power"), undone))
    .contains("unless the log says")
  ending = broken_with_company("Filler", db => {
    end_today(edit db, fixed)
    db.left.remove(("jam", "power"))
  })

  var before = plant()
  before.left.put(("leak", "power"), left_by("recent"))
  reopening = broken_from(before, "bo", :technician, db => {
    reopen(edit db, "recent")
    db.left.remove(("leak", "power"))
    db.log.put(("recent", "2"), LogEntry { ..anns_entry, by: "bo", event: :unticked("power") })
  })

  expect ending.contains(rule) and reopening.contains(rule)
}

test "a step stays owed unless the log says that it's back, on its own machine" {
  var before = with_company("Filler")
  before.left.put(("jam", "power"), left_by("ended"))
  (said_on, event) = (
    each("today", "beside"),
    each(Event.unticked("power"), :put_back("Undo power"), :unticked("guard"), :note("It's back")),
  )

  broken = broken_from(before, "ann", :technician, db => {
    db.left.remove(("jam", "power"))
    say(edit db, said_on, event)
  })

  is_said = said_on == "today" and event is :unticked("power") | :put_back(_)
  expect if is_said { broken == "" } else { broken.contains("unless the log says") }
}

const anns_put_back = PutBackTick {
  id: "1",
  breakdown_id: "today",
  by: "ann",
  at: Moment.epoch(),
  sources: ["today"],
}

test "a step that stops being owed keeps no earlier put-back to take back" {
  var before = with_company("Filler")
  key = (Text("packer"), Text("power"))
  before.put_back_ticks.put(key, PutBackTick { ..anns_put_back, at: Moment.epoch() - 1m })
  earlier = each("kept", "removed", "replaced")
  broken = broken_from(before, "ann", :technician, db => {
    undo_power(edit db)
    if earlier != "kept" { db.put_back_ticks.remove(key) }
    if earlier == "replaced" { db.put_back_ticks.put(key, anns_put_back) }
  })

  expect if earlier == "kept" { broken.contains("no earlier put-back") } else { broken == "" }
}

test "no result is saved for a fix while its machine owes one of its put-backs" {
  (machine, step) = (each("Filler", "PACKER "), each("power", "belt", "ladder"))
  var before = plant()
  before.faults.put("leak", Fault { details: FaultDetails { ..jam.details, machine } })
  before.left.put(("leak", step), left_by("recent"))
  set_put_backs(edit before, ["power"])
  broken =
    broken_from(before, "ann", :technician, db => db.attempts.put(("today", "wipe"), anns_failure))
  is_clear = machine == "Filler" or step == "ladder"
  expect if is_clear { broken == "" } else { broken.contains("one of its put-backs") }
}

test "a put-back is ticked in one's own name, on a breakdown of its machine" {
  machine = each("packer", "filler")
  tick = each(
    anns_put_back,
    PutBackTick { ..anns_put_back, by: "bo" },
    PutBackTick { ..anns_put_back, at: Moment.epoch() + 1m },
  )

  broken = broken_by("ann", db => db.put_back_ticks.put((machine, "power"), tick))
  is_true = machine == "packer" and tick == anns_put_back
  expect if is_true { broken == "" } else { broken.contains("a put-back is ticked") }
}

// ## The invariants, which are in src/invariants.stet

test "a fix that works ends its breakdown" {
  expect broken_by("ann", db => db.attempts.put(("today", "wipe"), anns_success))
    .contains("ends its breakdown")
}

test "a breakdown that's reopened can't keep its success" {
  expect broken_by("bo", db => reopen(edit db, "recent")) == ""
  keeping_it = broken_by("bo", db => {
    reopen(edit db, "recent")
    db.attempts.put(("recent", "seal"), anns_success)
  })

  expect keeping_it.contains("has no success")
}

test "a fault has at most one breakdown going on" {
  expect broken_by("ann", db => db.breakdowns.put("second", stoppage)).contains("at most one")
  expect broken_by("bo", db => reopen(edit db, "ended")).contains("at most one")
}

test "no current fix needs a step both in place and put back" {
  is_retired = each(false, true)
  var before = plant()
  details = FixDetails { ..quick_fix.details, preparations: ["ladder"], needs_put_back: ["power"] }
  before.fixes.put("wipe", Fix { ..quick_fix, details, is_retired })
  broken = broken_from(before, "lee", :lead, db => match each("fix", "fault", "preparation") {
    "fix" => set_put_backs(edit db, ["ladder"])
    "fault" => _ = db.faults.update("jam", fault => { fault.details.safety_steps = ["guard"] })
    else => db.preparations[1].details.needs = ["power"]
  })

  expect if is_retired { broken == "" } else { broken.contains("both in place and put back") }
}
