// A small plant that the scenes share. Lee is its lead, and Ann and Bo are technicians.
import calls { Edit }
import server/scenarios { TestClient }
import ../breakdowns
import ../faults { FaultDetails }
import ../fixes { FixDetails }
import ../preparations { PreparationDetails }
import ../situation { Situation }
import ../ticks
import ./lists { list_three, post }
import ./users { invited, joined }

pub type Plant {
  pub lee: TestClient,
  pub ann: TestClient,
  pub bo: TestClient,

  pub power: Text,   // a safety step of 4 minutes
  pub guard: Text,   // a safety step of 6 minutes, which needs the power cut
  pub ladder: Text,  // 3 minutes

  pub jam: Text,    // the fault, for which Ann has posted these
  pub wipe: Text,   // 5 minutes and the ladder, so 8 from the start
  pub clear: Text,  // 1 minute and the guard, so 11
  pub reset: Text,  // 12 minutes
  pub belt: Text,   // 3 minutes and the guard, so 13
}

pub fn set_up() -> Plant {
  ((lee, _), ann, bo) = (invited("lee", :lead), joined("ann"), joined("bo"))
  (power, guard, ladder) = list_three(lee)
  jam = lee.send(Server.faults.add(FaultDetails { machine: "Packer", title: "Carton jam" }))
  belt = post(ann, jam, "Tighten belt", 3, [guard])
  reset = post(ann, jam, "Reset drive", 12, [])
  wipe = post(ann, jam, "Wipe sensor", 5, [ladder])
  clear = post(ann, jam, "Clear chute", 1, [guard])
  Plant { lee, ann, bo, power, guard, ladder, jam, wipe, clear, reset, belt }
}

pub fn Plant.start(self) -> Text { @ann.send(Server.breakdowns.start(@jam)) }

pub fn Plant.look(self, breakdown: Str) -> Situation { @lee.send(Server.situation.of(breakdown)) }

// Each remaining fix and the minutes that it would take, best first.
pub fn Plant.order(self, breakdown: Str) -> List<Text> {
  @look(breakdown).remaining.map(it => "{it.fix.details.title} {it.fix.minutes_from_here}")
}

pub fn Plant.in_place(self, breakdown: Str) -> List<Text> {
  @look(breakdown).steps.filter(step => step.in_place is not none).map(step => step.name)
}

pub fn Plant.open_up(self, breakdown: Str) {
  for step in [copy @power, copy @guard] { @ann.send(Server.ticks.tick(breakdown, step, 0)) }
}

pub fn Plant.make_ladder_a_safety_step(self) {
  ladder = @lee.send(Server.preparations.list())[2].details
  change = Edit.of(ladder, PreparationDetails { ..ladder, is_safety_step: true })
  _ = @lee.send(Server.preparations.update(@ladder, change))
}

// How often the fix has worked, and how often it has failed.
pub fn Plant.record(self, fix: Str) -> (Int, Int) {
  posted = @lee.send(Server.fixes.for_fault(@jam))
  shown = (posted.ranked + posted.retired).first_where(it => it.id == fix) else panic("not listed")
  (shown.worked, shown.failed)
}
