// A plant with one fault and four fixes, whose figures are easy to work out by hand.
import calls { Edit }
import server/scenarios { TestClient }
import ../breakdowns
import ../faults { FaultDetails }
import ../fixes { FixDetails }
import ../preparations { PreparationDetails }
import ../situation { Situation }
import ../ticks
import ./any_plant { AnyPlant }
import ./lists { list_three, post }
import ./users { invited, joined }

pub type Plant {
  pub lee: TestClient,
  pub ann: TestClient,
  pub bo: TestClient,

  pub power: Text,   // a safety step of 4 minutes
  pub guard: Text,   // a safety step of 6 minutes, which needs the power cut
  pub ladder: Text,  // 3 minutes

  pub jam_fault: Text,  // This has no breakdown yet, and Ann has posted these for it:
  pub wipe: Text,       // 5 minutes and the ladder, so 8 from the start
  pub clear: Text,      // 1 minute and the guard, so 11
  pub reset: Text,      // 12 minutes
  pub belt: Text,       // 3 minutes and the guard, so 13
}

pub Plant is AnyPlant {
  fn lead(self) -> TestClient { copy @lee }
  fn both_steps(self) -> List<Text> { [@power, @guard] }
}

pub fn set_up() -> Plant {
  ((lee, _), ann, bo) = (invited("lee", :lead), joined("ann"), joined("bo"))
  (power, guard, ladder) = list_three(lee)
  jam_fault = lee.send(Server.faults.add(FaultDetails { machine: "Packer", title: "Carton jam" }))
  belt = post(ann, jam_fault, "Tighten belt", 3, [guard])
  reset = post(ann, jam_fault, "Reset drive", 12, [])
  wipe = post(ann, jam_fault, "Wipe sensor", 5, [ladder])
  clear = post(ann, jam_fault, "Clear chute", 1, [guard])
  Plant { lee, ann, bo, power, guard, ladder, jam_fault, wipe, clear, reset, belt }
}

pub fn Plant.start(self) -> Text { @ann.send(Server.breakdowns.start(@jam_fault)) }

pub fn Plant.make_ladder_a_safety_step(self) {
  ladder = @lee.send(Server.preparations.list())[2].details
  change = Edit.of(ladder, PreparationDetails { ..ladder, is_safety_step: true })
  _ = @lee.send(Server.preparations.update(@ladder, change))
}

// How often the fix has worked, and how often it has failed.
pub fn Plant.record_of(self, fix: Str) -> (Int, Int) {
  posted = @lee.send(Server.fixes.for_fault(@jam_fault))
  shown = (posted.ranked + posted.retired).first_where(it => it.id == fix) else panic("not listed")
  (shown.worked, shown.failed)
}
