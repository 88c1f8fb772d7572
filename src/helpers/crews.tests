// A plant with three breakdowns that are going on at once, two of them on one machine.
import server/scenarios { TestClient }
import ../situation { Situation }
import ../ticks
import ./any_plant { AnyPlant }
import ./lists { break_down, list_three, post }
import ./users { invited, joined }

pub type Crews {
  pub lee: TestClient,
  pub ann: TestClient,
  pub bo: TestClient,

  pub power: Text,   // a safety step of 4 minutes
  pub guard: Text,   // a safety step of 6 minutes, which needs the power cut
  pub ladder: Text,  // 3 minutes, and no fix has it

  pub jam: Text,    // the breakdown on "Packer", with Ann's fixes:
  pub clear: Text,  // 2 minutes and the guard
  pub belt: Text,   // 5 minutes and the guard

  pub leak: Text,  // the breakdown on "packer", with:
  pub hose: Text,  // 8 minutes and the guard

  pub drip: Text,  // the breakdown on "Filler", with:
  pub seal: Text,  // 3 minutes and the power
}

pub Crews is AnyPlant {
  fn lead(self) -> TestClient { copy @lee }
  fn both_steps(self) -> List<Text> { [@power, @guard] }
}

pub fn three_breakdowns() -> Crews {
  ((lee, _), ann, bo) = (invited("lee", :lead), joined("ann"), joined("bo"))
  (power, guard, ladder) = list_three(lee)
  (jam_fault, jam) = break_down(lee, "Packer", "Jam")
  (leak_fault, leak) = break_down(lee, "packer", "Leak")
  (drip_fault, drip) = break_down(lee, "Filler", "Drip")
  clear = post(ann, jam_fault, "Clear chute", 2, [guard])
  belt = post(ann, jam_fault, "Tighten belt", 5, [guard])
  hose = post(bo, leak_fault, "Change hose", 8, [guard])
  seal = post(bo, drip_fault, "Replace seal", 3, [power])
  Crews { lee, ann, bo, power, guard, ladder, jam, clear, belt, leak, hose, drip, seal }
}
