// A plant with one machine, whose steps have put-backs.
import server/scenarios { TestClient }
import ../breakdowns
import ../endings
import ../faults { FaultDetails }
import ../fixes { FixDetails }
import ../preparations { PreparationDetails }
import ../situation { Situation }
import ../ticks
import ./any_plant { AnyPlant }
import ./lists { break_down, post }
import ./users { invited, joined }

pub type Packer {
  pub lee: TestClient,
  pub ann: TestClient,
  pub bo: TestClient,

  pub barrier: Text,  // a safety step of 1 minute
  pub power: Text,  // a safety step of 4, put back by "Restore power" in 3
  pub guard: Text,  // a safety step of 6, which needs the power cut, put back by "Refit guard" in 7
  pub ladder: Text,  // 3 minutes

  pub jam_fault: Text,
  pub jam: Text,    // its open breakdown, with Ann's fixes:
  pub clear: Text,  // 2 minutes and the guard
  pub wipe: Text,   // 10 minutes and the ladder
  pub servo: Text,  // 4 minutes and the barrier, and needs the power put back

  pub leak_fault: Text,  // This has no breakdown yet.
  pub hose: Text,        // 8 minutes and the guard
}

pub Packer is AnyPlant {
  fn lead(self) -> TestClient { copy @lee }
  fn both_steps(self) -> List<Text> { [@power, @guard] }
}

pub fn set_up_packer() -> Packer {
  ((lee, _), ann, bo) = (invited("lee", :lead), joined("ann"), joined("bo"))
  barrier = list(lee, PreparationDetails { name: "Barrier", minutes: 1, is_safety_step: true })
  power = list(lee, PreparationDetails {
    name: "Cut power",
    minutes: 4,
    is_safety_step: true,
    put_back: "Restore power",
    put_back_minutes: 3,
  })

  guard = list(lee, PreparationDetails {
    name: "Remove guard",
    minutes: 6,
    is_safety_step: true,
    needs: [power],
    put_back: "Refit guard",
    put_back_minutes: 7,
  })

  ladder = list(lee, PreparationDetails { name: "Ladder", minutes: 3, is_safety_step: false })
  (jam_fault, jam) = break_down(lee, "Packer", "Jam")
  leak_fault = lee.send(Server.faults.add(FaultDetails { machine: "Packer", title: "Leak" }))
  clear = post(ann, jam_fault, "Clear chute", 2, [guard])
  wipe = post(ann, jam_fault, "Wipe sensor", 10, [ladder])
  servo = ann.send(Server.fixes.post(jam_fault, FixDetails {
    title: "Re-home servo",
    minutes: 4,
    preparations: [barrier],
    needs_put_back: [power],
  }))

  hose = post(ann, leak_fault, "Change hose", 8, [guard])
  Packer {
    lee,
    ann,
    bo,
    barrier,
    power,
    guard,
    ladder,
    jam_fault,
    jam,
    clear,
    wipe,
    servo,
    leak_fault,
    hose,
  }
}

fn list(lead: TestClient, details: PreparationDetails) -> Text {
  lead.send(Server.preparations.add(details))
}

pub fn Packer.start_leak(self) -> Text { @bo.send(Server.breakdowns.start(@leak_fault)) }
