// A machine whose steps have put-backs. Lee is the lead, and Ann and Bo are technicians.
import server/scenarios { TestClient }
import ../breakdowns
import ../endings
import ../faults { FaultDetails }
import ../fixes { FixDetails }
import ../preparations { PreparationDetails }
import ../situation { Situation }
import ../ticks
import ./lists { break_down, post }
import ./users { invited, joined }

pub type Packer {
  pub lee: TestClient,
  pub ann: TestClient,
  pub bo: TestClient,

  pub barrier: Text,  // a safety step of 1 minute
  pub power: Text,  // a safety step of 4, put back by "Restore power" in 3
  pub guard: Text,  // a safety step of 6, which needs the power cut, put back by "Refit guard" in 7
  pub ladder: Text,  // 3 minutes

  pub jam_fault: Text,
  pub jam: Text,    // its open breakdown, with Ann's fixes:
  pub clear: Text,  // 2 minutes and the guard
  pub wipe: Text,   // 10 minutes and the ladder
  pub servo: Text,  // 4 minutes and the barrier, and needs the power put back

  pub leak_fault: Text,  // This has no breakdown yet.
  pub hose: Text,        // 8 minutes and the guard
}

pub fn set_up_packer() -> Packer {
  ((lee, _), ann, bo) = (invited("lee", :lead), joined("ann"), joined("bo"))
  barrier = list(lee, PreparationDetails { name: "Barrier", minutes: 1, is_safety_step: true })
  power = list(lee, PreparationDetails {
    name: "Cut power",
    minutes: 4,
    is_safety_step: true,
    put_back: "Restore power",
    put_back_minutes: 3,
  })

  guard = list(lee, PreparationDetails {
    name: "Remove guard",
    minutes: 6,
    is_safety_step: true,
    needs: [power],
    put_back: "Refit guard",
    put_back_minutes: 7,
  })

  ladder = list(lee, PreparationDetails { name: "Ladder", minutes: 3, is_safety_step: false })
  (jam_fault, jam) = break_down(lee, "Packer", "Jam")
  leak_fault = lee.send(Server.faults.add(FaultDetails { machine: "Packer", title: "Leak" }))
  clear = post(ann, jam_fault, "Clear chute", 2, [guard])
  wipe = post(ann, jam_fault, "Wipe sensor", 10, [ladder])
  servo = ann.send(Server.fixes.post(jam_fault, FixDetails {
    title: "Re-home servo",
    minutes: 4,
    preparations: [barrier],
    needs_put_back: [power],
  }))

  hose = post(ann, leak_fault, "Change hose", 8, [guard])
  Packer {
    lee,
    ann,
    bo,
    barrier,
    power,
    guard,
    ladder,
    jam_fault,
    jam,
    clear,
    wipe,
    servo,
    leak_fault,
    hose,
  }
}

fn list(lead: TestClient, details: PreparationDetails) -> Text {
  lead.send(Server.preparations.add(details))
}

pub fn Packer.start_leak(self) -> Text { @bo.send(Server.breakdowns.start(@leak_fault)) }

pub fn Packer.look(self, breakdown: Str) -> Situation { @lee.send(Server.situation.of(breakdown)) }

pub fn Packer.in_place(self, breakdown: Str) -> List<Text> {
  @look(breakdown).steps.filter(step => step.in_place is not none).map(step => step.name)
}

// Each remaining fix and the minutes that it would take, best first.
pub fn Packer.order(self, breakdown: Str) -> List<Text> {
  @look(breakdown).remaining.map(it => "{it.fix.details.title} {it.fix.minutes_from_here}")
}

pub fn Packer.to_put_back(self, breakdown: Str) -> List<Text> {
  @look(breakdown).put_back_list.filter(it => it.done is none).map(it => it.words)
}

// The put-backs that can be taken back there.
pub fn Packer.done(self, breakdown: Str) -> List<Text> {
  @look(breakdown).put_back_list.filter(it => it.done is not none).map(it => it.words)
}

pub fn Packer.log(self, breakdown: Str) -> List<Text> {
  @look(breakdown).log.map(line => "{line.by}: {line.text}")
}

// Ticks a step from a screen that's up to date.
pub fn Packer.tick(self, who: TestClient, breakdown: Str, step: Str) {
  revision = @look(breakdown).steps.first_where(it => it.id == step)?.revision else 0
  who.send(Server.ticks.tick(breakdown, step, revision))
}

pub fn Packer.tick_both(self, who: TestClient, breakdown: Str) {
  for step in [copy @power, copy @guard] { @tick(who, breakdown, step) }
}

// Closes it as a false alarm, whoever is still at work.
pub fn Packer.close(self, who: TestClient, breakdown: Str) {
  shown = who.send(Server.endings.colleagues(breakdown, none)).map(it => it.hand)
  who.send(Server.breakdowns.close(breakdown, true, @look(breakdown).corrections, shown))
}
