// A small plant that the scenes share. Lee is its lead, and Ann and Bo are technicians.
import server/scenarios { TestClient }
import ./account { joined }
import ./faults { FaultDetails }
import ./fixes { FixDetails }
import ./people { invited }
import ./preparations { list_three }

pub type Plant {
  pub lee: TestClient,
  pub ann: TestClient,
  pub bo: TestClient,

  pub power: Text,   // a safety step of 4 minutes
  pub guard: Text,   // a safety step of 6 minutes, which needs the power cut
  pub ladder: Text,  // 3 minutes

  pub jam: Text,    // the fault, for which Ann has posted these
  pub wipe: Text,   // 5 minutes and the ladder, so 8 from the start
  pub clear: Text,  // 1 minute and the guard, so 11
  pub reset: Text,  // 12 minutes
  pub belt: Text,   // 3 minutes and the guard, so 13
}

pub fn set_up() -> Plant {
  ((lee, _), ann, bo) = (invited("lee", :lead), joined("ann"), joined("bo"))
  (power, guard, ladder) = list_three(lee)
  jam = lee.send(Server.faults.add(FaultDetails { machine: "Packer", title: "Carton jam" }))
  belt = post(ann, jam, "Tighten belt", 3, [guard])
  reset = post(ann, jam, "Reset drive", 12, [])
  wipe = post(ann, jam, "Wipe sensor", 5, [ladder])
  clear = post(ann, jam, "Clear chute", 1, [guard])
  Plant { lee, ann, bo, power, guard, ladder, jam, wipe, clear, reset, belt }
}

pub fn post(
  author: TestClient,
  fault: Str,
  title: Str,
  minutes: Int,
  preparations: List<Text>,
) -> Text {
  author.send(Server.fixes.post(fault, FixDetails { title, minutes, preparations }))
}
