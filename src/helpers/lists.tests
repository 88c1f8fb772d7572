// Filling in the board's lists of preparations, faults and fixes.
import calls { Edit }
import server/scenarios { TestClient }
import ../breakdowns
import ../faults { FaultDetails }
import ../fixes { FixDetails }
import ../preparations { PreparationDetails }

// Lists "Cut power", "Remove guard", which needs it, and "Fetch ladder", and returns their ids.
pub fn list_three(lead: TestClient) -> (Text, Text, Text) {
  power = PreparationDetails { name: "Cut power", minutes: 4, is_safety_step: true }
  power_id = lead.send(Server.preparations.add(power))
  guard = PreparationDetails {
    name: "Remove guard",
    minutes: 6,
    is_safety_step: true,
    needs: [power_id],
  }

  ladder = PreparationDetails { name: "Fetch ladder", minutes: 3, is_safety_step: false }
  (power_id, lead.send(Server.preparations.add(guard)), lead.send(Server.preparations.add(ladder)))
}

// Lists a fault and starts a breakdown of it, and returns both ids.
pub fn break_down(lead: TestClient, machine: Str, title: Str) -> (Text, Text) {
  fault = lead.send(Server.faults.add(FaultDetails { machine, title }))
  breakdown = lead.send(Server.breakdowns.start(fault))
  (fault, breakdown)
}

pub fn move_fault(lead: TestClient, fault: Str, machine: Str) {
  was = lead.send(Server.faults.one(fault)).details
  _ = lead.send(Server.faults.update(fault, Edit.of(was, FaultDetails { ..was, machine })))
}

pub fn post(
  author: TestClient,
  fault: Str,
  title: Str,
  minutes: Int,
  preparations: List<Text>,
) -> Text {
  author.send(Server.fixes.post(fault, FixDetails { title, minutes, preparations }))
}
