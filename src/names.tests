// However a name is typed, one that reads like a listed one is refused, and any other is accepted.
import calls { Edit }
import server/scenarios { TestClient }
import ./faults { FaultDetails }
import ./fixes { FixDetails }
import ./helpers/users { invited }
import ./main { play }
import ./preparations { PreparationDetails }

table Gap    | text: Str {
  space      | " "
  two_spaces | "  "
  tab        | "\t"
  line_break | "\n"
  no_break   | "\u{a0}"
  wide_space | "\u{3000}"
}

// Text that's pasted from a manual or a chat often has one of these.
table Unseen     | text: Str {
  nothing        | ""
  soft_hyphen    | "\u{ad}"
  zero_width     | "\u{200b}"
  direction_mark | "\u{200e}"
}

data Spelling { gap: Gap, unseen: [Unseen; 3], is_padded: Bool, is_loud: Bool }

fn Spelling.of(self, verb: Str) -> Text {
  (marks, edge) = (@unseen.map(it => it.text), if @is_padded { @gap.text } else { "" })
  name = "{edge}{marks[0]}{verb}{@gap.text}{marks[1]}{edge}ch{marks[2]}ute{edge}"
  if @is_loud { name.upper_ascii() } else { name }
}

type Kind = preparation | fault | machine | fix

test "two names are the same just if they read the same" (first: Spelling, second: Spelling)
    with scenarios {
  set_time_limit(2m)
  play(() => {
    (lee, _) = invited("lee", :lead)
    jam = lee.send(Server.faults.add(FaultDetails { machine: "Packer", title: "Jam" }))
    for kind in Kind.all {
      _ = list(lee, jam, kind, first.of("clear"))
      expect list(lee, jam, kind, second.of("clear")) fails e and e.message.contains("already")
      id = list(lee, jam, kind, second.of("clean"))
      expect rename(lee, kind, id, second.of("clean"), second.of("clear")) fails e
        and e.message.contains("already")
      rename(lee, kind, id, second.of("clean"), first.of("clean"))
    }
  })
}

fn list(lead: TestClient, fault_id: Str, kind: Kind, name: Str) -> Text {
  match kind {
    :preparation => lead.send(Server.preparations.add(preparation(name)))
    :fault | :machine => lead.send(Server.faults.add(fault(kind, name)))
    :fix => lead.send(Server.fixes.post(fault_id, fix(name)))
  }
}

fn rename(lead: TestClient, kind: Kind, id: Str, was: Str, name: Str) {
  match kind {
    :preparation =>
      _ = lead.send(Server.preparations.update(id, Edit.of(preparation(was), preparation(name))))
    :fault | :machine =>
      _ = lead.send(Server.faults.update(id, Edit.of(fault(kind, was), fault(kind, name))))
    :fix => _ = lead.send(Server.fixes.update(id, Edit.of(fix(was), fix(name))))
  }
}

fn preparation(name: Str) -> PreparationDetails {
  PreparationDetails { name, minutes: 1, is_safety_step: false }
}

fn fault(kind: Kind, name: Str) -> FaultDetails {
  if kind is :machine {
    FaultDetails { machine: name, title: "Jam" }
  } else {
    FaultDetails { machine: "Packer", title: name }
  }
}

fn fix(title: Str) -> FixDetails { FixDetails { title, minutes: 1 } }
