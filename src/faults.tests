import test_tabs { css }
import server/scenarios { anonymous }
import ./helpers/lists { list_three }
import ./helpers/users { invited, joined }
import ./main { play }

with scenarios

const jam = FaultDetails { machine: "Packer", title: "Carton jam" }

test "the board lists each machine's faults together" with test_tabs {
  play(() => {
    (lee, _) = invited("lee", :lead)
    for (machine, title) in [("Packer", "No glue"), ("filler", "Low fill"), ("Packer", "Jam")] {
      _ = lee.send(Server.faults.add(FaultDetails { machine, title }))
    }

    tab = joined("ann").open_tab("/")
    expect tab.texts(css(".fault-title")) == ["Low fill", "Jam", "No glue"]
    tab.type("Search the faults", "glue packer")
    expect tab.texts(css(".fault-title")) == ["No glue"]
    tab.type("Search the faults", "oven")
    expect tab.has_text(css(".empty"), "No fault matches")
  })
}

test "a fault can't be listed twice for one machine" {
  play(() => {
    (lee, _) = invited("lee", :lead)
    _ = lee.send(Server.faults.add(jam))
    again = FaultDetails { machine: "packer ", title: "CARTON JAM" }
    expect lee.send(Server.faults.add(again)) fails e and e.message.contains("already listed")
    other = FaultDetails { ..jam, machine: "Wrapper" }
    id = lee.send(Server.faults.add(other))
    expect lee.send(Server.faults.update(id, Edit.of(other, again))) fails e
      and e.message.contains("already listed")
  })
}

test "a lead adds a fault with its safety steps, edits it and retires it" with test_tabs {
  play(() => {
    (lee, _) = invited("lee", :lead)
    (power, _, _) = list_three(lee)
    tab = lee.open_tab("/")
    expect tab.is_visible("Set up the board")
    tab.click("Add a fault")
    tab.type("Fault", "Carton jam")
    tab.click("Add")
    expect tab.count(css(".field-error")) == 1
    tab.type("Machine", "Packer")
    expect not tab.is_visible("Fetch ladder")
    tab.click("Cut power")
    tab.click("Add")

    tab.click("Edit fault")
    tab.type("How to recognize it", "Alarm 12")
    tab.click("Save")
    expect lee.send(Server.faults.list()).map(it => it.details)
      == [FaultDetails { ..jam, symptoms: "Alarm 12", safety_steps: [power] }]

    tab.click("Retire fault")
    tab.click("Board")
    expect tab.is_visible("1 retired fault") and not tab.is_visible("Carton jam")
  })
}

test "a lead's edit doesn't undo another's, or name an unknown safety step" {
  play(() => {
    (lee, _) = invited("lee", :lead)
    id = lee.send(Server.faults.add(jam))
    unknown = FaultDetails { ..jam, safety_steps: ["gone"] }
    expect lee.send(Server.faults.update(id, Edit.of(jam, unknown))) fails e
      and e.message.contains("isn't on the list")

    guarded = FaultDetails { ..jam, safety_steps: [list_three(lee).0] }
    _ = lee.send(Server.faults.update(id, Edit.of(jam, guarded)))
    stale = Edit.of(jam, FaultDetails { ..jam, title: "Jam" })
    expect lee.send(Server.faults.update(id, stale)) fails _
    expect lee.send(Server.faults.one(id)).details == guarded
  })
}

test "a technician can't change the faults, and a visitor can't see them" with test_tabs {
  play(() => {
    (ann, id) = (joined("ann"), invited("lee", :lead).0.send(Server.faults.add(jam)))
    expect ann.send(Server.faults.add(jam)) fails e and e.kind is :forbidden
    expect ann.send(Server.faults.update(id, Edit.of(jam, jam))) fails e and e.kind is :forbidden
    expect ann.send(Server.faults.set_retired(id, true)) fails e and e.kind is :forbidden
    expect ann.open_tab("/faults/{id}").texts(css("hgroup ~ button")) == ["Start a breakdown"]
    expect anonymous().send(Server.faults.list()) fails e and e.kind is :signed_out
  })
}
