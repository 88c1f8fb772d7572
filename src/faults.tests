import test_tabs { css }
import server/scenarios { anonymous }
import ./account { joined }
import ./main { play }
import ./people { invited }

with scenarios

const jam = FaultDetails { machine: "Packer", title: "Carton jam" }

test "the board lists each machine's faults together" with test_tabs {
  play(() => {
    (lee, _) = invited("lee", :lead)
    for (machine, title) in [("Packer", "No glue"), ("filler", "Low fill"), ("Packer", "Jam")] {
      _ = lee.send(Server.faults.add(FaultDetails { machine, title }))
    }

    tab = joined("ann").open_tab("/")
    expect tab.texts(css(".fault-title")) == ["Low fill", "Jam", "No glue"]
  })
}

test "a fault can't be listed twice for one machine" {
  play(() => {
    (lee, _) = invited("lee", :lead)
    _ = lee.send(Server.faults.add(jam))
    again = FaultDetails { machine: "packer ", title: "CARTON JAM" }
    expect lee.send(Server.faults.add(again)) fails e and e.message.contains("already listed")
    _ = lee.send(Server.faults.add(FaultDetails { ..jam, machine: "Wrapper" }))
  })
}

test "a technician can't list a fault, and a visitor can't see any" {
  play(() => {
    expect joined("ann").send(Server.faults.add(jam)) fails e and e.kind is :forbidden
    expect anonymous().send(Server.faults.list()) fails e and e.kind is :signed_out
  })
}
