import test_tabs { css }
import server/scenarios { wait }
import ./attempts
import ./breakdowns
import ./faults { FaultDetails }
import ./helpers/plant { Plant, set_up }
import ./helpers/users { joined, signed_in }
import ./main { play }

with scenarios, test_tabs

// Each fix fails but the last.
fn fix_jam(plant: Plant, after: Duration, tried: [Text]) {
  id = plant.start()
  wait(after)
  for i, fix in tried {
    _ = plant.ann.send(Server.attempts.record(id, fix, i == tried.size - 1))
  }
}

// Makes four breakdowns that have ended, and one that's still going on.
fn busy_morning() -> Plant {
  plant = set_up()
  leak = plant.lee.send(Server.faults.add(FaultDetails { machine: "Filler", title: "Leak" }))
  fix_jam(plant, 10m, [plant.wipe])
  fix_jam(plant, 20m, [plant.wipe, plant.reset])
  for (fault, length, is_false_alarm) in [
    (copy leak, 60m, false),
    (copy plant.jam_fault, 5m, true),
  ] {
    id = plant.bo.send(Server.breakdowns.start(fault))
    wait(length)
    plant.bo.send(Server.breakdowns.close(id, is_false_alarm))
  }

  _ = plant.bo.send(Server.breakdowns.start(leak))
  plant
}

test "the totals leave out false alarms and breakdowns that are going on" {
  play(() => {
    tab = busy_morning().ann.open_tab("/history")
    expect tab.texts(css(".stats dd")) == ["3", "1 h 30 min", "30 min", "1 of 3"]
    expect tab.texts(css(".costs a, .costs small, .costs .minutes")) == [
      "Leak",
      "Filler · 1 breakdown",
      "1 h 00 min",
      "Carton jam",
      "Packer · 2 breakdowns",
      "30 min",
    ]
    expect tab.attribute(css(".costs li:nth-child(1) .bar"), "style")?.contains("100%") == true
    expect tab.attribute(css(".costs li:nth-child(2) .bar"), "style")?.contains("50%") == true
  })
}

test "the table has every ended breakdown, to sort, search and filter" {
  play(() => {
    plant = busy_morning()
    tab = plant.ann.open_tab("/history")
    expect tab.texts(css("td .minutes")) == ["5 min", "1 h 00 min", "20 min", "10 min"]
    expect tab.texts(css("td .badge")) == ["False alarm", "Fixed another way", "Fixed", "Fixed"]
    expect tab.texts(css("td:nth-child(4)")) == ["0", "0", "2", "1"]
    tab.visit("/history?sort=-downtime")
    expect tab.texts(css("td .minutes")) == ["1 h 00 min", "20 min", "10 min", "5 min"]
    tab.visit("/history?search=filler")
    expect tab.texts(css("td a")) == ["Leak"]
    tab.visit("/history?filter=outcome:fixed")
    expect tab.texts(css("td .minutes")) == ["20 min", "10 min"]
    tab.visit("/faults/{plant.jam_fault}")
    tab.click("Past breakdowns")
    expect tab.texts(css("td .minutes")) == ["5 min", "20 min", "10 min"]
  })
}

test "a breakdown leaves the totals after 30 days, but stays in the table" {
  play(() => {
    plant = set_up()
    fix_jam(plant, 10m, [plant.wipe])
    wait(719h)
    expect signed_in("ann").send(Server.history.last_30_days()).breakdowns == 1
    wait(1h)
    tab = signed_in("ann").open_tab("/history")
    expect tab.texts(css(".stats dd")) == ["0", "0 min"]
      and tab.texts(css("td a")) == ["Carton jam"]
  })
}

test "a new plant's history says that it's empty" {
  play(() => {
    expect joined("ann").open_tab("/history").is_visible("No breakdown has ended yet.")
  })
}

test "the chart has the five costliest faults, and one failed try isn't a fix at the first" {
  play(() => {
    plant = set_up()
    jam = plant.start()
    _ = plant.ann.send(Server.attempts.record(jam, plant.wipe, false))
    plant.ann.send(Server.breakdowns.close(jam, false))
    for minutes in 1..=5 {
      fault =
        plant.lee.send(Server.faults.add(FaultDetails { machine: "Oven", title: "E{minutes}" }))
      id = plant.ann.send(Server.breakdowns.start(fault))
      wait(1m * minutes)
      plant.ann.send(Server.breakdowns.close(id, false))
    }

    tab = plant.ann.open_tab("/history")
    expect tab.texts(css(".costs a")) == ["E5", "E4", "E3", "E2", "E1"]
    expect tab.texts(css(".stats dd")) == ["6", "15 min", "2 min", "0 of 6"]
  })
}
