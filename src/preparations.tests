import test_tabs { css }
import server/scenarios { TestClient, anonymous, becomes_true }
import ./helpers/lists { list_three }
import ./helpers/users { invited, joined }
import ./main { play }

with scenarios

const power = PreparationDetails { name: "Cut power", minutes: 4, is_safety_step: true }

test "a lead adds, edits and retires preparations, and a technician reads them" with test_tabs {
  play(() => {
    tab = invited("lee", :lead).0.open_tab("/preparations")
    tab.click("Add a preparation")
    tab.type("Name", "Cut power")
    tab.type("Minutes", "0")
    tab.click("This is a safety step")
    tab.click("Add")
    expect tab.is_visible("Enter whole minutes, from 1 to 1,440.")
    tab.type("Minutes", "4")
    tab.click("Add")

    tab.click("Add a preparation")
    tab.type("Name", "Open hatch")
    tab.type("Minutes", "6")
    tab.click("Cut power")
    tab.click("Add")
    tab.click("Edit Open hatch")
    tab.type("Minutes", "7")
    tab.click("Save")
    tab.click("Retire Open hatch")

    reader = joined("ann").open_tab("/preparations")
    expect reader.texts(css(".preparation strong")) == ["Cut power", "Open hatch"]
    expect reader.texts(css(".minutes")) == ["4 min", "7 min"]
    expect reader.texts(css(".needs")) == ["Only after: Cut power"]
    expect reader.count(css(".step-icon.safety")) == 1 and reader.is_visible("Retired")
    expect reader.count(css("main button")) == 0
  })
}

test "a lead edits a put-back, and the default follows the step's name" with test_tabs {
  play(() => {
    (lee, _) = invited("lee", :lead)
    _ = list_three(lee)
    tab = lee.open_tab("/preparations")
    tab.click("Edit Cut power")
    tab.type("Put back by", "Restore power")
    tab.type("Minutes to undo", each("1441", "-1"))
    tab.click("Save")
    expect tab.is_visible("Enter whole minutes, from 0 to 1,440.")
    tab.type("Minutes to undo", "1440")
    tab.click("Save")
    tab.click("Edit Fetch ladder")
    tab.type("Name", "Ladder")
    tab.click("Save")

    reader = joined("ann").open_tab("/preparations")
    expect reader.texts(css(".put-back-by")) == [
      "Put back by: Restore power, 1440 min",
      "Put back by: Undo Remove guard, 0 min",
      "Put back by: Undo Ladder, 0 min",
    ]

    tab.click("Edit Cut power")
    tab.type("Put back by", "")
    tab.click("Save")
    expect tab.texts(css(".put-back-by"))[0] == "Put back by: Undo Cut power, 1440 min"
  })
}

test "a lead moves a preparation on the page, and one that can't move goes back" with test_tabs {
  play(() => {
    (lee, _) = invited("lee", :lead)
    _ = list_three(lee)
    tab = lee.open_tab("/preparations")
    for (row, keys) in [(3, "space up space"), (1, "space down down space")] {
      tab.focus(css("li:nth-child({row}) > button"))
      for key in keys.split(' ') { tab.press(key) }
    }

    expect becomes_true(5s, () => tab.has_text(css("body"), "so it has to come after that."))
    expect tab.texts(css(".preparation strong")) == ["Cut power", "Fetch ladder", "Remove guard"]
  })
}

test "a preparation can be moved, but never above one that it needs" {
  play(() => {
    (lee, _) = invited("lee", :lead)
    (power_id, guard_id, ladder_id) = list_three(lee)
    lee.send(Server.preparations.move(ladder_id, power_id))
    for move in [
      Server.preparations.move(guard_id, power_id),
      Server.preparations.move(power_id, none),
    ] {
      expect lee.send(move) fails e
        and e.message == "“Remove guard” needs “Cut power”, so it has to come after that."
    }

    expect lee.send(Server.preparations.list()).map(it => it.id) == [ladder_id, power_id, guard_id]
  })
}

test "preparations can't need each other or something unknown, or share a name" {
  play(() => {
    (lee, _) = invited("lee", :lead)
    (power_id, guard_id, _) = list_three(lee)
    for (need, reason) in [
      (copy power_id, "come after"),
      (guard_id, "come after"),
      ("gone", "no such"),
    ] {
      change = Edit.of(power, PreparationDetails { ..power, needs: [need] })
      expect lee.send(Server.preparations.update(power_id, change)) fails e
        and e.message.contains(reason)
    }

    expect lee.send(Server.preparations.add(power)) fails e and e.message.contains("already listed")
    renamed = Edit.of(power, PreparationDetails { ..power, name: "fetch LADDER" })
    expect lee.send(Server.preparations.update(power_id, renamed)) fails e
      and e.message.contains("already listed")
  })
}

test "a preparation can't need another twice" {
  play(() => {
    (lee, _) = invited("lee", :lead)
    (power_id, _, ladder_id) = list_three(lee)
    ladder = lee.send(Server.preparations.list())[2].details
    twice = PreparationDetails { ..ladder, name: "Climb up", needs: [power_id, power_id] }
    expect lee.send(Server.preparations.add(twice)) fails e and e.message.contains("only once")
    expect lee.send(Server.preparations.update(ladder_id, Edit.of(ladder, twice))) fails e
      and e.message.contains("only once")
  })
}

test "a technician can't change the preparations, and a visitor can't see them" {
  play(() => {
    (ann, (id, _, _)) = (joined("ann"), list_three(invited("lee", :lead).0))
    expect ann.send(Server.preparations.add(power)) fails e and e.kind is :forbidden
    expect ann.send(Server.preparations.update(id, Edit.of(power, power))) fails e
      and e.kind is :forbidden
    expect ann.send(Server.preparations.move(id, none)) fails e and e.kind is :forbidden
    expect ann.send(Server.preparations.set_retired(id, true)) fails e and e.kind is :forbidden
    expect anonymous().send(Server.preparations.list()) fails e and e.kind is :signed_out
  })
}
