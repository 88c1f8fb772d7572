// What a fix may name as needing to be put back, and who may change that.
import calls { Edit }
import test_tabs { css }
import server/scenarios
import ./faults { FaultDetails }
import ./fixes { FixDetails }
import ./helpers/any_plant { AnyPlant }
import ./helpers/packer { Packer, set_up_packer }
import ./main { play }
import ./preparations { PreparationDetails }

with scenarios

const servo_clashes =
  "“Re-home servo”, for “Jam”, would need “Cut power” both in place and put back."

fn servo_details(packer: Packer) -> FixDetails {
  posted = packer.lee.send(Server.fixes.for_fault(packer.jam_fault))
  (posted.ranked + posted.retired).first_where(it => it.id == packer.servo)?.details
    else panic("not listed")
}

test "a fix can't be posted if it needs a step both ways, even indirectly" with test_tabs {
  play(() => {
    packer = set_up_packer()
    tab = packer.ann.open_tab("/faults/{packer.jam_fault}")
    tab.click("Post a fix")
    tab.click("Remove guard")
    tab.click("Restore power")
    tab.type("The fix", "Jog it")
    tab.type("Minutes of work", "1")
    tab.click("Post")
    expect tab.is_visible("“Jog it”, for “Jam”, would need “Cut power” both in place and put back.")

    tab.click("Remove guard")
    tab.click("Undo Ladder")
    tab.click("Post")
    expect tab.texts(css(".first h3, .first .needs"))
      == ["Jog it", "Live fix. Needs “Ladder” and “Cut power” put back."]
  })
}

test "a fix only needs listed steps put back, once each" {
  play(() => {
    packer = set_up_packer()
    for (ids, reason) in [
      (["gone", "lost"], "isn't on the list"),
      ([copy packer.power, copy packer.power], "only once"),
    ] {
      details = FixDetails { title: "Jog it", minutes: 1, needs_put_back: ids }
      expect packer.ann.send(Server.fixes.post(packer.jam_fault, details)) fails e
        and e.message.contains(reason)
    }
  })
}

test "only a lead takes a safety step off what a fix needs put back, or edits a put-back" {
  play(() => {
    packer = set_up_packer()
    was = servo_details(packer)
    with_ladder = FixDetails { ..was, needs_put_back: [packer.power, packer.ladder] }
    _ = packer.ann.send(Server.fixes.update(packer.servo, Edit.of(was, with_ladder)))
    _ = packer.ann.send(Server.fixes.update(packer.servo, Edit.of(with_ladder, was)))
    taking_off =
      Server.fixes.update(packer.servo, Edit.of(was, FixDetails { ..was, needs_put_back: [] }))
    expect packer.ann.send(taking_off) fails e
      and e.message
        == "Only a lead can take the safety step “Cut power” off what a fix needs put back."
    expect packer.lee.send(taking_off).needs_put_back.is_empty()

    power = packer.lee.send(Server.preparations.list())[1].details
    change = Edit.of(power, PreparationDetails { ..power, put_back_minutes: 1 })
    expect packer.ann.send(Server.preparations.update(packer.power, change)) fails e
      and e.kind is :forbidden
  })
}

test "no edit can make a current fix need a step both ways, and nor can restoring one" {
  play(() => {
    packer = set_up_packer()
    (lee, what) = (copy packer.lee, each("fault", "preparation", "fix"))
    expect make_clash(packer, what) fails e and e.message == servo_clashes
    lee.send(Server.fixes.set_retired(packer.servo, true))
    make_clash(packer, what)
    expect lee.send(Server.fixes.set_retired(packer.servo, false)) fails e
      and e.message == servo_clashes
  })
}

fn make_clash(packer: Packer, what: Str) {
  lee = packer.lee
  match what {
    "fault" => {
      jam = packer.look(packer.jam).fault.details
      change = Edit.of(jam, FaultDetails { ..jam, safety_steps: [packer.power] })
      _ = lee.send(Server.faults.update(packer.jam_fault, change))
    }
    "preparation" => {
      lee.send(Server.preparations.move(packer.barrier, none))
      barrier = lee.send(Server.preparations.list())[3].details
      change = Edit.of(barrier, PreparationDetails { ..barrier, needs: [packer.guard] })
      _ = lee.send(Server.preparations.update(packer.barrier, change))
    }
    else => {
      was = servo_details(packer)
      change = Edit.of(was, FixDetails { ..was, preparations: [packer.guard] })
      _ = lee.send(Server.fixes.update(packer.servo, change))
    }
  }
}
