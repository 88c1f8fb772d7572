import calls { Edit }
import server/access_test { Customer }
import server/scenarios { TestClient, anonymous }
import server/two_worlds
import ./breakdowns
import ./faults { FaultDetails }
import ./fixes { FixDetails }
import ./helpers/users { invited, joined, signed_in }
import ./main { play }
import ./preparations { PreparationDetails }
import ./put_backs
import ./situation
import ./ticks
import ./people

// This fails if a user can see or change what's another's, or use what's only for leads. It finds
// each export by itself. What the whole crew is meant to share is listed here.
test "each route keeps users apart" with scenarios {
  set_time_limit(5m)
  access_test.run(play, set_up_users, [
    :shared("/_calls/account/join"),
    :shared("/_calls/reset/*"),
    :shared("/_calls/attempts/*"),
    :shared("/_calls/breakdowns/*"),
    :shared("/_calls/corrections/*"),
    :shared("/_calls/endings/*"),
    :shared("/_calls/hands/*"),
    :shared("/_calls/history/*"),
    :shared("/_calls/log/*"),
    :shared("/_calls/put_backs/*"),
    :shared("/_calls/situation/*"),
    :shared("/_calls/ticks/*"),
    :shared("/_calls/faults/list"),
    :shared("/_calls/faults/one"),
    :shared("/_calls/fixes/for_fault"),
    :shared("/_calls/fixes/post"),
    :shared_input("/_calls/fixes/update", "preparations"),
    :shared_input("/_calls/fixes/update", "needs_put_back"),
    :shared("/_calls/preparations/list"),
  ])
}

// The test above lets a `:shared` route send anything. This one plays a scene twice, changing only
// a secret, and fails if any route then sends an outsider something different.
test "only a lead can tell what a technician's email address is" with scenarios {
  set_time_limit(5m)
  two_worlds.run(play, worlds => {
    (admin, (bo, _)) = (signed_in("admin"), invited("bo"))
    _ = worlds.secretly_either(
      owner: admin,
      outsiders: [bo, anonymous()],
      () => admin.post_call(Server.people.invite("Ann", "ann@example.com", :technician)),
      () => admin.post_call(Server.people.invite("Ann", "amy@example.com", :technician)),
    )

    // The test can't make up an edit whose parts agree.
    fault = admin.send(Server.faults.add(FaultDetails { machine: "Packer", title: "Jam" }))
    fix = FixDetails { title: "Clear it", minutes: 5 }
    _ = bo.send(Server.fixes.update(bo.send(Server.fixes.post(fault, fix)), Edit.of(fix, fix)))
    ladder = PreparationDetails { name: "Ladder", minutes: 3, is_safety_step: false }
    slip_up(bo, fault, admin.send(Server.preparations.add(ladder)))
  })
}

// Neither test can find the id of a put-back's tick by itself.
fn slip_up(user: TestClient, fault: Str, step: Str) {
  id = user.send(Server.breakdowns.start(fault))
  user.send(Server.ticks.tick(id, step, 0))
  user.send(Server.put_backs.tick(id, step))
  done = user.send(Server.situation.of(id)).put_back_list[0].done else panic("it was just ticked")
  user.send(Server.put_backs.take_back(id, step, done.tick_id))
}

// List what a lower role may use after `except`, so that a route that's added later is refused too.
const only_for_admins = """
  /_calls/people/* except /_calls/people/list /_calls/people/invite /_calls/people/withdraw
  /_calls/people/set_disabled
  """

// A `:shared` route isn't otherwise tried by a visitor. These are all that one needs to sign in.
const only_for_the_crew = """
  /_calls/* except /_calls/account/join /_calls/account/sign_in /_calls/reset/* /_calls/sign_out
  """

// This is called for each of two users, on one server. If the test can't make an export work, it
// prints a line to add here, and a release waits for that.
fn set_up_users(name: Str) -> Customer {
  (user, signed_out, admin) = (joined(name), joined("old-{name}"), signed_in("admin"))
  expect signed_out.post("/_calls/sign_out", "").status() == 204
  ((clerk, _), (leaver, leaver_id)) =
    (invited("clerk-{name}", :lead), invited("left-{name}", :lead))
  add_rows(admin, user, name)
  Customer {
    people: [user],
    staff: [copy admin, copy clerk],  // They may see every user's data.
    staff_only: [
      "/_calls/people/*",
      "/_calls/faults/* except /_calls/faults/list /_calls/faults/one",
      "/_calls/preparations/* except /_calls/preparations/list",
    ],
    refused: [
      (signed_out, "/_calls/account/my_name"),
      (clerk, only_for_admins),
      (anonymous(), only_for_the_crew),
    ],
    leavers: [(leaver, admin.new_call(Server.people.set_disabled(leaver_id, true)))],
  }
}

// The test can't make up a chain of rows that refer to each other.
fn add_rows(lead: TestClient, user: TestClient, name: Str) {
  power = PreparationDetails { name: "Isolate {name}", minutes: 4, is_safety_step: true }
  power_id = lead.send(Server.preparations.add(power))
  hatch = PreparationDetails {
    ..power,
    name: "Open {name}",
    needs: [power_id],
    put_back: "Shut it",
  }

  hatch_id = lead.send(Server.preparations.add(hatch))
  _ = lead.send(Server.preparations.update(hatch_id, Edit.of(hatch, hatch)))
  ladder = PreparationDetails { name: "Ladder for {name}", minutes: 3, is_safety_step: false }
  ladder_id = lead.send(Server.preparations.add(ladder))
  _ = lead.send(Server.preparations.update(ladder_id, Edit.of(ladder, ladder)))
  fault = lead.send(Server.faults.add(FaultDetails { machine: name, title: "Jam" }))
  fix = FixDetails { title: "Clear it", minutes: 5, needs_put_back: [ladder_id] }
  fix_id = user.send(Server.fixes.post(fault, fix))
  _ = user.send(Server.fixes.update(fix_id, Edit.of(fix, fix)))
  prepared = FixDetails { title: "Climb in", minutes: 5, preparations: [hatch_id, ladder_id] }
  prepared_id = user.send(Server.fixes.post(fault, prepared))
  _ = user.send(Server.fixes.update(prepared_id, Edit.of(prepared, prepared)))

  // With a breakdown of the first fault, the test can't repeat an edit of its fixes.
  leak = lead.send(Server.faults.add(FaultDetails { machine: name, title: "Leak" }))
  slip_up(user, leak, power_id)
}
