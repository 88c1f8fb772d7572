// These tests break each rule on purpose. The mutations never do, so nothing else would notice if a
// rule were weakened or removed.
import server/saved_state
import ./checklist
import ./roles { Role }
import ./state { Fault, FaultDetails }

const jam = Fault { details: FaultDetails { machine: "Packer", title: "Jam" } }

fn plant() -> State {
  var db = State { preparations: checklist.example() }
  db.faults.insert("jam", jam)
  db
}

// Returns the name of the rule that stops `user_id` from making this edit to the plant, or "".
fn broken_by(user_id: Str, role: Role = :technician, make_edit: fn(edit State)) -> Text {
  before = plant()
  var after = copy before, tx = saved_state.fake_tx(user_id, Moment.epoch(), role.rank())
  make_edit(edit after)
  saved_state.run_rules(before, after, edit tx)
  if tx.broken_rule is some(rule) { "{rule.text()}" } else { "" }
}

test "only a lead can set someone else's name" {
  expect broken_by("ann", db => db.names.put("ann", "Ann")) == ""
  expect broken_by("lee", :lead, db => db.names.put("ann", "Ann")) == ""
  expect broken_by("bo", db => db.names.put("ann", "Ann")).contains("someone else's name")
}

test "only a lead lists faults, and nobody deletes one" {
  expect broken_by("lee", :lead, db => db.faults.put("new", jam)) == ""
  expect broken_by("ann", db => db.faults.put("new", jam)).contains("only a lead lists faults")
  expect broken_by("lee", :lead, db => db.faults.remove("jam")).contains("never deleted")
}

test "only a lead lists preparations, and nobody deletes one" {
  expect broken_by("lee", :lead, db => { db.preparations[0].details.minutes = 1 }) == ""
  expect broken_by("ann", db => { db.preparations[0].details.minutes = 1 }).contains("only a lead")
  expect broken_by("lee", :lead, db => db.preparations.truncate(3)).contains("never deleted")
}
