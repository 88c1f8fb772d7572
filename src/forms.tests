// Whatever a colleague does meanwhile, a form stays open with what has been typed in it.
import test_tabs
import server/scenarios { wait }
import ./attempts
import ./breakdowns
import ./corrections
import ./faults
import ./fixes
import ./helpers/any_plant { AnyPlant }
import ./helpers/lists { post }
import ./helpers/plant { Plant, set_up }
import ./main { play }
import ./preparations

with scenarios, test_tabs

// `presses` open the form, and are separated by commas.
table Form         | presses: Str              | field: Str {
  note             | ""                        | "Note"
  fix_during_stop  | "Post a fix"              | "The fix"
  fix_after_stop   | "Post a fix"              | "The fix"
  new_fix          | "Post a fix"              | "The fix"
  edit_fix         | "Change Wipe sensor,Edit" | "The fix"
  new_fault        | "Add a fault"             | "Fault"
  edit_fault       | "Edit fault"              | "Fault"
  new_preparation  | "Add a preparation"       | "Name"
  edit_preparation | "Edit Fetch ladder"       | "Name"
}

test "a form keeps its typing through a whole breakdown, and changes to the lists" {
  set_time_limit(2m)
  form = each(Form.all)
  play(() => {
    plant = set_up()
    id = plant.start()
    if form is :fix_after_stop { plant.ann.send(Server.breakdowns.close(id, false)) }
    tab = plant.lee.open_tab(match form {
      :note | :fix_during_stop | :fix_after_stop => "/breakdowns/{id}"
      :new_fix | :edit_fix | :edit_fault => "/faults/{plant.jam_fault}"
      :new_fault => "/"
      :new_preparation | :edit_preparation => "/preparations"
    })

    for label in form.presses.split(',') {
      if not label.is_empty() { tab.click(label) }
    }

    tab.type(form.field, "Half a thought")
    for step in Meanwhile.all {
      step.happen(plant, id)
      wait(5s)
      expect (step, tab.count(form.field)) == (step, 1)
      expect tab.value(form.field) == "Half a thought"
    }
  })
}

type Meanwhile = reopen | post | fail_one | succeed | retire_fix | move_step | retire_fault

fn Meanwhile.happen(self, plant: Plant, id: Str) {
  (ann, lee, seen) = (plant.ann, plant.lee, plant.look(id).corrections)
  match self {
    :reopen => ann.send(Server.corrections.reopen(id, seen))
    :post => _ = post(ann, plant.jam_fault, "Kick it", 1, [])
    :fail_one => _ = ann.send(Server.attempts.record(id, plant.wipe, false, seen))
    :succeed => _ = ann.send(Server.attempts.record(id, plant.reset, true, seen))
    :retire_fix => ann.send(Server.fixes.set_retired(plant.wipe, true))
    :move_step => lee.send(Server.preparations.move(plant.ladder, plant.power))
    :retire_fault => lee.send(Server.faults.set_retired(plant.jam_fault, true))
  }
}
