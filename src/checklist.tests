import ./helpers/steps { four_steps, preparation }

fn ids_for(wanted: List<Text>) -> List<Text> {
  steps_for(four_steps(), wanted).map(step => step.id)
}

test "a job takes what it asks for and what that needs, in the checklist's order" {
  expect ids_for([]).is_empty()
  expect ids_for(["ladder"]) == ["ladder"]
  expect ids_for(["belt"]) == ["power", "guard", "belt"]
  expect ids_for(["guard", "ladder", "power", "guard"]) == ["power", "ladder", "guard"]
}

test "what needs a step has to be back with it, even indirectly" {
  expect to_be_back(four_steps(), []).is_empty()
  expect to_be_back(four_steps(), ["power"]) == ["power", "guard", "belt"]
  expect to_be_back(four_steps(), ["belt", "ladder"]) == ["ladder", "belt"]
}

test "a safety step is lost from what's put back if it's no longer named, or no longer reached" {
  expect lost_put_back(four_steps(), ["power", "ladder", "belt"], ["power"]) is none
  expect lost_put_back(four_steps(), ["power", "guard"], ["power"])?.id == "guard"
  climbing: Checklist = [
    preparation("ladder", 3, is_safety_step: false),
    preparation("harness", 2, needs: ["ladder"]),
  ]
  expect lost_put_back(climbing, ["ladder"], [])?.id == "harness"
  expect lost_put_back(climbing, ["ladder"], ["harness"]) is none
}

test "a checklist can't repeat a preparation, or have one before what it needs" {
  (power, guard) = (preparation("power", 4), preparation("guard", 6, needs: ["power"]))
  expect is_in_order([power, guard])
  expect not is_in_order([guard, power])
  expect not is_in_order([guard])
  expect not is_in_order([power, power])
  expect not is_in_order([preparation("knot", 1, needs: ["knot"])])
}
