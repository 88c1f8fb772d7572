// Preparations as plain values, for the tests that need no server.
import ../checklist { Checklist, Preparation, PreparationDetails }
import ../values { Minutes }

pub fn preparation(
  id: Str,
  minutes: Minutes,
  needs: List<Text> = [],
  is_safety_step: Bool = true,
) -> Preparation {
  Preparation { id, details: PreparationDetails { name: id, minutes, is_safety_step, needs } }
}

pub fn four_steps() -> Checklist {
  [
    preparation("power", 4),
    preparation("ladder", 3, is_safety_step: false),
    preparation("guard", 6, needs: ["power"]),
    preparation("belt", 9, needs: ["guard"], is_safety_step: false),
  ]
}
