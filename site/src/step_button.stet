// The buttons of a step or a put-back. Pressing one can raise a warning or take one away, which
// slides another button under the finger. So the spot that was pressed is covered for a moment.

const time_covered = 2s

// A second tap lands a little off the first. This is less than the gap between two rows' buttons.
const margin = 8.0

// In pixels, from the window's top left corner.
data Spot { left: F64, top: F64, width: F64, height: F64 }

var covered: List<Spot> = []  // oldest first

pub view StepButton(on.press, children: view(), ...button) {
  <button
    ...
    on.click={
      spot = Spot {
        left: event.client_x - event.x - margin,
        top: event.client_y - event.y - margin,
        width: event.width + 2.0 * margin,
        height: event.height + 2.0 * margin,
      }

      cover(spot)
      await on.press()
      cover(spot)  // Nothing slides until the answer comes, which may be much later.
    }
  >
    children()
  </button>
}

action cover(spot: Spot) {
  overlap if running

  @covered.push(spot)
  await sleep(time_covered)
  _ = @covered.remove(0)
}

// A screen that has step buttons draws this once.
pub view CoveredSpots() {
  for i, spot in @covered key i {
    <div
      class="covered"
      style.left="{spot.left}px"
      style.top="{spot.top}px"
      style.width="{spot.width}px"
      style.height="{spot.height}px"
    ></div>
  }
}
