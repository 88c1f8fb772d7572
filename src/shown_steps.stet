// A breakdown's steps as the page gets them.
import ./account
import ./checklist { Preparation }
import ./promises
import ./state { State }
import ./ticks { Ticks }

// A preparation as it stands on one breakdown.
pub data Step {
  key id: Text,
  name: Text,
  minutes: Int,
  instructions: Text,
  is_safety_step: Bool,
  revision: Int,     // This goes up whenever it's ticked, undone or cleared.
  was_ticked: Bool,  // A person has ticked it, though it may have been undone since.
  in_place: Placed?,
}

pub data Placed { by: Text, at: Moment }

pub fn of(db: State, ticked: Ticks, preparations: [Preparation]) -> List<Step> {
  claim result.size == preparations.size
  claim every i in 0..result.size {
    promises.describes(result[i], preparations[i])
      and (result[i].in_place is not none) == ticks.is_in_place(ticked, preparations[i])
  }

  claim every it in result { promises.shows_tick(db, it, ticked.get(it.id)) }
  claim promises.minutes_to_prepare(result)
    == preparations.filter(it => not ticks.is_in_place(ticked, it)).sum(it => it.details.minutes)
  claim if checklist.is_in_order(preparations) and preparations.all(it => db.preparations.has(it)) {
    promises.is_checklist(db, result)
  }

  preparations.map(it => step(db, ticked, it))
}

fn step(db: State, ticked: Ticks, preparation: Preparation) -> Step {
  claim promises.describes(result, preparation)
  claim promises.shows_tick(db, result, ticked.get(preparation.id))

  latest = ticked.get(preparation.id)
  Step {
    id: preparation.id,
    name: preparation.details.name,
    minutes: preparation.details.minutes,
    instructions: preparation.details.instructions,
    is_safety_step: preparation.details.is_safety_step,
    revision: latest?.revision else 0,
    was_ticked: latest?.source == :person,
    in_place: if latest is some(tick) and ticks.is_in_place(ticked, preparation) {
      Placed { by: account.name_of(db, tick.by), at: tick.at }
    } else {
      none
    },
  }
}
