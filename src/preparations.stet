// The preparations, which leads list in the order in which they're done.
import calls
import calls { Edit }
import server/backend { Staff, Tx, User }
import ./checklist { Checklist, Preparation }
import ./clashes
import ./names
import ./state { State }
import ./undoing

pub type PreparationDetails = checklist.PreparationDetails

pub data ListedPreparation {
  key id: Text,
  details: PreparationDetails,
  put_back_words: Text,
  is_retired: Bool,
}

export query list(_: User, db: State) -> List<ListedPreparation> {
  db.preparations.map(it => ListedPreparation {
    id: it.id,
    details: it.details,
    put_back_words: it.details.put_back_words(),
    is_retired: it.is_retired,
  })
}

export mutation add(_: Staff, edit db: State, edit tx: Tx, details: PreparationDetails) -> Text {
  id = tx.new_id()
  check_is_unique(db, id, details.name)
  save(edit db, copy db.preparations + [Preparation { id, details }])
  check_once_each(details.needs)
  id
}

export mutation update(
  _: Staff,
  edit db: State,
  edit tx: Tx,
  id: Text,
  change: Edit<PreparationDetails>,
) -> PreparationDetails {
  at = position_of(db.preparations, id)
  details = change.over(db.preparations[at].details)
  check_is_unique(db, id, details.name)
  var changed: List<Preparation> = db.preparations
  changed[at].details = details
  save(edit db, changed)
  check_once_each(details.needs)
  if details.is_safety_step {
    undoing.drop_attempts_ticks(edit db, edit tx, copy db.preparations[at])
  }

  details
}

// Puts it just above the one that's `before`, or else last.
export mutation move(_: Staff, edit db: State, id: Text, before: Text?) {
  if before == id { return }
  var changed: List<Preparation> = db.preparations
  moved = changed.remove(position_of(changed, id))
  changed.insert(
    if before is some(next) { position_of(changed, next) } else { changed.size },
    moved,
  )
  save(edit db, changed)
}

export mutation set_retired(_: Staff, edit db: State, id: Text, is_retired: Bool) {
  var changed: List<Preparation> = db.preparations
  changed[position_of(db.preparations, id)].is_retired = is_retired
  save(edit db, changed)
}

fn save(edit db: State, take changed: List<Preparation>) {
  listed = in_order(changed)
  clashes.check_preparations(db, listed)
  db.preparations = listed
}

pub fn check_steps(db: State, ids: [Text]) {
  if not checklist.has_all(db.preparations, ids) {
    fail calls.invalid("One of those preparations isn't on the list.")
  }

  check_once_each(ids)
}

// This is only quick once the ids are known to be listed, since a long list then soon repeats.
fn check_once_each(ids: [Text]) {
  if not checklist.is_once_each(ids) { fail calls.invalid("Choose each preparation only once.") }
}

fn position_of(listed: [Preparation], id: Str) -> Size {
  listed.find_where(it => it.id == id) else fail calls.not_found("There's no such preparation.")
}

// If one were listed twice, a fix would be charged for it while it's in place under the other name.
fn check_is_unique(db: State, id: Str, name: Str) {
  if db.preparations.any(it => it.id != id and names.key(it.details.name) == names.key(name)) {
    fail calls.invalid("That preparation is already listed.", field: "name")
  }
}

fn in_order(take listed: List<Preparation>) -> Checklist {
  for at, step in listed {
    for need in step.details.needs {
      needed_at = position_of(listed, need)
      if needed_at >= at {
        fail calls.invalid(
          "“{step.details.name}” needs “{listed[needed_at].details.name}”, so it has to come after that."
        )
      }
    }
  }

  listed
}
