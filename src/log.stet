// Each breakdown's log of who did what, which is how the next shift catches up.
import server/backend { Tx }
import ./access
import ./account
import ./rows { Event, LogEntry }
import ./state { State }
import ./values

pub type Note = values.Note

pub data Line { key id: Text, at: Moment, by: Text, text: Text, is_note: Bool }

pub fn add(edit db: State, edit tx: Tx, breakdown_id: Str, take event: Event) {
  db.log.insert((breakdown_id, tx.new_id()), LogEntry { at: tx.now, by: tx.user_id, event })
}

pub spec fn has_only_grown(before: State, after: State, tx: Tx) -> Bool {
  every key: (Text, Text) {
    identical(after.log.row(key), before.log.row(key))
      or (before.log.row(key) is none
        and after.log.row(key) is some(it)
        and it.by == tx.user_id
        and it.at == tx.now)
  }
}

// A note may also be added afterward, as when the cause is found.
export mutation add_note(edit db: State, edit tx: Tx, breakdown_id: Text, note: Note) {
  _ = access.breakdown(db, breakdown_id)
  add(edit db, edit tx, breakdown_id, :note(note))
}

// Oldest first.
pub fn lines(db: State, breakdown_id: Str) -> List<Line> {
  db.log.all().under(breakdown_id).map(row => {
    entry = row.value()
    Line {
      id: row.key().1,
      at: entry.at,
      by: account.name_of(db, entry.by),
      text: describe(entry.event),
      is_note: entry.event is :note(_),
    }
  })
}

fn describe(event: Event) -> Text {
  match event {
    :started => "Started the breakdown"
    :ticked(name) => "Done: {name}"
    :unticked(name) => "Undone: {name}"
    :undone_from(name, fault) => "Undone from the breakdown “{fault}”: {name}"
    :undone_by_ending(name, fault) => "Undone by ending the breakdown “{fault}”: {name}"
    :put_back(words) => "Put back: {words}"
    :put_back_taken_back(words) => "Took back the put-back: {words}"
    :needs_tick(name) => "Not in place, as it's now a safety step and needs a tick: {name}"
    :worked(title) => "Worked: {title}"
    :failed(title) => "Didn't work: {title}"
    :agreed(title) => "Recorded it too, and it counts once: {title}"
    :taken_back(title) => "Took back the result: {title}"
    :was_shown(names) => "Was shown who still had a fix in hand: {names.join(", ")}"
    :reopened => "Reopened the breakdown"
    :fixed_another_way => "Closed it as fixed another way"
    :false_alarm => "Closed it as a false alarm"
    :note(note) => note
  }
}
