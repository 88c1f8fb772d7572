// The tests that `State.rules` makes of every change. The mutations refuse first, in words that a
// person can act on, so these only stop one that has a bug.
import server/saved_state { Tx }
import ./checklist
import ./roles
import ./state { State }

pub fn names_are_own(before: State, after: State, tx: Tx) -> Bool {
  roles.is_lead(tx.role) or after.names.all_changes(before.names, (id, _, _) => id == tx.user_id)
}

pub fn leads_keep_the_lists(before: State, after: State, tx: Tx) -> Bool {
  roles.is_lead(tx.role)
    or (after.preparations == before.preparations
      and after.faults.all_changes(before.faults, (_, _, _) => false))
}

pub fn nothing_is_deleted(before: State, after: State) -> Bool {
  after.faults.all_changes(before.faults, (_, _, fault) => fault is not none)
    and before.preparations.all(listed => checklist.has_id(after.preparations, listed.id))
}
