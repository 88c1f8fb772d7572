// What the server saves, and the rules that it follows. Rows are held in memory, and each change is
// synced to a log on disk before the reply is sent.
import server/members
import server/saved_state
import server/store
import ./checklist { Checklist }
import ./invariants
import ./roles { Role }
import ./rows {
  Attempt, AttemptIndexes, Breakdown, BreakdownIndexes, Fault, FaultIndexes, Fix, FixIndexes,
  HandIndexes, Left, LogEntry, PutBackTick, PutBackTickIndexes, Tick,
}
import ./rules

// A form shows the message that follows each `where`.
pub type UserName = Text
  where not it.is_blank() and it.char_count() <= 100, "Enter a name of up to 100 characters."

// Everyone who has been invited may see all of these rows, so no table is private.
pub type State {
  // By user id. Show these to others, and not email addresses.
  pub names: store.Table<Text, UserName> = store.Table(),
  // This is one value and not a table, since it's short, and its order is part of it.
  pub preparations: Checklist = [],
  pub faults: store.Table<Text, Fault, store.InMemory, FaultIndexes> = store.Table(),
  pub fixes: store.Table<Text, Fix, store.InMemory, FixIndexes> = store.Table(),
  pub breakdowns: store.Table<Text, Breakdown, store.InMemory, BreakdownIndexes> = store.Table(),
  pub ticks: store.Table<(Text, Text), Tick> = store.Table(),  // by breakdown and preparation

  // By breakdown and fix, so there's no room for the same attempt twice.
  pub attempts: store.Table<(Text, Text), Attempt, store.InMemory, AttemptIndexes> = store.Table(),

  // A fix, by breakdown and user.
  pub hands: store.Table<(Text, Text), Text, store.InMemory, HandIndexes> = store.Table(),
  pub log: store.Table<(Text, Text), LogEntry> = store.Table(),  // by breakdown, and then in order

  pub left: store.Table<(Text, Text), Left> = store.Table(),  // by fault and preparation

  // The put-back by which a step last stopped being owed, by machine and preparation. There's no
  // row if that was the step's own undo.
  pub put_back_ticks: store.Table<(Text, Text), PutBackTick, store.InMemory, PutBackTickIndexes> =
    store.Table(),

  // The breakdowns that have ended on the machine since a fix was picked up, keyed as `hands` is.
  pub interruptions: store.Table<(Text, Text), Set<Text>> = store.Table(),
}

pub State is store.Tables

pub const database = saved_state.Database<State>.new()

// Users sign in with an email address that they've shown is theirs. Their session is in a cookie.
pub const store_options: saved_state.Options = saved_state.Options {
  members: members.Options {
    token_transport: :cookie,
    names: :confirmed_emails,
    // So that an admin who leaves can be removed by another. Any admin can then demote or disable
    // the rest.
    top_role: Role.admin.rank(),
  },
}

pub State is saved_state.Stored {
  keeps_members = true
  keeps_jobs = true
  staff_role = Role.lead.rank()  // The lowest rank for an export that takes `Staff`.

  // This runs after every change, whichever mutation made it. If a rule is broken, nothing is
  // saved.
  fn rules(before: State, after: State, edit tx: saved_state.Tx) {
    // A new table won't compile until it's listed here, which is the time to give it a rule.
    State {
      names: _,
      preparations: _,
      faults: _,
      fixes: _,
      breakdowns: _,
      ticks: _,
      attempts: _,
      hands: _,
      log: _,
      left: _,
      put_back_ticks: _,
      interruptions: _,
    } = after

    // ## People, faults, preparations and fixes

    tx.guard_rule("only a lead can set someone else's name", rules.names_are_own(before, after, tx))

    leads_keep_the_lists = tx.keeps_rule(
      "only a lead lists faults and preparations",
      rules.leads_keep_the_lists(before, after, tx),
    )
    proved require leads_keep_the_lists

    nothing_is_deleted =
      tx.keeps_rule("what's been listed is never deleted", rules.nothing_is_deleted(before, after))
    proved require nothing_is_deleted

    steps_are_listed = tx.keeps_rule(
      "a fault or a fix only names listed preparations",
      rules.steps_are_listed(before, after),
    )
    proved require steps_are_listed

    steps_are_named_once = tx.keeps_rule(
      "a fault, a fix or a preparation names each of its steps once",
      rules.steps_are_named_once(before, after),
    )
    proved require steps_are_named_once

    fixes_are_own = tx.keeps_rule(
      "a fix is its author's, and only they or a lead can change it",
      rules.fixes_are_own(before, after, tx),
    )
    proved require fixes_are_own

    retired_fixes_stay = tx.keeps_rule(
      "only a lead changes a retired fix",
      rules.retired_fixes_stay(before, after, tx),
    )
    proved require retired_fixes_stay

    safety_steps_stay = tx.keeps_rule(
      "only a lead can take a safety step off a fix",
      rules.safety_steps_stay(before, after, tx),
    )
    proved require safety_steps_stay

    // ## Ticks and results

    ticks_are_own = tx.keeps_rule(
      "a step is only ticked during a breakdown, in one's own name",
      rules.ticks_are_own(before, after, tx),
    )
    proved require ticks_are_own

    people_tick_one_at_a_time = tx.keeps_rule(
      "a tick is only a person's if they made it by itself",
      rules.people_tick_one_at_a_time(before, after),
    )
    proved require people_tick_one_at_a_time

    attempts_are_real = tx.keeps_rule(
      "an attempt is recorded once, in one's own name, on an open breakdown of its fault",
      rules.attempts_are_real(before, after, tx),
    )
    proved require attempts_are_real

    safety_comes_first = tx.keeps_rule(
      "a fix's safety steps are ticked before it's recorded",
      rules.safety_comes_first(before, after),
    )
    proved require safety_comes_first

    undone_steps_count_for_fixes_under_way = tx.keeps_rule(
      "an undone step counts for just the fixes that were in hand or tried at the time",
      rules.undone_steps_count_for_fixes_under_way(before, after),
    )
    proved require undone_steps_count_for_fixes_under_way

    // ## A breakdown's record

    breakdowns_are_real = tx.keeps_rule(
      "a breakdown keeps its fault, and says truly who started it, and when it started and ended",
      rules.breakdowns_are_real(before, after, tx),
    )
    proved require breakdowns_are_real

    the_past_stands = tx.keeps_rule(
      "an ended breakdown's record only changes if it's reopened within an hour",
      rules.the_past_stands(before, after, tx),
    )
    proved require the_past_stands

    reopening_clears_ticks = tx.keeps_rule(
      "reopening a breakdown takes away all of its ticks",
      rules.reopening_clears_ticks(before, after),
    )
    proved require reopening_clears_ticks

    late_presses_can_be_told = tx.keeps_rule(
      "each tick, undo and correction is numbered",
      rules.late_presses_can_be_told(before, after),
    )
    proved require late_presses_can_be_told

    log_only_grows = tx.keeps_rule(
      "a log is only added to, in the writer's own name",
      rules.log_only_grows(before, after, tx),
    )
    proved require log_only_grows

    // ## Crews on one machine

    undoing_reaches_the_machine = tx.keeps_rule(
      "a step that's undone is undone on every open breakdown of its machine",
      rules.undoing_reaches_the_machine(before, after),
    )
    proved require undoing_reaches_the_machine

    ending_undoes_safety_steps = tx.keeps_rule(
      "ending a breakdown leaves no safety step in place on its machine",
      rules.ending_undoes_safety_steps(before, after),
    )
    proved require ending_undoes_safety_steps

    faults_only_leave_machines_at_rest = tx.keeps_rule(
      "no fault leaves a machine that has an open breakdown or owes a step",
      rules.faults_only_leave_machines_at_rest(before, after),
    )
    proved require faults_only_leave_machines_at_rest

    // ## Colleagues at work

    ending_accounts_for_colleagues = tx.keeps_rule(
      "an ending says who made it, and which colleagues were at work on the machine",
      rules.ending_accounts_for_colleagues(before, after, tx),
    )
    proved require ending_accounts_for_colleagues

    endings_leave_what_is_owed = tx.keeps_rule(
      "an ending that warns someone leaves all that its machine owes, until each step is back",
      rules.endings_leave_what_is_owed(before, after),
    )
    proved require endings_leave_what_is_owed

    hands_are_own = tx.keeps_rule(
      "nobody picks up or puts down a fix for someone else",
      rules.hands_are_own(before, after, tx),
    )
    proved require hands_are_own

    picking_up_puts_down_the_ended = tx.keeps_rule(
      "picking up a fix puts down just those that are held on breakdowns that have ended",
      rules.picking_up_puts_down_the_ended(before, after),
    )
    proved require picking_up_puts_down_the_ended

    interruptions_stay = tx.keeps_rule(
      "nobody clears someone else's warning of an ending",
      rules.interruptions_stay(before, after, tx),
    )
    proved require interruptions_stay

    // ## Putting back

    owed_steps_stay = tx.keeps_rule(
      "a step that was in place stays owed, except by an undo that's made by itself",
      rules.owed_steps_stay(before, after),
    )
    proved require owed_steps_stay

    // A proof can't tell from `all_changes` that a row was added. The two routes that undo a step
    // claim this themselves.
    tx.guard_rule(
      "a step stays owed unless the log says who put it back",
      rules.undos_are_logged(before, after),
    )

    earlier_put_backs_go = tx.keeps_rule(
      "a step that stops being owed keeps no earlier put-back to take back",
      rules.earlier_put_backs_go(before, after, tx),
    )
    proved require earlier_put_backs_go

    put_backs_come_first = tx.keeps_rule(
      "no result is saved for a fix while its machine owes one of its put-backs",
      rules.put_backs_come_first(before, after),
    )
    proved require put_backs_come_first

    put_back_ticks_are_own = tx.keeps_rule(
      "a put-back is ticked in one's own name, on a breakdown of its machine",
      rules.put_back_ticks_are_own(before, after, tx),
    )
    proved require put_back_ticks_are_own
  }

  // This runs after every change too, and on all the rows when another release has saved them.
  fn invariants(before: State, after: State, edit checks: saved_state.Checks) {
    success_ends = invariants.success_ends_breakdown(before, after)
    kept_success_ends = checks.keeps_rule("a fix that works ends its breakdown", success_ends)
    proved require kept_success_ends

    success_goes = invariants.no_success_is_left_behind(before, after)
    kept_success_goes =
      checks.keeps_rule("a breakdown that's no longer fixed has no success", success_goes)
    proved require kept_success_goes

    // Those two only look at what changed, and this shows that they miss nothing.
    proved require if checks.have_passed() and success_ends and success_goes {
      if invariants.is_valid(before) { invariants.is_valid(after) }
    }

    one_at_a_time = checks.keeps_rule(
      "a fault has at most one breakdown going on",
      invariants.one_breakdown_at_a_time(before, after),
    )
    proved require one_at_a_time

    no_clash = checks.keeps_rule(
      "no current fix needs a step both in place and put back",
      invariants.no_fix_clashes(before, after),
    )
    proved require no_clash
  }
}
