# Notes

## Open questions
Each says what the app does today.
1. **Which steps has an ending left?** All that its machine owes just after it, including any from
   earlier breakdowns, since a guard that's off is off whoever ticked it. So a step that's never put
   back, even a ladder, keeps a warned colleague at work until they put their fix down.
2. **Should more things warn someone who has a fix in hand?** Only warnings are brought into view, and
   these raise none: an undo on their own breakdown of a safety step that neither their fix nor a
   step in place needs, a put-back on a breakdown that has ended, and a success of the very fix that
   they hold, unless an earlier ending still warns them.

## Rules that must always hold
### Who may do what
- Only people who were invited can sign in, and a visitor sees nothing.
- Everyone who is signed in sees every fault, preparation, fix and breakdown. Only leads and admins
  see email addresses.
- A **technician** posts fixes, changes or retires their own, and works on any breakdown.
  That includes correcting a colleague's result, which the log shows.
- A **lead** also lists the faults, the preparations and their put-backs, changes or retires
  anyone's fix, and invites technicians.
- Only a lead changes a retired fix, whoever retired it.
- An **admin** also gives out roles.
- Nobody posts a fix, ticks a step, records an attempt or writes in a log in someone else's name.

### Safety
- A fix is always shown after its safety steps, whatever its record, and even if they're in place.
  Those are its own, its fault's, and whatever they need in turn.
- A preparation is always listed after those that it needs.
- Only a lead can take a safety step off a fix, or off the steps that it needs put back.
- A safety step is only in place because someone ticked it, even if it wasn't a safety step then.
  Anyone can untick it for as long as the breakdown goes on. Once that has ended, nothing is shown
  as in place.
- Once a step is undone, no open breakdown of that machine shows it in place until it's ticked
  there again.
- Ending a breakdown undoes every safety step on the machine's other open breakdowns. Reopening
  doesn't bring them back.
- Nobody ends a breakdown without being told of each colleague at work on that machine. They can
  always confirm, and nothing is saved until they do.
- Someone is *at work* if they have an untried fix in hand on one of the machine's open breakdowns,
  other than the fix that's being recorded. So is someone who is still warned of an ending, whichever
  fix is recorded, while any step that the ending left is still owed.
- Someone with a fix in hand needn't scroll or close anything to see a colleague's ending, or undoing
  of a safety step, that warns them on that breakdown's screen.
- An attempt can't be recorded until a person has ticked each of its safety steps on that
  breakdown, and ticked them afresh if it has been reopened.
- An undone safety step counts only for the fixes that, when it was last undone, were in someone's
  hand or already tried on that breakdown. Any other fix needs it ticked again.

### Putting back
- A machine *owes* a step once that's in place on any of its breakdowns. It stays owed until a
  person undoes it or ticks its put-back, on any of them. Nothing else that takes a tick away
  changes that, such as an ending or a reopening.
- Anyone can tick a put-back, even after the breakdown has ended. It's an undo: it always works, is
  logged, and reaches the machine's open breakdowns. That goes for one that arrives late too.
- For an hour, anyone can take back a put-back, on the breakdown where it was ticked, even if that
  has ended. The offer ends for good once the step is owed again, for whatever reason. A press after
  that is refused, says why, and changes nothing.
- A put-back that's taken back is owed again, and nothing changes for any other step or machine.
- Taking one back doesn't show its step as in place. Until someone ticks the step, a fix that needs
  it is charged for it, and another crew stays warned of the undo.
- A put-back isn't offered or taken back once its breakdown's fault has moved to another machine,
  unless the fault moves back within the hour.
- Taking one back changes no result and no downtime. The log keeps the put-back's line, and adds who
  took it back.
- A fix's put-backs are the owed steps that it names, or that need those, even indirectly. No result
  is saved for it while its machine owes one.
- A put-back is always listed after those of the owed steps that need its step.
- No current fix needs a step both in place and put back.
- No fault leaves a machine that has an open breakdown or owes a step.

### The order
- The remaining fixes are in order of their chance of success per minute, best first.
- A fix's minutes are its working time, its preparations and its put-backs, each counted once. A
  preparation that's already in place costs nothing, and a fault's ranking charges no put-back.
- An untried fix counts as neither a success nor a failure, and nor does one that a breakdown ended
  without reaching.

### The record
- When two technicians record the same attempt on one breakdown, it counts once.
- A fault has at most one breakdown going on.
- A fix that works ends its breakdown, so one that's going on has no success. No attempt is recorded
  on one that has ended, unless it's reopened within an hour.
- Faults, preparations and fixes are retired, and never deleted. A log is only added to.

## Other rules
- A fix's chance is (successes + 1) / (attempts + 2), so an untried one starts at 50%.
- A fix that didn't hold hasn't failed. It loses its success, and is offered again as untried.
  Recording its failure takes fresh ticks of its safety steps.
- A false alarm's failures count in the fixes' records.
- If two technicians disagree about one attempt, the first result stands. The second is told whose
  it is, and how to correct it.
- A fault belongs to one machine, so two identical machines don't share one.
- Two faults are on one machine if their machines' names are the same, compared as other names are.
  A breakdown's screen links to that machine's other open breakdowns, and each crew ticks its own
  steps.
- A refused move names the machine's open breakdown, or else its first put-back. Another spelling of
  the same name isn't a move, and a fault can always move onto a busy machine.
- Where a step is undone from another breakdown, the log says who did it, and from which. For a
  safety step, so does a warning, until it's ticked again or the warned breakdown ends. One ending
  makes one warning at the top, and one on the fix in hand.
- Whoever ends a breakdown is asked again if a colleague has picked up a fix that wasn't shown, even
  one who was shown with another. The log names those in the question that was confirmed.
- A colleague who was at work on the machine is warned of an ending, on the ended breakdown and on
  their own, unless it's reopened. Their own shows the latest. The warning goes for good once that
  fix is out of their hand. The ending gives their fix no result, unless it's the one that worked.
- The warning of a colleague's ending or undo is scrolled to once, and again when the screen is
  opened. It takes the focus from a note, whose text is kept. Over an open dialog or menu it's
  shown until "I've read it" is pressed, and it's scrolled to when that closes.
- A step that's put back and then ticked again isn't one that an earlier ending left. It is if the
  put-back is taken back.
- There's no limit on how many fixes or notes one person adds.
- Recording a failure ticks the fix's ordinary preparations, in the name of whoever recorded it,
  unless someone has undone one on that machine meanwhile, or what it needs isn't in place. They
  stay in place if the failure is taken back. It never ticks a safety step.
- If a lead makes a preparation a safety step while it's in place, a person's tick stands. One that
  came from recording a failure is taken away, and the log says so.
- For two seconds after someone ticks, undoes or takes back a step or a put-back, a tap on that spot
  of their screen does nothing. The two seconds start again when the server's answer comes.
- A step can't be ticked before what it needs. If that's undone later, everyone sees a warning.
- Reopening a breakdown takes away its success and all its ticks, as if nothing had been ticked or
  undone. It's refused if the fault has had another breakdown since, or has been retired.
- A tick or a result that arrives late is refused if someone has undone or corrected it meanwhile,
  or has reopened the breakdown. That goes for an undo or an ending on the machine's other
  breakdowns too.
- Of two fixes with the same success per minute, the quicker goes first, and then the older.
- Editing a fix keeps its record. A retired fix isn't offered, but whoever has it in hand is warned,
  and can still record it.
- A fix stays in someone's hand until they put it down or pick up another there. So they're shown as
  on it again if its result is taken back, or the breakdown is reopened.
- Picking up a fix, on any machine, puts down whatever that person holds on breakdowns that have
  ended. What they hold on other open ones stays, and so does its warning.
- A technician who retires their own fix is told first that only a lead can bring it back. A
  retired fix keeps its name from being used again.
- A retired preparation stays on the fixes and faults that have it.
- If a fault's safety step is made an ordinary preparation, it still goes before each fix, but no
  longer needs a tick.
- Two preparations, two faults of one machine, or two fixes of one fault can't share a name. Case,
  extra spaces and invisible characters make no difference.
- A fix, a fault or a preparation that names the same step twice is refused.
- A fix or a preparation takes 1 to 1,440 whole minutes, and a put-back 0 to 1,440.
- A put-back with no words of its own is "Undo" and the step's name, and takes 0 minutes by default.
- After a success, the machine also owes the ordinary steps that a failure would have ticked.
  Breakdowns that ended before there were put-backs add nothing.
- Ticking the put-back of a step that's no longer owed changes nothing. Nor does undoing a step that
  isn't in place on that breakdown, so it stays owed.
- Put-backs are listed in the reverse of the lead's order, and can be ticked in any. A fix shows
  them after its steps and before its title, and a refused result names the first.
- A put-back names each colleague at work on that machine whose fix needs the step, and any such who
  is still warned of this breakdown's own ending.
- A technician also can't take an ordinary step off what a fix needs put back, if a safety step
  needs it and would go with it.
- A change that would make a current fix need a step both in place and put back is refused, naming
  both. A retired fix may, and then can't be restored. A retired fault's fixes count as current.
- Once a machine has no open breakdown, the last to end lists every put-back that's owed, with their
  total minutes. The Board links to it under "Still to put back". Its downtime doesn't change.
- While a put-back can be taken back, its breakdown shows it as done, with who ticked it. It keeps
  its place on the fix in hand or in the list after a repair, and costs no minutes. Someone who sees
  it on neither has it under "Just put back". A step's own "Undo" can't be taken back.
- Once a put-back is taken back, the step counts as left by the breakdowns that had left it or had
  it in place. If all their faults have moved to other machines, it's left by the one where the
  put-back was ticked.
- An open breakdown names, in one line, the owed put-backs whose steps are in place on none of the
  machine's open breakdowns, in the usual order. It isn't a warning, and has nothing to tick.
- A change to a preparation applies at once, even to breakdowns that are going on.
- "What's in place" lists the steps of the remaining and the tried fixes, any that have been ticked,
  and whatever those need.
- The history's totals are for breakdowns that started in the last 30 days and have ended, without
  the false alarms. Two that overlap both count in full.
