# Notes

## Open questions
There are none.

## Rules that must always hold
### Who may do what
- Only people who were invited can sign in, and a visitor sees nothing.
- Everyone who is signed in sees every fault, preparation, fix and breakdown. Only leads and admins
  see email addresses.
- A **technician** posts fixes, changes or retires their own, and works on any breakdown.
  That includes correcting a colleague's result, which the log shows.
- A **lead** also lists the faults, the preparations and their put-backs, changes or retires
  anyone's fix, and invites technicians. An **admin** also gives out roles.
- Only a lead changes a retired fix, whoever retired it. A technician is told so before they retire
  their own.
- Only a lead can take a safety step off a fix, or off the steps that it needs put back. That
  includes a safety step that would go with an ordinary one which it needs.
- Nobody posts a fix, ticks a step, records an attempt or writes in a log in someone else's name.

### Safety steps
- A fix is always shown after its safety steps, whatever its record, and even if they're in place.
  Those are its own, its fault's, and whatever they need in turn.
- A preparation is always listed after those that it needs.
- A safety step is only in place because someone ticked it, even if it wasn't a safety step then.
  Anyone can untick it for as long as the breakdown goes on. Once that has ended, nothing is shown
  as in place.
- Once a step is undone, no open breakdown of that machine shows it in place until it's ticked
  there again.
- Ending a breakdown undoes every safety step on the machine's other open breakdowns. Reopening
  doesn't bring them back.
- An attempt can't be recorded until a person has ticked each of its safety steps on that
  breakdown, and ticked them afresh if it has been reopened. One that's been undone since counts
  only for the fixes that, when it was last undone, were in someone's hand or already tried there.

### Colleagues at work
- **Nobody ends a breakdown without being told of each colleague at work on that machine.** They can
  always confirm, and nothing is saved until they do. They're asked again if a colleague has picked
  up a fix that wasn't shown, even one who was shown with another, and the log names those in the
  question that was confirmed.
  - Someone is *at work* if they have an untried fix in hand on one of the machine's open
    breakdowns, other than the fix that's being recorded. So is someone who is still warned of an
    ending, whichever fix is recorded, while any step that the ending left is still owed.
  - An ending *leaves* all that its machine owes just after it, even from earlier breakdowns. A step
    that's put back and then ticked again is no longer one that it left.
- Someone with a fix in hand needn't scroll or close anything to see a colleague's ending, or undoing
  of a safety step, that warns them on that breakdown's screen.

### Putting back
- A machine *owes* a step once that's in place on any of its breakdowns. It stays owed until a
  person undoes it or ticks its put-back, on any of them. Nothing else that takes a tick away
  changes that, such as an ending or a reopening.
- Anyone can tick a put-back, even after the breakdown has ended. It's an undo: it always works, is
  logged, and reaches the machine's open breakdowns. That goes for one that arrives late too.
- **For an hour, anyone can take back a put-back,** on the breakdown where it was ticked, even if
  that has ended. A step's own "Undo" can't be taken back.
  - The offer ends for good once the step is owed again, for whatever reason. It's also withdrawn
    for as long as the breakdown's fault is on another machine. A press without an offer is refused,
    says why, and changes nothing.
  - The step is then owed again, and no other step, machine, result or downtime changes. It counts
    as left by the breakdowns that had left it or had it in place, or, if all their faults have
    moved to other machines, by the one where the put-back was ticked.
  - It isn't shown as in place. Until someone ticks it, a fix that needs it is charged for it, and
    another crew stays warned of the undo.
  - The log keeps the put-back's line, and adds who took it back.
- A fix's put-backs are the owed steps that it names, or that need those, even indirectly. No result
  is saved for it while its machine owes one, and the refusal names the first.
- A put-back is always listed after those of the owed steps that need its step.
- No current fix needs a step both in place and put back, and a change that would make one is
  refused, naming both. A retired fix may, and then can't be restored. A retired fault's fixes count
  as current.
- **No fault leaves a machine that has an open breakdown or owes a step.** The refusal names the open
  breakdown, or else the first put-back. Another spelling of the same name isn't a move, and a fault
  can always move onto a busy machine.

### The order
- The remaining fixes are in order of their chance of success per minute, best first.
- A fix's minutes are its working time, its preparations and its put-backs, each counted once. A
  preparation that's already in place costs nothing, and a fault's ranking charges no put-back.
- An untried fix counts as neither a success nor a failure, and nor does one that a breakdown ended
  without reaching.

### The record
- When two technicians record the same attempt on one breakdown, it counts once. If they disagree,
  the first result stands, and the second is told whose it is, and how to correct it.
- A fault has at most one breakdown going on.
- A fix that works ends its breakdown, so one that's going on has no success. No attempt is recorded
  on one that has ended, unless it's reopened within an hour.
- Faults, preparations and fixes are retired, and never deleted. A log is only added to.

## Other rules
### Faults, preparations and fixes
- A fault belongs to one machine, and two faults are on the same one if their machines' names are
  the same.
- Two preparations, two faults of one machine, or two fixes of one fault can't share a name, even
  with a retired one. In any name, case, extra spaces and invisible characters make no difference.
- A put-back with no words of its own is "Undo" and the step's name, and takes 0 minutes by default.
- Editing a fix keeps its record. A retired fix isn't offered, but whoever has it in hand is warned,
  and can still record it.
- A retired preparation stays on the fixes and faults that have it.
- A change to a preparation applies at once, even to breakdowns that are going on.
- If a lead makes a preparation a safety step while it's in place, a tick that came from recording a
  failure is taken away, and the log says so.
- If a fault's safety step is made an ordinary preparation, it still goes before each fix, but no
  longer needs a tick.

### Ticks and results
- A false alarm's failures count in the fixes' records.
- "What's in place" lists the steps of the remaining and the tried fixes, any that have been ticked,
  and whatever those need.
- Recording a failure ticks the fix's ordinary preparations, in the name of whoever recorded it,
  unless someone has undone one on that machine meanwhile, or what it needs isn't in place. They
  stay in place if the failure is taken back. After a success, the machine owes those same steps.
- Reopening a breakdown takes away its success and all its ticks, as if nothing had been ticked or
  undone. The fix that didn't hold hasn't failed, and is offered again as untried. Reopening is
  refused if the fault has had another breakdown since, or has been retired.
- A tick that arrives late is refused if someone has undone its step meanwhile, or has reopened the
  breakdown. That goes for an undo or an ending on the machine's other breakdowns too.
- For two seconds after someone ticks, undoes or takes back a step or a put-back, a tap on that spot
  of their screen does nothing. The two seconds start again when the server's answer comes.
- A fix stays in someone's hand until they put it down or pick up another there, so they're shown as
  on it again if its result is taken back, or the breakdown is reopened.

### Warnings
- If a step is in place and something that it needs isn't, everyone sees a warning.
- Where a step is undone from another breakdown, the log says who did it, and from which. For a
  safety step, so does a warning, until it's ticked again or the warned breakdown ends.
- **An ending warns each colleague who was at work on the machine,** on the ended breakdown and on
  their own, which shows the latest. It makes one warning at the top, and one on the fix in hand.
  The warning goes if the breakdown is reopened, and goes for good once that fix is out of their
  hand. The ending gives their fix no result, unless it's the one that worked.
- The warning of a colleague's ending or undo is scrolled to once, and again when the screen is
  opened. It takes the focus from a note, whose text is kept. Over an open dialog or menu it's
  shown until "I've read it" is pressed, and it's scrolled to when that closes.

### Put-backs on the screen
- Put-backs can be ticked in any order. A fix shows them after its steps and before its title.
- Ticking the put-back of a step that's no longer owed changes nothing. Nor does undoing a step that
  isn't in place on that breakdown, so it stays owed.
- A put-back names each colleague at work on that machine whose fix needs the step, and any such who
  is still warned of this breakdown's own ending.
- Once a machine has no open breakdown, the last to end lists every put-back that's owed, with their
  total minutes. The Board links to it under "Still to put back".
- While a put-back can be taken back, its breakdown shows it as done, with who ticked it. It keeps
  its place on the fix in hand or in the list after a repair, and costs no minutes. Someone who sees
  it on neither has it under "Just put back".
- An open breakdown names what's owed from earlier in one line, which isn't a warning, and has
  nothing to tick.

### The history
- The history's totals are for breakdowns that started in the last 30 days and have ended, without
  the false alarms. Two that overlap both count in full.
