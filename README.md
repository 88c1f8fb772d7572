# Which Fix to Try First

A troubleshooting board for a factory. A lead lists the known faults and the preparations, such as cutting the power. Technicians post their fixes. When a line stops, the board puts the fixes in order of their chance of success per minute, each after its safety steps. As the crew ticks off preparations and records attempts, it reorders the rest on everyone's screen. Crews on one machine see each other's undoing, and whoever ends a breakdown is shown who is still at work there. A live fix, such as one that needs the power on, waits until what's in its way has been put back, and is charged for that. After a repair, the board lists what's still to put back, and an open breakdown names what's left from earlier. A put-back that's ticked by mistake can be taken back for an hour. A history shows which faults cost the most time.

The board shows what people have told it. It doesn't replace a lockout procedure. A screen that loses its connection can be about 40 seconds behind before it says so.

A put-back always works, however late it arrives, and the board can't tell a late one from a fresh one. So if it's held up while a colleague cuts the power again, it undoes their tick, and the step is no longer owed. For a safety step their open breakdown is warned, but once that has ended, only the log and the breakdown where the put-back was ticked show it. Anyone can take it back there for an hour. The step is then owed again, but it's only in place once someone ticks it.

Someone who is warned of an ending counts as at work until their fix is put down, or the steps that the ending left have all been put back. Once those are all put back, nobody is asked about them, though their own screen still warns them.

Three things raise no warning for someone who has a fix in hand: an undo on their own breakdown of a safety step that neither their fix nor a step in place needs, a put-back on a breakdown that has ended, and a success of the very fix that they hold, unless an earlier ending still warns them.

A fix or a preparation takes 1 to 1,440 whole minutes, and a put-back 0 to 1,440. There's no limit on how many fixes or notes one person adds.

A machine is renamed a fault at a time, while it has no open breakdown and owes no step. It counts as two machines until all its faults have moved, so move them all in one sitting.

New fixes need no approval. Only a lead can bring back a retired fix, but anyone can post a similar one under another name, with whichever steps they choose. So steps that always apply belong on the fault.

## Starting it

    ADMIN_EMAIL=you@example.com ADMIN_PASSWORD=a-long-password stet run --watch

Open http://127.0.0.1:8081 and sign in with those. The first screen says what to set up. Everyone else joins by an invitation from the People screen, and `stet run` prints that mail in place of sending it. Admins give out roles, and can demote or disable each other. This needs Node 22.15 or later.

    stet test --scripts   # runs the tests, and opens the built app in Chromium
    stet prove            # proves the claims
    stet accept           # records the saved types, after they change

NOTES.md has the rules and the open questions, and REVIEWS.md the known bugs. To read the code, start with src/ranking.stet and src/checklist.stet, which work out the order and the steps, src/owing.stet, which has what a machine owes, and src/state.stet, which has the data and its rules. The page starts in site/src/app.stet.

## What's proved

A machine *owes* a step from when it's in place until someone undoes it or ticks its *put-back*, such as "Refit guard". A colleague is *at work* if they have an untried fix in hand on one of the machine's open breakdowns, other than the fix that's being recorded. They also are if they're still warned of an ending, and a step that it left is still owed.

About what the server sends for a breakdown or a fault, whatever rows are saved (src/promises.stet has the terms):

| Proved | Only tested |
|-|-|
| A breakdown's remaining fixes are just its fault's untried, current ones, once each, and there are none after it ends. The rest that have an attempt there are listed as tried. A fault's ranking has just its current fixes | Which fix is in hand, and who else is trying it |
| They're in order of success per minute, and the quicker of two equal bets goes first | That the older goes first after that |
| Each fix that's sent has its own working time, and its own successes and failures from every breakdown. An untried one is ranked at 50% | The percentages that are shown |
| Each has its own steps, its fault's and all that those need, and no others, each after what it needs, whatever its record. It's charged its working time, just the steps that aren't in place, and its put-backs | Which steps are under "What's in place", which of them the fix in hand still waits for, and the warnings that follow an undo or an ending |
| A step is in place just while its latest tick says so, and for a safety step that has to be a person's tick. Nothing is in place after the end, or in a fault's ranking | The history's figures |
| On an open breakdown, a fix's put-backs are just the owed steps that it names or that need those, once each, with the lead's words and minutes. A fault's ranking has none | The line that says what a fix names. The colleagues that a put-back names |
| Put-backs come in the reverse of the lead's order, and so after those of the owed steps that need their step | |
| If a breakdown has a list of what's still to put back, its rows that aren't done are all that its machine owes, and no breakdown is open there | That the last to end does have it, its total, and the Board's link |
| A breakdown shows as done just the put-backs that can be taken back there, each in its place in that order, with who ticked it. They're on the fix in hand if it needs them back, and otherwise in the list | That a row goes after its hour without a reload. That no row moves on the screen unless a tick raises a warning, and that a second tap on the spot does nothing |
| An open breakdown's line has just the owed put-backs whose steps are in place on none of the machine's open breakdowns, in that order | That an ended one has no line |
| A breakdown's screen lists just its machine's other open breakdowns | Which spellings make two machines' names the same |
| The question before an ending lists just the colleagues at work, each with their fix and its steps | The names that it gives them |

About every change that any route can save:

| Proved | Only tested |
|-|-|
| A tick only counts as a person's if it's saved by itself, in their name. So no result, ending or edit can make one | That only pressing a step's tick makes one |
| An attempt is only saved on an open breakdown of its fault, once a person has ticked each of its safety steps, and is never overwritten. An undone step counts for just the fixes that were in hand or tried there when it was undone | |
| When a person undoes a step on an open breakdown, it's undone on every open breakdown of that machine. So is every safety step when a breakdown ends | That recording a failure doesn't then put an ordinary step back |
| An ending says who made it, and lists each colleague who was at work | That the warning is drawn from that list, on both screens, and for how long |
| An ending that warns someone counts as having left every step that its machine owed, and goes on counting for as long as that step is left | That it also counts for the ordinary steps of the fix that worked, and again once a put-back is taken back |
| Picking up a fix puts down what that person holds on ended breakdowns, and nothing on other open ones | That its warning then goes |
| No ending, reopening, result or edit makes a machine stop owing a step | Which ordinary steps are owed after a success, and that nothing else becomes owed |
| No result is saved for a fix while its machine owes one of that fix's put-backs | That the refusal names the first |
| A put-back is ticked in the caller's own name, for its breakdown's machine. Once its step has been owed again, it can never be taken back | |
| No change makes a current fix need a step both in place and put back | That the refusal names both, and that other changes are accepted |
| No fault leaves a machine that has an open breakdown or owes a step | That it can move otherwise, and the reason that a refusal gives |
| Each tick, undo and reopening is numbered, and so is taking back a result. That's how a late tick or result is told from a fresh one. A late undo or put-back isn't, and always works | That the page sends the numbers that it showed |
| A fault, a fix or a preparation is only given listed steps, once each | |
| A breakdown that has a success has ended as fixed. A fault has at most one breakdown going on | |
| An ended breakdown's outcome, downtime and attempts only change if it's reopened within an hour. Reopening takes away its success and all its ticks | That a reopening in that hour is accepted, and that one is refused after a later breakdown or the fault's retirement |
| Only a lead changes faults and preparations, or takes a safety step off a fix. Only its author or a lead changes a fix, and only a lead a retired one | That only a lead takes a safety step off what a fix needs put back. That the changes which people may make are accepted, and that names aren't shared |
| Fixes, breakdowns, ticks, attempts and log lines are saved in the caller's own name. Faults, preparations, fixes, breakdowns and log lines are never deleted | What the log says, and that it agrees with the screen |

About one route each, so a new route would need its own claims:

| Proved | Only tested |
|-|-|
| Neither a success nor a closing ends a breakdown unless the caller has confirmed each colleague at work, with their fix | That the page only confirms what it showed, and that the log names them |
| On an open breakdown, an attempt is counted once its safety steps and put-backs are ticked and, for a success, that confirmation is given. It isn't if a result was taken back or the breakdown reopened after it was sent. The same attempt counts once, and changes no other fix's record. Recording never ticks a safety step | Which ordinary preparations a failure ticks |
| On an open breakdown, a tick is accepted unless it's late, or something that it needs isn't in place, and an undo always works. Neither changes another step's tick, or another machine's, and a tick stays on its own breakdown | That an attempt's tick is taken away when its step becomes a safety step |
| Ticking a put-back always works, and the machine then doesn't owe that step. A put-back or an undo that changes anything is logged. Neither changes what's owed of another step, or by another machine | That a tick which is still on its way is then refused |
| A put-back can be taken back for an hour, on the breakdown where it was ticked, as long as it's that step's latest on the machine and the step isn't owed. Any other press is refused, and changes nothing. A step's own undo can't be taken back | The reason that a refusal gives, and that no two ticks share an id |
| After a put-back is taken back, its machine owes the step. No other step or machine changes, and nor does any tick, result or breakdown, and so no downtime. The log keeps its lines, and gains one in the caller's name | That line's words, and which breakdowns count as having left the step |
| A second report of a fault joins the breakdown that's going on | |
| Closing a breakdown changes no attempt, taking back a result removes no other, and reopening keeps the failures. None of them takes effect if a result was taken back or the breakdown reopened after it was sent. Otherwise an open breakdown's results can always be taken back, and it can always be closed with the chosen outcome, once the colleagues at work are confirmed | |
| Joining without an invitation is refused | Signing in, invitations and roles. That a visitor gets nothing from any route but those for signing in, and that technicians can't tell email addresses |

**Where the proofs stop.** They take Stet's store and accounts on trust, and say nothing of a call that panics, which saves nothing. They compare machines' names with the code's own `names.key`, which is only tested. None is about the page, so that it draws each fix after its steps, and in the order that it was sent, is only tested. So is that a colleague's ending or undo comes into view. No table is private, since everyone who can sign in may see every row.

**Checked at run time, and not proved.** That only a lead sets someone else's name is checked at each change. So is that a step only stops being owed with a line in the log that says who put it back. Rows that another release saved are checked as the server starts, for a success on a breakdown that isn't fixed, for two open breakdowns of one fault, and for a fix that needs a step both ways.

**The tests** also cover people who act at once, lost and late requests, a lost connection and a restart. src/model_comparison.tests runs a crew's random moves on generated plants, where fixes, preparations and machines are edited during two breakdowns, and compares every refusal, order, step, put-back, offer to take one back, question and warning with a plain model, and the log with the screen. In Chromium, src/alarms.tests tries endings, undos and put-backs on someone who is scrolled down, typing, or in a menu or a dialog, and src/taps.tests taps twice on every step's and put-back's button, at three widths. Others try names that only look different, colleagues' changes while a form is open, and the longest words on a phone.

## Stet's parts
The page uses Stet's look, data table, sortable list, dialogs, toasts, menus and combobox. It leaves three that might have fitted:
- A warning above a dialog is a popover of its own, and not a toast, which is plain text and would cover a form's buttons on a phone.
- Preparations are chosen with checkboxes and not a MultiSelect, so that every safety step is in view without a search.
- On a phone, a breakdown has links to its steps and its log, and not tabs, which would hide the fix in hand.

## Putting it online
Stet's pages are experimental.

For a hosting service, run `stet release --verify --target x86_64-linux-gnu` and then `stet deploy docker`, which adds a Dockerfile and out/backup. Ship everything in out/, and give it these settings. `stet doc DEPLOY BACKUPS` has the rest.
- HOST=0.0.0.0 serves other machines, and PORT is 8080 by default. HOSTS lists the names that people call it by, separated by commas, such as notes.example.com or a router's nas.lan or nas.fritz.box. The server refuses any other, apart from an address or a local name such as localhost.
- STET_BEHIND_PROXY=https says that a proxy in front of it handles TLS. With no proxy, as on a local network, set it to `none`. Passwords and cookies then travel unencrypted.
- DATA is the folder that it saves in, which has to be on a disk that lasts. After the first start, set DATA_THERE=1, so that it won't start empty if that disk is missing. Back it up with `out/backup --from FOLDER --to NEW_FOLDER`, and never with cp.
- ADMIN_EMAIL and ADMIN_PASSWORD add an admin. Use an address that's yours, since its mail can reset the password. If no admin can sign in, a new address adds another.
- SMTP is the mail relay's HOST:PORT, and SMTP_LOGIN is user:password@HOST if it needs a login. MAIL_FROM is the sender's address, and SITE_URL is where a mail's links lead.

Upgrade while no breakdown is going on. What an earlier release undid or ended isn't passed on to the machine's other breakdowns, and safety steps that it saved may have to be ticked again. If it had no put-backs, only the steps that are in place on an open breakdown become owed. A put-back that was ticked before they could be taken back isn't offered. Someone who is still warned at the upgrade may only count as at work if that ending was its fault's latest to leave a step. Going back afterward takes a backup.
