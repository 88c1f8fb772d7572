# Which Fix to Try First

When a production line stops, a technician may have fifteen suggestions from colleagues, and no time to try them all. This board says which to try first. It puts the fixes in order of their chance of success per minute, shows each one after its safety steps, and reorders the rest on everyone's screen as each attempt fails.

It also helps people who share a machine. It warns them when a colleague undoes a safety step or ends a breakdown, and it lists what has to be put back after a repair. It only knows what people have told it, so **it doesn't replace a lockout procedure.**

These are the words that it uses:
- A *fault* is a known way for one machine to go wrong, and a *breakdown* is one time that it does.
- A *preparation*, or *step*, is something to do before a fix, such as cutting the power. It's *in place* from when someone ticks it until it's undone. A *safety step* has to be ticked before a result can be recorded.
- A *put-back* reverses a step, as "Restore power" does. A machine *owes* a step until someone undoes it or ticks its put-back. A *live fix*, such as one that needs the power on, waits for the put-backs that are in its way.
- A *lead* lists the faults and the preparations, and *technicians* post fixes and try them. Someone has a fix *in hand* once they've pressed "Try this".

## Try it

You need Stet, and Node 22.15 or later. In this folder, run:

    ADMIN_EMAIL=you@example.com ADMIN_PASSWORD=a-long-password stet run --watch

Open http://127.0.0.1:8081, and sign in with that address and password. You're an admin, who can do all that a lead or a technician can.

1. Press **Preparations**, and then **Add a preparation**. Enter `Cut power` as its name and `10` as its minutes, and switch on **This is a safety step**. Enter `Restore power` under **Put back by**, and press **Add**.
2. Press **Board**, and then **Add a fault**. Enter `Carton jam` as the fault and `Packer` as the machine, and press **Add**.
3. For each of these three, press **Post a fix**, fill in the form, and press **Post**.

   | What has to be done first? | The fix | Minutes of work |
   |-|-|-|
   | Cut power | `Clear chute` | `2` |
   | (nothing) | `Reset drive` | `14` |
   | Cut power | `Tighten belt` | `5` |

4. Press **Start a breakdown**. None of the fixes has been tried, so each has a 50% chance, and the quickest goes first. The order is Clear chute (12 minutes, with the power cut), Reset drive (14) and Tighten belt (15).
5. Press **Try this** on Clear chute, tick **Cut power**, and press **Didn't work**. The power is off now, so the order changes to Tighten belt (5 minutes) and then Reset drive (14).
6. Press **Try this** on Tighten belt, and then **It worked**. The breakdown ends, and **Restore power** is listed under **Still to put back**. Tick it.
7. Press **Carton jam** to see the order for next time. It's Tighten belt (a 67% chance), Reset drive (50%) and Clear chute (33%).

Everyone else gets in by an invitation from the **People** screen, and `stet run` prints that mail in place of sending it. Admins give out roles there, and can demote or disable each other. **History** shows which faults have cost the most time.

## What's proved, and what's only tested

Something that's *proved* holds for every input, and `stet prove` checks that. Something that's *only tested* has held for the cases that the tests try. Every proof is about the server, so all that the page draws is only tested.

### The order of the fixes
It's proved that:
- An open breakdown offers each of its fault's fixes once, unless that fix is retired or has been tried there, and lists the tried ones with their results. An ended breakdown offers none. A fault's own screen ranks just its fixes that aren't retired.
- The fixes are in order of their chance of success per minute, and the quicker of two equal bets goes first.
- A fix's chance is (successes + 1) / (attempts + 2), counted from its own attempts on every breakdown.
- A fix is charged for its working time, for those of its steps that aren't in place, and for its put-backs.

It's only tested that the older fix goes first if two are still equal. So are the percentages on the screen, who is shown as trying which fix, and the history's figures.

### Safety steps
It's proved that:
- Whatever its record, a fix is sent to the page with its own steps, its fault's and all that those need, and with no others. Each step comes after what it needs.
- A step is shown as in place just while its latest tick says so. None is after the breakdown has ended, or on a fault's own screen.
- A safety step is only in place if a person ticked it in their own name. No result, ending or edit can do that for them.
- On an open breakdown, a tick is accepted unless it's out of date or something that it needs isn't in place, and an undo is always accepted. Neither changes another step or another machine, and a tick stays on its own breakdown.
- A step that someone undoes is undone on every open breakdown of that machine. So is every safety step when a breakdown ends.
- A result is only saved once a person has ticked each of the fix's safety steps. A step that has been undone since counts just for the fixes that were in hand or tried at that time.

It's only tested that the page draws each fix after its steps, which steps it lists under "What's in place", and which ones it still asks for. So is which ordinary steps a failure ticks, and that such a tick goes if its step becomes a safety step. So is that the page sends what it showed, which is how an out-of-date press is told from a fresh one, and that a second tap on one spot does nothing.

### Colleagues on one machine
A colleague is *at work* if they have an untried fix in hand on one of the machine's open breakdowns, other than the fix that's being recorded. They also are if they're still warned of an earlier ending, and the machine still owes a step that it left.

It's proved that:
- Nobody can end a breakdown until they've confirmed each colleague at work. The question lists just those colleagues, each with their fix and its steps.
- Every ending records who made it, and who was at work. If anyone was, it also records each step that the machine owed, and keeps that until the step is back.
- Picking up a fix puts down whatever that person holds on breakdowns that have ended, and nothing on other open ones.
- A breakdown's screen lists just its machine's other open breakdowns.
- No fault is moved off a machine that has an open breakdown or owes a step.

**The warnings are only tested:** who gets one, what it says, how long it stays, and that it comes into view. So are the names in the question and in the log, that the page only confirms the colleagues that it showed, and that a fault can be moved at other times. So is that an ending also leaves the ordinary steps of the fix that worked.

### Putting back
It's proved that:
- No ending, reopening, result or edit makes a machine stop owing a step.
- On an open breakdown, a fix's put-backs are just the owed steps that it names, and those that need them. No result is saved for it until they're ticked.
- Put-backs are listed in the reverse of the lead's order, so refitting a guard comes before restoring the power.
- A list of what's still to put back has all that the machine owes, and is only shown when no breakdown is open there. An open breakdown names just the owed steps that are in place on none of the machine's open breakdowns.
- Ticking a put-back always works, and the machine then doesn't owe that step. A put-back or an undo that changes anything is logged, and changes no other step or machine.
- For an hour, a step's latest put-back is shown as done on the breakdown where it was ticked, with who ticked it, and can be taken back there. That ends for good once the step is owed again. Any other press is refused and changes nothing, and a step's own undo can't be taken back.
- After a put-back is taken back, the machine owes the step again, and the log gains a line. No tick, result, downtime or other step changes.
- No change makes a fix need a step both in place and put back, unless the fix is retired.

It's only tested that the last breakdown to end does get that list, that its total is right, and that the Board links to it. So are which steps a success adds to it, that nothing else becomes owed, which colleagues a put-back names, and which endings count again once one is taken back. So is that a put-back refuses a tick that's still on its way, and that its row keeps its place and goes after its hour.

### The record
It's proved that:
- An attempt is only saved on an open breakdown of its fault, and is never overwritten. If two people record it, it counts once, and it changes no other fix's record.
- On an open breakdown, an attempt is counted once its safety steps and put-backs are ticked and, for a success, the colleagues at work are confirmed. A breakdown can be closed once they're confirmed, and that changes no fix's record.
- A result can be taken back while its breakdown is open, and that removes no other.
- None of those three takes effect, and nor does a reopening, if someone took back a result or reopened that breakdown after the press was sent.
- A fault has at most one open breakdown, which a second report joins. A breakdown that has a success has ended as fixed.
- An ended breakdown's outcome, downtime and attempts only change if it's reopened within an hour. That takes away its success and all its ticks, and keeps its failures.
- Faults, preparations, fixes, breakdowns and log lines are never deleted. A fault, a fix or a preparation only names listed steps, once each.

It's only tested that a reopening is accepted when it should be, and refused after a later breakdown or the fault's retirement. So are the words of the log and of the refusals, and that the log agrees with the screen.

### Who may do what
It's proved that:
- A call to join is always refused, with "You need an invitation to join."
- Only a lead changes faults and preparations, or takes a safety step off a fix. Only its author or a lead changes a fix, and only a lead changes a retired one.
- Fixes, breakdowns, ticks, put-backs, attempts and log lines are saved in the name of whoever sent them.

Signing in, invitations and roles are only tested. So is that a visitor sees nothing, that technicians can't tell email addresses, and that people can make the changes that they're allowed to. So is that only a lead takes a safety step off what a fix needs put back, and that names aren't shared.

### Where the proofs stop
- They take Stet's store and accounts on trust, and say nothing of a call that crashes, which saves nothing.
- They rely on the code that says whether two spellings name the same machine, which is only tested.
- The rules in src/state.stet are proved of every change, including those that a programmer adds later. What's said of one button or screen, such as when it's accepted or that it asks about colleagues, is proved of today's, and a new one would need its own proof.
- Two rules are checked on every change instead: that only a lead sets someone else's name, and that a step only stops being owed with a line in the log.
- Data that another release saved is checked as the server starts, for a success on a breakdown that isn't fixed, two open breakdowns of one fault, and a fix that needs a step both ways.

The tests also cover people who act at once, lost and late requests, a lost connection and a restart. They compare a crew's random moves on generated plants with a plain model of the rules, try the warnings and double taps in Chromium, and follow the example above.

## Limits

### Things that raise no warning
Someone who has a fix in hand isn't warned when:
- A colleague undoes a safety step on that same breakdown, and neither their fix nor a step in place needs it.
- The breakdown on which they hold it has ended, and a colleague ticks a put-back.
- A colleague records that the very fix which they hold has worked, unless an earlier ending still warns them. Nobody is asked about them then, and no put-back names them.
- A colleague records that their fix didn't work. It leaves their screen, and an ending no longer asks about them, though they may still be at it.
- Someone edits their fix, and that isn't logged either. If it gains a safety step, they're only asked to tick that before they record a result.

### Warnings that can mislead
- Warnings are only on the breakdowns' screens, so someone who has the Board or a fault open sees none.
- A screen that loses its connection can be about 40 seconds behind before it says so.
- Once all that an ending left has been put back, nobody is asked about a colleague whom it warned, though their own screen still warns them. A step that's never put back, even a ladder, keeps them at work until they put their fix down.
- If a put-back is taken back, the other crew isn't told. Their warning and log still say only that the step was undone.
- If a fault is renamed after its ending has warned another crew, that one ending shows as two warnings. This is a known bug.
- Closing a dialog scrolls to a warning that came while it was open. If one above that has gone meanwhile, the screen still goes to the top, but the focus can miss it. This is a known bug too.

### Steps that can go missing from what's to put back
- If someone ticks a step by mistake and undoes it, the machine no longer owes it, even if it was owed from an earlier breakdown. That can't be taken back.
- The board can't tell a late put-back from a fresh one, and the page sends one that was pressed offline when it reconnects. If a colleague has cut the power again meanwhile, that undoes their tick, and the step is no longer owed. For a safety step their open breakdown is warned, but one that has ended says nothing. Only the breakdown where the put-back was ticked shows it, and anyone can take it back there for an hour.
- An ordinary step that was undone once, such as a ladder, isn't owed after a success that needs it.
- Nor is an ordinary step that nobody ticked, if what it needs was undone before the success, as when the power is restored to test the fix.

### The log and the figures
- A reopening logs "Undone: Cut power" in the same words as a person's undo, though the step is still owed.
- "Fixed at the first try" counts a breakdown whose first fix didn't hold, if it's reopened and the next one works.
- Running times follow the device's clock, so they're wrong on a device whose clock is.

### Faults and fixes
- New fixes need no approval. Anyone can post one like a retired fix, with whichever steps they choose, and an author who renames a fix first can even use its name again. So steps that always apply belong on the fault.
- A machine is renamed a fault at a time, and counts as two machines until all its faults have moved. So move them all in one sitting.
- A fix or a preparation takes 1 to 1,440 whole minutes, and a put-back 0 to 1,440. There's no limit on how many fixes or notes one person adds.
- The earliest releases could save look-alike names and repeated steps. Those still open, but an edit that keeps them is refused.

### People
- An invitation still works after whoever sent it is disabled, even one that makes an admin. A lead can also enable a technician whom an admin has disabled.
- Two people can have the same name, and the log and the warnings give only names. No screen changes a name once its invitation has been accepted.
- If the mail relay refuses an address, that person still shows as invited, and only the server's log says that the mail failed.

Backups, mail over TLS and a real phone's keyboard haven't been tried.

## Working on the code

    stet test --scripts   # runs the tests, and opens the built app in Chromium
    stet prove            # proves the claims
    stet accept           # records the saved types, after they change

NOTES.md has the rules, and AGENTS.md says where things are and what to keep in mind.

## Stet's parts
The page uses Stet's look, data table, sortable list, dialogs, toasts, menus and combobox. It leaves three that might have fitted:
- A warning above a dialog is a popover of its own, and not a toast, which is plain text and would cover a form's buttons on a phone.
- Preparations are chosen with checkboxes and not a MultiSelect, so that every safety step is in view without a search.
- On a phone, a breakdown has links to its steps and its log, and not tabs, which would hide the fix in hand.

## Putting it online
Stet's pages are experimental.

For a hosting service, run `stet release --verify --target x86_64-linux-gnu` and then `stet deploy docker`, which adds a Dockerfile and out/backup. Ship everything in out/, and give it these settings. `stet doc DEPLOY BACKUPS` has the rest.
- HOST=0.0.0.0 serves other machines, and PORT is 8080 by default. HOSTS lists the names that people call it by, separated by commas, such as notes.example.com or a router's nas.lan or nas.fritz.box. The server refuses any other, apart from an address or a local name such as localhost.
- STET_BEHIND_PROXY=https says that a proxy in front of it handles TLS. With no proxy, as on a local network, set it to `none`. Passwords and cookies then travel unencrypted.
- DATA is the folder that it saves in, which has to be on a disk that lasts. After the first start, set DATA_THERE=1, so that it won't start empty if that disk is missing. Back it up with `out/backup --from FOLDER --to NEW_FOLDER`, and never with cp.
- ADMIN_EMAIL and ADMIN_PASSWORD add an admin. Use an address that's yours, since its mail can reset the password. If no admin can sign in, a new address adds another.
- SMTP is the mail relay's HOST:PORT, and SMTP_LOGIN is user:password@HOST if it needs a login. MAIL_FROM is the sender's address, and SITE_URL is where a mail's links lead.

Upgrade while no breakdown is going on. What an earlier release undid or ended isn't passed on to the machine's other breakdowns, and safety steps that it saved may have to be ticked again. If it had no put-backs, only the steps that are in place on an open breakdown become owed. A put-back that was ticked before they could be taken back isn't offered. Someone who is still warned at the upgrade may only count as at work if that ending was its fault's latest to leave a step. Going back afterward takes a backup.
