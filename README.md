# Which Fix to Try First

A troubleshooting board for a factory. A lead lists the known faults and the preparations, such as cutting the power. Technicians post their fixes. When a line stops, the board puts the fixes in order of their chance of success per minute, each after its safety steps. As the crew ticks off preparations and records attempts, it reorders the rest on everyone's screen. A history shows which faults cost the most time.

The board shows what people have told it. It doesn't replace a lockout procedure.

## Starting it

    ADMIN_EMAIL=you@example.com ADMIN_PASSWORD=a-long-password stet run --watch

Open http://127.0.0.1:8081 and sign in with those. The first screen says what to set up. Everyone else joins by an invitation from the People screen, and `stet run` prints that mail in place of sending it. Admins give out roles, and can demote or disable each other. This needs Node 22.15 or later.

    stet test --scripts   # runs the tests, and opens the built app in Chromium
    stet prove            # proves the claims
    stet accept           # records the saved types, after they change

NOTES.md has the rules and the open questions. To read the code, start with src/ranking.stet and src/checklist.stet, which work out the order and the steps, and src/state.stet, which has the data and its rules. The page starts in site/src/app.stet.

## What's proved

| Proved | Only tested |
|-|-|
| A fix's steps include its own, its fault's and all that those need, each after what it needs, whatever its record and whatever is in place | That the queries send those steps, and the page draws them before the fix |
| Sorting loses no fix, and puts none above one with more success per minute, or above a quicker one whose record is as good | That each fix is given its own record, and that the remaining ones reach the page in that order |
| A fix is charged its working time and just the steps that aren't in place | Looking up its working time, and which steps are in place |
| An untried fix has a 50% chance, and recording one fix changes no other's attempts | Counting a fix's attempts |
| Recording an attempt that's already there changes no attempt, and none is ever overwritten | That a second technician joins the first one's breakdown, and that a proper attempt is accepted |
| An attempt is only saved on an open breakdown of its fault, once its safety steps have been ticked. A success ends the breakdown | That a step can't be ticked before what it needs, and that a late tick or result is refused |
| Recording never ticks a safety step, and an undo always works while the breakdown is open | The warnings that follow an undo |
| An ended breakdown and its attempts only change if it's reopened within an hour | That reopening takes away the success and the ticks |
| Only a lead changes faults and preparations, or takes a safety step off a fix. Only its author or a lead changes a fix | That visitors see nothing, and technicians see no email addresses |
| Fixes, ticks, attempts and log lines are saved in the caller's own name. Faults, preparations, fixes, breakdowns and log lines are never deleted | The history's figures |

The proofs take Stet's store on trust, and none is about the page. The tests also cover people who act at once, lost and late requests, a lost connection and a restart, and compare random breakdowns with a plain model. No table is private, since everyone who can sign in may see every row.

## Stet's parts
The page uses Stet's look, data table, sortable list, dialogs, toasts, menus and combobox. It leaves two that might have fitted:
- Preparations are chosen with checkboxes and not a MultiSelect, so that every safety step is in view without a search.
- On a phone, a breakdown has links to its steps and its log, and not tabs, which would hide the fix in hand.

## Putting it online
Stet's pages are experimental.

For a hosting service, run `stet release --verify --target x86_64-linux-gnu` and then `stet deploy docker`, which adds a Dockerfile and out/backup. Ship everything in out/, and give it these settings. `stet doc DEPLOY BACKUPS` has the rest.
- HOST=0.0.0.0 serves other machines, and PORT is 8080 by default. HOSTS lists the names that people call it by, separated by commas, such as notes.example.com or a router's nas.lan or nas.fritz.box. The server refuses any other, apart from an address or a local name such as localhost.
- STET_BEHIND_PROXY=https says that a proxy in front of it handles TLS. With no proxy, as on a local network, set it to `none`. Passwords and cookies then travel unencrypted.
- DATA is the folder that it saves in, which has to be on a disk that lasts. After the first start, set DATA_THERE=1, so that it won't start empty if that disk is missing. Back it up with `out/backup --from FOLDER --to NEW_FOLDER`, and never with cp.
- ADMIN_EMAIL and ADMIN_PASSWORD add an admin. Use an address that's yours, since its mail can reset the password. If no admin can sign in, a new address adds another.
- SMTP is the mail relay's HOST:PORT, and SMTP_LOGIN is user:password@HOST if it needs a login. MAIL_FROM is the sender's address, and SITE_URL is where a mail's links lead.
