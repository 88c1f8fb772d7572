# Reviews
Of the bugs below, the first review's bug 3 and the second's bug 4 still stand, though README.md now
gives that limit. The rest have been fixed. So have the first review's case 1 for the owner, and the
second's cases 1 and 2.

## 2027-01-09, at 8a23b2b
Three bugs, all in parts that README.md calls only tested. The inputs use the Packer of
src/packer.tests: Lee is the lead, Jam is open, and "Remove guard" needs "Cut power".

### Bugs, worst first
**1. The list after a repair stops naming a colleague who may still be inside the machine.**
- Input: Ann posts "Tighten belt" (guard off) for Jam, and ticks "Cut power" and "Remove guard". Bo
  picks up "Tighten belt". Ann records that "Clear chute" worked, and confirms. Her list rightly says
  "bo still needs “Remove guard”" and "bo still needs “Cut power”". Nothing is put back. She starts a
  new breakdown of Jam, ticks both steps, and records that "Clear chute" worked.
- Right: the new list names Bo by both put-backs. NOTES.md says that a put-back names a colleague
  "who is still warned of an ending, of this breakdown or of one that left a step owed". It does if
  the second breakdown is of Leak, or if nothing is ticked on it.
- Seen: "Refit guard" and "Restore power" name nobody, and the ending asked her nothing. Meanwhile
  Bo's screen still says "Get clear of it now. You still have a fix in hand."

**2. Ticking "Restore power" slides "Refit guard" under the finger, so a second tap ticks that too.**
- Input: Ann ticks "Cut power", "Remove guard" and "Barrier", and picks up "Re-home servo". She taps
  the middle of the tick of "Restore power", and taps the same spot 300 ms later.
- Right: the second tap lands on the done row, and does nothing. The ticket was about this slip. It
  and NOTES.md say that a ticked row keeps its place, and NOTES.md allows ticking in any order.
- Seen: a warning appears at the top, and both rows move down, by 62 px at widths of 1280 and 768,
  which is one row, and by 85 px at 390. At all three the second tap ticks "Refit guard", so the
  machine no longer owes a guard that's still off. It can be taken back if she notices.

**3. Renaming a fault makes one ending look like two.** This one is slight.
- Input: on Leak, Bo ticks both steps and picks up "Change hose". Ann closes Jam, and confirms. Lee
  renames Jam to "Carton jam".
- Right: "One ending makes one warning at the top" (NOTES.md).
- Seen: Bo has two there, one for the ending of “Carton jam” and one for that of “Jam”.

### For the owner to decide
Each was seen, and may be meant, but could hurt someone.
1. **An ending doesn't ask about someone who still holds a fix from a breakdown that has ended.** In
   bug 1, Ann isn't asked about Bo the second time, whether that's on Jam or on Leak. The ticket that
   added the question only covers open breakdowns, but NOTES.md promises each colleague "on that
   machine".
2. **A colleague's "Didn't work" takes a fix off someone's screen without a warning.** Bo has "Wipe
   sensor" in hand, and Ann records that it failed. His card goes, and an ending no longer asks about
   him, though he may still be at it.
3. **A slip on a step's own tick loses what was owed from earlier.** After a repair with the power
   cut, Bo starts Leak, ticks "Cut power" by mistake, and undoes it. "Restore power" is then on no
   list, and there's nothing to take back.
4. **A late put-back can drop a later crew's step with no word on their breakdown** (README.md gives
   this limit). Bo's "Restore power" on Jam is held up for 20 seconds, while Ann cuts the power on
   Leak, removes the guard and closes it. Leak then lists only "Refit guard", and its log doesn't say
   why. The page makes such presses itself: one made offline was sent when it reconnected 20 seconds
   later.
5. **The other crew isn't told that a put-back was taken back** (see open question 1). Ann ticks
   "Restore power" on Jam by a slip, and takes it back. Leak's warning and log still say only that she
   undid "Cut power", though its line of what's left from earlier does name "Restore power".
6. **A reopening logs "Undone: Cut power",** in the same words as a person's undo, though the step is
   still owed. The next shift could read that as the power being back on.
7. **A ladder that was undone once isn't owed after a success that needs it.** Ann ticks and undoes
   "Ladder", and then records that "Wipe sensor" worked. Nothing is listed to put back.
8. **"Fixed at the first try" counts a breakdown whose first fix didn't hold,** if it's reopened and
   the next fix works.

### What else was tried, and held
- In scenes: put-backs and taking them back with lost, late and repeated requests, a double click,
  a hidden or offline tab across the hour's end, a kill, a power loss and a full disk. A late "Put it
  down" or "Try this", a visitor, made-up ids, odd addresses for the history, two people editing one
  fix, and blank, invisible and look-alike names.
- On the built server: 60 preparations, 300 faults, 4,500 fixes and 9,000 breakdowns, and then one
  fault with 1,000 fixes. No call that was timed took over 41 ms. In 50 rounds of 8 callers at once,
  each put-back and each taking back counted once. After a `kill -9`, that breakdown and the Board's
  list were the same.
- Not tried: upgrading an earlier release's data, backups, and real mail.

## 2027-01-09, a second review, at a1ff39e
The code is the same, so the bugs above still stand. This one used the built server, and Chromium
with touch at widths of 390 and 768 and a mouse at 1280. It found four more, none in what's proved.
The inputs use the same Packer.

### Bugs, worst first
**1. Someone who is inside the machine can miss "Get clear of it now", as it's left off the screen.**
- Input: on a phone (390 by 800), Bo ticks both steps on Jam and picks up "Clear chute". He scrolls
  down, and opens "Post a fix". Ann closes Jam, and confirms. Bo presses "Cancel" or "Post".
- Right: he sees the warning, at the latest when the form closes. NOTES.md says that he's warned, and
  its ticket asks for a prominent warning. With no form open, the page does scroll to it.
- Seen: the form shows nothing of the ending. Once it closes, the warning is 258 px above the top of
  the screen, and stays there. What he sees is "Refit guard" and "Restore power" to tick, and the
  log. It's off the screen at 768 too.
- It's also missed with no form, at a second ending. Bo has "Change hose" in hand on Leak, and Ann
  closes Jam. He ticks both steps, and presses "Log". She starts Jam again and closes it, which
  undoes his steps. The page doesn't scroll, and both warnings are over 400 px above the screen.

**2. A step's "Undo" slides another button under the finger, and a second tap presses that.** This is
like bug 2 above, but on the steps, and there's no "Take back" for it.
- Input: Ann ticks both steps on Jam, and picks up "Clear chute". On that card she taps the "Undo" of
  one step, and taps the same spot 600 ms later.
- Right: the second tap does nothing, as it does after a step's tick.
- Seen, at all three widths: after "Remove guard", the second tap undoes "Cut power" too. The power
  is still off but is no longer owed, so the list after the repair lacks "Restore power". After "Cut
  power", it presses "Put it down", which isn't logged. Bo can then end Jam without being asked
  about her.
- To see either this or the earlier bug by touch, leave over half a second between the taps. The page
  drops the second half of a real double tap or double click, as it did here at 300 ms.

**3. Picking up another fix doesn't end the warning, if that's on another breakdown.**
- Input: Ann posts "Tighten belt" (guard off) for Jam, and "Tighten clamp" (no steps) for Leak. She
  ticks both steps on Jam, Bo picks up "Tighten belt", and she records that "Clear chute" worked. Leak
  is started. Bo picks up "Tighten clamp", and records that it worked.
- Right: he no longer has "Tighten belt" in hand. NOTES.md says that "the warning goes for good once
  they put that fix down or pick up another", and an ended breakdown has no other to pick up.
- Seen: Jam still warns him. Leak's list tells Ann that he still needs "Remove guard" and "Cut power",
  while his own view of Leak gives no sign of that. This errs on the safe side.

**4. A screen can be 37 seconds behind before it says so.** This one is slight.
- Input: open Jam with "Cut power" in place, and at once pause the server with SIGSTOP, so that the
  connection goes silent, as when a phone loses its signal.
- Right: README.md gives 30 seconds.
- Seen: the first notice came after 34 to 37 seconds in three runs. With a later pause it took 25.

### For the owner to decide
Each was seen, and may be meant, but could hurt someone.
1. **The warning that another crew has restored the power isn't brought into view.** Bo has "Change
   hose" in hand on Leak, and has pressed "Log" on his phone. Ann undoes "Cut power" on Jam. All three
   warnings are 350 px or more above the screen. Far down a list of 15 fixes, he only sees the steps'
   labels change and the minutes go up.
2. **Renaming a machine can split it in two while someone is inside.** It's renamed a fault at a time.
   Bo has both steps in place on Leak, and "Change hose" in hand. Lee changes Jam's machine to "Case
   packer", which is accepted, and Leak's, which is refused. On a new Jam, "Re-home servo" then has no
   put-backs, its success asks about nobody, and Bo isn't warned. His steps stay in place.
3. **An ending's warning is only on the breakdowns' screens.** With the Board or the fault's screen
   open, Bo sees no warning.
4. **A colleague who has the same fix in hand is told nothing when it's recorded as working.** Its
   ticket says that there's no question then. But Bo also gets no warning, and "Restore power" doesn't
   name him, though he may still be in the chute.
5. **Restoring the power to test a fix leaves its ordinary step off the list.** "Open lid" is ordinary
   and needs "Cut power". Ann ticks only the power, undoes it to test her fix, and records a success.
   "Close lid" isn't listed.
6. **A fix can change in someone's hand with no warning or log line.** Lee adds "Cut power" to "Wipe
   sensor" while Bo is on it. Bo is only asked to tick it before he records a result.
7. **An author can post a fix's own name again without its safety steps.** Ann renames "Clear chute",
   retires it, and posts a new "Clear chute" with no steps, which goes first. README.md only gives this
   limit for a similar fix "under another name".
8. **Disabling someone leaves ways back in.** An admin invites a second address as an admin, and is
   then disabled. The link still works, and makes an admin. And a lead can enable a technician whom an
   admin has disabled, though NOTES.md only lets a lead invite them.
9. **Two people can have the same name, and the log and the warnings give only names.** A second "Ann"
   was invited without a word. No screen changes a name once its invitation has been accepted.
10. **Running times follow the device's clock.** On one that's an hour fast, a new breakdown is "Down
    for 1 h 00 min", and a power cut that was just ticked is from "1 hour ago".

### What else was tried, and held
- Upgrades, from data that five earlier commits saved (1ad089d, 149fbfd, aedd014, f0fb3f9 and
  395669d), each with ended and open breakdowns. The ended one's log, the history's totals and the
  sessions were kept, and what's owed was as README.md says. Look-alike names and repeated steps from
  the oldest two don't stop the server, though an edit that keeps them is refused.
- Mail, through a relay on the loopback address: an invitation's link in Chromium, inviting again, a
  reset, SITE_URL with and without its last slash, a refused address, and an outage with a restart.
  The refused address still shows as invited, and only the server's log says that its mail failed.
- Accounts: a disabled person's open tab, a half-typed note on a shared tablet, and restarts with
  ADMIN_EMAIL set to a disabled admin's address, a technician's and a new one.
- The page: double taps on "Try this", on both results and on "Take back", Enter pressed repeatedly
  on a tick, leaving the screen with a question open, two failures' toasts in a row, odd minutes, a
  machine's name that begins another's, editing a fix whose step the form hides, a reload with a form
  open, and dark mode.
- 404 preparations, 200 faults, 3,000 fixes and a log of 3,000 long notes. No call that was timed took
  over 17 ms.
- Not tried: backups, and mail over TLS. `stet deploy docker`, which writes out/backup, needs a tool
  that this toolchain lacks. So does the verifying in `stet release --verify`, which otherwise passed.
