# Reviews

## 2027-01-09, at 8a23b2b
Three bugs, all in parts that README.md calls only tested. The inputs use the Packer of
src/packer.tests: Lee is the lead, Jam is open, and "Remove guard" needs "Cut power".

### Bugs, worst first
**1. The list after a repair stops naming a colleague who may still be inside the machine.**
- Input: Ann posts "Tighten belt" (guard off) for Jam, and ticks "Cut power" and "Remove guard". Bo
  picks up "Tighten belt". Ann records that "Clear chute" worked, and confirms. Her list rightly says
  "bo still needs “Remove guard”" and "bo still needs “Cut power”". Nothing is put back. She starts a
  new breakdown of Jam, ticks both steps, and records that "Clear chute" worked.
- Right: the new list names Bo by both put-backs. NOTES.md says that a put-back names a colleague
  "who is still warned of an ending, of this breakdown or of one that left a step owed". It does if
  the second breakdown is of Leak, or if nothing is ticked on it.
- Seen: "Refit guard" and "Restore power" name nobody, and the ending asked her nothing. Meanwhile
  Bo's screen still says "Get clear of it now. You still have a fix in hand."

**2. Ticking "Restore power" slides "Refit guard" under the finger, so a second tap ticks that too.**
- Input: Ann ticks "Cut power", "Remove guard" and "Barrier", and picks up "Re-home servo". She taps
  the middle of the tick of "Restore power", and taps the same spot 300 ms later.
- Right: the second tap lands on the done row, and does nothing. The ticket was about this slip. It
  and NOTES.md say that a ticked row keeps its place, and NOTES.md allows ticking in any order.
- Seen: a warning appears at the top, and both rows move down, by 62 px at widths of 1280 and 768,
  which is one row, and by 85 px at 390. At all three the second tap ticks "Refit guard", so the
  machine no longer owes a guard that's still off. It can be taken back if she notices.

**3. Renaming a fault makes one ending look like two.** This one is slight.
- Input: on Leak, Bo ticks both steps and picks up "Change hose". Ann closes Jam, and confirms. Lee
  renames Jam to "Carton jam".
- Right: "One ending makes one warning at the top" (NOTES.md).
- Seen: Bo has two there, one for the ending of “Carton jam” and one for that of “Jam”.

### For the owner to decide
Each was seen, and may be meant, but could hurt someone.
1. **An ending doesn't ask about someone who still holds a fix from a breakdown that has ended.** In
   bug 1, Ann isn't asked about Bo the second time, whether that's on Jam or on Leak. The ticket that
   added the question only covers open breakdowns, but NOTES.md promises each colleague "on that
   machine".
2. **A colleague's "Didn't work" takes a fix off someone's screen without a warning.** Bo has "Wipe
   sensor" in hand, and Ann records that it failed. His card goes, and an ending no longer asks about
   him, though he may still be at it.
3. **A slip on a step's own tick loses what was owed from earlier.** After a repair with the power
   cut, Bo starts Leak, ticks "Cut power" by mistake, and undoes it. "Restore power" is then on no
   list, and there's nothing to take back.
4. **A late put-back can drop a later crew's step with no word on their breakdown** (README.md gives
   this limit). Bo's "Restore power" on Jam is held up for 20 seconds, while Ann cuts the power on
   Leak, removes the guard and closes it. Leak then lists only "Refit guard", and its log doesn't say
   why. The page makes such presses itself: one made offline was sent when it reconnected 20 seconds
   later.
5. **The other crew isn't told that a put-back was taken back** (see open question 1). Ann ticks
   "Restore power" on Jam by a slip, and takes it back. Leak's warning and log still say only that she
   undid "Cut power", though its line of what's left from earlier does name "Restore power".
6. **A reopening logs "Undone: Cut power",** in the same words as a person's undo, though the step is
   still owed. The next shift could read that as the power being back on.
7. **A ladder that was undone once isn't owed after a success that needs it.** Ann ticks and undoes
   "Ladder", and then records that "Wipe sensor" worked. Nothing is listed to put back.
8. **"Fixed at the first try" counts a breakdown whose first fix didn't hold,** if it's reopened and
   the next fix works.

### What else was tried, and held
- In scenes: put-backs and taking them back with lost, late and repeated requests, a double click,
  a hidden or offline tab across the hour's end, a kill, a power loss and a full disk. A late "Put it
  down" or "Try this", a visitor, made-up ids, odd addresses for the history, two people editing one
  fix, and blank, invisible and look-alike names.
- On the built server: 60 preparations, 300 faults, 4,500 fixes and 9,000 breakdowns, and then one
  fault with 1,000 fixes. No call that was timed took over 41 ms. In 50 rounds of 8 callers at once,
  each put-back and each taking back counted once. After a `kill -9`, that breakdown and the Board's
  list were the same.
- Not tried: upgrading an earlier release's data, backups, and real mail.
