# Reviews

## 2027-01-08, of a41d436

**No bug found.** These were tried from a separate program that added the package with `stet add`:
- README.md's two programs, which print what it says. The demo and test/large.stet also run.
- 4,000 random sessions of 500 calls, with tuple keys, list contents, equal and mixed heights, resizes, late presses and about 100,000 requests that found changes waiting. Apart from a new row height, nothing moved the pointer's row or the focus's. Every trusted row had been at that point for the reaction time, no verdict gave a deleted key, following `next_tick` always caught up, and asking twice changed nothing more.
- An empty list, a repeated key, and the largest heights, margins, points, timeouts and times.
- 100,000 and 1,000,000 rows that were shuffled, moved up by one or filtered down to three. The 100,000 also had Int keys that are multiples of 2^32, or long keys with 1 KB contents. An update of a million rows took at most about 150 ms. `show_waiting` was usually faster than its update, and at worst 7% slower.

### For the owner to decide

Each of these follows the rules as they're written, but could hurt a user. They have the default options, width 400, row height 30, and rows from A given at time 0. Times are in ms, and x is 100 unless given.

1. **A sort or a filter can still look broken after `show_waiting`,** since the pointer's row and the focus's stay. This is the open question in NOTES.md. Should a request move those rows too?
   - Rows A to E. Focus A at 2000, give E D C B A at 2100 and ask at 2200. The rows are A E D C B until 12000, which is the ticket's complaint, for a shortcut key.
   - Rows A to E. Move to y = 135 at 2000, filter down to B at 2100 and ask at 2200. All four deleted rows stay as placeholders, and not just the one under the pointer.
   - Rows A to F. Move to y = 45 and focus E at 2000, and give B C D E F A at 2100, which leaves 1 waiting. Asking at 2200 gives C B D F E A, with **2** waiting, so it made the order worse.
2. **A reach from above that pauses short of its row can lose that row,** though one from the side keeps it. Rows A to H. Move to y = -100 at 2000 and 100 at 2200, which holds F. Move to 101 at 2300, give A B C D E H G F at 2350, move to 165 at 2450 and click at 2500. That's `:just_arrived(H)`, and F was meant. Of 27 modeled reaches from above that fell 60 short and paused for up to 200 ms, with an update after every report, 26 lost their row. At 45 short, 12 did, and at 30, none. Every such click was flagged. Should rows be kept whenever the path lets go of them?
3. **Widening the list under the pointer isn't a shift.** Move to (600, 75) at 2000, set the width to 800 at 2100, press at 2150 and click at 2200. That's `:trusted(C)`, though no row was at that point 50 ms before the press. The ticket on shifts asked for this, but rule 12 in NOTES.md says "the one that I saw at that point". Which should give way?
4. **A press whose release is never reported lasts forever.** README.md does tell programs to report each release or cancel. Should a press expire anyway?
   - Press at y = 75 at 2000 and reverse the ordering at 2100. At 9,000,000 the list is still stale, and no tick is due.
   - Press there at 2000, remove the pointer at 2100, report a shift at 60000 and click there with no new press at 60100. That's `:trusted(C)`, 100 ms after the shift, since it's judged by the old press.

## 2027-01-08, of 20c297c

**Two bugs found.** This review looked where the last one didn't, again from separate programs that added the package. It tried repeated shifts, movement with the button down, two fingers, double taps, the arrow keys, and slow reaches from the side. These also worked, with nothing to report:
- Types that the proofs aren't checked for: optionals, records and variants as keys and contents, Bools and bytes as keys, and empty, Frozen and Map contents.
- A web page that keeps a list in a var, in the simulated browser.
- A million rows with changes waiting, where a round of `press`, `click`, a new width, `report_shift` and `tick` took under a microsecond.
- A million updates of a 100-row feed of mixed heights under a moving pointer. Memory stayed at 14 MB, placeholders didn't pile up, and it caught up at the end.

The cases below have the default options, width 400, row height 30, and rows A to F given at time 0, unless they say otherwise. Times are in ms, x is 100 unless given, and no content changes.

### Bugs

1. **A program's own shifts keep the list stale for good under a mouse that nobody is touching.**
   - *Input:* Move to y = 75 at 1000, and leave the mouse there. From 60000, a banner comes or goes every 2000 and moves the list by 10. As README.md says to, the program calls `report_shift` each time, and then `move_pointer` with the new point: y = 85, 75, 85 and so on. It gives F E D B A 100 ms after each shift, and ticks whenever `next_tick` says.
   - *Right answer:* F E D B A, with nothing waiting. SPEC.md says "Once interaction ends, the display equals the latest ordering exactly", as does rule 4 in NOTES.md, which adds that a parked pointer "doesn't keep the list stale".
   - *What it did:* At 60100 the rows are F, E, a placeholder for C, D, B and A, with 1 waiting. They're the same an hour later, and none of the 1,800 updates in between caught up. Without the `move_pointer` calls, all did.
   - A feed that adds a row at the top every 2 s, and scrolls by one row to keep its place, has the same fault. Under a parked mouse, it was out of order after 1,350 of an hour's 1,800 updates.
2. **A pressed row can be lost if the pointer slips off it and comes back, and the verdict then names another row.** The click is flagged, so this is the lesser bug.
   - *Input:* Move to y = 75, on C, at 2000 and press there at 2600. Move to y = 115 at 2700, give A C B D E F at 2800, move back to 75 at 2900, and click there at 3000.
   - *Right answer:* `:trusted(C)`, by rule 8 in NOTES.md. C had been seen and was pressed in time, it wasn't edited or deleted, and the list wasn't scrolled, resized or shifted. README.md says that the proof leaves out calls while the button is down, but the rule doesn't.
   - *What it did:* `:just_arrived(B)`, so a program would ask "Did you mean B?" of someone who pressed C. Following C to y = 45 and releasing there gives `:missed`. A slip only as far as y = 113 gives `:trusted(C)`.
   - Leaving the window, with `remove_pointer` in place of the move at 2700, also gives `:just_arrived(B)`.

### For the owner to decide

1. **A second finger can get a hasty press trusted.** Give A B C D F E at 2000. One finger presses at y = 135 at 2100, and another at y = 15 at 2150. The second lifts at 2200 and the first at 2550, each with a `click` at its own point. The last is `:trusted(F)`, though it was pressed 100 ms after F arrived. Without the second finger, it's `:just_arrived(F)`. README.md says to report fingers, and that a click begins at the last press, but not that only one finger may be reported. Should it say so, or should such a click be flagged?
2. **Holding works against a feed that scrolls to keep its place.** Move to y = 75, on C, at 59900. At 60000, give X A B C D E F, scroll by one row, report the shift and move to y = 105. The rows are X B C D A E F, so D is under the pointer, where the latest ordering would have left C there. A click is flagged, as README.md says of shifts. Should it tell programs not to make that scroll while rows are held?
3. **A pause that's shorter than the look-ahead can still let the list catch up,** since slowing down and starting again use up the same 500 ms. At y = 75, move to x = 700 at 2000 and 500 at 2100, and reverse the ordering at 2150. Move to 441 at 2200, 440 at 2300 and 434 at 2790, and make the tick that's due at 2800. Move to 420 at 2810 and 380 at 2900, and click at 3000. That's `:just_arrived(D)`, and C was meant. Modeled reaches that stopped 60 short of the margin lost their row after standing still for as little as 432 ms if the reach took 1 s, or 255 ms if it took 2 s. The ticket on pauses asked for exactly this timing, but rule 10 in NOTES.md promises more. Which should give way?
4. **The arrow keys can skip rows and repeat others.** Rows A to H. From 2000, focus each position in turn, a second apart, and give H G F E D C B A 100 ms after each. The focus visits A B H G E C B A, so it never reaches D or F, though the ordering only changed once. Should the rows that the focus has passed stay until it lapses?
