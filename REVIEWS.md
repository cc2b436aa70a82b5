# Reviews

## 2027-01-08, of a41d436

**No bug found.** These were tried from a separate program that added the package with `stet add`:
- README.md's two programs, which print what it says. The demo and test/large.stet also run.
- 4,000 random sessions of 500 calls, with tuple keys, list contents, equal and mixed heights, resizes, late presses and about 100,000 requests that found changes waiting. Apart from a new row height, nothing moved the pointer's row or the focus's. Every trusted row had been at that point for the reaction time, no verdict gave a deleted key, following `next_tick` always caught up, and asking twice changed nothing more.
- An empty list, a repeated key, and the largest heights, margins, points, timeouts and times.
- 100,000 and 1,000,000 rows that were shuffled, moved up by one or filtered down to three. The 100,000 also had Int keys that are multiples of 2^32, or long keys with 1 KB contents. An update of a million rows took at most about 150 ms. `show_waiting` was usually faster than its update, and at worst 7% slower.

### For the owner to decide

Each of these follows the rules as they're written, but could hurt a user. They have the default options, width 400, row height 30, and rows from A given at time 0. Times are in ms, and x is 100 unless given.

1. **A sort or a filter can still look broken after `show_waiting`,** since the pointer's row and the focus's stay. This is the open question in NOTES.md. Should a request move those rows too?
   - Rows A to E. Focus A at 2000, give E D C B A at 2100 and ask at 2200. The rows are A E D C B until 12000, which is the ticket's complaint, for a shortcut key.
   - Rows A to E. Move to y = 135 at 2000, filter down to B at 2100 and ask at 2200. All four deleted rows stay as placeholders, and not just the one under the pointer.
   - Rows A to F. Move to y = 45 and focus E at 2000, and give B C D E F A at 2100, which leaves 1 waiting. Asking at 2200 gives C B D F E A, with **2** waiting, so it made the order worse.
2. **A reach from above that pauses short of its row can lose that row,** though one from the side keeps it. Rows A to H. Move to y = -100 at 2000 and 100 at 2200, which holds F. Move to 101 at 2300, give A B C D E H G F at 2350, move to 165 at 2450 and click at 2500. That's `:just_arrived(H)`, and F was meant. Of 27 modeled reaches from above that fell 60 short and paused for up to 200 ms, with an update after every report, 26 lost their row. At 45 short, 12 did, and at 30, none. Every such click was flagged. Should rows be kept whenever the path lets go of them?
3. **Widening the list under the pointer isn't a shift.** Move to (600, 75) at 2000, set the width to 800 at 2100, press at 2150 and click at 2200. That's `:trusted(C)`, though no row was at that point 50 ms before the press. The ticket on shifts asked for this, but rule 12 in NOTES.md says "the one that I saw at that point". Which should give way?
4. **A press whose release is never reported lasts forever.** README.md does tell programs to report each release or cancel. Should a press expire anyway?
   - Press at y = 75 at 2000 and reverse the ordering at 2100. At 9,000,000 the list is still stale, and no tick is due.
   - Press there at 2000, remove the pointer at 2100, report a shift at 60000 and click there with no new press at 60100. That's `:trusted(C)`, 100 ms after the shift, since it's judged by the old press.
