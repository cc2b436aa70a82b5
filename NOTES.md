# Notes

## Rules that must always hold
1. **Rows hold still.** The row under my pointer stays where it is while I'm using the pointer, and so does the row that has my keyboard focus. So does the row that I'm pressing, even if my pointer slips off it or I ask for the waiting changes. Removing the pointer, hiding the list or the press expiring lets that one go for good. Any held row keeps its top and its height, whatever orderings come in, and rows never overlap or leave a gap.
2. **A reach is protected.** The rows that I'm reaching for are frozen before I get to them, and a pause that's shorter than the look-ahead doesn't make the list catch up while my pointer is active. I can still ask for the waiting changes. A pause is timed from the movement that took the pointer's path off the rows, so slowing down and starting again count toward it.
3. **A hasty click is flagged.** If a row arrived or the list shifted too recently for me to have seen it before I pressed, my click isn't trusted, however late it's handled and however many fingers I use. So if I press within the reaction time of looking, a trusted row is the one that I saw at that point, whatever heights or widths have changed.
4. **A careful click is trusted.** If I point at a row that I've had time to see, and press it before my pointer lapses, my click on it is trusted, even if the pointer slipped off it in between. That's unless the row was edited or deleted, the list was scrolled, resized, hidden or shifted, the pointer was removed, or my press expired or was replaced by another.
5. **A deleted row can't be activated.**
6. **The list catches up.** Once I stop interacting, I see exactly the latest ordering at its latest heights, even if my program keeps shifting the list, never hears of a release, or only ticks when `next_tick` says to.
7. **No row is lost.** Even while rows are held, I see every current row once, with its current contents.
8. **The count is honest.** The count of waiting changes is zero exactly when I'm seeing the latest ordering at its latest heights.

## Other rules
These add to what SPEC.md and README.md give.

### Rows
- Rows change position only when a new ordering comes in, when nothing is held any more, or on `show_waiting`. Rows that the pointer has passed wait for one of those.
- What a call leaves in place goes by where the rows were drawn before it. Rows that it brings into the pointer's path are held from then on.
- A deleted row that isn't held disappears at once, unless there are too few rows to fill the space above a held one. Then the nearest deleted rows stay as placeholders.
- A placeholder keeps its last content, its times and the height that it was drawn at. If its key comes back, it's restored in place, and its new height waits if it's held.
- A new row height from the layout changes no row's times, and gives a placeholder its own height from the last ordering to list it, or else the layout's. What's still held, and which rows arrive if the list then catches up, go by the resized rows.
- Holding, arrivals and the position at a y go by exact tops, even those that are too large to report.
- In the waiting count, a row counts once, and an own height equals a layout's of the same amount.
- What `show_waiting` has to leave waits as usual, and the request isn't remembered.

### The pointer and the focus
- Reporting the same point again doesn't keep the pointer active.
- The pointer's speed is measured over at least 20 ms, by when its reports were made. If it stops dead, the rows that it was heading for stay held until it moves again or lapses, or its button is used once the look-ahead has passed.
- A movement only starts keeping rows if the pointer hasn't lapsed by that call. They're let go one look-ahead after the call, whatever its `made_at`, so a look-ahead of 0 keeps none.
- Kept rows that are let go never come back. An update that lengthens the list into the pointer's path leaves them in place before it lets them go.
- A shift's point leaves the pointer heading the same way from there, and rows that were already kept stay so, unless its path now holds rows.
- A pointer that's removed and comes back no longer counts as pressed. One whose list is hidden still does.
- A press that holds a row asks for a tick when it expires, even if the pointer or the focus holds that row too. One that holds none only puts off the pointer's lapse.
- `activate` also gives its row the focus. Focusing a key that isn't on screen removes the focus.

### Verdicts
- A click is judged against the rows that were last returned, even if a tick is overdue.
- The first rows of a new list arrive like any others, so a click on one at once is flagged.
- A click with a press counts just the shifts that were reported before that press, even those that happened after it was made.
- Expiring doesn't end a press. The next click still has to be on its row, and a press that replaces it leaves a release owed.
- Contents are compared with `==`, so one that holds a NaN counts as edited by every update, and whenever the list catches up.

### Time
- An input's own time is its `made_at`, or the call's time if that's earlier or there is no `made_at`. For everything else, a call whose time is earlier than a previous call's is taken to happen at the later time.
- A change or a shift exactly one reaction time ago is still flagged. A pointer or focus that was used exactly one timeout ago has lapsed.
- An input or a press whose timeout runs past the end of the clock never lapses or expires, and asks for no tick, except to let go of kept rows.
