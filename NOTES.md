# Notes

## Rules that must always hold
1. The row under my pointer stays where it is while I'm using the pointer, and so does the row that has my keyboard focus.
2. If I click a row that got there too recently for me to have seen it, the click is flagged.
3. I can't activate a row that has been deleted.
4. Once I stop interacting, I see exactly the latest ordering at its latest heights, even if my program keeps shifting the list, never hears of a release, or only ticks when `next_tick` says to.
5. Even while rows are held, I see every current row once, with its current contents.
6. The count of waiting changes is zero exactly when I'm seeing the latest ordering at its latest heights.
7. The rows that I'm reaching for are frozen before I get to them, though I can still ask for the waiting changes.
8. If I point at a row that I've had time to see, and press it before my pointer lapses, my click on it is trusted, even if the pointer slipped off it in between. That's unless the row was edited or deleted, the list was scrolled, resized, hidden or shifted, the pointer was removed, or my press expired or was replaced by another.
9. If the list shifted too recently for me to have seen it before I pressed, my click isn't trusted, however late it's handled.
10. Slowing to a pause shorter than the look-ahead doesn't make the list catch up while my pointer is active, unless I ask it to. A pause is timed from the movement that took the pointer's path off the rows, so slowing down and starting again count toward it.
11. A held row keeps its top and its height, whatever orderings come in, and rows never overlap or leave a gap.
12. If I press within the reaction time of looking, a trusted row is the one that I saw at that point, whatever heights or widths have changed.
13. However many fingers I use, a row that I only pressed hastily isn't trusted.
14. The row that I'm pressing doesn't move because my pointer slips off it, or because I ask for the waiting changes. Removing the pointer or hiding the list lets it go for good, and so does the press expiring.

## Other rules
- A click on a row whose content has just changed is flagged with its own verdict, so a list whose numbers tick all the time can accept it.
- A pointer is active while it's pressed, and for its timeout after it was last used. Then it lapses, so that a parked one doesn't keep the list stale. The focus lapses after its own timeout.
- A row's own height is from 1 to 1,000,000,000. A row that the latest ordering gives none has the layout's, even if an earlier ordering gave it one.
- A top or a total that's too large for an Int is reported as the largest Int. Holding, arrivals and the position at a y go by the exact amounts.
- The waiting count is the fewest rows that have to be moved, removed or given another height to show the latest ordering. A row counts once, and an own height equals a layout's of the same amount.
- A held row's new height waits, even if it's a placeholder that's restored. A placeholder keeps the height that it was drawn at.
- If letting the other rows flow would change a held row's top, every row down to the last held one stays as if it were held, and the rest follow below. That doesn't make them held, and the next ordering tries to flow again.
- What a call leaves in place goes by where the rows were drawn before it. Rows that an update or catching up brings into the pointer's path are held from then on.
- A row arrives when an update or catching up changes its position, its top or its height, for the keyboard too. A placeholder keeps its times, even if it isn't held and its top changes.
- A resize that changes the layout's row height gives every row its latest height at once, and that changes no row's times. A placeholder takes its own height from the last ordering to list it, or else the layout's. Whether the pointer still holds anything, and which rows arrive if the list then catches up, go by the resized rows.
- Rows change position only when a new ordering comes in, when nothing is held any more, or on `show_waiting`. Rows that the pointer has passed wait for one of those.
- `show_waiting` catches the list up at once, except that the row under an active pointer, the one that it's pressing and the one with an active focus keep their positions, tops and heights, even as placeholders. The rest are arranged as by an update that holds just those, so the rows above one stay if flowing would change its top. What's left waits as usual, and the request isn't remembered.
- `show_waiting` is catching up as far as rows' times go, and isn't a shift. It doesn't use or remove the pointer or the focus, or forget a press. With nothing waiting, it's just a tick.
- A deleted row that isn't held disappears at once, unless there are too few rows to fill the space above a held one. Then the nearest deleted rows stay as placeholders.
- A placeholder keeps its last content. If its key comes back, it's restored in place, and counts as having just arrived.
- Contents are compared with `==`, so one that holds a NaN counts as edited by every update, and whenever the list catches up.
- The first rows of a new list arrive like any others, so a click on one at once is flagged.
- A change or a shift exactly one reaction time ago is still flagged. A pointer or focus that was used exactly one timeout ago has lapsed.
- An input or a press whose timeout runs past the end of the clock never lapses or expires, and asks for no tick, except to let go of kept rows.
- A pointer that's removed and comes back no longer counts as pressed. Hiding the list only lets go of the pressed row, and the pointer still counts as pressed.
- A press that holds a row asks for a tick when it expires, even if the pointer or the focus holds that row too. One that holds none only puts off the pointer's lapse.
- Expiring doesn't end a press. The next click still has to be on its row, and a press that replaces it leaves a release owed.
- The pointer's speed is measured over at least 20 ms. If it stops dead, the rows that it was heading for stay held until it moves again or lapses, or its button is used once the look-ahead has passed.
- Only `move_pointer` starts keeping rows through a pause, and only if the pointer hasn't lapsed by that call. They're let go exactly one look-ahead after the call, whatever its `made_at`, so a look-ahead of 0 keeps none.
- Kept rows are let go sooner, and for good, if the pointer lapses or is removed, the width becomes 0, `show_waiting` is called while changes are waiting, or the pointer's path holds rows again after any call. If that call is an update that lengthens the list, it still leaves the kept rows in place.
- A shift's point leaves the pointer heading the same way from there, and rows that were already kept stay so, unless its path now holds rows.
- Reporting the same point again doesn't keep the pointer active.
- A click that follows a press is judged by the time and the position of the press, even if the pointer was removed in between. A click with no press since the last click or `cancel_pointer` is taken to begin where and when it ends.
- An owed release stays owed until a click or a cancel with no press settles it, however long that takes. It doesn't affect a click that has a press, or `activate`.
- A click with a press only counts the shifts that were reported before that press, even those that happened after it was made. A shift doesn't affect `activate`, or the rows' own times.
- A click is judged against the rows that were last returned, even if a tick is overdue.
- A click or an activation is judged by its own time, and the pointer's speed is measured by its reports' own times. That's `made_at`, or the call's time if that's earlier or there is no `made_at`.
- For everything else, a call whose time is earlier than a previous call's is taken to happen at the later time.
- `activate` also gives its row the focus. Focusing a key that isn't on screen removes the focus.
