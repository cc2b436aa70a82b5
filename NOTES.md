# Notes

## Open questions
- **Does a change of contents make a click doubtful?** SPEC.md speaks both of rows that "have only just changed" and of rows that "arrived". Both are flagged, with different verdicts, so a list whose numbers tick all the time can accept the first kind.
- **When does a pointer stop being active?** SPEC.md doesn't say. If a parked pointer counted, the list would be stale for as long as someone was away from their desk. So a pointer is active while it's pressed, and for a set time after it last moved. Keyboard focus lapses in the same way.
- **What is one waiting change?** It's taken to be one row that still has to be moved or removed, counting as few as would do.

## Rules that must always hold
1. The row under my pointer stays where it is while I'm using the pointer, and so does the row that has my keyboard focus.
2. If I click a row that got there too recently for me to have seen it, the click is flagged.
3. I can't activate a row that has been deleted.
4. Once I stop interacting, I see exactly the latest ordering.
5. Even while rows are held, I see every current row once, with its current contents.
6. The count of waiting changes is zero exactly when I'm seeing the latest ordering.
