// Decides whether someone could have seen the row that they chose.

import ./display { Row }

// What to make of a click. Only a row that still exists gives its key.
pub type Verdict<K: Key + Copy + Owned> =
  // The row had been in its place, and unchanged, for longer than the reaction time.
  | trusted(K)
  // The row was added, moved or restored within the reaction time, so another may have been meant.
  | just_arrived(K)
  // It's the row that was meant, but its content changed within the reaction time.
  | just_edited(K)
  // The row is only a placeholder.
  | deleted
  // No row was chosen.
  | missed

pub fn judge<K: Key + Copy + Owned, V: Equal + Copy + Owned>(
  row: Row<K, V>,
  chosen_at: MonotonicTime,
  reaction_time: Duration,
) -> Verdict<K> {
  if row.is_deleted { return :deleted }
  if chosen_at - row.arrived_at <= reaction_time { return :just_arrived(row.key) }
  if chosen_at - row.edited_at <= reaction_time { return :just_edited(row.key) }
  :trusted(row.key)
}
