// Decides whether someone could have seen the row that they chose.

import ./display { Row }

// What to make of a click. Only a row that still exists gives its key.
pub type Verdict<K: Key + Copy + Owned> =
  // The row had been in its place, and unchanged, for longer than the reaction time.
  | trusted(K)
  // The row was added, moved, restored or given another height within the reaction time, or the
  // whole list shifted, so another may have been meant. A click also gets this if there's no
  // telling when it began.
  | just_arrived(K)
  // It's the row that was meant, but its content changed within the reaction time.
  | just_edited(K)
  // The row is only a placeholder.
  | deleted
  // No row was chosen.
  | missed

// `shifted_at` is the latest shift that could have misled this choice, if any.
pub fn judge<K: Key + Copy + Owned, V: Equal + Copy + Owned>(
  row: Row<K, V>,
  shifted_at: MonotonicTime?,
  chosen_at: MonotonicTime,
  reaction_time: Duration,
) -> Verdict<K> {
  claim is_fair(result, row, shifted_at, chosen_at, reaction_time)

  if row.is_deleted { return :deleted }
  if shifted_at is some(time) and chosen_at - time <= reaction_time {
    return :just_arrived(row.key)
  }

  if chosen_at - row.arrived_at <= reaction_time { return :just_arrived(row.key) }
  if chosen_at - row.edited_at <= reaction_time { return :just_edited(row.key) }
  :trusted(row.key)
}

// Returns the verdict for a click that may have begun at any time.
pub fn doubted<K: Key + Copy + Owned>(take verdict: Verdict<K>) -> Verdict<K> {
  if verdict is :trusted(key) | :just_edited(key) { :just_arrived(key) } else { verdict }
}

// What each verdict says about the row that was chosen. Exactly one of them fits any row.
pub spec fn is_fair<K: Key + Copy + Owned, V: Equal + Copy + Owned>(
  verdict: Verdict<K>,
  row: Row<K, V>,
  shifted_at: MonotonicTime?,
  chosen_at: MonotonicTime,
  reaction_time: Duration,
) -> Bool {
  has_been_here = chosen_at - max(row.arrived_at, shifted_at else row.arrived_at) > reaction_time
  has_been_same = chosen_at - row.edited_at > reaction_time
  match verdict {
    :trusted(key) => key == row.key and not row.is_deleted and has_been_here and has_been_same
    :just_edited(key) =>
      key == row.key and not row.is_deleted and has_been_here and not has_been_same
    :just_arrived(key) => key == row.key and not row.is_deleted and not has_been_here
    :deleted => row.is_deleted
    :missed => false
  }
}
