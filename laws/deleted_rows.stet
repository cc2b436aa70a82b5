// Rule 5 in NOTES.md: a deleted row can't be activated.

part of proved

// Once an ordering leaves a row out, no input can get its key back.
pub fn delete_then_choose(
  edit list: Scores,
  ordering: Ordering,
  updated_at: MonotonicTime,
  inputs: [(Input, Times)],
) -> Verdict<Text>? {
  claim if succeeds and result is some(:trusted(key) | :just_arrived(key) | :just_edited(key)) {
    ordering.items().any(item => item.0 == key)
  }

  send(edit list, ordering, updated_at)
  var outcome: Verdict<Text>? = none
  for (input, times) in inputs {
    invariant if outcome is some(:trusted(key) | :just_arrived(key) | :just_edited(key)) {
      ordering.items().any(item => item.0 == key)
    }

    invariant follows(list, ordering)

    prove every row in list.rows() {
      row.is_deleted or ordering.items().any(item => item.0 == row.key)
    }

    outcome = give(edit list, input, times)
  }

  outcome
}
