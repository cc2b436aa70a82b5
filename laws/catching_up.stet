// Rules 6 to 8 in NOTES.md: the list catches up, no row is lost, and the count is honest.

part of proved

// Whatever has happened since an ordering came in, it's all there. The count is zero exactly when
// it's in order too, and that's so whenever the pointer and the keyboard are both out of use. In a
// hidden list, only the keyboard counts.
pub fn update_then_use(
  edit list: Scores,
  ordering: Ordering,
  updated_at: MonotonicTime,
  inputs: [(Input, Times)],
) {
  claim if succeeds {
    every item in ordering.items() {
      list.rows().any(row => row.key == item.0 and row.content == item.1 and not row.is_deleted)
    }
  }

  claim if succeeds { (list.waiting() == 0) == shows(list, ordering) }
  claim if succeeds { list.has_active_input() or shows(list, ordering) }
  claim if succeeds and list.layout.width == 0 and not list.is_focus_active(list.now) {
    shows(list, ordering) and list.next_tick() is none
  }

  claim if succeeds { follows(list, ordering) and list.waits_only_while_held() }

  send(edit list, ordering, updated_at)
  for (input, times) in inputs {
    invariant follows(list, ordering) and list.waits_only_while_held()

    _ = give(edit list, input, times)
  }
}

// Whether the rows are exactly this ordering at its heights, with no placeholders.
spec fn shows(list: Scores, ordering: Ordering) -> Bool {
  items = ordering.items()
  list.rows().size == items.size and every position, row in list.rows() {
    row.key == items[position].0
      and row.content == items[position].1
      and not row.is_deleted
      and list.place_of(position)?.height == (items[position].2 else list.layout.row_height)
  }
}

// After the last input, a caller only ticks when `next_tick` says to, by a timer that may be late.
// It isn't kept ticking forever, and once the inputs have lapsed the list has caught up.
pub fn use_then_wait(
  edit list: Scores,
  ordering: Ordering,
  updated_at: MonotonicTime,
  inputs: [(Input, Times)],
  until: MonotonicTime,
  lateness: Interval,
) {
  claim terminates
  claim if succeeds { list.has_active_input_at(until) or shows(list, ordering) }

  update_then_use(edit list, ordering, updated_at, inputs)
  tick_when_due(edit list, ordering, until, lateness)
}

// Someone takes their hands off, and their program goes on updating, resizing and shifting the
// list. Once the timeouts have passed, they see exactly its last ordering, even if it never heard
// of a release.
pub fn leave_alone(
  edit list: Scores,
  earlier: [(Event, Times)],
  ordering: Ordering,
  updated_at: MonotonicTime,
  later: [(Input, Times)],
  until: MonotonicTime,
  lateness: Interval,
) {
  proved require until - list.now >= list.options.press_timeout
  proved require until - list.now >= list.options.pointer_timeout
  proved require until - list.now >= list.options.focus_timeout
  proved require every event in earlier { not (event.0 is :input(input) and needs_a_hand(input)) }
  proved require every input in later { not needs_a_hand(input.0) }
  claim if succeeds { shows(list, ordering) }

  for (event, times) in earlier {
    // Nothing that the program does by itself puts off a lapse.
    invariant not list.has_active_input_at(until)

    play(edit list, event, times)
  }

  send(edit list, ordering, updated_at)
  for (input, times) in later {
    invariant not list.has_active_input_at(until)

    _ = give(edit list, input, times)
  }

  tick_when_due(edit list, ordering, until, lateness)
}

spec fn needs_a_hand(input: Input) -> Bool {
  input is :move_pointer(_) | :press(_) | :click(_) | :move_focus(_) | :activate(_)
}

fn tick_when_due(edit list: Scores, ordering: Ordering, until: MonotonicTime, lateness: Interval) {
  proved require follows(list, ordering) and list.waits_only_while_held()
  claim terminates
  claim shows(list, ordering)
    or ((old list).has_active_input_at(until) and list.has_active_input_at(until))

  while list.next_tick() is some(due) and due <= until {
    invariant follows(list, ordering) and list.waits_only_while_held()
    invariant if list.has_active_input_at(until) { (old list).has_active_input_at(until) }
    decreases (MonotonicTime.distant_future() - list.now).micros()

    list.tick(due + lateness)
  }
}

// With nothing waiting, asking leaves the list just as a tick would. This returns the ticked one.
pub fn ask_or_tick(edit list: Scores, now: MonotonicTime) -> Scores {
  proved require list.waiting() == 0
  claim identical(list, result)

  var ticked = copy list
  ticked.tick(now)
  list.show_waiting(now)
  ticked
}
