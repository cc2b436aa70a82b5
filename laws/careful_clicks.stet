// Rule 4 in NOTES.md: a careful click is trusted.

part of proved

// What can move rows while some are held.
pub type Change = update(Ordering) | show_waiting

// Someone points at a row that they've had time to see, and presses it before the pointer lapses.
// However the other rows change, and wherever this one is sorted to, their click on it is trusted,
// unless the list had only just shifted. That's so even if they ask for the waiting changes, and
// wherever the pointer goes while the button is down, as long as the press doesn't expire.
pub fn point_then_click(
  edit list: Scores,
  position: Size,
  point: Point,
  pointed: Times,
  changes: [(Change, MonotonicTime)],
  pressed_at: MonotonicTime,
  while_down: [(Event, Times)],
  clicked_at: MonotonicTime,
) -> Verdict<Text> {
  proved require position < list.rows().size and list.is_inside(point, position)
  proved require list.pointer?.point != point
  proved require list.now <= pointed.made_at <= pointed.handled_at <= pressed_at <= clicked_at
  proved require pressed_at - pointed.made_at < list.options.pointer_timeout
  spec meant = (old list).rows()[position]
  proved require not meant.is_deleted
  proved require pointed.made_at - max(meant.arrived_at, meant.edited_at)
    > list.options.reaction_time
  proved require if list.shifted_at is some(shifted_at) {
    pressed_at - shifted_at > list.options.reaction_time
  }

  proved require every change in changes {
    change.1 <= pressed_at and if change.0 is :update(ordering) { ordering.has_unchanged(meant) }
  }

  proved require clicked_at - pressed_at < list.options.press_timeout
  proved require every event in while_down {
    event.1.handled_at <= clicked_at
      and not may_free_pressed_row(event.0, list.layout.row_height)
      and if event.0 is :update(ordering) { ordering.has_unchanged(meant) }
  }

  // A resize may have narrowed the list until the click is beside it.
  claim if point.x < list.layout.width { result is :trusted(key) and key == meant.key }

  list.move_pointer(point, pointed.handled_at, pointed.made_at)
  for (change, now) in changes {
    invariant position < list.rows().size and identical(list.rows()[position], meant)
    invariant list.now <= pressed_at and list.is_inside(point, position)

    match change {
      :update(ordering) => send(edit list, ordering, now) catch _ {}
      :show_waiting => list.show_waiting(now)
    }

    prove if change is :update(ordering) { ordering.has_unchanged(meant) }
  }

  list.press(point, pressed_at)
  spec pressed = list
  for (event, times) in while_down {
    invariant list.button.open_press == pressed.button.open_press
      and still_holds_pressed_row(pressed, list, position)
    invariant identical(list.rows()[position], meant)

    play_while_pressed(edit list, position, event, times)
  }

  list.click(point, clicked_at)
}

// Someone's only touch is canceled, and later they click with no press reported. Whatever they had
// touched, the click is judged by its own place and time alone.
pub fn cancel_then_click(
  edit list: Scores,
  canceled: Times,
  events: [(Event, Times)],
  point: Point,
  clicked: Times,
) -> Verdict<Text> {
  proved require list.button.awaited_releases() <= 1
  proved require every event in events { event.0 is not :input(:press(_)) }
  proved require clicked.is_in_order()

  claim every position, row in list.rows() {
    if list.is_inside(point, position) {
      is_fair(result, row, list.shifted_at, clicked.made_at, list.options.reaction_time)
    }
  }

  _ = give(edit list, :cancel_pointer, canceled)
  for (event, times) in events {
    invariant list.button.awaited_releases() == 0

    play(edit list, event, times)
  }

  // The claim is about the rows that were clicked on, and the click may let the list catch up.
  var after = copy list
  after.click(point, clicked.handled_at, clicked.made_at)
}
