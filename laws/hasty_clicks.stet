// Rule 3 in NOTES.md: a hasty click is flagged.

part of proved

// Presses.

// The button goes down, some other events are handled, and it comes up.
pub data Stroke {
  pressed_point: Point,
  pressed: Times,
  events: List<(Event, Times)>,
  released_point: Point,
  released: Times,
}

// Nothing is handled before the press is made, and the press isn't ended or replaced in between.
spec fn is_one_click(stroke: Stroke) -> Bool {
  stroke.pressed.is_in_order() and every event in stroke.events {
    event.1.handled_at >= stroke.pressed.made_at
      and event.0 is not :input(:press(_) | :click(_) | :cancel_pointer)
  }
}

// Someone presses the button, and anything at all happens before it comes up. If their click is
// trusted, it's on the row that they pressed, which they'd had time to see by then.
pub fn press_then_click(edit list: Scores, stroke: Stroke) -> Verdict<Text> {
  proved require is_one_click(stroke)

  spec seen = (old list).rows()
  claim if result is :trusted(key) | :just_edited(key) {
    any position, row in seen {
      (old list).is_inside(stroke.pressed_point, position)
        and row.key == key
        and stroke.pressed.made_at - row.arrived_at > list.options.reaction_time
    }
  }

  list.press(stroke.pressed_point, stroke.pressed.handled_at, stroke.pressed.made_at)
  spec press = list.button.open_press
  for (event, times) in stroke.events {
    invariant list.button.open_press == press
    invariant rows_are_as_seen_or_newer(seen, list.rows(), stroke.pressed.made_at)

    play(edit list, event, times)
  }

  list.click(stroke.released_point, stroke.released.handled_at, stroke.released.made_at)
}

// Each live row either arrived since this time, or is the one that was seen at its position, with
// the same arrival time. So a row that's old enough to trust was already there at that time.
spec fn rows_are_as_seen_or_newer(seen: [Score], rows: [Score], since: MonotonicTime) -> Bool {
  every i, row in rows {
    row.is_deleted
      or row.arrived_at >= since
      or (was_at(seen, i, row.key) and row.arrived_at == seen[i].arrived_at)
  }
}

// The verdict on a finger that was lifted, if any was down, and whether any finger had pressed a
// certain row with time to see it.
pub data Lift { verdict: Verdict<Text>?, was_unhurried: ProofOnly<Bool> }

// Any number of fingers go down and come up in any order, amid any other events, and then one
// that's still down is lifted. It isn't trusted on a row that they all only pressed hastily.
pub fn touch_then_lift(
  edit list: Scores,
  key: Text,
  events: [(Event, Times)],
  point: Point,
  lifted: Times,
) -> Lift {
  proved require list.button.open_press is none
  proved require every event in events { event.1.is_in_order() }

  claim if result.verdict is some(:trusted(chosen) | :just_edited(chosen)) and chosen == key {
    result.was_unhurried
  }

  var fingers_down = 0
  var was_unhurried: ProofOnly<Bool> = proof_only(false)
  for at, (event, times) in events {
    invariant 0 <= fingers_down <= min(at, list.button.awaited_releases())
    invariant if list.button.open_press is some(press) and press.position is some(position) {
      press.made_at <= list.now
        and (was_unhurried
          or not had_time_to_see(list, position, key, press.shifted_at, press.made_at))
    }

    if event is :input(:press(pressed)) {
      fingers_down += 1
      was_unhurried = proof_only(
        was_unhurried or any position in 0..list.rows().size {
          list.is_inside(pressed, position)
            and had_time_to_see(list, position, key, list.shifted_at, times.made_at)
        }
      )
    } else if event is :input(:click(_) | :cancel_pointer) and fingers_down > 0 {
      fingers_down -= 1
    }

    play(edit list, event, times)
  }

  verdict = if fingers_down > 0 { give(edit list, :click(point), lifted) } else { none }
  Lift { verdict, was_unhurried }
}

// This key's row is at this position, and neither it nor the list moved within the reaction time.
spec fn had_time_to_see(
  list: Scores,
  position: Int,
  key: Text,
  shifted_at: MonotonicTime?,
  pressed_at: MonotonicTime,
) -> Bool {
  if not was_at(list.rows(), position, key) { return false }
  arrived_at = list.rows()[position].arrived_at
  pressed_at - max(arrived_at, shifted_at else arrived_at) > list.options.reaction_time
}

// Changes that come after a look.

// Someone looks at the list, and clicks before they can react to whatever happens next. If the
// click is trusted, then it's on the row that they saw in that place, with the content that they
// saw.
pub fn look_then_click(
  edit list: Scores,
  looked_at: MonotonicTime,
  events: [(Event, Times)],
  point: Point,
  clicked: Times,
) -> Verdict<Text> {
  proved require every event in events { event.1.handled_at >= looked_at }
  proved require clicked.made_at - looked_at <= list.options.reaction_time
  spec seen = (old list).rows()

  claim every position, row in list.rows() {
    if list.is_inside(point, position) and result is :trusted(key) | :just_edited(key) {
      was_at(seen, position, key)
        and (result is :just_edited(_) or seen[position].content == row.content)
    }
  }

  look_then_play(edit list, looked_at, events)
  list.click(point, clicked.handled_at, clicked.made_at)
}

// The same goes for the keyboard: a trusted row is one that they saw, in the same place and with
// the same content.
pub fn look_then_activate(
  edit list: Scores,
  looked_at: MonotonicTime,
  events: [(Event, Times)],
  chosen: Text,
  activated: Times,
) -> Verdict<Text> {
  proved require every event in events { event.1.handled_at >= looked_at }
  proved require activated.made_at - looked_at <= list.options.reaction_time
  spec seen = (old list).rows()

  claim if result is :trusted(key) | :just_edited(key) {
    key == chosen and any position, row in list.rows() {
      row.key == key
        and was_at(seen, position, key)
        and (result is :just_edited(_) or seen[position].content == row.content)
    }
  }

  look_then_play(edit list, looked_at, events)
  list.activate(chosen, activated.handled_at, activated.made_at)
}

// Someone looks at the screen, and presses before they can react to whatever happens next, which
// may change the layout. If their click is trusted, it's on the row that they saw at that point.
pub fn look_then_press(
  edit list: Scores,
  looked_at: MonotonicTime,
  events: [(Event, Times)],
  stroke: Stroke,
) -> Verdict<Text> {
  proved require every event in events { event.1.handled_at >= looked_at }
  proved require is_one_click(stroke)
  proved require stroke.pressed.made_at - looked_at <= list.options.reaction_time

  claim if result is :trusted(key) | :just_edited(key) {
    any position, row in (old list).rows() {
      row.key == key and (old list).is_inside(stroke.pressed_point, position)
    }
  }

  look_then_play(edit list, looked_at, events)
  press_then_click(edit list, stroke)
}

// Plays what's handled after someone looks at the list, however long ago it happened. A row whose
// times are earlier than the look is still as they saw it.
fn look_then_play(edit list: Scores, looked_at: MonotonicTime, events: [(Event, Times)]) {
  proved require every event in events { event.1.handled_at >= looked_at }
  spec seen = (old list).rows()
  claim contents_are_as_seen_or_newer(seen, list.rows(), looked_at)
  claim layout_is_as_seen_or_shifted(old list, list, looked_at)
    and places_are_as_seen_or_newer(old list, list, looked_at)
  claim list.options == (old list).options

  for (event, times) in events {
    invariant contents_are_as_seen_or_newer(seen, list.rows(), looked_at)

    // A row can only be drawn somewhere else by arriving, or by a shift.
    invariant layout_is_as_seen_or_shifted(old list, list, looked_at)
      and places_are_as_seen_or_newer(old list, list, looked_at)

    play(edit list, event, times)
  }
}

// Each live row either arrived since the look, or is the one that was seen at its position. If so,
// it has the content that was seen, unless it was edited since. So no change goes unrecorded.
spec fn contents_are_as_seen_or_newer(
  seen: [Score],
  rows: [Score],
  looked_at: MonotonicTime,
) -> Bool {
  every i, row in rows {
    row.is_deleted
      or row.arrived_at >= looked_at
      or (was_at(seen, i, row.key)
        and (row.edited_at >= looked_at or seen[i].content == row.content))
  }
}

// If the row height isn't the one that was seen, or the list is wider, a shift was recorded since
// the look. So without one, a point that's on a row now wasn't beside the list then.
spec fn layout_is_as_seen_or_shifted(seen: Scores, list: Scores, looked_at: MonotonicTime) -> Bool {
  if seen.is_shifted_by(list.layout) { is_since(list.shifted_at, looked_at) }
}

// Unless the list has shifted since the look, each live row either arrived since, or has the top
// and height that were seen at its position. So an old row covers the same points that it did.
spec fn places_are_as_seen_or_newer(seen: Scores, list: Scores, looked_at: MonotonicTime) -> Bool {
  is_since(list.shifted_at, looked_at) or every i, row in list.rows() {
    row.is_deleted
      or row.arrived_at >= looked_at
      or keeps_place(seen.display.column, list.display.column, i)
  }
}

// Someone asks for the waiting changes, and clicks before they can have seen them. If that gave the
// row that they hit another position, top or height, they're told that it has just arrived, or that
// they missed if their press was somewhere else.
pub fn ask_then_click(
  edit list: Scores,
  asked_at: MonotonicTime,
  point: Point,
  clicked: Times,
) -> Verdict<Text> {
  proved require clicked.made_at - asked_at <= list.options.reaction_time

  claim every position, row in list.rows() {
    is_unmoved = was_at((old list).rows(), position, row.key)
      and keeps_place((old list).display.column, list.display.column, position)
    if list.is_inside(point, position) and not row.is_deleted and not is_unmoved {
      if list.button.open_press is some(press) and press.position != position {
        result is :missed
      } else {
        result is :just_arrived(key) and key == row.key
      }
    }
  }

  list.show_waiting(asked_at)

  // The claim is about the rows that were clicked on, and the click may let the list catch up.
  var after = copy list
  after.click(point, clicked.handled_at, clicked.made_at)
}

// Shifts.

// The list shifts, and someone presses before they can have seen that. Whatever else happens, and
// however late it's all handled, their click isn't trusted.
pub fn shift_then_press(
  edit list: Scores,
  shift: Input,
  shifted: Times,
  events: [(Event, Times)],
  stroke: Stroke,
) -> Verdict<Text> {
  proved require is_shift(list, shift) and is_one_click(stroke)
  proved require stroke.pressed.made_at - shifted.handled_at <= list.options.reaction_time

  claim result is not :trusted(_) | :just_edited(_)

  _ = give(edit list, shift, shifted)
  for (event, times) in events {
    invariant is_since(list.shifted_at, shifted.handled_at)

    play(edit list, event, times)
  }

  press_then_click(edit list, stroke)
}

// The same goes for a click whose press isn't reported.
pub fn shift_then_click(
  edit list: Scores,
  shift: Input,
  shifted: Times,
  events: [(Event, Times)],
  point: Point,
  clicked: Times,
) -> Verdict<Text> {
  proved require is_shift(list, shift) and list.button.open_press is none
  proved require clicked.made_at - shifted.handled_at <= list.options.reaction_time

  claim result is not :trusted(_) | :just_edited(_)

  _ = give(edit list, shift, shifted)
  for (event, times) in events {
    invariant is_since(list.shifted_at, shifted.handled_at)
    invariant if list.button.open_press is some(press) {
      is_since(press.shifted_at, shifted.handled_at)
    }

    play(edit list, event, times)
  }

  list.click(point, clicked.handled_at, clicked.made_at)
}

spec fn is_shift(list: Scores, input: Input) -> Bool {
  input is :report_shift(_) or (input is :resize(layout) and list.is_shifted_by(layout))
}

// What the laws above share.

spec fn was_at(seen: [Score], position: Int, key: Text) -> Bool {
  0 <= position < seen.size and seen[position].key == key and not seen[position].is_deleted
}

spec fn is_since(time: MonotonicTime?, since: MonotonicTime) -> Bool {
  time is some(at) and at >= since
}
