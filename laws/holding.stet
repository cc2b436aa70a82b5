// Rule 1 in NOTES.md: rows hold still.

part of proved

// In any list, the first row is drawn at 0, and each ends where the next begins, or the list ends.
pub proof fn rows_leave_no_gap(list: Scores, position: Size) {
  require position < list.rows().size
  claim list.place_of(0)?.top == 0
  claim list.place_of(position) is some(place)
    and min(place.top + place.height, Int.max_value())
      == (list.place_of(position + 1)?.top else list.total_height())
}

// The position at a y is that of the row that's drawn there. This leaves out the largest y, at
// which any number of rows may be reported to begin.
pub proof fn finds_what_is_drawn(list: Scores, position: Size, y: Int) {
  require Int.min_value() <= y < Int.max_value()
  claim (list.position_at(y) == position)
    == (list.place_of(position) is some(place) and place.top <= y < place.top + place.height)
}

// Someone presses a row and keeps the button down. Wherever the pointer goes, and whatever
// orderings or requests come in, that row is held at its position, top and height until the press
// expires.
pub fn press_then_slip(
  edit list: Scores,
  position: Size,
  point: Point,
  pressed: Times,
  events: [(Event, Times)],
) {
  proved require list.is_inside(point, position)
  proved require every event in events {
    event.1.handled_at - max(list.now, pressed.handled_at) < list.options.press_timeout
      and not may_free_pressed_row(event.0, list.layout.row_height)
  }

  claim list.is_held(position) and list.rows()[position].key == (old list).rows()[position].key
  claim list.place_of(position) == (old list).place_of(position)

  list.press(point, pressed.handled_at, pressed.made_at)
  for (event, times) in events {
    invariant still_holds_pressed_row(old list, list, position)

    play_while_pressed(edit list, position, event, times)
  }
}

fn play_while_pressed(edit list: Scores, position: Size, event: Event, times: Times) {
  proved require list.is_held_by_press(position) and list.counts_as_pressed(times.handled_at)
  proved require not may_free_pressed_row(event, list.layout.row_height)
  spec row = (old list).rows()[position]

  claim list.button.open_press == (old list).button.open_press
    and still_holds_pressed_row(old list, list, position)
  claim identical(list.rows()[position], row)
    or row.is_deleted
    or (event is :update(ordering) and not ordering.has_unchanged(row))

  play(edit list, event, times)
}

spec fn may_free_pressed_row(event: Event, row_height: Int) -> Bool {
  :input(input) = event else return false
  input is :press(_) | :click(_) | :remove_pointer | :cancel_pointer
    or (input is :resize(layout) and (layout.width == 0 or layout.row_height != row_height))
}

// The press holds the row that was at this position before, at the same top and height. No event
// that leaves the press alone can make this false, so it lasts as long as the press does.
spec fn still_holds_pressed_row(before: Scores, list: Scores, position: Size) -> Bool {
  list.is_held_by_press(position)
    and list.layout.row_height == before.layout.row_height
    and keeps_place(before.display.column, list.display.column, position)
    and list.rows()[position].key == before.rows()[position].key
}
