// Laws about whole sessions, worded from the user's side. This file is only here for its proofs,
// and the package's users can't import it.

import ./column { keeps_place }
import ./holdstill { Interval, Layout, LiveList, OwnHeight, Point, Row, Verdict }
import ./pointer { aimed_at }
import ./verdict { is_fair }

pub type Scores = LiveList<Text, Int>
pub type Score = Row<Text, Int>

// Anything that can happen to a list, apart from a new ordering.
pub type Input =
  | move_pointer(Point)
  | press(Point)
  | click(Point)
  | remove_pointer
  | cancel_pointer
  | move_focus(Text)
  | remove_focus
  | activate(Text)
  | resize(Layout)
  // This has the pointer's new point, if the program gives one.
  | report_shift(Point?)
  | show_waiting
  | tick

pub type Ordering = plain(List<(Text, Int)>) | with_heights(List<(Text, Int, OwnHeight?)>)

pub type Event = input(Input) | update(Ordering)

// What can move rows while some are held.
pub type Change = update(Ordering) | show_waiting

// When something happened, and when the program got to it and drew the rows.
pub data Times { made_at: MonotonicTime, handled_at: MonotonicTime }

spec fn Times.is_in_order(self) -> Bool { @made_at <= @handled_at }

// The button goes down, some other events are handled, and it comes up.
pub data Stroke {
  pressed_point: Point,
  pressed: Times,
  events: List<(Event, Times)>,
  released_point: Point,
  released: Times,
}

// Makes the call as README.md says to, and returns the verdict, if the input has one.
fn give(edit list: Scores, input: Input, times: Times) -> Verdict<Text>? {
  Times { made_at, handled_at: now } = times
  match input {
    :click(point) => return list.click(point, now, made_at)
    :activate(key) => return list.activate(key, now, made_at)
    :move_pointer(point) => list.move_pointer(point, now, made_at)
    :press(point) => list.press(point, now, made_at)
    :remove_pointer => list.remove_pointer(now)
    :cancel_pointer => list.cancel_pointer(now)
    :move_focus(key) => list.move_focus(key, now)
    :remove_focus => list.remove_focus(now)
    :resize(layout) => list.resize(layout, now)
    :report_shift(point) => list.report_shift(now, point)
    :show_waiting => list.show_waiting(now)
    :tick => list.tick(now)
  }

  none
}

fn send(edit list: Scores, ordering: Ordering, now: MonotonicTime) {
  match ordering {
    :plain(items) => list.update(items, now)
    :with_heights(items) => list.update_with_heights(items, now)
  }
}

// Each row's key, content and own height.
spec fn Ordering.items(self) -> [(Text, Int, OwnHeight?)] {
  match self {
    :plain(items) => items.map(item => (item.0, item.1, none))
    :with_heights(items) => items
  }
}

fn play(edit list: Scores, event: Event, times: Times) {
  match event {
    :input(input) => _ = give(edit list, input, times)
    :update(ordering) => send(edit list, ordering, times.handled_at) catch _ {}
  }
}

// In any list, the first row is drawn at 0, and each ends where the next begins, or the list ends.
pub proof fn rows_leave_no_gap(list: Scores, position: Size) {
  require position < list.rows().size
  claim list.place_of(0)?.top == 0
  claim list.place_of(position) is some(place)
    and min(place.top + place.height, Int.max_value())
      == (list.place_of(position + 1)?.top else list.total_height())
}

// The position at a y is that of the row that's drawn there. This leaves out the largest y, at
// which any number of rows may be reported to begin.
pub proof fn finds_what_is_drawn(list: Scores, position: Size, y: Int) {
  require Int.min_value() <= y < Int.max_value()
  claim (list.position_at(y) == position)
    == (list.place_of(position) is some(place) and place.top <= y < place.top + place.height)
}

// Once an ordering leaves a row out, no input can get its key back.
pub fn delete_then_choose(
  edit list: Scores,
  ordering: Ordering,
  updated_at: MonotonicTime,
  inputs: [(Input, Times)],
) -> Verdict<Text>? {
  claim if succeeds and result is some(:trusted(key) | :just_arrived(key) | :just_edited(key)) {
    ordering.items().any(item => item.0 == key)
  }

  send(edit list, ordering, updated_at)
  var outcome: Verdict<Text>? = none
  for (input, times) in inputs {
    invariant if outcome is some(:trusted(key) | :just_arrived(key) | :just_edited(key)) {
      ordering.items().any(item => item.0 == key)
    }

    invariant follows(list, ordering)

    prove every row in list.rows() {
      row.is_deleted or ordering.items().any(item => item.0 == row.key)
    }

    outcome = give(edit list, input, times)
  }

  outcome
}

pub data Movement { point: Point, times: Times }

// Someone moves the pointer through three points, at least 20 ms apart. Any row that it would reach
// within the look-ahead, at the speed of its last step, is now held. That's so even if the reports
// are handled late, or a later call overtook them.
pub fn reach(
  edit list: Scores,
  overtaken_at: MonotonicTime,
  first: Movement,
  second: Movement,
  third: Movement,
  target: Point,
  soon: Interval,
) {
  proved require first.times.is_in_order() and second.times.is_in_order()
  proved require third.times.is_in_order() and first.times.made_at >= list.now
  proved require is_step(first, second) and is_step(second, third)
  proved require soon <= list.options.look_ahead
  spec step = third.times.made_at - second.times.made_at
  proved require continues(second.point.x, third.point.x, step, target.x, soon)
  proved require continues(second.point.y, third.point.y, step, target.y, soon)

  claim every position in 0..list.rows().size {
    if list.is_inside(target, position) { list.is_held(position) }
  }

  list.tick(overtaken_at)
  list.move_pointer(first.point, first.times.handled_at, first.times.made_at)
  list.move_pointer(second.point, second.times.handled_at, second.times.made_at)
  prove list.pointer is some(pointer)
    and pointer.is_measured_from(second.point, second.times.made_at)
  list.move_pointer(third.point, third.times.handled_at, third.times.made_at)

  spec look_ahead = list.options.look_ahead
  prove list.pointer is some(pointer) and pointer.continues_from(second.point, step, look_ahead)
  proof is_on_the_way(second.point.x, third.point.x, step, target.x, soon, look_ahead)
  proof is_on_the_way(second.point.y, third.point.y, step, target.y, soon, look_ahead)
}

spec fn is_step(from: Movement, to: Movement) -> Bool {
  from.point != to.point and to.times.made_at - from.times.made_at >= 20ms
}

// A coordinate that took `step` to go from `start` to `end` will be at `target` after `soon`. The
// distance to that has to fit in an Int.
spec fn continues(start: Int, end: Int, step: Duration, target: Int, soon: Duration) -> Bool {
  step > 0s
    and target - end == (end - start) * soon.micros() / step.micros()
    and Int.min_value() <= target - end <= Int.max_value()
}

proof fn is_on_the_way(
  start: Int,
  end: Int,
  step: Duration,
  target: Int,
  soon: Duration,
  look_ahead: Duration,
) {
  require continues(start, end, step, target, soon), 0s <= soon <= look_ahead
  require Int.min_value() <= target <= Int.max_value()

  spec aim = aimed_at(start, end, step, look_ahead)
  claim min(end, aim) <= target <= max(end, aim)
}

// Someone who is reaching for a row slows down, or turns. Wherever their pointer goes next, the
// list doesn't catch up within the look-ahead, unless they ask it to or the pointer's timeout is
// shorter.
pub fn reach_then_pause(
  edit list: Scores,
  meant: Size,
  point: Point,
  slowed: Times,
  events: [(Event, Times)],
) {
  proved require meant < list.rows().size and list.is_approached(meant)
  proved require list.now <= slowed.handled_at and list.is_pointer_active(slowed.handled_at)
  proved require list.pointer?.point != point
  spec limit = min((old list).options.look_ahead, (old list).options.pointer_timeout)
  proved require limit > 0s
  proved require every event in events {
    event.1.handled_at - slowed.handled_at < limit and not may_end_pause(event.0)
  }

  claim any position in 0..list.rows().size { list.is_held(position) }
  claim events.any(event => event.0 is :update(_)) or identical(list.rows(), (old list).rows())

  list.move_pointer(point, slowed.handled_at, slowed.made_at)
  for at, (event, times) in events {
    invariant list.now - slowed.handled_at < limit and list.now >= slowed.handled_at
    invariant every time: MonotonicTime {
      if time - slowed.handled_at < limit { list.is_pointer_active(time) }
    }

    invariant not list.pointer_span(list.now).is_empty()
    invariant if list.kept?.since is some(since) { since >= slowed.handled_at }
    invariant events[..at].any(done => done.0 is :update(_))
      or identical(list.rows(), (old list).rows())

    play_while_held(edit list, event, times)
  }

  prove list.is_held(list.pointer_span(list.now).start)
}

spec fn may_end_pause(event: Event) -> Bool {
  :input(input) = event else return false
  input is :press(_) | :click(_) | :remove_pointer | :cancel_pointer
    or input is :resize(_) | :report_shift(some(_)) | :show_waiting
}

// One event of that pause, which comes before the pointer lapses or any kept rows are let go.
fn play_while_held(edit list: Scores, event: Event, times: Times) {
  spec time = max((old list).now, times.handled_at)
  proved require list.options.look_ahead > 0s and list.is_pointer_active(time)
  proved require not list.pointer_span(list.now).is_empty()
  proved require if list.kept?.since is some(since) { time - since < list.options.look_ahead }
  proved require not may_end_pause(event)

  claim not list.pointer_span(list.now).is_empty()
  claim event is :update(_) or identical(list.rows(), (old list).rows())

  spec first = list.pointer_span(list.now).start
  prove first < list.rows().size and (list.is_approached(first) or list.is_kept(first))
  play(edit list, event, times)
  prove if event is :update(_) { not list.pointer_span(list.now).is_empty() }
  prove if event is :input(:move_pointer(_)) { not list.pointer_span(list.now).is_empty() }
}

// Someone's pointer has been still for the look-ahead when they use its button. However it got
// there, it isn't reaching for anything, so it only holds the rows that are around it. Any that
// were kept are let go one look-ahead after its last movement was handled.
pub fn rest_then_use_button(
  edit list: Scores,
  point: Point,
  stopped: Times,
  events: [(Event, Times)],
  is_press: Bool,
  used: Times,
) {
  proved require list.now <= stopped.made_at and stopped.is_in_order() and used.is_in_order()
  proved require used.made_at - stopped.made_at >= list.options.look_ahead
  proved require every event in events {
    event.0 is not :input(:move_pointer(_) | :report_shift(some(_)) | :press(_) | :click(_))
  }

  claim every position in 0..list.rows().size {
    list.is_held(position)
      == (is_near(list, point, position) or list.is_kept(position) or list.is_near_focus(position))
  }

  claim if used.handled_at - stopped.handled_at >= list.options.look_ahead {
    every position: Int { not list.is_kept(position) }
  }

  list.move_pointer(point, stopped.handled_at, stopped.made_at)
  for (event, times) in events {
    invariant has_rested_at(list, point, stopped.made_at)
    invariant if list.kept?.since is some(since) { since <= stopped.handled_at }

    play(edit list, event, times)
  }

  _ = give(edit list, if is_press { :press(point) } else { :click(point) }, used)
}

// The row is showing, and within the margin of this point.
spec fn is_near(list: Scores, point: Point, position: Int) -> Bool {
  Layout { width, margin, .. } = list.layout
  width > 0
    and -margin <= point.x < width + margin
    and list.display.column.meets(position, point.y - margin, point.y + margin)
}

// If there's a pointer, it's at this point, and its speed hasn't been measured since this time.
spec fn has_rested_at(list: Scores, point: Point, since: MonotonicTime) -> Bool {
  if list.pointer is some(current) {
    current.point == point and current.sample_started_at <= since
  }
}

// Someone points at a row that they've had time to see, and presses it before the pointer lapses.
// However the other rows change, and wherever this one is sorted to, their click on it is trusted,
// unless the list had only just shifted. That's so even if they ask for the waiting changes, and
// wherever the pointer goes while the button is down, as long as the press doesn't expire.
pub fn point_then_click(
  edit list: Scores,
  position: Size,
  point: Point,
  pointed: Times,
  changes: [(Change, MonotonicTime)],
  pressed_at: MonotonicTime,
  while_down: [(Event, Times)],
  clicked_at: MonotonicTime,
) -> Verdict<Text> {
  proved require position < list.rows().size and list.is_inside(point, position)
  proved require list.pointer?.point != point
  proved require list.now <= pointed.made_at <= pointed.handled_at <= pressed_at <= clicked_at
  proved require pressed_at - pointed.made_at < list.options.pointer_timeout
  spec meant = (old list).rows()[position]
  proved require not meant.is_deleted
  proved require pointed.made_at - max(meant.arrived_at, meant.edited_at)
    > list.options.reaction_time
  proved require if list.shifted_at is some(shifted_at) {
    pressed_at - shifted_at > list.options.reaction_time
  }

  proved require every change in changes {
    change.1 <= pressed_at and if change.0 is :update(ordering) { ordering.has_unchanged(meant) }
  }

  proved require clicked_at - pressed_at < list.options.press_timeout
  proved require every event in while_down {
    event.1.handled_at <= clicked_at
      and not may_free_pressed_row(event.0, list.layout.row_height)
      and if event.0 is :update(ordering) { ordering.has_unchanged(meant) }
  }

  // A resize may have narrowed the list until the click is beside it.
  claim if point.x < list.layout.width { result is :trusted(key) and key == meant.key }

  list.move_pointer(point, pointed.handled_at, pointed.made_at)
  for (change, now) in changes {
    invariant position < list.rows().size and identical(list.rows()[position], meant)
    invariant list.now <= pressed_at and list.is_inside(point, position)

    match change {
      :update(ordering) => send(edit list, ordering, now) catch _ {}
      :show_waiting => list.show_waiting(now)
    }

    prove if change is :update(ordering) { ordering.has_unchanged(meant) }
  }

  list.press(point, pressed_at)
  spec pressed = list
  for (event, times) in while_down {
    invariant list.button.open_press == pressed.button.open_press
      and still_holds_pressed_row(pressed, list, position)
    invariant identical(list.rows()[position], meant)

    play_while_pressed(edit list, position, event, times)
  }

  list.click(point, clicked_at)
}

spec fn Ordering.has_unchanged(self, row: Score) -> Bool {
  @items().any(item => item.0 == row.key and item.1 == row.content)
}

// Someone presses a row and keeps the button down. Wherever the pointer goes, and whatever
// orderings or requests come in, that row is held at its position, top and height until the press
// expires.
pub fn press_then_slip(
  edit list: Scores,
  position: Size,
  point: Point,
  pressed: Times,
  events: [(Event, Times)],
) {
  proved require list.is_inside(point, position)
  proved require every event in events {
    event.1.handled_at - max(list.now, pressed.handled_at) < list.options.press_timeout
      and not may_free_pressed_row(event.0, list.layout.row_height)
  }

  claim list.is_held(position) and list.rows()[position].key == (old list).rows()[position].key
  claim list.place_of(position) == (old list).place_of(position)

  list.press(point, pressed.handled_at, pressed.made_at)
  for (event, times) in events {
    invariant still_holds_pressed_row(old list, list, position)

    play_while_pressed(edit list, position, event, times)
  }
}

fn play_while_pressed(edit list: Scores, position: Size, event: Event, times: Times) {
  proved require list.is_held_by_press(position) and list.counts_as_pressed(times.handled_at)
  proved require not may_free_pressed_row(event, list.layout.row_height)
  spec row = (old list).rows()[position]

  claim list.button.open_press == (old list).button.open_press
    and still_holds_pressed_row(old list, list, position)
  claim identical(list.rows()[position], row)
    or row.is_deleted
    or (event is :update(ordering) and not ordering.has_unchanged(row))

  play(edit list, event, times)
}

spec fn may_free_pressed_row(event: Event, row_height: Int) -> Bool {
  :input(input) = event else return false
  input is :press(_) | :click(_) | :remove_pointer | :cancel_pointer
    or (input is :resize(layout) and (layout.width == 0 or layout.row_height != row_height))
}

// The press holds the row that was at this position before, at the same top and height. No event
// that leaves the press alone can make this false, so it lasts as long as the press does.
spec fn still_holds_pressed_row(before: Scores, list: Scores, position: Size) -> Bool {
  list.is_held_by_press(position)
    and list.layout.row_height == before.layout.row_height
    and keeps_place(before.display.column, list.display.column, position)
    and list.rows()[position].key == before.rows()[position].key
}

// Someone presses the button, and anything at all happens before it comes up. If their click is
// trusted, it's on the row that they pressed, which they'd had time to see by then.
pub fn press_then_click(edit list: Scores, stroke: Stroke) -> Verdict<Text> {
  proved require is_one_click(stroke)

  spec seen = (old list).rows()
  claim if result is :trusted(key) | :just_edited(key) {
    any position, row in seen {
      (old list).is_inside(stroke.pressed_point, position)
        and row.key == key
        and stroke.pressed.made_at - row.arrived_at > list.options.reaction_time
    }
  }

  list.press(stroke.pressed_point, stroke.pressed.handled_at, stroke.pressed.made_at)
  spec press = list.button.open_press
  for (event, times) in stroke.events {
    invariant list.button.open_press == press
    invariant rows_are_as_seen_or_newer(seen, list.rows(), stroke.pressed.made_at)

    play(edit list, event, times)
  }

  list.click(stroke.released_point, stroke.released.handled_at, stroke.released.made_at)
}

// Nothing is handled before the press is made, and the press isn't ended or replaced in between.
spec fn is_one_click(stroke: Stroke) -> Bool {
  stroke.pressed.is_in_order() and every event in stroke.events {
    event.1.handled_at >= stroke.pressed.made_at
      and event.0 is not :input(:press(_) | :click(_) | :cancel_pointer)
  }
}

// Each live row either arrived since this time, or is the one that was seen at its position, with
// the same arrival time. So a row that's old enough to trust was already there at that time.
spec fn rows_are_as_seen_or_newer(seen: [Score], rows: [Score], since: MonotonicTime) -> Bool {
  every i, row in rows {
    row.is_deleted
      or row.arrived_at >= since
      or (was_at(seen, i, row.key) and row.arrived_at == seen[i].arrived_at)
  }
}

// The verdict on a finger that was lifted, if any was down, and whether any finger had pressed a
// certain row with time to see it.
pub data Lift { verdict: Verdict<Text>?, was_unhurried: ProofOnly<Bool> }

// Any number of fingers go down and come up in any order, amid any other events, and then one
// that's still down is lifted. It isn't trusted on a row that they all only pressed hastily.
pub fn touch_then_lift(
  edit list: Scores,
  key: Text,
  events: [(Event, Times)],
  point: Point,
  lifted: Times,
) -> Lift {
  proved require list.button.open_press is none
  proved require every event in events { event.1.is_in_order() }

  claim if result.verdict is some(:trusted(chosen) | :just_edited(chosen)) and chosen == key {
    result.was_unhurried
  }

  var fingers_down = 0
  var was_unhurried: ProofOnly<Bool> = proof_only(false)
  for at, (event, times) in events {
    invariant 0 <= fingers_down <= min(at, list.button.awaited_releases())
    invariant if list.button.open_press is some(press) and press.position is some(position) {
      press.made_at <= list.now
        and (was_unhurried
          or not had_time_to_see(list, position, key, press.shifted_at, press.made_at))
    }

    if event is :input(:press(pressed)) {
      fingers_down += 1
      was_unhurried = proof_only(
        was_unhurried or any position in 0..list.rows().size {
          list.is_inside(pressed, position)
            and had_time_to_see(list, position, key, list.shifted_at, times.made_at)
        }
      )
    } else if event is :input(:click(_) | :cancel_pointer) and fingers_down > 0 {
      fingers_down -= 1
    }

    play(edit list, event, times)
  }

  verdict = if fingers_down > 0 { give(edit list, :click(point), lifted) } else { none }
  Lift { verdict, was_unhurried }
}

// This key's row is at this position, and neither it nor the list moved within the reaction time.
spec fn had_time_to_see(
  list: Scores,
  position: Int,
  key: Text,
  shifted_at: MonotonicTime?,
  pressed_at: MonotonicTime,
) -> Bool {
  if not was_at(list.rows(), position, key) { return false }
  arrived_at = list.rows()[position].arrived_at
  pressed_at - max(arrived_at, shifted_at else arrived_at) > list.options.reaction_time
}

// Someone's only touch is canceled, and later they click with no press reported. Whatever they had
// touched, the click is judged by its own place and time alone.
pub fn cancel_then_click(
  edit list: Scores,
  canceled: Times,
  events: [(Event, Times)],
  point: Point,
  clicked: Times,
) -> Verdict<Text> {
  proved require list.button.awaited_releases() <= 1
  proved require every event in events { event.0 is not :input(:press(_)) }
  proved require clicked.is_in_order()

  claim every position, row in list.rows() {
    if list.is_inside(point, position) {
      is_fair(result, row, list.shifted_at, clicked.made_at, list.options.reaction_time)
    }
  }

  _ = give(edit list, :cancel_pointer, canceled)
  for (event, times) in events {
    invariant list.button.awaited_releases() == 0

    play(edit list, event, times)
  }

  // The claim is about the rows that were clicked on, and the click may let the list catch up.
  var after = copy list
  after.click(point, clicked.handled_at, clicked.made_at)
}

// Plays what's handled after someone looks at the list, however long ago it happened. A row whose
// times are earlier than the look is still as they saw it.
fn look_then_play(edit list: Scores, looked_at: MonotonicTime, events: [(Event, Times)]) {
  proved require every event in events { event.1.handled_at >= looked_at }
  spec seen = (old list).rows()
  claim contents_are_as_seen_or_newer(seen, list.rows(), looked_at)
  claim layout_is_as_seen_or_shifted(old list, list, looked_at)
    and places_are_as_seen_or_newer(old list, list, looked_at)
  claim list.options == (old list).options

  for (event, times) in events {
    invariant contents_are_as_seen_or_newer(seen, list.rows(), looked_at)

    // A row can only be drawn somewhere else by arriving, or by a shift.
    invariant layout_is_as_seen_or_shifted(old list, list, looked_at)
      and places_are_as_seen_or_newer(old list, list, looked_at)

    play(edit list, event, times)
  }
}

// Each live row either arrived since the look, or is the one that was seen at its position. If so,
// it has the content that was seen, unless it was edited since. So no change goes unrecorded.
spec fn contents_are_as_seen_or_newer(
  seen: [Score],
  rows: [Score],
  looked_at: MonotonicTime,
) -> Bool {
  every i, row in rows {
    row.is_deleted
      or row.arrived_at >= looked_at
      or (was_at(seen, i, row.key)
        and (row.edited_at >= looked_at or seen[i].content == row.content))
  }
}

// If the row height isn't the one that was seen, or the list is wider, a shift was recorded since
// the look. So without one, a point that's on a row now wasn't beside the list then.
spec fn layout_is_as_seen_or_shifted(seen: Scores, list: Scores, looked_at: MonotonicTime) -> Bool {
  if seen.is_shifted_by(list.layout) { is_since(list.shifted_at, looked_at) }
}

// Unless the list has shifted since the look, each live row either arrived since, or has the top
// and height that were seen at its position. So an old row covers the same points that it did.
spec fn places_are_as_seen_or_newer(seen: Scores, list: Scores, looked_at: MonotonicTime) -> Bool {
  is_since(list.shifted_at, looked_at) or every i, row in list.rows() {
    row.is_deleted
      or row.arrived_at >= looked_at
      or keeps_place(seen.display.column, list.display.column, i)
  }
}

spec fn was_at(seen: [Score], position: Int, key: Text) -> Bool {
  0 <= position < seen.size and seen[position].key == key and not seen[position].is_deleted
}

// Someone looks at the list, and clicks before they can react to whatever happens next. If the
// click is trusted, then it's on the row that they saw in that place, with the content that they
// saw.
pub fn look_then_click(
  edit list: Scores,
  looked_at: MonotonicTime,
  events: [(Event, Times)],
  point: Point,
  clicked: Times,
) -> Verdict<Text> {
  proved require every event in events { event.1.handled_at >= looked_at }
  proved require clicked.made_at - looked_at <= list.options.reaction_time
  spec seen = (old list).rows()

  claim every position, row in list.rows() {
    if list.is_inside(point, position) and result is :trusted(key) | :just_edited(key) {
      was_at(seen, position, key)
        and (result is :just_edited(_) or seen[position].content == row.content)
    }
  }

  look_then_play(edit list, looked_at, events)
  list.click(point, clicked.handled_at, clicked.made_at)
}

// The same goes for the keyboard: a trusted row is one that they saw, in the same place and with
// the same content.
pub fn look_then_activate(
  edit list: Scores,
  looked_at: MonotonicTime,
  events: [(Event, Times)],
  chosen: Text,
  activated: Times,
) -> Verdict<Text> {
  proved require every event in events { event.1.handled_at >= looked_at }
  proved require activated.made_at - looked_at <= list.options.reaction_time
  spec seen = (old list).rows()

  claim if result is :trusted(key) | :just_edited(key) {
    key == chosen and any position, row in list.rows() {
      row.key == key
        and was_at(seen, position, key)
        and (result is :just_edited(_) or seen[position].content == row.content)
    }
  }

  look_then_play(edit list, looked_at, events)
  list.activate(chosen, activated.handled_at, activated.made_at)
}

// Someone looks at the screen, and presses before they can react to whatever happens next, which
// may change the layout. If their click is trusted, it's on the row that they saw at that point.
pub fn look_then_press(
  edit list: Scores,
  looked_at: MonotonicTime,
  events: [(Event, Times)],
  stroke: Stroke,
) -> Verdict<Text> {
  proved require every event in events { event.1.handled_at >= looked_at }
  proved require is_one_click(stroke)
  proved require stroke.pressed.made_at - looked_at <= list.options.reaction_time

  claim if result is :trusted(key) | :just_edited(key) {
    any position, row in (old list).rows() {
      row.key == key and (old list).is_inside(stroke.pressed_point, position)
    }
  }

  look_then_play(edit list, looked_at, events)
  press_then_click(edit list, stroke)
}

// Someone asks for the waiting changes, and clicks before they can have seen them. If that gave the
// row that they hit another position, top or height, they're told that it has just arrived, or that
// they missed if their press was somewhere else.
pub fn ask_then_click(
  edit list: Scores,
  asked_at: MonotonicTime,
  point: Point,
  clicked: Times,
) -> Verdict<Text> {
  proved require clicked.made_at - asked_at <= list.options.reaction_time

  claim every position, row in list.rows() {
    is_unmoved = was_at((old list).rows(), position, row.key)
      and keeps_place((old list).display.column, list.display.column, position)
    if list.is_inside(point, position) and not row.is_deleted and not is_unmoved {
      if list.button.open_press is some(press) and press.position != position {
        result is :missed
      } else {
        result is :just_arrived(key) and key == row.key
      }
    }
  }

  list.show_waiting(asked_at)

  // The claim is about the rows that were clicked on, and the click may let the list catch up.
  var after = copy list
  after.click(point, clicked.handled_at, clicked.made_at)
}

// With nothing waiting, asking leaves the list just as a tick would. This returns the ticked one.
pub fn ask_or_tick(edit list: Scores, now: MonotonicTime) -> Scores {
  proved require list.waiting() == 0
  claim identical(list, result)

  var ticked = copy list
  ticked.tick(now)
  list.show_waiting(now)
  ticked
}

// The list shifts, and someone presses before they can have seen that. Whatever else happens, and
// however late it's all handled, their click isn't trusted.
pub fn shift_then_press(
  edit list: Scores,
  shift: Input,
  shifted: Times,
  events: [(Event, Times)],
  stroke: Stroke,
) -> Verdict<Text> {
  proved require is_shift(list, shift) and is_one_click(stroke)
  proved require stroke.pressed.made_at - shifted.handled_at <= list.options.reaction_time

  claim result is not :trusted(_) | :just_edited(_)

  _ = give(edit list, shift, shifted)
  for (event, times) in events {
    invariant is_since(list.shifted_at, shifted.handled_at)

    play(edit list, event, times)
  }

  press_then_click(edit list, stroke)
}

// The same goes for a click whose press isn't reported.
pub fn shift_then_click(
  edit list: Scores,
  shift: Input,
  shifted: Times,
  events: [(Event, Times)],
  point: Point,
  clicked: Times,
) -> Verdict<Text> {
  proved require is_shift(list, shift) and list.button.open_press is none
  proved require clicked.made_at - shifted.handled_at <= list.options.reaction_time

  claim result is not :trusted(_) | :just_edited(_)

  _ = give(edit list, shift, shifted)
  for (event, times) in events {
    invariant is_since(list.shifted_at, shifted.handled_at)
    invariant if list.button.open_press is some(press) {
      is_since(press.shifted_at, shifted.handled_at)
    }

    play(edit list, event, times)
  }

  list.click(point, clicked.handled_at, clicked.made_at)
}

spec fn is_shift(list: Scores, input: Input) -> Bool {
  input is :report_shift(_) or (input is :resize(layout) and list.is_shifted_by(layout))
}

spec fn is_since(time: MonotonicTime?, since: MonotonicTime) -> Bool {
  time is some(at) and at >= since
}

// Whether the rows are exactly this ordering at its heights, with no placeholders.
spec fn shows(list: Scores, ordering: Ordering) -> Bool {
  items = ordering.items()
  list.rows().size == items.size and every position, row in list.rows() {
    row.key == items[position].0
      and row.content == items[position].1
      and not row.is_deleted
      and list.place_of(position)?.height == (items[position].2 else list.layout.row_height)
  }
}

spec fn follows(list: Scores, ordering: Ordering) -> Bool {
  match ordering {
    :plain(items) => list.follows(items)
    :with_heights(items) => list.follows_with_heights(items)
  }
}

// Whatever has happened since an ordering came in, it's all there. The count is zero exactly when
// it's in order too, and that's so whenever the pointer and the keyboard are both out of use. In a
// hidden list, only the keyboard counts.
pub fn update_then_use(
  edit list: Scores,
  ordering: Ordering,
  updated_at: MonotonicTime,
  inputs: [(Input, Times)],
) {
  claim if succeeds {
    every item in ordering.items() {
      list.rows().any(row => row.key == item.0 and row.content == item.1 and not row.is_deleted)
    }
  }

  claim if succeeds { (list.waiting() == 0) == shows(list, ordering) }
  claim if succeeds { list.has_active_input() or shows(list, ordering) }
  claim if succeeds and list.layout.width == 0 and not list.is_focus_active(list.now) {
    shows(list, ordering) and list.next_tick() is none
  }

  claim if succeeds { follows(list, ordering) and list.waits_only_while_held() }

  send(edit list, ordering, updated_at)
  for (input, times) in inputs {
    invariant follows(list, ordering) and list.waits_only_while_held()

    _ = give(edit list, input, times)
  }
}

// After the last input, a caller only ticks when `next_tick` says to, by a timer that may be late.
// It isn't kept ticking forever, and once the inputs have lapsed the list has caught up.
pub fn use_then_wait(
  edit list: Scores,
  ordering: Ordering,
  updated_at: MonotonicTime,
  inputs: [(Input, Times)],
  until: MonotonicTime,
  lateness: Interval,
) {
  claim terminates
  claim if succeeds { list.has_active_input_at(until) or shows(list, ordering) }

  update_then_use(edit list, ordering, updated_at, inputs)
  tick_when_due(edit list, ordering, until, lateness)
}

// Someone takes their hands off, and their program goes on updating, resizing and shifting the
// list. Once the timeouts have passed, they see exactly its last ordering, even if it never heard
// of a release.
pub fn leave_alone(
  edit list: Scores,
  earlier: [(Event, Times)],
  ordering: Ordering,
  updated_at: MonotonicTime,
  later: [(Input, Times)],
  until: MonotonicTime,
  lateness: Interval,
) {
  proved require until - list.now >= list.options.press_timeout
  proved require until - list.now >= list.options.pointer_timeout
  proved require until - list.now >= list.options.focus_timeout
  proved require every event in earlier { not (event.0 is :input(input) and needs_a_hand(input)) }
  proved require every input in later { not needs_a_hand(input.0) }
  claim if succeeds { shows(list, ordering) }

  for (event, times) in earlier {
    // Nothing that the program does by itself puts off a lapse.
    invariant not list.has_active_input_at(until)

    play(edit list, event, times)
  }

  send(edit list, ordering, updated_at)
  for (input, times) in later {
    invariant not list.has_active_input_at(until)

    _ = give(edit list, input, times)
  }

  tick_when_due(edit list, ordering, until, lateness)
}

spec fn needs_a_hand(input: Input) -> Bool {
  input is :move_pointer(_) | :press(_) | :click(_) | :move_focus(_) | :activate(_)
}

fn tick_when_due(edit list: Scores, ordering: Ordering, until: MonotonicTime, lateness: Interval) {
  proved require follows(list, ordering) and list.waits_only_while_held()
  claim terminates
  claim shows(list, ordering)
    or ((old list).has_active_input_at(until) and list.has_active_input_at(until))

  while list.next_tick() is some(due) and due <= until {
    invariant follows(list, ordering) and list.waits_only_while_held()
    decreases (MonotonicTime.distant_future() - list.now).micros()

    list.tick(due + lateness)
  }
}
