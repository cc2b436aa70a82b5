// Rule 2 in NOTES.md: a reach is protected.

part of proved

pub data Movement { point: Point, times: Times }

// Someone moves the pointer through three points, at least 20 ms apart. Any row that it would reach
// within the look-ahead, at the speed of its last step, is now held. That's so even if the reports
// are handled late, or a later call overtook them.
pub fn reach(
  edit list: Scores,
  overtaken_at: MonotonicTime,
  first: Movement,
  second: Movement,
  third: Movement,
  target: Point,
  soon: Interval,
) {
  proved require first.times.is_in_order() and second.times.is_in_order()
  proved require third.times.is_in_order() and first.times.made_at >= list.now
  proved require is_step(first, second) and is_step(second, third)
  proved require soon <= list.options.look_ahead
  spec step = third.times.made_at - second.times.made_at
  proved require continues(second.point.x, third.point.x, step, target.x, soon)
  proved require continues(second.point.y, third.point.y, step, target.y, soon)

  claim every position in 0..list.rows().size {
    if list.is_inside(target, position) { list.is_held(position) }
  }

  list.tick(overtaken_at)
  list.move_pointer(first.point, first.times.handled_at, first.times.made_at)
  list.move_pointer(second.point, second.times.handled_at, second.times.made_at)
  prove list.pointer is some(pointer)
    and pointer.is_measured_from(second.point, second.times.made_at)
  list.move_pointer(third.point, third.times.handled_at, third.times.made_at)

  spec look_ahead = list.options.look_ahead
  prove list.pointer is some(pointer) and pointer.continues_from(second.point, step, look_ahead)
  proof is_on_the_way(second.point.x, third.point.x, step, target.x, soon, look_ahead)
  proof is_on_the_way(second.point.y, third.point.y, step, target.y, soon, look_ahead)
}

spec fn is_step(from: Movement, to: Movement) -> Bool {
  from.point != to.point and to.times.made_at - from.times.made_at >= 20ms
}

// A coordinate that took `step` to go from `start` to `end` will be at `target` after `soon`. The
// distance to that has to fit in an Int.
spec fn continues(start: Int, end: Int, step: Duration, target: Int, soon: Duration) -> Bool {
  step > 0s
    and target - end == (end - start) * soon.micros() / step.micros()
    and Int.min_value() <= target - end <= Int.max_value()
}

proof fn is_on_the_way(
  start: Int,
  end: Int,
  step: Duration,
  target: Int,
  soon: Duration,
  look_ahead: Duration,
) {
  require continues(start, end, step, target, soon), 0s <= soon <= look_ahead
  require Int.min_value() <= target <= Int.max_value()

  spec aim = aimed_at(start, end, step, look_ahead)
  claim min(end, aim) <= target <= max(end, aim)
}

// Someone who is reaching for a row slows down, or turns. Wherever their pointer goes next, the
// list doesn't catch up within the look-ahead, unless they ask it to or the pointer's timeout is
// shorter.
pub fn reach_then_pause(
  edit list: Scores,
  meant: Size,
  point: Point,
  slowed: Times,
  events: [(Event, Times)],
) {
  proved require meant < list.rows().size and list.is_approached(meant)
  proved require list.now <= slowed.handled_at and list.is_pointer_active(slowed.handled_at)
  proved require list.pointer?.point != point
  spec limit = min((old list).options.look_ahead, (old list).options.pointer_timeout)
  proved require limit > 0s
  proved require every event in events {
    event.1.handled_at - slowed.handled_at < limit and not may_end_pause(event.0)
  }

  claim any position in 0..list.rows().size { list.is_held(position) }
  claim events.any(event => event.0 is :update(_)) or identical(list.rows(), (old list).rows())

  list.move_pointer(point, slowed.handled_at, slowed.made_at)
  for at, (event, times) in events {
    invariant list.now - slowed.handled_at < limit and list.now >= slowed.handled_at
    invariant every time: MonotonicTime {
      if time - slowed.handled_at < limit { list.is_pointer_active(time) }
    }

    invariant not list.pointer_span(list.now).is_empty()
    invariant if list.kept?.since is some(since) { since >= slowed.handled_at }
    invariant events[..at].any(done => done.0 is :update(_))
      or identical(list.rows(), (old list).rows())

    play_while_held(edit list, event, times)
  }

  prove list.is_held(list.pointer_span(list.now).start)
}

spec fn may_end_pause(event: Event) -> Bool {
  :input(input) = event else return false
  input is :press(_) | :click(_) | :remove_pointer | :cancel_pointer
    or input is :resize(_) | :report_shift(some(_)) | :show_waiting
}

// One event of that pause, which comes before the pointer lapses or any kept rows are let go.
fn play_while_held(edit list: Scores, event: Event, times: Times) {
  spec time = max((old list).now, times.handled_at)
  proved require list.options.look_ahead > 0s and list.is_pointer_active(time)
  proved require not list.pointer_span(list.now).is_empty()
  proved require if list.kept?.since is some(since) { time - since < list.options.look_ahead }
  proved require not may_end_pause(event)

  claim not list.pointer_span(list.now).is_empty()
  claim event is :update(_) or identical(list.rows(), (old list).rows())

  spec first = list.pointer_span(list.now).start
  prove first < list.rows().size and (list.is_approached(first) or list.is_kept(first))
  play(edit list, event, times)
  prove if event is :update(_) { not list.pointer_span(list.now).is_empty() }
  prove if event is :input(:move_pointer(_)) { not list.pointer_span(list.now).is_empty() }
}

// Someone's pointer has been still for the look-ahead when they use its button. However it got
// there, it isn't reaching for anything, so it only holds the rows that are around it. Any that
// were kept are let go one look-ahead after its last movement was handled.
pub fn rest_then_use_button(
  edit list: Scores,
  point: Point,
  stopped: Times,
  events: [(Event, Times)],
  is_press: Bool,
  used: Times,
) {
  proved require list.now <= stopped.made_at and stopped.is_in_order() and used.is_in_order()
  proved require used.made_at - stopped.made_at >= list.options.look_ahead
  proved require every event in events {
    event.0 is not :input(:move_pointer(_) | :report_shift(some(_)) | :press(_) | :click(_))
  }

  claim every position in 0..list.rows().size {
    list.is_held(position)
      == (is_near(list, point, position) or list.is_kept(position) or list.is_near_focus(position))
  }

  claim if used.handled_at - stopped.handled_at >= list.options.look_ahead {
    every position: Int { not list.is_kept(position) }
  }

  list.move_pointer(point, stopped.handled_at, stopped.made_at)
  for (event, times) in events {
    invariant has_rested_at(list, point, stopped.made_at)
    invariant if list.kept?.since is some(since) { since <= stopped.handled_at }

    play(edit list, event, times)
  }

  _ = give(edit list, if is_press { :press(point) } else { :click(point) }, used)
}

// The row is showing, and within the margin of this point.
spec fn is_near(list: Scores, point: Point, position: Int) -> Bool {
  Layout { width, margin, .. } = list.layout
  width > 0
    and -margin <= point.x < width + margin
    and list.display.column.meets(position, point.y - margin, point.y + margin)
}

// If there's a pointer, it's at this point, and its speed hasn't been measured since this time.
spec fn has_rested_at(list: Scores, point: Point, since: MonotonicTime) -> Bool {
  if list.pointer is some(current) {
    current.point == point and current.sample_started_at <= since
  }
}
