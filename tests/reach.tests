// Plays a hand reaching for a row, which speeds up and then slows down, while the list is reordered
// between every two reports of the pointer. Nothing here knows how the package predicts a path.

import holdstill { LiveList, Point }
import ../helpers { at, layout }

const row_count = 60

// Every reach is for this row, and ends in its middle unless a test says otherwise.
const target_position = 30
const target = Point { x: 200, y: 915 }

// From above, from below, from each side, and from a corner.
const starts = [
  Point { x: 200, y: 315 },
  Point { x: 200, y: 1515 },
  Point { x: 1000, y: 915 },
  Point { x: -600, y: 915 },
  Point { x: 1000, y: 315 },
]

type Reach {
  list: LiveList<Int, Int> = LiveList.new(layout),
  start: Point,
  end: Point = target,
  started_ms: Int = 0,
  duration_ms: Int,
  updates: Int = 0,
}

// The pointer has been resting at the start for so long that it has lapsed.
fn Reach.new(start: Point, duration_ms: Int) -> Reach {
  var reach = Reach { start, duration_ms }
  reach.play(-60_000)
  reach.list.tick(at(0))
  reach
}

// The minimum-jerk curve, which is the usual model of an arm's movement.
fn Reach.point_at(self, ms: Int) -> Point {
  t = (F64(ms - @started_ms) / F64(@duration_ms)).clamp(0.0, 1.0)
  done = 10.0 * t.powi(3) - 15.0 * t.powi(4) + 6.0 * t.powi(5)
  Point { x: part_way(@start.x, @end.x, done), y: part_way(@start.y, @end.y, done) }
}

fn part_way(from: Int, to: Int, done: F64) -> Int {
  from + ((F64(to - from) * done).round().to_int() else panic("the screen isn't that large"))
}

// Reports the pointer, and then gives every row a new rank.
fn Reach.play(edit self, ms: Int) {
  @list.move_pointer(@point_at(ms), at(ms))
  @updates += 1
  @list.update(List.filled_by(row_count, i => ((i + @updates) % row_count, 0)), at(ms))
}

fn Reach.key_at(self, position: Int) -> Int { @list.rows()[position].key }

test "the row that's reached for is frozen by halfway, stays frozen, and its click is trusted" {
  (duration, frozen_by) = each((300, 100), (600, 200), (1000, 400), (2000, 1000))
  var reach = Reach.new(each(starts), duration), seen: Int? = none
  for ms in 0..=duration by each(1, 8, 16, 33) {
    reach.play(ms)
    if ms < frozen_by { seen = reach.key_at(target_position) }
    expect reach.key_at(target_position) == seen
  }

  // After a quick reach, they still need their reaction time to see which row it is.
  pressed = max(duration, frozen_by + 501)
  reach.list.press(target, at(pressed))
  reach.play(pressed + 40)
  expect reach.list.click(target, at(pressed + 80)) is :trusted(key) and key == seen
}

test "a reach for a row's end that falls short, pauses and is corrected finds the same row" {
  duration = each(300, 600, 1000)
  var reach = Reach.new(starts[2], duration)
  reach.end.x = layout.width + layout.margin + each(1, 16, 60)
  interval = each(8, 16, 33)
  corrected_at = duration + each(0, 100, 200)
  var seen: Int? = none
  for ms in 0..=corrected_at + 300 by interval {
    if ms >= corrected_at and reach.started_ms == 0 {
      button = Point { ..target, x: layout.width - 20 }
      reach = Reach { ..reach, start: reach.end, end: button, started_ms: ms, duration_ms: 250 }
    }

    reach.play(ms)
    if ms < duration / 2 { seen = reach.key_at(target_position) }
    expect reach.key_at(target_position) == seen
  }

  expect reach.list.click(reach.end, at(corrected_at + 400)) is :trusted(key) and key == seen
}

test "a reach doesn't hold the rows behind it, or those beyond it after a last small correction" {
  duration = each(300, 600, 1000, 2000)
  var reach = Reach.new(starts[0], duration)
  for ms in 0..=duration by each(1, 8, 16, 33) {
    reach.play(ms)
    expect not reach.list.is_held(reach.point_at(ms).y / layout.row_height - 2)
  }

  reach.list.move_pointer(Point { ..target, y: target.y + 1 }, at(duration + 200))
  for position in 0..row_count {
    expect reach.list.is_held(position) == ((position - target_position).abs() <= 1)
  }
}

test "the row stays frozen if the program stalls, and then handles the pointer's reports late" {
  var reach = Reach.new(each(starts), 1000)
  for ms in 0..=400 by 8 { reach.play(ms) }
  seen = reach.key_at(target_position)

  reach.list.tick(at(400 + each(30, 100, 250)))
  for ms in 408..=1000 by 8 {
    reach.play(ms)
    expect reach.key_at(target_position) == seen
  }
}

// Points are whole pixels, so a pixel in a sample of 20 ms may put the prediction out by 25.
test "a steady pointer that reports often holds as far as it will get, and little further" {
  var reach = Reach.new(Point { x: 200, y: 0 }, 1000)
  pixels_per_second = each(30, 55, 99, 130, 333, 777, 1500)
  stall = each(0, 300)
  for ms in 0..600 by each(1, 2, 4, 7, 8, 16, 19) {
    point = Point { x: 200, y: ms * pixels_per_second / 1000 }
    reach.list.move_pointer(point, at(max(ms, stall)), made_at: at(ms))
    if ms < 100 { continue }

    reached = (ms + 500) * pixels_per_second / 1000
    expect reach.list.is_held(reached / layout.row_height)
    expect not reach.list.is_held((reached + 25 + layout.margin) / layout.row_height + 1)
  }
}
