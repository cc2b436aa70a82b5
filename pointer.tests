import ./helpers { at }

fn starting_at(point: Point) -> Pointer { Pointer.new(point, at(0), at(0)) }

// Gives it a report that's handled at once.
fn Pointer.report(edit self, point: Point, look_ahead: Duration, now: MonotonicTime) {
  @move_to(point, look_ahead, now, now)
}

test "a mouse that reports every millisecond isn't taken to be faster than it is" {
  var pointer = starting_at(Point { x: 0, y: 0 })
  for ms in 1..=100 { pointer.report(Point { x: 0, y: ms / 10 }, 500ms, at(ms)) }
  expect pointer.aim() == Point { x: 0, y: 60 }
}

test "speed is first measured after 20 ms" {
  var pointer = starting_at(Point { x: 0, y: 0 })
  pointer.report(Point { x: 0, y: 1 }, 500ms, at(20) - 1us)
  expect pointer.aim() == Point { x: 0, y: 1 }
  pointer.report(Point { x: 0, y: 2 }, 500ms, at(20))
  expect pointer.aim() == Point { x: 0, y: 52 }
}

test "a hand that trembles by a pixel doesn't aim far" {
  var pointer = starting_at(Point { x: 0, y: 0 })
  period = each(1..40)
  for ms in 1..=200 {
    pointer.report(Point { x: 0, y: ms / period % 2 }, 500ms, at(ms))
    expect (pointer.aim().y - pointer.point.y).abs() <= 25
  }
}

test "two movements at the same moment give no speed" {
  var pointer = starting_at(Point { x: 0, y: 0 })
  pointer.report(Point { x: 9, y: 9 }, 500ms, at(0))
  expect pointer.aim() == Point { x: 9, y: 9 }
}

test "the longest jump aims at the edge of the coordinates" {
  var pointer = starting_at(Point { x: Int.min_value(), y: Int.max_value() })
  corner = Point { x: Int.max_value(), y: Int.min_value() }
  pointer.report(corner, Duration.from_seconds(Int.max_value()), at(20))
  expect pointer.aim() == corner
}
