// Runs a very long list through each kind of call, and prints how long they take.

import holdstill { Layout, LiveList, OwnHeight, Point }
import random

const row_count = 100_000

fn timed<E>(name: Str, count: Int, call: fn(Int) fails E) fails E {
  start = Clock.monotonic()
  for i in 0..count { call(i) }
  micros = F64((Clock.monotonic() - start).micros()) / F64(count)
  Console.print("{name}: {micros.to_fixed(2)} microseconds")
}

fn check(is_right: Bool, what: Str) {
  if not is_right { panic("expected that {what}") }
}

fn main() {
  with_equal_heights()
  with_mixed_heights()
  ask_with_pointer(is_on_row: false)
  ask_with_pointer(is_on_row: true)
  press_and_slip()
}

fn with_equal_heights() {
  now = Clock.monotonic()
  var rng = random.new(1)
  var ordering = List.filled_by(row_count, i => ("row {i}", i))
  var list = LiveList<Text, Int>.new(Layout { width: 400, row_height: 30 })
  list.update(ordering, now)

  last = Point { x: 0, y: 30 * row_count - 1 }
  last_key = ordering[row_count - 1].0
  list.move_pointer(last, now + 1s)
  rng.shuffle(edit ordering)
  timed("update", 10, _ => list.update(ordering, now + 1s))
  timed("move_pointer", 100_000, i => list.move_pointer(Point { ..last, x: i % 400 }, now + 1s))
  timed("move_focus", 100, _ => list.move_focus(last_key, now + 1s))
  check(list.click(last, now + 2s) == :trusted(last_key), "the last row held still")

  timed("delete every row", 1, _ => list.update([], now + 2s))
  check(list.waiting() == row_count, "every row became a placeholder")
  check(list.click(last, now + 3s) == :deleted, "the last row can't be activated")

  list.update(ordering, now + 3s)
  timed("catch up", 1, _ => list.tick(now + 1m))
  check(list.rows().map(row => (row.key, row.content)) == ordering, "the list caught up")
}

fn with_mixed_heights() {
  now = Clock.monotonic()
  var rng = random.new(1)
  var ordering = List.filled_by(row_count, i => ("row {i}", i, OwnHeight.of(rng.below(200))))
  var list = LiveList<Text, Int>.new(Layout { width: 400, row_height: 30 })
  list.update_with_heights(ordering, now)

  // This is the slowest kind of update: the rows can't flow, so they all have to stay.
  total = list.total_height()
  last = Point { x: 0, y: total - 1 }
  last_key = ordering[row_count - 1].0
  list.move_pointer(last, now + 1s)
  ordering[0].2 = 1_000_000_000
  rng.shuffle(edit ordering)
  timed("mixed update", 10, _ => list.update_with_heights(ordering, now + 1s))
  check(list.total_height() == total and list.rows()[0].key == "row 0", "every row stayed")
  timed(
    "mixed move_pointer",
    100_000,
    i => list.move_pointer(Point { ..last, x: i % 400 }, now + 1s),
  )
  timed("place_of and position_at", row_count, position => {
    place = list.place_of(position) else panic("a row has no place")
    check(list.position_at(place.top) == position, "each row is at its top")
  })

  check(list.click(last, now + 2s) == :trusted(last_key), "the last row held still")

  list.move_focus(last_key, now + 2s)
  timed("new row height", 1, _ => list.resize(Layout { width: 400, row_height: 20 }, now + 3s))
  timed("mixed catch up", 1, _ => list.tick(now + 1m))
  check(list.rows().map(row => row.key) == ordering.map(item => item.0), "the list caught up")
  check(list.total_height() == ordering.sum(item => Int(item.2 else 20)), "no height is waiting")
}

// A pointer on the last row makes for the slowest request, since all the rows have to stay.
fn ask_with_pointer(is_on_row: Bool) {
  now = Clock.monotonic()
  var rng = random.new(1)
  var ordering = List.filled_by(row_count, i => ("row {i}", i, OwnHeight.of(rng.below(200))))
  var list = LiveList<Text, Int>.new(Layout { width: 400, row_height: 30 })
  list.update_with_heights(ordering, now)

  (x, place) = if is_on_row { (0, "on the last row") } else { (410, "beside the list") }
  list.move_pointer(Point { x, y: list.total_height() - 1 }, now + 1s)
  first_keys = ordering.map(item => item.0)
  ordering[0].2 = 1_000_000_000
  rng.shuffle(edit ordering)
  var lists = List.filled(10, list)
  timed("update, {place}", lists.size, i => lists[i].update_with_heights(ordering, now + 1s))
  timed("show_waiting, {place}", lists.size, i => lists[i].show_waiting(now + 2s))

  keys = lists[0].rows().map(row => row.key)
  if is_on_row {
    check(keys == first_keys, "every row stayed")
  } else {
    check(keys == ordering.map(item => item.0) and lists[0].waiting() == 0, "the list caught up")
  }
}

// The pointer slips from the last row to the first, so the held rows are as far apart as can be.
fn press_and_slip() {
  now = Clock.monotonic()
  var ordering = List.filled_by(row_count, i => ("row {i}", i))
  var list = LiveList<Text, Int>.new(Layout { width: 400, row_height: 30 })
  list.update(ordering, now)

  last = Point { x: 0, y: 30 * row_count - 1 }
  last_key = ordering[row_count - 1].0
  timed("press", 100_000, _ => list.press(last, now + 1s))
  list.move_pointer(Point { x: 0, y: 0 }, now + 1s)
  ordering.reverse()
  timed("update, pressed", 10, _ => list.update(ordering, now + 1s))
  timed("report_shift", 100_000, i => list.report_shift(now + 2s, Point { x: 0, y: i }))
  timed(
    "widen",
    100_000,
    i => list.resize(Layout { width: 400 + i % 400, row_height: 30 }, now + 2s),
  )
  check(list.rows()[row_count - 1].key == last_key, "the pressed row held still")

  timed("expire", 1, _ => list.tick(now + 31s))
  check(list.rows().map(row => (row.key, row.content)) == ordering, "the list caught up")
  timed("owed click", 100_000, _ => {
    check(list.click(last, now + 1m) == :just_arrived("row 0"), "each release is flagged")
  })

  check(list.click(last, now + 1m) == :trusted("row 0"), "no release is still owed")
}
