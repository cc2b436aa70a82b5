// Runs a very long list through each kind of call, and prints how long they take.

import holdstill { Layout, LiveList, Point }
import random

const row_count = 100_000

fn timed<E>(name: Str, count: Int, call: fn(Int) fails E) fails E {
  start = Clock.monotonic()
  for i in 0..count { call(i) }
  micros = F64((Clock.monotonic() - start).micros()) / F64(count)
  Console.print("{name}: {micros.to_fixed(2)} microseconds")
}

fn check(is_right: Bool, what: Str) {
  if not is_right { panic("expected that {what}") }
}

fn main() {
  now = Clock.monotonic()
  var rng = random.new(1)
  var ordering = List.filled_by(row_count, i => ("row {i}", i))
  var list = LiveList<Text, Int>.new(Layout { width: 400, row_height: 30 })
  list.update(ordering, now)

  last = Point { x: 0, y: 30 * row_count - 1 }
  last_key = ordering[row_count - 1].0
  list.move_pointer(last, now + 1s)
  rng.shuffle(edit ordering)
  timed("update", 10, _ => list.update(ordering, now + 1s))
  timed("move_pointer", 100_000, i => list.move_pointer(Point { ..last, x: i % 400 }, now + 1s))
  timed("move_focus", 100, _ => list.move_focus(last_key, now + 1s))
  check(list.click(last, now + 2s) == :trusted(last_key), "the last row held still")

  timed("delete every row", 1, _ => list.update([], now + 2s))
  check(list.waiting() == row_count, "every row became a placeholder")
  check(list.click(last, now + 3s) == :deleted, "the last row can't be activated")

  list.update(ordering, now + 3s)
  timed("catch up", 1, _ => list.tick(now + 1m))
  check(list.rows().map(row => (row.key, row.content)) == ordering, "the list caught up")
}
