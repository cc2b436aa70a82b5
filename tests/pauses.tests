// Rows that are kept while a hand pauses short of them.

import holdstill { Layout, Options, Point }
import ../helpers {
  Letters, a_to_f, at, held, hidden, is_at_rest, layout, level_with_c, on_c, ordering, over,
  picture, reversed_under_pointer, showing, ten_high,
}

test "a hand that pauses short of the margin doesn't let the list catch up" {
  var list = showing("abc")
  list.move_pointer(Point { x: 400, y: 5 }, at(0))
  list.move_pointer(Point { x: 131, y: 5 }, at(200))
  list.update(ordering("cba"), at(210))
  expect picture(list.rows()) == "abc"
  list.move_pointer(Point { x: 130, y: 5 }, at(300))
  expect picture(list.rows()) == "abc"
  expect list.click(Point { x: 95, y: 5 }, at(500)) == :trusted('a')
}

// Returns a list that was reversed during a reach for C, which paused outside the margin at 2300.
fn paused(options: Options = Options {}) -> Letters {
  var list = a_to_f(options)
  list.move_pointer(level_with_c(700), at(2000))
  list.move_pointer(level_with_c(500), at(2100))
  list.update(ordering("FEDCBA"), at(2150))
  list.move_pointer(level_with_c(441), at(2200))
  list.move_pointer(level_with_c(440), at(2300))
  list
}

test "a reach that goes on after a pause finds its row where it was" {
  var list = paused()
  expect picture(list.rows()) == "FBCDEA"
  expect held(list) == "BCD" and list.next_tick() == at(2800)
  list.move_pointer(level_with_c(380), at(2400))
  expect list.click(level_with_c(380), at(2500)) == :trusted('C')
}

test "a pause keeps rows for exactly one look-ahead, even if the pointer drifts" {
  var list = paused()
  list.move_pointer(level_with_c(445), at(2600))
  expect list.next_tick() == at(2800)
  list.tick(at(2799))
  expect picture(list.rows()) == "FBCDEA" and held(list) == "BCD"
  list.tick(at(2800))
  expect is_at_rest(list, "FEDCBA")
}

test "removing the pointer lets go of the kept rows, even if it comes back" {
  var list = paused()
  if each(false, true) { list.cancel_pointer(at(2400)) } else { list.remove_pointer(at(2400)) }
  expect is_at_rest(list, "FEDCBA")
  list.move_pointer(level_with_c(440), at(2410))
  expect is_at_rest(list, "FEDCBA")
}

test "kept rows are let go for good once the pointer's path holds rows again" {
  var list = paused()
  if each(false, true) {
    list.resize(Layout { ..layout, width: 500, margin: 0 }, at(2400))
    expect held(list) == "C"
    list.resize(layout, at(2410))
  } else {
    list.press(Point { x: 380, y: 170 }, at(2400))
    expect held(list) == "EA"
    _ = list.click(Point { x: 900, y: 170 }, at(2500))
  }

  expect is_at_rest(list, "FEDCBA")
}

test "an update that grows into the pointer's path leaves the kept rows, and then lets them go" {
  var list = showing("abc")
  list.move_pointer(over(0), at(0))
  list.move_pointer(over(5), at(1))
  list.update(ordering("fedcba"), at(2))
  expect picture(list.rows()) == "abfedc" and held(list) == "dc"
  if each(false, true) {
    list.update(ordering("fedcba"), at(3))
    expect picture(list.rows()) == "febadc"
  } else {
    // They don't come back when the path holds nothing again.
    list.resize(Layout { ..ten_high, width: 20 }, at(3))
    expect is_at_rest(list, "fedcba")
  }
}

test "kept rows are let go when the pointer lapses, even if it wakes before the tick" {
  var list = paused(Options { pointer_timeout: 200ms })
  expect list.next_tick() == at(2500)
  match each(0..4) {
    0 => list.tick(at(2500))
    1 => list.move_pointer(level_with_c(445), at(2500))
    2 => list.press(level_with_c(440), at(2500))
    else => _ = list.click(level_with_c(440), at(2500))
  }

  expect is_at_rest(list, "FEDCBA")
}

test "a pointer that had lapsed keeps nothing as it leaves, even if a tick was missed" {
  var list = reversed_under_pointer()
  list.move_pointer(Point { x: 500, y: 25 }, at(3000))
  expect is_at_rest(list, "gfedcba")
}

test "a pressed pointer's kept rows still ask for their tick" {
  var list = paused()
  list.press(level_with_c(440), at(2400))
  expect held(list) == "BCD" and list.next_tick() == at(2800)
  list.tick(at(2800))
  expect is_at_rest(list, "FEDCBA")
}

test "a look-ahead of 0 keeps nothing" {
  var list = a_to_f(Options { look_ahead: 0s })
  list.move_pointer(on_c, at(2000))
  list.update(ordering("FEDCBA"), at(2100))
  list.move_pointer(level_with_c(440), at(2200))
  expect is_at_rest(list, "FEDCBA")
}

test "an endless look-ahead keeps rows until the pointer lapses" {
  var list = a_to_f(Options { look_ahead: Duration.from_seconds(Int.max_value()) })
  list.move_pointer(on_c, at(2000))
  list.move_pointer(level_with_c(440), at(2200))
  expect held(list) == "BCD" and list.next_tick() == at(5200)
}

test "hiding a list lets go of its kept rows for good" {
  var list = paused()
  list.resize(hidden, at(2400))
  expect is_at_rest(list, "FEDCBA")
  list.resize(layout, at(2410))
  expect is_at_rest(list, "FEDCBA")
}
