// Shifts, which move the whole list on screen, whether by a resize or as the program reports.

import holdstill { Layout, Point }
import ../helpers {
  Letters, a_to_f, at, give, held, hidden, is_at_rest, layout, level_with_c, on_c, ordering, over,
  picture, point, reversed_under_pointer, showing, ten_high,
}

test "a click on a row that a resize has just brought under the pointer is flagged" {
  var list = showing("abc")
  list.move_pointer(over(2), at(0))
  list.resize(Layout { ..ten_high, row_height: 20 }, at(100))
  expect list.click(over(2), at(110)) == :just_arrived('b')
}

// Returns a list whose rows got shorter at 2100, which took the pointer from C to D.
fn shrunk_under_pointer() -> Letters {
  var list = a_to_f()
  list.move_pointer(on_c, at(2000))
  list.resize(Layout { ..layout, row_height: 20 }, at(2100))
  list
}

test "a press just after a new row height is flagged, however late it's handled or released" {
  var list = shrunk_under_pointer()
  (handled, released) = each((2200, 2280), (2200, 9000), (8000, 9000))
  list.press(on_c, at(handled), made_at: at(2200))
  expect list.click(on_c, at(released)) == :just_arrived('D')
}

test "a shift flags clicks for exactly one reaction time" {
  var list = shrunk_under_pointer()
  if each(false, true) {
    expect list.click(on_c, at(2600)) == :just_arrived('D')
  } else {
    expect list.click(on_c, at(2601)) == :trusted('D')
  }
}

test "a shift doesn't affect the keyboard, or the rows' own times" {
  var list = shrunk_under_pointer()
  expect list.rows() == a_to_f().rows()
  expect list.activate('D', at(2200)) == :trusted('D')
}

test "a shift outranks an edit, but not a deletion or a miss" {
  var list = shrunk_under_pointer()
  list.update(ordering("ABCDEF", content: 1), at(2150))
  expect list.click(on_c, at(2200)) == :just_arrived('D')
  list.update(ordering("ABCEF"), at(2250))
  expect list.click(on_c, at(2300)) == :deleted
  expect list.click(level_with_c(400), at(2350)) == :missed
}

test "a smaller width or a new margin isn't a shift, but showing a hidden list is" {
  var list = a_to_f()
  list.resize(Layout { ..layout, width: 380, margin: 10 }, at(2100))
  expect list.click(on_c, at(2200)) == :trusted('C')
  list.resize(hidden, at(2300))
  list.resize(layout, at(3000))
  expect list.click(on_c, at(3100)) == :just_arrived('C')
}

test "a shift that the program reports flags a click" {
  var list = a_to_f()
  list.report_shift(at(2100))
  expect list.click(on_c, at(2200)) == :just_arrived('C')
}

test "a shift that's reported after a press doesn't count against its click" {
  var list = a_to_f()
  list.press(on_c, at(2000))
  list.report_shift(at(2100))
  expect list.click(on_c, at(2200)) == :trusted('C')
  expect list.click(on_c, at(2300)) == :just_arrived('C')
}

test "a shift that's reported before a press counts, even if the press was made first" {
  var list = a_to_f()
  list.report_shift(at(2100))
  list.press(on_c, at(3000), made_at: at(2000))
  if each(false, true) { list.report_shift(at(3005)) }
  expect list.click(on_c, at(3010)) == :just_arrived('C')
}

test "a reported shift also acts as a tick" {
  var list = reversed_under_pointer()
  list.report_shift(at(2999))
  expect picture(list.rows()) == "gbcdfea"
  list.report_shift(at(3000))
  expect picture(list.rows()) == "gfedcba" and list.next_tick() is none
}

test "a program's own shifts don't wake a parked pointer" {
  var list = a_to_f()
  list.move_pointer(point(75), at(1000))
  list.report_shift(at(60_000), point(85))
  give(edit list, "F E D B A", 60_100)
  expect is_at_rest(list, "FEDBA")
  list.report_shift(at(62_000), point(75))
  give(edit list, "A B D E F", 62_100)
  expect is_at_rest(list, "ABDEF")
}

test "a shift moves an active pointer, but adds nothing to its timeout or its speed" {
  var list = a_to_f()
  list.move_pointer(point(45), at(2000))
  list.report_shift(at(2100), point(105))
  expect held(list) == "CDE" and list.next_tick() == at(5000)
  list.move_pointer(point(106), at(2200))
  expect held(list) == "CDE" and list.next_tick() == at(5200)
  expect list.click(point(106), at(2300)) == :just_arrived('D')
}

test "a hand's speed is measured across shifts, however far they go" {
  var list = a_to_f()
  list.move_pointer(point(0), at(2000))
  list.move_pointer(point(1), at(2010))
  list.report_shift(at(2011), point(each(Int.min_value(), 100, Int.max_value())))
  list.report_shift(at(2012), point(60))
  list.move_pointer(point(61), at(2020))
  expect held(list) == "BCDE"
  list.report_shift(at(2030), point(31))
  expect held(list) == "ABCD"
}

test "a shift that takes the pointer off the rows keeps none" {
  var list = a_to_f()
  list.move_pointer(point(75), at(2000))
  give(edit list, "F E D C B A", 2100)
  list.report_shift(at(2200), point(900))
  expect is_at_rest(list, "FEDCBA")
}

test "rows that were already kept outlast a shift, unless it puts rows in the pointer's path" {
  var list = a_to_f()
  list.move_pointer(point(75), at(2000))
  list.move_pointer(point(900), at(2001))
  list.report_shift(at(2100), point(800))
  expect held(list) == "BCD" and list.next_tick() == at(2501)
  list.report_shift(at(2200), point(190))
  expect held(list) == "F"
  list.report_shift(at(2300), point(800))
  expect is_at_rest(list, "ABCDEF")
}

test "a shift's point is ignored if there's no pointer" {
  var list = a_to_f()
  list.report_shift(at(2000), point(75))
  give(edit list, "F E D C B A", 2100)
  expect is_at_rest(list, "FEDCBA")
}

test "a press is flagged for the reaction time after the list widens under the pointer" {
  var list = a_to_f()
  beside = Point { x: 600, y: 75 }
  list.move_pointer(beside, at(2000))
  list.resize(Layout { ..layout, width: 800 }, at(2100))
  ms = each(2150, 2600, 2601)
  list.press(beside, at(ms))
  expect list.click(beside, at(ms + 50))
    == if ms <= 2600 { :just_arrived('C') } else { :trusted('C') }
}
