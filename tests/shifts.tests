// Shifts that bring another part of the list under the pointer.

import holdstill { Layout, Point }
import ../helpers { a_to_f, at, give, held, is_at_rest, layout, point }

test "a program's own shifts don't wake a parked pointer" {
  var list = a_to_f()
  list.move_pointer(point(75), at(1000))
  list.report_shift(at(60_000), point(85))
  give(edit list, "F E D B A", 60_100)
  expect is_at_rest(list, "FEDBA")
  list.report_shift(at(62_000), point(75))
  give(edit list, "A B D E F", 62_100)
  expect is_at_rest(list, "ABDEF")
}

test "a shift moves an active pointer, but adds nothing to its timeout or its speed" {
  var list = a_to_f()
  list.move_pointer(point(45), at(2000))
  list.report_shift(at(2100), point(105))
  expect held(list) == "CDE" and list.next_tick() == at(5000)
  list.move_pointer(point(106), at(2200))
  expect held(list) == "CDE" and list.next_tick() == at(5200)
  expect list.click(point(106), at(2300)) == :just_arrived('D')
}

test "a hand's speed is measured across shifts, however far they go" {
  var list = a_to_f()
  list.move_pointer(point(0), at(2000))
  list.move_pointer(point(1), at(2010))
  list.report_shift(at(2011), point(each(Int.min_value(), 100, Int.max_value())))
  list.report_shift(at(2012), point(60))
  list.move_pointer(point(61), at(2020))
  expect held(list) == "BCDE"
  list.report_shift(at(2030), point(31))
  expect held(list) == "ABCD"
}

test "a shift that takes the pointer off the rows keeps none" {
  var list = a_to_f()
  list.move_pointer(point(75), at(2000))
  give(edit list, "F E D C B A", 2100)
  list.report_shift(at(2200), point(900))
  expect is_at_rest(list, "FEDCBA")
}

test "rows that were already kept outlast a shift, unless it puts rows in the pointer's path" {
  var list = a_to_f()
  list.move_pointer(point(75), at(2000))
  list.move_pointer(point(900), at(2001))
  list.report_shift(at(2100), point(800))
  expect held(list) == "BCD" and list.next_tick() == at(2501)
  list.report_shift(at(2200), point(190))
  expect held(list) == "F"
  list.report_shift(at(2300), point(800))
  expect is_at_rest(list, "ABCDEF")
}

test "a shift's point is ignored if there's no pointer" {
  var list = a_to_f()
  list.report_shift(at(2000), point(75))
  give(edit list, "F E D C B A", 2100)
  expect is_at_rest(list, "FEDCBA")
}

test "a press is flagged for the reaction time after the list widens under the pointer" {
  var list = a_to_f()
  beside = Point { x: 600, y: 75 }
  list.move_pointer(beside, at(2000))
  list.resize(Layout { ..layout, width: 800 }, at(2100))
  ms = each(2150, 2600, 2601)
  list.press(beside, at(ms))
  expect list.click(beside, at(ms + 50))
    == if ms <= 2600 { :just_arrived('C') } else { :trusted('C') }
}
