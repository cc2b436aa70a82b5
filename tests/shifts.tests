// Shifts that bring another part of the list under the pointer.

import holdstill { Point }
import ../helpers { at }
import ./letters { Letters, a_to_f, give, is_at_rest, point }

// Makes the calls that README.md says to.
fn shift(edit list: Letters, to: Point, ms: Int) {
  list.report_shift(at(ms))
  list.move_pointer(to, at(ms))
}

test "a program's own shifts don't wake a parked pointer" {
  var list = a_to_f()
  list.move_pointer(point(75), at(1000))
  shift(edit list, point(85), 60_000)
  give(edit list, "F E D B A", 60_100)
  expect is_at_rest(list, "FEDBA")
  shift(edit list, point(75), 62_000)
  give(edit list, "A B D E F", 62_100)
  expect is_at_rest(list, "ABDEF")
}
