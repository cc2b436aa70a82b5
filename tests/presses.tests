// Presses that overlap.

import ../helpers { at }
import ./letters { Letters, a_to_f, give, point }

// Returns a list in which one finger pressed F 100 ms after it arrived, and another then pressed A.
fn with_two_fingers_down() -> Letters {
  var list = a_to_f()
  give(edit list, "A B C D F E", 2000)
  list.press(point(135), at(2100))
  list.press(point(15), at(2150))
  list
}

test "a second finger doesn't get a hasty press trusted" {
  var list = with_two_fingers_down()
  if each(false, true) {
    list.cancel_pointer(at(2200))
  } else {
    expect list.click(point(15), at(2200)) == :trusted('A')
  }

  if each(false, true) {
    list.press(point(15), at(2300))
    expect list.click(point(15), at(2350)) == :trusted('A')
  }

  expect list.click(point(135), at(2550)) == :just_arrived('F')
  expect list.click(point(135), at(2700)) == :trusted('F')
}

test "each click or cancel with no press settles one release, whatever its verdict" {
  var list = a_to_f()
  for _ in 0..6 { list.press(point(15), at(2000)) }
  give(edit list, "A C D E F", 2100, content: 1)
  expect list.click(point(15), at(2200)) == :just_edited('A')
  expect list.click(point(15), at(2210)) == :just_arrived('A')
  expect list.click(point(45), at(2220)) == :deleted
  expect list.click(point(-1), at(2230)) == :missed
  list.cancel_pointer(at(2240))
  expect list.click(point(15), at(9000)) == :just_arrived('A')
  expect list.click(point(15), at(9010)) == :trusted('A')
}
