// Presses: how they're judged and canceled, and those that overlap, slip off their rows or expire.

import holdstill { Layout, Options, Point }
import ../helpers {
  Letters, a_to_f, at, drawn, give, held, hidden, is_at_rest, layout, on_c, ordering, over, picture,
  point, reversed_under_pointer, showing,
}

test "a pressed pointer holds its row for longer than the pointer's timeout" {
  var list = showing("abc")
  list.press(over(0), at(0))
  list.update(ordering("cba"), at(28_000))
  expect list.click(over(0), at(29_000)) == :trusted('a')
  list.tick(at(32_000))
  expect picture(list.rows()) == "cba"
}

test "a slow click is judged by when the button went down" {
  var list = showing("abc")
  list.update(ordering("cba"), at(0))
  list.press(over(0), at(100))
  expect list.click(over(0), at(2000)) == :just_arrived('c')
}

test "a row that's deleted while it's pressed can't be activated" {
  var list = showing("abc")
  list.press(over(0), at(0))
  list.update(ordering("bc"), at(10))
  expect list.click(over(0), at(20)) == :deleted
}

test "a drag from one row to another isn't a click" {
  var list = showing("abc")
  list.press(over(each(0, 5)), at(0))
  expect list.click(over(1), at(100)) == :missed
}

test "a drag from one row to another isn't a click, even if it goes out of the window" {
  var list = showing("abc")
  list.press(over(0), at(0))
  list.remove_pointer(at(100))
  list.move_pointer(over(2), at(200))
  expect list.click(over(2), at(300)) == :missed
}

test "a click is judged by its press, even if the pointer left in between" {
  var list = showing("abc")
  list.update(ordering("cba"), at(0))
  list.press(over(0), at(100))
  list.remove_pointer(at(200))
  expect list.click(over(0), at(2000)) == :just_arrived('c')
}

test "a touch that's canceled or removed lets go" {
  var list = reversed_under_pointer()
  list.press(over(2), at(1))
  if each(false, true) { list.cancel_pointer(at(2)) } else { list.remove_pointer(at(2)) }
  expect picture(list.rows()) == "gfedcba"
}

test "a touch that's canceled doesn't spoil a later click" {
  var list = a_to_f()
  list.press(Point { x: 100, y: 15 }, at(1000))
  list.cancel_pointer(at(1100))
  expect list.click(on_c, at(60_000)) == :trusted('C')
}

test "a press outlasts its pointer until it's canceled" {
  var list = a_to_f()
  list.press(Point { x: 100, y: 15 }, at(1000))
  list.remove_pointer(at(1100))
  if each(false, true) {
    list.cancel_pointer(at(1200))
    expect list.click(on_c, at(60_000)) == :trusted('C')
  } else {
    expect list.click(on_c, at(60_000)) == :missed
  }
}

// Returns a list in which one finger pressed F 100 ms after it arrived, and another then pressed A.
fn with_two_fingers_down() -> Letters {
  var list = a_to_f()
  give(edit list, "A B C D F E", 2000)
  list.press(point(135), at(2100))
  list.press(point(15), at(2150))
  list
}

test "a second finger doesn't get a hasty press trusted" {
  var list = with_two_fingers_down()
  if each(false, true) {
    list.cancel_pointer(at(2200))
  } else {
    expect list.click(point(15), at(2200)) == :trusted('A')
  }

  if each(false, true) {
    list.press(point(15), at(2300))
    expect list.click(point(15), at(2350)) == :trusted('A')
  }

  expect list.click(point(135), at(2550)) == :just_arrived('F')
  expect list.click(point(135), at(2700)) == :trusted('F')
}

test "each click or cancel with no press settles one release, whatever its verdict" {
  var list = a_to_f()
  for _ in 0..6 { list.press(point(15), at(2000)) }
  give(edit list, "A C D E F", 2100, content: 1)
  expect list.click(point(15), at(2200)) == :just_edited('A')
  expect list.click(point(15), at(2210)) == :just_arrived('A')
  expect list.click(point(45), at(2220)) == :deleted
  expect list.click(point(-1), at(2230)) == :missed
  list.cancel_pointer(at(2240))
  expect list.click(point(15), at(9000)) == :just_arrived('A')
  expect list.click(point(15), at(9010)) == :trusted('A')
}

// Returns a list in which C was pressed, and the pointer had slipped off it when this ordering
// came.
fn slipped(ordering: Str = "A C B D E F") -> Letters {
  var list = a_to_f()
  list.move_pointer(point(75), at(2000))
  list.press(point(75), at(2600))
  list.move_pointer(point(115), at(2700))
  give(edit list, ordering, 2800)
  list
}

test "a pressed row stays while the pointer slips off it, even through a request" {
  var list = slipped()
  expect picture(list.rows()) == "ABCDEF" and held(list) == "CDEF" and list.waiting() == 1
  if each(false, true) { list.show_waiting(at(2850)) }
  list.move_pointer(point(75), at(2900))
  expect list.click(point(75), at(3000)) == :trusted('C')
}

test "a pressed row that's deleted while the pointer is off it leaves a placeholder" {
  var list = slipped("A B D E F")
  list.move_pointer(point(75), at(2900))
  expect list.click(point(75), at(3000)) == :deleted
}

test "removing the pointer or hiding the list lets go of a pressed row for good" {
  var list = slipped()
  if each(false, true) { list.remove_pointer(at(2850)) } else { list.resize(hidden, at(2850)) }

  expect is_at_rest(list, "ACBDEF")
  list.resize(layout, at(2900))
  list.move_pointer(point(165), at(2900))
  expect held(list) == "EF"
}

test "only the row of the last press is held, and only until its click" {
  var list = a_to_f(Options { look_ahead: 0s })
  list.press(point(15), at(2000))
  list.press(point(135), at(2100))
  list.move_pointer(point(900), at(2200))
  expect held(list) == "E"
  expect list.click(point(900), at(2300)) == :missed and held(list) == ""
}

// Returns a list that was reversed just after C was pressed at 2000.
fn reversed_while_pressed() -> Letters {
  var list = a_to_f()
  list.press(point(75), at(2000))
  give(edit list, "F E D C B A", 2100)
  list
}

test "the list catches up 30 seconds after a press whose release never comes" {
  var list = reversed_while_pressed()
  expect picture(list.rows()) == "FBCDEA" and list.next_tick() == at(32_000)
  list.tick(at(31_999))
  expect picture(list.rows()) == "FBCDEA" and list.next_tick() == at(32_000)
  list.tick(at(32_000))
  expect is_at_rest(list, "FEDCBA")
}

test "moving doesn't put off a press's expiry" {
  var list = reversed_while_pressed()
  list.move_pointer(Point { x: 900, y: 75 }, at(31_000))
  expect list.next_tick() == at(31_500)
  list.tick(at(31_500))
  expect held(list) == "C" and list.next_tick() == at(32_000)
  list.tick(at(32_000))
  expect is_at_rest(list, "FEDCBA")
}

test "once a press expires, the pointer's timeout runs from its last use" {
  var list = reversed_while_pressed()
  list.move_pointer(point(76), at(31_000))
  expect list.next_tick() == at(32_000)
  list.tick(at(32_000))
  expect held(list) == "BCD" and list.next_tick() == at(34_000)
}

test "a press on no row asks for no tick of its own" {
  var list = a_to_f()
  list.press(point(-100), at(2000))
  expect list.next_tick() is none
  list.move_pointer(point(-10), at(31_000))
  expect held(list) == "A" and list.next_tick() == at(34_000)
}

test "a click is flagged if it's handled a press timeout after the call for its press" {
  var list = a_to_f()
  list.press(point(75), at(2000), made_at: at(each(2000, 1000)))
  match each(0..4) {
    0 => expect list.click(point(75), at(31_999)) == :trusted('C')
    1 => expect list.click(point(75), at(32_000)) == :just_arrived('C')
    2 => expect list.click(point(75), at(32_000), made_at: at(2100)) == :just_arrived('C')
    else => {
      list.remove_pointer(at(2100))
      list.report_shift(at(60_000))
      expect list.click(point(75), at(60_100)) == :just_arrived('C')
    }
  }
}

test "an expired press outranks an edit, but not a deletion or a miss" {
  var list = a_to_f(Options { press_timeout: 1s })
  list.press(point(75), at(2000))
  is_deleted = each(false, true)
  give(edit list, if is_deleted { "A B D E F" } else { "A B C D E F" }, 2900, content: 1)
  if each(false, true) {
    expect list.click(point(15), at(3000)) == :missed
  } else {
    expect list.click(point(75), at(3000)) == if is_deleted { :deleted } else { :just_arrived('C') }
  }
}

test "a press that never expires asks for no tick" {
  var list = a_to_f(Options { press_timeout: Duration.from_seconds(Int.max_value()) })
  list.press(point(75), at(2000))
  expect held(list) == "BCD" and list.next_tick() is none
}

test "a pointer still counts as pressed once its list has been hidden and shown" {
  var list = a_to_f()
  list.press(point(75), at(2000))
  list.resize(hidden, at(2100))
  list.resize(layout, at(2200))
  give(edit list, "F E D C B A", 10_000)
  expect picture(list.rows()) == "FBCDEA" and list.waiting() == 3
  expect list.next_tick() == at(32_000)
}

test "a pointer that's removed and comes back no longer counts as pressed" {
  var list = a_to_f()
  list.press(point(75), at(2000))
  list.remove_pointer(at(2100))
  list.move_pointer(point(75), at(2200))
  expect list.next_tick() == at(5200)
  give(edit list, "F E D C B A", 10_000)
  expect is_at_rest(list, "FEDCBA")
}

test "replacing an expired press leaves a release owed, which only flags a click with no press" {
  var list = a_to_f()
  list.press(point(75), at(2000))
  list.press(point(15), at(40_000))
  expect list.click(point(15), at(40_100)) == :trusted('A')
  expect list.activate('A', at(40_200)) == :trusted('A')
  expect list.click(point(15), at(40_300)) == :just_arrived('A')
  expect list.click(point(15), at(40_400)) == :trusted('A')
}

test "a pressed row is still held after a new row height takes it from under the pointer" {
  var list = reversed_while_pressed()
  list.resize(Layout { ..layout, row_height: 10 }, at(2200))
  expect drawn(list) == "F10 B10 C10 D10 E10 A10" and held(list) == "CA"
  expect list.click(point(25), at(2300)) == :trusted('C')
}

test "a pressed row is held until its click, even if a shift takes the pointer off the list" {
  var list = a_to_f()
  list.press(point(75), at(2000))
  list.report_shift(at(2100), point(900))
  give(edit list, "F E D C B A", 2200)
  expect picture(list.rows()) == "FECDBA" and held(list) == "C"
  expect list.waiting() == 1 and list.next_tick() == at(32_000)
  expect list.click(point(900), at(2300)) == :missed and is_at_rest(list, "FEDCBA")
}

test "a request leaves the pressed row, the pointer's and the focus's all at once" {
  var list = a_to_f()
  list.press(point(15), at(2000))
  list.move_pointer(point(75), at(2100))
  list.move_focus('E', at(2100))
  give(edit list, "F E D C B A", 2200)
  expect picture(list.rows()) == "ABCDEF" and list.waiting() == 5
  list.show_waiting(at(2300))
  expect picture(list.rows()) == "AFCDEB" and list.waiting() == 3
  expect list.next_tick() == at(12_100)
}

test "an empty ordering leaves placeholders down to a pressed row, until its press expires" {
  var list = a_to_f()
  list.press(point(165), at(2000))
  if each(false, true) {
    give(edit list, "", 31_999)
    expect picture(list.rows()) == "(A)(B)(C)(D)(E)(F)" and list.waiting() == 6
    expect list.next_tick() == at(32_000)
  } else {
    give(edit list, "", 32_000)
    expect is_at_rest(list, "") and list.total_height() == 0
  }
}
