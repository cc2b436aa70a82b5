// Asking to see the waiting changes.

import holdstill { Layout, Point }
import ../helpers { Letters, at, drawn, give, held, layout, picture, point }

fn a_to_e() -> Letters {
  var list = Letters.new(layout)
  give(edit list, "A B C D E", 0)
  list
}

fn shows(list: Letters, letters: Str, waiting: Int = 0) -> Bool {
  picture(list.rows()) == letters and list.waiting() == waiting
}

test "a sort shows at once, and later orderings are held back as usual" {
  var list = a_to_e()
  expect list.click(point(-10), at(2000)) == :missed and held(list) == "A"
  give(edit list, "E D C B A", 2010)
  expect shows(list, "AEDCB", waiting: 1)
  list.show_waiting(at(2020))
  expect shows(list, "EDCBA") and list.next_tick() == at(5000)

  give(edit list, "A B C D E", 2100)
  expect shows(list, "EABCD", waiting: 1) and held(list) == "E"
  list.tick(at(5000))
  expect shows(list, "ABCDE")
}

test "the rows that asking moves arrive then, and the others keep their times" {
  var list = a_to_e()
  _ = list.click(point(-10), at(2000))
  give(edit list, "B A C D E", 2010)
  list.show_waiting(at(3000))
  match each(0..3) {
    0 => expect list.click(point(75), at(3100)) == :trusted('C')
    1 => expect list.click(point(15), at(3500)) == :just_arrived('B')
    else => expect list.click(point(15), at(3501)) == :trusted('B')
  }
}

test "asking gives rows their latest heights, and removes placeholders" {
  var list = a_to_e()
  list.move_pointer(Point { x: 410, y: 45 }, at(2000))
  give(edit list, "A60 C D", 2100)
  expect drawn(list) == "A30 (B30) C30 D30" and list.waiting() == 2
  list.show_waiting(at(2200))
  expect drawn(list) == "A60 C30 D30" and list.waiting() == 0
}

test "asking moves the rows in the pointer's path" {
  var list = a_to_e()
  list.move_pointer(point(-50), at(1900))
  list.move_pointer(point(-30), at(2000))
  _ = list.click(point(-30), at(2050))
  expect held(list) == "ABCD"
  give(edit list, "E D C B A", 2060)
  expect shows(list, "ABCDE", waiting: 4)
  list.show_waiting(at(2070))
  expect shows(list, "EDCBA")
}

test "asking moves the rows near the focus" {
  var list = a_to_e()
  list.move_focus('C', at(2000))
  give(edit list, "E D C B A", 2100)
  expect shows(list, "EBCDA", waiting: 2)
  list.show_waiting(at(2200))
  expect shows(list, "EDCBA") and list.next_tick() == at(12_000)
  expect list.activate('C', at(2300)) == :trusted('C')
}

test "asking with nothing waiting leaves the rows as they were" {
  var list = a_to_e()
  list.show_waiting(at(2000))
  expect list.rows() == a_to_e().rows() and list.next_tick() is none
  expect list.click(point(15), at(2100)) == :trusted('A')
}

test "asking lets go of kept rows, but only if changes are waiting" {
  var list = a_to_e()
  list.move_pointer(point(75), at(2000))
  list.move_pointer(Point { x: 900, y: 75 }, at(2100))
  list.show_waiting(at(2200))
  expect held(list) == "BCD" and list.next_tick() == at(2600)
  give(edit list, "E", 2300)
  list.show_waiting(at(2400))
  expect shows(list, "E") and held(list) == "" and list.next_tick() is none
}

test "a click is still judged by a press from before the request" {
  var list = a_to_e()
  list.press(point(15), at(2000))
  list.move_pointer(point(-10), at(2050))
  give(edit list, "B A C D E", 2100)
  list.show_waiting(at(2200))
  expect shows(list, "ABCDE", waiting: 1) and list.next_tick() == at(32_000)
  if each(false, true) {
    expect list.click(point(15), at(9000)) == :trusted('A')
  } else {
    expect list.click(point(75), at(9000)) == :missed
  }
}

test "asking leaves the row under the pointer, so a click on it is trusted" {
  var list = a_to_e()
  list.move_pointer(point(45), at(2000))
  give(edit list, "E D C B60 A", 2100)
  list.show_waiting(at(2200))
  expect drawn(list) == "E30 B30 D30 C30 A30" and list.waiting() == 1
  expect list.click(point(45), at(2300)) == :trusted('B')
}

test "asking leaves the focused row, and the rest waits until the focus lapses" {
  var list = a_to_e()
  list.move_focus('B', at(2000))
  give(edit list, "E D C B A", 2100)
  list.show_waiting(at(2200))
  expect shows(list, "EBDCA", waiting: 1) and list.next_tick() == at(12_000)
  list.tick(at(12_000))
  expect shows(list, "EDCBA")
}

test "asking leaves a placeholder that's under the pointer or has the focus" {
  var list = a_to_e()
  list.move_pointer(point(15), at(2000))
  list.move_focus('C', at(2000))
  give(edit list, "E", 2100)
  list.show_waiting(at(2200))
  expect shows(list, "(A)E(C)", waiting: 2)
  expect list.click(point(15), at(2300)) == :deleted and list.activate('C', at(2300)) == :deleted
}

test "asking leaves the rows above the pointer's if its top depends on them" {
  var list = a_to_e()
  list.move_pointer(point(75), at(2000))
  give(edit list, "A60 B C E D", 2100)
  list.show_waiting(at(2200))
  expect drawn(list) == "A30 B30 C30 E30 D30" and list.waiting() == 1
}

test "asking leaves no row for a pointer that has lapsed, or whose list is hidden" {
  var list = a_to_e()
  list.move_pointer(point(15), at(2000))
  list.move_focus('C', at(2000))
  give(edit list, "E D C B A", 2100)
  (width, ms) = each((400, 5000), (0, 2300))
  list.resize(Layout { ..layout, width }, at(2200))
  list.show_waiting(at(ms))
  expect shows(list, "EDCBA")
}

test "asking leaves no row for a focus that has lapsed" {
  var list = a_to_e()
  list.move_focus('A', at(2000))
  list.press(point(-10), at(2000))
  give(edit list, "E D C B A", 2100)
  list.show_waiting(at(11_999))
  expect shows(list, "AEDCB", waiting: 1)
  list.show_waiting(at(12_000))
  expect shows(list, "EDCBA")
}
