// The keyboard focus, and rows that are activated by their keys.

import ../helpers { at, held, ordering, over, picture, showing }

test "the focused row and its neighbors are held until the focus leaves or lapses" {
  var list = showing("abcdefg")
  list.move_focus('c', at(0))
  list.update(ordering("gfedcba"), at(9999))
  expect picture(list.rows()) == "gbcdfea"
  match each(0..3) {
    0 => list.remove_focus(at(9999))
    1 => list.move_focus('x', at(9999))
    else => list.tick(at(10_000))
  }

  expect picture(list.rows()) == "gfedcba"
}

test "the pointer and the focus each hold their own rows" {
  var list = showing("abcdefg")
  list.move_focus('a', at(0))
  list.move_pointer(over(6), at(0))
  expect held(list) == "abfg"
  list.update(ordering("gfedcba"), at(1))
  list.remove_pointer(at(2))
  expect picture(list.rows()) == "abedcfg"
  list.remove_focus(at(3))
  expect picture(list.rows()) == "gfedcba"
}

test "the keyboard gets the same verdicts as a click" {
  var list = showing("abc")
  list.move_focus('a', at(0))
  list.update(ordering("xb"), at(0))
  expect picture(list.rows()) == "(a)bx"
  expect list.activate('a', at(1)) == :deleted
  expect list.activate('b', at(1)) == :trusted('b')
  expect list.activate('x', at(1)) == :just_arrived('x')
  expect list.activate('c', at(1)) == :missed
}

test "activating a row gives it the focus" {
  var list = showing("abcdefg")
  list.move_focus('a', at(0))
  expect list.activate('e', at(5000)) == :trusted('e')
  expect held(list) == "def" and list.next_tick() == at(15_000)
}
