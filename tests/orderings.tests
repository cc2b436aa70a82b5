// Taking new orderings, and counting the changes that wait.

import holdstill { DuplicateKey, Layout, Place }
import ../helpers {
  Letters, a_to_f, at, layout, ordering, over, picture, reversed_under_pointer, showing, ten_high,
}

test "a list that nobody is using follows each ordering" {
  var list = Letters.new(ten_high)
  expect picture(list.rows()) == ""
  for letters in ["abc", "cab", "xcb", ""] {
    list.update(ordering(letters), at(0))
    expect picture(list.rows()) == letters
  }
}

test "rows are drawn at the layout's row height, and follow a resize" {
  var list = a_to_f()
  expect list.place_of(2) == Place { top: 60, height: 30 } and list.place_of(6) is none
  expect list.total_height() == 180 and list.position_at(75) == 2
  list.resize(Layout { ..layout, row_height: 20 }, at(1))
  expect list.place_of(2) == Place { top: 40, height: 20 }
  expect list.total_height() == 120 and list.position_at(75) == 3
}

test "an ordering with a repeated key is refused, and changes nothing" {
  var list = reversed_under_pointer()
  expect list.update(ordering("cbxb"), at(9000)) fails DuplicateKey { position: 3 }
  expect list == reversed_under_pointer()
}

test "each move or removal that's being held back counts once" {
  var list = showing("abcdefg")
  list.move_pointer(over(2), at(0))
  for (letters, count) in [
    ("xabcdefg", 1),
    ("abcdefgx", 0),
    ("acdefg", 1),
    ("abdefgc", 1),
    ("", 4),
  ] {
    list.update(ordering(letters, content: count), at(1))
    expect list.waiting() == count
  }

  list.remove_pointer(at(2))
  expect list.waiting() == 0
}
