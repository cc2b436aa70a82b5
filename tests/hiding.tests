// Lists that are hidden, by a width of 0.

import ../helpers { a_to_f, at, hidden, is_at_rest, layout, level_with_c, ordering, picture }

test "a pointer holds nothing in a hidden list, and its click is flagged as the list appears" {
  var list = a_to_f()
  list.resize(hidden, at(1000))
  list.move_pointer(level_with_c(10), at(2000))
  list.update(ordering("FEDCBA"), at(2100))
  expect is_at_rest(list, "FEDCBA")
  list.resize(layout, at(3000))
  expect list.click(level_with_c(10), at(3100)) == :just_arrived('D')
}

test "a pressed row that's replaced while the list is hidden doesn't give a trusted click" {
  var list = a_to_f()
  list.press(level_with_c(10), at(2000))
  list.update(ordering("FEDCBA"), at(2100))
  list.resize(hidden, at(2200))
  list.resize(layout, at(2300))
  expect list.click(level_with_c(10), at(9000)) == :just_arrived('D')
}

test "the focus still holds rows in a hidden list" {
  var list = a_to_f()
  list.move_focus('C', at(1000))
  list.resize(hidden, at(2000))
  list.update(ordering("FEDCBA"), at(2100))
  expect picture(list.rows()) == "FBCDEA" and list.next_tick() == at(11_000)
}
