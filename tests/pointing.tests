// Which rows the pointer holds, and when it lets them go.

import holdstill { Layout, Point }
import ../helpers { at, held, ordering, over, picture, reversed_under_pointer, showing, ten_high }

test "the rows at and beside the pointer are held" {
  list = reversed_under_pointer()
  expect picture(list.rows()) == "gbcdfea"
  expect held(list) == "bcd"
}

test "the list catches up once the pointer has rested" {
  var list = reversed_under_pointer()
  list.tick(at(2999))
  expect picture(list.rows()) == "gbcdfea"
  list.tick(at(3000))
  expect picture(list.rows()) == "gfedcba"
}

test "reporting the same point doesn't keep the pointer active" {
  var list = reversed_under_pointer()
  for ms in 0..=3000 by 100 { list.move_pointer(over(2), at(ms)) }
  expect picture(list.rows()) == "gfedcba"
}

test "the list catches up once the pointer is elsewhere" {
  var list = reversed_under_pointer()
  match each(0..3) {
    0 => list.remove_pointer(at(1))
    1 => {
      list.move_pointer(Point { x: 500, y: 25 }, at(1))
      expect held(list) == "bcd" and list.next_tick() == at(501)
      list.tick(at(501))
    }
    else => list.resize(Layout { ..ten_high, width: 20 }, at(1))
  }

  expect picture(list.rows()) == "gfedcba"
}

test "moving along the list moves no rows, and the next ordering frees those that were passed" {
  var list = reversed_under_pointer()
  list.move_pointer(over(6), at(2000))
  expect picture(list.rows()) == "gbcdfea"
  list.update(ordering("gfedcba"), at(2001))
  expect picture(list.rows()) == "gfdcbea"
}

test "a pointer that wakes up holds what's on screen, even if a tick was missed" {
  var list = reversed_under_pointer()
  list.move_pointer(Point { x: 51, y: 25 }, at(60_000))
  expect picture(list.rows()) == "gbcdfea"
}

test "a movement with an old timestamp still counts in full" {
  var list = showing("abc")
  list.tick(at(9000))
  list.move_pointer(over(0), at(0))
  list.update(ordering("cba"), at(11_999))
  expect picture(list.rows()) == "abc"
}

test "the rows that the pointer is heading for are held, and not those behind it" {
  var list = showing("abcdefghijklmnop")
  list.move_pointer(over(7), at(0))
  list.move_pointer(over(8), at(100))
  expect held(list) == "hijklmno"
  list.move_pointer(over(7), at(200))
  expect held(list) == "bcdefghi"
}

test "rows are held before a pointer reaches them from the side, but not long after it turns" {
  var list = showing("abcde")
  list.move_pointer(Point { x: 400, y: 25 }, at(0))
  expect held(list) == ""
  list.move_pointer(Point { x: 300, y: 25 }, at(100))
  expect held(list) == "bcd"
  list.move_pointer(Point { x: 350, y: 25 }, at(200))
  expect held(list) == "bcd"
  list.move_pointer(Point { x: 400, y: 25 }, at(700))
  expect held(list) == ""
}

test "clicking something beside the list doesn't hold rows that the pointer once headed for" {
  var list = showing("abc")
  button = Point { x: 300, y: 15 }
  list.move_pointer(Point { x: 400, y: 15 }, at(0))
  list.move_pointer(button, at(100))

  for ms in each(600, 60_000)..70_000 by 2000 {
    list.press(button, at(ms))
    expect held(list) == ""
    expect list.click(button, at(ms + 100)) == :missed
    list.update(ordering("cba"), at(ms + 200))
    expect picture(list.rows()) == "cba"
  }
}

test "a click on the way to the list doesn't let go of the rows ahead" {
  var list = showing("abc")
  list.move_pointer(Point { x: 400, y: 15 }, at(0))
  list.move_pointer(Point { x: 300, y: 15 }, at(100))
  expect list.click(Point { x: 300, y: 15 }, at(599)) == :missed
  expect held(list) == "abc"
}
