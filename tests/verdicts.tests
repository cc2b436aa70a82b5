// The verdicts on clicks, as rows arrive, change and are deleted.

import holdstill { LiveList, Point }
import ../helpers { at, ordering, over, picture, reversed_under_pointer, showing, ten_high }

test "a click on a held row is trusted, however the ordering has changed" {
  var list = reversed_under_pointer()
  expect list.click(over(2), at(1)) == :trusted('c')
}

test "a click on a row that was added or moved within the reaction time is flagged" {
  var list = showing("abc")
  list.update(ordering("axb"), at(0))
  expect list.click(over(0), at(0)) == :trusted('a')
  expect list.click(over(1), at(500)) == :just_arrived('x')
  expect list.click(over(2), at(500)) == :just_arrived('b')
  expect list.click(over(2), at(501)) == :trusted('b')
}

test "a row that left and came back has just arrived" {
  var list = showing("ab")
  if each(false, true) { list.move_pointer(over(0), at(0)) }
  list.update(ordering("b"), at(0))
  list.update(ordering("ab"), at(1000))
  expect list.click(over(0), at(1100)) == :just_arrived('a')
}

test "a row that moves as the list catches up arrives then" {
  var list = reversed_under_pointer()
  list.tick(at(5000))
  expect list.click(over(2), at(5100)) == :just_arrived('e')
}

test "a click is judged against what's on screen, even if a tick was missed" {
  var list = reversed_under_pointer()
  expect list.click(over(2), at(60_000)) == :trusted('c')
  expect picture(list.rows()) == "gbcdfea"
}

test "a click that's handled late is judged by when it was made" {
  var list = showing("ab")
  list.update(ordering("ba"), at(100))
  list.tick(at(2000))
  expect list.click(over(0), at(90)) == :just_arrived('b')
}

test "rows that move when a late input lets the list catch up don't arrive before that" {
  // The program stalls until 1000. The pointer leaves at 100, and is back to click on the c at 700.
  var list = reversed_under_pointer()
  if each(false, true) {
    list.remove_pointer(at(1000))
  } else {
    list.move_pointer(Point { x: 400, y: 25 }, at(0))
    expect picture(list.rows()) == "gbcdfea"
    list.move_pointer(Point { x: 500, y: 25 }, at(1000), made_at: at(100))
  }

  expect list.click(over(2), at(1000), made_at: at(700)) == :just_arrived('e')
  expect list.click(over(2), at(1500)) == :just_arrived('e')
  expect list.click(over(2), at(1501)) == :trusted('e')
}

test "an input isn't taken to have happened after it was handled" {
  var list = showing("ab")
  list.update(ordering("ba"), at(0))
  expect list.click(over(0), at(100), made_at: at(9000)) == :just_arrived('b')
  expect list.activate('b', at(100), made_at: at(9000)) == :just_arrived('b')
}

test "a click on a row whose content has just changed gets its own verdict" {
  var list = showing("ab")
  list.update(ordering("ab", content: 1), at(0))
  list.update(ordering("ab", content: 1), at(400))
  expect list.click(over(0), at(500)) == :just_edited('a')
  expect list.click(over(0), at(501)) == :trusted('a')
}

test "a NaN counts as edited by every update, and a change from 0.0 to -0.0 doesn't" {
  nan = 0.0 / 0.0
  var list = LiveList<Char, F64>.new(ten_high)
  list.update([('a', nan), ('b', 0.0)], at(0))
  list.update([('a', nan), ('b', -0.0)], at(1000))
  expect list.click(over(1), at(1000)) == :trusted('b')
  expect list.click(over(0), at(1500)) == :just_edited('a')
  expect list.click(over(0), at(1501)) == :trusted('a')
}

test "a NaN counts as edited when the list catches up too" {
  nan = 0.0 / 0.0
  var list = LiveList<Char, F64>.new(ten_high)
  list.update([('a', nan), ('b', 0.0), ('c', 0.0)], at(0))
  list.move_pointer(over(1), at(0))
  list.update([('a', nan), ('c', 0.0), ('b', 0.0)], at(0))
  list.tick(at(5000))
  expect list.click(over(0), at(5001)) == :just_edited('a')
}

test "a double click that deletes a row doesn't delete the next one too" {
  var list = showing("abc")
  expect list.click(over(0), at(0)) == :trusted('a')
  list.update(ordering("bc"), at(50))
  expect list.click(over(0), at(each(150, 2000))) == :deleted
}

test "a click beside or below the rows misses" {
  var list = showing("abc")
  expect list.click(each(over(-1), over(3), Point { x: 100, y: 5 }), at(0)) == :missed
}
