import ./helpers {
  Letters, a_to_f, at, held, layout, ordering, over, picture, reversed_under_pointer, showing,
  ten_high,
}

test "a list that nobody is using follows each ordering" {
  var list = Letters.new(ten_high)
  expect picture(list.rows()) == ""
  for letters in ["abc", "cab", "xcb", ""] {
    list.update(ordering(letters), at(0))
    expect picture(list.rows()) == letters
  }
}

test "rows are drawn at the layout's row height, and follow a resize" {
  var list = a_to_f()
  expect list.place_of(2) == Place { top: 60, height: 30 } and list.place_of(6) is none
  expect list.total_height() == 180 and list.position_at(75) == 2
  list.resize(Layout { ..layout, row_height: 20 }, at(1))
  expect list.place_of(2) == Place { top: 40, height: 20 }
  expect list.total_height() == 120 and list.position_at(75) == 3
}

test "an ordering with a repeated key is refused, and changes nothing" {
  var list = reversed_under_pointer()
  expect list.update(ordering("cbxb"), at(9000)) fails DuplicateKey { position: 3 }
  expect list == reversed_under_pointer()
}

test "a click on a held row is trusted, however the ordering has changed" {
  var list = reversed_under_pointer()
  expect list.click(over(2), at(1)) == :trusted('c')
}

test "a click on a row that was added or moved within the reaction time is flagged" {
  var list = showing("abc")
  list.update(ordering("axb"), at(0))
  expect list.click(over(0), at(0)) == :trusted('a')
  expect list.click(over(1), at(500)) == :just_arrived('x')
  expect list.click(over(2), at(500)) == :just_arrived('b')
  expect list.click(over(2), at(501)) == :trusted('b')
}

test "a row that left and came back has just arrived" {
  var list = showing("ab")
  if each(false, true) { list.move_pointer(over(0), at(0)) }
  list.update(ordering("b"), at(0))
  list.update(ordering("ab"), at(1000))
  expect list.click(over(0), at(1100)) == :just_arrived('a')
}

test "a row that moves as the list catches up arrives then" {
  var list = reversed_under_pointer()
  list.tick(at(5000))
  expect list.click(over(2), at(5100)) == :just_arrived('e')
}

test "a click is judged against what's on screen, even if a tick was missed" {
  var list = reversed_under_pointer()
  expect list.click(over(2), at(60_000)) == :trusted('c')
  expect picture(list.rows()) == "gbcdfea"
}

test "a click that's handled late is judged by when it was made" {
  var list = showing("ab")
  list.update(ordering("ba"), at(100))
  list.tick(at(2000))
  expect list.click(over(0), at(90)) == :just_arrived('b')
}

test "rows that move when a late input lets the list catch up don't arrive before that" {
  // The program stalls until 1000. The pointer leaves at 100, and is back to click on the c at 700.
  var list = reversed_under_pointer()
  if each(false, true) {
    list.remove_pointer(at(1000))
  } else {
    list.move_pointer(Point { x: 400, y: 25 }, at(0))
    expect picture(list.rows()) == "gbcdfea"
    list.move_pointer(Point { x: 500, y: 25 }, at(1000), made_at: at(100))
  }

  expect list.click(over(2), at(1000), made_at: at(700)) == :just_arrived('e')
  expect list.click(over(2), at(1500)) == :just_arrived('e')
  expect list.click(over(2), at(1501)) == :trusted('e')
}

test "an input isn't taken to have happened after it was handled" {
  var list = showing("ab")
  list.update(ordering("ba"), at(0))
  expect list.click(over(0), at(100), made_at: at(9000)) == :just_arrived('b')
  expect list.activate('b', at(100), made_at: at(9000)) == :just_arrived('b')
}

test "a click on a row whose content has just changed gets its own verdict" {
  var list = showing("ab")
  list.update(ordering("ab", content: 1), at(0))
  list.update(ordering("ab", content: 1), at(400))
  expect list.click(over(0), at(500)) == :just_edited('a')
  expect list.click(over(0), at(501)) == :trusted('a')
}

test "a NaN counts as edited by every update, and a change from 0.0 to -0.0 doesn't" {
  nan = 0.0 / 0.0
  var list = LiveList<Char, F64>.new(ten_high)
  list.update([('a', nan), ('b', 0.0)], at(0))
  list.update([('a', nan), ('b', -0.0)], at(1000))
  expect list.click(over(1), at(1000)) == :trusted('b')
  expect list.click(over(0), at(1500)) == :just_edited('a')
  expect list.click(over(0), at(1501)) == :trusted('a')
}

test "a NaN counts as edited when the list catches up too" {
  nan = 0.0 / 0.0
  var list = LiveList<Char, F64>.new(ten_high)
  list.update([('a', nan), ('b', 0.0), ('c', 0.0)], at(0))
  list.move_pointer(over(1), at(0))
  list.update([('a', nan), ('c', 0.0), ('b', 0.0)], at(0))
  list.tick(at(5000))
  expect list.click(over(0), at(5001)) == :just_edited('a')
}

test "a double click that deletes a row doesn't delete the next one too" {
  var list = showing("abc")
  expect list.click(over(0), at(0)) == :trusted('a')
  list.update(ordering("bc"), at(50))
  expect list.click(over(0), at(each(150, 2000))) == :deleted
}

test "a click beside or below the rows misses" {
  var list = showing("abc")
  expect list.click(each(over(-1), over(3), Point { x: 100, y: 5 }), at(0)) == :missed
}

test "each move or removal that's being held back counts once" {
  var list = showing("abcdefg")
  list.move_pointer(over(2), at(0))
  for (letters, count) in [
    ("xabcdefg", 1),
    ("abcdefgx", 0),
    ("acdefg", 1),
    ("abdefgc", 1),
    ("", 4),
  ] {
    list.update(ordering(letters, content: count), at(1))
    expect list.waiting() == count
  }

  list.remove_pointer(at(2))
  expect list.waiting() == 0
}

test "a tick is asked for as each input lapses" {
  var list = reversed_under_pointer()
  list.move_focus('c', at(1000))
  expect list.next_tick() == at(3000)
  list.tick(at(3000))
  expect list.next_tick() == at(11_000)
  list.tick(at(11_000))
  expect list.next_tick() is none and picture(list.rows()) == "gfedcba"
  list.press(over(2), at(12_000))
  expect list.next_tick() == at(42_000)
}

test "no tick is asked for by an input that never lapses" {
  endless = Duration.from_seconds(Int.max_value())
  var list = Letters.new(ten_high, Options { pointer_timeout: endless, focus_timeout: endless })
  list.update(ordering("abc"), at(0))
  if each(false, true) { list.move_pointer(over(0), at(0)) } else { list.move_focus('a', at(0)) }
  expect held(list) == "ab" and list.next_tick() is none
}

test "an update that's refused after the pointer has lapsed leaves the catching up to the tick" {
  var list = reversed_under_pointer()
  expect list.update(ordering("aa"), at(9000)) fails DuplicateKey { position: 1 }
  expect picture(list.rows()) == "gbcdfea" and list.next_tick() == at(3000)
  list.tick(at(9000))
  expect picture(list.rows()) == "gfedcba"
}

test "each option takes effect" {
  options = Options {
    reaction_time: 100ms,
    look_ahead: 0s,
    pointer_timeout: 1s,
    focus_timeout: 2s,
    focus_margin: 0,
  }

  var list = Letters.new(ten_high, options)
  list.update(ordering("abcdefg"), at(0))
  expect list.click(over(0), at(100)) == :just_arrived('a')
  expect list.click(over(1), at(200)) == :trusted('b')
  list.move_focus('f', at(200))
  expect held(list) == "abcf"
  list.tick(at(1200))
  expect held(list) == "f"
  list.tick(at(2200))
  expect held(list) == ""
}
