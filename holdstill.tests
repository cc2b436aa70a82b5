import ./helpers {
  Letters, a_to_f, at, held, hidden, is_at_rest, layout, level_with_c, on_c, ordering, over,
  picture, reversed_under_pointer, showing, ten_high,
}

test "a list that nobody is using follows each ordering" {
  var list = Letters.new(ten_high)
  expect picture(list.rows()) == ""
  for letters in ["abc", "cab", "xcb", ""] {
    list.update(ordering(letters), at(0))
    expect picture(list.rows()) == letters
  }
}

test "rows are drawn at the layout's row height, and follow a resize" {
  var list = a_to_f()
  expect list.place_of(2) == Place { top: 60, height: 30 } and list.place_of(6) is none
  expect list.total_height() == 180 and list.position_at(75) == 2
  list.resize(Layout { ..layout, row_height: 20 }, at(1))
  expect list.place_of(2) == Place { top: 40, height: 20 }
  expect list.total_height() == 120 and list.position_at(75) == 3
}

test "an ordering with a repeated key is refused, and changes nothing" {
  var list = reversed_under_pointer()
  expect list.update(ordering("cbxb"), at(9000)) fails DuplicateKey { position: 3 }
  expect list == reversed_under_pointer()
}

test "the rows at and beside the pointer are held" {
  list = reversed_under_pointer()
  expect picture(list.rows()) == "gbcdfea"
  expect held(list) == "bcd"
}

test "the list catches up once the pointer has rested" {
  var list = reversed_under_pointer()
  list.tick(at(2999))
  expect picture(list.rows()) == "gbcdfea"
  list.tick(at(3000))
  expect picture(list.rows()) == "gfedcba"
}

test "reporting the same point doesn't keep the pointer active" {
  var list = reversed_under_pointer()
  for ms in 0..=3000 by 100 { list.move_pointer(over(2), at(ms)) }
  expect picture(list.rows()) == "gfedcba"
}

test "the list catches up once the pointer is elsewhere" {
  var list = reversed_under_pointer()
  match each(0..3) {
    0 => list.remove_pointer(at(1))
    1 => {
      list.move_pointer(Point { x: 500, y: 25 }, at(1))
      expect held(list) == "bcd" and list.next_tick() == at(501)
      list.tick(at(501))
    }
    else => list.resize(Layout { ..ten_high, width: 20 }, at(1))
  }

  expect picture(list.rows()) == "gfedcba"
}

test "moving along the list moves no rows, and the next ordering frees those that were passed" {
  var list = reversed_under_pointer()
  list.move_pointer(over(6), at(2000))
  expect picture(list.rows()) == "gbcdfea"
  list.update(ordering("gfedcba"), at(2001))
  expect picture(list.rows()) == "gfdcbea"
}

test "a pointer that wakes up holds what's on screen, even if a tick was missed" {
  var list = reversed_under_pointer()
  list.move_pointer(Point { x: 51, y: 25 }, at(60_000))
  expect picture(list.rows()) == "gbcdfea"
}

test "a movement with an old timestamp still counts in full" {
  var list = showing("abc")
  list.tick(at(9000))
  list.move_pointer(over(0), at(0))
  list.update(ordering("cba"), at(11_999))
  expect picture(list.rows()) == "abc"
}

test "the rows that the pointer is heading for are held, and not those behind it" {
  var list = showing("abcdefghijklmnop")
  list.move_pointer(over(7), at(0))
  list.move_pointer(over(8), at(100))
  expect held(list) == "hijklmno"
  list.move_pointer(over(7), at(200))
  expect held(list) == "bcdefghi"
}

test "rows are held before a pointer reaches them from the side, but not long after it turns" {
  var list = showing("abcde")
  list.move_pointer(Point { x: 400, y: 25 }, at(0))
  expect held(list) == ""
  list.move_pointer(Point { x: 300, y: 25 }, at(100))
  expect held(list) == "bcd"
  list.move_pointer(Point { x: 350, y: 25 }, at(200))
  expect held(list) == "bcd"
  list.move_pointer(Point { x: 400, y: 25 }, at(700))
  expect held(list) == ""
}

test "a hand that pauses short of the margin doesn't let the list catch up" {
  var list = showing("abc")
  list.move_pointer(Point { x: 400, y: 5 }, at(0))
  list.move_pointer(Point { x: 131, y: 5 }, at(200))
  list.update(ordering("cba"), at(210))
  expect picture(list.rows()) == "abc"
  list.move_pointer(Point { x: 130, y: 5 }, at(300))
  expect picture(list.rows()) == "abc"
  expect list.click(Point { x: 95, y: 5 }, at(500)) == :trusted('a')
}

// Returns a list that was reversed during a reach for C, which paused outside the margin at 2300.
fn paused(options: Options = Options {}) -> Letters {
  var list = a_to_f(options)
  list.move_pointer(level_with_c(700), at(2000))
  list.move_pointer(level_with_c(500), at(2100))
  list.update(ordering("FEDCBA"), at(2150))
  list.move_pointer(level_with_c(441), at(2200))
  list.move_pointer(level_with_c(440), at(2300))
  list
}

test "a reach that goes on after a pause finds its row where it was" {
  var list = paused()
  expect picture(list.rows()) == "FBCDEA"
  expect held(list) == "BCD" and list.next_tick() == at(2800)
  list.move_pointer(level_with_c(380), at(2400))
  expect list.click(level_with_c(380), at(2500)) == :trusted('C')
}

test "a pause keeps rows for exactly one look-ahead, even if the pointer drifts" {
  var list = paused()
  list.move_pointer(level_with_c(445), at(2600))
  expect list.next_tick() == at(2800)
  list.tick(at(2799))
  expect picture(list.rows()) == "FBCDEA" and held(list) == "BCD"
  list.tick(at(2800))
  expect is_at_rest(list, "FEDCBA")
}

test "removing the pointer lets go of the kept rows, even if it comes back" {
  var list = paused()
  if each(false, true) { list.cancel_pointer(at(2400)) } else { list.remove_pointer(at(2400)) }
  expect is_at_rest(list, "FEDCBA")
  list.move_pointer(level_with_c(440), at(2410))
  expect is_at_rest(list, "FEDCBA")
}

test "kept rows are let go for good once the pointer's path holds rows again" {
  var list = paused()
  if each(false, true) {
    list.resize(Layout { ..layout, width: 500, margin: 0 }, at(2400))
    expect held(list) == "C"
    list.resize(layout, at(2410))
  } else {
    list.press(Point { x: 380, y: 170 }, at(2400))
    expect held(list) == "EA"
    _ = list.click(Point { x: 900, y: 170 }, at(2500))
  }

  expect is_at_rest(list, "FEDCBA")
}

test "an update that grows into the pointer's path leaves the kept rows, and then lets them go" {
  var list = showing("abc")
  list.move_pointer(over(0), at(0))
  list.move_pointer(over(5), at(1))
  list.update(ordering("fedcba"), at(2))
  expect picture(list.rows()) == "abfedc" and held(list) == "dc"
  if each(false, true) {
    list.update(ordering("fedcba"), at(3))
    expect picture(list.rows()) == "febadc"
  } else {
    // They don't come back when the path holds nothing again.
    list.resize(Layout { ..ten_high, width: 20 }, at(3))
    expect is_at_rest(list, "fedcba")
  }
}

test "kept rows are let go when the pointer lapses, even if it wakes before the tick" {
  var list = paused(Options { pointer_timeout: 200ms })
  expect list.next_tick() == at(2500)
  match each(0..4) {
    0 => list.tick(at(2500))
    1 => list.move_pointer(level_with_c(445), at(2500))
    2 => list.press(level_with_c(440), at(2500))
    else => _ = list.click(level_with_c(440), at(2500))
  }

  expect is_at_rest(list, "FEDCBA")
}

test "a pointer that had lapsed keeps nothing as it leaves, even if a tick was missed" {
  var list = reversed_under_pointer()
  list.move_pointer(Point { x: 500, y: 25 }, at(3000))
  expect is_at_rest(list, "gfedcba")
}

test "a pressed pointer's kept rows still ask for their tick" {
  var list = paused()
  list.press(level_with_c(440), at(2400))
  expect held(list) == "BCD" and list.next_tick() == at(2800)
  list.tick(at(2800))
  expect is_at_rest(list, "FEDCBA")
}

test "a look-ahead of 0 keeps nothing" {
  var list = a_to_f(Options { look_ahead: 0s })
  list.move_pointer(on_c, at(2000))
  list.update(ordering("FEDCBA"), at(2100))
  list.move_pointer(level_with_c(440), at(2200))
  expect is_at_rest(list, "FEDCBA")
}

test "an endless look-ahead keeps rows until the pointer lapses" {
  var list = a_to_f(Options { look_ahead: Duration.from_seconds(Int.max_value()) })
  list.move_pointer(on_c, at(2000))
  list.move_pointer(level_with_c(440), at(2200))
  expect held(list) == "BCD" and list.next_tick() == at(5200)
}

test "clicking something beside the list doesn't hold rows that the pointer once headed for" {
  var list = showing("abc")
  button = Point { x: 300, y: 15 }
  list.move_pointer(Point { x: 400, y: 15 }, at(0))
  list.move_pointer(button, at(100))

  for ms in each(600, 60_000)..70_000 by 2000 {
    list.press(button, at(ms))
    expect held(list) == ""
    expect list.click(button, at(ms + 100)) == :missed
    list.update(ordering("cba"), at(ms + 200))
    expect picture(list.rows()) == "cba"
  }
}

test "a click on the way to the list doesn't let go of the rows ahead" {
  var list = showing("abc")
  list.move_pointer(Point { x: 400, y: 15 }, at(0))
  list.move_pointer(Point { x: 300, y: 15 }, at(100))
  expect list.click(Point { x: 300, y: 15 }, at(599)) == :missed
  expect held(list) == "abc"
}

test "a click on a held row is trusted, however the ordering has changed" {
  var list = reversed_under_pointer()
  expect list.click(over(2), at(1)) == :trusted('c')
}

test "a click on a row that was added or moved within the reaction time is flagged" {
  var list = showing("abc")
  list.update(ordering("axb"), at(0))
  expect list.click(over(0), at(0)) == :trusted('a')
  expect list.click(over(1), at(500)) == :just_arrived('x')
  expect list.click(over(2), at(500)) == :just_arrived('b')
  expect list.click(over(2), at(501)) == :trusted('b')
}

test "a row that left and came back has just arrived" {
  var list = showing("ab")
  if each(false, true) { list.move_pointer(over(0), at(0)) }
  list.update(ordering("b"), at(0))
  list.update(ordering("ab"), at(1000))
  expect list.click(over(0), at(1100)) == :just_arrived('a')
}

test "a row that moves as the list catches up arrives then" {
  var list = reversed_under_pointer()
  list.tick(at(5000))
  expect list.click(over(2), at(5100)) == :just_arrived('e')
}

test "a click is judged against what's on screen, even if a tick was missed" {
  var list = reversed_under_pointer()
  expect list.click(over(2), at(60_000)) == :trusted('c')
  expect picture(list.rows()) == "gbcdfea"
}

test "a click that's handled late is judged by when it was made" {
  var list = showing("ab")
  list.update(ordering("ba"), at(100))
  list.tick(at(2000))
  expect list.click(over(0), at(90)) == :just_arrived('b')
}

test "rows that move when a late input lets the list catch up don't arrive before that" {
  // The program stalls until 1000. The pointer leaves at 100, and is back to click on the c at 700.
  var list = reversed_under_pointer()
  if each(false, true) {
    list.remove_pointer(at(1000))
  } else {
    list.move_pointer(Point { x: 400, y: 25 }, at(0))
    expect picture(list.rows()) == "gbcdfea"
    list.move_pointer(Point { x: 500, y: 25 }, at(1000), made_at: at(100))
  }

  expect list.click(over(2), at(1000), made_at: at(700)) == :just_arrived('e')
  expect list.click(over(2), at(1500)) == :just_arrived('e')
  expect list.click(over(2), at(1501)) == :trusted('e')
}

test "an input isn't taken to have happened after it was handled" {
  var list = showing("ab")
  list.update(ordering("ba"), at(0))
  expect list.click(over(0), at(100), made_at: at(9000)) == :just_arrived('b')
  expect list.activate('b', at(100), made_at: at(9000)) == :just_arrived('b')
}

test "a click on a row whose content has just changed gets its own verdict" {
  var list = showing("ab")
  list.update(ordering("ab", content: 1), at(0))
  list.update(ordering("ab", content: 1), at(400))
  expect list.click(over(0), at(500)) == :just_edited('a')
  expect list.click(over(0), at(501)) == :trusted('a')
}

test "a NaN counts as edited by every update, and a change from 0.0 to -0.0 doesn't" {
  nan = 0.0 / 0.0
  var list = LiveList<Char, F64>.new(ten_high)
  list.update([('a', nan), ('b', 0.0)], at(0))
  list.update([('a', nan), ('b', -0.0)], at(1000))
  expect list.click(over(1), at(1000)) == :trusted('b')
  expect list.click(over(0), at(1500)) == :just_edited('a')
  expect list.click(over(0), at(1501)) == :trusted('a')
}

test "a NaN counts as edited when the list catches up too" {
  nan = 0.0 / 0.0
  var list = LiveList<Char, F64>.new(ten_high)
  list.update([('a', nan), ('b', 0.0), ('c', 0.0)], at(0))
  list.move_pointer(over(1), at(0))
  list.update([('a', nan), ('c', 0.0), ('b', 0.0)], at(0))
  list.tick(at(5000))
  expect list.click(over(0), at(5001)) == :just_edited('a')
}

test "a double click that deletes a row doesn't delete the next one too" {
  var list = showing("abc")
  expect list.click(over(0), at(0)) == :trusted('a')
  list.update(ordering("bc"), at(50))
  expect list.click(over(0), at(each(150, 2000))) == :deleted
}

test "a click beside or below the rows misses" {
  var list = showing("abc")
  expect list.click(each(over(-1), over(3), Point { x: 100, y: 5 }), at(0)) == :missed
}

test "a pointer holds nothing in a hidden list, and its click is flagged as the list appears" {
  var list = a_to_f()
  list.resize(hidden, at(1000))
  list.move_pointer(level_with_c(10), at(2000))
  list.update(ordering("FEDCBA"), at(2100))
  expect is_at_rest(list, "FEDCBA")
  list.resize(layout, at(3000))
  expect list.click(level_with_c(10), at(3100)) == :just_arrived('D')
}

test "hiding a list lets go of its kept rows for good" {
  var list = paused()
  list.resize(hidden, at(2400))
  expect is_at_rest(list, "FEDCBA")
  list.resize(layout, at(2410))
  expect is_at_rest(list, "FEDCBA")
}

test "a pressed row that's replaced while the list is hidden doesn't give a trusted click" {
  var list = a_to_f()
  list.press(level_with_c(10), at(2000))
  list.update(ordering("FEDCBA"), at(2100))
  list.resize(hidden, at(2200))
  list.resize(layout, at(2300))
  expect list.click(level_with_c(10), at(9000)) == :just_arrived('D')
}

test "the focus still holds rows in a hidden list" {
  var list = a_to_f()
  list.move_focus('C', at(1000))
  list.resize(hidden, at(2000))
  list.update(ordering("FEDCBA"), at(2100))
  expect picture(list.rows()) == "FBCDEA" and list.next_tick() == at(11_000)
}

test "the focused row and its neighbors are held until the focus leaves or lapses" {
  var list = showing("abcdefg")
  list.move_focus('c', at(0))
  list.update(ordering("gfedcba"), at(9999))
  expect picture(list.rows()) == "gbcdfea"
  match each(0..3) {
    0 => list.remove_focus(at(9999))
    1 => list.move_focus('x', at(9999))
    else => list.tick(at(10_000))
  }

  expect picture(list.rows()) == "gfedcba"
}

test "the pointer and the focus each hold their own rows" {
  var list = showing("abcdefg")
  list.move_focus('a', at(0))
  list.move_pointer(over(6), at(0))
  expect held(list) == "abfg"
  list.update(ordering("gfedcba"), at(1))
  list.remove_pointer(at(2))
  expect picture(list.rows()) == "abedcfg"
  list.remove_focus(at(3))
  expect picture(list.rows()) == "gfedcba"
}

test "the keyboard gets the same verdicts as a click" {
  var list = showing("abc")
  list.move_focus('a', at(0))
  list.update(ordering("xb"), at(0))
  expect picture(list.rows()) == "(a)bx"
  expect list.activate('a', at(1)) == :deleted
  expect list.activate('b', at(1)) == :trusted('b')
  expect list.activate('x', at(1)) == :just_arrived('x')
  expect list.activate('c', at(1)) == :missed
}

test "activating a row gives it the focus" {
  var list = showing("abcdefg")
  list.move_focus('a', at(0))
  expect list.activate('e', at(5000)) == :trusted('e')
  expect held(list) == "def" and list.next_tick() == at(15_000)
}

test "each move or removal that's being held back counts once" {
  var list = showing("abcdefg")
  list.move_pointer(over(2), at(0))
  for (letters, count) in [
    ("xabcdefg", 1),
    ("abcdefgx", 0),
    ("acdefg", 1),
    ("abdefgc", 1),
    ("", 4),
  ] {
    list.update(ordering(letters, content: count), at(1))
    expect list.waiting() == count
  }

  list.remove_pointer(at(2))
  expect list.waiting() == 0
}

test "a tick is asked for as each input lapses" {
  var list = reversed_under_pointer()
  list.move_focus('c', at(1000))
  expect list.next_tick() == at(3000)
  list.tick(at(3000))
  expect list.next_tick() == at(11_000)
  list.tick(at(11_000))
  expect list.next_tick() is none and picture(list.rows()) == "gfedcba"
  list.press(over(2), at(12_000))
  expect list.next_tick() == at(42_000)
}

test "no tick is asked for by an input that never lapses" {
  endless = Duration.from_seconds(Int.max_value())
  var list = Letters.new(ten_high, Options { pointer_timeout: endless, focus_timeout: endless })
  list.update(ordering("abc"), at(0))
  if each(false, true) { list.move_pointer(over(0), at(0)) } else { list.move_focus('a', at(0)) }
  expect held(list) == "ab" and list.next_tick() is none
}

test "an update that's refused after the pointer has lapsed leaves the catching up to the tick" {
  var list = reversed_under_pointer()
  expect list.update(ordering("aa"), at(9000)) fails DuplicateKey { position: 1 }
  expect picture(list.rows()) == "gbcdfea" and list.next_tick() == at(3000)
  list.tick(at(9000))
  expect picture(list.rows()) == "gfedcba"
}

test "each option takes effect" {
  options = Options {
    reaction_time: 100ms,
    look_ahead: 0s,
    pointer_timeout: 1s,
    focus_timeout: 2s,
    focus_margin: 0,
  }

  var list = Letters.new(ten_high, options)
  list.update(ordering("abcdefg"), at(0))
  expect list.click(over(0), at(100)) == :just_arrived('a')
  expect list.click(over(1), at(200)) == :trusted('b')
  list.move_focus('f', at(200))
  expect held(list) == "abcf"
  list.tick(at(1200))
  expect held(list) == "f"
  list.tick(at(2200))
  expect held(list) == ""
}
