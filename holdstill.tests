import ./helpers { at, ordering, picture }

type Letters = LiveList<Char, Int>

// The margin reaches one row on each side of the pointer.
const ten_high = Layout { width: 100, row_height: 10, margin: 10 }

fn over(position: Int) -> Point { Point { x: 50, y: position * 10 + 5 } }

// Returns a list that has been showing these letters for a long time.
fn showing(letters: Str) -> Letters {
  var list = Letters.new(ten_high)
  list.update(ordering(letters), at(-60_000)) catch _ { panic("a letter is repeated") }
  list
}

// Returns a list that was "abcdefg" until it was reversed at time 0, with the pointer on the c.
fn reversed_under_pointer() -> Letters {
  var list = showing("abcdefg")
  list.move_pointer(over(2), at(0))
  list.update(ordering("gfedcba"), at(0)) catch _ { panic("a letter is repeated") }
  list
}

test "a list that nobody is using follows each ordering" {
  var list = Letters.new(ten_high)
  expect picture(list.rows()) == ""
  for letters in ["abc", "cab", "xcb", ""] {
    list.update(ordering(letters), at(0))
    expect picture(list.rows()) == letters
  }
}

test "an ordering with a repeated key is refused, and changes nothing" {
  var list = reversed_under_pointer()
  expect list.update(ordering("cbxb"), at(9000)) fails DuplicateKey { position: 3 }
  expect list == reversed_under_pointer()
}

test "the rows at and beside the pointer are held" {
  list = reversed_under_pointer()
  expect picture(list.rows()) == "gbcdfea"
  expect [0, 1, 2, 3, 4].filter(position => list.is_held(position)) == [1, 2, 3]
}

test "the list catches up once the pointer has rested" {
  var list = reversed_under_pointer()
  list.tick(at(2999))
  expect picture(list.rows()) == "gbcdfea"
  list.tick(at(3000))
  expect picture(list.rows()) == "gfedcba"
}

test "reporting the same point doesn't keep the pointer active" {
  var list = reversed_under_pointer()
  for ms in 0..=3000 by 100 { list.move_pointer(over(2), at(ms)) }
  expect picture(list.rows()) == "gfedcba"
}

test "the list catches up as soon as the pointer is elsewhere" {
  var list = reversed_under_pointer()
  match each(0..3) {
    0 => list.remove_pointer(at(1))
    1 => list.move_pointer(Point { x: 500, y: 25 }, at(1))
    else => list.resize(Layout { ..ten_high, width: 20 }, at(1))
  }

  expect picture(list.rows()) == "gfedcba"
}

test "moving along the list moves no rows, and the next ordering frees those that were passed" {
  var list = reversed_under_pointer()
  list.move_pointer(over(6), at(2000))
  expect picture(list.rows()) == "gbcdfea"
  list.update(ordering("gfedcba"), at(2001))
  expect picture(list.rows()) == "gfdcbea"
}

test "a pointer that wakes up holds what's on screen, even if a tick was missed" {
  var list = reversed_under_pointer()
  list.move_pointer(Point { x: 51, y: 25 }, at(60_000))
  expect picture(list.rows()) == "gbcdfea"
}

test "a movement with an old timestamp still counts in full" {
  var list = showing("abc")
  list.tick(at(9000))
  list.move_pointer(over(0), at(0))
  list.update(ordering("cba"), at(11_999))
  expect picture(list.rows()) == "abc"
}
