import ./helpers { at, ordering, picture }

type Letters = LiveList<Char, Int>

// The margin reaches one row on each side of the pointer.
const ten_high = Layout { width: 100, row_height: 10, margin: 10 }

fn over(position: Int) -> Point { Point { x: 50, y: position * 10 + 5 } }

// Returns a list that has been showing these letters for a long time.
fn showing(letters: Str) -> Letters {
  var list = Letters.new(ten_high)
  list.update(ordering(letters), at(-60_000)) catch _ { panic("a letter is repeated") }
  list
}

// Returns a list that was "abcdefg" until it was reversed at time 0, with the pointer on the c.
fn reversed_under_pointer() -> Letters {
  var list = showing("abcdefg")
  list.move_pointer(over(2), at(0))
  list.update(ordering("gfedcba"), at(0)) catch _ { panic("a letter is repeated") }
  list
}

fn held(list: Letters) -> Text {
  rows = list.rows()
  picture(List.filled_by(rows.size, i => i).filter(i => list.is_held(i)).map(i => rows[i]))
}

test "a list that nobody is using follows each ordering" {
  var list = Letters.new(ten_high)
  expect picture(list.rows()) == ""
  for letters in ["abc", "cab", "xcb", ""] {
    list.update(ordering(letters), at(0))
    expect picture(list.rows()) == letters
  }
}

test "an ordering with a repeated key is refused, and changes nothing" {
  var list = reversed_under_pointer()
  expect list.update(ordering("cbxb"), at(9000)) fails DuplicateKey { position: 3 }
  expect list == reversed_under_pointer()
}

test "the rows at and beside the pointer are held" {
  list = reversed_under_pointer()
  expect picture(list.rows()) == "gbcdfea"
  expect held(list) == "bcd"
}

test "the list catches up once the pointer has rested" {
  var list = reversed_under_pointer()
  list.tick(at(2999))
  expect picture(list.rows()) == "gbcdfea"
  list.tick(at(3000))
  expect picture(list.rows()) == "gfedcba"
}

test "reporting the same point doesn't keep the pointer active" {
  var list = reversed_under_pointer()
  for ms in 0..=3000 by 100 { list.move_pointer(over(2), at(ms)) }
  expect picture(list.rows()) == "gfedcba"
}

test "the list catches up as soon as the pointer is elsewhere" {
  var list = reversed_under_pointer()
  match each(0..3) {
    0 => list.remove_pointer(at(1))
    1 => list.move_pointer(Point { x: 500, y: 25 }, at(1))
    else => list.resize(Layout { ..ten_high, width: 20 }, at(1))
  }

  expect picture(list.rows()) == "gfedcba"
}

test "moving along the list moves no rows, and the next ordering frees those that were passed" {
  var list = reversed_under_pointer()
  list.move_pointer(over(6), at(2000))
  expect picture(list.rows()) == "gbcdfea"
  list.update(ordering("gfedcba"), at(2001))
  expect picture(list.rows()) == "gfdcbea"
}

test "a pointer that wakes up holds what's on screen, even if a tick was missed" {
  var list = reversed_under_pointer()
  list.move_pointer(Point { x: 51, y: 25 }, at(60_000))
  expect picture(list.rows()) == "gbcdfea"
}

test "a movement with an old timestamp still counts in full" {
  var list = showing("abc")
  list.tick(at(9000))
  list.move_pointer(over(0), at(0))
  list.update(ordering("cba"), at(11_999))
  expect picture(list.rows()) == "abc"
}

test "the rows that the pointer is heading for are held, and not those behind it" {
  var list = showing("abcdefghijklmnop")
  list.move_pointer(over(7), at(0))
  list.move_pointer(over(8), at(100))
  expect held(list) == "hijklmno"
  list.move_pointer(over(7), at(200))
  expect held(list) == "bcdefghi"
}

test "rows are held before a pointer reaches them from the side, but not as it goes away" {
  var list = showing("abcde")
  list.move_pointer(Point { x: 400, y: 25 }, at(0))
  expect held(list) == ""
  list.move_pointer(Point { x: 300, y: 25 }, at(100))
  expect held(list) == "bcd"
  list.move_pointer(Point { x: 350, y: 25 }, at(200))
  expect held(list) == ""
}
