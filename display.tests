import ./helpers { at, ordering, picture }
import ./hold { Span }

fn holding(start: Size, end: Size) -> Hold { Hold.of(Span { start, end }) }

fn show(edit display: Display<Char, Int>, items: [(Char, Int)], hold: Hold) {
  display.update(by_key(items, item => item), List.filled(items.size, none), hold, at(0))
}

// Shows "abcde", and then each of the orderings under the hold.
fn after(orderings: [Str], hold: Hold) -> Text {
  var display = Display<Char, Int>.new(10)
  show(edit display, ordering("abcde"), Hold {})
  for letters in orderings { show(edit display, ordering(letters), hold) }
  picture(display.rows)
}

test "the other rows flow around the held ones" {
  expect after(["edcba"], holding(1, 3)) == "ebcda"
  expect after(["xabcde"], holding(1, 3)) == "xbcade"
  expect after(["edcba"], Hold.of(Span { end: 1 }, Span { start: 3, end: 4 })) == "aecdb"
}

test "a hold that reaches past the last row leaves room for new ones" {
  expect after(["xyabcde"], holding(3, 99)) == "xyadebc"
  expect after(["ba"], holding(5, 99)) == "ba"
}

test "a held row that's deleted leaves a placeholder, and others just go" {
  expect after(["acd"], holding(1, 3)) == "a(b)cd"
  expect after([""], holding(0, 2)) == "(a)(b)"
}

test "a placeholder comes back to life in its place" {
  expect after(["acde", "acdeb"], holding(1, 2)) == "abcde"
}

test "deleted rows above the held ones stay only while nothing can replace them" {
  expect after(["e"], holding(4, 5)) == "(a)(b)(c)(d)e"
  expect after(["ce"], holding(4, 5)) == "(a)(b)c(d)e"
  expect after(["e", "xye"], holding(4, 5)) == "xy(c)(d)e"
}

test "a held row's content is updated in place, and a placeholder keeps its last" {
  var display = Display<Char, Int>.new(10)
  show(edit display, [('a', 1), ('b', 2)], Hold {})
  show(edit display, [('b', 4), ('a', 3)], holding(0, 2))
  show(edit display, [('b', 5)], holding(0, 2))
  expect display.rows.map(row => (row.key, row.content)) == [('a', 3), ('b', 5)]
}
