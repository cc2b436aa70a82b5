type Letters = LiveList<Char, Int>

// Each letter is a row's key.
fn ordering(letters: Str) -> List<(Char, Int)> { letters.char_list().map(letter => (letter, 0)) }

fn picture(list: Letters) -> Text { list.rows().map(row => "{row.key}").join("") }

test "a list that nobody is using follows each ordering" {
  var list = Letters.new()
  expect picture(list) == ""
  for letters in ["abc", "cab", "xcb", ""] {
    list.update(ordering(letters))
    expect picture(list) == letters
  }
}

test "an ordering with a repeated key is refused, and changes nothing" {
  var list = Letters.new()
  list.update(ordering("abc"))
  expect list.update(ordering("cbxb")) fails DuplicateKey { position: 3 }
  expect picture(list) == "abc"
}
