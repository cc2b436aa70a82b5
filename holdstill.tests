import ./helpers { ordering, picture }

type Letters = LiveList<Char, Int>

test "a list that nobody is using follows each ordering" {
  var list = Letters.new()
  expect picture(list.rows()) == ""
  for letters in ["abc", "cab", "xcb", ""] {
    list.update(ordering(letters))
    expect picture(list.rows()) == letters
  }
}

test "an ordering with a repeated key is refused, and changes nothing" {
  var list = Letters.new()
  list.update(ordering("abc"))
  expect list.update(ordering("cbxb")) fails DuplicateKey { position: 3 }
  expect picture(list.rows()) == "abc"
}
