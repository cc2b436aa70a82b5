// The ticks that a list asks for, so that it can catch up.

import holdstill { DuplicateKey, Options }
import ../helpers { Letters, at, held, ordering, over, picture, reversed_under_pointer, ten_high }

test "a tick is asked for as each input lapses" {
  var list = reversed_under_pointer()
  list.move_focus('c', at(1000))
  expect list.next_tick() == at(3000)
  list.tick(at(3000))
  expect list.next_tick() == at(11_000)
  list.tick(at(11_000))
  expect list.next_tick() is none and picture(list.rows()) == "gfedcba"
  list.press(over(2), at(12_000))
  expect list.next_tick() == at(42_000)
}

test "no tick is asked for by an input that never lapses" {
  endless = Duration.from_seconds(Int.max_value())
  var list = Letters.new(ten_high, Options { pointer_timeout: endless, focus_timeout: endless })
  list.update(ordering("abc"), at(0))
  if each(false, true) { list.move_pointer(over(0), at(0)) } else { list.move_focus('a', at(0)) }
  expect held(list) == "ab" and list.next_tick() is none
}

test "an update that's refused after the pointer has lapsed leaves the catching up to the tick" {
  var list = reversed_under_pointer()
  expect list.update(ordering("aa"), at(9000)) fails DuplicateKey { position: 1 }
  expect picture(list.rows()) == "gbcdfea" and list.next_tick() == at(3000)
  list.tick(at(9000))
  expect picture(list.rows()) == "gfedcba"
}
