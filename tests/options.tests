// The options, each set to something other than its default.

import holdstill { Options }
import ../helpers { Letters, at, held, ordering, over, ten_high }

test "each option takes effect" {
  options = Options {
    reaction_time: 100ms,
    look_ahead: 0s,
    pointer_timeout: 1s,
    focus_timeout: 2s,
    focus_margin: 0,
  }

  var list = Letters.new(ten_high, options)
  list.update(ordering("abcdefg"), at(0))
  expect list.click(over(0), at(100)) == :just_arrived('a')
  expect list.click(over(1), at(200)) == :trusted('b')
  list.move_focus('f', at(200))
  expect held(list) == "abcf"
  list.tick(at(1200))
  expect held(list) == "f"
  list.tick(at(2200))
  expect held(list) == ""
}
