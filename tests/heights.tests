// Lists whose rows have their own heights.

import holdstill { DuplicateKey, Layout, OwnHeight, Point }
import ../helpers { Letters, at, drawn, give, held, layout, point, tops }

const at_first = "A30 B60 C40 D100 E30 F50"

fn mixed() -> Letters {
  var list = Letters.new(layout)
  give(edit list, "A B60 C40 D100 E F50", 0)
  list
}

// Returns a list in which the pointer has held just D since 2000.
fn holding_d() -> Letters {
  var list = mixed()
  list.move_pointer(point(180), at(2000))
  list
}

test "rows are stacked at their own heights, or else the layout's" {
  list = mixed()
  expect drawn(list) == at_first and tops(list) == [0, 30, 90, 130, 230, 260]
  expect list.total_height() == 310
  expect [129, 130, 310].map(y => list.position_at(y)) == [2, 3, none]
}

test "an own height is from 1 to 1,000,000,000" {
  expect OwnHeight.of(each(-1, 0, 1_000_000_001)) is none
  var list = mixed()
  give(edit list, "A1 B1000000000", 1)
  expect list.total_height() == 1_000_000_001
}

test "clicks go by the rows as drawn" {
  var list = mixed()
  match each(0..3) {
    0 => expect list.click(point(129), at(2000)) == :trusted('C')
    1 => expect list.click(point(130), at(2000)) == :trusted('D')
    else => expect list.click(point(310), at(2000)) == :missed
  }
}

test "the pointer's margin is a distance, and the focus's is a number of rows" {
  var list = mixed()
  (y, letters) = each((153, "CD"), (154, "D"))
  list.move_pointer(point(y), at(2000))
  expect held(list) == letters
  list.remove_pointer(at(2000))
  list.move_focus('D', at(2000))
  expect held(list) == "CDE"
}

test "an ordering with heights and a repeated key changes nothing" {
  var list = holding_d()
  expect give(edit list, "A10 B A20", 9000) fails DuplicateKey { position: 2 }
  expect list == holding_d()
}

test "a plain update takes away the rows' own heights" {
  var list = mixed()
  list.update([('B', 0), ('D', 0)], at(1))
  expect drawn(list) == "B30 D30"
}

test "rows flow around a held one if that leaves its top alone" {
  var list = holding_d()
  give(edit list, "C40 A B60 F80 E D100", 2100)
  expect drawn(list) == "C40 A30 B60 D100 F80 E30"
  expect list.total_height() == 340 and list.waiting() == 1
}

test "a held row gets new content at once, and a new height when the list catches up" {
  var list = holding_d()
  give(edit list, "A B60 C40 D120 E F50", 2100, content: 7)
  expect drawn(list) == at_first and list.rows()[3].content == 7 and list.waiting() == 1
  list.tick(at(5000))
  expect drawn(list) == "A30 B60 C40 D120 E30 F50" and list.waiting() == 0
}

test "a row that needs both a move and a height counts once" {
  var list = holding_d()
  give(edit list, "A B60 C40 E F50 D20", 2100)
  expect drawn(list) == at_first and list.waiting() == 1

  // Moving E would put these in order too, but D has to change anyway.
  give(edit list, "A B60 C40 E D20 F50", 2200)
  expect drawn(list) == at_first and list.waiting() == 1
}

test "an own height that equals the layout's isn't a change, but outlasts a resize" {
  var list = mixed()
  list.move_pointer(point(2), at(2000))
  give(edit list, "A30 B60 C40 D100 E F50", 2100)
  expect list.waiting() == 0 and list.click(point(2), at(2100)) == :trusted('A')
  list.resize(Layout { ..layout, row_height: 20 }, at(2200))
  expect drawn(list) == "A30 B60 C40 D100 E20 F50"
}

test "a placeholder keeps the height that it was drawn at, even as it's restored" {
  var list = holding_d()
  give(edit list, "A B60 C40 D120 E F50", 2100)
  give(edit list, "A B60 C40 E F50", 2200)
  expect drawn(list) == "A30 B60 C40 (D100) E30 F50" and list.waiting() == 1
  give(edit list, "A B60 C40 D E F50", 2300)
  expect drawn(list) == at_first and list.waiting() == 1
}

test "a new row height gives a held row its latest height, as a shift" {
  var list = holding_d()
  give(edit list, "A B60 C40 D120 E F50", 2100)
  list.resize(Layout { ..layout, row_height: 20 }, at(2200))
  expect drawn(list) == "A20 B60 C40 D120 E20 F50" and list.waiting() == 0
  expect list.rows() == mixed().rows()
  expect list.click(point(180), at(2300)) == :just_arrived('D')
  expect list.activate('D', at(2300)) == :trusted('D')
}

test "a new row height gives a placeholder the height from the last ordering to list it" {
  var list = holding_d()
  (last, height) = each(("D120", 120), ("D", 20))
  list.move_focus('D', at(2000))
  give(edit list, "A B60 C40 {last} E F50", 2100)
  for ms in [2200, 2300] { give(edit list, "A B60 C40 E F50", ms) }
  list.resize(Layout { ..layout, row_height: 20 }, at(2400))
  expect drawn(list) == "A20 B60 C40 (D{height}) E20 F50" and list.waiting() == 1
}

test "other resizes and shifts leave a new height waiting" {
  var list = mixed()
  list.move_focus('D', at(2000))
  give(edit list, "A B60 C40 D120 E F50", 2100)
  list.resize(Layout { ..layout, width: 0, margin: 5 }, at(2200))
  list.resize(layout, at(2300))
  list.report_shift(at(2400))
  expect drawn(list) == at_first and list.waiting() == 1
}

test "the rows above a held one stay if flowing would move it, but aren't held" {
  var list = holding_d()
  give(edit list, "N80 A B60 C40 D100 E F50", 2100)
  expect drawn(list) == "A30 B60 C40 D100 N80 E30 F50"
  expect held(list) == "D" and list.waiting() == 1
  expect list.click(point(180), at(2200)) == :trusted('D')
  expect list.next_tick() == at(5200)
  list.tick(at(5200))
  expect drawn(list) == "N80 {at_first}" and tops(list)[4] == 210
}

test "a deleted row stays as a placeholder if a held row's top depends on it" {
  var list = holding_d()
  give(edit list, "A C40 D100 E F50", 2100)
  expect drawn(list) == "A30 (B60) C40 D100 E30 F50"
  expect tops(list) == tops(mixed()) and list.waiting() == 1
  expect list.click(point(40), at(2200)) == :deleted
}

test "new heights wait down to the held row, and apply below it" {
  var list = holding_d()
  give(edit list, "A B90 C40 D20 E45 F50", 2100)
  expect drawn(list) == "A30 B60 C40 D100 E45 F50" and list.waiting() == 2
  list.remove_pointer(at(2300))
  expect tops(list) == [0, 30, 120, 160, 180, 225]
  expect list.total_height() == 275 and list.waiting() == 0
}

test "each ordering tries again to flow between the pointer's rows and the focus's" {
  var list = mixed()
  list.move_pointer(point(2), at(2000))
  list.move_focus('F', at(2000))
  expect held(list) == "AEF"
  give(edit list, "A D100 C40 B60 E F50", 2100)
  expect drawn(list) == "A30 D100 C40 B60 E30 F50" and list.waiting() == 0
  give(edit list, "A B60 C50 D100 E F50", 2200)
  expect drawn(list) == "A30 D100 C40 B60 E30 F50" and list.waiting() == 2
  give(edit list, "A B60 C50 D90 E F50", 2300)
  expect drawn(list) == "A30 B60 C50 D90 E30 F50" and list.waiting() == 0
}

test "a row that's kept through a pause keeps its top too" {
  var list = holding_d()
  list.move_pointer(Point { x: 900, y: 180 }, at(2100))
  give(edit list, "A90 B60 C40 D100 E F50", 2200)
  expect drawn(list) == at_first and held(list) == "D"
}

test "a held row's top is exact, even if it's too large to report" {
  most = Int.max_value()
  var list = Letters.new(Layout { ..layout, row_height: most })
  give(edit list, "A B5 C5 D5", 0)
  list.move_focus('D', at(2000))
  give(edit list, "A B6 C5 D5", 2100)
  expect drawn(list) == "A{most} B5 C5 D5" and tops(list) == [0, most, most, most]
}

test "a row arrives if its top or its height changes, for the keyboard too" {
  var list = mixed()
  give(edit list, "A B70 C40 D90 E F50", 2000)
  (y, key) = each((15, 'A'), (95, 'B'), (120, 'C'), (180, 'D'), (245, 'E'))
  verdict = if each(false, true) {
    list.click(point(y), at(2100))
  } else {
    list.activate(key, at(2100))
  }

  expect verdict == if key is 'A' | 'E' { :trusted(key) } else { :just_arrived(key) }
}

test "a row whose height waited arrives when the list catches up, as do those below" {
  var list = holding_d()
  give(edit list, "A B60 C40 D120 E F50", 2100)
  expect list.rows() == mixed().rows()
  list.tick(at(5000))
  expect list.rows().map(row => row.arrived_at) == [0, 0, 0, 5000, 5000, 5000].map(ms => at(ms))
}

test "rows that grow into the pointer's path arrive, and are held from then on" {
  var list = mixed()
  list.move_pointer(point(400), at(2000))
  if each(false, true) { list.move_focus('A', at(2000)) }  // Then they grow by catching up.
  give(edit list, "A145 B60 C40 D100 E F50", 2100)
  list.remove_focus(at(2100))
  expect tops(list)[5] == 375 and held(list) == "F" and list.next_tick() == at(5000)
  give(edit list, "A B60 C40 D100 E F50", 2200)
  expect tops(list)[5] == 375 and list.waiting() == 1
  expect list.click(point(400), at(2300)) == :just_arrived('F')
}
