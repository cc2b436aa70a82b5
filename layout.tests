const layout = Layout { width: 100, row_height: 10, margin: 5 }

fn four_rows() -> Column {
  var column = Column.new(layout.row_height)
  for _ in 0..4 { column.push(layout.row_height) }
  column
}

fn near(x: Int, y: Int) -> List<Int> {
  span = layout.rows_near(Point { x, y }, Point { x, y }, four_rows())
  [-1, 0, 1, 2, 3, 4].filter(position => span.has(position))
}

test "rows within the margin are near" {
  expect near(50, 14) == [0, 1]
  expect near(50, 15) == [1, 2]
  expect near(each(-5, 104), 15) == [1, 2]
  expect near(each(-6, 105), 15) == []
  expect near(50, -5) == [0] and near(50, -6) == []
  expect near(50, 44) == [3] and near(50, 45) == []
}

test "the margin is 24 unless it's given" {
  expect Layout { width: 100, row_height: 10 }.margin == 24
}

test "a list that has no width has no rows near, even within its margin" {
  collapsed = Layout { ..layout, width: 0 }
  point = Point { x: each(-5, 4), y: 15 }
  expect collapsed.rows_near(point, point, four_rows()).is_empty()
}

test "a rectangle may be as large as the numbers allow" {
  low = Point { x: Int.min_value(), y: Int.min_value() }
  high = Point { x: Int.max_value(), y: Int.max_value() }
  expect layout.rows_near(high, low, four_rows()) == Span { start: 0, end: 4 }
}

test "a row has its top and left edges, and not the others" {
  expect layout.row_at(Point { x: 0, y: 0 }, four_rows()) == 0
  expect layout.row_at(Point { x: 99, y: 39 }, four_rows()) == 3
  for (x, y) in [(-1, 0), (100, 0), (0, -1), (0, 40)] {
    expect layout.row_at(Point { x, y }, four_rows()) is none
  }
}
