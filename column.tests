fn stacked(heights: [RowHeight]) -> Column {
  var column = Column.new(1)
  for height in heights { column.push(height) }
  column
}

test "each row begins where the one above ends" {
  column = stacked([3, 1, 2])
  expect [-1, 0, 1, 2, 3].map(position => column.place_of(position)?.top) == [none, 0, 3, 4, none]
  expect column.total_height() == 6
  expect List.filled_by(8, i => column.position_at(i - 1)) == [none, 0, 0, 0, 1, 2, 2, none]
}

test "an empty column has no height, and no row at any y" {
  column = stacked([])
  expect column.total_height() == 0 and column.position_at(0) is none
  expect column.positions_between(-9, 9).is_empty()
}

test "a top or a total that's too large is reported as the largest Int" {
  most = Int.max_value()
  column = stacked([most - 1, 2, most])
  expect column.place_of(1) == Place { top: most - 1, height: 2 }
  expect column.place_of(2) == Place { top: most, height: most }
  expect column.total_height() == most and column.position_at(most) == 1
}
