// Works out which rows are at or near a point.

import ./column { Column, RowHeight }
import ./hold { Span }

// A point's distance from the top left corner of the first row, so y includes any scrolling. Any
// unit will do, as long as the Layout uses the same one.
pub data Point { x: Int, y: Int }

pub data Layout {
  // At 0 the list is hidden, so the pointer holds none of its rows.
  width: Size,
  // The distance from the top of one row to the top of the next, unless it has its own height.
  row_height: RowHeight,
  // Rows that are within this distance of the pointer are held too.
  margin: Size = 24,
}

internal fn Layout.is_hidden(self) -> Bool { @width == 0 }

// Returns the position of the row at a point, if there is one.
internal fn Layout.row_at(self, point: Point, column: Column) -> Size? {
  if point.x < 0 or point.x >= @width { return none }
  column.position_at(point.y)
}

// Returns the positions of the rows that are within the margin of the rectangle that has these two
// corners. A hidden list has none.
internal fn Layout.rows_near(self, corner: Point, opposite: Point, column: Column) -> Span {
  left = i128(min(corner.x, opposite.x)) - @margin
  right = i128(max(corner.x, opposite.x)) + @margin
  if @is_hidden() or right < 0 or left >= @width { return Span {} }

  top = i128(min(corner.y, opposite.y)) - @margin
  bottom = i128(max(corner.y, opposite.y)) + @margin
  column.positions_between(top, bottom)
}
