// Says which positions in the list have to keep their rows. Positions count from 0 at the top.

// The positions from `start` up to, but not including, `end`. They may be past the last row.
pub data Span { start: Size = 0, end: Size = 0 }

pub fn Span.has(self, position: Int) -> Bool { @start <= position < @end }

pub fn Span.is_empty(self) -> Bool { @end <= @start }

// Returns a span of just this position, or an empty one if it's not in this span.
pub fn Span.only(self, position: Size?) -> Span {
  if position is some(start) and @has(start) { Span { start, end: start + 1 } } else { Span {} }
}

// The positions that are held for each kind of input. By default there are none.
pub data Hold { pointer: Span = Span {}, press: Span = Span {}, focus: Span = Span {} }

pub fn Hold.has(self, position: Int) -> Bool {
  @pointer.has(position) or @press.has(position) or @focus.has(position)
}

pub fn Hold.is_empty(self) -> Bool {
  @pointer.is_empty() and @press.is_empty() and @focus.is_empty()
}

// Returns a hold on every position down to the last held one.
pub fn Hold.extended_to_top(self) -> Hold {
  claim every i: Int { result.has(i) == (0 <= i < @end()) }

  Hold { pointer: Span { end: @end() } }
}

// The position after the last held one, or 0 if there is none.
pub fn Hold.end(self) -> Size {
  claim result == 0 or @has(result - 1)
  claim every i: Int { i < result or not @has(i) }

  max(@pointer.end_or_zero(), max(@press.end_or_zero(), @focus.end_or_zero()))
}

fn Span.end_or_zero(self) -> Size {
  if @is_empty() { 0 } else { @end }
}
