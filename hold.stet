// Says which positions in the list have to keep their rows. Positions count from 0 at the top.

// The positions from `start` up to, but not including, `end`. They may be past the last row.
pub data Span { start: Size = 0, end: Size = 0 }

pub fn Span.has(self, position: Int) -> Bool { @start <= position < @end }

pub fn Span.is_empty(self) -> Bool { @end <= @start }

// Returns a span of just this position, or an empty one if it's not in this span.
pub fn Span.only(self, position: Size?) -> Span {
  if position is some(start) and @has(start) { Span { start, end: start + 1 } } else { Span {} }
}

// The positions that are in any of these spans, and by default none. There's room for those of the
// pointer, its press and the focus, but a Hold doesn't say why a row has to stay.
pub data Hold { first: Span = Span {}, second: Span = Span {}, third: Span = Span {} }

pub fn Hold.of(first: Span, second: Span = Span {}, third: Span = Span {}) -> Hold {
  Hold { first, second, third }
}

pub fn Hold.has(self, position: Int) -> Bool {
  @first.has(position) or @second.has(position) or @third.has(position)
}

pub fn Hold.is_empty(self) -> Bool {
  @first.is_empty() and @second.is_empty() and @third.is_empty()
}

// Returns a hold on every position down to the last held one.
pub fn Hold.extended_to_top(self) -> Hold {
  claim every i: Int { result.has(i) == (0 <= i < @end()) }

  Hold.of(Span { end: @end() })
}

// The position after the last held one, or 0 if there is none.
pub fn Hold.end(self) -> Size {
  claim result == 0 or @has(result - 1)
  claim every i: Int { i < result or not @has(i) }

  max(@first.end_or_zero(), max(@second.end_or_zero(), @third.end_or_zero()))
}

fn Span.end_or_zero(self) -> Size {
  if @is_empty() { 0 } else { @end }
}
