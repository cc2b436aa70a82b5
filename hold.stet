// Says which positions in the list have to keep their rows. Positions count from 0 at the top.

// The positions from `start` up to, but not including, `end`. They may be past the last row.
pub data Span { start: Size = 0, end: Size = 0 }

pub fn Span.has(self, position: Int) -> Bool { @start <= position < @end }

pub fn Span.is_empty(self) -> Bool { @end <= @start }

fn Span.extended_to_top(self) -> Span {
  if @is_empty() { self } else { Span { end: @end } }
}

// The positions that are held for each kind of input. By default there are none.
pub data Hold { pointer: Span = Span {}, focus: Span = Span {} }

pub fn Hold.has(self, position: Int) -> Bool { @pointer.has(position) or @focus.has(position) }

pub fn Hold.is_empty(self) -> Bool { @pointer.is_empty() and @focus.is_empty() }

// Also has every position above the last held one.
pub fn Hold.extended_to_top(self) -> Hold {
  Hold { pointer: @pointer.extended_to_top(), focus: @focus.extended_to_top() }
}
