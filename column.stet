// Stacks the rows one below another, and finds them by their distance from the top.

import ./hold { Hold, Span }

pub type RowHeight = Int where it > 0

// A height that an ordering gives to one row.
pub type OwnHeight = Int where 1 <= it <= 1_000_000_000

// Where to draw a row. A top that's too large for an Int is given as the largest one.
pub data Place { top: Int, height: RowHeight }

// The space that a row takes up.
pub data Slot {
  // This is exact, even beyond an Int's range, since the layout's row height has no limit.
  top: i128,
  height: RowHeight,
  // What the last ordering to list the row gave it. The row may still be waiting for that.
  own_height: OwnHeight?,
}

pub type Column {
  pub readonly slots: List<Slot>,
  // The layout's row height, for rows that have none of their own.
  pub readonly row_height: RowHeight,
  pub readonly bottom: i128,
}
  // The first top is 0, and each row begins where the one above ends.
  claim @bottom == if @slots.last() is some(last) { last.top + last.height } else { 0 }
  claim if @slots.first() is some(first) { first.top == 0 }
  claim every i, slot in @slots {
    every j, above in @slots {
      if j < i { above.top + above.height <= slot.top }
    }
  }

  claim every i, slot in @slots {
    every j, above in @slots {
      if j + 1 == i { above.top + above.height == slot.top }
    }
  }

  claim every slot in @slots { 0 <= slot.top and slot.top + slot.height <= @bottom }
  claim 0 <= @bottom <= @slots.size * Int.max_value()

pub fn Column.new(row_height: RowHeight, capacity: Size = 0) -> Column {
  var slots = List<Slot>()
  slots.reserve(capacity)
  Column { slots, row_height, bottom: 0 }
}

// Adds a row below the others.
pub fn Column.push(edit self, height: RowHeight, own_height: OwnHeight? = none) {
  @slots.push(Slot { top: @bottom, height, own_height })
  @bottom += height
}

// Returns the column for a new arrangement, in which each row is given by its index in
// `own_heights`, or by none if it's a placeholder. Those and the held rows keep their heights.
pub fn Column.rearranged(self, ranks: [Int?], own_heights: [OwnHeight?], hold: Hold) -> Column {
  proved require every i, entry in ranks {
    if entry is some(rank) { 0 <= rank < own_heights.size } else { i < @slots.size }
  }

  claim result.row_height == @row_height and result.slots.size == ranks.size
  claim every i, slot in result.slots { @calls_for(slot, i, ranks[i], own_heights, hold) }

  var column = Column.new(@row_height, ranks.size)
  for position, entry in ranks {
    own_height = if entry is some(rank) { own_heights[rank] } else { @slots[position].own_height }
    if (entry is none or hold.has(position)) and @slots.get(position) is some(drawn) {
      column.push(drawn.height, own_height)
    } else {
      column.push(own_height else @row_height, own_height)
    }
  }

  column
}

// Returns the same rows at their latest heights, under a layout that has this row height.
pub fn Column.resized(self, row_height: RowHeight) -> Column {
  claim result.row_height == row_height and result.is_at_latest_heights()
  claim result.slots.size == @slots.size
  claim every i, slot in result.slots { slot.own_height == @slots[i].own_height }

  var column = Column.new(row_height, @slots.size)
  for slot in @slots {
    column.push(slot.own_height else row_height, slot.own_height)
  }

  column
}

pub fn Column.moves_held_row(self, before: Column, hold: Hold) -> Bool {
  claim result == any i, slot in before.slots { hold.has(i) and @slots.get(i)?.top != slot.top }

  for position, slot in before.slots {
    if hold.has(position) and @slots.get(position)?.top != slot.top { return true }
  }

  false
}

// Whether both have a row at this position, with the same top and height.
pub fn Column.has_same_place(self, other: Column, position: Int) -> Bool {
  slot = @slots.get(position) else return false
  other_slot = other.slots.get(position) else return false
  slot.top == other_slot.top and slot.height == other_slot.height
}

pub fn Column.has_latest_height(self, position: Int) -> Bool {
  proved require 0 <= position < @slots.size

  slot = @slots[position]
  slot.height == (slot.own_height else @row_height)
}

pub fn Column.place_of(self, position: Int) -> Place? {
  slot = try @slots.get(position)
  Place { top: reported(slot.top), height: slot.height }
}

pub fn Column.total_height(self) -> Int { reported(@bottom) }

fn reported(distance: i128) -> Int {
  proved require distance >= 0

  Int(min(distance, Int.max_value()))
}

pub fn Column.position_at(self, y: Int) -> Size? {
  claim every position, slot in @slots { (result == position) == slot.meets(y, y) }
  claim if result is some(position) { position < @slots.size }
  claim (result is not none) == (0 <= y < @bottom)

  position = @count_ended_by(y)
  if y >= 0 and position < @slots.size { position } else { none }
}

// Returns the positions of the rows that have any y from `first` to `last`, inclusive.
pub fn Column.positions_between(self, first: i128, last: i128) -> Span {
  claim every position, slot in @slots { result.has(position) == slot.meets(first, last) }
  claim result.end <= @slots.size

  Span { start: @count_ended_by(first), end: @slots.partition_point(slot => slot.top <= last) }
}

fn Column.count_ended_by(self, y: i128) -> Size {
  @slots.partition_point(slot => slot.top + slot.height <= y)
}

// The claims are written in terms of these definitions.

pub spec fn Slot.meets(self, first: Int, last: Int) -> Bool {
  first < @top + @height and last >= @top
}

// There's a row at this position, and it has some y from `first` to `last`, inclusive.
pub spec fn Column.meets(self, position: Int, first: Int, last: Int) -> Bool {
  0 <= position < @slots.size and @slots[position].meets(first, last)
}

pub spec fn Column.is_at_latest_heights(self) -> Bool {
  every slot in @slots { slot.height == (slot.own_height else @row_height) }
}

pub spec fn keeps_place(before: Column, after: Column, position: Int) -> Bool {
  0 <= position < min(before.slots.size, after.slots.size)
    and after.slots[position].top == before.slots[position].top
    and after.slots[position].height == before.slots[position].height
}

// Both the height that the row is drawn at and its own height are as they were.
pub spec fn keeps_heights(before: Column, after: Column, position: Int) -> Bool {
  0 <= position < min(before.slots.size, after.slots.size)
    and after.slots[position].height == before.slots[position].height
    and after.slots[position].own_height == before.slots[position].own_height
}

// The slot has the heights that `rearranged` should give the row with this position and rank.
spec fn Column.calls_for(
  self,
  slot: Slot,
  position: Int,
  entry: Int?,
  own_heights: [OwnHeight?],
  hold: Hold,
) -> Bool {
  drawn = @slots.get(position)
  match entry {
    some(rank) => 0 <= rank < own_heights.size
      and slot.own_height == own_heights[rank]
      and slot.height
        == if hold.has(position) and drawn is some(held) {
          held.height
        } else {
          slot.own_height else @row_height
        }
    none =>
      drawn is some(last) and slot.own_height == last.own_height and slot.height == last.height
  }
}

// A row's top only depends on the heights above it.
pub proof fn same_heights_keep_places(before: Column, after: Column, end: Int) {
  require 0 <= end <= min(before.slots.size, after.slots.size)
  require every i in 0..end { after.slots[i].height == before.slots[i].height }
  claim every i in 0..end { keeps_place(before, after, i) }
  decreases end

  if end > 0 { same_heights_keep_places(before, after, end - 1) }
}
