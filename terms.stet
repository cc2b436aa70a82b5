// The definitions that the claims are written in. They check the code in holding.stet, so keep them
// apart from it, even where they look like copies.

part of holdstill

internal spec fn LiveList.counts_as_pressed(self, time: MonotonicTime) -> Bool {
  @pointer is not none
    and @button.stage is not :spent
    and @button.open_press is some(press)
    and time - press.handled_at < @options.press_timeout
}

// The stage that a call should leave the last press at, unless it makes a new one.
spec fn LiveList.stage_after(self, before: LiveList<K, V>) -> Stage {
  is_over = @pointer is none or @button.open_press is none or not before.counts_as_pressed(@now)
  if is_over { :spent } else if @layout.width == 0 { :merely_down } else { before.button.stage }
}

internal spec fn LiveList.is_pointer_active(self, time: MonotonicTime) -> Bool {
  @pointer is some(current)
    and (@counts_as_pressed(time) or time - current.used_at < @options.pointer_timeout)
}

internal spec fn LiveList.is_focus_active(self, time: MonotonicTime) -> Bool {
  @focus is some(focus) and time - focus.used_at < @options.focus_timeout
}

// Whether either input will still be active at this time, if it isn't used again.
internal spec fn LiveList.has_active_input_at(self, time: MonotonicTime) -> Bool {
  @is_pointer_active(time) or @is_focus_active(time)
}

internal spec fn LiveList.has_active_input(self) -> Bool { @has_active_input_at(@now) }

// Whether an input that's holding rows will have lapsed or expired by this time, or kept rows will
// have had their look-ahead.
spec fn LiveList.lets_go_by(self, time: MonotonicTime) -> Bool {
  (not @pointer_span(@now).is_empty() and not @is_pointer_active(time))
    or (@kept is some(kept) and @may_keep(kept, @now) and time - kept.since >= @options.look_ahead)
    or (not @press_span(@now).is_empty() and not @counts_as_pressed(time))
    or (not @focus_span(@now).is_empty() and not @is_focus_active(time))
}

internal spec fn LiveList.is_inside(self, point: Point, position: Int) -> Bool {
  0 <= point.x < @layout.width and @display.column.meets(position, point.y, point.y)
}

internal spec fn LiveList.is_shifted_by(self, layout: Layout) -> Bool {
  layout.row_height != @layout.row_height or layout.width > @layout.width
}

// Whether the inputs hold this position, going by where the rows are in this column. A call may
// bring other rows into the pointer's path, which it didn't have to leave in place.
spec fn LiveList.is_held_in(self, drawn: Column, position: Int) -> Bool {
  @is_approached_in(drawn, position)
    or @is_kept(position)
    or @is_held_by_press(position)
    or @is_near_focus(position)
}

spec fn LiveList.holds_still(self, before: [Row<K, V>], drawn: Column) -> Bool {
  every position, row in before {
    if @is_held_in(drawn, position) or @is_pointed_at(drawn, position) or @is_focused(position) {
      position < @rows().size
        and @rows()[position].key == row.key
        and keeps_place(drawn, @display.column, position)
    }
  }
}

spec fn LiveList.waits_if_held(self, before: [Row<K, V>], drawn: Column) -> Bool {
  every position in 0..before.size {
    if @is_held_in(drawn, position) {
      identical(@rows(), before) and identical(@display.column, drawn)
    }
  }
}

spec fn LiveList.is_updated_from(self, before: LiveList<K, V>) -> Bool {
  was_held = before.hold_at(@now)
  @display.keeps_held_from(before.display, was_held)
    and @display.is_updated_from(before.display, was_held)
}

spec fn LiveList.is_pointed_at(self, drawn: Column, position: Int) -> Bool {
  point = @pointer?.point else return false
  @is_pointer_active(@now)
    and 0 <= point.x < @layout.width
    and drawn.meets(position, point.y, point.y)
}

spec fn LiveList.is_focused(self, position: Int) -> Bool {
  @is_focus_active(@now) and @focus is some(focus) and focus.position == position
}

// The row is showing, and within the margin of the rectangle between an active pointer and where
// it's heading.
internal spec fn LiveList.is_approached(self, position: Int) -> Bool {
  @is_approached_in(@display.column, position)
}

spec fn LiveList.is_approached_in(self, drawn: Column, position: Int) -> Bool {
  current = @pointer else return false
  (here, there) = (current.point, current.aim())
  @is_pointer_active(@now)
    and @layout.width > 0
    and min(here.x, there.x) - @layout.margin < @layout.width
    and max(here.x, there.x) + @layout.margin >= 0
    and drawn.meets(
      position,
      min(here.y, there.y) - @layout.margin,
      max(here.y, there.y) + @layout.margin,
    )
}

// The look-ahead hasn't passed, the list is showing, and an active pointer's path holds no rows.
spec fn LiveList.may_keep(self, kept: Kept, time: MonotonicTime) -> Bool {
  time - kept.since < @options.look_ahead
    and @layout.width > 0
    and @is_pointer_active(time)
    and @path_span(time).is_empty()
}

internal spec fn LiveList.is_kept(self, position: Int) -> Bool {
  @kept is some(kept) and @may_keep(kept, @now) and kept.rows.has(position)
}

internal spec fn LiveList.is_held_by_press(self, position: Int) -> Bool {
  @button.stage is :holding_row
    and @button.open_press?.position == position
    and @counts_as_pressed(@now)
    and @layout.width > 0
}

internal spec fn LiveList.is_near_focus(self, position: Int) -> Bool {
  focus = @focus else return false
  @is_focus_active(@now)
    and focus.position - @options.focus_margin <= position <= focus.position + @options.focus_margin
}

// The focus is on the row that had this key, with all of its timeout to run. If no row had it,
// there is no focus.
spec fn LiveList.has_just_focused(self, key: K, before: [Row<K, V>]) -> Bool {
  match @focus {
    some(focus) => before.get(focus.position)?.key == key
      and @rows().get(focus.position)?.key == key
      and focus.used_at == @now
    none => not before.any(row => row.key == key)
  }
}

// Whether this is the latest ordering that the list was given.
internal spec fn LiveList.follows(self, ordering: [(K, V)]) -> Bool {
  lists(@display.latest, ordering) and @display.own_heights.all(own => own is none)
}

internal spec fn LiveList.follows_with_heights(self, ordering: [(K, V, OwnHeight?)]) -> Bool {
  lists(@display.latest, ordering.map(item => (item.0, item.1)))
    and every rank, item in ordering { @display.own_heights[rank] == item.2 }
}

internal spec fn LiveList.waits_only_while_held(self) -> Bool {
  @waiting() == 0 or (@has_active_input() and not @hold().is_empty())
}
