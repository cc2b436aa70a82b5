// Works out which rows the pointer, its press and the focus hold, and when they let go.

part of holdstill

// The focused row is held until the focus lapses, so its position is enough to know it by.
type Focus { position: Size, used_at: MonotonicTime }

// The rows that the pointer's path held until it stopped reaching any, and when that was. They stay
// held for one look-ahead, since a hand often pauses just short of its target.
internal data Kept { rows: Span, since: MonotonicTime }

// Moves the clock on, and forgets any kept or pressed rows that have been let go. This has to come
// before the pointer is used, or one that had lapsed would wake up with its kept rows.
fn LiveList.advance(edit self, now: MonotonicTime) {
  time = max(@now, now)
  @kept = @kept_at(time)
  @button.move_on_to(@press_stage_at(time))
  @now = time
}

// Returns the stage that the last press will have reached by this time.
fn LiveList.press_stage_at(self, now: MonotonicTime) -> Stage {
  if @button.stage is :spent or @pointer is none { return :spent }
  if @button.has_expired(now, @options.press_timeout) { return :spent }
  if @layout.is_hidden() { :merely_down } else { @button.stage }
}

// Returns when the open press will expire, unless it's already spent.
fn LiveList.press_expiry(self) -> MonotonicTime? {
  if @press_stage_at(@now) is :spent { return none }
  @button.open_press.map(press => press.handled_at + @options.press_timeout)
}

// Returns the pointer, unless it has lapsed by this time.
fn LiveList.active_pointer(self, now: MonotonicTime) -> Pointer? {
  current = try @pointer
  is_recent = now - current.used_at < @options.pointer_timeout
  if is_recent or @press_stage_at(now) is not :spent { current } else { none }
}

fn LiveList.hold(self) -> Hold { @hold_at(@now) }

fn LiveList.hold_at(self, now: MonotonicTime) -> Hold {
  Hold.of(@pointer_span(now), @press_span(now), @focus_span(now))
}

// Returns what stays through a request for the waiting changes, which is just the row that's under
// the pointer, the pressed one and the focused one.
fn LiveList.request_hold_at(self, now: MonotonicTime) -> Hold {
  pointed = if @pointer is some(current) {
    @layout.row_at(current.point, @display.column)
  } else {
    none
  }

  focused = @focus?.position
  Hold.of(@pointer_span(now).only(pointed), @press_span(now), @focus_span(now).only(focused))
}

internal fn LiveList.pointer_span(self, now: MonotonicTime) -> Span {
  @kept_at(now)?.rows else @path_span(now)
}

fn LiveList.path_span(self, now: MonotonicTime) -> Span {
  current = @active_pointer(now) else return Span {}
  @layout.rows_near(current.point, current.aim(), @display.column)
}

// Returns the kept rows, unless they've been let go by this time.
fn LiveList.kept_at(self, now: MonotonicTime) -> Kept? {
  kept = try @kept
  if @layout.is_hidden() or @active_pointer(now) is none { return none }
  if now - kept.since >= @options.look_ahead or not @path_span(now).is_empty() { return none }
  kept
}

fn LiveList.press_span(self, now: MonotonicTime) -> Span {
  if @press_stage_at(now) is not :holding_row { return Span {} }
  start = @button.open_press?.position else return Span {}
  Span { start, end: start + 1 }
}

fn LiveList.focus_span(self, now: MonotonicTime) -> Span {
  focus = @focus else return Span {}
  if now - focus.used_at >= @options.focus_timeout { return Span {} }
  Span {
    start: max(focus.position - @options.focus_margin, 0),
    end: min(focus.position + @options.focus_margin + 1, @display.rows.size),
  }
}
