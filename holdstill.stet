// Delays the reordering of a live list around someone who is about to click, and catches clicks on
// rows that have only just changed.
//
// Tell a LiveList about each event, and then draw its rows. They only move when a new ordering
// comes in, when nothing holds them any more, or when someone asks to see the waiting changes.
//
// `now` is always the current time, since rows that a call moves are taken to be on screen from
// then. An input may have waited to be handled, so `made_at` says when it happened.

pub module

must not panic

part holding, terms

import ./button { Button, Press, Stage }
import ./column { Column, keeps_place }
import ./display { Display, by_key, keeps_position, lists, records_changes }
import ./hold { Hold, Span }
import ./layout
import ./pointer { Pointer }
import ./verdict { doubted, is_fair, judge }

pub type Row<K: Key + Copy + Owned, V: Equal + Copy + Owned> = display.Row<K, V>
pub type Verdict<K: Key + Copy + Owned> = verdict.Verdict<K>
pub type DuplicateKey = display.DuplicateKey
pub type Layout = layout.Layout
pub type RowHeight = column.RowHeight
pub type OwnHeight = column.OwnHeight
pub type Place = column.Place
pub type Point = layout.Point

pub type Interval = Duration where it >= 0s
pub type Timeout = Duration where it > 0s

pub data Options {
  // How long someone needs to notice a change and stop a click.
  reaction_time: Interval = 500ms,
  // Rows are held if the pointer would reach them within this time at its current speed.
  look_ahead: Interval = 500ms,
  // How long the pointer holds rows after it was last used.
  pointer_timeout: Timeout = 3s,
  // How long keyboard focus holds rows after it was last used. A click leaves the focus on its row,
  // so without a limit the list might never catch up.
  focus_timeout: Timeout = 10s,
  // How many rows are held on each side of the focused one, for the arrow keys to reach.
  focus_margin: Size = 1,
  // How long a press lasts. Its release may never be reported, so it needs a limit too.
  press_timeout: Timeout = 30s,
}

// A list whose rows have keys of type K and contents of type V. The laws in proved.stet read its
// internal fields.
pub type LiveList<K: Key + Copy + Owned, V: Equal + Copy + Owned> {
  internal readonly display: Display<K, V>,
  internal readonly layout: Layout,
  internal readonly options: Options,
  // The latest time that a call has given. Events from different sources may arrive out of order,
  // but this never goes back.
  internal readonly now: MonotonicTime = MonotonicTime.distant_past(),
  // When the rows last moved on screen without changing their positions in the list.
  internal readonly shifted_at: MonotonicTime? = none,
  internal readonly pointer: Pointer? = none,
  // This is cleared as soon as its rows are let go, so that no later call can bring them back.
  internal readonly kept: Kept? = none,
  internal readonly button: Button = Button.new(),
  focus: Focus? = none,
}
  claim @display.column.row_height == @layout.row_height

  // A measurement of speed never begins in the future, so a later report can always finish it.
  claim if @pointer is some(current) { current.sample_started_at <= @now }

  // Nor was an input used in the future, so it lapses within its timeout of being left alone.
  claim if @pointer is some(current) { current.used_at <= @now }
  claim if @focus is some(focus) { focus.used_at <= @now }
  claim if @button.open_press is some(press) { press.handled_at <= @now }

  // Nor is a shift in the future, so the last one covers all the others.
  claim if @shifted_at is some(time) { time <= @now }

  // Kept rows have been held ever since, so they're all still there.
  claim if @kept is some(kept) {
    kept.since <= @now and kept.rows.start < kept.rows.end <= @display.rows.size
  }

  // So has a pressed row.
  claim if @button.stage is :holding_row and @button.open_press?.position is some(position) {
    position < @display.rows.size
  }

  // No call leaves one held, except for a pressed pointer in a list that's showing. A call that
  // fails changes nothing.
  claim every pub method {
    if succeeds and @button.stage is :holding_row { @counts_as_pressed(@now) and @layout.width > 0 }
  }

  // Only a press makes the pointer count as pressed, or starts holding its row. No call ends either
  // without a reason.
  claim every pub method except [press] {
    if succeeds { @button.stage == @stage_after(old self) }
  }

  // Only a movement starts keeping rows. No call extends that, or ends it without a reason.
  claim every pub method except [move_pointer] { @kept is none or @kept == old @kept }
  claim every pub method except [show_waiting] {
    if old @kept is some(kept) and (old self).may_keep(kept, old @now) {
      is_still_kept = (old self).is_pointer_active(@now) and @may_keep(kept, @now)
      @kept == if is_still_kept { old @kept } else { none }
    }
  }

  // No call moves a row that's held, or one that's under an active pointer or has the focus. While
  // anything is held, only a new ordering changes the rows. `resize` makes the same claims about
  // the rows as it has resized them. `show_waiting` holds fewer rows, and has its own claims.
  claim every pub method except [resize, show_waiting] {
    @holds_still((old self).rows(), old @display.column)
  }
  claim every pub method except [resize, show_waiting, update, update_with_heights] {
    @waits_if_held((old self).rows(), old @display.column)
  }

  // Once nothing is held, nothing waits.
  claim every pub method {
    if (old self).waits_only_while_held() { @waits_only_while_held() }
  }

  // Whichever call moves or changes a row, its time is recorded for the verdicts. The other rows
  // keep their times.
  claim every pub method except [resize] {
    records_changes((old self).rows(), old @display.column, @rows(), @display.column, @now)
  }

  // Each call changes only the input that it's about.
  claim every pub method { @options == old @options }
  claim every pub method except [resize] { @layout == old @layout }
  claim every pub method except [resize, report_shift] { @shifted_at == old @shifted_at }
  claim every pub method except [move_focus, remove_focus, activate] { @focus == old @focus }
  claim every pub method except [
    move_pointer,
    press,
    click,
    remove_pointer,
    cancel_pointer,
    report_shift,
  ] { @pointer == old @pointer }
  claim every pub method except [press, click, cancel_pointer] {
    @button.open_press == old @button.open_press
      and @button.owed_releases == old @button.owed_releases
  }
  claim every pub method except [update, update_with_heights] {
    identical(@display.latest, old @display.latest)
      and @display.own_heights == old @display.own_heights
  }

pub fn LiveList.new(layout: Layout, options: Options = Options {}) -> LiveList<K, V> {
  claim result.rows().is_empty() and result.waits_only_while_held()
  claim result.layout == layout and result.options == options
  claim result.now == MonotonicTime.distant_past() and result.shifted_at is none
  claim result.pointer is none and result.kept is none and result.focus is none
  claim result.button.stage is :spent and result.button.awaited_releases() == 0

  LiveList { display: Display.new(layout.row_height), layout, options }
}

// The rows to draw, from the top.
pub fn LiveList.rows(self) -> [Row<K, V>] { @display.rows }

// Where to draw the row at this position, if there is one.
pub fn LiveList.place_of(self, position: Int) -> Place? {
  claim (result is not none) == (0 <= position < @rows().size)
  claim if result is some(place) and @display.column.slots.get(position) is some(slot) {
    place.top == min(slot.top, Int.max_value()) and place.height == slot.height
  }

  @display.column.place_of(position)
}

// Where the last row ends, or the largest Int if that's less.
pub fn LiveList.total_height(self) -> Int { @display.column.total_height() }

// The position of the row that's drawn at this distance from the top of the list, if any.
pub fn LiveList.position_at(self, y: Int) -> Size? { @display.column.position_at(y) }

// How many changes are waiting: the fewest rows that have to be moved, removed or given another
// height for the display to equal the latest ordering.
pub fn LiveList.waiting(self) -> Size { @display.waiting }

// Whether the row at this position would stay there if a new ordering came in now.
pub fn LiveList.is_held(self, position: Int) -> Bool {
  claim result
    == (0 <= position < @rows().size
      and (@is_approached(position)
        or @is_kept(position)
        or @is_held_by_press(position)
        or @is_near_focus(position)))

  // Only the focus holds a row that can't be clicked anywhere.
  claim if result and not @is_near_focus(position) { @layout.width > 0 }

  @hold().has(position)
}

// When to call `tick` if nothing else happens first. It's none if time alone would change nothing.
pub fn LiveList.next_tick(self) -> MonotonicTime? {
  // It's the first time after now at which the pointer, its press or the focus lets go of rows.
  claim if result is some(due) { due > @now and @lets_go_by(due) }
  claim every time: MonotonicTime {
    if @lets_go_by(time) { result is some(due) and due <= time }
  }

  // An input is still active after its timeout if the sum was cut short at the end of the clock's
  // range.
  expiry = @press_expiry()
  var times = List<MonotonicTime>()
  if not @pointer_span(@now).is_empty() and @pointer is some(current) {
    time = max(current.used_at + @options.pointer_timeout, expiry else @now)
    if @pointer_span(time).is_empty() { times.push(time) }
  }

  if not @press_span(@now).is_empty() and expiry is some(time) {
    if @press_span(time).is_empty() { times.push(time) }
  }

  if @kept_at(@now) is some(kept) {
    time = kept.since + @options.look_ahead
    if @pointer_span(time).is_empty() { times.push(time) }
  }

  if not @focus_span(@now).is_empty() and @focus is some(focus) {
    time = focus.used_at + @options.focus_timeout
    if @focus_span(time).is_empty() { times.push(time) }
  }

  times.min()
}

// Takes a new ordering, which has the key and content of every row that now exists. If a key is
// repeated, it fails and changes nothing. Its rows all have the layout's row height.
pub fn LiveList.update(edit self, ordering: [(K, V)], now: MonotonicTime) fails DuplicateKey {
  claim if fails { identical(self, old self) } else { @now == max(old @now, now) }
  claim succeeds == ordering.all_distinct(item => item.0)
  claim if succeeds { @follows(ordering) and @waits_only_while_held() }
  claim if succeeds { @is_updated_from(old self) }

  @take_ordering(by_key(ordering, item => item), List.filled(ordering.size, none), now)
}

// The same as `update`, but a row may have its own height after its key and content.
pub fn LiveList.update_with_heights(edit self, ordering: [(K, V, OwnHeight?)], now: MonotonicTime)
    fails DuplicateKey {
  claim if fails { identical(self, old self) } else { @now == max(old @now, now) }
  claim succeeds == ordering.all_distinct(item => item.0)
  claim if succeeds { @follows_with_heights(ordering) and @waits_only_while_held() }
  claim if succeeds { @is_updated_from(old self) }

  @take_ordering(by_key(ordering, item => (item.0, item.1)), ordering.map(item => item.2), now)
}

fn LiveList.take_ordering(
  edit self,
  take latest: Map<K, V>,
  take own_heights: List<OwnHeight?>,
  now: MonotonicTime,
) {
  proved require own_heights.size == latest.size
  claim @waits_only_while_held() and @is_updated_from(old self)

  @advance(now)
  held = @hold()
  @display.update(latest, own_heights, held, @now)

  // The held rows are still there, so they're still held.
  proof keeps_position((old self).rows(), @display.rows, held, held.first.start)
  proof keeps_position((old self).rows(), @display.rows, held, held.second.start)
  proof keeps_position((old self).rows(), @display.rows, held, held.third.start)
  proof keeps_position((old self).rows(), @display.rows, held, max(held.first.end - 1, 0))

  // The list may have grown into the pointer's path, which lets go of any kept rows.
  @advance(now)
  prove if not held.first.is_empty() { not @pointer_span(@now).is_empty() }
  prove @press_span(@now) == held.second
  prove if not held.third.is_empty() { not @focus_span(@now).is_empty() }
}

// Shows the waiting changes now, as when someone sorts or filters the list. The row under an active
// pointer, the one that it's pressing and the one with an active focus still don't move, so some
// changes may go on waiting.
pub fn LiveList.show_waiting(edit self, now: MonotonicTime) {
  spec staying = (old self).request_hold_at(max(old @now, now))

  claim @now == max(old @now, now)
  claim every position in 0..(old self).rows().size {
    staying.has(position)
      == (@is_pointed_at(old @display.column, position)
        or @is_held_by_press(position)
        or @is_focused(position))
  }

  claim @display.keeps_held_from(old @display, staying)
  claim @waiting() == 0 or @display.is_updated_from(old @display, staying)
  claim @waiting() == 0 or any position in 0..(old self).rows().size { staying.has(position) }
  claim @kept == if (old self).waiting() == 0 { (old self).kept_at(@now) } else { none }

  held = @request_hold_at(max(@now, now))
  @advance(now)
  if @waiting() == 0 { return }
  @kept = none
  @display.settle_around(held, @now)
  proof keeps_position((old self).rows(), @display.rows, held, held.second.start)
}

// Says where the user has moved or scrolled the pointer to, whether or not that's over the list. If
// its path no longer reaches any rows, those that it did reach are kept for one look-ahead.
pub fn LiveList.move_pointer(
  edit self,
  point: Point,
  now: MonotonicTime,
  made_at: MonotonicTime? = none,
) {
  claim @now == max(old @now, now)
  claim @pointer?.point == point
  claim @pointer?.used_at
    == if (old @pointer)?.point == point { (old @pointer)?.used_at } else { @now }

  claim if old @kept is none {
    every position in 0..(old self).rows().size {
      @is_kept(position)
        == ((old self).is_pointer_active(@now)
          and (old self).is_approached(position)
          and @path_span(@now).is_empty()
          and @options.look_ahead > 0s)
    }
  }

  claim if @kept is some(kept) {
    @may_keep(kept, @now) and (@kept == old @kept or kept.since == @now)
  }

  @advance(now)
  reached = @path_span(@now)
  @pointer = @pointer_moved_to(point, input_time(now, made_at))
  if not reached.is_empty() and @path_span(@now).is_empty() {
    @kept = Kept { rows: reached, since: @now }
  }

  @tick(now)
}

// Says that the button went down, or a finger touched. The pointer then counts as pressed until
// `click`, `remove_pointer`, `cancel_pointer` or the press timeout. Meanwhile it stays active, and
// holds that row wherever it goes, unless the list is hidden.
pub fn LiveList.press(edit self, point: Point, now: MonotonicTime, made_at: MonotonicTime? = none) {
  claim @now == max(old @now, now)
  claim @pointer?.point == point and @counts_as_pressed(@now)
  claim @button.open_press is some(press)
    and press.made_at == min(made_at else now, now)
    and press.handled_at == @now
    and press.shifted_at == @shifted_at
  claim every position in 0..(old self).rows().size {
    (old self).is_inside(point, position) == (@button.open_press?.position == position)
  }

  claim every position: Int {
    @is_held_by_press(position) == (@button.open_press?.position == position)
  }

  claim @button.owed_releases == min((old @button).awaited_releases(), Int.max_value())

  @advance(now)
  pressed_at = input_time(now, made_at)
  @use_pointer(point, pressed_at)
  @button.press(@press_at(point, pressed_at))
  @tick(now)
}

// Says that the button came up, and judges the click against the rows that were on screen. After a
// `press`, it's judged by the time of that, and has to be on the same row. It's flagged if that
// press has expired, or if it has none and may be the release of a press that another replaced.
pub fn LiveList.click(
  edit self,
  point: Point,
  now: MonotonicTime,
  made_at: MonotonicTime? = none,
) -> Verdict<K> {
  spec press = old @button.open_press
  spec chosen_at = min(min(press?.made_at else now, made_at else now), now)
  spec shifted_at = if press is some(began) { began.shifted_at } else { old @shifted_at }
  spec is_in_doubt = match press {
    some(began) => max(old @now, now) - began.handled_at >= old @options.press_timeout
    none => old @button.owed_releases > 0
  }

  claim every position, row in (old self).rows() {
    if (old self).is_inside(point, position) and (press is none or press?.position == position) {
      if is_in_doubt and not row.is_deleted {
        result is :just_arrived(key) and key == row.key
      } else {
        is_fair(result, row, shifted_at, chosen_at, @options.reaction_time)
      }
    }
  }

  claim result is :missed or any position in 0..(old self).rows().size {
    (old self).is_inside(point, position) and (press is none or press?.position == position)
  }

  claim @now == max(old @now, now)
  claim @pointer?.point == point and @pointer?.used_at == @now
  claim @button.stage is :spent and @button.open_press is none
  claim @button.awaited_releases() == max((old @button).awaited_releases() - 1, 0)

  @advance(now)
  released_at = input_time(now, made_at)
  outcome = @judge_click(point, released_at)
  @use_pointer(point, released_at)
  @button.release()
  @tick(now)
  outcome
}

// Says that the pointer has gone, as when a mouse leaves the window or a finger is lifted. If its
// button was down, that lets go of the pressed row, but the next `click` is still judged by the
// press.
pub fn LiveList.remove_pointer(edit self, now: MonotonicTime) {
  claim @now == max(old @now, now) and @pointer is none

  @pointer = none
  @tick(now)
}

// Says that a touch or a press was canceled, as when it turns into a scroll, so that no click will
// come of it. That removes the pointer, and ends a press as a click does.
pub fn LiveList.cancel_pointer(edit self, now: MonotonicTime) {
  claim @now == max(old @now, now) and @pointer is none and @button.open_press is none
  claim @button.awaited_releases() == max((old @button).awaited_releases() - 1, 0)

  @button.release()
  @remove_pointer(now)
}

// Says that a row has the keyboard focus. Call it again on each key press, to keep the row held. A
// key that no row on screen has counts as `remove_focus`.
pub fn LiveList.move_focus(edit self, key: K, now: MonotonicTime) {
  claim @now == max(old @now, now) and @has_just_focused(key, (old self).rows())

  @advance(now)
  @focus = @display.position_of(key).map(position => Focus { position, used_at: @now })
  @tick(now)
}

// Says that the keyboard focus has left the list.
pub fn LiveList.remove_focus(edit self, now: MonotonicTime) {
  claim @now == max(old @now, now) and @focus is none

  @focus = none
  @tick(now)
}

// Judges a row that was chosen by its key, as with Enter, and gives it the focus. A shift can't
// change which row that is, so it doesn't count.
pub fn LiveList.activate(
  edit self,
  key: K,
  now: MonotonicTime,
  made_at: MonotonicTime? = none,
) -> Verdict<K> {
  claim @now == max(old @now, now) and @has_just_focused(key, (old self).rows())
  claim match (old self).rows().first_where(row => row.key == key) {
    some(row) => is_fair(result, row, none, min(made_at else now, now), @options.reaction_time)
    none => result is :missed
  }

  chosen_at = input_time(now, made_at)
  outcome: Verdict<K> = match @display.position_of(key) {
    some(position) => judge(@display.rows[position], none, chosen_at, @options.reaction_time)
    none => :missed
  }

  @move_focus(key, now)
  outcome
}

// Takes the layout that the rows are now drawn with. It's a shift if the row height changes, or the
// list gets wider, and then clicks are flagged for the reaction time. A new row height also gives
// every row its latest height, even if it's held.
pub fn LiveList.resize(edit self, layout: Layout, now: MonotonicTime) {
  claim @now == max(old @now, now) and @layout == layout
  claim @shifted_at == if (old self).is_shifted_by(layout) { some(@now) } else { old @shifted_at }

  // The new heights change no row's times, though catching up afterward may.
  spec drawn = if layout.row_height == old @layout.row_height {
    old @display.column
  } else {
    (old @display.column).resized(layout.row_height)
  }

  claim records_changes((old self).rows(), drawn, @rows(), @display.column, @now)
  claim @holds_still((old self).rows(), drawn) and @waits_if_held((old self).rows(), drawn)
  claim layout.row_height == old @layout.row_height or @display.column.is_at_latest_heights()

  is_wider = layout.width > @layout.width
  has_new_height = layout.row_height != @layout.row_height
  @layout = layout
  if has_new_height { @display.resize(layout.row_height) }
  if is_wider or has_new_height { @report_shift(now) } else { @tick(now) }
}

// Says that the program has moved the list on screen, as with a scroll that the user didn't ask
// for, so that clicks are flagged for the reaction time. `point` is where that leaves the pointer,
// if there is one. Unlike `move_pointer`, this doesn't count as using it.
pub fn LiveList.report_shift(edit self, now: MonotonicTime, point: Point? = none) {
  claim @now == max(old @now, now) and @shifted_at == @now
  claim if old @pointer is some(before) and point is some(shifted) {
    @pointer is some(after) and after.is_shifted_from(before, shifted)
  } else {
    @pointer == old @pointer
  }

  if point is some(shifted) and edit @pointer is some(current) { current.shift_to(shifted) }
  @tick(now)
  @shifted_at = @now
}

// Says that time has passed, so that a list that's no longer in use can catch up.
pub fn LiveList.tick(edit self, now: MonotonicTime) {
  claim @now == max(old @now, now)

  @advance(now)

  // Rows aren't let go one at a time as the pointer passes on. That would move the rows ahead of
  // it, so that reaching for a row would be what made it move.
  if @hold().is_empty() { @display.settle(@now) }
}

// An input can't have happened after it was handled, even if its source's clock says so.
fn input_time(now: MonotonicTime, made_at: MonotonicTime?) -> MonotonicTime {
  min(made_at else now, now)
}

// Pressing or releasing the button counts as using the pointer, even if it hasn't moved.
fn LiveList.use_pointer(edit self, point: Point, made_at: MonotonicTime) {
  proved require made_at <= @now

  var moved = @pointer_moved_to(point, made_at)
  moved.use_button(@options.look_ahead, made_at, @now)
  @pointer = moved
}

fn LiveList.press_at(self, point: Point, made_at: MonotonicTime) -> Press {
  position = @layout.row_at(point, @display.column)
  Press { position, made_at, handled_at: @now, shifted_at: @shifted_at }
}

fn LiveList.pointer_moved_to(self, point: Point, moved_at: MonotonicTime) -> Pointer {
  var moved = @pointer else Pointer.new(point, moved_at, @now)
  moved.move_to(point, @options.look_ahead, moved_at, @now)
  moved
}

// This uses the click's own time and not the list's, since rows that arrived while the click was
// waiting to be handled can't have been seen.
fn LiveList.judge_click(self, point: Point, released_at: MonotonicTime) -> Verdict<K> {
  position = @layout.row_at(point, @display.column) else return :missed
  began = @button.open_press else @press_at(point, released_at)
  if began.position != position { return :missed }
  chosen_at = min(began.made_at, released_at)
  outcome = judge(@display.rows[position], began.shifted_at, chosen_at, @options.reaction_time)
  if @button.is_in_doubt(@now, @options.press_timeout) { doubted(outcome) } else { outcome }
}
