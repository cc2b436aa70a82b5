// Laws about whole sessions, worded from the user's side. They're only here for their proofs, and
// the package's users can't import them. This file has the events that sessions are made of, and
// the laws are in laws/, by their rules in NOTES.md:
//
// 1. Rows hold still: laws/holding.stet has rows_leave_no_gap, finds_what_is_drawn and
//    press_then_slip. That no call moves a held row is claimed under LiveList in holdstill.stet.
// 2. A reach is protected: laws/reaching.stet has reach, reach_then_pause and rest_then_use_button.
// 3. A hasty click is flagged: laws/hasty_clicks.stet has press_then_click, touch_then_lift,
//    look_then_click, look_then_activate, look_then_press, ask_then_click, shift_then_press and
//    shift_then_click.
// 4. A careful click is trusted: laws/careful_clicks.stet has point_then_click and
//    cancel_then_click.
// 5. A deleted row can't be activated: laws/deleted_rows.stet has delete_then_choose.
// 6. The list catches up: laws/catching_up.stet has update_then_use, use_then_wait, leave_alone and
//    ask_or_tick.
// 7. No row is lost: that's the first claim of update_then_use.
// 8. The count is honest: that's its second.

part laws/holding, laws/reaching, laws/hasty_clicks, laws/careful_clicks, laws/deleted_rows
part laws/catching_up

import ./column { keeps_place }
import ./holdstill { Interval, Layout, LiveList, OwnHeight, Point, Row, Verdict }
import ./pointer { aimed_at }
import ./verdict { is_fair }

pub type Scores = LiveList<Text, Int>
pub type Score = Row<Text, Int>

// Anything that can happen to a list, apart from a new ordering.
pub type Input =
  | move_pointer(Point)
  | press(Point)
  | click(Point)
  | remove_pointer
  | cancel_pointer
  | move_focus(Text)
  | remove_focus
  | activate(Text)
  | resize(Layout)
  // This has the pointer's new point, if the program gives one.
  | report_shift(Point?)
  | show_waiting
  | tick

pub type Ordering = plain(List<(Text, Int)>) | with_heights(List<(Text, Int, OwnHeight?)>)

pub type Event = input(Input) | update(Ordering)

// When something happened, and when the program got to it and drew the rows.
pub data Times { made_at: MonotonicTime, handled_at: MonotonicTime }

spec fn Times.is_in_order(self) -> Bool { @made_at <= @handled_at }

// Makes the call as README.md says to, and returns the verdict, if the input has one.
fn give(edit list: Scores, input: Input, times: Times) -> Verdict<Text>? {
  Times { made_at, handled_at: now } = times
  match input {
    :click(point) => return list.click(point, now, made_at)
    :activate(key) => return list.activate(key, now, made_at)
    :move_pointer(point) => list.move_pointer(point, now, made_at)
    :press(point) => list.press(point, now, made_at)
    :remove_pointer => list.remove_pointer(now)
    :cancel_pointer => list.cancel_pointer(now)
    :move_focus(key) => list.move_focus(key, now)
    :remove_focus => list.remove_focus(now)
    :resize(layout) => list.resize(layout, now)
    :report_shift(point) => list.report_shift(now, point)
    :show_waiting => list.show_waiting(now)
    :tick => list.tick(now)
  }

  none
}

fn send(edit list: Scores, ordering: Ordering, now: MonotonicTime) {
  match ordering {
    :plain(items) => list.update(items, now)
    :with_heights(items) => list.update_with_heights(items, now)
  }
}

fn play(edit list: Scores, event: Event, times: Times) {
  match event {
    :input(input) => _ = give(edit list, input, times)
    :update(ordering) => send(edit list, ordering, times.handled_at) catch _ {}
  }
}

// Each row's key, content and own height.
spec fn Ordering.items(self) -> [(Text, Int, OwnHeight?)] {
  match self {
    :plain(items) => items.map(item => (item.0, item.1, none))
    :with_heights(items) => items
  }
}

// The ordering still has this row, with the same content.
spec fn Ordering.has_unchanged(self, row: Score) -> Bool {
  @items().any(item => item.0 == row.key and item.1 == row.content)
}

// This is the latest ordering that the list was given.
spec fn follows(list: Scores, ordering: Ordering) -> Bool {
  match ordering {
    :plain(items) => list.follows(items)
    :with_heights(items) => list.follows_with_heights(items)
  }
}
