// Follows the pointer's button from a press to its release. Fingers aren't told apart, so they all
// share this one button.

pub data Press {
  // The position of the row that was pressed, if any.
  position: Size?,
  // Its click is judged by when it was made, and it expires by when it was handled.
  made_at: MonotonicTime,
  handled_at: MonotonicTime,
  // The last shift that was reported before it. A later one can't change which row was pressed.
  shifted_at: MonotonicTime?,
}

// What the last press still does for the pointer. It starts at the first of these, and never goes
// back.
pub type Stage =
  // The pointer counts as pressed, and holds the row that it went down on, if any.
  | holding_row
  // The list has been hidden, so the pointer counts as pressed but holds no row for it.
  | merely_down
  // The press has ended or expired, or the pointer has been removed.
  | spent

type Count = Int where it >= 0

pub type Button {
  // The press that the next click is judged by. It stays open when it's spent, since a pointer may
  // leave the window and come back with its button still down.
  pub readonly open_press: Press? = none,
  pub readonly stage: Stage = :spent,
  // How many presses were replaced by another, as by a second finger, and are yet to be released.
  pub readonly owed_releases: Count = 0,
}
  claim @stage is :spent or @open_press is not none

pub fn Button.new() -> Button { Button {} }

pub fn Button.press(edit self, press: Press) {
  // No program lives to make enough presses to reach the largest Int.
  if @open_press is not none { @owed_releases = @owed_releases.saturating_add(1) }
  @open_press = press
  @stage = :holding_row
}

// Ends the open press, or else settles a release that was owed.
pub fn Button.release(edit self) {
  if @open_press is not none {
    @open_press = none
    @stage = :spent
  } else if @owed_releases > 0 {
    @owed_releases -= 1
  }
}

pub fn Button.move_on_to(edit self, stage: Stage) {
  proved require Int(stage) >= Int(@stage)

  @stage = stage
}

pub fn Button.has_expired(self, now: MonotonicTime, timeout: Duration) -> Bool {
  @open_press is some(press) and now - press.handled_at >= timeout
}

// Whether there's no telling when a click that's handled now began. Either its press has expired,
// or it has none and may be the release of one that another replaced.
pub fn Button.is_in_doubt(self, now: MonotonicTime, timeout: Duration) -> Bool {
  if @open_press is none { @owed_releases > 0 } else { @has_expired(now, timeout) }
}

// The releases that are still to come, including the open press's.
pub spec fn Button.awaited_releases(self) -> Int {
  @owed_releases + if @open_press is none { 0 } else { 1 }
}
