// Follows a mouse, a pen or a finger, and predicts where it's going.
//
// A report has two times: `moved_at`, when it was made, and `now`, when it's handled. Speed goes by
// the first, or reports that had queued up would look like a hand that was slowing down.

import ./layout { Point }

// Speed is measured over at least this long. A mouse may report every millisecond, and a single
// pixel in that time would look like a dash across the screen.
const shortest_sample = 20ms

// No two coordinates are this far apart.
const longest_distance = 2 * (i128(Int.max_value()) + 1)

type Distance = i128 where -longest_distance <= it <= longest_distance

// How far something goes along each axis.
data Travel<N> { x: N, y: N }

const no_sample = Travel<Distance> { x: 0, y: 0 }
const no_lead = Travel<Int> { x: 0, y: 0 }

pub type Pointer {
  pub readonly point: Point,
  pub readonly used_at: MonotonicTime,
  // How much further it will soon have gone, if it keeps going. Nearly every call reads this, and
  // Ints are faster than Distances.
  lead: Travel<Int> = no_lead,
  // When the current measurement of its speed began, and how far a hand has moved it since.
  pub readonly sample_started_at: MonotonicTime,
  sample: Travel<Distance> = no_sample,
}

pub fn Pointer.new(point: Point, moved_at: MonotonicTime, now: MonotonicTime) -> Pointer {
  Pointer { point, used_at: now, sample_started_at: moved_at }
}

// The same point again isn't movement, or a caller that reports it on every frame would hold the
// list forever.
pub fn Pointer.move_to(
  edit self,
  point: Point,
  look_ahead: Duration,
  moved_at: MonotonicTime,
  now: MonotonicTime,
) {
  spec step = moved_at - old @sample_started_at
  claim if old @sample == no_sample and point != old @point and step >= shortest_sample {
    @continues_from(old @point, step, look_ahead)
  }

  if point == @point { return }
  @sample.x = with_step(@sample.x, @point.x, point.x)
  @sample.y = with_step(@sample.y, @point.y, point.y)
  @point = point
  @used_at = now

  elapsed = moved_at - @sample_started_at
  if elapsed < shortest_sample { return }
  @lead = Travel {
    x: distance_ahead(@sample.x, elapsed, look_ahead),
    y: distance_ahead(@sample.y, elapsed, look_ahead),
  }

  @sample = no_sample
  @sample_started_at = moved_at
}

// The list has moved under it, which isn't a use and doesn't count toward its speed.
pub fn Pointer.shift_to(edit self, point: Point) { @point = point }

// Where it's heading. That stops at the edge of the coordinates, since no row is beyond it.
pub fn Pointer.aim(self) -> Point {
  Point { x: @point.x.saturating_add(@lead.x), y: @point.y.saturating_add(@lead.y) }
}

// Its button has gone down or come up.
pub fn Pointer.use_button(
  edit self,
  look_ahead: Duration,
  made_at: MonotonicTime,
  now: MonotonicTime,
) {
  @used_at = now

  // It should have arrived by now, so it has stopped short. Otherwise, clicks on something beside
  // the list would keep holding the rows that it was once heading for.
  if made_at - @sample_started_at >= look_ahead { @lead = no_lead }
}

// Adds a step to a distance. It can only reach the limit if shifts let a hand cross more than the
// whole range of the coordinates in one sample.
fn with_step(distance: Distance, start: Int, end: Int) -> Distance {
  (distance + end - start).clamp(-longest_distance, longest_distance)
}

// Continues a movement at the same speed, but no further than coordinates go.
fn distance_ahead(distance: Distance, elapsed: Duration, look_ahead: Duration) -> Int {
  require elapsed > 0s

  ahead = distance * look_ahead.micros() / elapsed.micros()
  Int(ahead.clamp(Int.min_value(), Int.max_value()))
}

// It's at this point, and its last use and its speed are as they were.
pub spec fn Pointer.is_shifted_from(self, before: Pointer, point: Point) -> Bool {
  self == Pointer { ..before, point }
}

// It was at this point at this time, and its speed is being measured from then.
pub spec fn Pointer.is_measured_from(self, point: Point, time: MonotonicTime) -> Bool {
  @point == point and @sample_started_at == time and @sample == no_sample
}

// It took `step` to get here from `start`, and is heading on at that speed.
pub spec fn Pointer.continues_from(
  self,
  start: Point,
  step: Duration,
  look_ahead: Duration,
) -> Bool {
  @aim().x == aimed_at(start.x, @point.x, step, look_ahead)
    and @aim().y == aimed_at(start.y, @point.y, step, look_ahead)
}

pub spec fn aimed_at(start: Int, end: Int, step: Duration, look_ahead: Duration) -> Int {
  opaque
  if step <= 0s { return end }
  within_int(end + within_int((end - start) * look_ahead.micros() / step.micros()))
}

spec fn within_int(value: Int) -> Int { min(max(value, Int.min_value()), Int.max_value()) }
