// Follows a mouse, a pen or a finger.

import ./layout { Point }

pub type Pointer { pub readonly point: Point, pub readonly used_at: MonotonicTime }

pub fn Pointer.new(point: Point, now: MonotonicTime) -> Pointer { Pointer { point, used_at: now } }

// The same point again isn't movement, or a caller that reports it on every frame would hold the
// list forever.
pub fn Pointer.move_to(edit self, point: Point, now: MonotonicTime) {
  if point == @point { return }
  @point = point
  @used_at = now
}

pub fn Pointer.is_active(self, timeout: Duration, now: MonotonicTime) -> Bool {
  now - @used_at < timeout
}
