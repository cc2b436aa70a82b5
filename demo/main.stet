// A program that uses the package. Someone reaches for a job in a queue that keeps changing. The
// events are scripted here, and a real program would get them from its feed and its user.

import holdstill { Layout, LiveList, Point }

// Each job has a name and a priority.
type Queue = LiveList<Text, Int>

fn draw(caption: Str, queue: Queue) {
  Console.print("{caption} ({queue.waiting()} waiting)")
  for position, row in queue.rows() {
    marker = if queue.is_held(position) { "|" } else { " " }
    priority = if row.is_deleted { "gone" } else { "{row.content}" }
    Console.print("  {marker} {row.key.pad_end(8)}{priority}")
  }
}

fn click(edit queue: Queue, point: Point, now: MonotonicTime) {
  match queue.click(point, now) {
    :trusted(job) => Console.print("Click: opening {job}")
    :just_edited(job) => Console.print("Click: opening {job}, whose priority has just changed")
    :just_arrived(job) => Console.print("Click: {job} only just got there. Did you mean it?")
    :deleted => Console.print("Click: that job is gone")
    :missed => {}
  }
}

fn main() {
  start = Clock.monotonic()
  var queue = Queue.new(Layout { width: 400, row_height: 30 })
  queue.update([("backup", 9), ("deploy", 7), ("email", 5), ("index", 3), ("report", 1)], start)
  draw("The queue", queue)

  // The pointer comes in from the right, level with "email".
  email = Point { x: 300, y: 75 }
  queue.move_pointer(Point { ..email, x: 700 }, start + 1000ms)
  queue.move_pointer(Point { ..email, x: 600 }, start + 1100ms)
  queue.update([("report", 12), ("backup", 9), ("index", 8), ("email", 5)], start + 1200ms)
  draw("It changes as the pointer approaches", queue)

  click(edit queue, email, start + 1400ms)
  click(edit queue, Point { x: 300, y: 45 }, start + 2000ms)

  // A real program would set a timer for this, and read the clock when it fires.
  if queue.next_tick() is some(time) { queue.tick(time) }
  draw("The pointer rests, and the queue catches up", queue)
  click(edit queue, email, start + 5100ms)
}
