// Plays random sessions, and watches the screen as a user would. The watcher keeps every frame, and
// works out from those alone what each rule requires. It shares no code with the package.

import holdstill { DuplicateKey, Layout, LiveList, Options, OwnHeight, Place, Point, Verdict }
import random

// These are small, so that steps often meet on the same row or at a limit. Times are in ms.
type Id = Int where 0 <= it < 8
type Score = Int where 0 <= it < 2
type Across = Int where -2 <= it < 6
type Down = Int where -2 <= it < 20
type Length = Int where 0 <= it < 5
type Height = Int where 1 <= it <= 4

table Pause | ms: Int {
  instant   | 0
  blink     | 1
  frame     | 19
  sample    | 20
  quick     | 250
  reaction  | 500
  rest      | 3000
  absence   | 10_000
  expiry    | 30_000
}

// How long an input waits to be handled, or how far behind the time that a call is given is.
table Delay | ms: Int {
  prompt    | 0
  slight    | 1
  queued    | 300
  stalled   | 4000
}

data Shape { width: Length, extra_height: Length, margin: Length }

fn Shape.layout(self) -> Layout {
  Layout { width: @width, row_height: @extra_height + 1, margin: @margin }
}

// The package's options. These defaults are the ones that README.md gives.
data Settings {
  reaction_time: Pause = :reaction,
  look_ahead: Pause = :reaction,
  pointer_timeout: Timeout = :rest,
  focus_timeout: Timeout = :absence,
  focus_margin: Length = 1,
  press_timeout: Timeout = :expiry,
}

type Timeout = Pause where it.ms > 0

fn Settings.options(self) -> Options {
  Options {
    reaction_time: Duration.from_ms(@reaction_time.ms),
    look_ahead: Duration.from_ms(@look_ahead.ms),
    pointer_timeout: Duration.from_ms(@pointer_timeout.ms),
    focus_timeout: Duration.from_ms(@focus_timeout.ms),
    focus_margin: @focus_margin,
    press_timeout: Duration.from_ms(@press_timeout.ms),
  }
}

type Action =
  | update(List<(Id, Score)>)
  | update_with_heights(List<(Id, Score, Height?)>)
  // An update with this key both before and after the items.
  | repeat(Id, List<(Id, Score)>)
  | show_waiting
  | resize(Shape)
  | report_shift
  | report_shift_to(Across, Down)
  | move_pointer(Across, Down)
  | press(Across, Down)
  | click(Across, Down)
  | click_here
  | remove_pointer
  | cancel_pointer
  | move_focus(Id)
  | activate(Id)
  | remove_focus
  | tick
  | timer

data Seen { id: Int, score: Int, is_deleted: Bool, height: Int }
data Frame { since: Int, rows: List<Seen>, is_resized: Bool = false }
data Movement { point: Point, ms: Int }

data Press {
  // The position that was pressed, if it had a row.
  position: Int?,
  made: Int,
  expires: Int,
  // The shifts that had been reported by then.
  shifts: List<Int>,
  // Whether the pointer has stayed ever since.
  has_pointer: Bool = true,
  // The key of the row that was pressed, unless the list has been hidden since.
  pressed_row: Int?,
}

// The time that a call is given, and when its input was made.
data Times { stamp: Int, made: Int }

fn Times.now(self) -> MonotonicTime { time_at(@stamp) }

// An input that's handled at once doesn't have to say when it was made.
fn Times.made_at(self) -> MonotonicTime? {
  if @made < @stamp { time_at(@made) } else { none }
}

const small = Layout { width: 4, row_height: 2, margin: 1 }

type Session {
  list: LiveList<Int, Int> = LiveList.new(small),
  layout: Layout = small,
  settings: Settings = Settings {},
  // The real time, and the latest that the list has been told of.
  clock: Int = 10_000,
  ms: Int = 0,
  latest: List<(Int, Int)> = [],
  // What the last ordering to list each row gave it.
  own_heights: Map<Int, Height?> = Map(),
  frames: List<Frame> = [Frame { since: 0, rows: [] }],
  // The time of every shift so far.
  shifts: List<Int> = [],
  // Everywhere that the pointer has been since it appeared.
  trail: List<Movement> = [],
  // The last sample of the trail whose look-ahead had run out when the button was used.
  spent: Movement? = none,
  // The positions that are kept through a pause, and when they'll be let go.
  kept: List<Int> = [],
  kept_until: Int = 0,
  pointer_used: Int = 0,
  // The press that's waiting for its click.
  open_press: Press? = none,
  // The presses that another replaced, and that no release has settled.
  owed_releases: List<Press> = [],
  focused: Int? = none,
  focus_used: Int = 0,
}

fn Session.new(shape: Shape, settings: Settings) -> Session {
  layout = shape.layout()
  Session { list: LiveList.new(layout, settings.options()), layout, settings }
}

fn time_at(ms: Int) -> MonotonicTime { MonotonicTime.distant_past() + Duration.from_ms(ms) }

fn look_at(list: LiveList<Int, Int>) -> List<Seen> {
  var rows = List<Seen>()
  for position, row in list.rows() {
    Place { top, height } = list.place_of(position) else panic("a row has no place")
    expect top == bottom_of(rows)
    rows.push(Seen { id: row.key, score: row.content, is_deleted: row.is_deleted, height })
  }

  expect list.total_height() == bottom_of(rows)
  rows
}

fn bottom_of(rows: [Seen]) -> Int { rows.sum(row => row.height) }

fn is_unmoved(before: [Seen], after: [Seen], at: Int) -> Bool {
  at < min(before.size, after.size)
    and before[at].id == after[at].id
    and before[at].height == after[at].height
    and bottom_of(before[..at]) == bottom_of(after[..at])
}

// What the rules require, going by what has happened so far.

fn Session.screen(self) -> [Seen] { @frames[@frames.size - 1].rows }

fn Session.caught_up(self) -> List<Seen> {
  @latest.map(((id, score)) => Seen { id, score, is_deleted: false, height: @latest_height(id) })
}

fn Session.latest_height(self, id: Int) -> Int { @own_heights[id] else @layout.row_height }

fn Session.point(self) -> Point? { @trail.last()?.point }

fn Session.position_at(self, point: Point) -> Int? {
  if 0 <= point.x < @layout.width { @level_with(point.y) } else { none }
}

fn Session.level_with(self, y: Int) -> Int? {
  rows = @screen()
  up_to(rows.size).find_where(at => bottom_of(rows[..at]) <= y < bottom_of(rows[..at + 1]))
}

fn Session.counts_as_pressed(self) -> Bool {
  @open_press is some(press) and press.has_pointer and @ms < press.expires
}

fn Session.is_pointer_active(self) -> Bool {
  @point() is not none
    and (@counts_as_pressed() or @ms - @pointer_used < @settings.pointer_timeout.ms)
}

fn Session.is_focus_active(self) -> Bool {
  @focused is not none and @ms - @focus_used < @settings.focus_timeout.ms
}

// Thins the trail to points that are at least 20 ms apart.
fn Session.samples(self) -> List<Movement> {
  var samples = List<Movement>()
  for movement in @trail {
    if samples.all(sample => movement.ms - sample.ms >= 20) { samples.push(movement) }
  }

  samples
}

// Continues the last step between samples.
fn Session.heading_from(self, point: Point) -> Point {
  samples = @samples()
  [from, to] = samples.last_items(2) else return point
  if @spent == to { return point }
  Point {
    x: point.x + (to.point.x - from.point.x) * @settings.look_ahead.ms / (to.ms - from.ms),
    y: point.y + (to.point.y - from.point.y) * @settings.look_ahead.ms / (to.ms - from.ms),
  }
}

// Tries each row, with the margin around it, against the pointer's path.
fn Session.held_by_path(self) -> List<Int> {
  here = @point() else return []
  there = @heading_from(here)
  Layout { width, margin, .. } = @layout
  up_to(@screen().size).filter(position => {
    top = bottom_of(@screen()[..position])
    @is_pointer_active()
      and width != 0
      and crosses(here.x, there.x, -margin, width + margin)
      and crosses(here.y, there.y, top - margin, top + @screen()[position].height + margin)
  })
}

fn Session.held_by_pointer(self) -> List<Int> { @held_by_path() + @kept }

fn Session.end_pause_if_over(edit self) {
  can_hold = @is_pointer_active() and @layout.width != 0
  if @ms >= @kept_until or not @held_by_path().is_empty() or not can_hold { @kept = [] }
}

fn Session.held_by_press(self) -> List<Int> {
  up_to(@screen().size)
    .filter(at => @counts_as_pressed() and @screen()[at].id == @open_press?.pressed_row)
}

fn Session.held_by_focus(self) -> List<Int> {
  at = @screen().find_where(row => row.id == @focused) else return []
  up_to(@screen().size)
    .filter(position => @is_focus_active() and (position - at).abs() <= @settings.focus_margin)
}

fn Session.held(self) -> List<Int> {
  Set.of(@held_by_pointer() + @held_by_press() + @held_by_focus()).keys().sorted()
}

// The rows that stay even when the waiting changes are asked for.
fn Session.held_through_request(self) -> List<Int> {
  up_to(@screen().size).filter(at => {
    is_pointed_at = @point() is some(point) and @position_at(point) == at
    (@is_pointer_active() and is_pointed_at)
      or @held_by_press().has(at)
      or (@is_focus_active() and @screen()[at].id == @focused)
  })
}

fn up_to(end: Int) -> List<Int> { List.filled_by(end, i => i) }

// A path only misses a range if both of its ends are on the same side of it.
fn crosses(from: Int, to: Int, start: Int, end: Int) -> Bool {
  not [from, to].all(at => at < start) and not [from, to].all(at => at >= end)
}

// When the first of the inputs that are holding rows will lapse, or the kept rows will be let go.
fn Session.next_lapse(self) -> Int? {
  var lapses = List<Int>()
  if not @held_by_pointer().is_empty() { lapses.push(@pointer_lapse()) }
  if not @held_by_press().is_empty() and @open_press is some(press) { lapses.push(press.expires) }
  if not @kept.is_empty() { lapses.push(@kept_until) }
  if not @held_by_focus().is_empty() { lapses.push(@focus_used + @settings.focus_timeout.ms) }
  lapses.min()
}

fn Session.pointer_lapse(self) -> Int {
  usual = @pointer_used + @settings.pointer_timeout.ms
  if @open_press is some(press) and press.has_pointer { max(usual, press.expires) } else { usual }
}

// What an update or a request should show, if these rows have to stay.
fn Session.rearranged(self, held: [Int]) -> List<Seen> {
  flowed = @arranged_around(held)
  if held.all(at => bottom_of(flowed[..at]) == bottom_of(@screen()[..at])) { return flowed }
  @arranged_around(up_to(held[held.size - 1] + 1))
}

// The held rows are taken out of the latest ordering, and put back
// where they were. So are as many deleted rows as it takes to fill the space above them.
fn Session.arranged_around(self, held: [Int]) -> List<Seen> {
  before = @screen()
  current = @caught_up()
  var staying = copy held
  var rows = current.filter(row => not staying.any(at => before[at].id == row.id))
  end = (staying.last() else -1) + 1
  var spare =
    up_to(end).filter(at => not staying.has(at) and not current.any(row => row.id == before[at].id))
  while rows.size + staying.size < end { staying.push(spare.pop() else panic("too few rows")) }

  for at in staying.sorted() {
    placeholder = Seen { ..before[at], is_deleted: true }
    staying_row = current.first_where(row => row.id == before[at].id) else placeholder
    rows.insert(at, Seen { ..staying_row, height: before[at].height })
  }

  rows
}

// Looks back through every frame that was up within the reaction time of a choice, or since.
fn Session.fair_verdict(self, position: Int?, chosen: Int) -> Verdict<Int> {
  at = position else return :missed
  row = @screen()[at]
  if row.is_deleted { return :deleted }

  var is_edited = false
  for next in reverse 1..@frames.size {
    if @frames[next].since < chosen - @settings.reaction_time.ms { break }
    earlier = @frames[next - 1].rows.get(at) else return :just_arrived(row.id)
    if earlier.id != row.id or earlier.is_deleted { return :just_arrived(row.id) }
    has_moved = not is_unmoved(@frames[next - 1].rows, @frames[next].rows, at)
    if has_moved and not @frames[next].is_resized { return :just_arrived(row.id) }
    if earlier.score != row.score { is_edited = true }
  }

  if is_edited { :just_edited(row.id) } else { :trusted(row.id) }
}

// What several of the actions note down.

fn Session.extend_trail(edit self, point: Point, made: Int) {
  if @point() == point { return }
  @trail.push(Movement { point, ms: made })
  @pointer_used = @ms
}

// Moves the whole trail, as if the list had always been where it is now.
fn Session.carry_trail_to(edit self, to: Point) {
  from = @point() else return
  @trail = @trail.map(movement => movement.carried(from, to))
  @spent = @spent.map(movement => movement.carried(from, to))
}

fn Movement.carried(self, from: Point, to: Point) -> Movement {
  Movement { ..self, point: Point { x: @point.x + to.x - from.x, y: @point.y + to.y - from.y } }
}

fn Session.use_button(edit self, point: Point, made: Int) {
  @extend_trail(point, made)
  @pointer_used = @ms
  samples = @samples()
  if samples.last() is some(last) and made - last.ms >= @settings.look_ahead.ms { @spent = last }
}

fn Session.press_at(self, point: Point, made: Int) -> Press {
  position = @position_at(point)
  Press {
    position,
    made,
    expires: @ms + @settings.press_timeout.ms,
    shifts: @shifts,
    pressed_row: position.map(at => @screen()[at].id),
  }
}

// Ends the open press, or else settles a release that was owed.
fn Session.release(edit self) {
  if @open_press.take() is none { _ = @owed_releases.pop() }
}

fn Session.forget_pointer(edit self) {
  @trail = []
  @spent = none
  if edit @open_press is some(press) { press.has_pointer = false }
}

fn Session.note_focus(edit self, id: Int) {
  @focused = if @screen().any(row => row.id == id) { id } else { none }
  @focus_used = @ms
}

fn Session.add_if_new(edit self, id: Int, score: Int, height: Height?) {
  if @latest.any(item => item.0 == id) { return }
  @latest.push((id, score))
  @own_heights[id] = height
}

// The actions. Each makes its call, and brings the model up to date.

fn Session.act(edit self, action: Action, times: Times) {
  if action is not :repeat(_, _) { @ms = max(@ms, times.stamp) }
  @end_pause_if_over()
  now = times.now()
  match action {
    :update(items) => @update(items, now)
    :update_with_heights(items) => @update_with_heights(items, now)
    :repeat(id, items) => @repeat(id, items, now)
    :show_waiting => @show_waiting(now)
    :resize(shape) => @resize(shape.layout(), now)
    :report_shift => @report_shift(none, now)
    :report_shift_to(x, y) => @report_shift(Point { x, y }, now)
    :move_pointer(x, y) => @move_pointer(Point { x, y }, times)
    :press(x, y) => @press(Point { x, y }, times)
    :click(x, y) => @click(Point { x, y }, times)
    :click_here => @click(@point() else Point { x: 0, y: 0 }, times)
    :remove_pointer => @remove_pointer(now)
    :cancel_pointer => @cancel_pointer(now)
    :move_focus(id) => @move_focus(id, now)
    :activate(id) => @activate(id, times)
    :remove_focus => @remove_focus(now)
    :tick => @list.tick(now)
    :timer => @tick_when_due()
  }
}

fn Session.update(edit self, items: [(Id, Score)], now: MonotonicTime) {
  @latest = []
  for (id, score) in items { @add_if_new(id, score, none) }
  @list.update(@latest, now)
}

fn Session.update_with_heights(edit self, items: [(Id, Score, Height?)], now: MonotonicTime) {
  @latest = []
  for (id, score, height) in items { @add_if_new(id, score, height) }
  var ordering = List<(Int, Int, OwnHeight?)>()
  for (id, score) in @latest { ordering.push((id, score, @own_heights[id])) }
  @list.update_with_heights(ordering, now)
}

fn Session.repeat(edit self, id: Id, items: [(Id, Score)], now: MonotonicTime) {
  var ordering: List<(Int, Int)> = [(id, 0)]
  for (other, score) in items { ordering.push((other, score)) }
  ordering.push((id, 0))

  before = copy @list
  position = up_to(ordering.size)
      .find_where(at => ordering[..at].any(item => item.0 == ordering[at].0))
    else panic("no key is repeated")
  @list.update(ordering, now) catch e {
    expect e == DuplicateKey { position } and @list == before
    return
  }

  panic("a repeated key was accepted")
}

fn Session.show_waiting(edit self, now: MonotonicTime) {
  @list.show_waiting(now)
  if @screen() != @caught_up() { @kept = [] }
}

fn Session.resize(edit self, layout: Layout, now: MonotonicTime) {
  @list.resize(layout, now)
  was = replace(edit @layout, layout)
  if was.row_height != layout.row_height or was.width < layout.width { @shifts.push(@ms) }
  if was.row_height != layout.row_height {
    rows = @screen().map(row => Seen { ..row, height: @latest_height(row.id) })
    @frames.push(Frame { since: @ms, rows, is_resized: true })
  }

  if layout.width == 0 and edit @open_press is some(press) { press.pressed_row = none }
}

fn Session.report_shift(edit self, point: Point?, now: MonotonicTime) {
  @list.report_shift(now, point)
  @shifts.push(@ms)
  if point is some(to) { @carry_trail_to(to) }
}

fn Session.move_pointer(edit self, point: Point, times: Times) {
  @list.move_pointer(point, times.now(), times.made_at())
  reached = @held_by_path()
  @extend_trail(point, times.made)
  if not reached.is_empty() and @held_by_path().is_empty() {
    @kept = reached
    @kept_until = @ms + @settings.look_ahead.ms
  }
}

fn Session.press(edit self, point: Point, times: Times) {
  @list.press(point, times.now(), times.made_at())
  @use_button(point, times.made)
  if @open_press is some(earlier) { @owed_releases.push(earlier) }
  @open_press = @press_at(point, times.made)
}

fn Session.click(edit self, point: Point, times: Times) {
  position = @position_at(point)
  began = @open_press else @press_at(point, times.made)
  chosen = min(began.made, times.made)
  var fair = @fair_verdict(if began.position == position { position } else { none }, chosen)
  is_misled = began.shifts.any(shift => chosen <= shift + @settings.reaction_time.ms)
  is_owed = @open_press is none and not @owed_releases.is_empty()
  if (is_misled or is_owed or @ms >= began.expires) and fair is :trusted(id) | :just_edited(id) {
    fair = :just_arrived(id)
  }

  expect @list.click(point, times.now(), times.made_at()) == fair
  @use_button(point, times.made)
  @release()
}

fn Session.remove_pointer(edit self, now: MonotonicTime) {
  @list.remove_pointer(now)
  @forget_pointer()
}

fn Session.cancel_pointer(edit self, now: MonotonicTime) {
  @list.cancel_pointer(now)
  @forget_pointer()
  @release()
}

fn Session.move_focus(edit self, id: Int, now: MonotonicTime) {
  @list.move_focus(id, now)
  @note_focus(id)
}

fn Session.activate(edit self, id: Int, times: Times) {
  fair = @fair_verdict(@screen().find_where(row => row.id == id), times.made)
  expect @list.activate(id, times.now(), times.made_at()) == fair
  @note_focus(id)
}

fn Session.remove_focus(edit self, now: MonotonicTime) {
  @list.remove_focus(now)
  @focused = none
}

fn Session.tick_when_due(edit self) {
  @ms = max(@ms, @next_lapse() else @ms)
  @clock = max(@clock, @ms)
  @list.tick(time_at(@ms))
}

// What's checked after each action.

// The number of rows that aren't in the longest run that's already in order and at the right
// heights, found the slow way.
fn changes_needed(rows: [Seen], latest: [Seen]) -> Int {
  ranks = rows.filter_map(
    row => latest.find_where(item => item.id == row.id and item.height == row.height)
  )
  var longest = List.filled(ranks.size, 1)
  for i in 0..ranks.size {
    for j in 0..i {
      if ranks[j] < ranks[i] { longest[i] = max(longest[i], longest[j] + 1) }
    }
  }

  rows.size - (longest.max() else 0)
}

fn Session.step(
  edit self,
  pause: Pause,
  action: Action,
  lag: Delay = :prompt,
  wait: Delay = :prompt,
) {
  @clock += pause.ms
  stamp = @clock - lag.ms
  @act(action, Times { stamp, made: stamp - wait.ms })
  @end_pause_if_over()
  before = @screen()
  rows = look_at(@list)

  // The pointer's row and the focus's hold still.
  if @is_pointer_active() and @point() is some(point) and @position_at(point) is some(position) {
    expect is_unmoved(before, rows, position)
  }

  if @is_focus_active() {
    expect rows.find_where(row => row.id == @focused)
      == before.find_where(row => row.id == @focused)
  }

  // Every current row is there once with its content, and the others are placeholders.
  live = rows.filter(row => not row.is_deleted).map(row => (row.id, row.score))
  expect live.sorted() == @latest.sorted()
  expect Set.of(rows.map(row => row.id)).size == rows.size

  // The list only falls behind while an input is active, and says by how much.
  is_exact = rows == @caught_up()
  expect is_exact or @is_pointer_active() or @is_focus_active()
  expect is_exact or @list.next_tick() is not none
  expect (@list.waiting() == 0) == is_exact
  expect @list.waiting() == changes_needed(rows, @caught_up())

  // A new ordering takes effect at once outside the held rows, and a request does outside the
  // few that stay through it. Nothing else half applies one.
  staying = if action is :show_waiting { @held_through_request() } else { @held() }
  for position in staying { expect is_unmoved(before, rows, position) }
  if action is :show_waiting {
    expect is_exact == staying.all(at => is_unmoved(before, @caught_up(), at))
  }

  if action is :update(_) | :update_with_heights(_) | :show_waiting {
    expect rows == @rearranged(staying)
  } else if @held().is_empty() {
    expect is_exact
  } else {
    expect rows == before
  }

  @frames.push(Frame { since: @ms, rows })
  @end_pause_if_over()  // New rows may be in the pointer's path.
  held = @held()
  for position in -1..=@screen().size { expect @list.is_held(position) == held.has(position) }
  for position in 0..=rows.size {
    edge = bottom_of(rows[..position])
    for y in [edge - 1, edge] { expect @list.position_at(y) == @level_with(y) }
  }

  @check_ticks()
}

// A caller who now only ticked when asked to would catch up, after at most a tick for each input
// and one for a pressed row.
fn Session.check_ticks(self) {
  expect @list.next_tick() == @next_lapse().map(ms => time_at(ms))

  var alone = copy @list, now = time_at(@ms)
  for _ in 0..if @held_by_press().is_empty() { 2 } else { 3 } {
    due = alone.next_tick() else break
    expect due > now
    now = due
    alone.tick(now)
  }

  expect look_at(alone) == @caught_up()

  // If catching up grew the list into the pointer's path, those rows are held until it lapses.
  if alone.next_tick() is some(due) {
    expect @held_by_path().is_empty() and alone.total_height() > bottom_of(@screen())
    expect due == time_at(@pointer_lapse())
    alone.tick(due)
  }

  expect alone.next_tick() is none
}

test "the rules hold in any session" (steps: List<(Pause, Action)>) {
  var session = Session {}
  for (pause, action) in steps { session.step(pause, action) }
}

test "the rules hold with any options, and events out of order" (
  shape: Shape,
  settings: Settings,
  steps: List<(Pause, Action, Delay, Delay)>,
) {
  var session = Session.new(shape, settings)
  for (pause, action, lag, wait) in steps { session.step(pause, action, lag, wait) }
}

test "the rules hold when the last of two ticks makes the list grow into the pointer's path" {
  var session = Session.new(
    Shape { width: 4, extra_height: 0, margin: 0 },
    Settings { focus_timeout: :reaction },
  )
  session.step(:instant, :update([(0, 0), (1, 0)]))
  session.step(:instant, :move_pointer(0, 0))
  session.step(:instant, :move_pointer(0, 4))
  session.step(:blink, :move_focus(0))
  session.step(:instant, :update_with_heights([(0, 0, 4), (1, 0, none)]))
}

// Long sessions. Generated ones are short, and seldom have a full list with one hold on top of
// another.

fn pick<T: Copy + Owned>(edit rng: random.Rng, choices: [T]) -> T {
  choices[rng.below(choices.size)]
}

fn random_shape(edit rng: random.Rng) -> Shape {
  Shape { width: rng.below(5), extra_height: rng.below(5), margin: rng.below(5) }
}

fn random_settings(edit rng: random.Rng) -> Settings {
  Settings {
    reaction_time: pick(edit rng, Pause.all),
    look_ahead: pick(edit rng, Pause.all),
    pointer_timeout: pick(edit rng, Pause.all[1..]),
    focus_timeout: pick(edit rng, Pause.all[1..]),
    focus_margin: rng.below(5),
    press_timeout: pick(edit rng, Pause.all[1..]),
  }
}

fn random_session(edit rng: random.Rng) -> Session {
  Session.new(random_shape(edit rng), random_settings(edit rng))
}

fn random_delays(edit rng: random.Rng) -> (Delay, Delay) {
  (pick(edit rng, Delay.all), pick(edit rng, Delay.all))
}

fn random_action(edit rng: random.Rng) -> Action {
  x: Across = rng.below(8) - 2
  y: Down = rng.below(22) - 2
  match rng.below(22) {
    0..=4 => {
      var items = List.filled_by<(Id, Score)>(8, id => (id, rng.below(9) / 8))
      if rng.below(2) == 0 { rng.shuffle(edit items) }
      items.retain(_ => rng.below(4) > 0)
      :update(items)
    }
    5..=7 => :move_pointer(x, y)
    8 => :press(x, y)
    9 => :click(x, y)
    10 => :click_here
    11 => :remove_pointer
    12 => if rng.below(2) == 0 { :move_focus(rng.below(8)) } else { :activate(rng.below(8)) }
    13 => :remove_focus
    14 => :timer
    15 => :resize(random_shape(edit rng))
    16 => :repeat(rng.below(8), [(rng.below(8), 1)])
    17 => if rng.below(2) == 0 { :report_shift } else { :report_shift_to(x, y) }
    18 => :cancel_pointer
    19..=20 => :show_waiting
    else => :tick
  }
}

// The rows mostly keep their heights and their order, so that they can often flow around a held
// one.
fn Session.random_heights(self, edit rng: random.Rng) -> Action {
  var items = List.filled_by<(Id, Score, Height?)>(8, id => {
    is_changed = rng.below(8) == 0 or not @own_heights.has(id)
    (id, rng.below(9) / 8, if is_changed { Height.of(rng.below(5)) } else { @own_heights[id] })
  })

  for _ in 0..rng.below(3) { items.swap(rng.below(8), rng.below(8)) }
  items.retain(_ => rng.below(8) > 0)
  :update_with_heights(items)
}

// Plays a session of this many rounds for each seed.
fn play_sessions<E>(
  seeds: Int,
  rounds: Int,
  start: fn(edit random.Rng) -> Session,
  round: fn(edit Session, edit random.Rng) fails E,
) fails E {
  var rng = random.new(u64(each(0..seeds)))
  var session = start(edit rng)
  for _ in 0..rounds { round(edit session, edit rng) }
}

test "the rules hold in long, busy sessions" {
  play_sessions(
    seeds: 10,
    rounds: 2000,
    start: _ => Session {},
    round: (edit session, edit rng) => {
      session.step(pick(edit rng, Pause.all), random_action(edit rng))
    },
  )
}

test "the rules hold in busy sessions with any options, and events out of order" {
  play_sessions(seeds: 100, rounds: 300, start: random_session, round: (edit session, edit rng) => {
    (lag, wait) = random_delays(edit rng)
    session.step(pick(edit rng, Pause.all), random_action(edit rng), lag, wait)
  })
}

test "the rules hold in busy sessions with mixed heights" {
  play_sessions(seeds: 100, rounds: 300, start: random_session, round: (edit session, edit rng) => {
    var action = random_action(edit rng)
    if action is :update(_) and rng.below(10) > 0 { action = session.random_heights(edit rng) }
    (lag, wait) = random_delays(edit rng)
    session.step(pick(edit rng, Pause.all), action, lag, wait)
  })
}

// A request is only more than a tick if it finds changes waiting.
test "the rules hold in sessions that often ask just after an update" {
  play_sessions(seeds: 50, rounds: 100, start: random_session, round: (edit session, edit rng) => {
    session.step(pick(edit rng, Pause.all), random_action(edit rng))
    session.step(:blink, session.random_heights(edit rng))
    session.step(pick(edit rng, Pause.all), :show_waiting, pick(edit rng, Delay.all))
  })
}
