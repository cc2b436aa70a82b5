# holdstill

In a list that's sorted by live data, a row can move away just as someone clicks it. This Stet package holds the rows that they're reaching for in place, and flags clicks on rows that have only just changed. Held rows still get new contents, deleted ones leave placeholders, and the rest of the list keeps flowing around them. When the person stops, the list catches up.

The package draws nothing and reads no clock. You pass in each event with the current time, and then draw the rows that it returns.

## A first program

Add the package with `stet add DIR you/holdstill`, where DIR is this folder. Then put this in src/main.stet, and run it with `stet run`.

```stet
import you/holdstill { Layout, LiveList, Point }

fn main() {
  start = Clock.monotonic()

  // Each row has a key and a content, of whatever types you choose.
  var scores = LiveList<Text, Int>.new(Layout { width: 400, row_height: 30 })
  scores.update([("Ada", 9), ("Bo", 7), ("Cy", 5)], start)

  // Cy takes the lead just as someone reaches for Ada.
  point = Point { x: 100, y: 15 }
  scores.move_pointer(point, start + 1s)
  scores.update([("Cy", 12), ("Ada", 9), ("Bo", 7)], start + 1100ms)

  for row in scores.rows() {
    Console.print(if row.is_deleted { "(gone)" } else { "{row.key} {row.content}" })
  }

  Console.print("{scores.waiting()} waiting")

  // An input may wait to be handled, so pass its own timestamp too.
  scores.press(point, start + 1210ms, made_at: start + 1200ms)
  match scores.click(point, start + 1310ms, made_at: start + 1300ms) {
    :trusted(name) => Console.print("Opening {name}")
    :just_arrived(name) | :just_edited(name) => Console.print("Did you mean {name}?")
    :deleted | :missed => {}
  }

  // In a real program, set a timer for this after each event, and read the clock when it fires.
  if scores.next_tick() is some(due) {
    fired_at = due + 10ms
    scores.tick(fired_at)
  }

  Console.print("{scores.rows()[0].key} is now first")
}
```

```text
Ada 9
Bo 7
Cy 12
1 waiting
Opening Ada
Cy is now first
```

There's a longer example in demo/main.stet.

## What every program has to do

**1. Report each event.** Each of these calls takes the current time after the arguments shown.

| When | Call |
|-|-|
| The data changes | `update(ordering)`, with every row. If a key is repeated, it fails and changes nothing. |
| The user moves the pointer, or scrolls the list under it | `move_pointer(point)`, even outside the list, so that it sees the pointer coming |
| The button goes down | `press(point)` |
| That button comes up, wherever it is | `click(point)`, which returns a verdict |
| The pointer leaves the window, or a finger has been lifted | `remove_pointer()` |
| A touch or a press is canceled, as when it turns into a scroll | `cancel_pointer()` |
| A row gets the focus, or a key is pressed on it | `move_focus(key)` |
| Enter is pressed on a row | `activate(key)`, which returns a verdict |
| The focus leaves the list | `remove_focus()` |
| The layout changes | `resize(layout)` |
| Your program moves the list on screen | `report_shift()`, as in [Shifts](#shifts) |
| The user sorts or filters the list, or asks to see what's waiting | `show_waiting()`, as in [Showing the waiting changes](#showing-the-waiting-changes) |

A point is measured from the top left corner of the first row, so add the scroll offset to it. If a height isn't a whole number of pixels, use a finer unit for points, heights and the layout.

**2. Give the current time,** and not one from an event, a timer or your data. Any call may move rows, and they're taken to be on screen from then. Also give `move_pointer`, `press`, `click` and `activate` the input's own timestamp as `made_at`. Without it, a click that waited to be handled is judged as if there had been that much longer to react.

**3. Draw `rows()` after each call.** A row whose `is_deleted` is true is a placeholder. `place_of(position)` gives a row's top and height, `total_height()` gives the list's height, and `position_at(y)` finds the row at a y. `is_held(position)` says whether a row is held, and `waiting()` is the fewest rows that still have to be moved, removed or given another height.

**4. Set a timer for `next_tick()` after each call,** and call `tick` when it fires. That lets the list catch up when nothing else is happening.

**5. Act on the verdict** of each click or activation.

| Verdict | Meaning |
|-|-|
| `:trusted(key)` | The row had been there, unchanged, for longer than the reaction time. |
| `:just_arrived(key)` | Another row may have been meant. Within the reaction time, this one was added or restored, or got another position, top or height, or the list shifted. An expired press or an owed release gets this too. |
| `:just_edited(key)` | It's the row that was meant, but its content changed within the reaction time. If your contents tick all the time, treat this as trusted. |
| `:deleted` | The row is a placeholder. |
| `:missed` | No row is there, or the button went down somewhere else. |

## Which rows are held

The pointer is *active* while it's pressed, and for its timeout after it was last used. Then it *lapses*, so that a parked one doesn't keep the list stale. The focus lapses after its own timeout.

An active pointer holds the rows within the layout's `margin` of its path, which is the rectangle between where it is and where its speed would take it within the look-ahead. An active focus holds its row and its neighbors. A list of width 0 is *hidden*, and then only the focus holds rows.

## Pauses

A hand often pauses just short of its target. So when `move_pointer` leaves the pointer heading for no rows, those that its path held are *kept* for one look-ahead. They're let go sooner if its path holds rows again, it lapses or is removed, the list is hidden, or `show_waiting` finds changes waiting. A longer pause lets the list catch up, and the click that follows may be flagged.

## Presses

A click is judged by the time and the row of its press, even if the pointer was removed in between. `cancel_pointer` ends a press, which would otherwise spoil a later click. A click with no press begins where and when it ends.

While the pointer counts as pressed, the row of its last press is held, wherever the pointer goes. Removing the pointer or hiding the list lets that row go for good, so the click may then find another one there.

In case its release is never reported, a press *expires* one press timeout after its call, however the pointer moves. The pointer then no longer counts as pressed, and its usual timeout applies, from its last use. A click that's handled after that says `:just_arrived` in place of `:trusted` or `:just_edited`.

## Fingers

Fingers aren't told apart. Report a `press` for each one, and a `click` or a `cancel_pointer` when it ends. The next release is judged by the last press, whichever finger it's from, so it may miss.

When a press replaces one that no click or cancel has ended, one more release is *owed*, until a click or a cancel with no press settles it. While any is owed, a click with no press says `:just_arrived` in place of `:trusted` or `:just_edited`.

## Shifts

Rows are held by their places in the list, so a *shift* of the whole list can still bring another one under the pointer. Clicks that begin within the reaction time of a shift are flagged. A shift doesn't affect `activate`, or the rows' own times.

A resize is a shift if it changes the layout's row height, or makes the list wider. The package can't see any others, so call `report_shift(now, point)` for them, as when the view scrolls because the list got shorter.

**Give the pointer's new point to `report_shift`, and not to `move_pointer`,** or your own shifts will keep the list stale under a mouse that nobody is touching. The pointer is then at that point, but hasn't been used. It doesn't wake, its timeout runs on, no rows start being kept, and the distance doesn't count toward its speed. If there's no pointer, the point is ignored, and if you give no point, the pointer stays where it was.

## Showing the waiting changes

A change that the user asked for is held back like any other, so a sort can look broken. Call `show_waiting` after the update for a sort header or a filter box, and by itself for a "3 waiting" badge or a shortcut key. Don't call it for changes that they didn't ask for.

Rows take the latest order and heights, and placeholders go. It isn't a shift, but a row that it moves has just arrived. The pointer, the focus and any press carry on, and later orderings are held back as usual. With nothing waiting, it's just a `tick`.

**The row that's right under an active pointer still doesn't move, and nor does the one that it's pressing, or the one with an active focus,** even if it's a placeholder. The others flow around those as in an update, so `waiting()` may not reach 0. If your control has taken the focus, call `remove_focus` first. If it covers the rows, as a sticky header or a floating badge does, call `remove_pointer` first.

## Mixed heights

With `update_with_heights`, any row may have its own height. One that's given `none` has the layout's row height, as do all the rows of a plain `update`, whatever they had before.

```stet
import you/holdstill { Layout, LiveList, Point }

fn draw(feed: LiveList<Int, Text>) {
  Console.print("{feed.total_height()} high, {feed.waiting()} waiting")
  for position, row in feed.rows() {
    if feed.place_of(position) is some(place) {
      Console.print("  top {place.top}, clipped to {place.height}: {row.content}")
    }
  }
}

fn main() {
  start = Clock.monotonic()
  var feed = LiveList<Int, Text>.new(Layout { width: 400, row_height: 30 })
  feed.update_with_heights([(1, "Today", 20), (2, "A post", 60), (3, "A reply", none)], start)

  // The post grows just as someone reaches for the reply below it.
  feed.move_pointer(Point { x: 100, y: 105 }, start + 1s)
  feed.update_with_heights(
    [(1, "Today", 20), (2, "A longer post", 90), (3, "A reply", none)],
    start + 1100ms,
  )
  draw(feed)

  feed.remove_pointer(start + 2s)
  draw(feed)
}
```

```text
110 high, 1 waiting
  top 0, clipped to 20: Today
  top 20, clipped to 60: A longer post
  top 80, clipped to 30: A reply
140 high, 0 waiting
  top 0, clipped to 20: Today
  top 20, clipped to 90: A longer post
  top 110, clipped to 30: A reply
```

Draw each row, including a placeholder, at the top and height that `place_of` gives, and not at the height that you asked for. A row gets new content at once, so **its content may have to be clipped while its height waits.** To draw just the rows in view, start from `position_at(scroll_offset)`.

A held row keeps its position, top and height. The other rows flow around it at their latest heights, unless that would change a held row's top. Then every row down to the last held one stays as it is, though it isn't held, and the rest follow below. The next ordering tries to flow again. Catching up gives every row its latest height. So does a resize that changes the layout's row height, even for held rows and placeholders.

An `OwnHeight` is an Int from 1 to 1,000,000,000. For a height that you've measured, `OwnHeight(n)` panics if it's out of range, and `OwnHeight.of(n)` returns none.

## Options

Pass an `Options` after the layout to change any of these. The layout's `margin` is 24 unless you give one.

| Option | Default | What it sets |
|-|-|-|
| `reaction_time` | 500ms | How long someone needs to notice a change |
| `look_ahead` | 500ms | How far ahead of a moving pointer rows are held, and how long they're kept through a pause |
| `pointer_timeout` | 3s | How long a pointer that isn't pressed stays active after its last use |
| `focus_timeout` | 10s | How long the focus stays active after its last use |
| `focus_margin` | 1 | How many rows are held on each side of the focused one |
| `press_timeout` | 30s | How long after its call a press expires. Like the other timeouts, it has to be more than zero. |

## Limits

- A pause is timed from the movement that took the pointer's path off the rows, so slowing down and starting again count toward it. The list can catch up though the hand stood still for less than the look-ahead.
- If a pause only shrinks the pointer's path to nearer rows, none are kept, so an update may move the row that's being reached for.
- The arrow keys can skip or repeat rows while orderings come in, since only the rows near the focus are held.
- Scrolling to keep a feed's place while rows are held can bring another row under the pointer, since the held rows haven't moved with the rest.
- A top or a total that's too large for an Int is given as the largest one.

## Speed

`place_of` and `total_height` take constant time. `position_at` takes O(log n), and so does a pointer event, unless it's the one that lets the list catch up. `move_focus` and `activate` search the rows. An update takes O(n log n), as do `show_waiting` and a change of the layout's row height.

With 100,000 rows, an update took about 10 ms, catching up about 3 ms and `move_pointer` about 0.3 microseconds. The slowest update, which shuffles rows of mixed heights that all have to stay, took 15 to 30 ms. After that update, `show_waiting` took about 3 ms, or about 15 ms if the pointer's row made them all stay again (test/large.stet).

## What's proved

These are proved for Text keys with Int contents, in a program that gives the times as above. proved.stet lists the laws behind them, and each law has its exact conditions.

**Rows hold still**
- The held rows are exactly the ones described above, going by the path that the package predicts. For as long as a row is held, it keeps its position, top and height, except through a new row height or `show_waiting`.
- `show_waiting` doesn't move the row under an active pointer, the pressed one or the one with an active focus.
- A pressed row stays until the press is ended, replaced or expired, the pointer is removed, or the list is hidden or given a new row height.
- Rows never overlap or leave a gap, and `position_at` finds the one that's drawn at a y.

**A reach is protected**
- After three movements at least 20 ms apart, every row that the pointer would reach within the look-ahead at its last speed is held.
- Rows are kept through a pause for exactly as long as described above. So some rows stay held, and only an update changes the list, during a pause that's shorter than both the look-ahead and the pointer's timeout.
- A pointer that's pressed or clicked after resting for the look-ahead no longer holds the rows that it was heading for, unless they're near it or still kept.

**Verdicts are fair**
- A click is trusted exactly when it begins and ends on the same row, that row isn't deleted, and it begins more than the reaction time after the row's arrival, its last edit and any shift reported before the press. The exceptions are an expired press and an owed release. `activate` is judged in the same way, apart from shifts and presses. Every arrival and edit is recorded.
- If someone looks at the list, and clicks or presses Enter within the reaction time, a trusted row is one that they saw at that position, with that content. If they press within that time, it's also the one that they saw at that point, though a scroll is only caught if you report it.
- If the list shifts, and a press is then reported that was made no more than the reaction time later, its click isn't trusted, however late it's handled.
- However many fingers are down, lifting one only trusts a row if some finger pressed it after having had time to see it.
- If someone moves onto a row that they've had time to see, and presses there before the pointer lapses, their click there is trusted. That's as long as the row isn't edited or deleted, the list hadn't just shifted, and the pressed row stays as above.
- No verdict gives the key of a row that the latest ordering leaves out.

**The list catches up**
- Every row of the latest ordering is always there exactly once, with its latest content. After an update, the rows are in its order, apart from placeholders and the held rows. With mixed heights, the rows above a held one may stay too.
- Once someone has left the pointer and the keyboard alone for the longest timeout, and the ticks that were due are made, they see exactly the latest ordering. That holds however their program updates, resizes and shifts the list, and even if a release was never reported.
- `next_tick` gives the first time at which something that's holding rows lets go, and a program that follows it isn't kept ticking forever.
- The waiting count is zero exactly when the rows are the latest ordering at its latest heights.
- An update is refused exactly when a key is repeated, and then it changes nothing. No call panics.

**What those proofs leave out**
- The one about three movements allows late handling, and a tick that overtakes all three, but no other calls out of order, and no distance too large for an Int.
- The one about a pause leaves out resizes, shifts with a point, `show_waiting`, the button and removing the pointer.
- The one about a resting pointer leaves out a last movement that another call overtook, and a later shift with a point.
- The one about fingers needs each press to be reported, and no release to be reported twice.
- The one about a trusted click only allows updates and `show_waiting` between the movement and the press, and needs the point to stay within the list's width.

## What's only tested

- The pointer's predicted path is only tested when reports are less than 20 ms apart, as most mice send them, or are out of order in other ways. Tests also check that it doesn't reach too far, that a shift's distance doesn't count toward the next movement's speed, and that a click within the look-ahead keeps it.
- A hand that speeds up and slows down has its row held by halfway, and one that comes from the side keeps it through a short pause. These reaches are modeled, and not recorded from people.
- Rows of mixed heights flow whenever that would leave the held rows' tops alone.
- `show_waiting` leaves nothing waiting if the rows that it can't move are already where they belong.
- The waiting count is the fewest changes.
- Tests alone cover which deleted rows stay when they aren't held, which position a `DuplicateKey` gives, the options' defaults, and contents that hold a NaN.

tests/rules.tests also plays random sessions of every kind of call. After each call, it compares the list with a model that shares no code with the package.
