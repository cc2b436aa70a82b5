# holdstill

In a list that's sorted by live data, a row can move away just as someone clicks it. This Stet package freezes the rows that they're reaching for, and catches clicks on rows that have only just changed. Frozen rows still get new contents, deleted ones leave placeholders, and the rest of the list keeps flowing around them.

It draws nothing and reads no clock. You pass in each event with the current time, and then draw the rows that it returns.

Add it with `stet add DIR you/holdstill`, where DIR is this folder.

```stet
import you/holdstill { Layout, LiveList, Point }

fn main() {
  start = Clock.monotonic()

  // Each row has a key and a content, of whatever types you choose.
  var scores = LiveList<Text, Int>.new(Layout { width: 400, row_height: 30 })
  scores.update([("Ada", 9), ("Bo", 7), ("Cy", 5)], start)

  // Cy takes the lead just as someone reaches for Ada.
  point = Point { x: 100, y: 15 }
  scores.move_pointer(point, start + 1s)
  scores.update([("Cy", 12), ("Ada", 9), ("Bo", 7)], start + 1100ms)

  for row in scores.rows() {
    Console.print(if row.is_deleted { "(gone)" } else { "{row.key} {row.content}" })
  }

  Console.print("{scores.waiting()} waiting")

  // An input may wait to be handled, so pass its own timestamp too.
  scores.press(point, start + 1210ms, made_at: start + 1200ms)
  match scores.click(point, start + 1310ms, made_at: start + 1300ms) {
    :trusted(name) => Console.print("Opening {name}")
    :just_arrived(name) | :just_edited(name) => Console.print("Did you mean {name}?")
    :deleted | :missed => {}
  }

  // In a real program, set a timer for this after each event, and read the clock when it fires.
  if scores.next_tick() is some(due) {
    fired_at = due + 10ms
    scores.tick(fired_at)
  }

  Console.print("{scores.rows()[0].key} is now first")
}
```

That prints `Ada 9`, `Bo 7`, `Cy 12`, `1 waiting`, `Opening Ada` and `Cy is now first`. demo/main.stet is a longer example.

## Mixed heights

With `update_with_heights`, any row may have its own height. One that's given `none` has the layout's row height, as do all the rows of a plain `update`.

```stet
import you/holdstill { Layout, LiveList, Point }

fn draw(feed: LiveList<Int, Text>) {
  Console.print("{feed.total_height()} high, {feed.waiting()} waiting")
  for position, row in feed.rows() {
    if feed.place_of(position) is some(place) {
      Console.print("  top {place.top}, clipped to {place.height}: {row.content}")
    }
  }
}

fn main() {
  start = Clock.monotonic()
  var feed = LiveList<Int, Text>.new(Layout { width: 400, row_height: 30 })
  feed.update_with_heights([(1, "Today", 20), (2, "A post", 60), (3, "A reply", none)], start)

  // The post grows just as someone reaches for the reply below it.
  feed.move_pointer(Point { x: 100, y: 105 }, start + 1s)
  feed.update_with_heights(
    [(1, "Today", 20), (2, "A longer post", 90), (3, "A reply", none)],
    start + 1100ms,
  )
  draw(feed)

  feed.remove_pointer(start + 2s)
  draw(feed)
}
```

```text
110 high, 1 waiting
  top 0, clipped to 20: Today
  top 20, clipped to 60: A longer post
  top 80, clipped to 30: A reply
140 high, 0 waiting
  top 0, clipped to 20: Today
  top 20, clipped to 90: A longer post
  top 110, clipped to 30: A reply
```

Draw each row, including a placeholder, at the top and height that `place_of` gives, and not at the height that you asked for. A row gets new content at once, so **its content may have to be clipped while its height waits.** To draw just the rows in view, start from `position_at(scroll_offset)`. A top or a total that's too large for an Int is given as the largest one.

An `OwnHeight` is an Int from 1 to 1,000,000,000, and the type lets no other into the list. For a height that you've measured, `OwnHeight(n)` panics if it's out of range, and `OwnHeight.of(n)` returns none.

A held row keeps its position, top and height. The other rows flow around it at their latest heights, unless that would change a held row's top. Then every row down to the last held one stays as it is, though it isn't held, and the rest follow below. The next ordering tries to flow again. Catching up gives every row its latest height. So does a resize that changes the layout's row height, even for held rows and placeholders.

## Showing the waiting changes

A change that the user asked for is held back like any other, so a sort can look broken. Call `show_waiting` after the update for a sort header or a filter box, and by itself for a "3 waiting" badge or a shortcut key. Don't call it for changes that they didn't ask for.

```stet
scores.update(sorted_by_name, now)
scores.show_waiting(now)
```

Rows take the latest order and heights, placeholders go, and rows that were kept through a pause are let go. A row that this moves has just arrived, so a click on it is flagged. The pointer, the focus and any press carry on as they were, and later orderings are held back as usual. With nothing waiting, it's just a `tick`.

**The row that's right under an active pointer still doesn't move, and nor does the one that it's pressing, or the one with an active focus,** even if it's a placeholder. The others flow around those as in an update, so `waiting()` may not reach 0. If your control has taken the focus, call `remove_focus` first. If it covers the rows, as a sticky header or a floating badge does, call `remove_pointer` first.

## Calls

| When | Call, with the current time as the next argument |
|-|-|
| The data changes | `update(ordering)` or `update_with_heights(ordering)`, with every row. If a key is repeated, it fails and changes nothing. |
| The user sorts or filters the list, or asks to see what's waiting | `show_waiting()`, after any update |
| The user moves the pointer, or scrolls the list under it | `move_pointer(point)`. Report points outside the list too, so that it sees the pointer coming. |
| The button goes down | `press(point)` |
| The button that you reported comes up, wherever that is | `click(point)`, which returns a verdict |
| The pointer leaves the window, or a finger has been lifted | `remove_pointer()`. It lets go of a pressed row, but remembers the press, since the button may still come up. |
| A touch or a press is canceled, as when it turns into a scroll | `cancel_pointer()`. It also ends the press, which would otherwise spoil a later click. |
| A row gets the focus, or a key is pressed on it | `move_focus(key)` |
| Enter is pressed on a row | `activate(key)`, which returns a verdict |
| The focus leaves the list | `remove_focus()` |
| The layout changes | `resize(layout)` |
| Your program moves the list on screen, as with a scroll that the user didn't ask for | `report_shift()`, with the pointer's new point after the time: `report_shift(now, point)` |
| The time that `next_tick()` gave has come | `tick()` |

After each one, draw `rows()`. `place_of(position)` gives a row's top and height, `total_height()` the list's height, and `position_at(y)` the position that's drawn at a y, if any. `waiting()` is the fewest rows that still have to be moved, removed or given another height, and `is_held(position)` says whether a row is frozen.

Give every call the current time, and not one from an event, a timer or your data. Any call may move rows, and they're taken to have been on screen from then. Also give `move_pointer`, `press`, `click` and `activate` the input's own timestamp as `made_at`. Without it, a click that waited to be handled is judged as if there had been that much longer to react.

A point is measured from the top left corner of the first row, so add the scroll offset to it. If a height isn't a whole number of pixels, use a finer unit for points, heights and the layout.

Rows are held by their places in the list, so a *shift* of the whole list can still bring another one under the pointer. A resize is a shift if it changes the layout's row height, or makes the list wider. The package can't see any others, so report them, as when the view scrolls because the list got shorter. Clicks that begin within the reaction time of a shift are flagged, and `activate` isn't affected.

**Give the pointer's new point to `report_shift`, and not to `move_pointer`,** or your own shifts will keep the list stale under a mouse that nobody is touching. The pointer is then at that point, but hasn't been used: it doesn't wake, its timeout runs on, no rows start being kept, and the distance doesn't count toward its speed. If there's no pointer, the point is ignored, and if you give no point, the pointer stays where it was.

A hand often pauses just short of its target. So when `move_pointer` leaves the pointer heading for no rows, those that it held are *kept* for one look-ahead, or until it heads for rows again, lapses or is removed, or `show_waiting` finds changes waiting. A longer pause still lets the list catch up, and the click that follows may be flagged.

While the pointer counts as pressed, the row of its last press is held, wherever the pointer goes. Removing the pointer or hiding the list lets that row go for good, so the click may then find another one there.

In case its release is never reported, a press *expires* one press timeout after its call, however the pointer moves. The pointer then no longer counts as pressed, and its usual timeout applies, from its last use. A click that's handled once its press has expired says `:just_arrived` in place of `:trusted` or `:just_edited`.

**Fingers aren't told apart.** Report a `press` for each one, and a `click` or a `cancel_pointer` when it ends. The next release is judged by the last press, whichever finger it's from, so it may miss. When a press replaces one that no click or cancel has ended, one more release is *owed*. While any is owed, a click with no press says `:just_arrived` in place of `:trusted` or `:just_edited`, and each click or cancel with no press settles one.

| Verdict | The row |
|-|-|
| `:trusted(key)` | had been there, unchanged, for longer than the reaction time |
| `:just_arrived(key)` | was added or restored, or got another position, top or height, within the reaction time, or the list shifted, so another may have been meant. An owed release or an expired press gets this too. |
| `:just_edited(key)` | is the one that was meant, but its content changed within the reaction time. If your contents tick all the time, treat this as trusted. |
| `:deleted` | is a placeholder |
| `:missed` | isn't there, or the button went down somewhere else |

## Options

Pass an `Options` after the layout to change any of these.

| Option | Default | What it sets |
|-|-|-|
| `reaction_time` | 500ms | How long someone needs to notice a change |
| `look_ahead` | 500ms | How far ahead of a moving pointer rows are held, and how long they're kept through a pause |
| `pointer_timeout` | 3s | How long a pointer that isn't pressed stays active after its last use |
| `focus_timeout` | 10s | How long the focus stays active after its last use |
| `focus_margin` | 1 | How many rows are held on each side of the focused one |
| `press_timeout` | 30s | How long after its call a press expires. Like the other timeouts, it has to be more than zero. |

The layout's `margin`, which is 24 by default, is the distance around the pointer's path within which rows are held. A list of width 0 is hidden: the pointer holds and keeps none of its rows, though the focus still holds its own.

## Limits

- A pause is timed from the movement that took the pointer's path off the rows, so slowing down and starting again count toward it. The list can catch up though the hand stood still for less than the look-ahead.
- The arrow keys can skip or repeat rows while orderings come in, since only the rows near the focus are held.
- Scrolling to keep a feed's place while rows are held can bring another row under the pointer, since the held rows haven't moved with the rest.

## Speed

`place_of` and `total_height` take constant time. `position_at` takes O(log n), and so does a pointer event, unless it's the one that lets the list catch up. `move_focus` and `activate` search the rows. An update takes O(n log n), as do `show_waiting` and a change of the layout's row height.

With 100,000 rows, an update took about 10 ms, catching up about 3 ms and `move_pointer` about 0.3 microseconds. The slowest update, which shuffles rows of mixed heights that all have to stay, took 15 to 30 ms. After that update, `show_waiting` took about 3 ms, or about 15 ms if the pointer's row made them all stay again (test/large.stet).

## What's proved

**Drawing**
- The first top is 0, each row begins where the one above ends, and the last ends at the total height. Any of those that's too large is given as the largest Int.
- `position_at` gives the row that's drawn at that y, or none if there isn't one.

**Holding still**
- The row under an active pointer, the one with an active focus and any other that's still held when a call returns keep their positions, tops and heights. While anything is held, only an update changes the rows. A row that a call brings into the pointer's path only counts as held after that call. There are two exceptions:
  - `show_waiting` keeps the position, top and height of the row under an active pointer, the one that it's pressing and the one with an active focus, but may move any other.
  - A resize that changes the layout's row height first gives every row its latest height, without changing its times. The rules then go by the resized rows.
- The held rows are exactly those within the margin of an active pointer's predicted path, or of an active focus, those that are kept, and the one that's being pressed. In a hidden list, only the focus holds rows.
- A pressed row keeps its position, top and height, wherever the pointer goes and whatever orderings or requests come in. That lasts until the press is ended, replaced or expired, the pointer is removed, or the list is hidden or given a new row height.
- A shift's point changes where the pointer is, but not its last use, its button or its speed so far, and starts keeping no rows.
- When a movement takes the pointer's path from some rows to none, just those rows are kept, for exactly one look-ahead. No call extends that. It ends sooner exactly when the path holds rows again, the pointer lapses or is removed, the list is hidden, or `show_waiting` finds changes waiting.
- So some rows stay held during a pause in a reach, and only an update changes the list. **An update may still move the row that's being reached for,** if the pointer's path has shrunk to nearer rows. The proof is for a pause that's shorter than both the look-ahead and the pointer's timeout, counting from the movement that began it, with no resize, shift with a point, `show_waiting`, use of the button or removal of the pointer.
- After three reports in a row, each at a new point and at least 20 ms apart, every row that the pointer would reach within the look-ahead at its last speed is held. That's so even if they're handled late, or a tick overtook all three. The proof leaves out other orders of late calls, and distances too large for an Int.
- A pointer that has been still for the look-ahead, and is then pressed or clicked, only holds the rows within the margin of it, and any that are still kept because its last movement was handled late. The proof leaves out a last movement that another call overtook, and a shift with a point since then.

**Verdicts**
- A click is trusted exactly when it begins and ends on the same row, that row isn't deleted, and it begins more than the reaction time after the row's arrival, its last edit and any shift that was reported before the press, unless its press has expired, or it has none while a release is owed. `activate` judges its row in the same way, apart from shifts and presses, and gives it the focus.
- A click begins at the last press since the previous click or `cancel_pointer`, however old that press is. If there's none, it begins where and when it ends.
- A trusted click is on the row that was pressed, and that row had been there for longer than the reaction time by then. That holds whatever happens in between, even the pointer leaving, short of `cancel_pointer` or another press.
- However many fingers go down and come up, lifting one only trusts a row, or calls it just edited, if some finger pressed that row more than the reaction time after it arrived and the list last shifted. That's as long as each finger's press is reported, and no release is reported twice.
- If the list shifts, and a press is then reported that was made no more than the reaction time later, its click isn't trusted, however late it's handled. Nor is such a click with no press.
- Every arrival and edit is recorded, including a new top or height from an update or from catching up. A row that has neither moved nor changed keeps its times.
- If `show_waiting` gives a row another position, top or height, a click on it within the reaction time says that it has just arrived, unless it's a placeholder or the press was somewhere else.
- If someone looks at the list, and clicks or presses Enter within the reaction time, a trusted row is one that they saw at that position in the list, with that content. That holds whatever happened in between, and however late it was handled, as long as each call was given the current time, and the click its own.
- If they press within the reaction time of looking, a trusted row is also the one that they saw at that point, whatever new heights and resizes came in between. A scroll is only caught if you call `report_shift`.
- If someone moves the pointer onto a row that they've had time to see, and presses there before the pointer lapses, their click trusts that row, unless the list shifted within the reaction time of the press. Before the press, there may be updates that keep the row and its content, and calls of `show_waiting`. The proof leaves out other calls then, such as a resize. While the button is down, there may be such updates and any other call that leaves the pressed row in place, as above. The click has to be at the same point, which is still within the list's width, before the press expires.
- No verdict gives the key of a row that the latest ordering leaves out.

**Keeping up**
- An update is refused exactly when a key is repeated, and then it changes nothing. It doesn't even let the list catch up.
- If neither the pointer nor the focus is active after any other call, the rows are exactly the latest ordering at its latest heights. In a hidden list, that's so whatever the pointer does.
- `next_tick` gives the first time at which an input that's holding rows will lapse, a press that's holding its row will expire, or kept rows will be let go, or none if there's no such time. That's later than any time that the list has accepted. A caller who only ticks then, or late, isn't kept ticking forever, and has exactly the latest ordering and heights once both inputs have lapsed and the ticks that were due are made.
- Once someone has left the pointer and the keyboard alone for the longest of the three timeouts, and the ticks that were due are made, they see exactly the latest ordering. That holds however their program updates, resizes and shifts the list meanwhile, and even if a release was never reported.
- Every row of the latest ordering is always there exactly once, with its latest content. A placeholder has its row's position and last content, and keeps the height that it was drawn at until the layout's row height changes.
- After an accepted update, the rows are in its order and at its heights, apart from placeholders and the rows that stay where they were. Those are either the rows that were held when it came in, or every row down to the last of them. If every height, drawn or new, is the layout's, they're just the held ones.
- `show_waiting` leaves nothing waiting if no row is under an active pointer, is being pressed or has an active focus. Otherwise the rule above for an update applies, with just those rows held. If nothing was waiting, it leaves the list exactly as a tick would.
- After any call, the waiting count is zero exactly when the rows are the latest ordering at its latest heights.

No call panics. The proofs are checked for Text keys with Int contents. The laws about whole sessions are in proved.stet.

## What's only tested

- The prediction of the pointer's path when reports are less than 20 ms apart, as most mice send them, or are overtaken in other ways, that it doesn't reach too far, that a shift's distance doesn't count toward the next movement's speed, and that a click within the look-ahead keeps it.
- That a hand that speeds up and slows down has its row frozen by halfway, and that one coming from the side keeps it frozen through a short pause beside the list. tests/reach.tests plays such reaches, which are modeled and not recorded from people.
- That rows of mixed heights flow whenever that would leave the held rows' tops alone.
- That `show_waiting` leaves nothing waiting if the pointer's row, the pressed one and the focus's are already where they belong.
- Which deleted rows stay as placeholders when they aren't held.
- That the waiting count is the fewest changes.
- Which position a `DuplicateKey` gives, the options' defaults, and contents that hold a NaN.

tests/rules.tests also plays random sessions, with mixed heights, resizes, shifts, canceled touches, overlapping and expired presses, requests for the waiting changes, late events, repeated keys and varied options. After each call it compares the rows, their tops and heights, the held positions, the verdict, the count and the next tick with a model that shares no code with the package.
