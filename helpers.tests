// What the tests share. Each row's key is a letter, and times are in ms.

import ./holdstill { Layout, LiveList, Options, OwnHeight, Point, Row }

pub type Letters = LiveList<Char, Int>

pub fn at(ms: Int) -> MonotonicTime { MonotonicTime.distant_past() + 1h + Duration.from_ms(ms) }

// Orderings.

// Returns a row for each letter, for a plain `update`.
pub fn ordering(letters: Str, content: Int = 0) -> List<(Char, Int)> {
  letters.char_list().map(letter => (letter, content))
}

// Calls `update_with_heights`. "B60" is row B at height 60, and a letter alone has no height of its
// own.
pub fn give(edit list: Letters, words: Str, ms: Int, content: Int = 0) {
  var items = List<(Char, Int, OwnHeight?)>()
  for word in words.words() {
    items.push((Char(word[0]), content, word[1..].to_int().map(height => OwnHeight(height))))
  }

  list.update_with_heights(items, at(ms))
}

// A list of the usual size, with the default margin.

pub const layout = Layout { width: 400, row_height: 30 }
pub const hidden = Layout { ..layout, width: 0 }

pub fn point(y: Int) -> Point { Point { x: 100, y } }

pub fn level_with_c(x: Int) -> Point { Point { x, y: 75 } }

pub const on_c = level_with_c(100)

// Returns a list that was given A to F at time 0.
pub fn a_to_f(options: Options = Options {}) -> Letters {
  var list = Letters.new(layout, options)
  list.update(ordering("ABCDEF"), at(0))
  list
}

// A small list, whose margin reaches one row on each side of the pointer.

pub const ten_high = Layout { width: 100, row_height: 10, margin: 10 }

pub fn over(position: Int) -> Point { Point { x: 50, y: position * 10 + 5 } }

// Returns a list that has been showing these letters for a long time.
pub fn showing(letters: Str) -> Letters {
  var list = Letters.new(ten_high)
  list.update(ordering(letters), at(-60_000))
  list
}

// Returns a list that was "abcdefg" until it was reversed at time 0, with the pointer on the c.
pub fn reversed_under_pointer() -> Letters {
  var list = showing("abcdefg")
  list.move_pointer(over(2), at(0))
  list.update(ordering("gfedcba"), at(0))
  list
}

// What a list shows. A placeholder is always written in parentheses.

// Writes each row's key.
pub fn picture(rows: [Row<Char, Int>]) -> Text { rows.map(row => written(row)).join("") }

// Writes each held row's key.
pub fn held(list: Letters) -> Text {
  picture(positions(list).filter(i => list.is_held(i)).map(i => list.rows()[i]))
}

// Writes each row's key and height.
pub fn drawn(list: Letters) -> Text {
  var words = List<Text>()
  for position, row in list.rows() {
    place = list.place_of(position) else panic("a row has no place")
    words.push(written(row, "{place.height}"))
  }

  words.join(" ")
}

pub fn tops(list: Letters) -> List<Int> { positions(list).filter_map(i => list.place_of(i)?.top) }

pub fn is_at_rest(list: Letters, letters: Str) -> Bool {
  picture(list.rows()) == letters
    and held(list) == ""
    and list.waiting() == 0
    and list.next_tick() is none
}

fn positions(list: Letters) -> List<Int> { List.filled_by(list.rows().size, i => i) }

fn written(row: Row<Char, Int>, suffix: Str = "") -> Text {
  if row.is_deleted { "({row.key}{suffix})" } else { "{row.key}{suffix}" }
}
