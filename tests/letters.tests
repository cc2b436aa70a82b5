// Helpers for lists whose keys are letters. "B60" is row B at height 60, and a letter alone in an
// ordering has no height of its own.

import holdstill { Layout, LiveList, Options, OwnHeight, Point }
import ../helpers { at, picture }

pub type Letters = LiveList<Char, Int>

pub const layout = Layout { width: 400, row_height: 30 }

pub fn point(y: Int) -> Point { Point { x: 100, y } }

pub fn give(edit list: Letters, ordering: Str, ms: Int, content: Int = 0) {
  var items = List<(Char, Int, OwnHeight?)>()
  for word in ordering.words() {
    items.push((Char(word[0]), content, word[1..].to_int().map(height => OwnHeight(height))))
  }

  list.update_with_heights(items, at(ms))
}

// Returns a list that was given A to F at time 0.
pub fn a_to_f(options: Options = Options {}) -> Letters {
  var list = Letters.new(layout, options)
  give(edit list, "A B C D E F", 0) catch _ { panic("a letter is repeated") }
  list
}

fn positions(list: Letters) -> List<Int> { List.filled_by(list.rows().size, i => i) }

// Writes each row's key and height, with a placeholder's in parentheses.
pub fn drawn(list: Letters) -> Text {
  var words = List<Text>()
  for position, row in list.rows() {
    place = list.place_of(position) else panic("a row has no place")
    word = "{row.key}{place.height}"
    words.push(if row.is_deleted { "({word})" } else { word })
  }

  words.join(" ")
}

pub fn tops(list: Letters) -> List<Int> { positions(list).filter_map(i => list.place_of(i)?.top) }

pub fn held(list: Letters) -> Text {
  positions(list).filter(i => list.is_held(i)).map(i => "{list.rows()[i].key}").join("")
}

pub fn is_at_rest(list: Letters, letters: Str) -> Bool {
  picture(list.rows()) == letters
    and held(list) == ""
    and list.waiting() == 0
    and list.next_tick() is none
}
