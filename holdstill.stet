// Delays the reordering of a live list around someone who is about to click, and catches clicks on
// rows that have only just changed.

pub module

import ./display { Display }
import ./hold { Hold }

pub type Row<K: Key + Copy + Owned, V: Equal + Copy + Owned> = display.Row<K, V>
pub type DuplicateKey = display.DuplicateKey

// A list whose rows have keys of type K and contents of type V.
pub type LiveList<K: Key + Copy + Owned, V: Equal + Copy + Owned> { display: Display<K, V> }

pub fn LiveList.new() -> LiveList<K, V> { LiveList { display: Display.new() } }

// The rows to draw, from the top.
pub fn LiveList.rows(self) -> [Row<K, V>] { @display.rows }

// Takes a new ordering, which has the key and content of every row that now exists. If a key is
// repeated, it fails and changes nothing.
pub fn LiveList.update(edit self, ordering: [(K, V)]) fails DuplicateKey {
  @display.update(ordering, Hold {})
}
