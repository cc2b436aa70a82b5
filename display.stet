// The rows that are on screen, and the ordering that they follow.

part arrange

import ./column {
  Column, OwnHeight, RowHeight, keeps_heights, keeps_place, same_heights_keep_places,
}
import ./hold { Hold }
import ./waiting { fewest_changes, is_rising, rising_ranks_are_positions }

pub type Row<K: Key + Copy + Owned, V: Equal + Copy + Owned> {
  pub readonly key: K,
  // The latest content. For a deleted row, that's the last that it had.
  pub readonly content: V,
  // A deleted row is only a placeholder, which keeps the held rows where they are.
  pub readonly is_deleted: Bool,
  // When it was added or restored, or an update or catching up last changed its position, its top
  // or its height.
  pub readonly arrived_at: MonotonicTime,
  // When its content last changed, or when it arrived if that's later.
  pub readonly edited_at: MonotonicTime,
}

// The row at this position of an ordering has the same key as an earlier one.
pub data DuplicateKey { position: Size }

DuplicateKey is Shown {
  fn text(self) -> Text {
    "row {@position} of the ordering has the same key as an earlier row"
  }
}

pub type Display<K: Key + Copy + Owned, V: Equal + Copy + Owned> {
  pub readonly rows: List<Row<K, V>>,
  // Where each row is drawn.
  pub readonly column: Column,
  // Nothing is ever removed from this Map, so its entries stay in the caller's order.
  pub readonly latest: Map<K, V>,
  // The heights that the latest ordering gives, in the same order.
  pub readonly own_heights: List<OwnHeight?>,
  pub readonly waiting: Size,
}
  claim @column.slots.size == @rows.size and @own_heights.size == @latest.size
  claim every row in @rows { is_up_to_date(row, @latest) }
  claim every i, row in @rows {
    if @latest.position(row.key) is some(rank) { @column.slots[i].own_height == @own_heights[rank] }
  }

  claim has_each_once(@rows, @latest)
  claim (@waiting == 0) == (is_in_order(@rows, @latest) and @column.is_at_latest_heights())

pub fn Display.new(row_height: RowHeight) -> Display<K, V> {
  Display { rows: [], column: Column.new(row_height), latest: Map(), own_heights: [], waiting: 0 }
}

// Shows a new ordering, except that the held positions keep their rows, tops and heights. If the
// others can't flow around them without changing a top, all the rows above them stay too.
pub fn Display.update(
  edit self,
  take latest: Map<K, V>,
  take own_heights: List<OwnHeight?>,
  hold: Hold,
  now: MonotonicTime,
) {
  proved require own_heights.size == latest.size
  claim records_changes(old @rows, old @column, @rows, @column, now)
  claim identical(@latest, old latest) and @own_heights == old own_heights
  claim @column.row_height == old @column.row_height
  claim @keeps_held_from(old self, hold) and @is_updated_from(old self, hold)
  claim if hold.is_empty() { @waiting == 0 }

  @latest = latest
  @own_heights = own_heights
  var ranks = arrange(@rows, @latest, hold)
  var column = @column.rearranged(ranks, @own_heights, hold)
  prove if has_one_height(@column, @own_heights) { not column.moves_held_row(@column, hold) } by {
    same_heights_keep_places(@column, column, min(@rows.size, ranks.size))
  }

  if column.moves_held_row(@column, hold) {
    staying = hold.extended_to_top()
    ranks = arrange(@rows, @latest, staying)
    column = @column.rearranged(ranks, @own_heights, staying)
    spec end = min(@rows.size, hold.end())
    prove if end > 0 {
      end <= ranks.size and ranks[end - 1] == @latest.position(@rows[end - 1].key)
    }

    proof same_heights_keep_places(@column, column, end)
  }

  @rows = arranged_rows(ranks, @rows, @latest, @column, column, now)
  @column = column
  proof rising_is_in_order(@rows, @latest, ranks)
  @waiting = count_waiting(ranks, @column)
}

// Shows the latest ordering exactly.
pub fn Display.settle(edit self, now: MonotonicTime) {
  claim @waiting == 0 and @rows.size <= (old @rows).size
  claim records_changes(old @rows, old @column, @rows, @column, now)
    and identical(@latest, old @latest)
  claim @own_heights == old @own_heights and @column.row_height == old @column.row_height

  if @waiting == 0 { return }
  proof pigeonhole(@latest.keys(), key => key, @rows.map(row => row.key))
  ranks = List.filled_by<Int?>(@latest.size, rank => rank)
  column = @column.rearranged(ranks, @own_heights, Hold {})
  @rows = arranged_rows(ranks, @rows, @latest, @column, column, now)
  @column = column
  @waiting = 0
}

// Catches up as far as it can while the held positions keep their rows, tops and heights.
pub fn Display.settle_around(edit self, hold: Hold, now: MonotonicTime) {
  claim @keeps_held_from(old self, hold) and @is_updated_from(old self, hold)

  if hold.is_empty() { @settle(now) } else { @update(@latest, @own_heights, hold, now) }
}

// Takes a new row height from the layout, and gives every row its latest height.
pub fn Display.resize(edit self, row_height: RowHeight) {
  claim identical(@column, (old @column).resized(row_height)) and identical(@rows, old @rows)
  claim identical(@latest, old @latest) and @own_heights == old @own_heights

  @column = @column.resized(row_height)
  ranks = @rows.map(row => @latest.position(row.key))
  proof rising_is_in_order(@rows, @latest, ranks)
  @waiting = count_waiting(ranks, @column)
}

pub fn Display.position_of(self, key: K) -> Size? { @rows.find_where(row => row.key == key) }

// A repeated key is refused, since a click on it couldn't say which of the rows was meant.
pub fn by_key<Item, K: Key + Copy + Owned, V: Equal + Copy + Owned>(
  ordering: [Item],
  key_and_content: pure fn(Item) -> (K, V),
) -> Map<K, V> fails DuplicateKey {
  spec pairs = ordering.map(key_and_content)
  claim if succeeds { lists(result, pairs) }
  claim succeeds == pairs.all_distinct(pair => pair.0)

  var contents = Map<K, V>()
  contents.reserve(ordering.size)
  for position, item in ordering {
    invariant lists(contents, pairs[..position])

    (key, content) = key_and_content(item)
    if contents.put(key, content) is not none { fail DuplicateKey { position } }
  }

  contents
}

// A row that needs another height counts whether or not it's in order, so its rank is left out.
fn count_waiting(ranks: [Int?], column: Column) -> Size {
  proved require ranks.size == column.slots.size
  claim (result == 0) == (is_rising(ranks) and column.is_at_latest_heights())

  fitting =
    List.filled_by(ranks.size, i => if column.has_latest_height(i) { ranks[i] } else { none })
  fewest_changes(fitting)
}

// The claims above are written in terms of these definitions.

// The other rows have flowed around the held ones, or else have stayed down to the last of those.
// They always flow if every row has the layout's height.
pub spec fn Display.is_updated_from(self, before: Display<K, V>, hold: Hold) -> Bool {
  @flows_around(hold)
    or (not has_one_height(before.column, @own_heights)
      and @keeps_held_from(before, hold.extended_to_top())
      and @flows_around(hold.extended_to_top()))
}

spec fn has_one_height(column: Column, own_heights: [OwnHeight?]) -> Bool {
  column.slots.all(slot => slot.height == column.row_height)
    and own_heights.all(own => (own else column.row_height) == column.row_height)
}

// Each held row has the position, top and height that it had before.
pub spec fn Display.keeps_held_from(self, before: Display<K, V>, hold: Hold) -> Bool {
  keeps_held(before.rows, @rows, hold) and every i in 0..before.rows.size {
    if hold.has(i) { keeps_place(before.column, @column, i) }
  }
}

// Apart from held rows and placeholders, the rows are in the latest order at their latest heights.
spec fn Display.flows_around(self, hold: Hold) -> Bool {
  flows_in_order(@rows, @latest, hold) and every i, row in @rows {
    slot = @column.slots[i]
    hold.has(i) or row.is_deleted or slot.height == (slot.own_height else @column.row_height)
  }
}

// Each held position has the row that it had before.
pub spec fn keeps_held<K: Key + Copy + Owned, V: Equal + Copy + Owned>(
  before: [Row<K, V>],
  after: [Row<K, V>],
  hold: Hold,
) -> Bool {
  every i, row in before {
    if hold.has(i) { i < after.size and after[i].key == row.key }
  }
}

// Apart from held rows and placeholders, the rows are in the latest order.
pub spec fn flows_in_order<K: Key + Copy + Owned, V: Equal + Copy + Owned>(
  rows: [Row<K, V>],
  latest: Map<K, V>,
  hold: Hold,
) -> Bool {
  every i, row in rows {
    if not hold.has(i) and latest.position(row.key) is some(rank) {
      every j in 0..i {
        if not hold.has(j) and latest.position(rows[j].key) is some(earlier) { earlier < rank }
      }
    }
  }
}

// A row is a placeholder exactly if it's not in the ordering, and otherwise has its latest content.
pub spec fn is_up_to_date<K: Key + Copy + Owned, V: Equal + Copy + Owned>(
  row: Row<K, V>,
  latest: Map<K, V>,
) -> Bool {
  if row.is_deleted {
    not latest.has(row.key)
  } else {
    identical(latest.get(row.key), some(row.content))
  }
}

// The Map has just the ordering's keys and contents, in the same order.
pub spec fn lists<K: Key + Copy + Owned, V: Equal + Copy + Owned>(
  latest: Map<K, V>,
  ordering: [(K, V)],
) -> Bool {
  latest.size == ordering.size and every rank, item in ordering {
    latest.key_at(rank) == item.0 and identical(latest.value_at(rank), item.1)
  }
}

// A row that's new to its position, top or height arrived `now`, and any other keeps its arrival
// time. A placeholder is the row that was there before, with its last content, times and heights.
pub spec fn records_changes<K: Key + Copy + Owned, V: Equal + Copy + Owned>(
  before: [Row<K, V>],
  column_before: Column,
  after: [Row<K, V>],
  column_after: Column,
  now: MonotonicTime,
) -> Bool {
  every i, row in after {
    if row.is_deleted {
      i < before.size
        and identical(row, Row { ..before[i], is_deleted: true })
        and keeps_heights(column_before, column_after, i)
    } else if i < before.size
        and before[i].key == row.key
        and not before[i].is_deleted
        and keeps_place(column_before, column_after, i) {
      row.arrived_at == before[i].arrived_at and records_edit(before[i], row, now)
    } else {
      row.arrived_at == now and row.edited_at == now
    }
  }
}

// A row was edited `now` if its content differs, and otherwise keeps the time of its last edit. A
// NaN differs from itself, so a call that leaves such a row alone doesn't have to record an edit.
pub spec fn records_edit<K: Key + Copy + Owned, V: Equal + Copy + Owned>(
  before: Row<K, V>,
  after: Row<K, V>,
  now: MonotonicTime,
) -> Bool {
  identical(before, after)
    or after.edited_at == if before.content == after.content { before.edited_at } else { now }
}

// No key is shown twice, and every key of the ordering is shown.
pub spec fn has_each_once<K: Key + Copy + Owned, V: Equal + Copy + Owned>(
  rows: [Row<K, V>],
  latest: Map<K, V>,
) -> Bool {
  rows.all_distinct(row => row.key)
    and every rank in 0..latest.size { rows.any(row => row.key == latest.key_at(rank)) }
}

// The rows have just the ordering's keys, in the same order.
pub spec fn is_in_order<K: Key + Copy + Owned, V: Equal + Copy + Owned>(
  rows: [Row<K, V>],
  latest: Map<K, V>,
) -> Bool {
  rows.size == latest.size and every rank, row in rows { row.key == latest.key_at(rank) }
}

// The rows never end above a held position.
pub proof fn keeps_position<K: Key + Copy + Owned, V: Equal + Copy + Owned>(
  before: [Row<K, V>],
  after: [Row<K, V>],
  hold: Hold,
  position: Size,
) {
  require keeps_held(before, after, hold)
  claim if hold.has(position) and position < before.size { position < after.size }
}

proof fn rising_is_in_order<K: Key + Copy + Owned, V: Equal + Copy + Owned>(
  rows: [Row<K, V>],
  latest: Map<K, V>,
  ranks: [Int?],
) {
  require has_each_once(rows, latest), has_ranks(rows, latest, ranks)
  claim is_rising(ranks) == is_in_order(rows, latest)

  if is_rising(ranks) { rising_ranks_are_positions(ranks, latest.size) }
}
