// Fits the latest ordering around the rows that are held.

part of display

// Decides which row to show at each position. Some stay where they are, and the rest of the latest
// ordering flows around them. A row is given by its rank, which is its position in that ordering,
// or by none if it stays as a placeholder.
fn arrange<K: Key + Copy + Owned, V: Equal + Copy + Owned>(
  shown: [Row<K, V>],
  latest: Map<K, V>,
  hold: Hold,
) -> List<Int?> {
  proved require shown.all_distinct(row => row.key)
  claim is_arrangement(result, shown, latest) and ranks_rise_around(result, hold)
  claim every i, row in shown {
    if hold.has(i) { i < result.size and result[i] == latest.position(row.key) }
  }

  claim if hold.is_empty() {
    result.size == latest.size and every i, entry in result { entry == i }
  }

  // Looking a key up is slow, and every row may be held, so it's only done once.
  held =
    List.filled_by(shown.size, i => if hold.has(i) { latest.position(shown[i].key) } else { none })
  flowing = flowing_ranks(held, latest.size)
  stays = staying_rows(shown, latest, hold, flowing.size)
  prove stays.count(is_staying => not is_staying) <= flowing.size by {
    if stays.count(is_staying => not is_staying) > flowing.size {
      enough_rows_flow(shown, latest, stays, flowing)
    }
  }

  var ranks = List<Int?>(), next = 0
  ranks.reserve(latest.size)
  while ranks.size < stays.size or next < flowing.size {
    invariant every i in 0..min(ranks.size, stays.size) {
      if stays[i] { ranks[i] == latest.position(shown[i].key) }
    }

    decreases max(stays.size - ranks.size, 0) + flowing.size - next
    invariant next <= flowing.size
    invariant if hold.is_empty() {
      next == ranks.size and every i, entry in ranks { entry == i }
    }

    invariant every i, entry in ranks {
      (i < stays.size and stays[i]) or any j in 0..next { entry == flowing[j] }
    }

    invariant every j in 0..next { ranks.any(entry => entry == flowing[j]) }
    invariant repeats_no_rank(ranks)
    invariant ranks_rise_around(ranks, hold)
    invariant ranks.size >= stays.size
      or next == stays[..ranks.size].count(is_staying => not is_staying)

    position = ranks.size
    if position < stays.size and stays[position] {
      ranks.push(held[position])
    } else {
      ranks.push(flowing[next])
      next += 1
    }
  }

  ranks
}

// Lists the ranks of the rows that aren't held, in order.
fn flowing_ranks(held: [Int?], count: Size) -> List<Int> {
  proved require every entry in held {
    if entry is some(rank) { 0 <= rank < count }
  }

  claim every i, rank in result {
    0 <= rank < count and every j in 0..i { result[j] < rank }
  }

  claim every rank in 0..count { result.has(rank) != held.any(entry => entry == rank) }
  claim if held.all(entry => entry is none) {
    result.size == count and every i, rank in result { rank == i }
  }

  var is_held = List.filled(count, false)
  for position, entry in held {
    invariant every rank in 0..count { is_held[rank] == held[..position].any(done => done == rank) }

    if entry is some(rank) { is_held[rank] = true }
  }

  var ranks = List<Int>()
  for rank in 0..count {
    if not is_held[rank] { ranks.push(rank) }
  }

  ranks
}

// Says whether each row stays where it is, down to the last one that's held. The held rows do. If
// too few rows are flowing to fill the positions above them, then so do the nearest deleted rows.
fn staying_rows<K: Key + Copy + Owned, V: Equal + Copy + Owned>(
  shown: [Row<K, V>],
  latest: Map<K, V>,
  hold: Hold,
  flowing_count: Size,
) -> List<Bool> {
  claim result.size <= shown.size and (result.is_empty() or hold.has(result.size - 1))
  claim every i, is_staying in result {
    if is_staying { hold.has(i) or not latest.has(shown[i].key) }
  }

  claim every i in 0..shown.size {
    if hold.has(i) { i < result.size and result[i] }
  }

  claim result.count(is_staying => not is_staying) <= flowing_count
    or every i, is_staying in result { is_staying or latest.has(shown[i].key) }

  var end = shown.size
  while end > 0 and not hold.has(end - 1) {
    invariant every i in end..shown.size { not hold.has(i) }

    end -= 1
  }

  var stays = List.filled_by(end, position => hold.has(position))
  var shortage = stays.count(is_staying => not is_staying) - flowing_count
  for position in reverse 0..end {
    invariant shortage == stays.count(is_staying => not is_staying) - flowing_count
    invariant shortage <= 0 or every i in position..end { stays[i] or latest.has(shown[i].key) }

    if shortage > 0 and not stays[position] and not latest.has(shown[position].key) {
      stays[position] = true
      shortage -= 1
    }
  }

  stays
}

// Makes the rows that an arrangement calls for, as the column changes from `before` to `after`.
fn arranged_rows<K: Key + Copy + Owned, V: Equal + Copy + Owned>(
  ranks: [Int?],
  shown: [Row<K, V>],
  latest: Map<K, V>,
  before: Column,
  after: Column,
  now: MonotonicTime,
) -> List<Row<K, V>> {
  proved require shown.all_distinct(row => row.key) and is_arrangement(ranks, shown, latest)
  proved require every i, entry in ranks { entry is not none or keeps_heights(before, after, i) }
  claim has_ranks(result, latest, ranks) and has_each_once(result, latest)
  claim every row in result { is_up_to_date(row, latest) }
  claim records_changes(shown, before, result, after, now)

  var rows = List<Row<K, V>>()
  rows.reserve(ranks.size)
  for position, entry in ranks {
    invariant has_ranks(rows, latest, ranks[..position])
    invariant every row in rows { is_up_to_date(row, latest) }
    invariant records_changes(shown, before, rows, after, now)

    if entry is some(rank) {
      previous = if after.has_same_place(before, position) { shown.get(position) } else { none }
      rows.push(placed(latest.key_at(rank), latest.value_at(rank), previous, now))
    } else {
      rows.push(Row { ..shown[position], is_deleted: true })
    }
  }

  rows
}

// Makes the row that takes over a position, a top and a height from the previous one. If they're
// the same row, it keeps its age.
fn placed<K: Key + Copy + Owned, V: Equal + Copy + Owned>(
  key: K,
  content: V,
  previous: read Row<K, V>?,
  now: MonotonicTime,
) -> Row<K, V> {
  var row = Row { key, content, is_deleted: false, arrived_at: now, edited_at: now }
  if previous is some(before) and before.key == key and not before.is_deleted {
    row.arrived_at = before.arrived_at
    if before.content == content { row.edited_at = before.edited_at }
  }

  row
}

// The rest of this file is only for proofs.

// Each rank is there once, and a placeholder is only where a row that's now deleted was.
spec fn is_arrangement<K: Key + Copy + Owned, V: Equal + Copy + Owned>(
  ranks: [Int?],
  shown: [Row<K, V>],
  latest: Map<K, V>,
) -> Bool {
  repeats_no_rank(ranks)
    and every rank in 0..latest.size { ranks.any(entry => entry == rank) }
    and every i, entry in ranks {
      match entry {
        some(rank) => 0 <= rank < latest.size
        none => i < shown.size and not latest.has(shown[i].key)
      }
    }
}

spec fn repeats_no_rank(ranks: [Int?]) -> Bool {
  every i, entry in ranks {
    entry is none or every j in 0..i { ranks[j] != entry }
  }
}

spec fn ranks_rise_around(ranks: [Int?], hold: Hold) -> Bool {
  every i, entry in ranks {
    if not hold.has(i) and entry is some(rank) {
      every j in 0..i {
        if not hold.has(j) and ranks[j] is some(earlier) { earlier < rank }
      }
    }
  }
}

spec fn has_ranks<K: Key + Copy + Owned, V: Equal + Copy + Owned>(
  rows: [Row<K, V>],
  latest: Map<K, V>,
  ranks: [Int?],
) -> Bool {
  rows.size == ranks.size and every i, row in rows { ranks[i] == latest.position(row.key) }
}

// If each position that has to be filled had a row that's now flowing, there are enough to fill
// them.
proof fn enough_rows_flow<K: Key + Copy + Owned, V: Equal + Copy + Owned>(
  shown: [Row<K, V>],
  latest: Map<K, V>,
  stays: [Bool],
  flowing: [Int],
) {
  require stays.size <= shown.size, shown.all_distinct(row => row.key)
  require every i, is_staying in stays {
    is_staying or (latest.position(shown[i].key) is some(rank) and flowing.has(rank))
  }

  claim stays.count(is_staying => not is_staying) <= flowing.size

  open = range_list(0, stays.size).filter(i => not stays[i])
  ranks = open.map(i => latest.position(shown[i].key) else -1)

  pigeonhole(ranks, rank => rank, flowing)
}
