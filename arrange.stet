// Fits the latest ordering around the rows that are held.

part of display

// Returns the rows to show next. Some stay where they are, and the rest of the latest ordering
// flows around them.
fn arrange<K: Key + Copy + Owned, V: Equal + Copy + Owned>(
  shown: [Row<K, V>],
  latest: Map<K, V>,
  hold: Hold,
  now: MonotonicTime,
) -> List<Row<K, V>> {
  proved require shown.all_distinct(row => row.key)
  claim keeps_held(shown, result, hold) and records_changes(shown, result, now)
  claim every row in result { is_up_to_date(row, latest) }
  claim has_each_once(result, latest) and flows_in_order(result, latest, hold)
  claim if hold.is_empty() { is_in_order(result, latest) }

  flowing = flowing_ranks(shown, latest, hold)
  stays = staying_rows(shown, latest, hold, flowing.size)
  prove stays.count(is_staying => not is_staying) <= flowing.size by {
    if stays.count(is_staying => not is_staying) > flowing.size {
      enough_rows_flow(shown, latest, stays, flowing)
    }
  }

  var rows = List<Row<K, V>>(), next = 0
  rows.reserve(latest.size)
  while rows.size < stays.size or next < flowing.size {
    invariant records_changes(shown, rows, now)
    invariant every row in rows { is_up_to_date(row, latest) }
    invariant every i in 0..min(rows.size, stays.size) {
      if stays[i] { rows[i].key == shown[i].key }
    }

    decreases max(stays.size - rows.size, 0) + flowing.size - next
    invariant next <= flowing.size
    invariant if hold.is_empty() {
      next == rows.size and every i, row in rows { row.key == latest.key_at(i) }
    }

    invariant every i, row in rows {
      (i < stays.size and stays[i]) or any j in 0..next { row.key == latest.key_at(flowing[j]) }
    }

    invariant every j in 0..next { rows.any(row => row.key == latest.key_at(flowing[j])) }
    invariant rows.all_distinct(row => row.key)
    invariant flows_in_order(rows, latest, hold)
    invariant rows.size >= stays.size
      or next == stays[..rows.size].count(is_staying => not is_staying)

    position = rows.size
    if position < stays.size and stays[position] {
      rows.push(refreshed(shown[position], latest, now))
    } else {
      rank = flowing[next]
      rows.push(placed(latest.key_at(rank), latest.value_at(rank), shown.get(position), now))
      next += 1
    }
  }

  rows
}

// A row's rank is its position in the latest ordering. This lists the ranks of the rows that aren't
// held, in order.
fn flowing_ranks<K: Key + Copy + Owned, V: Equal + Copy + Owned>(
  shown: [Row<K, V>],
  latest: Map<K, V>,
  hold: Hold,
) -> List<Int> {
  claim every i, rank in result {
    0 <= rank < latest.size and every j in 0..i { result[j] < rank }
  }

  claim every rank in 0..latest.size {
    result.has(rank) != holds_key(shown, hold, latest.key_at(rank))
  }

  claim if hold.is_empty() {
    result.size == latest.size and every i, rank in result { rank == i }
  }

  var is_held = List.filled(latest.size, false)
  for position, row in shown {
    invariant every rank in 0..latest.size {
      is_held[rank] == holds_key(shown[..position], hold, latest.key_at(rank))
    }

    if hold.has(position) and latest.position(row.key) is some(rank) { is_held[rank] = true }
  }

  var ranks = List<Int>()
  for rank in 0..latest.size {
    if not is_held[rank] { ranks.push(rank) }
  }

  ranks
}

// Says whether each row stays where it is, down to the last one that's held. The held rows do. If
// too few rows are flowing to fill the positions above them, then so do the nearest deleted rows.
fn staying_rows<K: Key + Copy + Owned, V: Equal + Copy + Owned>(
  shown: [Row<K, V>],
  latest: Map<K, V>,
  hold: Hold,
  flowing_count: Size,
) -> List<Bool> {
  claim result.size <= shown.size and (result.is_empty() or hold.has(result.size - 1))
  claim every i, is_staying in result {
    if is_staying { hold.has(i) or not latest.has(shown[i].key) }
  }

  claim every i in 0..shown.size {
    if hold.has(i) { i < result.size and result[i] }
  }

  claim result.count(is_staying => not is_staying) <= flowing_count
    or every i, is_staying in result { is_staying or latest.has(shown[i].key) }

  var end = shown.size
  while end > 0 and not hold.has(end - 1) {
    invariant every i in end..shown.size { not hold.has(i) }

    end -= 1
  }

  var stays = List.filled_by(end, position => hold.has(position))
  var shortage = stays.count(is_staying => not is_staying) - flowing_count
  for position in reverse 0..end {
    invariant shortage == stays.count(is_staying => not is_staying) - flowing_count
    invariant shortage <= 0 or every i in position..end { stays[i] or latest.has(shown[i].key) }

    if shortage > 0 and not stays[position] and not latest.has(shown[position].key) {
      stays[position] = true
      shortage -= 1
    }
  }

  stays
}

// Brings a row up to date without moving it.
fn refreshed<K: Key + Copy + Owned, V: Equal + Copy + Owned>(
  row: Row<K, V>,
  latest: Map<K, V>,
  now: MonotonicTime,
) -> Row<K, V> {
  content = latest.get(row.key) else return Row { ..row, is_deleted: true }
  placed(row.key, content, row, now)
}

// Makes the row that takes over a position from the previous one. If they're the same row, it keeps
// its age.
fn placed<K: Key + Copy + Owned, V: Equal + Copy + Owned>(
  key: K,
  content: V,
  previous: read Row<K, V>?,
  now: MonotonicTime,
) -> Row<K, V> {
  var row = Row { key, content, is_deleted: false, arrived_at: now, edited_at: now }
  if previous is some(before) and before.key == key and not before.is_deleted {
    row.arrived_at = before.arrived_at
    if before.content == content { row.edited_at = before.edited_at }
  }

  row
}

// The rest of this file is only for proofs.

spec fn holds_key<K: Key + Copy + Owned, V: Equal + Copy + Owned>(
  rows: [Row<K, V>],
  hold: Hold,
  key: K,
) -> Bool {
  any i, row in rows { hold.has(i) and row.key == key }
}

// If each position that has to be filled had a row that's now flowing, there are enough to fill
// them.
proof fn enough_rows_flow<K: Key + Copy + Owned, V: Equal + Copy + Owned>(
  shown: [Row<K, V>],
  latest: Map<K, V>,
  stays: [Bool],
  flowing: [Int],
) {
  require stays.size <= shown.size, shown.all_distinct(row => row.key)
  require every i, is_staying in stays {
    is_staying or (latest.position(shown[i].key) is some(rank) and flowing.has(rank))
  }

  claim stays.count(is_staying => not is_staying) <= flowing.size

  open = range_list(0, stays.size).filter(i => not stays[i])
  ranks = open.map(i => latest.position(shown[i].key) else -1)

  pigeonhole(ranks, rank => rank, flowing)
}
