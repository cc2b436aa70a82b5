// Counts the changes that a display is behind by.

// Returns the fewest rows that have to be moved or removed to put the rest in order. It takes each
// row's position in the latest ordering, or none for a row that has been deleted.
//
// Counting the rows that are out of place would be simpler, but then one row that's added at the
// top would count once for every held row.
pub fn fewest_changes(ranks: [Int?]) -> Size {
  // The longest rising subsequence can be left alone. lowest_ends[i] is the lowest rank so far that
  // ends one of length i + 1.
  var lowest_ends = List<Int>()
  for entry in ranks {
    rank = entry else continue
    length = lowest_ends.partition_point(end => end < rank)
    if length == lowest_ends.size { lowest_ends.push(rank) } else { lowest_ends[length] = rank }
  }

  ranks.size - lowest_ends.size
}
