// Counts the changes that a display is behind by.

// Returns the fewest rows that have to be changed to put the rest in order. It takes each row's
// position in the latest ordering, or none for one that has to change anyway, as a deleted row
// does.
//
// Counting the rows that are out of place would be simpler, but then one row that's added at the
// top would count once for every held row.
pub fn fewest_changes(ranks: [Int?]) -> Size {
  claim (result == 0) == is_rising(ranks)

  // The longest rising subsequence can be left alone. lowest_ends[i] is the lowest rank so far that
  // ends one of length i + 1.
  var lowest_ends = List<Int>()
  for at, entry in ranks {
    invariant if lowest_ends.size == at {
      every i, end in lowest_ends { ranks[i] == end }
    }

    rank = entry else continue

    // Most rows are usually in order, and need no search.
    is_highest = lowest_ends.last() is some(last) and last < rank
    length = if is_highest {
      lowest_ends.size
    } else {
      lowest_ends.partition_point(end => end < rank)
    }

    if length == lowest_ends.size { lowest_ends.push(rank) } else { lowest_ends[length] = rank }
  }

  ranks.size - lowest_ends.size
}

// Every row has a rank, and it's higher than those above it.
pub spec fn is_rising(ranks: [Int?]) -> Bool {
  every i, entry in ranks {
    entry is some(rank) and every j in 0..i { ranks[j] is some(earlier) and earlier < rank }
  }
}

// Rising ranks that leave none out can only be 0, 1, 2 and so on.
pub proof fn rising_ranks_are_positions(ranks: [Int?], count: Int) {
  require count >= 0, is_rising(ranks)
  require every entry in ranks { entry is some(rank) and 0 <= rank < count }
  require every rank in 0..count {
    any entry in ranks { entry is some(found) and found == rank }
  }

  claim ranks.size == count and every i, entry in ranks { entry is some(rank) and rank == i }
  decreases count

  if count > 0 {
    rising_ranks_are_positions(ranks[..ranks.size - 1], count - 1)
  }
}
