// What the fast search works out: how many items a path can keep, given its deletions and
// insertions. None of this is compiled.
//
// The grid is taken to go on past its edges, with items that match nothing. So a path that's at an
// edge keeps its count, as it does in paths.stet.

import ../corners { Direction, best, best_step, is_next_pair }
import ../lcs { Equality, cut, lcs }

// How many items a path has kept once it has followed its diagonal as far as it can.
pub spec fn slid<T: Exact>(
  a: [T],
  b: [T],
  equal: Equality<T>,
  direction: Direction,
  deletes: Int,
  inserts: Int,
  kept: Int,
) -> Int {
  opaque

  decreases max(0, a.size - deletes - kept)
  claim result == kept or kept < result <= min(a.size - deletes, b.size - inserts)
  claim not is_next_pair(a, b, equal, direction, deletes + result, inserts + result)

  if not is_next_pair(a, b, equal, direction, deletes + kept, inserts + kept) { return kept }
  slid(a, b, equal, direction, deletes, inserts, kept + 1)
}

// The most that a path with these edits can keep.
pub spec fn furthest<T: Exact>(
  a: [T],
  b: [T],
  equal: Equality<T>,
  direction: Direction,
  deletes: Int,
  inserts: Int,
) -> Int {
  opaque

  decreases max(0, deletes + inserts + 1)
  claim 0 <= result <= min(a.size, b.size)
  claim if deletes < 0 or inserts < 0 { result == 0 }

  if deletes < 0 or inserts < 0 { return 0 }
  by_deleting = furthest(a, b, equal, direction, deletes - 1, inserts)
  by_inserting = furthest(a, b, equal, direction, deletes, inserts - 1)
  slid(a, b, equal, direction, deletes, inserts, max(by_deleting, by_inserting))
}

// The most that it can have kept when it makes the last of them.
pub spec fn arrival<T: Exact>(
  a: [T],
  b: [T],
  equal: Equality<T>,
  direction: Direction,
  deletes: Int,
  inserts: Int,
) -> Int {
  max(
    furthest(a, b, equal, direction, deletes - 1, inserts),
    furthest(a, b, equal, direction, deletes, inserts - 1),
  )
}

// A slide passes over items that match, and ends in the same place from any of them.
pub proof fn within_slide<T: Exact>(
  a: [T],
  b: [T],
  equal: Equality<T>,
  direction: Direction,
  deletes: Int,
  inserts: Int,
  kept: Int,
  count: Int,
) {
  spec end = slid(a, b, equal, direction, deletes, inserts, kept)

  require kept <= count <= end
  decreases count - kept

  claim slid(a, b, equal, direction, deletes, inserts, count) == end
  claim is_next_pair(a, b, equal, direction, deletes + count, inserts + count) == (count < end)

  if kept < count {
    within_slide(a, b, equal, direction, deletes, inserts, kept + 1, count)
  }
}

// The furthest path slides from where it arrives. If `count` is on the way, its items match.
pub proof fn after_arrival<T: Exact>(
  a: [T],
  b: [T],
  equal: Equality<T>,
  direction: Direction,
  deletes: Int,
  inserts: Int,
  count: Int,
) {
  spec start = arrival(a, b, equal, direction, deletes, inserts)
  spec end = furthest(a, b, equal, direction, deletes, inserts)

  require deletes >= 0, inserts >= 0

  claim end == slid(a, b, equal, direction, deletes, inserts, start) and start <= end
  claim if start <= count <= end {
    is_next_pair(a, b, equal, direction, deletes + count, inserts + count) == (count < end)
  }
}

// More edits never keep fewer items.
pub proof fn more_edits<T: Exact>(
  a: [T],
  b: [T],
  equal: Equality<T>,
  direction: Direction,
  deletes: Int,
  inserts: Int,
  more_deletes: Int,
  more_inserts: Int,
) {
  require deletes <= more_deletes, inserts <= more_inserts
  decreases more_deletes - deletes + more_inserts - inserts
  claim furthest(a, b, equal, direction, deletes, inserts)
    <= furthest(a, b, equal, direction, more_deletes, more_inserts)

  if deletes >= 0 and inserts >= 0 {
    if deletes < more_deletes {
      more_edits(a, b, equal, direction, deletes, inserts, more_deletes - 1, more_inserts)
    } else if inserts < more_inserts {
      more_edits(a, b, equal, direction, deletes, inserts, more_deletes, more_inserts - 1)
    }
  }
}

// This ties the counts to the table. The furthest path says which points of its diagonal can be
// reached with its edits.
pub proof fn reaches<T: Exact>(
  a: [T],
  b: [T],
  equal: Equality<T>,
  direction: Direction,
  deletes: Int,
  inserts: Int,
  kept: Int,
) {
  require deletes >= 0, inserts >= 0, kept >= 0
  decreases deletes + inserts + kept
  claim (best(a, b, equal, direction, deletes + kept, inserts + kept) >= kept)
    == (kept <= furthest(a, b, equal, direction, deletes, inserts))

  if kept > 0 {
    best_step(a, b, equal, direction, deletes + kept, inserts + kept)
    after_arrival(a, b, equal, direction, deletes, inserts, kept - 1)
    reaches(a, b, equal, direction, deletes, inserts, kept - 1)
    if deletes > 0 { reaches(a, b, equal, direction, deletes - 1, inserts, kept) }
    if inserts > 0 { reaches(a, b, equal, direction, deletes, inserts - 1, kept) }
  }
}

// No part of the grid has more matches than all of it, even a part that goes past its edges.
proof fn best_of_all<T: Exact>(
  a: [T],
  b: [T],
  equal: Equality<T>,
  direction: Direction,
  x: Int,
  y: Int,
) {
  require x >= 0, y >= 0
  decreases x + y
  claim best(a, b, equal, direction, x, y) <= lcs(a, b, equal, 0, 0, a.size, b.size)

  if x <= a.size and y <= b.size {
    cut(a, b, equal, 0, 0, x, y, a.size, b.size)
    cut(a, b, equal, 0, 0, a.size - x, b.size - y, a.size, b.size)
  } else if x > 0 and y > 0 {
    best_step(a, b, equal, direction, x, y)
    best_of_all(a, b, equal, direction, x - 1, y)
    best_of_all(a, b, equal, direction, x, y - 1)
  }
}

// So no path keeps more than a longest common subsequence has.
pub proof fn at_most_longest<T: Exact>(
  a: [T],
  b: [T],
  equal: Equality<T>,
  direction: Direction,
  deletes: Int,
  inserts: Int,
) {
  spec kept = furthest(a, b, equal, direction, deletes, inserts)

  claim kept <= lcs(a, b, equal, 0, 0, a.size, b.size)

  if deletes >= 0 and inserts >= 0 {
    reaches(a, b, equal, direction, deletes, inserts, kept)
    best_of_all(a, b, equal, direction, deletes + kept, inserts + kept)
  }
}
