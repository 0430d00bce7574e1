// What the claims mean by a longest common subsequence, and some facts about it. None of this is
// compiled, and it assumes nothing about the equality.

pub type Equality<T> = pure fn(T, T) -> Bool

// Whether item x of the first sequence matches item y of the second.
pub spec fn is_pair<T: Exact>(a: [T], b: [T], equal: Equality<T>, x: Int, y: Int) -> Bool {
  0 <= x < a.size and 0 <= y < b.size and equal(a[x], b[y])
}

// The length of a longest common subsequence of a[x0..x] and b[y0..y]. This is the rule by which
// the table-based method fills in a cell.
pub spec fn lcs<T: Exact>(
  a: [T],
  b: [T],
  equal: Equality<T>,
  x0: Int,
  y0: Int,
  x: Int,
  y: Int,
) -> Int {
  opaque

  decreases max(0, x - x0) + max(0, y - y0)
  claim 0 <= result <= max(0, min(x - x0, y - y0))

  if x <= x0 or y <= y0 { return 0 }
  if is_pair(a, b, equal, x - 1, y - 1) { return lcs(a, b, equal, x0, y0, x - 1, y - 1) + 1 }
  max(lcs(a, b, equal, x0, y0, x - 1, y), lcs(a, b, equal, x0, y0, x, y - 1))
}

// One more item at the end of either sequence adds at most one.
pub proof fn last_item<T: Exact>(
  a: [T],
  b: [T],
  equal: Equality<T>,
  x0: Int,
  y0: Int,
  x: Int,
  y: Int,
) {
  decreases max(0, x - x0) + max(0, y - y0)
  claim 0 <= lcs(a, b, equal, x0, y0, x, y) - lcs(a, b, equal, x0, y0, x - 1, y) <= 1
  claim 0 <= lcs(a, b, equal, x0, y0, x, y) - lcs(a, b, equal, x0, y0, x, y - 1) <= 1

  if x > x0 and y > y0 {
    last_item(a, b, equal, x0, y0, x - 1, y)
    last_item(a, b, equal, x0, y0, x, y - 1)
  }
}

// The same goes for the start.
pub proof fn first_item<T: Exact>(
  a: [T],
  b: [T],
  equal: Equality<T>,
  x0: Int,
  y0: Int,
  x: Int,
  y: Int,
) {
  decreases max(0, x - x0) + max(0, y - y0)
  claim 0 <= lcs(a, b, equal, x0, y0, x, y) - lcs(a, b, equal, x0 + 1, y0, x, y) <= 1
  claim 0 <= lcs(a, b, equal, x0, y0, x, y) - lcs(a, b, equal, x0, y0 + 1, x, y) <= 1

  if x > x0 and y > y0 {
    first_item(a, b, equal, x0, y0, x - 1, y - 1)
    first_item(a, b, equal, x0, y0, x - 1, y)
    first_item(a, b, equal, x0, y0, x, y - 1)
  }
}

// The table can be filled in from the other corner, which is why a backward search works.
pub proof fn from_the_start<T: Exact>(
  a: [T],
  b: [T],
  equal: Equality<T>,
  x0: Int,
  y0: Int,
  x: Int,
  y: Int,
) {
  require x0 < x, y0 < y
  decreases x - x0 + y - y0
  claim lcs(a, b, equal, x0, y0, x, y)
    == if is_pair(a, b, equal, x0, y0) {
      lcs(a, b, equal, x0 + 1, y0 + 1, x, y) + 1
    } else {
      max(lcs(a, b, equal, x0 + 1, y0, x, y), lcs(a, b, equal, x0, y0 + 1, x, y))
    }

  if x > x0 + 1 { from_the_start(a, b, equal, x0, y0, x - 1, y) }
  if y > y0 + 1 { from_the_start(a, b, equal, x0, y0, x, y - 1) }
  if x > x0 + 1 and y > y0 + 1 { from_the_start(a, b, equal, x0, y0, x - 1, y - 1) }
}

// Whether `size` items in a row match, starting at (x, y).
pub spec fn is_diagonal<T: Exact>(
  a: [T],
  b: [T],
  equal: Equality<T>,
  x: Int,
  y: Int,
  size: Int,
) -> Bool {
  every i in x..x + size { is_pair(a, b, equal, i, i - x + y) }
}

// It never hurts to keep items that match at the end.
pub proof fn common_suffix<T: Exact>(
  a: [T],
  b: [T],
  equal: Equality<T>,
  x0: Int,
  y0: Int,
  x: Int,
  y: Int,
  size: Int,
) {
  require 0 <= size <= min(x - x0, y - y0), is_diagonal(a, b, equal, x - size, y - size, size)
  decreases size
  claim lcs(a, b, equal, x0, y0, x, y) == lcs(a, b, equal, x0, y0, x - size, y - size) + size

  if size > 0 { common_suffix(a, b, equal, x0, y0, x - 1, y - 1, size - 1) }
}

// Nor at the start.
pub proof fn common_prefix<T: Exact>(
  a: [T],
  b: [T],
  equal: Equality<T>,
  x0: Int,
  y0: Int,
  x: Int,
  y: Int,
  size: Int,
) {
  require 0 <= size <= min(x - x0, y - y0), is_diagonal(a, b, equal, x0, y0, size)
  decreases size
  claim lcs(a, b, equal, x0, y0, x, y) == size + lcs(a, b, equal, x0 + size, y0 + size, x, y)

  if size > 0 {
    from_the_start(a, b, equal, x0, y0, x, y)
    common_prefix(a, b, equal, x0 + 1, y0 + 1, x, y, size - 1)
  }
}

// If neither the first items nor the last ones match, one edit isn't enough.
pub proof fn two_edits<T: Exact>(
  a: [T],
  b: [T],
  equal: Equality<T>,
  x0: Int,
  y0: Int,
  x: Int,
  y: Int,
) {
  require x0 < x, y0 < y, not is_pair(a, b, equal, x0, y0), not is_pair(a, b, equal, x - 1, y - 1)
  claim x - x0 + y - y0 - 2 * lcs(a, b, equal, x0, y0, x, y) >= 2

  from_the_start(a, b, equal, x0, y0, x, y)
}

// Cutting the sequences at any (x1, y1) can only lose matches.
pub proof fn cut<T: Exact>(
  a: [T],
  b: [T],
  equal: Equality<T>,
  x0: Int,
  y0: Int,
  x1: Int,
  y1: Int,
  x: Int,
  y: Int,
) {
  require x0 <= x1 <= x, y0 <= y1 <= y
  decreases x - x1 + y - y1
  claim lcs(a, b, equal, x0, y0, x1, y1) + lcs(a, b, equal, x1, y1, x, y)
    <= lcs(a, b, equal, x0, y0, x, y)

  last_item(a, b, equal, x0, y0, x, y)
  if x > x1 { cut(a, b, equal, x0, y0, x1, y1, x - 1, y) }
  if y > y1 { cut(a, b, equal, x0, y0, x1, y1, x, y - 1) }
  if x > x1 and y > y1 { cut(a, b, equal, x0, y0, x1, y1, x - 1, y - 1) }
}

// The parts may as well be sliced out first.
pub proof fn sliced<T: Exact>(
  a: [T],
  b: [T],
  equal: Equality<T>,
  left: Int,
  top: Int,
  right: Int,
  bottom: Int,
  x0: Int,
  y0: Int,
  x: Int,
  y: Int,
) {
  require 0 <= left <= right <= a.size, 0 <= top <= bottom <= b.size
  require 0 <= x0 <= x <= right - left, 0 <= y0 <= y <= bottom - top
  decreases x + y
  claim lcs(a[left..right], b[top..bottom], equal, x0, y0, x, y)
    == lcs(a, b, equal, left + x0, top + y0, left + x, top + y)

  if x > x0 and y > y0 {
    sliced(a, b, equal, left, top, right, bottom, x0, y0, x - 1, y - 1)
    sliced(a, b, equal, left, top, right, bottom, x0, y0, x - 1, y)
    sliced(a, b, equal, left, top, right, bottom, x0, y0, x, y - 1)
  }
}

// Walks back from (x, y) along a shortest path from the start, to where it has made `edits` edits.
pub spec fn waypoint<T: Exact>(
  a: [T],
  b: [T],
  equal: Equality<T>,
  x: Int,
  y: Int,
  edits: Int,
) -> (Int, Int) {
  opaque

  decreases max(0, x) + max(0, y)

  if x + y - 2 * lcs(a, b, equal, 0, 0, x, y) <= edits or x < 0 or y < 0 { return (x, y) }
  if x > 0 and y > 0 and is_pair(a, b, equal, x - 1, y - 1) {
    waypoint(a, b, equal, x - 1, y - 1, edits)
  } else if x > 0 and lcs(a, b, equal, 0, 0, x - 1, y) == lcs(a, b, equal, 0, 0, x, y) {
    waypoint(a, b, equal, x - 1, y, edits)
  } else if y > 0 {
    waypoint(a, b, equal, x, y - 1, edits)
  } else {
    (x, y)
  }
}

// Cutting at a waypoint loses nothing.
pub proof fn cut_at_waypoint<T: Exact>(
  a: [T],
  b: [T],
  equal: Equality<T>,
  x: Int,
  y: Int,
  edits: Int,
) {
  spec point = waypoint(a, b, equal, x, y, edits)
  spec kept = lcs(a, b, equal, 0, 0, point.0, point.1)

  require x >= 0, y >= 0, 0 <= edits <= x + y - 2 * lcs(a, b, equal, 0, 0, x, y)
  decreases x + y

  claim 0 <= point.0 <= x and 0 <= point.1 <= y and point.0 + point.1 - 2 * kept == edits
  claim kept + lcs(a, b, equal, point.0, point.1, x, y) >= lcs(a, b, equal, 0, 0, x, y)

  if x + y - 2 * lcs(a, b, equal, 0, 0, x, y) > edits {
    if x > 0 and y > 0 and is_pair(a, b, equal, x - 1, y - 1) {
      cut_at_waypoint(a, b, equal, x - 1, y - 1, edits)
    } else if x > 0 and lcs(a, b, equal, 0, 0, x - 1, y) == lcs(a, b, equal, 0, 0, x, y) {
      cut_at_waypoint(a, b, equal, x - 1, y, edits)
    } else {
      cut_at_waypoint(a, b, equal, x, y - 1, edits)
    }
  }
}
