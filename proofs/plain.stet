// Why the search finds a longest common subsequence.

part of plain

// Whether `end` is where a path stops, if it follows its diagonal after keeping `kept` items.
spec fn is_slide<T: Exact>(
  a: [T],
  b: [T],
  equal: Equality<T>,
  direction: Direction,
  deletes: Int,
  inserts: Int,
  kept: Int,
  end: Int,
) -> Bool {
  room = min(a.size - deletes, b.size - inserts)
  min(kept, room) <= end <= room
    and (every i in kept..end {
      is_next_pair(a, b, equal, direction, deletes + i, inserts + i)
    })
    and (end == room or not is_next_pair(a, b, equal, direction, deletes + end, inserts + end))
}

// Whether a path with these edits can keep `kept` items, and no more.
spec fn is_furthest<T: Exact>(
  a: [T],
  b: [T],
  equal: Equality<T>,
  direction: Direction,
  deletes: Int,
  inserts: Int,
  kept: Int,
) -> Bool {
  opaque

  room = min(a.size - deletes, b.size - inserts)
  0 <= kept <= room
    and best(a, b, equal, direction, deletes + kept, inserts + kept) >= kept
    and (kept == room
      or best(a, b, equal, direction, deletes + kept + 1, inserts + kept + 1) <= kept)
}

spec fn is_frontier<T: Exact>(
  a: [T],
  b: [T],
  equal: Equality<T>,
  direction: Direction,
  edits: Int,
  frontier: [Size],
) -> Bool {
  frontier.size == min(edits, b.size) + 1 and every i in max(0, edits - a.size)..frontier.size {
    is_furthest(a, b, equal, direction, edits - i, i, frontier[i])
  }
}

// Each step along a diagonal keeps at most one more item, and exactly one if the items match.
proof fn along_diagonal<T: Exact>(
  a: [T],
  b: [T],
  equal: Equality<T>,
  direction: Direction,
  deletes: Int,
  inserts: Int,
  near: Int,
  far: Int,
) {
  spec gain = best(a, b, equal, direction, deletes + far, inserts + far)
    - best(a, b, equal, direction, deletes + near, inserts + near)

  require deletes >= 0, inserts >= 0, 0 <= near <= far
  decreases far - near

  claim gain <= far - near
  claim if every i in near..far {
    is_next_pair(a, b, equal, direction, deletes + i, inserts + i)
  } {
    gain == far - near
  }

  if near < far {
    best_step(a, b, equal, direction, deletes + far, inserts + far)
    along_diagonal(a, b, equal, direction, deletes, inserts, near, far - 1)
  }
}

// So the furthest path on a diagonal says which of its points can be reached.
proof fn reaches<T: Exact>(
  a: [T],
  b: [T],
  equal: Equality<T>,
  direction: Direction,
  deletes: Int,
  inserts: Int,
  furthest: Int,
  kept: Int,
) {
  require deletes >= 0, inserts >= 0, 0 <= kept <= min(a.size - deletes, b.size - inserts)
  require is_furthest(a, b, equal, direction, deletes, inserts, furthest)
  claim (best(a, b, equal, direction, deletes + kept, inserts + kept) >= kept) == (kept <= furthest)

  if kept <= furthest {
    along_diagonal(a, b, equal, direction, deletes, inserts, kept, furthest)
  } else {
    along_diagonal(a, b, equal, direction, deletes, inserts, furthest + 1, kept)
  }
}

// The heart of the algorithm. The furthest path is the better of the two furthest paths that have
// one edit fewer, followed along its diagonal.
proof fn one_more_edit<T: Exact>(
  a: [T],
  b: [T],
  equal: Equality<T>,
  direction: Direction,
  deletes: Int,
  inserts: Int,
  by_deleting: Int,
  by_inserting: Int,
  end: Int,
) {
  require 0 <= deletes <= a.size, 0 <= inserts <= b.size, by_deleting >= 0, by_inserting >= 0
  require if deletes == 0 {
    by_deleting == 0
  } else {
    is_furthest(a, b, equal, direction, deletes - 1, inserts, by_deleting)
  }

  require if inserts == 0 {
    by_inserting == 0
  } else {
    is_furthest(a, b, equal, direction, deletes, inserts - 1, by_inserting)
  }

  require is_slide(a, b, equal, direction, deletes, inserts, max(by_deleting, by_inserting), end)
  claim is_furthest(a, b, equal, direction, deletes, inserts, end)

  room = min(a.size - deletes, b.size - inserts)
  start = min(max(by_deleting, by_inserting), room)
  prove best(a, b, equal, direction, deletes + start, inserts + start) >= start by {
    best_step(a, b, equal, direction, deletes + start, inserts + start)
    if deletes > 0 {
      reaches(a, b, equal, direction, deletes - 1, inserts, by_deleting, start)
    }

    if inserts > 0 {
      reaches(a, b, equal, direction, deletes, inserts - 1, by_inserting, start)
    }
  }

  along_diagonal(a, b, equal, direction, deletes, inserts, start, end)
  if end < room {
    best_step(a, b, equal, direction, deletes + end + 1, inserts + end + 1)
    if deletes > 0 {
      reaches(a, b, equal, direction, deletes - 1, inserts, by_deleting, end + 1)
    }

    if inserts > 0 {
      reaches(a, b, equal, direction, deletes, inserts - 1, by_inserting, end + 1)
    }
  }
}

// Whether the forward path with this many insertions reaches the backward path on its diagonal.
spec fn meets(
  frontiers: Frontiers,
  ahead: Int,
  behind: Int,
  width: Int,
  height: Int,
  inserts: Int,
) -> Bool {
  kept = (width + height - ahead - behind) / 2
  other = height - kept - inserts
  2 * kept == width + height - ahead - behind
    and 0 <= inserts <= ahead
    and ahead - inserts <= width - kept
    and other >= 0
    and inserts < frontiers.forward.size
    and other < frontiers.backward.size
    and frontiers.forward[inserts] + frontiers.backward[other] >= kept
}

// Whether a point is on a shortest path, after this many of its edits.
spec fn is_cut<T: Exact>(a: [T], b: [T], equal: Equality<T>, point: Point, edits: Int) -> Bool {
  kept = lcs(a, b, equal, 0, 0, point.x, point.y)
  point.x <= a.size
    and point.y <= b.size
    and point.x + point.y - 2 * kept == edits
    and kept + lcs(a, b, equal, point.x, point.y, a.size, b.size)
      == lcs(a, b, equal, 0, 0, a.size, b.size)
}

// The searches can only meet on a shortest path, until they've made more edits than it has.
proof fn meeting_is_a_cut<T: Exact>(
  a: [T],
  b: [T],
  equal: Equality<T>,
  frontiers: Frontiers,
  ahead: Int,
  behind: Int,
  point: Point,
) {
  spec fewest = a.size + b.size - 2 * lcs(a, b, equal, 0, 0, a.size, b.size)
  spec count = (point.x + point.y - ahead) / 2
  spec inserts = point.y - count

  require behind >= 0, ahead + behind <= fewest
  require is_frontier(a, b, equal, :forward, ahead, frontiers.forward)
  require is_frontier(a, b, equal, :backward, behind, frontiers.backward)
  require meets(frontiers, ahead, behind, a.size, b.size, inserts)
  require point.x + point.y - ahead == 2 * frontiers.forward[inserts]

  claim ahead + behind == fewest and is_cut(a, b, equal, point, ahead)

  kept = (a.size + b.size - ahead - behind) / 2
  other = b.size - kept - inserts
  cut(a, b, equal, 0, 0, point.x, point.y, a.size, b.size)
  reaches(a, b, equal, :backward, behind - other, other, frontiers.backward[other], kept - count)
}

// They do meet, once they've made as many edits as a shortest path has.
proof fn searches_meet<T: Exact>(
  a: [T],
  b: [T],
  equal: Equality<T>,
  frontiers: Frontiers,
  ahead: Int,
  behind: Int,
) {
  spec kept = lcs(a, b, equal, 0, 0, a.size, b.size)

  require ahead >= 0, behind >= 0, ahead + behind == a.size + b.size - 2 * kept
  require is_frontier(a, b, equal, :forward, ahead, frontiers.forward)
  require is_frontier(a, b, equal, :backward, behind, frontiers.backward)

  claim any inserts in 0..=ahead { meets(frontiers, ahead, behind, a.size, b.size, inserts) }

  cut_at_waypoint(a, b, equal, a.size, b.size, ahead)
  (x, y) = waypoint(a, b, equal, a.size, b.size, ahead)
  cut(a, b, equal, 0, 0, x, y, a.size, b.size)
  count = lcs(a, b, equal, 0, 0, x, y)
  inserts = y - count
  other = b.size - kept - inserts
  reaches(a, b, equal, :forward, ahead - inserts, inserts, frontiers.forward[inserts], count)
  reaches(a, b, equal, :backward, behind - other, other, frontiers.backward[other], kept - count)
}

proof fn still_matches<T: Exact>(
  a: [T],
  b: [T],
  equal: Equality<T>,
  found: [Match],
  next: [Match],
  x: Size,
  y: Size,
  size: Size,
) {
  require are_matches(a, b, equal, found, x, y), is_with_match(found, next, x, y, size)
  require is_diagonal(a, b, equal, x, y, size)
  claim are_matches(a, b, equal, next, x + size, y + size)
}
