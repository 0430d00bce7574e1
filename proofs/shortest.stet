// Which points are on a shortest path, in terms of the counts from the two corners. None of this
// is compiled.

import ../corners { Direction, is_next_pair }
import ../lcs { Equality, cut, lcs }
import ../meeting { Point }
import ./furthest { after_arrival, arrival, at_most_longest, furthest, reaches }

pub spec fn edits_at(point: Point) -> Int { point.deletes + point.inserts }

// Whether a shortest path through the whole grid does what `end` says.
pub spec fn is_end<T: Exact>(a: [T], b: [T], equal: Equality<T>, end: Point) -> Bool {
  end.deletes + end.kept == a.size
    and end.inserts + end.kept == b.size
    and end.kept == lcs(a, b, equal, 0, 0, a.size, b.size)
}

// Whether a path that has done what `start` says can go on to do what `end` says.
pub spec fn leads<T: Exact>(a: [T], b: [T], equal: Equality<T>, start: Point, end: Point) -> Bool {
  start.deletes <= end.deletes
    and start.inserts <= end.inserts
    and start.kept <= end.kept
    and end.kept - start.kept <= lcs(
      a,
      b,
      equal,
      start.deletes + start.kept,
      start.inserts + start.kept,
      end.deletes + end.kept,
      end.inserts + end.kept,
    )
}

pub spec fn is_on_the_way<T: Exact>(
  a: [T],
  b: [T],
  equal: Equality<T>,
  end: Point,
  point: Point,
) -> Bool {
  leads(a, b, equal, Point {}, point) and leads(a, b, equal, point, end)
}

// The fewest items that a path with these edits can have kept, if it's to be a shortest one.
pub spec fn least<T: Exact>(
  a: [T],
  b: [T],
  equal: Equality<T>,
  direction: Direction,
  end: Point,
  deletes: Int,
  inserts: Int,
) -> Int {
  end.kept
    - furthest(a, b, equal, direction.opposite(), end.deletes - deletes, end.inserts - inserts)
}

// The fewest that it can have kept when it makes its next edit.
pub spec fn departure<T: Exact>(
  a: [T],
  b: [T],
  equal: Equality<T>,
  direction: Direction,
  end: Point,
  deletes: Int,
  inserts: Int,
) -> Int {
  end.kept
    - arrival(a, b, equal, direction.opposite(), end.deletes - deletes, end.inserts - inserts)
}

// A diagonal is live if some shortest path goes along it after these edits.
pub spec fn is_live<T: Exact>(
  a: [T],
  b: [T],
  equal: Equality<T>,
  direction: Direction,
  end: Point,
  deletes: Int,
  inserts: Int,
) -> Bool {
  0 <= deletes <= end.deletes
    and 0 <= inserts <= end.inserts
    and least(a, b, equal, direction, end, deletes, inserts)
      <= furthest(a, b, equal, direction, deletes, inserts)
}

// Whether the live diagonals with this many edits go from `low` insertions to `high`.
pub spec fn is_span<T: Exact>(
  a: [T],
  b: [T],
  equal: Equality<T>,
  direction: Direction,
  end: Point,
  edits: Int,
  low: Int,
  high: Int,
) -> Bool {
  is_live(a, b, equal, direction, end, edits - low, low)
    and is_live(a, b, equal, direction, end, edits - high, high)
    and low <= high
    and every i in 0..=edits {
      if is_live(a, b, equal, direction, end, edits - i, i) { low <= i <= high }
    }
}

// The two counts say which points of a diagonal are on a shortest path.
pub proof fn on_diagonal<T: Exact>(a: [T], b: [T], equal: Equality<T>, end: Point, point: Point) {
  spec deletes = point.deletes
  spec inserts = point.inserts

  require is_end(a, b, equal, end)

  claim is_on_the_way(a, b, equal, end, point)
    == (deletes <= end.deletes
      and inserts <= end.inserts
      and least(a, b, equal, :forward, end, deletes, inserts)
        <= point.kept
        <= furthest(a, b, equal, :forward, deletes, inserts))

  at_most_longest(a, b, equal, :forward, deletes, inserts)
  reaches(a, b, equal, :forward, deletes, inserts, point.kept)
  if deletes <= end.deletes and inserts <= end.inserts and point.kept <= end.kept {
    reaches(
      a,
      b,
      equal,
      :backward,
      end.deletes - deletes,
      end.inserts - inserts,
      end.kept - point.kept,
    )
  }
}

pub proof fn leads_on<T: Exact>(
  a: [T],
  b: [T],
  equal: Equality<T>,
  start: Point,
  middle: Point,
  end: Point,
) {
  require leads(a, b, equal, start, middle), leads(a, b, equal, middle, end)
  claim leads(a, b, equal, start, end)

  cut(
    a,
    b,
    equal,
    start.deletes + start.kept,
    start.inserts + start.kept,
    middle.deletes + middle.kept,
    middle.inserts + middle.kept,
    end.deletes + end.kept,
    end.inserts + end.kept,
  )
}

// The items match from where a path can first be on a live diagonal to where it can first leave.
pub proof fn before_departure<T: Exact>(
  a: [T],
  b: [T],
  equal: Equality<T>,
  direction: Direction,
  end: Point,
  deletes: Int,
  inserts: Int,
  count: Int,
) {
  spec first = least(a, b, equal, direction, end, deletes, inserts)
  spec leaving = departure(a, b, equal, direction, end, deletes, inserts)

  require is_end(a, b, equal, end), deletes <= end.deletes, inserts <= end.inserts

  claim 0 <= first <= leaving <= end.kept
  claim if first - 1 <= count < leaving {
    is_next_pair(a, b, equal, direction, deletes + count, inserts + count) == (count >= first)
  }

  other = direction.opposite()
  at_most_longest(a, b, equal, other, end.deletes - deletes, end.inserts - inserts)
}

// A shortest path got to its diagonal by an edit, from another that's live.
pub proof fn live_before<T: Exact>(
  a: [T],
  b: [T],
  equal: Equality<T>,
  direction: Direction,
  end: Point,
  deletes: Int,
  inserts: Int,
) {
  spec first = least(a, b, equal, direction, end, deletes, inserts)

  require is_end(a, b, equal, end), is_live(a, b, equal, direction, end, deletes, inserts)

  claim first <= arrival(a, b, equal, direction, deletes, inserts)
  claim departure(a, b, equal, direction, end, deletes, inserts)
    <= furthest(a, b, equal, direction, deletes, inserts)
  claim deletes + inserts == 0
    or is_live(a, b, equal, direction, end, deletes - 1, inserts)
    or is_live(a, b, equal, direction, end, deletes, inserts - 1)

  last = furthest(a, b, equal, direction, deletes, inserts)
  before_departure(a, b, equal, direction, end, deletes, inserts, first - 1)
  before_departure(a, b, equal, direction, end, deletes, inserts, last)
  after_arrival(a, b, equal, direction, deletes, inserts, first - 1)
}

// The insertions of one live diagonal that has this many edits.
pub spec fn some_live<T: Exact>(a: [T], b: [T], equal: Equality<T>, end: Point, edits: Int) -> Int {
  opaque

  decreases max(0, end.deletes + end.inserts - edits)

  if edits >= end.deletes + end.inserts { return end.inserts }
  later = some_live(a, b, equal, end, edits + 1)
  if is_live(a, b, equal, :forward, end, edits - later, later) { later } else { later - 1 }
}

pub proof fn one_is_live<T: Exact>(a: [T], b: [T], equal: Equality<T>, end: Point, edits: Int) {
  spec inserts = some_live(a, b, equal, end, edits)

  require is_end(a, b, equal, end), 0 <= edits <= end.deletes + end.inserts
  decreases end.deletes + end.inserts - edits

  claim is_live(a, b, equal, :forward, end, edits - inserts, inserts)

  if edits == end.deletes + end.inserts {
    reaches(a, b, equal, :forward, end.deletes, end.inserts, end.kept)
  } else {
    later = some_live(a, b, equal, end, edits + 1)
    one_is_live(a, b, equal, end, edits + 1)
    live_before(a, b, equal, :forward, end, edits + 1 - later, later)
  }
}
