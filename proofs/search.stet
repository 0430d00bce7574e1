// Why the fast search's matches are a longest common subsequence.

part of search

// Whether these are the matches of a path that has come to this point.
spec fn has_reached<T: Exact>(
  a: [T],
  b: [T],
  equal: Equality<T>,
  found: [Match],
  point: Point,
) -> Bool {
  are_matches(a, b, equal, found, point.deletes + point.kept, point.inserts + point.kept)
    and total(found) == point.kept
}

// Whether a path can go from one point to the other by keeping items alone.
spec fn slides_to<T: Exact>(a: [T], b: [T], equal: Equality<T>, start: Point, end: Point) -> Bool {
  (x, y) = (start.deletes + start.kept, start.inserts + start.kept)
  start.deletes == end.deletes
    and start.inserts == end.inserts
    and start.kept <= end.kept
    and is_diagonal(a, b, equal, x, y, end.kept - start.kept)
}

// Whether the items between two points have no common start or end.
spec fn is_trimmed<T: Exact>(
  a: [T],
  b: [T],
  equal: Equality<T>,
  first: Point,
  last: Point,
) -> Bool {
  (x0, y0) = (first.deletes + first.kept, first.inserts + first.kept)
  (x, y) = (last.deletes + last.kept, last.inserts + last.kept)
  x0 == x or y0 == y or not (is_pair(a, b, equal, x0, y0) or is_pair(a, b, equal, x - 1, y - 1))
}

spec fn anchor_end(anchor: Anchor) -> Point {
  Point { ..anchor.start, kept: min(anchor.start.kept + anchor.size, 1 << 56) }
}

// A match between the trimmed sequences is one between the whole ones.
proof fn shifted<T: Exact>(
  a: [T],
  b: [T],
  equal: Equality<T>,
  prefix: Int,
  x: Int,
  y: Int,
  found: Match,
) {
  require 0 <= prefix <= x <= a.size, prefix <= y <= b.size
  require is_diagonal(
    a[prefix..x],
    b[prefix..y],
    equal,
    found.before_at,
    found.after_at,
    found.size,
  )
  claim is_diagonal(a, b, equal, prefix + found.before_at, prefix + found.after_at, found.size)
}

// A leg that starts on an anchor's diagonal can keep the rest of the anchor.
proof fn past_anchor<T: Exact>(
  a: [T],
  b: [T],
  equal: Equality<T>,
  whole: Point,
  start: Point,
  end: Point,
  anchor: Anchor,
) {
  spec kept = max(start.kept, anchor.start.kept + anchor.size)

  require is_leg(a, b, equal, whole, start, end), is_anchor(a, b, equal, :forward, whole, anchor)
  require edits_at(start) == edits_at(anchor.start) < edits_at(end)

  claim kept <= end.kept and is_leg(a, b, equal, whole, Point { ..start, kept }, end)
  claim is_diagonal(
    a,
    b,
    equal,
    start.deletes + start.kept,
    start.inserts + start.kept,
    kept - start.kept,
  )

  if kept > start.kept {
    through_anchor(a, b, equal, whole, start, end, anchor, anchor_end(anchor))
    all_match(
      a,
      b,
      equal,
      start.deletes + start.kept,
      start.inserts + start.kept,
      kept - start.kept,
    )
  }
}

// And one that ends on it can keep the anchor's first items.
proof fn short_of_anchor<T: Exact>(
  a: [T],
  b: [T],
  equal: Equality<T>,
  whole: Point,
  start: Point,
  end: Point,
  anchor: Anchor,
) {
  spec kept = min(end.kept, anchor.start.kept)

  require is_leg(a, b, equal, whole, start, end), is_anchor(a, b, equal, :forward, whole, anchor)
  require edits_at(start) < edits_at(anchor.start) == edits_at(end)

  claim is_leg(a, b, equal, whole, start, Point { ..end, kept })
  claim is_diagonal(a, b, equal, end.deletes + kept, end.inserts + kept, end.kept - kept)

  if kept < end.kept {
    through_anchor(a, b, equal, whole, start, end, anchor, anchor.start)
    all_match(a, b, equal, end.deletes + kept, end.inserts + kept, end.kept - kept)
  }
}

// An anchor that's inside a leg divides it into three, and its own items match.
proof fn next_anchor<T: Exact>(
  a: [T],
  b: [T],
  equal: Equality<T>,
  whole: Point,
  start: Point,
  end: Point,
  anchor: Anchor,
) {
  spec deletes = anchor.start.deletes
  spec inserts = anchor.start.inserts
  spec kept = anchor.start.kept

  require is_leg(a, b, equal, whole, start, end), is_anchor(a, b, equal, :forward, whole, anchor)
  require edits_at(start) < edits_at(anchor.start) < edits_at(end)

  claim kept + anchor.size <= end.kept
    and is_diagonal(a, b, equal, deletes + kept, inserts + kept, anchor.size)
  claim is_leg(a, b, equal, whole, start, anchor.start)
    and is_leg(a, b, equal, whole, anchor.start, end)
  claim is_leg(a, b, equal, whole, start, anchor_end(anchor))
    and is_leg(a, b, equal, whole, anchor_end(anchor), end)

  about_anchor(a, b, equal, whole, anchor)
  through_anchor(a, b, equal, whole, start, end, anchor, anchor.start)
  through_anchor(a, b, equal, whole, start, end, anchor, anchor_end(anchor))
  all_match(a, b, equal, deletes + kept, inserts + kept, anchor.size)
}

// A cut in the gap from `start` to `end` is a cut of the whole leg that the gap is in.
proof fn within_gap<T: Exact>(
  a: [T],
  b: [T],
  equal: Equality<T>,
  whole: Point,
  first: Point,
  start: Point,
  middle: Point,
  end: Point,
  last: Point,
) {
  require is_leg(a, b, equal, whole, first, last),
    leads(a, b, equal, start, middle),
    leads(a, b, equal, middle, end)
  require start == first or is_leg(a, b, equal, whole, first, start)
  require end == last or is_leg(a, b, equal, whole, end, last)
  claim is_leg(a, b, equal, whole, first, middle) and is_leg(a, b, equal, whole, middle, last)

  if start != first { leads_on(a, b, equal, first, start, middle) }
}
