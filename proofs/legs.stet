// Parts of a shortest path, and how an anchor divides one. None of this is compiled.

import ../anchors { Anchor, are_anchors, is_anchor }
import ../lcs { Equality, common_prefix, common_suffix, cut, is_diagonal, lcs, sliced }
import ../meeting { Point }
import ./furthest { after_arrival, arrival, furthest }
import ./shortest {
  before_departure, departure, edits_at, is_end, is_live, is_on_the_way, leads, leads_on, least,
  live_before, on_diagonal,
}

// Whether some shortest path to `whole` goes through one point and then the other.
pub spec fn is_leg<T: Exact>(
  a: [T],
  b: [T],
  equal: Equality<T>,
  whole: Point,
  start: Point,
  end: Point,
) -> Bool {
  opaque

  claim if result {
    is_end(a, b, equal, whole)
      and start.deletes <= end.deletes <= whole.deletes
      and start.inserts <= end.inserts <= whole.inserts
      and start.kept <= end.kept <= whole.kept
  }

  is_end(a, b, equal, whole)
    and leads(a, b, equal, Point {}, start)
    and leads(a, b, equal, start, end)
    and leads(a, b, equal, end, whole)
}

pub spec fn longest_between<T: Exact>(
  a: [T],
  b: [T],
  equal: Equality<T>,
  start: Point,
  end: Point,
) -> Int {
  lcs(
    a,
    b,
    equal,
    start.deletes + start.kept,
    start.inserts + start.kept,
    end.deletes + end.kept,
    end.inserts + end.kept,
  )
}

// A leg is itself a shortest path between its two points.
pub proof fn about_leg<T: Exact>(
  a: [T],
  b: [T],
  equal: Equality<T>,
  whole: Point,
  start: Point,
  end: Point,
) {
  require is_leg(a, b, equal, whole, start, end)
  claim is_on_the_way(a, b, equal, whole, start) and is_on_the_way(a, b, equal, whole, end)
  claim longest_between(a, b, equal, start, end) == end.kept - start.kept

  leads_on(a, b, equal, Point {}, start, end)
  (x, y) = (end.deletes + end.kept, end.inserts + end.kept)
  cut(a, b, equal, 0, 0, start.deletes + start.kept, start.inserts + start.kept, x, y)
  cut(a, b, equal, 0, 0, x, y, a.size, b.size)
}

// A leg that has no edits only passes items that match.
pub proof fn all_match<T: Exact>(a: [T], b: [T], equal: Equality<T>, x: Int, y: Int, size: Int) {
  require size >= 0, lcs(a, b, equal, x, y, x + size, y + size) >= size
  decreases size
  claim is_diagonal(a, b, equal, x, y, size)

  if size > 0 { all_match(a, b, equal, x, y, size - 1) }
}

// From a point that's before an anchor, every shortest path goes on to it, and so to `target`.
proof fn to_anchor<T: Exact>(
  a: [T],
  b: [T],
  equal: Equality<T>,
  whole: Point,
  anchor: Anchor,
  point: Point,
  target: Point,
) {
  require is_end(a, b, equal, whole),
    is_anchor(a, b, equal, :forward, whole, anchor),
    is_on_the_way(a, b, equal, whole, point)
  require is_in(anchor, target)
  require edits_at(point) < edits_at(anchor.start)
    or (edits_at(point) == edits_at(anchor.start) and point.kept <= target.kept)
  decreases edits_at(whole) + whole.kept - edits_at(point) - point.kept
  claim leads(a, b, equal, point, target)

  Point { deletes, inserts, kept } = point
  on_diagonal(a, b, equal, whole, point)
  before_departure(a, b, equal, :forward, whole, deletes, inserts, kept)
  if point != target {
    next = if kept < departure(a, b, equal, :forward, whole, deletes, inserts) {
      Point { ..point, kept: kept + 1 }
    } else if deletes < whole.deletes
        and least(a, b, equal, :forward, whole, deletes + 1, inserts) <= kept {
      Point { ..point, deletes: deletes + 1 }
    } else {
      Point { ..point, inserts: inserts + 1 }
    }

    after_arrival(a, b, equal, :forward, next.deletes, next.inserts, 0)
    to_anchor(a, b, equal, whole, anchor, next, target)
    leads_on(a, b, equal, point, next, target)
  }
}

// And every one that comes to a point after an anchor has come from it.
proof fn from_anchor<T: Exact>(
  a: [T],
  b: [T],
  equal: Equality<T>,
  whole: Point,
  anchor: Anchor,
  point: Point,
  target: Point,
) {
  require is_end(a, b, equal, whole),
    is_anchor(a, b, equal, :forward, whole, anchor),
    is_on_the_way(a, b, equal, whole, point)
  require is_in(anchor, target)
  require edits_at(point) > edits_at(anchor.start)
    or (edits_at(point) == edits_at(anchor.start) and point.kept >= target.kept)
  decreases edits_at(point) + point.kept
  claim leads(a, b, equal, target, point)

  Point { deletes, inserts, kept } = point
  on_diagonal(a, b, equal, whole, point)
  after_arrival(a, b, equal, :forward, deletes, inserts, kept - 1)
  if point != target {
    previous = if kept > arrival(a, b, equal, :forward, deletes, inserts) {
      Point { ..point, kept: kept - 1 }
    } else if deletes > 0 and furthest(a, b, equal, :forward, deletes - 1, inserts) >= kept {
      Point { ..point, deletes: deletes - 1 }
    } else {
      Point { ..point, inserts: inserts - 1 }
    }

    before_departure(a, b, equal, :forward, whole, previous.deletes, previous.inserts, 0)
    from_anchor(a, b, equal, whole, anchor, previous, target)
    leads_on(a, b, equal, target, previous, point)
  }
}

// Whether a point is at an anchor's start or end, or between them.
pub spec fn is_in(anchor: Anchor, point: Point) -> Bool {
  point.deletes == anchor.start.deletes
    and point.inserts == anchor.start.inserts
    and anchor.start.kept <= point.kept <= anchor.start.kept + anchor.size
}

pub proof fn about_anchor<T: Exact>(
  a: [T],
  b: [T],
  equal: Equality<T>,
  whole: Point,
  anchor: Anchor,
) {
  spec start = anchor.start

  require is_end(a, b, equal, whole), is_anchor(a, b, equal, :forward, whole, anchor)

  claim anchor.size > 0 and start.kept + anchor.size <= whole.kept
  claim is_leg(a, b, equal, whole, start, Point { ..start, kept: start.kept + anchor.size })

  live_before(a, b, equal, :forward, whole, start.deletes, start.inserts)
  end = Point { ..start, kept: start.kept + anchor.size }
  on_diagonal(a, b, equal, whole, end)
  to_anchor(a, b, equal, whole, anchor, start, end)
}

// A leg can be divided at any point of an anchor that's along it.
pub proof fn through_anchor<T: Exact>(
  a: [T],
  b: [T],
  equal: Equality<T>,
  whole: Point,
  start: Point,
  end: Point,
  anchor: Anchor,
  point: Point,
) {
  spec edits = edits_at(anchor.start)

  require is_leg(a, b, equal, whole, start, end),
    is_anchor(a, b, equal, :forward, whole, anchor),
    is_in(anchor, point)
  require edits_at(start) < edits or (edits_at(start) == edits and start.kept <= point.kept)
  require edits < edits_at(end) or (edits == edits_at(end) and point.kept <= end.kept)

  claim is_leg(a, b, equal, whole, start, point) and is_leg(a, b, equal, whole, point, end)

  to_anchor(a, b, equal, whole, anchor, start, point)
  from_anchor(a, b, equal, whole, anchor, end, point)
}

// So the anchors that are inside a leg have no more items than it keeps.
pub proof fn anchors_fit<T: Exact>(
  a: [T],
  b: [T],
  equal: Equality<T>,
  whole: Point,
  start: Point,
  end: Point,
  anchors: [Anchor],
) {
  require is_leg(a, b, equal, whole, start, end),
    are_inside(a, b, equal, whole, start, end, anchors)
  decreases anchors.size
  claim anchors.sum(anchor => anchor.size) <= end.kept - start.kept

  if anchors.last() is some(last) {
    through_anchor(a, b, equal, whole, start, end, last, last.start)
    through_anchor(a, b, equal, whole, start, end, last, Point {
      ..last.start,
      kept: last.start.kept + last.size,
    })

    anchors_fit(a, b, equal, whole, start, last.start, anchors[..anchors.size - 1])
  }
}

// Whether they're anchors, in order, with more edits than one point and fewer than the other.
pub spec fn are_inside<T: Exact>(
  a: [T],
  b: [T],
  equal: Equality<T>,
  whole: Point,
  start: Point,
  end: Point,
  anchors: [Anchor],
) -> Bool {
  are_anchors(a, b, equal, whole, anchors)
    and every anchor in anchors { edits_at(start) < edits_at(anchor.start) < edits_at(end) }
}

// Items that match at the start of a leg can be kept.
pub proof fn keep_first<T: Exact>(
  a: [T],
  b: [T],
  equal: Equality<T>,
  whole: Point,
  start: Point,
  end: Point,
  size: Int,
) {
  spec x = start.deletes + start.kept
  spec y = start.inserts + start.kept

  require is_leg(a, b, equal, whole, start, end), is_diagonal(a, b, equal, x, y, size)
  require 0 <= size <= min(end.deletes + end.kept - x, end.inserts + end.kept - y)

  claim start.kept + size <= end.kept
    and is_leg(a, b, equal, whole, Point { ..start, kept: start.kept + size }, end)

  about_leg(a, b, equal, whole, start, end)
  common_prefix(a, b, equal, x, y, end.deletes + end.kept, end.inserts + end.kept, size)
  common_prefix(a, b, equal, x, y, x + size, y + size, size)
}

// So can those at its end.
pub proof fn keep_last<T: Exact>(
  a: [T],
  b: [T],
  equal: Equality<T>,
  whole: Point,
  start: Point,
  end: Point,
  size: Int,
) {
  spec x = end.deletes + end.kept
  spec y = end.inserts + end.kept

  require is_leg(a, b, equal, whole, start, end), is_diagonal(a, b, equal, x - size, y - size, size)
  require 0 <= size <= min(x - start.deletes - start.kept, y - start.inserts - start.kept)

  claim start.kept + size <= end.kept
    and is_leg(a, b, equal, whole, start, Point { ..end, kept: end.kept - size })

  about_leg(a, b, equal, whole, start, end)
  common_suffix(a, b, equal, start.deletes + start.kept, start.inserts + start.kept, x, y, size)
  common_suffix(a, b, equal, x - size, y - size, x, y, size)
}

// A leg can be searched as a grid of its own.
pub proof fn leg_alone<T: Exact>(
  a: [T],
  b: [T],
  equal: Equality<T>,
  whole: Point,
  start: Point,
  end: Point,
  size: Point,
  offset: Point,
) {
  spec left = start.deletes + start.kept
  spec top = start.inserts + start.kept
  spec right = end.deletes + end.kept
  spec bottom = end.inserts + end.kept

  require is_leg(a, b, equal, whole, start, end), is_sum(start, size, end)

  claim is_end(a[left..right], b[top..bottom], equal, size)
  claim if is_on_the_way(a[left..right], b[top..bottom], equal, size, offset) {
    middle = Point {
      deletes: start.deletes + offset.deletes,
      inserts: start.inserts + offset.inserts,
      kept: start.kept + offset.kept,
    }

    leads(a, b, equal, start, middle) and leads(a, b, equal, middle, end)
  }

  about_leg(a, b, equal, whole, start, end)
  sliced(a, b, equal, left, top, right, bottom, 0, 0, right - left, bottom - top)
  (x, y) = (offset.deletes + offset.kept, offset.inserts + offset.kept)
  if x <= right - left and y <= bottom - top {
    sliced(a, b, equal, left, top, right, bottom, 0, 0, x, y)
    sliced(a, b, equal, left, top, right, bottom, x, y, right - left, bottom - top)
  }
}

spec fn is_sum(start: Point, size: Point, end: Point) -> Bool {
  start.deletes + size.deletes == end.deletes
    and start.inserts + size.inserts == end.inserts
    and start.kept + size.kept == end.kept
}
