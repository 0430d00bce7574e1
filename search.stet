// Finds the longest common subsequence that plain.stet does, by cutting the grid at the same
// points. Read that file first.
//
// The first cut costs as much as all the others together, and its search has already seen the whole
// grid. So the others use what it found (anchors.stet), and cost very little.

import ./anchors { Anchor, find_anchors }
import ./corners { Direction }
import ./lcs { Equality }
import ./meeting { Point, Searches }
import ./paths { Count, Tuning, slide }
import ./plain { Match }
import ./proofs/legs { is_leg }

type Diff { searches: Searches, found: List<Match> = [] }

// Returns the stretches of a longest common subsequence.
pub fn matches<T>(
  before: [T],
  after: [T],
  equal: Equality<T>,
  tuning: Tuning = Tuning {},
) -> List<Match> {
  tested claim same as plain.matches

  most_kept = min(before.size, after.size)
  if most_kept < tuning.short or most_kept > Count.max_value() {
    return plain.matches(before, after, equal)
  }

  prefix = slide(before, after, equal, :forward, 0, 0, 0)
  suffix = slide(before[prefix..], after[prefix..], equal, :backward, 0, 0, 0)
  old_items = before[prefix..before.size - suffix]
  new_items = after[prefix..after.size - suffix]
  first = Point { kept: prefix }
  var last = first.plus(Point { deletes: old_items.size, inserts: new_items.size })

  var diff = Diff { searches: Searches.new(tuning) }
  diff.add_match(Point {}, prefix)
  if not old_items.is_empty() and not new_items.is_empty() {
    crossing = diff.searches.meet(old_items, new_items, equal)
    middle = first.plus(diff.searches.middle(crossing))
    last = first.plus(crossing.end)
    var anchors = find_anchors(old_items, new_items, equal, diff.searches, crossing, tuning)
    for edit anchor in anchors { anchor.start.kept += prefix }
    diff.add_matches(before, after, equal, first, middle, anchors)
    diff.add_matches(before, after, equal, middle, last, anchors)
  }

  diff.add_match(last, suffix)
  take diff.found
}

// Adds the matches between two points of a shortest path. The anchors are in order, and include
// all that are between the points.
fn Diff.add_matches<T>(
  edit self,
  before: [T],
  after: [T],
  equal: Equality<T>,
  start: Point,
  end: Point,
  nearby: [Anchor],
) {
  if start.kept == end.kept { return }

  // A common start or end needn't be compared again where it's an anchor.
  var first = start, last = end
  var low = nearby.partition_point(anchor => anchor.edits() < start.edits())
  var high = nearby.partition_point(anchor => anchor.edits() <= end.edits())
  if low < high and nearby[low].edits() == start.edits() {
    first.kept = max(first.kept, nearby[low].end().kept)
    low += 1
  }

  if low < high and nearby[high - 1].edits() == end.edits() {
    last.kept = min(last.kept, nearby[high - 1].start.kept)
    high -= 1
  }

  first.kept += common(before, after, equal, :forward, first, end)
  last.kept -= common(before, after, equal, :backward, first, last)

  @add_match(start, first.kept - start.kept)
  anchors = nearby[low..high]
  if anchors.sum(anchor => anchor.size) == last.kept - first.kept {
    for anchor in anchors { @add_match(anchor.start, anchor.size) }
  } else {
    middle = @midpoint(before, after, equal, first, last, anchors)

    // allow(may-not-terminate): each level halves the number of edits, so there are fewer than 64.
    @add_matches(before, after, equal, first, middle, anchors)
    @add_matches(before, after, equal, middle, last, anchors)
  }

  @add_match(last, end.kept - last.kept)
}

// How many items match at the start or the end of the part of the grid between two points.
inline fn common<T>(
  before: [T],
  after: [T],
  equal: Equality<T>,
  direction: Direction,
  start: Point,
  end: Point,
) -> Size {
  slide(before[start.x()..end.x()], after[start.y()..end.y()], equal, direction, 0, 0, 0)
}

// The point at which the plain search would cut. Every shortest path goes through the anchors, so
// only the gap between two of them has to be searched.
fn Diff.midpoint<T>(
  edit self,
  before: [T],
  after: [T],
  equal: Equality<T>,
  first: Point,
  last: Point,
  anchors: [Anchor],
) -> Point {
  edits = (first.edits() + last.edits() + 1) / 2
  next = anchors.partition_point(anchor => anchor.edits() <= edits)
  start = if next > 0 { anchors[next - 1].end() } else { first }
  end = if next < anchors.size { anchors[next].start } else { last }
  start.plus(
    @searches.meet_after(
      before[start.x()..end.x()],
      after[start.y()..end.y()],
      equal,
      end.minus(start),
      edits - start.edits(),
    )
  )
}

// No match continues the one before it, since each cut is as far along its diagonal as it can be.
fn Diff.add_match(edit self, start: Point, size: Size) {
  if size > 0 {
    @found.push(Match { before_at: start.x(), after_at: start.y(), size })
  }
}
